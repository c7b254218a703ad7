#!/usr/bin/env python3
"""Types into the built program, $PROGRAM, on a pseudo-terminal, and checks what it draws."""
from keyboard import Terminal

RIGHT = "\x1b[C"

terminal = Terminal("title Study\n|...\nrole Ann at A1\ncue 1 (Dawn)\nmove Ann to B1")
terminal.wait_for("Study")
terminal.type("\r\r ")
terminal.wait_for("Missed")
terminal.type("\r" + RIGHT)
terminal.wait_for("Now try it off book")
terminal.type("\r" + RIGHT + "\r")
terminal.wait_for("learned")
assert "Opening: learned in 3 walks" in terminal.quit()
