#!/usr/bin/env python3
"""Types into the built program, $PROGRAM, on a pseudo-terminal, and checks what it draws."""
from keyboard import Terminal

RIGHT = "\x1b[C"
SCENE = "title Study\n|...\nrole Ann at A1\ncue 1 (Dawn)\nmove Ann to B1"

terminal = Terminal(SCENE)
terminal.wait_for("Study")
terminal.type("\r\r ")
terminal.wait_for("Missed")
terminal.kill()

terminal = Terminal(SCENE)
terminal.wait_for("Study")
terminal.type("\r")
terminal.wait_for("needs more practice, after 1 walk")
terminal.type("\r" + RIGHT)
terminal.wait_for("Now try it off book")
terminal.type("\r" + RIGHT + "\r")
terminal.wait_for("learned")
assert "Opening: learned in 3 walks" in terminal.quit()
