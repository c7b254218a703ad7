#!/usr/bin/env python3
"""Types into the built program, $PROGRAM, on a pseudo-terminal, and checks what it draws."""
from keyboard import Terminal

terminal = Terminal("title Study\n|...\nrole Ann at A1\ncue 1 (Dawn)")
terminal.wait_for("Study")
terminal.quit()
