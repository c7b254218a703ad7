#!/usr/bin/env python3
"""Times her keys in the built program, $PROGRAM, when her way is blocked before a full house."""
import time

from keyboard import Terminal

KEY_SECONDS = 0.5


def square(column, row):
    return f"{'A' * (column // 26)}{chr(ord('A') + column % 26)}{row + 1}"


def hall(title):
    """A set of 40 by 20 whose back row has one door, at U2, and 200 seats in front of it."""
    lines = [f"title {title}", "|" + "." * 40, "|" + "#" * 20 + "." + "#" * 19]
    lines += ["|#" + "." * 38 + "#"] * 18
    return lines + [f"seat {i} at {square(i % 40, 21 + i // 40)}" for i in range(200)]


def press(terminal, keys, answer, seconds=KEY_SECONDS):
    start = time.monotonic()
    terminal.type(keys)
    terminal.wait_for(answer)
    taken = time.monotonic() - start
    assert taken < seconds, f"{answer!r} took {taken:.2f} s"
    return taken


cast = ["role Ann at C20", "role Bob at U2", "role Cy at B3"]
cue = ["cue 100 Bob: None shall pass.", "move Ann to U1", "move Cy to AM20"]
terminal = Terminal("\n".join(hall("Door") + cast + cue))
terminal.wait_for("401 things to take up with the director")
terminal.type("\r\r")
terminal.wait_for("practise?")
print(f"started in {press(terminal, chr(13), 'Go to U1 · next: ↑'):.2f} s")
print(f"stepped in {press(terminal, ' ', '99 steps to the cue'):.2f} s")
print(f"held for {press(terminal, chr(13), 'around', seconds=25):.1f} s")
terminal.quit()
