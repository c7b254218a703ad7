#!/usr/bin/env python3
"""Times her keys in the built program, $PROGRAM, when her way is blocked before a full house."""
import time

from keyboard import Terminal
from squares import square

KEY_SECONDS = 0.5


def hall(title):
    """A set of 40 by 20 whose back row has one door, at U2, and 200 seats in front of it."""
    lines = [f"title {title}", "|" + "." * 40, "|" + "#" * 20 + "." + "#" * 19]
    lines += ["|#" + "." * 38 + "#"] * 18
    return lines + [f"seat {i} at {square(i % 40, 21 + i // 40)}" for i in range(200)]


def press(terminal, keys, answer, seconds=KEY_SECONDS):
    start = time.monotonic()
    terminal.type(keys)
    terminal.wait_for(answer)
    taken = time.monotonic() - start
    assert taken < seconds, f"{answer!r} took {taken:.2f} s"
    return taken


cast = ["role Ann at C20", "role Bob at U2", "role Cy at B3"]
cue = ["cue 100 Bob: None shall pass.", "move Ann to U1", "move Cy to AM20"]
terminal = Terminal("\n".join(hall("Door") + cast + cue))
terminal.wait_for("401 things to take up with the director")
terminal.type("\r\r")
terminal.wait_for("practise?")
print(f"started in {press(terminal, chr(13), 'Go to U1 · next: ↑'):.2f} s")
print(f"stepped in {press(terminal, ' ', '99 steps to the cue'):.2f} s")
print(f"held for {press(terminal, chr(13), 'around', seconds=25):.1f} s")
terminal.quit()

# Each has Bob's start, his mark and hers. Who's speaking decides which sightlines are in her way.
BLOCKS = {
    "he stands in the door": ("U2", "U2", "U1"),
    "he gets to the door first": ("U12", "U2", "U1"),
    "he leaves the door to stand on her mark": ("U2", "A1", "A1"),
    "he's beside her mark": ("AL3", "AL3", "AM3"),
    "he's between her and her mark": ("AH3", "AH3", "AM3"),
    "he crosses the stage": ("C3", "AL3", "AM3"),
    "he stands in front of the door": ("U3", "U3", "U1"),
    "the door is seen past him": ("U1", "U1", "A1"),
}

# She starts the walk and stands twice, so "100 steps to the cue" goes to 99 and then to 98. Only
# what has changed is sure to be sent to the terminal, and from 99 to 98 that's just the "8".
FIRST_KEYS = [("\r", "next:"), (" ", "99"), (" ", "8")]

for block, (start, mark, her_mark) in BLOCKS.items():
    for line in ["Ann: Let me by.", "Bob: No.", "Cy: Hush.", "(Thunder)"]:
        cast = ["role Ann at C20", f"role Bob at {start}", "role Cy at B3"]
        moves = [f"move Ann to {her_mark}", f"move Bob to {mark}", "move Cy to AM20"]
        terminal = Terminal("\n".join(hall(f"{block} {line}") + cast + [f"cue 100 {line}"] + moves))
        terminal.wait_for("quit")
        terminal.type("\r\r" if b"director" in terminal.output else "\r")
        terminal.wait_for("practise?")
        times = [press(terminal, keys, answer) for keys, answer in FIRST_KEYS]
        print(f"{max(times):.2f} s when {block}, on {line}")
        terminal.quit()
