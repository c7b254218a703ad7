#!/usr/bin/env python3
"""Opens a scene far larger than any play, in which a crowd makes random moves, and walks some of it."""
import random
import time

from keyboard import Terminal
from squares import square

COLUMNS, ROWS, ROLES, CUES = 52, 26, 30, 1500

chance = random.Random(1)
drawing = [chance.choices(".T#", [94, 5, 1], k=COLUMNS) for _ in range(ROWS)]

# Marks are on the even rows, which are kept clear and joined at one end, so all can be reached.
for row in range(ROWS):
    drawing[row][0] = "."
    if row % 2 == 0:
        drawing[row] = ["."] * COLUMNS


def any_square():
    return square(chance.randrange(COLUMNS), chance.randrange(0, ROWS, 2))


lines = ["title Pageant"] + ["|" + "".join(row) for row in drawing]
lines += [f"seat seat {column} at {column}{ROWS + 8}" for column in ["C", "Z", "AX"]]
lines += [f"role R{role} at {any_square()}" for role in range(ROLES)]
for cue in range(CUES):
    if cue % 10 == 0:
        lines.append(f"passage Part{cue // 10}")
    lines.append(f"cue {chance.randint(20, 80)} R{chance.randrange(ROLES)}: Make way!")
    lines += [f"move R{role} to {any_square()}" for role in chance.sample(range(ROLES), 2)]

start = time.monotonic()
terminal = Terminal("\n".join(lines))
terminal.wait_for("director")
print(f"reported in {time.monotonic() - start:.1f} s")

start = time.monotonic()
terminal.type("\r\r\r" + "\x1b[C \x1b[D " * 200)
terminal.wait_for("around")
print(f"800 keys in {time.monotonic() - start:.1f} s")

start = time.monotonic()
others = CUES // 10 - 1
terminal.type("\r" + "x" * others)
summary = terminal.quit()
assert "Part0: needs more practice" in summary and summary.count(": set aside\r\n") == others
assert "being saved" not in summary
print(f"{others} saves in {time.monotonic() - start:.1f} s")
