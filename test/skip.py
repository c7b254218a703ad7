#!/usr/bin/env python3
"""Skips through passages far longer than any play's, in the built program, $PROGRAM."""
import time

from keyboard import Terminal

CUES = 20_000

lines = ["title Vigil", "|.....", "|.....", "role Ann at A1", "role Bob at E2", "passage Many"]
for cue in range(CUES):
    lines += ["cue 80 Bob: And another thing.", f"move Bob to {'AE'[cue % 2]}2"]
lines += ["passage Long", f"cue {2**56} Bob: It's a long story.", "move Bob to A2"]

terminal = Terminal("\n".join(lines))
terminal.wait_for("Vigil")

for keys, word, passage in [("\r\r", "another", "many lines"), ("\r", "story", "a long line")]:
    terminal.type(keys)
    terminal.wait_for(word)
    start = time.monotonic()
    terminal.type("n")
    terminal.wait_for("clean")
    print(f"skipped {passage} in {time.monotonic() - start:.2f} s")

assert terminal.quit().count("ready to try off book, after 1 walk") == 2
