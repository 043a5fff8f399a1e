#!/usr/bin/env python3
"""One paragraph may have any number of opening dots, lists and brackets, and be read quickly."""
from helpers import run, write_lines

REPEATS = 50_000
dots = ". " * REPEATS
lists = "Do [this: 1. Go. 2. Run. " * REPEATS
aside = "It was " + "(late. Very " * REPEATS + ")" * REPEATS + " indeed."
write_lines("script", [f"[1] {dots}{lists}{aside} Ben sat."])
write_lines("sheet", ["1 | Ben | again"])

# Each list is two sentences, and the aside's is one more.
report = run("--lead-in", "sheet", "script", exit_code=0)
heading = f"Retake 1: Paragraph 1, sentence {2 * REPEATS + 2}"
assert report.startswith(f"{heading}\n  Lead-in: {aside}\n  Read: Ben sat.\n")
