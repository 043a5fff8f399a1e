#!/usr/bin/env python3
"""Runs the built program on a script as long as War and Peace, with 3,000 cues."""
import random
import re
import textwrap

from helpers import run, write_lines

PARAGRAPHS, CUES = 12_000, 3_000
VOCABULARY = "the a and of to tide lamp ferry rowed slept don’t well-worn café slowly".split()

# Each paragraph has a random opening, a sentence of its own, and one that all of them share.
rng = random.Random(1)
numbers = range(1, PARAGRAPHS + 1)
openings = {number: f"Then {' '.join(rng.choices(VOCABULARY, k=40))}." for number in numbers}
paragraphs = [
    f"[{number}] {openings[number]} She saw “boat {number}” sink. Nobody slept."
    for number in numbers
]
write_lines("wrapped-script", (textwrap.fill(text, 72) + "\n" for text in paragraphs))
write_lines("flat-script", paragraphs)

# Two cues in three are stale, so the whole script is searched for them. By ear, those have marks
# of their own, and the rest leave words out.
targets = rng.sample(numbers, CUES)
exact_cues, heard_cues = [], []
for index, target in enumerate(targets):
    named = target + index % 3
    heard = "she ... sink" if named == target else f"she saw, boat {target} (sink)"
    exact_cues.append(f"{named} | saw 'boat {target}' sink | again")
    heard_cues.append(f"{named} | {heard} | again")
write_lines("exact-sheet", exact_cues + ["0 | Nobody slept | again"])
write_lines("heard-sheet", heard_cues + ["0 | Nobody, slept | again"])


def check_report(report, counts):
    """Each target is retaken in order, and the last cue has a candidate in every paragraph."""
    retaken = re.findall(r"^  Read: She saw “boat (\d+)” sink\.$", report, re.MULTILINE)
    assert [int(number) for number in retaken] == sorted(targets)
    assert report.count(", sentence 3: Nobody slept.\n") == PARAGRAPHS
    assert report.endswith(f"3,001 cues: 3,000 accepted ({counts}) in 3,000 retakes, 1 rejected\n")


plain_report = run("exact-sheet", "wrapped-script", exit_code=1)
check_report(plain_report, "2,000 moved")

# The same script with one paragraph to a line gives the same report.
assert run("exact-sheet", "flat-script", exit_code=1) == plain_report

heard_report = run("--by-ear", "heard-sheet", "wrapped-script", exit_code=1)
check_report(heard_report, "2,000 moved, 3,000 by ear")

# Each retake is its paragraph's second sentence, so it gains the first, and nothing else changes.
lead_in_report = run("--lead-in", "exact-sheet", "wrapped-script", exit_code=1)
lead_in = re.compile(r"^  Lead-in: (.*)\n(?=  Read: )", re.MULTILINE)
assert lead_in.findall(lead_in_report) == [openings[target] for target in sorted(targets)]
assert lead_in.sub("", lead_in_report) == plain_report
