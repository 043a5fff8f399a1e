#!/usr/bin/env python3
"""Runs the built program on a script as long as War and Peace, with 3,000 cues."""
import os
import random
import re
import subprocess
import textwrap

PARAGRAPHS, CUES = 12_000, 3_000
rng = random.Random(1)
vocabulary = "the a and of to tide lamp ferry rowed slept don’t well-worn café slowly".split()

# Each paragraph has one phrase of its own, and one sentence that all of them share.
with open("script", "w", encoding="utf-8") as script, open("flat", "w", encoding="utf-8") as flat:
    for number in range(1, PARAGRAPHS + 1):
        filler = " ".join(rng.choices(vocabulary, k=40))
        text = f"[{number}] Then {filler}. She saw “boat {number}” sink. Nobody slept."
        script.write(textwrap.fill(text, 72) + "\n\n")
        flat.write(text + "\n")

# Two cues in three are stale, so the whole script is searched for them.
targets = rng.sample(range(1, PARAGRAPHS + 1), CUES)
with open("sheet", "w", encoding="utf-8") as sheet:
    for index, target in enumerate(targets):
        sheet.write(f"{target + index % 3} | saw 'boat {target}' sink | again\n")
    sheet.write("0 | Nobody slept | again\n")

result = subprocess.run(
    [os.environ["PROGRAM"], "sheet", "script"], capture_output=True, encoding="utf-8", timeout=120
)
assert result.returncode == 1, result.stderr

retaken = re.findall(r"^  Read: She saw “boat (\d+)” sink\.$", result.stdout, re.MULTILINE)
assert [int(number) for number in retaken] == sorted(targets)
assert result.stdout.count(", sentence 3: Nobody slept.\n") == PARAGRAPHS
summary = "3,001 cues: 3,000 accepted (2,000 moved) in 3,000 retakes, 1 rejected\n"
assert result.stdout.endswith(summary)

# The same script with one paragraph to a line gives the same report.
unwrapped = subprocess.run(
    [os.environ["PROGRAM"], "sheet", "flat"], capture_output=True, encoding="utf-8", timeout=120
)
assert (unwrapped.returncode, unwrapped.stdout) == (1, result.stdout), unwrapped.stderr

# By ear: a third of the cues leave words out, and the rest are stale and have marks of their own.
with open("heard", "w", encoding="utf-8") as sheet:
    for index, target in enumerate(targets):
        quotation = f"she saw, boat {target} (sink)" if index % 3 else "she ... sink"
        sheet.write(f"{target + index % 3} | {quotation} | again\n")
    sheet.write("0 | Nobody, slept | again\n")

by_ear = subprocess.run(
    [os.environ["PROGRAM"], "--by-ear", "heard", "script"],
    capture_output=True,
    encoding="utf-8",
    timeout=120,
)
assert by_ear.returncode == 1, by_ear.stderr

retaken = re.findall(r"^  Read: She saw “boat (\d+)” sink\.$", by_ear.stdout, re.MULTILINE)
assert [int(number) for number in retaken] == sorted(targets)
assert by_ear.stdout.count(", sentence 3: Nobody slept.\n") == PARAGRAPHS
assert by_ear.stdout.endswith(summary.replace("moved", "moved, 3,000 by ear"))

# Each retake is its paragraph's second sentence, so it gains the first, and nothing else changes.
led_in = subprocess.run(
    [os.environ["PROGRAM"], "--lead-in", "sheet", "script"],
    capture_output=True,
    encoding="utf-8",
    timeout=120,
)
assert led_in.returncode == 1, led_in.stderr

with open("flat", encoding="utf-8") as flat:
    openings = [line.split("] ")[1].split(" She saw")[0] for line in flat]
lead_in = re.compile(r"^  Lead-in: (.*)\n(?=  Read: )", re.MULTILINE)
assert lead_in.findall(led_in.stdout) == [openings[target - 1] for target in sorted(targets)]
assert lead_in.sub("", led_in.stdout) == result.stdout

# One paragraph may have any number of opening dots, lists and brackets, and still be read quickly.
RUN = 50_000
aside = "It was " + "(late. Very " * RUN + ")" * RUN + " indeed."
with open("long", "w", encoding="utf-8") as script:
    script.write("[1] " + ". " * RUN + "Do [this: 1. Go. 2. Run. " * RUN + aside + " Ben sat.\n")
with open("sheet", "w", encoding="utf-8") as sheet:
    sheet.write("1 | Ben | again\n")

long = subprocess.run(
    [os.environ["PROGRAM"], "--lead-in", "sheet", "long"],
    capture_output=True,
    encoding="utf-8",
    timeout=120,
)
assert long.returncode == 0, long.stderr
heading = f"Retake 1: Paragraph 1, sentence {2 * RUN + 2}"
assert long.stdout.startswith(f"{heading}\n  Lead-in: {aside}\n  Read: Ben sat.\n")
