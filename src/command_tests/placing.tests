// Where a cue goes, or why it can't be placed, when it's matched exactly.
import server/scenarios { CommandResult }
import ./helpers { expect_run }

test "a stale cue isn't moved into a longer word or number" with scenarios {
  script = """
    [1] She lost the race.

    [2] She won’t go home.

    [3] They had 1,500 men. The camp lay 3.5 miles off.
    """

  cues = """
    1 | She won | clipped
    1 | 500 men | say "five hundred"
    9 | lay 3 | noise
    1 | 1,500 men | too fast
    """

  stdout = """
    Retake 1: Paragraph 3, sentence 1
      Read: They had 1,500 men.
      Line 4 (moved from paragraph 1): 1,500 men
        Fix: too fast

    Rejected line 1: the quotation isn't in paragraph 1, and the only match is part of a longer word or number
      Cue: 1 | She won | clipped
      Paragraph 2, sentence 1: She won’t go home.

    Rejected line 2: the quotation isn't in paragraph 1, and the only match is part of a longer word or number
      Cue: 1 | 500 men | say "five hundred"
      Paragraph 3, sentence 1: They had 1,500 men.

    Rejected line 3: the script has no paragraph 9, and the only match is part of a longer word or number
      Cue: 9 | lay 3 | noise
      Paragraph 3, sentence 2: The camp lay 3.5 miles off.

    4 cues: 1 accepted (1 moved) in 1 retake, 3 rejected

    """

  expect_run(cues, script, CommandResult { exit_code: 1, stdout })
}

test "a stale cue isn't moved into a time or a fraction" with scenarios {
  script = """
    [1] Nobody slept.

    [2] We left at 10:30 sharp. Add 1/2 cup of milk. She counted: 40 sheep.
    """

  cues = """
    1 | 30 sharp | flat
    1 | left at 10 | rushed
    1 | 2 cup | click
    2 | 30 sharp | popped
    1 | 40 sheep | hiss
    """

  stdout = """
    Retake 1: Paragraph 2, sentence 1
      Read: We left at 10:30 sharp.
      Line 4: 30 sharp
        Fix: popped

    Retake 2: Paragraph 2, sentence 3
      Read: She counted: 40 sheep.
      Line 5 (moved from paragraph 1): 40 sheep
        Fix: hiss

    Rejected line 1: the quotation isn't in paragraph 1, and the only match is part of a longer word or number
      Cue: 1 | 30 sharp | flat
      Paragraph 2, sentence 1: We left at 10:30 sharp.

    Rejected line 2: the quotation isn't in paragraph 1, and the only match is part of a longer word or number
      Cue: 1 | left at 10 | rushed
      Paragraph 2, sentence 1: We left at 10:30 sharp.

    Rejected line 3: the quotation isn't in paragraph 1, and the only match is part of a longer word or number
      Cue: 1 | 2 cup | click
      Paragraph 2, sentence 2: Add 1/2 cup of milk.

    5 cues: 2 accepted (1 moved) in 2 retakes, 3 rejected

    """

  expect_run(cues, script, CommandResult { exit_code: 1, stdout })
}

test "a partial match counts in the cue's own paragraph, and as one of several" with scenarios {
  script = """
    [1] It was Niamh's boat.

    [2] We can't stay.

    [3] We can row. The dogs' bowls were dry.
    """

  cues = """
    1 | Niamh | say "NEEV"
    1 | we can | noise
    1 | the dogs | popped
    1 | we can't | too loud
    """

  stdout = """
    Retake 1: Paragraph 1, sentence 1
      Read: It was Niamh's boat.
      Line 1: Niamh
        Fix: say "NEEV"

    Retake 2: Paragraph 2, sentence 1
      Read: We can't stay.
      Line 4 (moved from paragraph 1): we can't
        Fix: too loud

    Retake 3: Paragraph 3, sentence 2
      Read: The dogs' bowls were dry.
      Line 3 (moved from paragraph 1): the dogs
        Fix: popped

    Rejected line 2: the quotation isn't in paragraph 1, and 2 other passages match
      Cue: 1 | we can | noise
      Paragraph 2, sentence 1: We can't stay.
      Paragraph 3, sentence 1: We can row.

    4 cues: 3 accepted (2 moved) in 3 retakes, 1 rejected

    """

  expect_run(cues, script, CommandResult { exit_code: 1, stdout })
}

test "two matches in one sentence reject a stale cue, but not one that's in place" with scenarios {
  script = """
    [1] The tide turned. A gull cried, and a gull answered.

    [2] The lamp went out.
    """

  cues = """
    1 | a gull | flat
    2 | a gull | flat
    1 | a gull | flat
    """

  stdout = """
    Retake 1: Paragraph 1, sentence 2
      Read: A gull cried, and a gull answered.
      Line 1: a gull
        Fix: flat
      Line 3: a gull
        Fix: flat

    Rejected line 2: the quotation isn't in paragraph 2, and 2 other passages match
      Cue: 2 | a gull | flat
      Paragraph 1, sentence 2 (2 matches): A gull cried, and a gull answered.

    3 cues: 2 accepted (0 moved) in 1 retake, 1 rejected

    """

  expect_run(cues, script, CommandResult { exit_code: 1, stdout })
}

test "quotation marks, dashes, capitals and wrapping hide no match, but a space counts"
    with scenarios {
  script = """
    [1] “Don’t wait—go,” said Ann. It was an extra-
    ordinary night.

    [2] The «anti»war speech was a part of it.
    """

  cues = """
    1 | "don't wait -- go," SAID | rushed
    2 | an extraordinary night | slurred
    2 | anti-war speech | popped
    2 | apart | clipped
    """

  stdout = """
    Retake 1: Paragraph 1, sentence 1
      Read: “Don’t wait—go,” said Ann.
      Line 1: "don't wait -- go," SAID
        Fix: rushed

    Retake 2: Paragraph 1, sentence 2
      Read: It was an extra-ordinary night.
      Line 2 (moved from paragraph 2): an extraordinary night
        Fix: slurred

    Retake 3: Paragraph 2, sentence 1
      Read: The «anti»war speech was a part of it.
      Line 3: anti-war speech
        Fix: popped

    Rejected line 4: the quotation isn't in paragraph 2, and no other passage matches
      Cue: 2 | apart | clipped

    4 cues: 3 accepted (1 moved) in 3 retakes, 1 rejected

    """

  expect_run(cues, script, CommandResult { exit_code: 1, stdout })
}

test "a number that's wrapped after its slash or comma counts as two" with scenarios {
  script = """
    [1] Nobody slept.

    [2] Add 1/
    2 cup of milk. They had 1,
    500 men.
    """

  cues = """
    1 | 2 cup | click
    1 | 500 men | flat
    """

  stdout = """
    Retake 1: Paragraph 2, sentence 1
      Read: Add 1/ 2 cup of milk.
      Line 1 (moved from paragraph 1): 2 cup
        Fix: click

    Retake 2: Paragraph 2, sentence 2
      Read: They had 1, 500 men.
      Line 2 (moved from paragraph 1): 500 men
        Fix: flat

    2 cues: 2 accepted (2 moved) in 2 retakes, 0 rejected

    """

  expect_run(cues, script, CommandResult { stdout })
}
