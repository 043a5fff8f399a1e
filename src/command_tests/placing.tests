// Where a cue goes, or why it can't be placed, when it's matched exactly.
import server/scenarios { CommandResult }
import ./helpers { expect_run }

test "a stale cue isn't moved into a longer word or number" with scenarios {
  script = """
    [1] She lost the race.

    [2] She won’t go home.

    [3] They had 1,500 men. The camp lay 3.5 miles off.
    """

  cues = """
    1 | She won | clipped
    1 | 500 men | say "five hundred"
    9 | lay 3 | noise
    1 | 1,500 men | too fast
    """

  stdout = """
    Retake 1: Paragraph 3, sentence 1
      Read: They had 1,500 men.
      Line 4 (moved from paragraph 1): 1,500 men
        Fix: too fast

    Rejected line 1: the quotation isn't in paragraph 1, and the only match is part of a longer word or number
      Cue: 1 | She won | clipped
      Paragraph 2, sentence 1: She won’t go home.

    Rejected line 2: the quotation isn't in paragraph 1, and the only match is part of a longer word or number
      Cue: 1 | 500 men | say "five hundred"
      Paragraph 3, sentence 1: They had 1,500 men.

    Rejected line 3: the script has no paragraph 9, and the only match is part of a longer word or number
      Cue: 9 | lay 3 | noise
      Paragraph 3, sentence 2: The camp lay 3.5 miles off.

    4 cues: 1 accepted (1 moved) in 1 retake, 3 rejected

    """

  expect_run(cues, script, CommandResult { exit_code: 1, stdout })
}

test "a stale cue isn't moved into a time or a fraction" with scenarios {
  script = """
    [1] Nobody slept.

    [2] We left at 10:30 sharp. Add 1/2 cup of milk. She counted: 40 sheep.
    """

  cues = """
    1 | 30 sharp | flat
    1 | left at 10 | rushed
    1 | 2 cup | click
    2 | 30 sharp | popped
    1 | 40 sheep | hiss
    """

  stdout = """
    Retake 1: Paragraph 2, sentence 1
      Read: We left at 10:30 sharp.
      Line 4: 30 sharp
        Fix: popped

    Retake 2: Paragraph 2, sentence 3
      Read: She counted: 40 sheep.
      Line 5 (moved from paragraph 1): 40 sheep
        Fix: hiss

    Rejected line 1: the quotation isn't in paragraph 1, and the only match is part of a longer word or number
      Cue: 1 | 30 sharp | flat
      Paragraph 2, sentence 1: We left at 10:30 sharp.

    Rejected line 2: the quotation isn't in paragraph 1, and the only match is part of a longer word or number
      Cue: 1 | left at 10 | rushed
      Paragraph 2, sentence 1: We left at 10:30 sharp.

    Rejected line 3: the quotation isn't in paragraph 1, and the only match is part of a longer word or number
      Cue: 1 | 2 cup | click
      Paragraph 2, sentence 2: Add 1/2 cup of milk.

    5 cues: 2 accepted (1 moved) in 2 retakes, 3 rejected

    """

  expect_run(cues, script, CommandResult { exit_code: 1, stdout })
}

test "a partial match counts in the cue's own paragraph, and as one of several" with scenarios {
  script = """
    [1] It was Niamh's boat.

    [2] We can't stay.

    [3] We can row. The dogs' bowls were dry.
    """

  cues = """
    1 | Niamh | say "NEEV"
    1 | we can | noise
    1 | the dogs | popped
    1 | we can't | too loud
    """

  stdout = """
    Retake 1: Paragraph 1, sentence 1
      Read: It was Niamh's boat.
      Line 1: Niamh
        Fix: say "NEEV"

    Retake 2: Paragraph 2, sentence 1
      Read: We can't stay.
      Line 4 (moved from paragraph 1): we can't
        Fix: too loud

    Retake 3: Paragraph 3, sentence 2
      Read: The dogs' bowls were dry.
      Line 3 (moved from paragraph 1): the dogs
        Fix: popped

    Rejected line 2: the quotation isn't in paragraph 1, and 2 other passages match
      Cue: 1 | we can | noise
      Paragraph 2, sentence 1: We can't stay.
      Paragraph 3, sentence 1: We can row.

    4 cues: 3 accepted (2 moved) in 3 retakes, 1 rejected

    """

  expect_run(cues, script, CommandResult { exit_code: 1, stdout })
}
