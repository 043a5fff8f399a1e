// Which sentence --lead-in gives, and when it gives none.
import server/scenarios { CommandResult }
import ./helpers { expect_run }

test "with --lead-in, each retake gets the sentence before it" with scenarios {
  script = """
    [1] The ferry left at dusk. Nobody slept.

    [2] The glass had fallen. He went below. The lamp was out. He wrote for an hour.
    """

  cues = """
    2 | for an hour | mouth click
    2 | went below | you read "bellow"
    """

  stdout = """
    Retake 1: Paragraph 2, sentence 2
      Lead-in: The glass had fallen.
      Read: He went below.
      Line 2: went below
        Fix: you read "bellow"

    Retake 2: Paragraph 2, sentence 4
      Lead-in: The lamp was out.
      Read: He wrote for an hour.
      Line 1: for an hour
        Fix: mouth click

    2 cues: 2 accepted (0 moved) in 2 retakes, 0 rejected

    """

  expect_run(cues, script, CommandResult { stdout }, options: "--lead-in")
}

test "a retake that starts its paragraph gets a lead-in from the nearest earlier one with a word"
    with scenarios {
  script = """
    [3] The ferry left at dusk. Nobody slept.

    [4]

    # Chapter 2

    [7] The glass had fallen. He went below.
    """

  cues = """
    7 | the glass | popped
    """

  stdout = """
    Retake 1: Paragraph 7, sentence 1
      Lead-in (paragraph 3): Nobody slept.
      Read: The glass had fallen.
      Line 1: the glass
        Fix: popped

    1 cue: 1 accepted (0 moved) in 1 retake, 0 rejected

    """

  expect_run(cues, script, CommandResult { stdout }, options: "--lead-in")
}

test "the script's first sentence has no lead-in" with scenarios {
  script = """
    # The Crossing
    [1]
    [2] The ferry left at dusk. Nobody slept.
    [3] The glass had fallen.
    """

  cues = """
    2 | at dusk | you read "dust"
    3 | had fallen | too fast
    """

  stdout = """
    Retake 1: Paragraph 2, sentence 1
      Read: The ferry left at dusk.
      Line 1: at dusk
        Fix: you read "dust"

    Retake 2: Paragraph 3, sentence 1
      Lead-in (paragraph 2): Nobody slept.
      Read: The glass had fallen.
      Line 2: had fallen
        Fix: too fast

    2 cues: 2 accepted (0 moved) in 2 retakes, 0 rejected

    """

  expect_run(cues, script, CommandResult { stdout }, options: "--lead-in")
}

test "a lead-in is one whole sentence, printed as the retake's own are" with scenarios {
  script = """
    [1] It was late. Dr. Okonkwo shouted “Stop! Thief!” and
    ran down the well-
    worn steps. The door slammed. A dog
    barked. Then it was quiet.
    """

  cues = """
    1 | dog barked | page noise
    1 | slammed. A dog | no breath here
    """

  stdout = """
    Retake 1: Paragraph 1, sentences 3-4
      Lead-in: Dr. Okonkwo shouted “Stop! Thief!” and ran down the well-worn steps.
      Read: The door slammed. A dog barked.
      Line 2: slammed. A dog
        Fix: no breath here
      Line 1: dog barked
        Fix: page noise

    2 cues: 2 accepted (0 moved) in 1 retake, 0 rejected

    """

  expect_run(cues, script, CommandResult { stdout }, options: "--lead-in")
}

test "a moved cue gets the lead-in of its new place, whether or not it's matched by ear"
    with scenarios {
  script = """
    [1] “Yes, sir,” said Niamh. The bell rang twice.

    [2] They walked to the quay. The café was shut. The bell rang twice.

    [3] Nobody slept. The rain kept on.
    """

  cues = """
    1 | the cafe was shut | ka-FAY
    1 | the rain kept on | slurred
    3 | the bell rang twice | page noise
    """

  stdout = """
    Retake 1: Paragraph 2, sentence 2
      Lead-in: They walked to the quay.
      Read: The café was shut.
      Line 1 (moved from paragraph 1, by ear): the cafe was shut
        Fix: ka-FAY

    Retake 2: Paragraph 3, sentence 2
      Lead-in: Nobody slept.
      Read: The rain kept on.
      Line 2 (moved from paragraph 1): the rain kept on
        Fix: slurred

    Rejected line 3: the quotation isn't in paragraph 3, and 2 other passages match
      Cue: 3 | the bell rang twice | page noise
      Paragraph 1, sentence 2: The bell rang twice.
      Paragraph 2, sentence 3: The bell rang twice.

    3 cues: 2 accepted (2 moved, 1 by ear) in 2 retakes, 1 rejected

    """

  expect_run(cues, script, CommandResult { exit_code: 1, stdout }, options: "--by-ear --lead-in")
}

test "rejections have no lead-ins" with scenarios {
  script = """
    [1] The ferry left at dusk. Nobody slept.

    [2] The glass had fallen. He went below. The lamp was out. He wrote for an hour.
    """

  cues = """
    2 | he went bellow | popped
    2 | the | flat
    1 | no correction
    """

  stdout = """
    Rejected line 1: the quotation isn't in paragraph 2, and no other passage matches
      Cue: 2 | he went bellow | popped

    Rejected line 2: the quotation appears 2 times in paragraph 2, so quote more of it
      Cue: 2 | the | flat
      Paragraph 2, sentence 1: The glass had fallen.
      Paragraph 2, sentence 3: The lamp was out.

    Rejected line 3: expected PARAGRAPH | QUOTATION | CORRECTION (indent a line to continue a cue)
      Cue: 1 | no correction

    3 cues: 0 accepted (0 moved) in 0 retakes, 3 rejected

    """

  expect_run(cues, script, CommandResult { exit_code: 1, stdout }, options: "--lead-in")
}

test "without --lead-in, retakes have no lead-ins" with scenarios {
  script = """
    [1] The ferry left at dusk. Nobody slept.

    [2] The glass had fallen. He went below. The lamp was out. He wrote for an hour.
    """

  cues = """
    2 | went below | you read "bellow"
    """

  stdout = """
    Retake 1: Paragraph 2, sentence 2
      Read: He went below.
      Line 1: went below
        Fix: you read "bellow"

    1 cue: 1 accepted (0 moved) in 1 retake, 0 rejected

    """

  expect_run(cues, script, CommandResult { stdout })
}

test "a sentence that's retaken isn't recorded again as a lead-in" with scenarios {
  script = """
    [1] The ferry left. It rained. Nobody slept.

    [2]

    [3] The glass fell. He went below. The lamp was out.
    """

  cues = """
    1 | rained | noise
    1 | slept | popped
    3 | glass | flat
    3 | lamp | clipped
    """

  stdout = """
    Retake 1: Paragraph 1, sentence 2
      Lead-in: The ferry left.
      Read: It rained.
      Line 1: rained
        Fix: noise

    Retake 2: Paragraph 1, sentence 3
      Read: Nobody slept.
      Line 2: slept
        Fix: popped

    Retake 3: Paragraph 3, sentence 1
      Read: The glass fell.
      Line 3: glass
        Fix: flat

    Retake 4: Paragraph 3, sentence 3
      Lead-in: He went below.
      Read: The lamp was out.
      Line 4: lamp
        Fix: clipped

    4 cues: 4 accepted (0 moved) in 4 retakes, 0 rejected

    """

  expect_run(cues, script, CommandResult { stdout }, options: "--lead-in")
}

test "a lead-in passes over a paragraph with no letter or digit, unless that's retaken"
    with scenarios {
  script = """
    [1] * * *

    [2] The ferry left. Nobody slept.

    [3] * * *

    [4] Morning came.

    [5] —

    [6] Tom ran. Anna waited.

    [7] “?”

    [8] He shrugged.
    """

  cues = """
    2 | ferry | flat
    4 | Morning | rushed
    6 | Tom ran | click
    7 | ? | make it a grunt
    8 | shrugged | popped
    """

  stdout = """
    Retake 1: Paragraph 2, sentence 1
      Read: The ferry left.
      Line 1: ferry
        Fix: flat

    Retake 2: Paragraph 4, sentence 1
      Lead-in (paragraph 2): Nobody slept.
      Read: Morning came.
      Line 2: Morning
        Fix: rushed

    Retake 3: Paragraph 6, sentence 1
      Read: Tom ran.
      Line 3: Tom ran
        Fix: click

    Retake 4: Paragraph 7, sentence 1
      Lead-in (paragraph 6): Anna waited.
      Read: “?”
      Line 4: ?
        Fix: make it a grunt

    Retake 5: Paragraph 8, sentence 1
      Read: He shrugged.
      Line 5: shrugged
        Fix: popped

    5 cues: 5 accepted (0 moved) in 5 retakes, 0 rejected

    """

  expect_run(cues, script, CommandResult { stdout }, options: "--lead-in")
}
