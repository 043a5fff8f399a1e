// What --by-ear changes in the report.
import server/scenarios { CommandResult }
import ./helpers { expect_run }

test "cues that were quoted by ear are placed, and marked" with scenarios {
  script = """
    [1] “Yes, sir,” said Dr. Okonkwo. “I don’t think the _Marguerite_ will
    sail.”

    [2] The glass had fallen; the café was shut. He went below.

    [3] He was a yes sir kind of man.
    """

  cues = """
    1 | yes sir | too clipped
    1 | Dr Okonkwo | say "oh-KON-kwoh"
    1 | I dont think the Marguerite will sail | noise
    2 | ...went below... | popped
    1 | the cafe was shut | stress
    """

  stdout = """
    Retake 1: Paragraph 1, sentence 1
      Read: “Yes, sir,” said Dr. Okonkwo.
      Line 1 (by ear): yes sir
        Fix: too clipped
      Line 2 (by ear): Dr Okonkwo
        Fix: say "oh-KON-kwoh"

    Retake 2: Paragraph 1, sentence 2
      Read: “I don’t think the _Marguerite_ will sail.”
      Line 3 (by ear): I dont think the Marguerite will sail
        Fix: noise

    Retake 3: Paragraph 2, sentence 1
      Read: The glass had fallen; the café was shut.
      Line 5 (moved from paragraph 1, by ear): the cafe was shut
        Fix: stress

    Retake 4: Paragraph 2, sentence 2
      Read: He went below.
      Line 4 (by ear): ...went below...
        Fix: popped

    5 cues: 5 accepted (1 moved, 5 by ear) in 4 retakes, 0 rejected

    """

  expect_run(cues, script, CommandResult { stdout }, options: "--by-ear")
}

test "without --by-ear, cues that were quoted by ear are rejected or moved away" with scenarios {
  script = """
    [1] “Yes, sir,” said Dr. Okonkwo. “I don’t think the _Marguerite_ will
    sail.”

    [2] The glass had fallen; the café was shut. He went below.

    [3] He was a yes sir kind of man.
    """

  cues = """
    1 | yes sir | too clipped
    1 | Dr Okonkwo | say "oh-KON-kwoh"
    1 | I dont think the Marguerite will sail | noise
    2 | ...went below... | popped
    1 | the cafe was shut | stress
    """

  stdout = """
    Retake 1: Paragraph 3, sentence 1
      Read: He was a yes sir kind of man.
      Line 1 (moved from paragraph 1): yes sir
        Fix: too clipped

    Rejected line 2: the quotation isn't in paragraph 1, and no other passage matches
      Cue: 1 | Dr Okonkwo | say "oh-KON-kwoh"

    Rejected line 3: the quotation isn't in paragraph 1, and no other passage matches
      Cue: 1 | I dont think the Marguerite will sail | noise

    Rejected line 4: the quotation isn't in paragraph 2, and no other passage matches
      Cue: 2 | ...went below... | popped

    Rejected line 5: the quotation isn't in paragraph 1, and no other passage matches
      Cue: 1 | the cafe was shut | stress

    5 cues: 1 accepted (1 moved) in 1 retake, 4 rejected

    """

  expect_run(cues, script, CommandResult { exit_code: 1, stdout })
}

test "an exact match comes first, and matches by ear have to need the same retake" with scenarios {
  script = """
    [1] Well, we’ll see. No, sir, I can’t. No sir could say it. Go, go on, go, go on!

    [2] Come in, Tom. Come, in Tom goes.
    """

  cues = """
    1 | no sir | too loud
    1 | well see | clipped
    1 | go go on | pace
    2 | come in tom | noise
    1 | I cant no sir could | breath
    """

  stdout = """
    Retake 1: Paragraph 1, sentence 1
      Read: Well, we’ll see.
      Line 2 (by ear): well see
        Fix: clipped

    Retake 2: Paragraph 1, sentences 2-3
      Read: No, sir, I can’t. No sir could say it.
      Line 5 (by ear): I cant no sir could
        Fix: breath
      Line 1: no sir
        Fix: too loud

    Retake 3: Paragraph 1, sentence 4
      Read: Go, go on, go, go on!
      Line 3 (by ear): go go on
        Fix: pace

    Rejected line 4: the quotation appears 2 times in paragraph 2, so quote more of it
      Cue: 2 | come in tom | noise
      Paragraph 2, sentence 1: Come in, Tom.
      Paragraph 2, sentence 2: Come, in Tom goes.

    5 cues: 4 accepted (0 moved, 3 by ear) in 3 retakes, 1 rejected

    """

  expect_run(cues, script, CommandResult { exit_code: 1, stdout }, options: "--by-ear")
}

test "a stale cue moves only if one passage matches by ear, and that isn't partial" with scenarios {
  script = """
    [1] It rained.

    [2] Stop, thief, he cried. We can’t, sir.

    [3] They played stop thief all day. Anna, my dear, won’t go.

    [4] The bell rang twice.
    """

  cues = """
    1 | stop thief | louder
    1 | Anna my dear won | noise
    9 | we cant sir | clipped
    1 | the bell rang | popped
    """

  stdout = """
    Retake 1: Paragraph 2, sentence 2
      Read: We can’t, sir.
      Line 3 (moved from paragraph 9, by ear): we cant sir
        Fix: clipped

    Retake 2: Paragraph 4, sentence 1
      Read: The bell rang twice.
      Line 4 (moved from paragraph 1): the bell rang
        Fix: popped

    Rejected line 1: the quotation isn't in paragraph 1, and 2 other passages match
      Cue: 1 | stop thief | louder
      Paragraph 2, sentence 1: Stop, thief, he cried.
      Paragraph 3, sentence 1: They played stop thief all day.

    Rejected line 2: the quotation isn't in paragraph 1, and the only match is part of a longer word or number
      Cue: 1 | Anna my dear won | noise
      Paragraph 3, sentence 2: Anna, my dear, won’t go.

    4 cues: 2 accepted (2 moved, 1 by ear) in 2 retakes, 2 rejected

    """

  expect_run(cues, script, CommandResult { exit_code: 1, stdout }, options: "--by-ear")
}

test "cues of all kinds share a retake, in the order of their places and then of the sheet"
    with scenarios {
  script = """
    [1] Oh, no, said Zoë, and the well-
    worn door shut. Nobody came.
    """

  cues = """
    1 | door shut nobody | breath
    1 | said Zoe | say "ZOH-ee"
    1 | and the well-worn | slurred
    1 | oh ... door | pace
    1 | Oh, no | flat
    1 | oh no said | noise
    """

  stdout = """
    Retake 1: Paragraph 1, sentences 1-2
      Read: Oh, no, said Zoë, and the well-worn door shut. Nobody came.
      Line 4 (by ear): oh ... door
        Fix: pace
      Line 5: Oh, no
        Fix: flat
      Line 6 (by ear): oh no said
        Fix: noise
      Line 2 (by ear): said Zoe
        Fix: say "ZOH-ee"
      Line 3: and the well-worn
        Fix: slurred
      Line 1 (by ear): door shut nobody
        Fix: breath

    6 cues: 6 accepted (0 moved, 4 by ear) in 1 retake, 0 rejected

    """

  expect_run(cues, script, CommandResult { stdout }, options: "--by-ear")
}

test "by ear, marks inside a word may or may not divide it, but symbols and spaces still count"
    with scenarios {
  script = """
    [1] They had 1,500 men from the U.S.A. in the camp. It lay 3.5 miles off. The fare was $4 (or so) a head.

    [2] It was a part of its charm.
    """

  cues = """
    1 | 1500 men | say "fifteen hundred"
    1 | from the USA | slurred
    1 | 35 miles | noise
    1 | $4 or so a head | pace
    1 | was 4 or so | pace
    2 | of it's charm | popped
    2 | was apart | clipped
    """

  stdout = """
    Retake 1: Paragraph 1, sentence 1
      Read: They had 1,500 men from the U.S.A. in the camp.
      Line 1 (by ear): 1500 men
        Fix: say "fifteen hundred"
      Line 2 (by ear): from the USA
        Fix: slurred

    Retake 2: Paragraph 1, sentence 3
      Read: The fare was $4 (or so) a head.
      Line 4 (by ear): $4 or so a head
        Fix: pace

    Retake 3: Paragraph 2, sentence 1
      Read: It was a part of its charm.
      Line 6 (by ear): of it's charm
        Fix: popped

    Rejected line 3: the quotation isn't in paragraph 1, and no other passage matches
      Cue: 1 | 35 miles | noise
      Paragraph 1 reads: They had 1,500 men from the U.S.A. in the camp. It lay 3.5 miles off. The fare was $4 (or so) a head.

    Rejected line 5: the quotation isn't in paragraph 1, and no other passage matches
      Cue: 1 | was 4 or so | pace
      Paragraph 1 reads: They had 1,500 men from the U.S.A. in the camp. It lay 3.5 miles off. The fare was $4 (or so) a head.

    Rejected line 7: the quotation isn't in paragraph 2, and no other passage matches
      Cue: 2 | was apart | clipped
      Paragraph 2 reads: It was a part of its charm.

    7 cues: 4 accepted (0 moved, 4 by ear) in 3 retakes, 3 rejected

    """

  expect_run(cues, script, CommandResult { exit_code: 1, stdout }, options: "--by-ear")
}

test "dots stand for words left out of one sentence, in the named paragraph only" with scenarios {
  script = """
    [1] It was a queer, cold, unfriendly sort of evening. The tide ran out, and the boats lay over. The tide turned, and the boats rose.

    [2] Nobody slept at all that night.
    """

  cues = """
    1 | It was a queer ... sort of evening | pace
    1 | the tide … the boats | noise
    1 | ...tide...boats...rose | popped
    1 | evening ... queer | x
    1 | nobody ... that night | slurred
    2 | slept ... slept | x
    """

  stdout = """
    Retake 1: Paragraph 1, sentence 1
      Read: It was a queer, cold, unfriendly sort of evening.
      Line 1 (by ear): It was a queer ... sort of evening
        Fix: pace

    Retake 2: Paragraph 1, sentence 3
      Read: The tide turned, and the boats rose.
      Line 3 (by ear): ...tide...boats...rose
        Fix: popped

    Rejected line 2: the quotation appears 2 times in paragraph 1, so quote more of it
      Cue: 1 | the tide … the boats | noise
      Paragraph 1, sentence 2: The tide ran out, and the boats lay over.
      Paragraph 1, sentence 3: The tide turned, and the boats rose.

    Rejected line 4: the quotation isn't in paragraph 1, and no other passage matches
      Cue: 1 | evening ... queer | x
      Paragraph 1 reads: It was a queer, cold, unfriendly sort of evening. The tide ran out, and the boats lay over. The tide turned, and the boats rose.

    Rejected line 5: the quotation isn't in paragraph 1, and no other passage matches
      Cue: 1 | nobody ... that night | slurred
      Paragraph 1 reads: It was a queer, cold, unfriendly sort of evening. The tide ran out, and the boats lay over. The tide turned, and the boats rose.

    Rejected line 6: the quotation isn't in paragraph 2, and no other passage matches
      Cue: 2 | slept ... slept | x
      Paragraph 2 reads: Nobody slept at all that night.

    6 cues: 2 accepted (0 moved, 2 by ear) in 2 retakes, 4 rejected

    """

  expect_run(cues, script, CommandResult { exit_code: 1, stdout }, options: "--by-ear")
}

test "spaced dots stand for no words" with scenarios {
  cues = """
    1 | the tide . . . out | pace
    1 | the tide . . . ran out | noise
    """

  stdout = """
    Retake 1: Paragraph 1, sentence 1
      Read: The tide ran out.
      Line 2 (by ear): the tide . . . ran out
        Fix: noise

    Rejected line 1: the quotation isn't in paragraph 1, and no other passage matches
      Cue: 1 | the tide . . . out | pace
      Paragraph 1 reads: The tide ran out.

    2 cues: 1 accepted (0 moved, 1 by ear) in 1 retake, 1 rejected

    """

  expect_run(
    cues,
    "[1] The tide ran out.",
    CommandResult { exit_code: 1, stdout },
    options: "--by-ear",
  )
}

test "when nothing matches by ear, the named paragraph is shown if it exists and has text"
    with scenarios {
  script = """
    [1] Her boat lay in the lee
    of Inishmore. Was it safe?

    [2]

    [3] Nobody knew.
    """

  cues = """
    1 | in the lea of Inishmore | say "IN-ish-more"
    2 | the lea | noise
    7 | the lea | noise
    1 | ? | rising tone
    3 | ! | too loud
    1 the lee, noise
    """

  stdout = """
    Retake 1: Paragraph 1, sentence 2
      Read: Was it safe?
      Line 4: ?
        Fix: rising tone

    Rejected line 1: the quotation isn't in paragraph 1, and no other passage matches
      Cue: 1 | in the lea of Inishmore | say "IN-ish-more"
      Paragraph 1 reads: Her boat lay in the lee of Inishmore. Was it safe?

    Rejected line 2: the quotation isn't in paragraph 2, and no other passage matches
      Cue: 2 | the lea | noise

    Rejected line 3: the script has no paragraph 7, and no other passage matches
      Cue: 7 | the lea | noise

    Rejected line 5: the quotation isn't in paragraph 3, and no other passage matches
      Cue: 3 | ! | too loud
      Paragraph 3 reads: Nobody knew.

    Rejected line 6: expected PARAGRAPH | QUOTATION | CORRECTION (indent a line to continue a cue)
      Cue: 1 the lee, noise

    6 cues: 1 accepted (0 moved, 0 by ear) in 1 retake, 5 rejected

    """

  expect_run(cues, script, CommandResult { exit_code: 1, stdout }, options: "--by-ear")
}

test "with --by-ear, a stale cue isn't moved into a time or a fraction" with scenarios {
  script = """
    [1] Nobody slept.

    [2] We left at 10:30 sharp. Add 1/2 cup of milk. She counted: 40 sheep.
    """

  cues = """
    1 | 30, sharp | flat
    1 | Add 1 | click
    1 | 1030 sharp | rushed
    """

  stdout = """
    Retake 1: Paragraph 2, sentence 1
      Read: We left at 10:30 sharp.
      Line 3 (moved from paragraph 1, by ear): 1030 sharp
        Fix: rushed

    Rejected line 1: the quotation isn't in paragraph 1, and the only match is part of a longer word or number
      Cue: 1 | 30, sharp | flat
      Paragraph 2, sentence 1: We left at 10:30 sharp.

    Rejected line 2: the quotation isn't in paragraph 1, and the only match is part of a longer word or number
      Cue: 1 | Add 1 | click
      Paragraph 2, sentence 2: Add 1/2 cup of milk.

    3 cues: 1 accepted (1 moved, 1 by ear) in 1 retake, 2 rejected

    """

  expect_run(cues, script, CommandResult { exit_code: 1, stdout }, options: "--by-ear")
}
