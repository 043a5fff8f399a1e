// How the script and the sheet are read.
import server/scenarios { CommandResult }
import ./helpers { expect_run, refusal }

test "a line that could begin a paragraph isn't joined to the one above" with scenarios {
  expect_run(
    "20 | we ran | too fast\n",
    "[10] It rained all\nthat night.\n[20] and we ran.\n\n[30] Nobody slept.\n",
    refusal(
      "script, line 3: put a blank line above [20] if it starts a paragraph, or indent it if it's part of the text"
    ),
  )
}

test "a script may have one paragraph to a line" with scenarios {
  script = """
    # Chapter one
    [10] It rained.
    [20] and we ran.
    [21] Nobody slept.

    # Chapter two
    [30] The bell rang. A buoy answered.
    [31] ...or so we thought.
    """

  cues = """
    20 | we ran | too fast
    31 | we thought | noise
    21 | a buoy | say "boy"
    """

  stdout = """
    Retake 1: Paragraph 20, sentence 1
      Read: and we ran.
      Line 1: we ran
        Fix: too fast

    Retake 2: Paragraph 30, sentence 2
      Read: A buoy answered.
      Line 3 (moved from paragraph 21): a buoy
        Fix: say "boy"

    Retake 3: Paragraph 31, sentence 1
      Read: ...or so we thought.
      Line 2: we thought
        Fix: noise

    3 cues: 3 accepted (1 moved) in 3 retakes, 0 rejected

    """

  expect_run(cues, script, CommandResult { stdout })
}

test "with one paragraph to a line, the numbers still have to rise" with scenarios {
  expect_run(
    "2 | we ran | too fast\n",
    "[1] It rained.\n[2] We ran.\n[2] Nobody slept.\n[3] The bell rang.\n",
    refusal("script, line 3: paragraph 2 can't follow paragraph 2"),
  )
}

test "in a wrapped script, a number that's out of order or indented is text" with scenarios {
  script = """
    [1] For the date of the
    crossing, see note
    [7] at the back.

    [2] The fare is in note
     [9] below it.
    """

  cues = """
    1 | note [7] at | skip the number
    2 | note [9] below | skip the number
    """

  stdout = """
    Retake 1: Paragraph 1, sentence 1
      Read: For the date of the crossing, see note [7] at the back.
      Line 1: note [7] at
        Fix: skip the number

    Retake 2: Paragraph 2, sentence 1
      Read: The fare is in note [9] below it.
      Line 2: note [9] below
        Fix: skip the number

    2 cues: 2 accepted (0 moved) in 2 retakes, 0 rejected

    """

  expect_run(cues, script, CommandResult { stdout })
}

test "a script with a heading that has no number is refused" with scenarios {
  expect_run(
    "1 | rained | flat\n",
    "[1] It rained.\n\nChapter Two\n\n[2] We ran.\n",
    refusal("script, line 3: expected a paragraph number, such as [12], at the start of the line"),
  )
}

fn as_windows_file(text: Str) -> Text { "\u{feff}{text}\n".replace("\n", "\r\n") }

test "files from Windows are read, with their wrapped cues and escaped bars" with scenarios {
  script = """
    [1] The ferry left at dusk. The sign read In|Out.

    [2] Nobody slept
    that night.
    """

  cues = """
    # Reel 1
    2 | Nobody slept
        that night | too
        fast

    1 | In\\|Out | don't say the \\|
    """

  stdout = """
    Retake 1: Paragraph 1, sentence 2
      Read: The sign read In|Out.
      Line 6: In|Out
        Fix: don't say the |

    Retake 2: Paragraph 2, sentence 1
      Read: Nobody slept that night.
      Line 2: Nobody slept that night
        Fix: too fast

    2 cues: 2 accepted (0 moved) in 2 retakes, 0 rejected

    """

  expect_run(as_windows_file(cues), as_windows_file(script), CommandResult { stdout })
}

test "each malformed cue is rejected with its own reason" with scenarios {
  script = """
    [1] The ferry left at dusk.

    [2] Nobody slept.
    """

  cues = """
    1 | dusk | dust | again
    #2 | slept | popped
    one | dusk | dust
    1 | “ ” | noise
    1 | dusk |
    2 | slept | popped
    """

  stdout = """
    Retake 1: Paragraph 2, sentence 1
      Read: Nobody slept.
      Line 6: slept
        Fix: popped

    Rejected line 1: the cue has more than three fields (write \\| for a bar in the text)
      Cue: 1 | dusk | dust | again

    Rejected line 2: the first field isn't a paragraph number
      Cue: #2 | slept | popped

    Rejected line 3: the first field isn't a paragraph number
      Cue: one | dusk | dust

    Rejected line 4: the quotation is empty
      Cue: 1 | “ ” | noise

    Rejected line 5: the correction is empty
      Cue: 1 | dusk |

    6 cues: 1 accepted (0 moved) in 1 retake, 5 rejected

    """

  expect_run(cues, script, CommandResult { exit_code: 1, stdout })
}

test "a sheet with no cues gives only a summary, even with both options" with scenarios {
  script = """
    [1] The ferry left at dusk.

    [2] Nobody slept.
    """

  cues = "# No pickups in this reel.\n\n"
  stdout = "0 cues: 0 accepted (0 moved, 0 by ear) in 0 retakes, 0 rejected\n"
  expect_run(cues, script, CommandResult { stdout }, options: "--by-ear --lead-in")
}
