// These tests run the real main on a simulated machine.
import server/scenarios { CommandResult, run_command, start_command }
import ./command_tests/helpers { expect_run }

fn with_tool(scene: fn()) {
  files = [
    ("script", "[1] It rained. We ran.\n"),
    ("shuffled", "[2] It rained.\n\n[1] We ran.\n"),
    ("crowded", "[1] It rained.\n[2] We\nran.\n"),
    ("good", "1 | ran | not \"run\"\n"),
    ("mixed", "oops\n1 | ran | not \"run\"\n"),
  ]

  scenarios.run(main, autostart: false, files: files.map(x => (x.0, x.1.bytes)), scene)
}

const retake = """
  Retake 1: Paragraph 1, sentence 2
    Read: We ran.
    Line 1: ran
      Fix: not "run"

  1 cue: 1 accepted (0 moved) in 1 retake, 0 rejected

  """

test "it exits with 0 when every cue is accepted" with scenarios {
  with_tool(() => {
    expect run_command("good script") == CommandResult { stdout: retake }
  })
}

test "it exits with 1 when one is rejected, and still lists the others" with scenarios {
  with_tool(() => {
    result = run_command("mixed script")
    expect result.exit_code == 1 and result.stderr == ""
    expect result.stdout.contains("Read: We ran.") and result.stdout.contains("Rejected line 1: ")
  })
}

fn refusal(message: Str) -> CommandResult {
  CommandResult { exit_code: 2, stderr: "pickups: {message}\n" }
}

test "it exits with 2, and prints no list, when it can't use a file" with scenarios {
  with_tool(() => {
    expect run_command(each("x script", "good x")) == refusal("\"x\": no such file or folder")
    expect run_command("good shuffled")
      == refusal("shuffled, line 3: paragraph 1 can't follow paragraph 2")
    expect run_command("good crowded") == refusal(
      "crowded, line 2: put a blank line above [2] if it starts a paragraph, or indent it if it's part of the text"
    )
    expect run_command("script good") == refusal(
      "good, line 1: expected a paragraph number, such as [12], at the start of the line"
    )
    expect run_command("good").exit_code == 2
  })
}

test "a reader that goes away ends the tool with 141" with scenarios {
  with_tool(() => {
    process = start_command("good script")
    process.close_output()
    expect process.wait_for_exit(1m) == 141
  })
}

test "a stale cue isn't moved into a longer word or number" with scenarios {
  script = """
    [1] She lost the race.

    [2] She won’t go home.

    [3] They had 1,500 men. The camp lay 3.5 miles off.
    """

  cues = """
    1 | She won | clipped
    1 | 500 men | say "five hundred"
    9 | lay 3 | noise
    1 | 1,500 men | too fast
    """

  stdout = """
    Retake 1: Paragraph 3, sentence 1
      Read: They had 1,500 men.
      Line 4 (moved from paragraph 1): 1,500 men
        Fix: too fast

    Rejected line 1: the quotation isn't in paragraph 1, and the only match is part of a longer word or number
      Cue: 1 | She won | clipped
      Paragraph 2, sentence 1: She won’t go home.

    Rejected line 2: the quotation isn't in paragraph 1, and the only match is part of a longer word or number
      Cue: 1 | 500 men | say "five hundred"
      Paragraph 3, sentence 1: They had 1,500 men.

    Rejected line 3: the script has no paragraph 9, and the only match is part of a longer word or number
      Cue: 9 | lay 3 | noise
      Paragraph 3, sentence 2: The camp lay 3.5 miles off.

    4 cues: 1 accepted (1 moved) in 1 retake, 3 rejected

    """

  expect_run(cues, script, CommandResult { exit_code: 1, stdout })
}

test "a partial match counts in the cue's own paragraph, and as one of several" with scenarios {
  script = """
    [1] It was Niamh's boat.

    [2] We can't stay.

    [3] We can row. The dogs' bowls were dry.
    """

  cues = """
    1 | Niamh | say "NEEV"
    1 | we can | noise
    1 | the dogs | popped
    1 | we can't | too loud
    """

  stdout = """
    Retake 1: Paragraph 1, sentence 1
      Read: It was Niamh's boat.
      Line 1: Niamh
        Fix: say "NEEV"

    Retake 2: Paragraph 2, sentence 1
      Read: We can't stay.
      Line 4 (moved from paragraph 1): we can't
        Fix: too loud

    Retake 3: Paragraph 3, sentence 2
      Read: The dogs' bowls were dry.
      Line 3 (moved from paragraph 1): the dogs
        Fix: popped

    Rejected line 2: the quotation isn't in paragraph 1, and 2 other passages match
      Cue: 1 | we can | noise
      Paragraph 2, sentence 1: We can't stay.
      Paragraph 3, sentence 1: We can row.

    4 cues: 3 accepted (2 moved) in 3 retakes, 1 rejected

    """

  expect_run(cues, script, CommandResult { exit_code: 1, stdout })
}

test "a line that could begin a paragraph isn't joined to the one above" with scenarios {
  expect_run(
    "20 | we ran | too fast\n",
    "[10] It rained all\nthat night.\n[20] and we ran.\n\n[30] Nobody slept.\n",
    refusal(
      "script, line 3: put a blank line above [20] if it starts a paragraph, or indent it if it's part of the text"
    ),
  )
}

test "a script may have one paragraph to a line" with scenarios {
  script = """
    # Chapter one
    [10] It rained.
    [20] and we ran.
    [21] Nobody slept.

    # Chapter two
    [30] The bell rang. A buoy answered.
    [31] ...or so we thought.
    """

  cues = """
    20 | we ran | too fast
    31 | we thought | noise
    21 | a buoy | say "boy"
    """

  stdout = """
    Retake 1: Paragraph 20, sentence 1
      Read: and we ran.
      Line 1: we ran
        Fix: too fast

    Retake 2: Paragraph 30, sentence 2
      Read: A buoy answered.
      Line 3 (moved from paragraph 21): a buoy
        Fix: say "boy"

    Retake 3: Paragraph 31, sentence 1
      Read: ...or so we thought.
      Line 2: we thought
        Fix: noise

    3 cues: 3 accepted (1 moved) in 3 retakes, 0 rejected

    """

  expect_run(cues, script, CommandResult { stdout })
}

test "with one paragraph to a line, the numbers still have to rise" with scenarios {
  expect_run(
    "2 | we ran | too fast\n",
    "[1] It rained.\n[2] We ran.\n[2] Nobody slept.\n[3] The bell rang.\n",
    refusal("script, line 3: paragraph 2 can't follow paragraph 2"),
  )
}

test "in a wrapped script, a number that's out of order or indented is text" with scenarios {
  script = """
    [1] For the date of the
    crossing, see note
    [7] at the back.

    [2] The fare is in note
     [9] below it.
    """

  cues = """
    1 | note [7] at | skip the number
    2 | note [9] below | skip the number
    """

  stdout = """
    Retake 1: Paragraph 1, sentence 1
      Read: For the date of the crossing, see note [7] at the back.
      Line 1: note [7] at
        Fix: skip the number

    Retake 2: Paragraph 2, sentence 1
      Read: The fare is in note [9] below it.
      Line 2: note [9] below
        Fix: skip the number

    2 cues: 2 accepted (0 moved) in 2 retakes, 0 rejected

    """

  expect_run(cues, script, CommandResult { stdout })
}

test "a stop inside speech doesn't cut the sentence around it" with scenarios {
  script = """
    [1] It was dark. She shouted “Stop! Thief!” and ran. Nobody came.

    [2] "Go," he said. The sign read "Keep out. Bull in
    field. No dogs", so we left.
    """

  cues = """
    1 | She shouted | too loud
    1 | and ran | clipped
    1 | Nobody came | noise
    2 | Bull in field | popped
    """

  stdout = """
    Retake 1: Paragraph 1, sentence 2
      Read: She shouted “Stop! Thief!” and ran.
      Line 1: She shouted
        Fix: too loud
      Line 2: and ran
        Fix: clipped

    Retake 2: Paragraph 1, sentence 3
      Read: Nobody came.
      Line 3: Nobody came
        Fix: noise

    Retake 3: Paragraph 2, sentence 2
      Read: The sign read "Keep out. Bull in field. No dogs", so we left.
      Line 4: Bull in field
        Fix: popped

    4 cues: 4 accepted (0 moved) in 3 retakes, 0 rejected

    """

  expect_run(cues, script, CommandResult { stdout })
}

test "other speech is still divided into short retakes" with scenarios {
  script = """
    [1] “I came. I saw. I left,” she said.

    [2] Anna said, “It is late. We must go.” The door shut.

    [3] He said, “Wait here. I will be back, and soon.
    """

  cues = """
    1 | I saw | noise
    2 | Anna said | say "AH-na"
    3 | be back | popped
    """

  stdout = """
    Retake 1: Paragraph 1, sentence 2
      Read: I saw.
      Line 1: I saw
        Fix: noise

    Retake 2: Paragraph 2, sentence 1
      Read: Anna said, “It is late.
      Line 2: Anna said
        Fix: say "AH-na"

    Retake 3: Paragraph 3, sentence 2
      Read: I will be back, and soon.
      Line 3: be back
        Fix: popped

    3 cues: 3 accepted (0 moved) in 3 retakes, 0 rejected

    """

  expect_run(cues, script, CommandResult { stdout })
}

test "an aside may still open or end a sentence, and dashes and unclosed brackets make none"
    with scenarios {
  script = """
    [1] (It was late. Nobody cared.) Tom ran.

    [2] He hid (it was dark. Anna sang.

    [3] He stopped—too soon. She fled—fast.

    [4] She left (it was cold. Rain fell.) Ben stayed.
    """

  cues = """
    1 | Nobody cared | flat
    2 | Anna sang | rushed
    3 | She fled | click
    4 | She left | popped
    """

  stdout = """
    Retake 1: Paragraph 1, sentence 2
      Read: Nobody cared.)
      Line 1: Nobody cared
        Fix: flat

    Retake 2: Paragraph 2, sentence 2
      Read: Anna sang.
      Line 2: Anna sang
        Fix: rushed

    Retake 3: Paragraph 3, sentence 2
      Read: She fled—fast.
      Line 3: She fled
        Fix: click

    Retake 4: Paragraph 4, sentence 1
      Read: She left (it was cold. Rain fell.)
      Line 4: She left
        Fix: popped

    4 cues: 4 accepted (0 moved) in 4 retakes, 0 rejected

    """

  expect_run(cues, script, CommandResult { stdout })
}

test "a stale cue isn't moved into a time or a fraction" with scenarios {
  script = """
    [1] Nobody slept.

    [2] We left at 10:30 sharp. Add 1/2 cup of milk. She counted: 40 sheep.
    """

  cues = """
    1 | 30 sharp | flat
    1 | left at 10 | rushed
    1 | 2 cup | click
    2 | 30 sharp | popped
    1 | 40 sheep | hiss
    """

  stdout = """
    Retake 1: Paragraph 2, sentence 1
      Read: We left at 10:30 sharp.
      Line 4: 30 sharp
        Fix: popped

    Retake 2: Paragraph 2, sentence 3
      Read: She counted: 40 sheep.
      Line 5 (moved from paragraph 1): 40 sheep
        Fix: hiss

    Rejected line 1: the quotation isn't in paragraph 1, and the only match is part of a longer word or number
      Cue: 1 | 30 sharp | flat
      Paragraph 2, sentence 1: We left at 10:30 sharp.

    Rejected line 2: the quotation isn't in paragraph 1, and the only match is part of a longer word or number
      Cue: 1 | left at 10 | rushed
      Paragraph 2, sentence 1: We left at 10:30 sharp.

    Rejected line 3: the quotation isn't in paragraph 1, and the only match is part of a longer word or number
      Cue: 1 | 2 cup | click
      Paragraph 2, sentence 2: Add 1/2 cup of milk.

    5 cues: 2 accepted (1 moved) in 2 retakes, 3 rejected

    """

  expect_run(cues, script, CommandResult { exit_code: 1, stdout })
}
