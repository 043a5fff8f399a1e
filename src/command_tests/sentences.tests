// Where the sentences of a retake or a lead-in end.
import server/scenarios { CommandResult }
import ./helpers { expect_run }

test "a stop inside speech doesn't cut the sentence around it" with scenarios {
  script = """
    [1] It was dark. She shouted “Stop! Thief!” and ran. Nobody came.

    [2] "Go," he said. The sign read "Keep out. Bull in
    field. No dogs", so we left.
    """

  cues = """
    1 | She shouted | too loud
    1 | and ran | clipped
    1 | Nobody came | noise
    2 | Bull in field | popped
    """

  stdout = """
    Retake 1: Paragraph 1, sentence 2
      Read: She shouted “Stop! Thief!” and ran.
      Line 1: She shouted
        Fix: too loud
      Line 2: and ran
        Fix: clipped

    Retake 2: Paragraph 1, sentence 3
      Read: Nobody came.
      Line 3: Nobody came
        Fix: noise

    Retake 3: Paragraph 2, sentence 2
      Read: The sign read "Keep out. Bull in field. No dogs", so we left.
      Line 4: Bull in field
        Fix: popped

    4 cues: 4 accepted (0 moved) in 3 retakes, 0 rejected

    """

  expect_run(cues, script, CommandResult { stdout })
}

test "speech that opens or ends its sentence, or is never closed, gives short retakes"
    with scenarios {
  script = """
    [1] “I came. I saw. I left,” she said.

    [2] Anna said, “It is late. We must go.” The door shut.

    [3] He said, “Wait here. I will be back, and soon.
    """

  cues = """
    1 | I saw | noise
    2 | Anna said | say "AH-na"
    3 | be back | popped
    """

  stdout = """
    Retake 1: Paragraph 1, sentence 2
      Read: I saw.
      Line 1: I saw
        Fix: noise

    Retake 2: Paragraph 2, sentence 1
      Read: Anna said, “It is late.
      Line 2: Anna said
        Fix: say "AH-na"

    Retake 3: Paragraph 3, sentence 2
      Read: I will be back, and soon.
      Line 3: be back
        Fix: popped

    3 cues: 3 accepted (0 moved) in 3 retakes, 0 rejected

    """

  expect_run(cues, script, CommandResult { stdout })
}

test "a stop inside an aside cuts neither a retake nor a lead-in" with scenarios {
  script = """
    [1] The captain (God help him! He was
    only twenty) went below.

    [2] She left [it was late (why? Nobody knew). Nobody cared] and slept. Tom ran.

    [3] The wind rose. He hid (it was dark. Nobody saw). Anna sang.
    """

  cues = """
    1 | The captain | flat
    2 | Tom ran | rushed
    3 | Nobody saw | click
    """

  stdout = """
    Retake 1: Paragraph 1, sentence 1
      Read: The captain (God help him! He was only twenty) went below.
      Line 1: The captain
        Fix: flat

    Retake 2: Paragraph 2, sentence 2
      Lead-in: She left [it was late (why? Nobody knew). Nobody cared] and slept.
      Read: Tom ran.
      Line 2: Tom ran
        Fix: rushed

    Retake 3: Paragraph 3, sentence 2
      Lead-in: The wind rose.
      Read: He hid (it was dark. Nobody saw).
      Line 3: Nobody saw
        Fix: click

    3 cues: 3 accepted (0 moved) in 3 retakes, 0 rejected

    """

  expect_run(cues, script, CommandResult { stdout }, options: "--lead-in")
}

test "an aside may open or end a sentence, and dashes and unclosed brackets make none"
    with scenarios {
  script = """
    [1] (It was late. Nobody cared.) Tom ran.

    [2] He hid (it was dark. Anna sang.

    [3] He stopped—too soon. She fled—fast.

    [4] She left (it was cold. Rain fell.) Ben stayed.
    """

  cues = """
    1 | Nobody cared | flat
    2 | Anna sang | rushed
    3 | She fled | click
    4 | She left | popped
    """

  stdout = """
    Retake 1: Paragraph 1, sentence 2
      Read: Nobody cared.)
      Line 1: Nobody cared
        Fix: flat

    Retake 2: Paragraph 2, sentence 2
      Read: Anna sang.
      Line 2: Anna sang
        Fix: rushed

    Retake 3: Paragraph 3, sentence 2
      Read: She fled—fast.
      Line 3: She fled
        Fix: click

    Retake 4: Paragraph 4, sentence 1
      Read: She left (it was cold. Rain fell.)
      Line 4: She left
        Fix: popped

    4 cues: 4 accepted (0 moved) in 4 retakes, 0 rejected

    """

  expect_run(cues, script, CommandResult { stdout })
}

test "an abbreviation in italics cuts neither a retake nor a lead-in" with scenarios {
  script = """
    [1] She cited Roe _v_. Wade twice. Nobody spoke.

    [2] She read _Emma_. Tom met **Dr**. Hale on _H.M.S_. Beagle today.
    """

  cues = """
    1 | Nobody spoke | flat
    2 | Tom met | rushed
    """

  stdout = """
    Retake 1: Paragraph 1, sentence 2
      Lead-in: She cited Roe _v_. Wade twice.
      Read: Nobody spoke.
      Line 1: Nobody spoke
        Fix: flat

    Retake 2: Paragraph 2, sentence 2
      Lead-in: She read _Emma_.
      Read: Tom met **Dr**. Hale on _H.M.S_. Beagle today.
      Line 2: Tom met
        Fix: rushed

    2 cues: 2 accepted (0 moved) in 2 retakes, 0 rejected

    """

  expect_run(cues, script, CommandResult { stdout }, options: "--lead-in")
}

test "a list's numbers go with their own items" with scenarios {
  script = """
    [1] Do this.

    [2] 1. Heat the oven. 2. Mix the flour. 3.
    Bake it.

    [3] He lived at No. 5. He had two rules: 1. Never lie, and 2. Never run. Tom was 12. Anna left.
    """

  cues = """
    2 | Heat the oven | flat
    2 | Bake it | rushed
    3 | two rules | click
    3 | Anna left | popped
    """

  stdout = """
    Retake 1: Paragraph 2, sentence 1
      Lead-in (paragraph 1): Do this.
      Read: 1. Heat the oven.
      Line 1: Heat the oven
        Fix: flat

    Retake 2: Paragraph 2, sentence 3
      Lead-in: 2. Mix the flour.
      Read: 3. Bake it.
      Line 2: Bake it
        Fix: rushed

    Retake 3: Paragraph 3, sentence 2
      Lead-in: He lived at No. 5.
      Read: He had two rules: 1. Never lie, and 2. Never run.
      Line 3: two rules
        Fix: click

    Retake 4: Paragraph 3, sentence 4
      Lead-in: Tom was 12.
      Read: Anna left.
      Line 4: Anna left
        Fix: popped

    4 cues: 4 accepted (0 moved) in 4 retakes, 0 rejected

    """

  expect_run(cues, script, CommandResult { stdout }, options: "--lead-in")
}

test "a paragraph's opening marks belong to its first sentence" with scenarios {
  script = """
    [1] Nobody slept.

    [2] “… And then he left,” she said. Tom ran.

    [3] . . . But the bell rang.
    """

  cues = """
    2 | he left | flat
    3 | the bell | rushed
    """

  stdout = """
    Retake 1: Paragraph 2, sentence 1
      Lead-in (paragraph 1): Nobody slept.
      Read: “… And then he left,” she said.
      Line 1: he left
        Fix: flat

    Retake 2: Paragraph 3, sentence 1
      Lead-in (paragraph 2): Tom ran.
      Read: . . . But the bell rang.
      Line 2: the bell
        Fix: rushed

    2 cues: 2 accepted (0 moved) in 2 retakes, 0 rejected

    """

  expect_run(cues, script, CommandResult { stdout }, options: "--lead-in")
}

test "retakes and lead-ins are whole around ʼ, initials and a list of speeches" with scenarios {
  script = """
    [1] He cried “Stop! Thief!” ʼcause he could. Tom ran.

    [2] ʼ…ʼ

    [3] Ben sat. J. A. Smith lived on Baker St. The house is gone.

    [4] 1. “Who is there?” 2. Nobody came. 3. The door shut.
    """

  cues = """
    1 | he could | flat
    3 | Ben sat | click
    3 | is gone | rushed
    4 | door shut | popped
    """

  stdout = """
    Retake 1: Paragraph 1, sentence 1
      Read: He cried “Stop! Thief!” ʼcause he could.
      Line 1: he could
        Fix: flat

    Retake 2: Paragraph 3, sentence 1
      Lead-in (paragraph 1): Tom ran.
      Read: Ben sat.
      Line 2: Ben sat
        Fix: click

    Retake 3: Paragraph 3, sentence 3
      Lead-in: J. A. Smith lived on Baker St.
      Read: The house is gone.
      Line 3: is gone
        Fix: rushed

    Retake 4: Paragraph 4, sentence 2
      Lead-in: 1. “Who is there?” 2. Nobody came.
      Read: 3. The door shut.
      Line 4: door shut
        Fix: popped

    4 cues: 4 accepted (0 moved) in 4 retakes, 0 rejected

    """

  expect_run(cues, script, CommandResult { stdout }, options: "--lead-in")
}

test "a wrapped Chinese sentence is whole around its aside" with scenarios {
  script = """
    [1] 船长（天哪！他才
    二十岁）走了。下
    雨了。
    """

  cues = "1 | 下雨 | noise\n"
  stdout = """
    Retake 1: Paragraph 1, sentence 2
      Lead-in: 船长（天哪！他才二十岁）走了。
      Read: 下雨了。
      Line 1: 下雨
        Fix: noise

    1 cue: 1 accepted (0 moved) in 1 retake, 0 rejected

    """

  expect_run(cues, script, CommandResult { stdout }, options: "--lead-in")
}
