import ./heard { Heard }
import ./script_file

const story = "[10] The tide\nturned. A gull cried to a gull.\n\n[20] The tide fell. The tide rose."

fn report(cues: [u8]) -> Text {
  parsed = script_file.parse(story)
  render(parsed, edit_list.build(parsed, sheet.entries(cues)))
}

test "a retake shows its sentences and each of its cues" {
  expect report("20 | rose | not \"rows\"\n20 | turned. A | pause\n  longer\n10 | cried | slurred")
    == """
      Retake 1: Paragraph 10, sentences 1-2
        Read: The tide turned. A gull cried to a gull.
        Line 2 (moved from paragraph 20): turned. A
          Fix: pause longer
        Line 4: cried
          Fix: slurred

      Retake 2: Paragraph 20, sentence 2
        Read: The tide rose.
        Line 1: rose
          Fix: not "rows"

      3 cues: 3 accepted (1 moved) in 2 retakes, 0 rejected

      """
}

test "a rejection shows its line, its reason and any candidates" {
  expect report("15 | the tide | x\n20 | gull | x\n20 | tide | x\n10 | moon | x\n10 | tide |")
    == """
      Rejected line 1: the script has no paragraph 15, and 3 other passages match
        Cue: 15 | the tide | x
        Paragraph 10, sentence 1: The tide turned.
        Paragraph 20, sentence 1: The tide fell.
        Paragraph 20, sentence 2: The tide rose.

      Rejected line 2: the quotation isn't in paragraph 20, and 2 other passages match
        Cue: 20 | gull | x
        Paragraph 10, sentence 2 (2 matches): A gull cried to a gull.

      Rejected line 3: the quotation appears 2 times in paragraph 20, so quote more of it
        Cue: 20 | tide | x
        Paragraph 20, sentence 1: The tide fell.
        Paragraph 20, sentence 2: The tide rose.

      Rejected line 4: the quotation isn't in paragraph 10, and no other passage matches
        Cue: 10 | moon | x

      Rejected line 5: the correction is empty
        Cue: 10 | tide |

      5 cues: 0 accepted (0 moved) in 0 retakes, 5 rejected

      """
}

test "an empty sheet has only a summary" {
  expect report("") == "0 cues: 0 accepted (0 moved) in 0 retakes, 0 rejected\n"
}

test "any bytes at all make a report that's safe to print" (before: List<u8>, after: List<u8>) {
  text = report(concat([before, each("", "\n10 | tide | "), after]))
  expect text.chars.all(c => c == '\n' or not c.is_unsafe_to_print())
}

test "a report by ear, which may show a whole paragraph, is safe to print" (
  cue: List<u8>,
  paragraph: Text,
) {
  parsed = script_file.parse("[1] {paragraph.replace("\n", " ").replace("\r", " ")}")
  entries = sheet.entries(concat(["1 | ", cue, " | x"]))
  text = render(parsed, edit_list.build(parsed, entries, Heard.of(parsed)))
  expect text.chars.all(c => c == '\n' or not c.is_unsafe_to_print())
}
