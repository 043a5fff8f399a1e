import ./script_file

const story = "[1] Ann rowed hard. Ben bailed. Cal slept. Dot sang.\n\n[2] Eve swam."

// Each retake's text, followed by the lines of its cues.
fn retakes(cues: [Str]) -> List<Text> {
  parsed = script_file.parse(story)
  build(parsed, sheet.entries(cues.join("\n"))).retakes.map(retake => {
    "{parsed.text_of(retake.span).trim()} {retake.edits.map(each => each.cue.line)}"
  })
}

test "retakes are in reading order, with a moved cue at its new place" {
  expect retakes(["1 | Eve | x", "1 | Cal | x", "2 | Ben | x"])
    == ["Ben bailed. [3]", "Cal slept. [2]", "Eve swam. [1]"]
}

test "cues in one sentence share a retake, and duplicates are kept" {
  expect retakes(["1 | hard | x", "1 | Ann | x", "2 | rowed | x", "1 | Ann | x"])
    == ["Ann rowed hard. [2, 4, 3, 1]"]
}

test "cues that cross sentences join the retakes that they touch" {
  expect retakes(["1 | bailed. Cal | x", "1 | hard. Ben | x", "1 | Dot | x"])
    == ["Ann rowed hard. Ben bailed. Cal slept. [2, 1]", "Dot sang. [3]"]
  expect retakes(["1 | hard. Ben bailed. Cal | x", "1 | Ben | x"])
    == ["Ann rowed hard. Ben bailed. Cal slept. [1, 2]"]
}

test "a rejected cue doesn't affect the others" {
  list = build(script_file.parse(story), sheet.entries("oops\n1 | Ann | x\n1 | Zed | x"))
  expect list.retakes.size == 1
  expect list.rejections.map(rejection => rejection.entry.line) == [1, 3]
  expect list.rejections[0].reason == :malformed(:too_few_fields)
  expect list.rejections[1].reason is :unplaced(_, :not_found)
}
