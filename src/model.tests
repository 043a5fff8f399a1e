// Compares the command's report with a slow model that's written from the rules in NOTES.md. The
// model works on lists of words, and shares no code with the program.
import server/scenarios { run_command }
import ./main

// There are few words, so that quotations often match several passages.
table Word | text: Str {
  cat      | "cat"
  scat     | "scat"
  the      | "the"
  stop     | "."
}

// Ways to write a word, none of which may change what it matches.
table Style | before: Str | after: Str {
  plain     | " "         | ""
  wrapped   | "\n  "      | ""
  straight  | " \""       | "\""
  curly     | "\n\t‘"     | "’"
}

type Noun = Word where it is :cat | :scat
type Sentence = List<(Noun, Style)> where 1 <= it.size <= 3
type Paragraph = List<Sentence> where it.size <= 3
type Paragraphs = List<Paragraph> where it.size <= 4
type Quotation = List<(Word, Style)> where it.size <= 4
type Number = Int where 0 <= it <= 4

data Cue { number: Number, quotation: Quotation }
data Match { number: Int, first: Int, last: Int, start: Int }

fn styled(words: [(Word, Style)]) -> Text {
  words.map(((word, style)) => "{style.before}{word.text}{style.after}").join("")
}

fn sentence_text(sentence: Sentence) -> Text {
  var words = List<(Word, Style)>()
  for (noun, style) in sentence { words.push((noun, style)) }
  " The{styled(words)}."
}

fn all_matches(paragraphs: Paragraphs, quotation: Quotation) -> List<Match> {
  wanted = quotation.map(((word, _)) => word)
  var found = List<Match>()
  for index, paragraph in paragraphs {
    var words = List<Word>(), owners = List<Int>()
    for at, sentence in paragraph {
      words.push(:the)
      for (noun, _) in sentence { words.push(noun) }
      words.push(:stop)
      owners.grow_to(words.size, at + 1)
    }

    for start in 0..words.size {
      if not wanted.is_empty() and words[start..].starts_with(wanted) {
        last = owners[start + wanted.size - 1]
        found.push(Match { number: index + 1, first: owners[start], last, start })
      }
    }
  }

  found
}

fn passage(paragraphs: Paragraphs, number: Int, first: Int, last: Int) -> (Text, Text) {
  place = if first == last { "sentence {first}" } else { "sentences {first}-{last}" }
  text = paragraphs[number - 1][first - 1..last].map(sentence_text).join("")
  ("Paragraph {number}, {place}", text.words().list().join(" "))
}

// Two sentences are in one retake if a cue runs from one into the other.
fn retake_lines(paragraphs: Paragraphs, accepted: [(Match, Text)]) -> List<Text> {
  var lines = List<Text>(), count = 0
  for index, paragraph in paragraphs {
    here = accepted.filter(((m, _)) => m.number == index + 1).sorted_by(((m, _)) => m.start)
    var first = 1
    for last in 1..=paragraph.size {
      if here.any(((m, _)) => m.first <= last < m.last) { continue }

      cues = here.filter(((m, _)) => first <= m.first <= last).map(((_, line)) => line)
      if not cues.is_empty() {
        count += 1
        (place, text) = passage(paragraphs, index + 1, first, last)
        lines += ["Retake {count}: {place}", "  Read: {text}"] + cues
      }

      first = last + 1
    }
  }

  lines
}

fn rejection_lines(paragraphs: Paragraphs, line: Int, candidates: [Match]) -> List<Text> {
  var lines: List<Text> = ["Rejected line {line}"]
  for same in candidates.chunks_by(m => (m.number, m.first, m.last)) {
    (place, text) = passage(paragraphs, same[0].number, same[0].first, same[0].last)
    count = if same.size > 1 { " ({same.size} matches)" } else { "" }
    lines.push("  {place}{count}: {text}")
  }

  lines
}

// Leaves out the wording of reasons, the echoes of cues and the summary. report.tests has those.
fn outline(report: Str) -> List<Text> {
  report.lines().filter_map(line => {
    if line.starts_with("Rejected") or line.starts_with("  Line") { return Text(line.cut(':').0) }
    is_kept = ["Retake", "  Read", "  Paragraph"].any(start => line.starts_with(start))
    if is_kept { Text(line) } else { none }
  })
}

test "the report agrees with the model" (paragraphs: Paragraphs, cues: List<Cue>) with scenarios {
  var script = "", sheet = "", accepted = List<(Match, Text)>(), rejected = List<Text>()
  for index, paragraph in paragraphs {
    script.add("[{index + 1}]" + paragraph.map(sentence_text).join("") + "\n\n")
  }

  for cue in cues {
    line = sheet.count("\n") + 1
    sheet.add("{cue.number} |{styled(cue.quotation)} | again\n")
    matches = all_matches(paragraphs, cue.quotation)
    named = matches.filter(m => m.number == cue.number)
    if Set.of(named.map(m => (m.first, m.last))).size == 1 {
      accepted.push((named[0], "  Line {line}"))
    } else if matches.size == 1 {
      accepted.push((matches[0], "  Line {line} (moved from paragraph {cue.number})"))
    } else {
      rejected += rejection_lines(paragraphs, line, if named.is_empty() { matches } else { named })
    }
  }

  files = [("sheet", sheet.bytes), ("script", script.bytes)]
  scenarios.run(main.main, autostart: false, files: files, () => {
    result = run_command("sheet script")
    expect outline(result.stdout) == retake_lines(paragraphs, accepted) + rejected
    expect result.exit_code == if rejected.is_empty() { 0 } else { 1 }
  })
}
