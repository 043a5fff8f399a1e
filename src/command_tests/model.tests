// Compares the command's report with a slow model that's written from README.md and NOTES.md. The
// model works on lists of words, and shares no code with the program.
import server/scenarios
import ./helpers { run_on }
import ./samples {
  Cue, Margin, Number, Paragraph, Paragraphs, Source, Style, Unseen, Word, WrittenCue,
  paragraph_text, script_text, sentence_text, sentence_words, sheet_bytes, styled, unwrapped,
  written_cues,
}

// `number` is the paragraph's, `first` and `last` count its sentences from 1, and `start` counts
// the written parts before the match.
data Match { number: Int, first: Int, last: Int, start: Int, is_partial: Bool }

fn exact_matches(paragraphs: Paragraphs, quotation: [(Word, Style)]) -> List<Match> {
  wanted = quotation.flat_map(((word, _)) => word.parts())
  var found = List<Match>()
  for index, paragraph in paragraphs {
    var words = List<Word>(), owners = List<Int>(), edges = Set.of([0])
    for at, sentence in paragraph {
      for word in sentence_words(sentence) {
        words += word.parts()
        edges.add(words.size)
      }

      owners.grow_to(words.size, at + 1)
    }

    for start in 0..words.size {
      if not wanted.is_empty() and words[start..].starts_with(wanted) {
        last = owners[start + wanted.size - 1]
        is_partial = not edges.has(start) or not edges.has(start + wanted.size)
        found.push(Match { number: index + 1, first: owners[start], last, start, is_partial })
      }
    }
  }

  found
}

// A word as it's heard. `at` counts the written parts before it in its paragraph.
data Sound { word: Word, sentence: Int, at: Int, is_first: Bool, is_last: Bool }

fn paragraph_sounds(paragraph: Paragraph) -> List<Sound> {
  var found = List<Sound>(), at = 0
  for index, sentence in paragraph {
    for whole in sentence_words(sentence) {
      for nth, part in whole.parts() {
        (is_first, is_last) = (nth == 0, nth == whole.parts().size - 1)
        for word in part.sounds() {
          found.push(Sound { word, sentence: index + 1, at, is_first, is_last })
        }

        at += 1
      }
    }
  }

  found
}

fn sounds_of(quotation: [(Word, Style)]) -> List<Word> {
  quotation.flat_map(((word, _)) => word.sounds())
}

fn matches_by_ear(paragraphs: Paragraphs, wanted: [Word]) -> List<Match> {
  var found = List<Match>()
  for index, paragraph in paragraphs {
    sounds = paragraph_sounds(paragraph)
    for start, first in sounds {
      if sounds[start..].map(sound => sound.word).starts_with(wanted) {
        last = sounds[start + wanted.size - 1]
        is_partial = not first.is_first or not last.is_last
        found.push(Match {
          number: index + 1,
          first: first.sentence,
          last: last.sentence,
          start: first.at,
          is_partial,
        })
      }
    }
  }

  found
}

// Whether the words start with the first piece, and have the others after it. It tries every way.
fn starts_with_pieces(words: [Word], pieces: [List<Word>]) -> Bool {
  first = pieces.first() else return true
  if not words.starts_with(first) { return false }
  for next in first.size..=words.size {
    if starts_with_pieces(words[next..], pieces[1..]) { return true }
  }

  false
}

fn matches_with_gaps(paragraphs: Paragraphs, quotation: [(Word, Style)]) -> List<Match> {
  pieces = quotation
    .split_where(((word, _)) => word is :dots)
    .map(piece => sounds_of(piece))
    .filter(piece => not piece.is_empty())
  if pieces.size < 2 { return [] }

  var found = List<Match>()
  for index, paragraph in paragraphs {
    for sentence in 1..=paragraph.size {
      sounds = paragraph_sounds(paragraph).filter(sound => sound.sentence == sentence)
      for start, sound in sounds {
        if starts_with_pieces(sounds[start..].map(each => each.word), pieces) {
          found.push(Match {
            number: index + 1,
            first: sentence,
            last: sentence,
            start: sound.at,
            is_partial: false,
          })

          break
        }
      }
    }
  }

  found
}

// The matches of the first step that finds any, and whether they're by ear.
fn first_step(
  paragraphs: Paragraphs,
  number: Int,
  quotation: [(Word, Style)],
) -> (List<Match>, Bool) {
  exact = exact_matches(paragraphs, quotation)
  if sounds_of(quotation).is_empty() { return (exact, false) }

  heard = matches_by_ear(paragraphs, sounds_of(quotation))
  for step, matches in [exact, heard, matches_with_gaps(paragraphs, quotation)] {
    named = matches.filter(m => m.number == number)
    if not named.is_empty() { return (named, step > 0) }
  }

  if heard.size == 1 and exact.size == 1 { (exact, false) } else { (heard, true) }
}

fn passage(paragraphs: Paragraphs, number: Int, first: Int, last: Int) -> (Text, Text) {
  place = if first == last { "sentence {first}" } else { "sentences {first}-{last}" }
  text = paragraphs[number - 1][first - 1..last].map(sentence_text).join("")
  ("Paragraph {number}, {place}", unwrapped(text))
}

// The line for a retake that starts at this sentence. No sentence that a cue quotes is given again.
fn lead_in_line(paragraphs: Paragraphs, quoted: [Match], number: Int, first: Int) -> Text {
  var earlier = List<(Int, Int)>()
  for index, paragraph in paragraphs {
    for sentence in 1..=paragraph.size {
      if (index + 1, sentence) < (number, first) { earlier.push((index + 1, sentence)) }
    }
  }

  (source, at) = earlier.last() else return ""
  if quoted.any(m => m.number == source and m.first <= at <= m.last) { return "" }

  (_, text) = passage(paragraphs, source, at, at)
  if first > 1 { "  Lead-in: {text}\n" } else { "  Lead-in (paragraph {source}): {text}\n" }
}

data Edit { written: WrittenCue, place: Match, is_by_ear: Bool }

fn Edit.is_moved(self) -> Bool { @place.number != @written.cue.number }

fn Edit.text(self) -> Text {
  var notes = List<Text>()
  if @is_moved() { notes.push("moved from paragraph {@written.cue.number}") }
  if @is_by_ear { notes.push("by ear") }

  note = if notes.is_empty() { "" } else { " ({notes.join(", ")})" }
  "  Line {@written.line}{note}: {unwrapped(styled(@written.quotation))}\n    Fix: again\n"
}

// Two sentences are in one retake if a cue runs from one into the other.
fn retakes(paragraphs: Paragraphs, edits: [Edit], lead_in: Bool) -> List<Text> {
  quoted = edits.map(each => each.place)
  var found = List<Text>()
  for index, paragraph in paragraphs {
    here = edits.filter(each => each.place.number == index + 1).sorted_by(each => each.place.start)
    var first = 1
    for last in 1..=paragraph.size {
      if here.any(each => each.place.first <= last < each.place.last) { continue }

      cues = here.filter(each => first <= each.place.first <= last).map(each => each.text())
      if not cues.is_empty() {
        (place, text) = passage(paragraphs, index + 1, first, last)
        above = if lead_in { lead_in_line(paragraphs, quoted, index + 1, first) } else { "" }
        found.push("Retake {found.size + 1}: {place}\n{above}  Read: {text}\n{cues.join("")}\n")
      }

      first = last + 1
    }
  }

  found
}

fn candidate_lines(paragraphs: Paragraphs, candidates: [Match]) -> Text {
  var lines = ""
  for same in candidates.chunks_by(m => (m.number, m.first, m.last)) {
    (place, text) = passage(paragraphs, same[0].number, same[0].first, same[0].last)
    count = if same.size > 1 { " ({same.size} matches)" } else { "" }
    lines.add("  {place}{count}: {text}\n")
  }

  lines
}

type Fate = accepted(Match, is_by_ear: Bool) | rejected(reason: Text, details: Text)

fn fate(paragraphs: Paragraphs, written: WrittenCue, allows_by_ear: Bool) -> Fate {
  WrittenCue { cue, quotation, .. } = written
  if cue.flaw is some(flaw) { return :rejected(flaw.reason, "") }
  if quotation.is_empty() { return :rejected("the quotation is empty", "") }

  (matches, is_by_ear) = if allows_by_ear {
    first_step(paragraphs, cue.number, quotation)
  } else {
    (exact_matches(paragraphs, quotation), false)
  }

  named = matches.filter(m => m.number == cue.number)
  if Set.of(named.map(m => (m.first, m.last))).size == 1 { return :accepted(named[0], is_by_ear) }
  if matches.size == 1 and not matches[0].is_partial { return :accepted(matches[0], is_by_ear) }
  if not named.is_empty() {
    times = "{named.size} times in paragraph {cue.number}"
    return :rejected(
      "the quotation appears {times}, so quote more of it",
      candidate_lines(paragraphs, named),
    )
  }

  is_known = 1 <= cue.number <= paragraphs.size
  stale = if is_known { "the quotation isn't in" } else { "the script has no" }
  others = if matches.is_empty() {
    "no other passage matches"
  } else if matches.size == 1 {
    "the only match is part of a longer word or number"
  } else {
    "{matches.size} other passages match"
  }

  var details = candidate_lines(paragraphs, matches)
  if allows_by_ear and matches.is_empty() and is_known {
    text = unwrapped(paragraph_text(paragraphs, cue.number))
    if not text.is_empty() { details = "  Paragraph {cue.number} reads: {text}\n" }
  }

  :rejected("{stale} paragraph {cue.number}, and {others}", details)
}

// A script that's only wrapped before "[1]" has one paragraph to a line, and its numbers don't
// rise.
fn is_refused(script: Str) -> Bool {
  script.contains("\n[1]") and script.lines().all(line => line.is_empty() or line.starts_with("["))
}

fn counted(count: Int, noun: Str) -> Text {
  "{count} {noun}" + if count == 1 { "" } else { "s" }
}

fn rejection_text(written: WrittenCue, reason: Str, details: Str) -> Text {
  echo = unwrapped(written.text).replace("~", "\u{fffd}")
  "Rejected line {written.line}: {reason}\n  Cue: {echo}\n{details}\n"
}

fn summary(edits: [Edit], retake_count: Int, rejected: Int, allows_by_ear: Bool) -> Text {
  var counts = "{edits.count(each => each.is_moved())} moved"
  if allows_by_ear { counts.add(", {edits.count(each => each.is_by_ear)} by ear") }

  "{counted(edits.size + rejected, "cue")}: {edits.size} accepted ({counts}) in "
    + "{counted(retake_count, "retake")}, {rejected} rejected\n"
}

table Options | text: Str            | allows_by_ear: Bool | has_lead_ins: Bool {
  plain       | ""                   | false               | false
  by_ear      | "--by-ear"           | true                | false
  lead_in     | "--lead-in"          | false               | true
  both        | "--by-ear --lead-in" | true                | true
}

data Report { text: Text, exit_code: u8 }

fn modeled_report(paragraphs: Paragraphs, cues: [WrittenCue], options: Options) -> Report {
  var edits = List<Edit>(), rejections = List<Text>()
  for written in cues {
    match fate(paragraphs, written, options.allows_by_ear) {
      :accepted(place, is_by_ear) => edits.push(Edit { written, place, is_by_ear })
      :rejected(reason, details) => rejections.push(rejection_text(written, reason, details))
    }
  }

  listed = retakes(paragraphs, edits, options.has_lead_ins)
  last_line = summary(edits, listed.size, rejections.size, options.allows_by_ear)
  Report {
    text: (listed + rejections).join("") + last_line,
    exit_code: if rejections.is_empty() { 0 } else { 1 },
  }
}

fn expect_agreement(
  paragraphs: Paragraphs,
  cues: [Cue],
  options: Options,
  margin: Margin = :flush,
  unseen: Unseen = :nothing,
) {
  (script, written) = (script_text(paragraphs), written_cues(paragraphs, cues))
  result = run_on(sheet_bytes(written, margin, unseen), unseen.on_each_line(script), options.text)
  if is_refused(script) {
    expect result.exit_code == 2 and result.stdout == ""
    expect result.stderr.contains("paragraph 1 can't follow paragraph ")
    return
  }

  expected = modeled_report(paragraphs, written, options)
  expect result.stdout == expected.text
  expect result.exit_code == expected.exit_code
}

test "the report agrees with the model" (
  paragraphs: Paragraphs,
  cues: List<Cue>,
  margin: Margin,
  unseen: Unseen,
) with scenarios {
  expect_agreement(paragraphs, cues, each(:plain, :by_ear), margin, unseen)
}

// Few cues are well formed by chance, so some tests draw only those.
fn well_formed(quoted: [(Number, Source)]) -> List<Cue> {
  quoted.map(((number, source)) => Cue { above: :nothing, number, source, flaw: none })
}

test "with --by-ear, the report on well-formed cues agrees with the model" (
  paragraphs: Paragraphs,
  quoted: List<(Number, Source)>,
) with scenarios {
  expect_agreement(paragraphs, well_formed(quoted), :by_ear)
}

test "with --lead-in, the report on well-formed cues agrees with the model" (
  paragraphs: Paragraphs,
  quoted: List<(Number, Source)>,
) with scenarios {
  expect_agreement(paragraphs, well_formed(quoted), each(:lead_in, :both))
}

// This is seldom drawn.
test "a script that's only wrapped before its own number is refused, as the model says"
    with scenarios {
  expect_agreement([[[(:note, :flush)]]], [], :plain)
}
