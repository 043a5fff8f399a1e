// The scripts and sheets that are drawn for model.tests, and how each is written as a file.

// There are few words, so that quotations often match several passages.
pub table Word | text: Str {
  cat          | "cat"
  scat         | "scat"
  compound     | "well-worn"
  note         | "[1]"
  the          | "the"
  stop         | "."
  owner        | "cat’s"
  s            | "s"
  amount       | "2,500"
  two          | "2"
  comma        | ","
  hundreds     | "500"
  accented     | "cát"
  cats         | "cats"
  digits       | "2500"
  dots         | "..."
  ratio        | "2:500"
  colon        | ":"
  fraction     | "2/500"
  slash        | "/"
}

// A match may start or end between these, and then it's partial.
pub fn Word.parts(self) -> List<Word> {
  match self {
    :owner => [:cat, :s]
    :amount => [:two, :comma, :hundreds]
    :ratio => [:two, :colon, :hundreds]
    :fraction => [:two, :slash, :hundreds]
    :dots => [:stop, :stop, :stop]
    else => [self]
  }
}

// What a word's parts sound like. Scripts only have "s" in "cat’s", and "2" in a longer number.
pub fn Word.sounds(self) -> List<Word> {
  @parts().flat_map(part => match part {
    :stop | :comma | :colon => List<Word>()
    :accented => [:cat]
    :cats => [:cat, :s]
    :digits => [:two, :hundreds]
    else => [part]
  })
}

// Ways to write a word, none of which may change what it matches.
pub table Style | before: Str | hyphen: Str | after: Str {
  plain         | " "         | "-"         | ""
  wrapped       | "\n  "      | "-\n"       | ""
  flush         | "\n"        | "-\n‘"      | ""
  straight      | " \""       | "\"-\""     | "\""
  curly         | "\n\t‘"     | "-"         | "’"
}

type Noun = Word
  where it is :cat | :scat | :compound | :note | :owner | :amount | :hundreds | :accented | :ratio
    | :fraction

type Sentence = List<(Noun, Style)> where 1 <= it.size <= 3
pub type Paragraph = List<Sentence> where it.size <= 3
pub type Paragraphs = List<Paragraph> where it.size <= 4
type Quotation = List<(Word, Style)> where it.size <= 4
type Styles = List<Style> where 1 <= it.size <= 6
pub type Number = Int where 0 <= it <= 4

// Words that are made up seldom match, so some quotations are copied from the script.
pub type Source = made_up(Quotation) | copied(start: u8, Styles) | heard(start: u8, Slips)

// What a proofer who types by ear does with a word of the script.
type Slip = as_written | as_heard | left_out
type Slips = List<(Slip, Style)> where 1 <= it.size <= 6

fn Slip.typed(self, word: Word) -> Word? {
  match (self, word) {
    (:left_out, _) => :dots
    (:as_heard, :stop) => none
    (:as_heard, :owner) => :cats
    (:as_heard, :amount | :ratio) => :digits
    (:as_heard, :accented) => :cat
    (:as_heard, :cat) => :accented
    else => word
  }
}

const too_few = "expected PARAGRAPH | QUOTATION | CORRECTION (indent a line to continue a cue)"
const too_many = `the cue has more than three fields (write \| for a bar in the text)`
const no_number = "the first field isn't a paragraph number"

// Ways to get a cue wrong. N stands for its number, Q for its quotation, and ~ for a stray byte.
pub table Flaw | layout: Str                    | reason: Str {
  no_bars      | "N Q, again"                   | too_few
  missing_last | "N |Q"                         | too_few
  missing_one  | "Q | again"                    | too_few
  extra_field  | "N |Q | again | louder"        | too_many
  extra_bar    | "N |Q | again |"               | too_many
  no_number    | "|Q | again"                   | no_number
  hash_number  | "#N |Q | again"                | no_number
  negative     | "-N |Q | again"                | no_number
  fraction     | "N.5 |Q | again"               | no_number
  huge_number  | "9999999999999999999N |Q | no" | no_number
  no_fix       | "N | cat Q | "                 | "the correction is empty"
  stray_byte   | "N |Q | aga~in"                | "the cue isn't valid UTF-8"
}

// A line above a cue, which only changes the cue's line number.
pub table Skipped | text: Str {
  nothing         | ""
  blank           | " \n"
  comment         | "# 1 | cat | again\n"
}

// What every line of every cue starts with, which makes no difference to the report.
pub table Margin | text: Str {
  flush          | ""
  spaces         | "  "
  tab            | "\t"
}

// What joining or converting files may leave at the start of any line, in either file.
pub table Unseen | text: Str {
  nothing        | ""
  order_mark     | "\u{feff}"
  page_break     | "\u{c}"
  pasted         | "\u{200f}\u{200b}"
}

pub fn Unseen.on_each_line(self, file: Str) -> Text { @text + file.replace("\n", "\n{@text}") }

pub data Cue { above: Skipped, number: Number, source: Source, flaw: Flaw? }

// A cue as the sheet has it. `line` is where its text starts.
pub data WrittenCue { cue: Cue, line: Int, quotation: List<(Word, Style)>, text: Text }

pub fn styled(words: [(Word, Style)]) -> Text {
  words
    .map(((word, style)) => style.before + word.text.replace("-", style.hyphen) + style.after)
    .join("")
}

pub fn unwrapped(text: Str) -> Text { text.replace("-\n", "-").words().list().join(" ") }

pub fn sentence_words(sentence: Sentence) -> List<Word> {
  var words: List<Word> = [:the]
  for (noun, _) in sentence { words.push(noun) }
  words + [:stop]
}

fn quoted_words(paragraphs: Paragraphs, source: Source) -> List<(Word, Style)> {
  match source {
    :made_up(words) => words
    :copied(start, styles) => {
      words = paragraphs
        .flat_map(paragraph => paragraph.flat_map(sentence_words))
        .flat_map(word => word.parts())
      if words.is_empty() { return [] }
      List.filled_by(styles.size, at => (words[(Int(start) + at) % words.size], styles[at]))
    }
    :heard(start, slips) => {
      words = paragraphs.flat_map(paragraph => paragraph.flat_map(sentence_words))
      if words.is_empty() { return [] }

      var typed = List<(Word, Style)>()
      for at, (slip, style) in slips {
        if slip.typed(words[(Int(start) + at) % words.size]) is some(word) {
          typed.push((word, style))
        }
      }

      typed
    }
  }
}

pub fn sentence_text(sentence: Sentence) -> Text {
  var words = List<(Word, Style)>()
  for (noun, style) in sentence { words.push((noun, style)) }
  " The{styled(words)}."
}

// Every other paragraph that has no sentences is a scene break.
pub fn paragraph_text(paragraphs: Paragraphs, number: Int) -> Text {
  text = paragraphs[number - 1].map(sentence_text).join("")
  if text.is_empty() and number % 2 == 1 { " * * *" } else { text }
}

pub fn script_text(paragraphs: Paragraphs) -> Text {
  var text = ""
  for number in 1..=paragraphs.size {
    text.add("[{number}]{paragraph_text(paragraphs, number)}\n\n")
  }

  text
}

// A flawed cue stays on one line, since which lines belong to it is otherwise anyone's guess.
fn cue_text(cue: Cue, quotation: Str) -> Text {
  flaw = cue.flaw else return "{cue.number} |{quotation} | again"
  flaw.layout.replace("N", "{cue.number}").replace("Q", unwrapped(quotation)).trim()
}

pub fn written_cues(paragraphs: Paragraphs, cues: [Cue]) -> List<WrittenCue> {
  var written = List<WrittenCue>(), line = 1
  for cue in cues {
    quotation = quoted_words(paragraphs, cue.source)
    text = cue_text(cue, styled(quotation))
    line += cue.above.text.count("\n")
    written.push(WrittenCue { cue, line, quotation, text })
    line += text.count("\n") + 1
  }

  written
}

pub fn sheet_bytes(cues: [WrittenCue], margin: Margin, unseen: Unseen) -> List<u8> {
  texts = cues.map(written => {
    written.cue.above.text + margin.text + written.text.replace("\n", "\n{margin.text} ") + "\n"
  })

  unseen.on_each_line(texts.join("")).bytes.replace("~", [0xff])
}
