// Prepares text from the script or the sheet for the terminal.
import printf
import unicode
import ./characters

// Whether a line ends like "well-" or "wait—", where wrapping took out no space.
fn ends_in_attached_dash(line: Str) -> Bool {
  (start, dashes) = unicode.split_suffix_where(line, c => {
    c == '\u{ad}' or characters.kind(c) is :hyphen | :dash
  })

  not dashes.is_empty() and last_char(start) is some(c) and not c.is_space()
}

fn last_char(text: Str) -> Char? {
  var rest = text
  rest.next_back()
}

// Chinese and Japanese, with their punctuation. Korean is as wide, but has spaces.
fn is_unspaced(c: Char?) -> Bool {
  c is some(known) and unicode.char_width(known) == 2 and unicode.script(known) != :hangul
}

// Undoes the wrapping, and replaces anything that could control the terminal.
pub fn one_line(text: Str) -> Text {
  var joined = ""
  for line in text.split('\n').map(unicode.trim) {
    is_one_run = is_unspaced(last_char(joined)) and is_unspaced(line.chars.first())
    if not is_one_run and not ends_in_attached_dash(joined) { joined.add(" ") }
    joined.add(line)
  }

  printf.replace_control_chars(unicode.words(joined.replace("\u{ad}", "")).join(" "))
}

expect one_line("\n down  the \n\tlane ") == "down the lane"
expect one_line("well-\nknown—\nand har\u{ad}\nbour -\nso") == "well-known—and harbour - so"
expect one_line("他走了，\n没回来") == "他走了，没回来"
expect one_line("a\u{1b}[2Jb") == "a\u{fffd}[2Jb"
