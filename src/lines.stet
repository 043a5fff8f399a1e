// What the script's format and the sheet's have in common.

// Splits a file at LF, CR LF or CR, without its byte order mark. The lines stay as bytes, so that
// one that isn't UTF-8 doesn't spoil the rest.
pub fn split(file: [u8]) -> List<List<u8>> {
  claim if not file.has('\r') and not file.starts_with("\u{feff}") { result == file.parts('\n') }

  content = file.strip_prefix("\u{feff}") else file
  content.replace("\r\n", "\n").replace("\r", "\n").split('\n').map(line => line.list())
}

pub fn is_blank(line: Str) -> Bool {
  claim result == every c in line.chars { c.is_space() }

  line.chars.all(c => c.is_space())
}

// The space is required, so that a cue for paragraph "#12" isn't skipped without a word.
pub fn is_comment(line: Str) -> Bool { line == "#" or line.starts_with("# ") }

// A blank line or a comment.
pub spec fn is_skipped(line: [u8]) -> Bool {
  text = line.utf8_lossy()
  (every c in text.chars { c.is_space() }) or text == "#" or text.starts_with("# ")
}

pub fn parse_number(digits: Str) -> Int? { Int.of(try digits.to_u64()) }

expect split("\u{feff}a\r\nb\r\rc\nd") == ["a", "b", "", "c", "d"].map(line => line.bytes.list())
expect parse_number("007") == 7
expect ["", "-1", "+1", "1a", "9223372036854775808"].all(text => parse_number(text) is none)
