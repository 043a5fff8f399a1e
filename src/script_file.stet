// Reads a script's file, whose paragraphs look like `[12] It rained.`
import ./lines
import ./script { Paragraph, Script }

pub data Error { line: Int, problem: Problem }

pub type Problem =
  | not_utf8
  | unnumbered
  | out_of_order(number: Int, previous: Int)
  | doubtful_number(Int)  // it may be a paragraph's number, or text that wrapping put there

// A paragraph as the file has it. `line` is where it starts, and `lines` leave out its number.
data Block { line: Int, number: Int, lines: List<Text> }

// Splits a line such as "[12] It rained." into its number and its text.
fn parse_first_line(line: Str) -> (Int, Str)? {
  (digits, text) = (try line.strip_prefix("[")).cut(']')
  (try lines.parse_number(digits), try text)
}

spec fn Block.has_line(self, index: Int) -> Bool { @line <= index + 1 < @line + @lines.size }

// The block is a numbered line of the file, and any that follow it, none of which is blank.
spec fn Block.is_from(self, file: [List<u8>]) -> Bool {
  1 <= @line
    and 1 <= @lines.size
    and @line - 1 + @lines.size <= file.size
    and parse_first_line(file[@line - 1].utf8_lossy()) is some((number, text))
    and number == @number
    and text == @lines[0]
    and every offset in 1..@lines.size {
      @lines[offset].bytes == file[@line - 1 + offset] and not lines.is_blank(@lines[offset])
    }
}

spec fn Block.is_ended(self, file: [List<u8>]) -> Bool {
  below = file.get(@line - 1 + @lines.size) else return true
  lines.is_blank(below.utf8_lossy())
}

fn is_numbered(line: [u8]) -> Bool { parse_first_line(line.utf8_lossy()) is not none }

// Whether every line is numbered, blank or a comment. A line below a numbered one is no comment.
fn has_paragraph_per_line(file: [List<u8>]) -> Bool {
  for index, line in file {
    text = line.utf8_lossy()
    is_comment = lines.is_comment(text) and (index == 0 or not is_numbered(file[index - 1]))
    if not (is_numbered(line) or lines.is_blank(text) or is_comment) { return false }
  }

  true
}

// In a script that's wrapped, only a blank line ends a paragraph, since wrapping can put anything
// at the start of a line.
fn read_blocks(file: [u8]) -> List<Block> {
  claim if succeeds {
    every later in 0..result.size {
      every earlier in 0..later { result[earlier].number < result[later].number }
    }
  }

  // No text is skipped, and no paragraph is cut short.
  spec all = lines.split(file)
  claim if succeeds {
    every index, line in all {
      lines.is_skipped(line) or any block in result { block.has_line(index) }
    }
  }

  claim if succeeds {
    every block in result {
      block.is_from(all)
        and if has_paragraph_per_line(all) { block.lines.size == 1 } else { block.is_ended(all) }
    }
  }

  file_lines = lines.split(file)
  is_wrapped = not has_paragraph_per_line(file_lines)
  var blocks = List<Block>(), is_in_paragraph = false
  for index, bytes in file_lines {
    invariant is_wrapped or not is_in_paragraph
    invariant every block in blocks { block.is_from(all) }
    invariant every at, block in blocks {
      if not is_wrapped {
        block.lines.size == 1
      } else if is_in_paragraph and at == blocks.size - 1 {
        block.line + block.lines.size == index + 1
      } else {
        block.is_ended(all)
      }
    }

    line = bytes.utf8() else fail Error { line: index + 1, problem: :not_utf8 }
    if lines.is_blank(line) {
      is_in_paragraph = false
    } else if is_in_paragraph {
      blocks[blocks.size - 1].lines.push(line)
    } else if parse_first_line(line) is some((number, text)) {
      if blocks.last() is some(previous) and number <= previous.number {
        fail Error { line: index + 1, problem: :out_of_order(number, previous.number) }
      }

      blocks.push(Block { line: index + 1, number, lines: [text] })
      is_in_paragraph = is_wrapped
    } else if not lines.is_comment(line) {
      fail Error { line: index + 1, problem: :unnumbered }
    }
  }

  blocks
}

// Any number that starts a line inside the block is one that no paragraph could have there.
spec fn Block.hides_no_paragraph(self, next: Int?) -> Bool {
  every offset in 1..@lines.size {
    if parse_first_line(@lines[offset]) is some((number, _)) {
      number <= @number or (next is some(limit) and limit <= number)
    }
  }
}

// Refuses a line that could be a paragraph whose blank line was left out. Guessing either way could
// send the narrator to the wrong paragraph. `next` is the number of the block below.
fn Block.check_wrapped_numbers(self, next: Int?) {
  claim succeeds == @hides_no_paragraph(next)

  for offset in 1..@lines.size {
    (number, _) = parse_first_line(@lines[offset]) else continue
    if @number < number and not (next is some(limit) and limit <= number) {
      fail Error { line: @line + offset, problem: :doubtful_number(number) }
    }
  }
}

// Any fault refuses the whole script, since text that was skipped could hold a second match.
pub fn parse(file: [u8]) -> Script {
  claim if succeeds {
    read_blocks(file) returns blocks
      and result.paragraphs.size == blocks.size
      and every index, paragraph in result.paragraphs {
        paragraph.number == blocks[index].number
          and paragraph.sentences.flat_map(sentence => sentence.text.bytes)
            == blocks[index].lines.join("\n")
      }
  }

  // No line that could begin a paragraph is joined to the one above.
  claim if succeeds {
    read_blocks(file) returns blocks
      and every index, block in blocks { block.hides_no_paragraph(blocks.get(index + 1)?.number) }
  }

  claim if succeeds { result.has_no_scraps() }

  blocks = read_blocks(file)
  for index, block in blocks { block.check_wrapped_numbers(blocks.get(index + 1)?.number) }

  Script(blocks.map(block => Paragraph(block.number, block.lines.join("\n"))))
}
