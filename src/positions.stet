// Counts the lines and the columns of offsets in a page's text.

// Lines and columns start at 1, and a column is one character.
pub data Position { line: Int, column: Int }

pub spec fn Position.is_before(self, other: Position) -> Bool {
  @line < other.line or (@line == other.line and @column < other.column)
}

pub spec fn Position.is_at(self, text: [u8], offset: Int) -> Bool {
  0 <= offset <= text.size
    and @line == line_after(text[..offset])
    and @column == column_after(text[..offset])
}

// The line and the column that follow some text. The later bytes of a character take no column.
spec fn line_after(text: [u8]) -> Int { 1 + text.count(byte => byte == '\n') }

spec fn column_after(text: [u8]) -> Int {
  last = text.last() else return 1
  if last == '\n' { return 1 }
  column_after(text[..text.size - 1]) + if last is 0x80..=0xbf { 0 } else { 1 }
}

proof fn positions_rise(text: [u8], from: Int, to: Int) {
  require 0 <= from < to <= text.size, text[from] is not 0x80..=0xbf
  decreases to - from
  claim line_after(text[..from]) < line_after(text[..to])
    or (line_after(text[..from]) == line_after(text[..to])
      and column_after(text[..from]) < column_after(text[..to]))

  if from + 1 < to { positions_rise(text, from, to - 1) }
}

// Returns the position of each offset, in one pass over the text. Its lines have to end in LF.
pub fn locate(text: Str, offsets: [Int]) -> List<Position> {
  proved require every i in 1..offsets.size { offsets[i - 1] < offsets[i] }
  claim result.size == offsets.size
  claim every i in 0..result.size { result[i].is_at(text, offsets[i]) }
  claim every j in 0..result.size {
    every i in 0..j { result[i].is_before(result[j]) }
  }

  var located = List<Position>(), line = 1, column = 1, at = 0
  for done, offset in offsets {
    invariant located.size == done and at == if done == 0 { 0 } else { offsets[done - 1] }

    // The count goes on from the last offset, and never starts again.
    invariant line == line_after(text.bytes[..at]) and column == column_after(text.bytes[..at])

    for step, byte in text[at..offset].bytes {
      invariant line == line_after(text.bytes[..at + step])
      invariant column == column_after(text.bytes[..at + step])

      if byte == '\n' {
        line += 1
        column = 1
      } else if byte is not 0x80..=0xbf {
        column += 1
      }
    }

    proof {
      if done > 0 { positions_rise(text, at, offset) }
    }

    at = offset
    located.push(Position { line, column })
  }

  located
}
