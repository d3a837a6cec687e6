// Prepares a page's source for parsing, and maps offsets in the parsed text back to the source.
import ./syntax { Extent }

const byte_order_mark = "\u{feff}"

// Returns the text that's parsed. It has no byte-order mark, and each of its lines ends in LF.
pub fn normalize(source: Str) -> Text {
  source.trim_prefix(byte_order_mark).replace("\r\n", "\n").replace("\r", "\n")
}

// What `normalize` drops from a source: the mark, and the CR of each CR LF.
pub type SourceMap {
  mark_size: Int,
  returns: List<Int>,  // as offsets in the parsed text
}

pub fn SourceMap.new(source: Str) -> SourceMap {
  text = source.trim_prefix(byte_order_mark).bytes
  var returns = List<Int>(), at = 0
  while text[at..].find_bytes("\r\n") is some(gap) {
    returns.push(at + gap - returns.size)
    at += gap + 2
  }

  SourceMap { mark_size: source.size - text.size, returns }
}

pub fn SourceMap.offset_in_source(self, offset: Int) -> Int {
  offset + @mark_size + @returns.partition_point(at => at < offset)
}

pub fn SourceMap.extent_in_source(self, extent: Extent) -> Extent {
  Extent { start: @offset_in_source(extent.start), end: @offset_in_source(extent.end) }
}

test "an offset in the parsed text leads to the same letter in the source" {
  source = "\u{feff}a\r\nb\rc\r\n\r\nd"
  text = normalize(source)
  expect text == "a\nb\nc\n\nd"
  at = each(0, 2, 4, 7)
  expect source[SourceMap(source).offset_in_source(at)] == text[at]
}
