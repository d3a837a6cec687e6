// Finds the end of a comment that's still open where its block of HTML would end. A `-->` in a code
// span or between two fences is only shown to the reader, and closes nothing.
import ./inlines
import ./line { Fence, Line }

pub const closer = "-->"

const margin = ascii_set(" \t>")

// Once a search has reached the end of the page, it's known that any closer has to come after
// `last_resort`. Without that, each comment could be searched as far again.
pub type CommentEnds { last_resort: Int? = none }

pub fn CommentEnds.new() -> CommentEnds { CommentEnds {} }

// Returns the offset of the closer. `from` is the end of a line, and later calls have later ones.
pub fn CommentEnds.find(edit self, page: [u8], from: Int) -> Int? {
  if @last_resort is none and @search(page, from) is some(found) { return found }
  start = max(from, @last_resort else panic("a search ended nowhere"))
  if page[start..].find_bytes(closer) is some(gap) { return start + gap }
  @last_resort = page.size
  none
}

// A fence that's never closed is just part of the comment, so what follows it is the last resort.
fn CommentEnds.search(edit self, page: [u8], from: Int) -> Int? {
  var start = from, open: (Fence, Int)? = none
  for text in page[from..].split('\n') {
    var line = Line(text.trim_start_chars(margin), 0)
    if open is some((fence, _)) {
      if line.closes(fence) { open = none }
    } else {
      while line.accept_item(interrupts_paragraph: false) is not none {}
      if line.opening_fence() is some(fence) {
        open = (fence, start)
      } else if closer_outside_code(text) is some(at) {
        return start + at
      }
    }

    start += text.size + 1
  }

  @last_resort = open?.1 else page.size
  none
}

fn closer_outside_code(line: [u8]) -> Int? {
  if not line.contains(closer) { return none }
  var from = 0
  for span in inlines.scan(line, 0, Map()) {
    if span.kind is not :code { continue }
    if line[from..span.start].find_bytes(closer) is some(gap) { return from + gap }
    from = span.end
  }

  from + try line[from..].find_bytes(closer)
}
