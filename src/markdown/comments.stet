// Says where an HTML comment ends. GitHub reads a page as Markdown, and a browser then reads the
// HTML that comes of it. So there are four answers, for four steps that each know something else:
//
// 1. Markdown takes the first `closer`, as CommonMark says. That decides what in a paragraph is a
//    comment, and the line that ends a block that starts with one. It's `raw_html.Aside.comment`.
// 2. Within a block of HTML, the browser decides what's hidden. It takes `--!>` too, and sees no
//    comment in an attribute or a script. That's the tokenizer's rule, which `is_left_open` asks.
// 3. Tags such as `<script>` are paired before the tokenizer runs, when it isn't known yet which
//    `<!--` is in a script. So `size_if_plainly_closed` trusts only a comment with no other inside.
// 4. If a comment is left open where its block would end, Markdown goes on below it, and shows a
//    `-->` in code to the reader. So `CloserSearch` steps over code spans and fenced code.
import ./html_tokens
import ./inlines
import ./line { Fence, Line }

pub const opener = "<!--"
pub const closer = "-->"
const browser_closer = "--!>"

// Whether a browser would be inside a comment at the end of this HTML.
pub fn is_left_open(html: [u8]) -> Bool {
  if not html.contains(opener) or html.ends_with(closer) or html.ends_with(browser_closer) {
    return false
  }

  // The tokenizer calls a doctype a comment too.
  var is_comment = false
  html_tokens.for_each(html, 0, (at, token) => {
    is_comment = token is :comment(_) and html[at..].starts_with(opener)
  })

  is_comment
}

// Returns the size of the comment that `text` starts with, if it's closed before the next opener.
// One that isn't may be a script's text, and mustn't take the closer of a later comment.
pub fn size_if_plainly_closed(text: [u8]) -> Int? {
  rest = try text.strip_prefix(opener)
  before_next = text[..opener.size + (rest.find_bytes(opener) else rest.size)]
  closer.size + try before_next.find_bytes(closer)
}

// Finds the closers of one page's comments that outlast their blocks.
pub type CloserSearch {
  // This is set once a search has reached the end of the page. No closer before it counts, and any
  // after it does. Without it, each later comment could be searched as far again.
  plain_from: Int? = none,
}

pub fn CloserSearch.new() -> CloserSearch { CloserSearch {} }

// Returns the offset of the closer. `from` is the end of a line, and later calls have later ones.
pub fn CloserSearch.find(edit self, page: [u8], from: Int) -> Int? {
  if @plain_from is none and @find_outside_code(page, from) is some(found) { return found }
  start = max(from, @plain_from else panic("a search ended nowhere"))
  if page[start..].find_bytes(closer) is some(gap) { return start + gap }
  @plain_from = page.size
  none
}

const margin = ascii_set(" \t>")

// Sets `plain_from` if it finds nothing. A fence that's never closed is just part of the comment,
// so what follows it is still to be searched.
fn CloserSearch.find_outside_code(edit self, page: [u8], from: Int) -> Int? {
  var start = from, open: (Fence, Int)? = none
  for text in page[from..].split('\n') {
    var line = Line(text.trim_start_chars(margin), 0)
    if open is some((fence, _)) {
      if line.closes(fence) { open = none }
    } else {
      while line.accept_item(interrupts_paragraph: false) is not none {}
      if line.opening_fence() is some(fence) {
        open = (fence, start)
      } else if closer_outside_code_spans(text) is some(at) {
        return start + at
      }
    }

    start += text.size + 1
  }

  @plain_from = open?.1 else page.size
  none
}

fn closer_outside_code_spans(line: [u8]) -> Int? {
  if not line.contains(closer) { return none }
  var from = 0
  for span in inlines.scan(line, 0, Map()) {
    if span.kind is not :code { continue }
    if line[from..span.start].find_bytes(closer) is some(gap) { return from + gap }
    from = span.end
  }

  from + try line[from..].find_bytes(closer)
}
