// Collects the titles of a page's headings, in order. The two tags of an HTML heading may stand
// among a block's text, or in different blocks.
import html
import ./html_tokens
import ./inlines { Span }
import ./plain_text
import ./syntax { as_text }

pub type Titles {
  pub readonly finished: List<Text> = [],
  open: Text? = none,  // an HTML heading's so far, which counts only once it's closed
}

pub fn Titles.new() -> Titles { Titles {} }

// Each of the next three reads a block that runs from `start` to the end of `text`.
pub fn Titles.read_heading(edit self, text: [u8], start: Int, spans: [Span]) {
  @open = none
  @finished.push(plain_text.of_block(text, start, spans))
}

pub fn Titles.read_prose(edit self, text: [u8], start: Int, spans: [Span]) {
  var from = start, first_span = 0
  for at, span in spans {
    if span.kind is not :html or not is_heading_tag(text[span.start..span.end]) { continue }
    @add_words(text[..span.start], from, spans[first_span..at])
    @read_html(text[..span.end], span.start)
    from = span.end
    first_span = at + 1
  }

  @add_words(text, from, spans[first_span..])
}

pub fn Titles.read_html(edit self, text: [u8], start: Int) {
  html_tokens.for_each(text, start, (_, token) => {
    match token {
      :start(tag) => if is_heading(tag.name) { @open = "" }
      :text(words) => if edit @open is some(title) { title.add(words) }
      :end(name) => if is_heading(name) and @open.take() is some(title) { @finished.push(title) }
      :comment(_) => {}
    }
  })
}

fn Titles.add_words(edit self, text: [u8], start: Int, spans: [Span]) {
  edit title = @open else return

  // A link may go on past the heading's end.
  title.add(plain_text.of_block(text, start, spans.filter(span => span.end <= text.size)))
}

fn is_heading_tag(tag: [u8]) -> Bool {
  var tokenizer = html.tokenizer(as_text(tag))
  match tokenizer.next() {
    some(:start(opened)) => is_heading(opened.name)
    some(:end(name)) => is_heading(name)
    else => false
  }
}

fn is_heading(element: Str) -> Bool { element is "h1" | "h2" | "h3" | "h4" | "h5" | "h6" }
