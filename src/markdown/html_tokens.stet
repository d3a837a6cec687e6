// Reads the HTML in one block. It's read as a browser would, except that a tag with no closing tag
// of its own hides nothing.
import html
import ./syntax { as_text }
import ./text_elements

// Passes on each token from `start` to the end of `text`, with its offset.
pub fn for_each(text: [u8], start: Int, handle: fn(Int, html.Token)) {
  source = as_text(text[start..])
  var closed: Set<Int>? = none  // Most HTML has no text element, and needs no pairing.
  var from = 0, tokenizer = html.tokenizer(source)
  loop {
    var at = from + tokenizer.position
    while source[at..].starts_with("</>") { at += "</>".size }  // The tokenizer steps over these.
    token = tokenizer.next() else break
    handle(start + at, token)

    :start(tag) = token else continue
    if not text_elements.holds_text(tag.name) or tag.foreign { continue }
    if closed is none { closed = text_elements.closed_tags(source) }

    // A new tokenizer doesn't know that it's inside the element.
    if closed is some(paired) and not paired.has(at) {
      from += tokenizer.position
      tokenizer = html.tokenizer(source[from..])
    }
  }
}
