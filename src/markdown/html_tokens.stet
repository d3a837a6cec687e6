// Reads the HTML in one block. It's read as a browser would, except that a tag with no closing tag
// of its own hides nothing.
import html
import html/scan
import ./comments
import ./raw_html { tag_name }
import ./syntax { as_text }

// The elements whose contents a browser takes for text, as far as a closing tag or else to the end.
const text_elements: List<Text> = [
  "iframe", "noembed", "noframes", "plaintext", "script", "style", "textarea", "title", "xmp",
]

const slashes = ascii_set(`/\`)

// Passes on each token from `start` to the end of `text`, with its offset.
pub fn for_each(text: [u8], start: Int, handle: fn(Int, html.Token)) {
  source = as_text(text[start..])
  closed = closed_tags(source)
  var from = 0, tokenizer = html.tokenizer(source)
  loop {
    var at = from + tokenizer.position
    while source[at..].starts_with("</>") { at += "</>".size }  // The tokenizer steps over these.
    token = tokenizer.next() else break
    handle(start + at, token)

    // A new tokenizer doesn't know that it's inside the element.
    if token is :start(tag)
        and text_elements.has(tag.name)
        and not tag.foreign
        and not closed.has(at) {
      from += tokenizer.position
      tokenizer = html.tokenizer(source[from..])
    }
  }
}

// Returns the offsets of the text elements that are closed. A closing tag belongs to the nearest
// tag of its name that's still open, and none in a comment counts.
fn closed_tags(source: [u8]) -> Set<Int> {
  var closed = Set<Int>(), open = Map<Text, List<Int>>(), next = 0
  while source[next..].find('<') is some(gap) {
    at = next + gap
    next = at + (comments.size_if_plainly_closed(source[at..]) else 1)
    sign = source[at + 1..].span(slashes)
    spelled = source[at + 1 + sign.size..].span(tag_name)
    name = text_elements.first_where(each => spelled.equals_no_case_ascii(each)) else continue
    edit waiting = open.get_or_insert(name, [])

    // A script's strings may hold other scripts, as in `write('<script src=a><\/script>')`. Such a
    // one is known by the backslash in its closing tag, or else by the quote before it.
    if sign.is_empty() {
      waiting.push(at)
    } else if sign.starts_with(`\`) and waiting.size > 1 {
      _ = waiting.pop()
    } else if scan.is_end_tag(source, at, name) {
      while name == "script" and waiting is [_, .., last] and source[last - 1] is '"' | '\'' | '`' {
        _ = waiting.pop()
      }

      // A browser reads on past </plaintext>.
      if waiting.pop() is some(opener) and name != "plaintext" { closed.add(opener) }
    }
  }

  closed
}
