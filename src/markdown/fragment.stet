// Finds how a URL's fragment is spelled in a page, with any of Markdown's or HTML's escapes.
import html
import ./syntax { Extent, as_text }

// Returns what follows the `#` of the URL at `extent`, ready to follow another path in its place.
pub fn spelling(page: [u8], extent: Extent, is_html: Bool) -> Text? {
  url = page[extent.start..extent.end]
  is_bare = not is_html and page.get(extent.start - 1) != '<'
  var at = 0
  while at < url.size {
    escape = if is_html { read_reference(url, at) } else { syntax.read_escape(url, at) }
    is_hash = if escape is some((meaning, _)) { meaning == "#" } else { url[at] == '#' }
    at = escape?.1 else at + 1
    if is_hash {
      return if is_bare { balanced(url[at..]) } else { as_text(url[at..]) }
    }
  }

  none
}

fn read_reference(url: [u8], at: Int) -> (Text, Int)? {
  if url[at] != '&' { return none }
  (meaning, size) = try html.parse_reference(url[at + 1..], in_attribute: true)
  (meaning, at + 1 + size)
}

// A `)` that only the old path had opened would end the link, so it's escaped.
fn balanced(fragment: [u8]) -> Text {
  var spelled = List<u8>(), at = 0, depth = 0
  while at < fragment.size {
    if fragment[at] == '(' { depth += 1 }
    if fragment[at] == ')' {
      if depth == 0 { spelled.push('\\') } else { depth -= 1 }
    }

    size = if syntax.is_escape(fragment, at) { 2 } else { 1 }
    spelled.extend(fragment[at..at + size])
    at += size
  }

  as_text(spelled)
}

fn spelling_in(url: Str, is_html: Bool = false, opener: Str = "(") -> Text? {
  spelling("{opener}{url}", Extent { start: 1, end: 1 + url.size }, is_html)
}

test "a fragment starts after the first hash that's meant as one" {
  expect spelling_in(each("a#b#c", "&#97;#b#c", `a\#b#c`, "a&num;b#c")) == "b#c"
  expect spelling_in("a&#35b") == "35b" and spelling_in("a&#35b", is_html: true) == "b"
  expect spelling_in(`a\&#35;b`) == "35;b" and spelling_in(`a\&#35;b`, is_html: true) == "b"
  expect spelling_in(each("a", "&#97;")) is none
}

test "a parenthesis is escaped only if it would end the link" {
  expect spelling_in(`a(#(b)\))`) == `(b)\)\)`
  expect spelling_in("a(#b)", opener: "<") == "b)" and spelling_in("a(#b)", is_html: true) == "b)"
}
