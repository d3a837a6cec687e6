// Pairs the tags of the elements whose contents a browser takes for text, as far as a closing tag
// or else to the end.
import html/scan
import ./comments
import ./raw_html { tag_name }

type TextElement = iframe | noembed | noframes | plaintext | script | style | textarea | title | xmp

// The name has to be in lower case.
pub fn holds_text(name: Str) -> Bool { TextElement.from_name(name) is not none }

// Returns the offsets of the start tags that are closed. A closing tag belongs to the nearest tag
// of its name that's still open, and none in a comment counts.
pub fn closed_tags(source: [u8]) -> Set<Int> {
  var closed = Set<Int>(), open = TextElement.all.map(_ => List<Int>()), next = 0
  while source[next..].find('<') is some(gap) {
    at = next + gap
    next = at + (comments.size_if_plainly_closed(source[at..]) else 1)
    (element, kind) = read_tag(source, at) else continue
    edit waiting = open[Int(element)]
    if kind == :start {
      waiting.push(at)
      continue
    }

    drop_tags_in_strings(edit waiting, source, element, kind)

    // A browser reads on past </plaintext>.
    if kind == :end and waiting.pop() is some(opener) and element != :plaintext {
      closed.add(opener)
    }
  }

  closed
}

// As in `<script`, `</script` and `<\/script`.
type TagKind = start | end | escaped_end

const slashes = ascii_set(`/\`)

// Returns none unless the `<` at `at` begins a tag of one of these elements.
fn read_tag(source: [u8], at: Int) -> (TextElement, TagKind)? {
  sign = source[at + 1..].span(slashes)
  spelled = source[at + 1 + sign.size..].span(tag_name)
  element = try TextElement.all.first_where(each => spelled.equals_no_case_ascii(each.name))
  if sign.is_empty() { return (element, :start) }
  if sign.starts_with(`\`) { return (element, :escaped_end) }
  if scan.is_end_tag(source, at, element.name) { (element, :end) } else { none }
}

// A script's strings may hold other scripts, as in `write('<script src=a><\/script>')`. At a
// closing tag, this drops the waiting start tags that seem to be in strings, but not the outermost.
// It's a guess, by a backslash in the closing tag or else by a quote before the start tag.
fn drop_tags_in_strings(
  edit waiting: List<Int>,
  source: [u8],
  element: TextElement,
  closing: TagKind,
) {
  if closing == :escaped_end {
    if waiting.size > 1 { _ = waiting.pop() }
  } else if element == :script {
    while waiting is [_, .., last] and source[last - 1] is '"' | '\'' | '`' { _ = waiting.pop() }
  }
}
