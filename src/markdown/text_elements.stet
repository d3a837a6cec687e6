// Pairs the tags of the elements whose contents a browser takes for text, as far as a closing tag
// or else to the end.
import html/scan
import ./comments
import ./raw_html { tag_name }

pub const names: List<Text> = [
  "iframe", "noembed", "noframes", "plaintext", "script", "style", "textarea", "title", "xmp",
]

// Returns the offsets of the start tags that are closed. A closing tag belongs to the nearest tag
// of its name that's still open, and none in a comment counts.
pub fn closed_tags(source: [u8]) -> Set<Int> {
  var closed = Set<Int>(), open = Map<Text, List<Int>>(), next = 0
  while source[next..].find('<') is some(gap) {
    at = next + gap
    next = at + (comments.size_if_plainly_closed(source[at..]) else 1)
    (name, kind) = read_tag(source, at) else continue
    edit waiting = open.get_or_insert(name, [])
    waiting.truncate(waiting.size - count_in_strings(source, name, kind, waiting))
    match kind {
      :start => waiting.push(at)
      // A browser reads on past </plaintext>.
      :end => if waiting.pop() is some(opener) and name != "plaintext" { closed.add(opener) }
      :escaped_end => {}
    }
  }

  closed
}

// As in `<script`, `</script` and `<\/script`.
type TagKind = start | end | escaped_end

const slashes = ascii_set(`/\`)

// Returns none unless the `<` at `at` begins a tag of one of these elements.
fn read_tag(source: [u8], at: Int) -> (Str, TagKind)? {
  sign = source[at + 1..].span(slashes)
  spelled = source[at + 1 + sign.size..].span(tag_name)
  name = try names.first_where(each => spelled.equals_no_case_ascii(each))
  if sign.is_empty() { return (name, :start) }
  if sign.starts_with(`\`) { return (name, :escaped_end) }
  if scan.is_end_tag(source, at, name) { (name, :end) } else { none }
}

// A script's strings may hold other scripts, as in `write('<script src=a><\/script>')`. Returns how
// many of the latest `waiting` start tags a new tag shows to be in strings, which the outermost
// can't be. It's a guess, by a backslash in the closing tag or else a quote before the start tag.
fn count_in_strings(source: [u8], name: Str, kind: TagKind, waiting: [Int]) -> Int {
  if waiting.size < 2 { return 0 }
  match kind {
    :escaped_end => 1
    :end if name == "script" => {
      last_bare = waiting.find_last_where(at => not follows_quote(source, at)) else 0
      waiting.size - 1 - last_bare
    }
    :start | :end => 0
  }
}

fn follows_quote(source: [u8], at: Int) -> Bool { source.get(at - 1) is some('"' | '\'' | '`') }
