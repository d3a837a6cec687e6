// Reads the parts that links are made of: labels, destinations and titles. Each reader starts at an
// offset in the text of one block, and returns the offset after what it read.
import html
import unicode
import ./line { blanks }

// CommonMark sets the first limit. It allows the second, which GitHub has too.
const max_label_chars = 999
const max_nested_parentheses = 32

pub const spaces = ascii_set(" \t\n")
const punctuation = ascii_set_where(c => c is '!'..='/' | ':'..='@' | '['..='`' | '{'..='~')

// The bytes that spell a URL or a label, without the brackets or the quotes around them.
pub data Extent { start: Int, end: Int } where start <= end

// Leaves out the white space at each end.
pub fn Extent.trimmed(self, text: [u8]) -> Extent {
  rest = text[@start..@end].trim_start()
  start = @end - rest.size
  Extent { start, end: start + rest.trim_end().size }
}

// A line such as `[label]: url "title"`, which starts at the offset `start`. The extent is its
// URL's.
pub data Definition { start: Int, label: Text, url: Text, extent: Extent }

// Pages are UTF-8 and all of Markdown's syntax is ASCII, so a cut never splits a character.
pub fn as_text(bytes: [u8]) -> Str { bytes.utf8() else panic("a page was cut inside a character") }

// Whether there's a backslash at `at` that takes away the meaning of the next byte.
pub fn is_escape(text: [u8], at: Int) -> Bool {
  text[at] == '\\' and text.get(at + 1) is some(next) and punctuation.has(next)
}

// Returns what the escape or the character reference at `at` stands for, if there is one.
pub fn read_escape(text: [u8], at: Int) -> (Text, Int)? {
  if is_escape(text, at) { return (as_text(text[at + 1..at + 2]), at + 2) }
  if text[at] != '&' { return none }
  (meaning, size) = try html.parse_reference(text[at + 1..], in_attribute: true)

  // Unlike HTML, Markdown insists on the semicolon.
  if text[at + size] == ';' { (meaning, at + size + 1) } else { none }
}

fn unescape(text: [u8]) -> Text {
  var plain = List<u8>(), at = 0
  while at < text.size {
    if read_escape(text, at) is some((meaning, end)) {
      plain.extend(meaning)
      at = end
    } else {
      plain.push(text[at])
      at += 1
    }
  }

  as_text(plain)
}

// Returns the offset after the next unescaped `close`, unless one of `forbidden` comes first.
fn find_close(text: [u8], from: Int, close: u8, forbidden: [u8]) -> Int? {
  var at = from
  while at < text.size {
    if text[at] == close { return at + 1 }
    if forbidden.has(text[at]) { return none }
    at += if is_escape(text, at) { 2 } else { 1 }
  }

  none
}

// Reads `[label]`, and returns the label with single spaces between its words. It may be empty.
pub fn read_label(text: [u8], at: Int) -> (Text, Int)? {
  if text.get(at) != '[' { return none }
  end = try find_close(text, at + 1, ']', forbidden: "[")
  label = as_text(text[at + 1..end - 1]).words().list().join(" ")
  if label.char_count() <= max_label_chars { (label, end) } else { none }
}

// Two labels match if their keys are equal.
pub fn label_key(label: Str) -> Text { unicode.fold_full(label) }

fn read_destination(text: [u8], start: Int) -> (Text, Extent, Int)? {
  if text.get(start) == '<' {
    end = try find_close(text, start + 1, '>', forbidden: "<\n")
    return (unescape(text[start + 1..end - 1]), Extent { start: start + 1, end: end - 1 }, end)
  }

  var at = start, depth = 0
  while text.get(at) is some(byte) and byte > ' ' and (byte != ')' or depth > 0) {
    if byte == '(' { depth += 1 }
    if byte == ')' { depth -= 1 }
    if depth > max_nested_parentheses { return none }
    at += if is_escape(text, at) { 2 } else { 1 }
  }

  if depth == 0 { (unescape(text[start..at]), Extent { start, end: at }, at) } else { none }
}

// Skips the gap after a destination, and the title that follows it.
fn skip_title(text: [u8], from: Int) -> Int? {
  at = text.skip(from, spaces)
  if at == from { return none }
  match try text.get(at) {
    '"' | '\'' => find_close(text, at + 1, text[at], forbidden: "")
    '(' => find_close(text, at + 1, ')', forbidden: "(")
    else => none
  }
}

// Reads the `(url "title")` of an inline link, and returns the URL and its extent.
pub fn read_inline_target(text: [u8], at: Int) -> (Text, Extent, Int)? {
  if text.get(at) != '(' { return none }
  (url, extent, url_end) = try read_destination(text, text.skip(at + 1, spaces))
  close = text.skip(skip_title(text, url_end) else url_end, spaces)
  if text.get(close) == ')' { (url, extent, close + 1) } else { none }
}

// Reads a definition, and skips to the first word of the next line.
pub fn read_definition(text: [u8], start: Int) -> (Definition, Int)? {
  (label, label_end) = try read_label(text, start)
  if label.is_empty() or text.get(label_end) != ':' { return none }
  url_start = text.skip(label_end + 1, spaces)
  (url, extent, url_end) = try read_destination(text, url_start)
  if url_end == url_start { return none }

  // What looks like a title on the next line may be the start of a paragraph instead.
  end = if skip_title(text, url_end) is some(title_end) and ends_line(text, title_end) {
    title_end
  } else {
    url_end
  }

  if not ends_line(text, end) { return none }
  (Definition { start, label, url, extent }, text.skip(end, spaces))
}

fn ends_line(text: [u8], at: Int) -> Bool { text.get(text.skip(at, blanks)) is none | some('\n') }

const scheme_bytes = ascii_set_where(c => c.is_letter() or c.is_digit() or c is '+' | '-' | '.')

// Whether a URL starts with something like `https:` or `mailto:`.
pub fn has_scheme(url: [u8]) -> Bool {
  url.first() is some(first) and first.is_letter() and url.get(url.skip(0, scheme_bytes)) == ':'
}
