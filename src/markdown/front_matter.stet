// Finds the YAML settings between two `---` lines at the top of a page, which readers don't see as
// Markdown. Read as Markdown, they would end in an underlined heading.
import ./line { blanks }

// Returns how many bytes they take up, which is 0 if there are none.
pub fn size(page: [u8]) -> Int {
  var end = 0, has_setting = false
  for line in page.split('\n') {
    is_first = end == 0
    end += line.size + 1
    text = line.trim_end()
    if is_first {
      if text != "---".bytes { return 0 }
    } else if text == "---".bytes or text == "...".bytes {
      return if has_setting { min(end, page.size) } else { 0 }
    } else if not text.is_empty() and not text.starts_with("#") {
      // A page may also begin with a horizontal rule, and then prose follows.
      if not is_setting(text) and not (has_setting and continues_setting(text)) { return 0 }
      has_setting = true
    }
  }

  0
}

// Prose has colons too, in times, addresses and emoji. So a key that has one is a single word, as
// `og:title` is, or else it's quoted.
fn is_setting(line: [u8]) -> Bool {
  text = line.trim_start()
  word = text[..text.find_in_or_end(blanks)]
  unquoted = word.strip_suffix(":") else word
  has_key(text, text.find_or_end(':'))
    or (not unquoted.starts_with(":") and has_key(text, unquoted.size))
    or (quoted_key_size(text) is some(key_size) and has_key(text, key_size))
}

fn has_key(text: [u8], key_size: Int) -> Bool {
  not text[..key_size].has('[') and starts_value(text[key_size..])
}

fn starts_value(text: [u8]) -> Bool { text.trim_start() is [':'] | [':', ' ' | '\t', ..] }

fn quoted_key_size(text: [u8]) -> Int? {
  if text is not ['"' | '\'', ..] { return none }
  for at in 1..text.size {
    if text[at] == text[0] and starts_value(text[at + 1..]) { return at + 1 }
  }

  none
}

// It's indented, an item of a list, or the bracket that closes one.
fn continues_setting(line: [u8]) -> Bool {
  line is [' ' | '\t' | ']' | '}', ..] | ['-'] | ['-', ' ', ..]
}

test "front matter begins with a setting, and has to be closed" {
  expect size("---\n# comment\ntitle: a\n---\nb") == 27
  expect size("---\ntags:\n- a\n...") == 17
  expect size(each("", "---\ntitle: a", "\n---\na: b\n---", "---\n# Title\n---")) == 0
  expect size(each("---\nSee [a](b): c\n---", "---\n[a]: b\n---", "---\nprose\n---")) == 0
}
