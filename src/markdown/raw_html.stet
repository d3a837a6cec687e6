// Recognizes the HTML that Markdown passes through untouched.
import ./comments
import ./line { blanks }
import ./syntax { spaces }

pub const tag_name = ascii_set_where(c => c.is_letter() or c.is_digit() or c == '-')

const attribute_name =
  ascii_set_where(c => c.is_letter() or c.is_digit() or c is '_' | '.' | ':' | '-')

const after_bare_value = ascii_set(" \t\n\"'=<>`")

// CommonMark's two lists: elements that may hold blank lines, and the other block elements.
const verbatim_elements = Set.of(["pre", "script", "style", "textarea"].map(name => "{name}"))

const block_elements = Set.of(
  """
    address article aside base basefont blockquote body caption center col colgroup dd details dialog
    dir div dl dt fieldset figcaption figure footer form frame frameset h1 h2 h3 h4 h5 h6 head header
    hr html iframe legend li link main menu menuitem nav noframes ol optgroup option p param search
    section summary table tbody td tfoot th thead title tr track ul
    """.words()
    .map(name => "{name}")
)

// What starts with `<` and isn't a tag. Each runs until its terminator, whatever is in between.
// That's Markdown's rule, and comments.stet has the others for where a comment ends.
pub table Aside | terminator: Str {
  comment       | comments.closer
  instruction   | "?>"
  cdata         | "]]>"
  declaration   | ">"
}

pub fn aside_at(text: [u8]) -> Aside? {
  if text.starts_with(comments.opener) { return :comment }
  if text.starts_with("<?") { return :instruction }
  if text.starts_with("<![CDATA[") { return :cdata }
  if text.starts_with("<!") and (try text.get(2)).is_letter() { :declaration } else { none }
}

// Returns the size of the start tag or the end tag that `text` begins with.
pub fn tag_size(text: [u8]) -> Int? {
  if not text.starts_with("<") { return none }
  is_end_tag = text.starts_with("</")
  name = if is_end_tag { 2 } else { 1 }
  if not (try text.get(name)).is_letter() { return none }

  var at = text.skip(name, tag_name)
  while not is_end_tag and skip_attribute(text, at) is some(end) { at = end }
  at = text.skip(at, spaces)
  if not is_end_tag and text.get(at) == '/' { at += 1 }
  if text.get(at) == '>' { at + 1 } else { none }
}

fn skip_attribute(text: [u8], from: Int) -> Int? {
  name = text.skip(from, spaces)
  first = try text.get(name)
  if name == from or not (first.is_letter() or first is '_' | ':') { return none }
  name_end = text.skip(name, attribute_name)
  equals = text.skip(name_end, spaces)
  if text.get(equals) != '=' { return name_end }

  value = text.skip(equals + 1, spaces)
  quote = try text.get(value)
  if quote is '"' | '\'' { return value + 2 + try text[value + 1..].find(quote) }
  size = text[value..].find_in_or_end(after_bare_value)
  if size > 0 { value + size } else { none }
}

// What ends a block of HTML.
pub type BlockEnd = verbatim_end_tag | terminator(Aside) | blank_line

// If this line starts a block of HTML, returns what will end it.
pub fn starts_block(line: [u8], interrupts_paragraph: Bool) -> BlockEnd? {
  if aside_at(line) is some(aside) { return :terminator(aside) }

  is_end_tag = line.starts_with("</")
  named = try line.strip_prefix(if is_end_tag { "</" } else { "<" })
  name = named.span(tag_name).as_str().lower_ascii()
  after = named[name.size..]
  is_whole_name = after.first() is none | some(' ' | '\t' | '>') or after.starts_with("/>")
  if not is_whole_name { return none }

  if verbatim_elements.has(name) and not is_end_tag { return :verbatim_end_tag }
  if block_elements.has(name) { return :blank_line }
  is_lone_tag = tag_size(line) == line.trim_end_chars(blanks).size
  if is_lone_tag and not interrupts_paragraph { :blank_line } else { none }
}

pub fn BlockEnd.is_in(self, line: [u8]) -> Bool {
  match self {
    :verbatim_end_tag => verbatim_elements.any(name => line.lower_ascii().contains("</{name}>"))
    :terminator(aside) => line.contains(aside.terminator)
    :blank_line => line.is_empty()
  }
}

test "a tag has a name, and attributes that may be quoted" {
  expect tag_size("<a href=\"x>\"\n b = 'y' c=z d/> e") == 29
  expect tag_size("</a >") == 5
  expect tag_size(each("<", "<1>", "<a b='c>", "<a b=>", "<a b='c'd>", "</a b>", "<a.md>")) is none
}
