// Reads the markers and the indentation at the start of one line of Markdown.

const tab_width = 4
pub const code_indent = 4  // A line that's indented this far can't start any block but code.
const max_heading_level = 6
const max_list_digits = 9

pub const blanks = ascii_set(" \t")
const after_footnote_name = ascii_set("] \t")
const digits = ascii_set("0123456789")

// The part of a line that the blocks around it haven't claimed yet. A block may claim only part of
// a tab, so indentation is counted in columns and not in bytes.
pub type Line {
  pub readonly rest: [u8],  // It never starts with a blank.
  pub readonly end: Size,   // the offset in the page at which the line ends
  rule_size: Int,           // how much of its end could be a horizontal rule
  column: Size = 0,         // the column at which `rest` starts
  margin: Size = 0,         // the columns that have been claimed
}

// The column that some blanks reach from `column`. A tab goes on to the next multiple of four.
spec fn column_after(gap: [u8], column: Int) -> Int {
  claim result >= column

  last = gap.last() else return column
  before = column_after(gap[..gap.size - 1], column)
  if last == '\t' { before + 4 - before % 4 } else { before + 1 }
}

pub fn Line.new(text: [u8], start: Int) -> Line {
  spec gap = text.skip(0, blanks)
  claim result.rest == text[gap..] and result.end == start + text.size
  claim result.indent() == column_after(text[..gap], 0)

  var line = Line { rest: text, end: start + text.size, rule_size: rule_size(text) }
  line.skip_marker(0)
  line
}

// Returns the offset in the page at which `rest` starts.
pub fn Line.start(self) -> Int { @end - @rest.size }

pub fn Line.is_blank(self) -> Bool { @rest.is_empty() }
pub fn Line.indent(self) -> Int { @column - @margin }
pub fn Line.is_indented(self) -> Bool { @indent() >= code_indent }

// Claims a marker of `size` bytes, and measures the indentation that follows it.
fn Line.skip_marker(edit self, size: Int) {
  @column += size
  @margin = @column
  content = @rest.skip(size, blanks)
  for byte in @rest[size..content] {
    @column += if byte == '\t' { tab_width - @column % tab_width } else { 1 }
  }

  @rest = @rest[content..]
}

// Claims `width` columns of indentation, if the line has that many.
pub fn Line.accept_indent(edit self, width: Int) -> Bool {
  if @indent() < width { return false }
  @margin += width
  true
}

// Claims a block quote's `>` and one space after it, if the line has one.
pub fn Line.accept_quote(edit self) -> Bool {
  if @is_indented() or not @rest.starts_with(">") { return false }
  @skip_marker(1)
  _ = @accept_indent(1)
  true
}

// Claims a list item's marker, and returns how far the item's later lines have to be indented.
pub fn Line.accept_item(edit self, interrupts_paragraph: Bool) -> Int? {
  number_size = @rest.skip(0, digits)
  sign = try @rest.get(number_size)
  is_marker = if number_size == 0 { sign is '-' | '+' | '*' } else { sign is '.' | ')' }
  after = @rest[number_size + 1..]
  if not is_marker or number_size > max_list_digits or not starts_with_gap(after) { return none }

  // Otherwise a sentence that happens to wrap before "1984." would start a list.
  is_first = number_size == 0 or @rest[..number_size].to_int() == 1
  if interrupts_paragraph and (not is_first or after.trim_chars(blanks).is_empty()) { return none }

  marker_width = @indent() + number_size + 1
  @skip_marker(number_size + 1)
  padding = if @is_blank() or @indent() > code_indent { 1 } else { @indent() }
  _ = @accept_indent(padding)
  marker_width + padding
}

// Claims the `[^name]:` that starts a footnote, and all the blanks after it.
pub fn Line.accept_footnote(edit self) -> Bool {
  named = @rest.strip_prefix("[^") else return false
  name_size = named.find_in_or_end(after_footnote_name)
  if name_size == 0 or not named[name_size..].starts_with("]:") { return false }
  @skip_marker("[^".size + name_size + "]:".size)
  @margin = @column
  true
}

fn starts_with_gap(text: [u8]) -> Bool { text.is_empty() or blanks.has(text[0]) }

// Returns how many times in a row `byte` appears, from the offset `at`.
pub fn run_size(text: [u8], at: Int, byte: u8) -> Int {
  claim 0 <= at <= at + result <= text.size and text.get(at + result) != byte
  claim every i in at..at + result { text[i] == byte }

  text[at..].find_where(other => other != byte) else text.size - at
}

pub data Fence { sign: u8, size: Int }

spec fn starts_with_run(text: [u8], sign: u8, size: Int) -> Bool {
  0 <= size <= text.size and text.get(size) != sign and every i in 0..size { text[i] == sign }
}

pub fn Line.opening_fence(self) -> Fence? {
  // A fence is three or more tildes, or as many backticks if the line has no others.
  claim (result is not none)
    == (@rest.starts_with("~~~")
      or (@rest.starts_with("```") and every i in 1..@rest.size {
        if @rest[i] == '`' { @rest[i - 1] == '`' }
      }))

  claim if result is some(fence) {
    starts_with_run(@rest, fence.sign, fence.size) and fence.size >= 3
  }

  sign = try @rest.first()
  if sign is not '`' | '~' { return none }
  size = run_size(@rest, 0, sign)
  if size < 3 or (sign == '`' and @rest[size..].has('`')) { return none }
  Fence { sign, size }
}

pub fn Line.closes(self, fence: Fence) -> Bool {
  // It takes at least as many of the same sign, with only blanks after them.
  claim result
    == (@indent() < 4 and any size in fence.size..=@rest.size {
      starts_with_run(@rest, fence.sign, size)
        and every i in size..@rest.size { @rest[i] is ' ' | '\t' }
    })

  size = run_size(@rest, 0, fence.sign)
  not @is_indented() and size >= fence.size and @is_blank_from(size)
}

fn Line.is_blank_from(self, at: Int) -> Bool { @rest.skip(at, blanks) == @rest.size }

// Whether this is a row of `=` or `-`, which makes a heading of the paragraph above it.
pub fn Line.is_underline(self) -> Bool {
  @rest.first() is some(sign) and sign is '=' | '-' and @is_blank_from(run_size(@rest, 0, sign))
}

// Whether this is a horizontal rule, such as `***` or `- - -`.
pub fn Line.is_rule(self) -> Bool {
  @rest.size <= @rule_size and @rest.count(byte => not blanks.has(byte)) >= 3
}

// This is measured once for each line, since a rule is looked for again after each list marker.
fn rule_size(text: [u8]) -> Int {
  sign = text.last_where(byte => not blanks.has(byte)) else return 0
  if sign is not '*' | '-' | '_' { return 0 }
  other = text.find_last_where(byte => byte != sign and not blanks.has(byte)) else return text.size
  text.size - other - 1
}

// Returns the offsets in the page at which the title of a `#` heading starts and ends.
pub fn Line.heading_title(self) -> (Int, Int)? {
  level = run_size(@rest, 0, '#')
  if not (1 <= level <= max_heading_level) or not starts_with_gap(@rest[level..]) { return none }

  from = @rest.skip(level, blanks)
  whole = @rest[from..].trim_end_chars(blanks)
  unclosed = whole.trim_end_chars("#")
  is_closed = unclosed.is_empty() or blanks.has(unclosed[unclosed.size - 1])
  title = if is_closed { unclosed.trim_end_chars(blanks) } else { whole }
  (@start() + from, @start() + from + title.size)
}
