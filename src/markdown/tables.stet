// Splits the rows of GitHub's tables. Cells matter because a code span or a link can't run from one
// into the next.
import ./line { blanks }

// Returns the offsets at which each cell starts and ends. The row can't start with a blank.
pub fn cells(row: [u8]) -> List<(Int, Int)> {
  claim every (start, end) in result { 0 <= start and end <= row.size }

  end = row.trim_end_chars(blanks).size
  var found = List<(Int, Int)>(), start = if row.starts_with("|") { 1 } else { 0 }
  for at in start..end {
    if row[at] == '|' and row[at - 1] != '\\' {
      found.push((start, at))
      start = at + 1
    }
  }

  if start < end { found.push((start, end)) }
  found
}

// A `|` would end its cell, so it's written `\|` there, even in a label.
pub fn escape(text: Str) -> Text { text.replace("|", `\|`) }
pub fn unescape(text: Str) -> Text { text.replace(`\|`, "|") }

const delimiter_bytes = ascii_set("|:- \t")

// If this is the row under a table's header, such as `| --- | :-: |`, returns how many cells it
// has.
pub fn column_count(row: [u8]) -> Int? {
  if row.skip(0, delimiter_bytes) < row.size { return none }
  columns = cells(row)
  is_delimiter = columns.all(((start, end)) => is_dashes(row[start..end].trim_chars(blanks)))
  if is_delimiter and not columns.is_empty() { columns.size } else { none }
}

fn is_dashes(cell: [u8]) -> Bool {
  opened = cell.strip_prefix(":") else cell
  dashes = opened.strip_suffix(":") else opened
  not dashes.is_empty() and dashes.all(byte => byte == '-')
}

expect cells(`| a \| b || c | `) == [(1, 9), (10, 10), (11, 14)]
expect column_count("--- | :-:") == 2
expect column_count(each("|", "| - | |", "| : |", "| - - |", "| a |")) is none
