// Finds an inline link's echo: a text that only repeats the URL, as in `[setup.md](setup.md)`.
import ./syntax { Extent }

spec fn bare(path: [u8]) -> [u8] {
  if path is ['.', '/', ..] { path[2..] } else { path }
}

spec fn is_in_single_backticks(text: [u8]) -> Bool {
  text.size >= 2
    and text[0] == '`'
    and text[text.size - 1] == '`'
    and (text.size == 2 or (text[1] != '`' and text[text.size - 2] != '`'))
}

// `shown` is all that's between the link's square brackets. Backticks around an echo aren't part of
// it.
pub fn find(page: [u8], shown: Extent, url: Extent) -> Extent? {
  require 0 <= shown.start, shown.end <= page.size, 0 <= url.start, url.end <= page.size

  // It's the whole text, or else all that's in its backticks, exactly when that's the URL.
  spec whole = page[shown.start..shown.end]
  spec path = bare(page[url.start..url.end])
  claim if bare(whole) == path {
    result == shown
  } else if is_in_single_backticks(whole) and bare(whole[1..whole.size - 1]) == path {
    result is some(found) and found.start == shown.start + 1 and found.end == shown.end - 1
  } else {
    result is none
  }

  text = page[shown.start..shown.end]
  wanted = without_dot(page[url.start..url.end])
  if without_dot(text) == wanted { return shown }

  code = try (try text.strip_prefix("`")).strip_suffix("`")
  if code.starts_with("`") or code.ends_with("`") or without_dot(code) != wanted { return none }
  Extent { start: shown.start + 1, end: shown.end - 1 }
}

fn without_dot(path: [u8]) -> [u8] { path.strip_prefix("./") else path }
