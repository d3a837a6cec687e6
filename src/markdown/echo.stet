// Finds an inline link's echo: a text that only repeats the URL, as in `[setup.md](setup.md)`.
import ./syntax { Extent }

// `shown` is all that's between the link's square brackets. Backticks around an echo aren't part of
// it.
pub fn find(page: [u8], shown: Extent, url: Extent) -> Extent? {
  text = page[shown.start..shown.end]
  wanted = without_dot(page[url.start..url.end])
  if without_dot(text) == wanted { return shown }

  code = try (try text.strip_prefix("`")).strip_suffix("`")
  if code.starts_with("`") or code.ends_with("`") or without_dot(code) != wanted { return none }
  Extent { start: shown.start + 1, end: shown.end - 1 }
}

fn without_dot(path: [u8]) -> [u8] { path.strip_prefix("./") else path }
