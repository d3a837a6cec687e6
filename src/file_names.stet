// Says what a file is, going by its name alone.
import unicode

// Splits "guide.md" into "guide" and "md". The extension is in lower case, and may be empty. It
// starts with a letter, so "v1.2" has none.
pub fn split_name(name: Str) -> (Str, Text) {
  (stem, some(ending)) = name.cut_last('.') else return (name, "")
  is_extension = not stem.is_empty() and ending.get(0) is some(first) and first.is_letter()
  if is_extension { (stem, ending.lower_ascii()) } else { (name, "") }
}

pub fn is_page_name(name: Str) -> Bool { split_name(name).1 is "md" | "markdown" }

const picture_endings: List<Text> = [".png", ".jpg", ".jpeg", ".gif", ".svg", ".webp"]

pub fn is_picture_name(name: Str) -> Bool {
  picture_endings.any(ending => name.bytes.ends_with_no_case_ascii(ending))
}

// README and index pages are special in three ways, and each way has its own set of names.

// In checking, a link to a folder has the anchors of its front page, which is the first of these
// that it has. Names have to match in case, so no other spelling counts.
pub const front_page_names: List<Text> = ["README.md", "readme.md", "Readme.md", "index.md"]

// In suggesting, a README may have been meant by a link to an index page, or the other way
// round, so it's compared as "index" too. An index page needs no alias.
pub fn page_alias(stem: Str) -> Str? {
  if stem.equals_no_case_ascii("readme") { "index" } else { none }
}

// In fixing, such a name says little of which page was meant, since most folders have one. This is
// the widest set, with any case and either of a page's extensions.
pub fn is_generic_page_name(name: Str) -> Bool {
  is_page_name(name) and unicode.fold_full(split_name(name).0) is "readme" | "index"
}

test "a README in any spelling has a generic name and an alias, but only some are front pages" {
  name = each("ReadMe.md", "README.markdown")
  expect is_generic_page_name(name) and page_alias(split_name(name).0) == "index"
  expect not front_page_names.has(name)
}

test "an index has a generic name if it's a page, and has no alias" {
  expect is_generic_page_name("Index.MD") and not is_generic_page_name("index.html")
  expect page_alias("index") is none
}
