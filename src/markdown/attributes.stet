// Reads the attributes that make an HTML tag a link or an anchor.
import html
import html/scan
import ./syntax { Extent }

// Returns the `href` of an `<a>` or the `src` of any other tag, and where it's written. The tag
// starts at the offset `at` of `text`.
pub fn url(text: [u8], tag: html.Tag, at: Int) -> (Text, Extent)? {
  name = if tag.name == "a" { "href" } else { "src" }
  value = try tag.get(name)
  (value.trim(), find_value(text, at, name))
}

// Returns the tag's `id`, and the `name` of an `<a>`.
pub fn anchors(tag: html.Tag) -> List<Text> {
  var found = List<Text>()
  if tag.get("id") is some(id) { found.push(id) }
  if tag.name == "a" and tag.get("name") is some(name) { found.push(name) }
  found
}

// Finds the value of an attribute that the tag at `at` is known to have.
fn find_value(text: [u8], at: Int, name: Str) -> Extent {
  var attributes = List<scan.Attribute>()
  _ = scan.tag(text, at + 1, edit attributes)
  found = attributes.first_where(
    each => text[each.name_start..each.name_end].equals_no_case_ascii(name)
  ) else panic("a tag lost an attribute when it was read again")
  Extent { start: found.value_start, end: found.value_end }.trimmed(text)
}
