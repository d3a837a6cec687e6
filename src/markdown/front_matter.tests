import ../page_views { links }

// What may stand between two `---` lines at the top of a page.
table Opening | text: Str                             | is_yaml: Bool {
  blank       | ""                                    | true
  comment     | "# Title"                             | true
  setting     | "note: see [a](a)"                    | true
  list        | "tags:\n- a\n-\n  b: c"               | true
  long_text   | "summary: |\n  See [a](a).\n\n\tmore" | true
  bracketed   | "tags: [\n  a,\n]\nmore: \{\n}"       | true
  sentence    | "Some words."                         | false
  link        | "[a](a): b"                           | false
  quote       | "> a"                                 | false
  fence       | "```\n```"                            | false
}

test "the top of a page is skipped only if all of it could be YAML" (lines: List<Opening>) {
  source = "---\nsee: [a](top)\n{lines.map(line => "{line.text}\n").join("")}\n---\n"
  expect links(source).has("2:6 top") == lines.any(line => not line.is_yaml)
}

// Keys that YAML allows, and ways to give one its value.
table Key        | text: Str {
  word           | "title"
  words          | "last edited"
  prefixed       | "og:title"
  nested         | "og:image:alt"
  doubled_colon  | "title:"
  address        | "https://example.com/old"
  quoted         | "\"title\""
  quoted_colon   | "\"og:title\""
  single_quoted  | "'og:title'"
  quoted_words   | "\"at 10:30 sharp\""
  quoted_pair    | "'a b:c: d'"
  escaped_quote  | "\"a \\\"b:c\\\"\""
  doubled_quote  | "'it''s 10:30'"
  quoted_leading | "\":a\""
}

table Value | text: Str {
  spaced    | ": see [a](a)"
  tabbed    | ":\tb:c"
  empty     | ":"
  below     | ":\n  og:type: b"
  aligned   | "  : b"
}

// Each would pass for a setting if any colon could end a key.
table Sentence | text: Str {
  address      | "See https://example.com and [a](a)"
  lone_address | "https://example.com"
  leads_in     | "See https://example.com for more: [a](a)"
  starts_with  | "https://example.com has more: [a](a)"
  time         | "At 10:30 we read: [a](a)"
  emoji        | ":warning: Read [a](a)"
  bold         | "**Note:** read this: [a](a)"
  quotation    | "\"At 10:30\" it says: [a](a)"
  link         | "[a](https://example.com): b"
}

test "settings are skipped in any order however their keys are spelled, unless prose is among them" (
  settings: List<(Key, Value)>,
  prose: (Sentence, u8)?,
) {
  var lines = settings.map(((key, value)) => "{key.text}{value.text}\n") + ["see: [a](last)\n"]
  if prose is some((sentence, at)) { lines.insert(Int(at) % lines.size, "{sentence.text}\n") }
  expect links("---\n{lines.join("")}---\n").any(link => link.ends_with(" last"))
    == (prose is not none)
}
