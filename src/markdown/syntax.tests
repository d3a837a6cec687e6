fn inline_url(text: Str) -> Text? { read_inline_target(text, 0)?.0 }

test "an inline target may have a title, angle brackets or balanced parentheses" {
  expect read_inline_target("(a.md) b", 0) == ("a.md", Extent { start: 1, end: 5 }, 6)
  expect inline_url("()") == ""
  expect inline_url("( a.md\n  \"the (title)\" )") == "a.md"
  expect inline_url("(a.md 'it\\'s')") == "a.md"
  expect inline_url("(a.md (title))") == "a.md"
  expect inline_url("(<a b).md>)") == "a b).md"
  expect inline_url("(a(b(c)).md)") == "a(b(c)).md"
}

test "a malformed target isn't read" {
  expect inline_url(each("(a b.md)", "(a(b.md)", "(<a\nb>)", "(<a>\"t\")", "(a \"t)", "(a")) is none
}

test "escapes and character references in a destination are decoded" {
  expect inline_url(`(a\_b\).md)`) == "a_b).md"
  expect inline_url(`(a\b&amp;&#233;&amp.md)`) == `a\b&é&amp.md`
  expect inline_url(`(\&amp;)`) == "&amp;"
}

test "labels match whatever their case and spacing" {
  expect read_label("[ Two\n  words ]", 0) == ("Two words", 15)
  expect label_key("Straße") == label_key("STRASSE")
  expect read_label("[a[b]]", 0) is none
  expect read_label("[{"é".repeat(999)}]", 0) is not none
  expect read_label("[{"é".repeat(1000)}]", 0) is none
}

test "a definition fills its lines" {
  definition = Definition { start: 0, label: "a", url: "b.md", extent: Extent { start: 5, end: 9 } }
  expect read_definition("[a]:\n b.md\n 'title'\nc", 0)
    == (Definition { ..definition, extent: Extent { start: 6, end: 10 } }, 20)
  expect read_definition("[a]: b.md\n'not' a title", 0) == (definition, 10)
  expect read_definition(each("[a]: b.md 'title' c", "[a]: b c", "[a]:", "[ ]: b"), 0) is none
}
