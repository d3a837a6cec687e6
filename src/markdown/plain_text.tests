fn shown(heading: Str) -> Text { of_block(heading, 0, inlines.scan(heading, 0, Map())) }

test "emphasis is dropped, and other underscores are kept" {
  expect shown("_a_ __b__ ***c*** *d**e**f*") == "a b c def"
  kept = each("snake_case_name", "_private", "a _ b _ c", "é_é_")
  expect shown(kept) == kept
  expect shown("__a_ *b _c* d") == "_a b _c d"
  expect shown(`\_a\_`) == "_a_"
}

test "code is shown as it's written" {
  expect shown("`__init__` and `` `a` `` `&amp;`") == "__init__ and `a` &amp;"
  expect shown("`a\n   b`") == "a b"
}

test "a link shows its text, and an image or a tag shows nothing" {
  expect shown("[_a_ `b`](c) ![d](e) <kbd>f</kbd> <http://g>") == "a b  f http://g"
  expect shown("[![a](b)c](d) [_e_][f]") == "c [e][f]"
}

test "character references are decoded, and the blanks around a line break are dropped" {
  expect shown("Q&amp;A &#233;  a \n  b") == "Q&A é  a\nb"
}
