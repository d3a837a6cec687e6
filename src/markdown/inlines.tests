// Returns the URL of each link in a block where only `ref` is defined. A `?` marks an undefined
// label.
fn links(block: Str) -> Text {
  var definitions = Map<Text, Definition>()
  definitions["ref"] = Definition {
    start: 0,
    label: "ref",
    url: "R",
    extent: Extent { start: 0, end: 0 },
  }

  scan(block, 0, definitions)
    .filter_map(span => match span.kind {
      :link(:url(url, _), _) | :image(:url(url, _)) => some(url)
      :link(:defined(definition), _) | :image(:defined(definition)) => some(definition.url)
      :undefined_reference(label, _, _) => some("?{label}")
      :code | :autolink | :html => none
    })
    .join(" ")
}

test "inline links and images" {
  expect links("[a](1) ![b](2 'title') [c [d]\ne](3)") == "1 2 3"
  expect links(`[a] (1) \[b](2) [c\](3) ]`) == ""
  expect links(`\\[a](1)`) == "1"
}

test "a link may hold an image but not a link, and an image holds neither" {
  expect links("[![a](1)](2)") == "2 1"
  expect links("[a [b](1)](2) [c](3)") == "1 3"
  expect links("![a [b](1) ![c](2)](3)") == "3"
}

test "full, collapsed and shortcut references" {
  expect links("[a][REF], [Ref][], [ref], ![ref], [ref](1), [ref](not a link)") == "R R R R 1 R"
}

test "a reference without a definition is noticed" {
  expect links("[a][b], [c  d][], ![e][f], [ref][g], [![h][i]](1)") == "?b ?c d ?f ?g 1 ?i"
}

test "other brackets are prose" {
  expect links("[a] [b], [ ] [x], [][], m[i][j][k], f()[0][1], [a][^1], [^1][^2]") == ""
  expect links("[a][b][ref]") == "R"
}

test "nothing in a code span is a link" {
  expect links("`[a](1)` `` ` [ref] `` `b\n[c][d]`") == ""
  expect links("[a`](1)` [b][c`]`") == ""
  expect links("[`a]`](1)") == "1"
  expect links("`a\\`[b](1)`") == "1"
}

// The claims on `scan` leave these out.
test "a code span may directly follow an escape" {
  expect links(each("\\\\`[a](1)`", "\\``[a](1)`", "\\```[a](1)``")) == ""
}

test "backticks that open no span hide nothing" {
  expect links("`` [a](1) ` [b](2)") == "1 2"
  expect links("\\` [a](1) `") == "1"
  expect links("<a b='`'> [a](1) `") == "1"
  expect links("<http://a/`> [a](1) `") == "1"
  expect links("{each("<a`@b.c>", "<?`?>", "<![CDATA[>`]]>", "<!a`>")} [a](1) `") == "1"
}

test "angle brackets that are neither a tag nor an address don't stop a code span" {
  expect links("{each("<a`>", "<a@`>", "<a,`@b.c>", "<!`>", "<?`>")} [a](1) `") == ""
}

test "nothing in a comment or a tag is a Markdown link" {
  expect links("<!-- [a](1) --> <b title='[c](2)'> <!--> [d](3) <!-- [e](4)") == "3 4"
}

// Each way of writing a link that has a clear end, and what `links` says of it.
table Form        | text: Str            | found: Str {
  inline          | "[a](1)"             | "1"
  image           | "![a](1)"            | "1"
  reference       | "[a][ref]"           | "R"
  badge           | "[![a](1)][ref]"     | "R 1"
  undefined       | "[a][gone]"          | "?gone"
  collapsed       | "[gone][]"           | "?gone"
  undefined_image | "![a][gone]"         | "?gone"
  undefined_badge | "[![a](1)][gone]"    | "?gone 1"
  nested          | "[![a][lost]][gone]" | "?gone ?lost"
}

table Gap | text: Str {
  nothing | ""
  space   | " "
  newline | "\n"
  star    | "*"
  tag     | "<br>"
  code    | "`[c][d]`"
  matrix  | " m[i][j][k] "
}

test "a link is found whatever links stand beside it" (row: List<(Form, Gap)>) {
  expect links(row.map(((form, gap)) => "{form.text}{gap.text}").join(""))
    == row.map(((form, _)) => "{form.found}").join(" ")
}

// What an address may go on with, and what `links` says of it there.
table Tail  | text: Str       | found: Str {
  path      | "/a"            | ""
  pair      | "?a=[b][c]"     | ""
  collapsed | "&[b][]"        | ""
  image     | "/![b][c]"      | ""
  nested    | "=[[b][c]][d]"  | ""
  repeated  | "=[b][c][d][e]" | ""
  address   | "=http://b/"    | ""
  code      | "`b`[c][d]"     | ""
  inline    | "/[b](2)[c][d]" | "2"
  reference | "/[b][ref]"     | "R"
}

// What stands on each side of an address, and ends it.
table Frame    | before: Str | after: Str {
  spaces       | ""          | " "
  tab          | " ("        | ")\t"
  newline      | "*"         | "*\n"
  wide_space   | "é"         | "\u{3000}"
  tag          | "<b>"       | "</b>"
  less         | ""          | "<="
  space_inside | ""          | "`a b`"
  brackets     | "[see "     | " now]."
}

test "no bracket in a bare address is an undefined reference, and a link beside it is found" (
  row: List<(Frame, List<Tail>, Form)>,
) {
  scheme = each("http", "https", "HTTPS")
  var block = "", expected = List<Str>()
  for (frame, tails, form) in row {
    address = "{scheme}://a{tails.map(tail => tail.text).join("")}"
    block.add("{form.text}{frame.before}{address}{frame.after}{form.text}")
    expected += [form.found] + tails.map(tail => tail.found) + [form.found]
  }

  expect links(block) == expected.filter(found => not found.is_empty()).join(" ")
}

test "an address that isn't bare hides nothing after it" {
  (before, found) = each(
    ("[http://a](1)", "1 "),
    ("![http://a](1)", "1 "),
    ("[a](http://a)", "http://a "),
    ("[see http://a][ref]", "R "),
    ("[http://a?[b][c]][gone]", "?gone "),
    ("[a][http://a]", "?http://a "),
    ("<http://a>", ""),
    ("<a href=http://a>", ""),
    ("`http://a`", ""),
    ("xhttp://a/", ""),
    ("ftp://a/", ""),
    ("http:/a/", ""),
  )
  expect links("{before}[c][d]") == "{found}?d"
  expect links("{before}=http://a/[c][d]") == found.trim()
}
