import ./page_views { Nest, anchors_of, links, spellings }

test "a link is placed at its first character" {
  expect links("é日\t[a](1)\n> - b\n>   c ![d](2) [e][f]") == ["1:4 1", "3:7 2", "3:15 ?f"]
}

test "any line ending will do, and a byte-order mark takes no column" {
  expect links("\u{feff}[a](1)\r\n[b](2)\r[c](3)") == ["1:1 1", "2:1 2", "3:1 3"]
  expect anchors_of("\u{feff}# a\r\nb\r\n---\r\n") == "a b"
}

test "a reference is placed at its definition, once, and only if it's used" {
  expect links("[a] [b][a] [c](1)\n\n [a]: 2\n[unused]: 3") == ["1:12 1", "3:2 2"]
}

test "each use of a reference is counted" {
  expect parse("[a] [c](1) [b][a] [d][e]\n\n[a]: 2").uses.map(use => (use.start, use.link))
    == [(0, 2), (4, 0), (11, 2), (18, 1)]
}

test "HTML has links too, except in comments" {
  expect links("a <a href='1&amp;'>b</a>\n\n<p>\n <img src=2> <!-- <img src=3> -->\n[c](4)")
    == ["1:3 1&", "4:2 2"]
}

test "a link may follow an empty closing tag" {
  expect links("<div></></><a href=1>") == ["1:12 1"]
}

test "all kinds of heading are numbered together, and HTML can name other places" {
  expect anchors_of("# A\n\n<h2 id=b><i>A</i></h2>\n\n> *a*\n> ---\n\n<a name='C'></a>")
    == "a a-1 a-2 b C"
  expect anchors_of("```\n# a\n```\n\n    # b\n\n`<a id=c>`") == ""
}

test "a name is an anchor only on an <a>, and only an <a> links by its href" {
  source = "<p name=a id=b href=1><a name=c id=d src=2>"
  expect anchors_of(source) == "b d c" and links(source) == []
}

test "a heading that ends in an id has that anchor as well as GitHub's" {
  expect anchors_of("# Setup \{#Install}\n# `\{#a}`\n# \{#b} c") == "setup-install a b-c Install"
}

test "an extent has just the URL or the label, whatever ends the lines" {
  source = """
    [a]( 1 "t") ![b](<2 x>) [c](3\\_&amp;)

    > [d][ four ] [five][] [e][six
    > more] [f][ref] <A title='href=x' HREF = " 7 " href=y>
    > <img src=8> <a href>

    [ref]:
      <9> 't'
    """
  ending = each("\n", "\r\n", "\r")
  expect spellings(each("", "\u{feff}") + source.replace("\n", ending))
    == ["1", "2 x", `3\_&amp;`, "four", "five", "six{ending}> more", "7", "8", "", "9"]
}

// Returns the source with `@` in place of each echo.
fn mark_echoes(source: Str) -> Text {
  var marked = copy source
  for found in parse(source).links.filter_map(link => link.echo).reversed() {
    marked = "{marked[..found.start]}@{marked[found.end..]}"
  }

  marked
}

test "a text is an echo if it's written as its URL is" {
  (link, text) = each(
    ("[@](a.md)", "a.md"),
    ("[@](./a.md)", "a.md"),
    ("[`@`](a.md)", "./a.md"),
    ("[`@`](./é.md?b#c)", "./é.md?b#c"),
    ("[@](\r\n> <a b.md> 'a b.md')", "a b.md"),
    (`[@](a\_&amp;.md)`, `a\_&amp;.md`),
    ("[@](`a`)", "`a`"),
  )
  marked = "{each("", "\u{feff}é\r\n\r")}> {link}"
  expect mark_echoes(marked.replace("@", text)) == marked
}

test "no other text is an echo" {
  source = each(
    "[see a.md](a.md) [A.md](a.md) [ a.md](a.md) [*a.md*](a.md) [](a.md)",
    "[a.md](a.md#b) [a.md?b](a.md) [a.md](../a.md) [a.md](/a.md) [a.md](././a.md)",
    `[a b.md](a%20b.md) [a\_b.md](a_b.md) [a_b.md](a\_b.md) [<a.md>](<a.md>)`,
    "[``a.md``](a.md) [` a.md `](a.md) [`a.md` ](a.md) [``a``](`a`) [`](a.md)",
    "![a.md](a.md) <a href=a.md>a.md</a> [a.md] [a.md][] [a.md][a.md]\n\n[a.md]: a.md",
  )
  expect not parse(source).links.is_empty() and mark_echoes(source) == source
}

// The generated pages below mix real links with code, inside any nest of containers. Each bait
// would be reported, if it weren't in code.
table Bait   | text: Str {
  inline     | "[a](bait)"
  image      | "![a](bait)"
  reference  | "[a][ref]"
  undefined  | "[a][bait]"
  definition | "[real]: bait"
  tag        | "<a href=bait>"
}

type Part =
  | backtick_fence
  | tilde_fence
  | indented
  | span
  | double_span
  | split_span
  | cell
  | heading

// Each `@` marks where a real link goes.
fn Part.lines(self, bait: Str) -> List<Text> {
  match self {
    :backtick_fence => ["@", "````md", "```", bait, "", "~~~~", bait, "````", "@"]
    :tilde_fence => ["~~~ {bait}", "    ~~~", bait, "~~~", "@"]
    :indented => ["@", "", "    {bait}", "", "      {bait}", "@"]
    :span => ["@ `{bait}` @ `{bait}\\` @"]
    :double_span => ["@ `` ` {bait} ``` `` \\` @"]
    :split_span => ["@ `", "a {bait}", "b` @"]
    :cell => ["| ` | @ |", "| - | - |", "| `{bait}` | @ ` |"]
    :heading => ["## `{bait}` @"]
  }
}

test "every link outside code is found in its place, and none inside it" (
  sections: List<(List<Nest>, Part, Bait)>,
) {
  var lines = List<Text>()
  for (nests, part, bait) in sections {
    for at, line in part.lines(bait.text) {
      lines.push(nests.map(nest => if at == 0 { nest.first } else { nest.later }).join("") + line)
    }

    lines += ["", "[real][]", ""]  // This ends all of the containers.
  }

  var source = "", expected = List<Text>()
  for at, line in lines {
    var written = ""
    for char in line.chars {
      if char == '@' { expected.push("{at + 1}:{written.size + 1} link") }
      written.add(if char == '@' { "[a](link)" } else { "{char}" })
    }

    source.add("{written}\n")
  }

  if not sections.is_empty() { expected.push("{lines.size + 1}:1 defined") }
  expect links("{source}[real]: defined\n[ref]: bait") == expected
}

table Token | text: Str {
  open      | "["
  close     | "]"
  bang      | "!"
  left      | "("
  right     | ")"
  colon     | ":"
  caret     | "^"
  tick      | "`"
  fence     | "```"
  escape    | "\\"
  less      | "<"
  more      | ">"
  quote     | "\""
  entity    | "&amp;"
  newline   | "\n"
  space     | " "
  tab       | "\t"
  hash      | "# "
  dash      | "-"
  star      | "*"
  under     | "_"
  pipe      | "|"
  word      | "a"
  accent    | "é"
  link      | "](a)"
  tag       | "<a href=a>"
  comment   | "<!--"
  title     | "<h2>"
  title_end | "</h2>"
  block     | "<p>"
  end_start | "</"
  empty_end | "</>"
  text_tag  | "<title>"
  text_end  | "</title>"
  note_end  | "-->"
}

test "in any jumble of syntax, each link is placed at a bracket" (tokens: List<Token>) {
  source = tokens.map(token => token.text).join("")
  lines = source.split('\n').list()
  for link in parse(source).links {
    expect lines[link.position.line - 1].char_list()[link.position.column - 1] is '[' | '!' | '<'
  }
}

test "in any jumble of syntax, only a label holds another extent, and a plain target is found in its own" (
  tokens: List<Token>,
) {
  source = tokens.map(token => token.text).join("").replace("\n", each("\n", "\r\n"))
  var end = 0
  for link in parse(source).links.sorted_by(link => link.extent.start) {
    expect end <= link.extent.start <= link.extent.end
    if link.target is :url(_) { end = link.extent.end }
    if link.target is :url("a") | :undefined_label("a", _) {
      expect source[link.extent.start..link.extent.end] == "a"
    }
  }
}

// Ways to write the heading "A b".
table Title    | text: Str {
  hashes       | "## A b"
  underlined   | "A *b*\n---"
  alone        | "<h2>A b</h2>"
  after_anchor | "<a></a><H2 class=c>_A_ `b`</H2> c"
  in_link      | "[<h3>A <i>b</i></h3>](a)"
  around_link  | "c <h3>[A](a)&#32;b</h3>"
  in_cell      | "| c | <h4>A b</h4> |\n|-|-|"
  on_lines     | "<h1>\nA\n b\n</h1>"
  apart        | "<h1>\n\nA **b**\n\n</h1>"
}

test "each heading is numbered in its turn, however and wherever it's written" (
  sections: List<(List<Nest>, Title)>,
) {
  var source = "", expected = List<Text>()
  for count, (nests, title) in sections {
    for at, line in title.text.lines() {
      source.add(
        nests.map(nest => if at == 0 { nest.first } else { nest.later }).join("") + line + "\n"
      )
    }

    source.add("\nNo `<h2>` heading.\n\n")
    expected.push(if count == 0 { "a-b" } else { "a-b-{count}" })
  }

  expect anchors_of(source) == expected.join(" ")
}

test "an HTML heading that isn't closed has no anchor, and takes no other's" {
  expect anchors_of("<h2>a\n\n# b\n\nc </h2> <h2>d <h3>e</h3> <h4>f") == "b e"
}
