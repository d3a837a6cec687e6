// Returns each link as "LINE:COLUMN URL". A `?` marks an undefined label.
fn links(source: Str) -> List<Text> {
  parse(source).links.map(link => match link.target {
    :url(url) => "{link.position.line}:{link.position.column} {url}"
    :undefined_label(label, _) => "{link.position.line}:{link.position.column} ?{label}"
  })
}

fn anchors_of(source: Str) -> Text { parse(source).anchors.keys().join(" ") }

test "a link is placed at its first character" {
  expect links("é日\t[a](1)\n> - b\n>   c ![d](2) [e][f]") == ["1:4 1", "3:7 2", "3:15 ?f"]
}

test "any line ending will do, and a byte-order mark takes no column" {
  expect links("\u{feff}[a](1)\r\n[b](2)\r[c](3)") == ["1:1 1", "2:1 2", "3:1 3"]
  expect anchors_of("\u{feff}# a\r\nb\r\n---\r\n") == "a b"
}

test "a reference is placed at its definition, once, and only if it's used" {
  expect links("[a] [b][a] [c](1)\n\n [a]: 2\n[unused]: 3") == ["1:12 1", "3:2 2"]
}

test "each use of a reference is counted" {
  expect parse("[a] [c](1) [b][a] [d][e]\n\n[a]: 2").uses.map(use => (use.start, use.link))
    == [(0, 2), (4, 0), (11, 2), (18, 1)]
}

test "HTML has links too, except in comments" {
  expect links("a <a href='1&amp;'>b</a>\n\n<p>\n <img src=2> <!-- <img src=3> -->\n[c](4)")
    == ["1:3 1&", "4:2 2"]
}

test "a link may follow an empty closing tag" {
  expect links("<div></></><a href=1>") == ["1:12 1"]
}

test "all kinds of heading are numbered together, and HTML can name other places" {
  expect anchors_of("# A\n\n<h2 id=b><i>A</i></h2>\n\n> *a*\n> ---\n\n<a name='C'></a>")
    == "a a-1 a-2 b C"
  expect anchors_of("```\n# a\n```\n\n    # b\n\n`<a id=c>`") == ""
}

test "a name is an anchor only on an <a>, and only an <a> links by its href" {
  source = "<p name=a id=b href=1><a name=c id=d src=2>"
  expect anchors_of(source) == "b d c" and links(source) == []
}

test "a heading that ends in an id has that anchor as well as GitHub's" {
  expect anchors_of("# Setup \{#Install}\n# `\{#a}`\n# \{#b} c") == "setup-install a b-c Install"
}

// Returns what's written in each link's extent.
fn spellings(source: Str) -> List<Text> {
  parse(source).links.map(link => "{source[link.extent.start..link.extent.end]}")
}

test "an extent has just the URL or the label, whatever ends the lines" {
  source = """
    [a]( 1 "t") ![b](<2 x>) [c](3\\_&amp;)

    > [d][ four ] [five][] [e][six
    > more] [f][ref] <A title='href=x' HREF = " 7 " href=y>
    > <img src=8> <a href>

    [ref]:
      <9> 't'
    """
  ending = each("\n", "\r\n", "\r")
  expect spellings(each("", "\u{feff}") + source.replace("\n", ending))
    == ["1", "2 x", `3\_&amp;`, "four", "five", "six{ending}> more", "7", "8", "", "9"]
}

// Returns the source with `@` in place of each echo.
fn mark_echoes(source: Str) -> Text {
  var marked = copy source
  for found in parse(source).links.filter_map(link => link.echo).reversed() {
    marked = "{marked[..found.start]}@{marked[found.end..]}"
  }

  marked
}

test "a text is an echo if it's written as its URL is" {
  (link, text) = each(
    ("[@](a.md)", "a.md"),
    ("[@](./a.md)", "a.md"),
    ("[`@`](a.md)", "./a.md"),
    ("[`@`](./é.md?b#c)", "./é.md?b#c"),
    ("[@](\r\n> <a b.md> 'a b.md')", "a b.md"),
    (`[@](a\_&amp;.md)`, `a\_&amp;.md`),
    ("[@](`a`)", "`a`"),
  )
  marked = "{each("", "\u{feff}é\r\n\r")}> {link}"
  expect mark_echoes(marked.replace("@", text)) == marked
}

test "no other text is an echo" {
  source = each(
    "[see a.md](a.md) [A.md](a.md) [ a.md](a.md) [*a.md*](a.md) [](a.md)",
    "[a.md](a.md#b) [a.md?b](a.md) [a.md](../a.md) [a.md](/a.md) [a.md](././a.md)",
    `[a b.md](a%20b.md) [a\_b.md](a_b.md) [a_b.md](a\_b.md) [<a.md>](<a.md>)`,
    "[``a.md``](a.md) [` a.md `](a.md) [`a.md` ](a.md) [``a``](`a`) [`](a.md)",
    "![a.md](a.md) <a href=a.md>a.md</a> [a.md] [a.md][] [a.md][a.md]\n\n[a.md]: a.md",
  )
  expect not parse(source).links.is_empty() and mark_echoes(source) == source
}

// The generated pages below mix real links with code, inside any nest of containers.
table Nest | first: Str | later: Str {
  quote    | "> "       | "> "
  bullet   | "- "       | "  "
  numbered | "10.  "    | "     "
  footnote | "[^n]: "   | "    "
}

// Each is something that would be reported, if it weren't in code.
table Bait   | text: Str {
  inline     | "[a](bait)"
  image      | "![a](bait)"
  reference  | "[a][ref]"
  undefined  | "[a][bait]"
  definition | "[real]: bait"
  tag        | "<a href=bait>"
}

type Part =
  | backtick_fence
  | tilde_fence
  | indented
  | span
  | double_span
  | split_span
  | cell
  | heading

// Each `@` marks where a real link goes.
fn Part.lines(self, bait: Str) -> List<Text> {
  match self {
    :backtick_fence => ["@", "````md", "```", bait, "", "~~~~", bait, "````", "@"]
    :tilde_fence => ["~~~ {bait}", "    ~~~", bait, "~~~", "@"]
    :indented => ["@", "", "    {bait}", "", "      {bait}", "@"]
    :span => ["@ `{bait}` @ `{bait}\\` @"]
    :double_span => ["@ `` ` {bait} ``` `` \\` @"]
    :split_span => ["@ `", "a {bait}", "b` @"]
    :cell => ["| ` | @ |", "| - | - |", "| `{bait}` | @ ` |"]
    :heading => ["## `{bait}` @"]
  }
}

test "every link outside code is found in its place, and none inside it" (
  sections: List<(List<Nest>, Part, Bait)>,
) {
  var lines = List<Text>()
  for (nests, part, bait) in sections {
    for at, line in part.lines(bait.text) {
      lines.push(nests.map(nest => if at == 0 { nest.first } else { nest.later }).join("") + line)
    }

    lines += ["", "[real][]", ""]  // This ends all of the containers.
  }

  var source = "", expected = List<Text>()
  for at, line in lines {
    var written = ""
    for char in line.chars {
      if char == '@' { expected.push("{at + 1}:{written.size + 1} link") }
      written.add(if char == '@' { "[a](link)" } else { "{char}" })
    }

    source.add("{written}\n")
  }

  if not sections.is_empty() { expected.push("{lines.size + 1}:1 defined") }
  expect links("{source}[real]: defined\n[ref]: bait") == expected
}

table Token | text: Str {
  open      | "["
  close     | "]"
  bang      | "!"
  left      | "("
  right     | ")"
  colon     | ":"
  caret     | "^"
  tick      | "`"
  fence     | "```"
  escape    | "\\"
  less      | "<"
  more      | ">"
  quote     | "\""
  entity    | "&amp;"
  newline   | "\n"
  space     | " "
  tab       | "\t"
  hash      | "# "
  dash      | "-"
  star      | "*"
  under     | "_"
  pipe      | "|"
  word      | "a"
  accent    | "é"
  link      | "](a)"
  tag       | "<a href=a>"
  comment   | "<!--"
  title     | "<h2>"
  title_end | "</h2>"
  block     | "<p>"
  end_start | "</"
  empty_end | "</>"
  text_tag  | "<title>"
  text_end  | "</title>"
  note_end  | "-->"
}

test "in any jumble of syntax, each link is placed at a bracket" (tokens: List<Token>) {
  source = tokens.map(token => token.text).join("")
  lines = source.split('\n').list()
  for link in parse(source).links {
    expect lines[link.position.line - 1].char_list()[link.position.column - 1] is '[' | '!' | '<'
  }
}

test "in any jumble of syntax, only a label holds another extent, and a plain target is found in its own" (
  tokens: List<Token>,
) {
  source = tokens.map(token => token.text).join("").replace("\n", each("\n", "\r\n"))
  var end = 0
  for link in parse(source).links.sorted_by(link => link.extent.start) {
    expect end <= link.extent.start <= link.extent.end
    if link.target is :url(_) { end = link.extent.end }
    if link.target is :url("a") | :undefined_label("a", _) {
      expect source[link.extent.start..link.extent.end] == "a"
    }
  }
}

// Ways to write the heading "A b".
table Title    | text: Str {
  hashes       | "## A b"
  underlined   | "A *b*\n---"
  alone        | "<h2>A b</h2>"
  after_anchor | "<a></a><H2 class=c>_A_ `b`</H2> c"
  in_link      | "[<h3>A <i>b</i></h3>](a)"
  around_link  | "c <h3>[A](a)&#32;b</h3>"
  in_cell      | "| c | <h4>A b</h4> |\n|-|-|"
  on_lines     | "<h1>\nA\n b\n</h1>"
  apart        | "<h1>\n\nA **b**\n\n</h1>"
}

test "each heading is numbered in its turn, however and wherever it's written" (
  sections: List<(List<Nest>, Title)>,
) {
  var source = "", expected = List<Text>()
  for count, (nests, title) in sections {
    for at, line in title.text.lines() {
      source.add(
        nests.map(nest => if at == 0 { nest.first } else { nest.later }).join("") + line + "\n"
      )
    }

    source.add("\nNo `<h2>` heading.\n\n")
    expected.push(if count == 0 { "a-b" } else { "a-b-{count}" })
  }

  expect anchors_of(source) == expected.join(" ")
}

test "an HTML heading that isn't closed has no anchor, and takes no other's" {
  expect anchors_of("<h2>a\n\n# b\n\nc </h2> <h2>d <h3>e</h3> <h4>f") == "b e"
}

// A browser takes the contents of all but the last few for text.
type Element =
  | script
  | style
  | title
  | textarea
  | iframe
  | xmp
  | noembed
  | noframes
  | plaintext
  | noscript
  | template
  | pre

fn Element.holds_text(self) -> Bool { self is not :noscript | :template | :pre }

// Each `@` is an element's name, and each `$` is the next URL or anchor that has to be found.
table Markup  | text: Str {
  link        | "<a href=$>a</a>"
  id          | "<tr id=$>"
  heading     | "<h2>$</h2>"
  mention     | "the <@> tag"
  quoted      | "the \"<@>\" tag"
  self_closed | "<@ src=$ />"
  longer_end  | "<@></@s>"
  pair        | "<@ src=$><a href=bait id=bait></@ >"
  commented   | "<!-- <@><a href=bait id=bait> -->"
  end_in_note | "<!-- </@><a href=bait id=bait> -->"
}

test "in a block of HTML, only a comment or a closed pair hides a link or an anchor" (
  parts: List<(Markup, Element, Bool)>,
) {
  var source = "<div>\n", urls = List<Text>(), names = Set<Text>()
  for at, (markup, element, is_upper) in parts {
    // Nothing closes <plaintext>.
    if markup == :pair and (element == :plaintext or not element.holds_text()) { continue }
    name = if is_upper { element.name.upper_ascii() } else { "{element.name}" }
    source.add("{markup.text.replace("@", name).replace("$", "n{at}")}\n")
    if markup is :link | :self_closed | :pair { urls.push("n{at}") }
    if markup is :id | :heading { names.add("n{at}") }
  }

  expect spellings(source) == urls and parse(source).anchors == names
}

test "a pair may hold its own name, or the start of a comment" {
  pair = each(
    "<script>write('<script src=bait><\\/script>')</script>",
    "<script>write('<p><script src=bait><\\/script>')</script>",
    "<script>write('<script src=bait></scr' + 'ipt>')</script>",
    "<script><!-- <script src=bait></script> --></script>",
    "<script>write('<!-- <a href=bait>')</script>",
    "<textarea><textarea><a href=bait></textarea></textarea>",
  )
  expect spellings("<div>{each("", "<script>")}<a href=1>{pair}<a href=2><!-- a -->") == ["1", "2"]
}

test "a closing tag counts only for its own tag and block, and a picture's title hides nothing" {
  expect spellings("<div><title><a href=1>\n\n<div></title>") == ["1"]
  expect spellings("<div><title><a href=1>\"<title>a</title>\"") == ["1"]
  expect spellings("<script src=1>\n\n<a href=2>") == ["1", "2"]
  expect spellings("<div><svg><title/><script><a href=1></script></svg>") == ["1"]
}

// Blocks of HTML that end in each way, with a comment that starts in them.
table Host  | text: Str {
  table_row | "<table>\n<!--"
  same_line | "<div><title> <!-- a"
  lone_tag  | "<b>\n  <!-- a --> <!--"
  verbatim  | "<pre></pre><!--"
  comment   | "<!-- a --><!--"
  own_block | "<!--"
}

// What may be commented out. `is_nested` says whether it has the markers of its containers.
table Remark | text: Str                   | is_nested: Bool {
  blank      | ""                          | true
  unmarked   | ""                          | false
  outside    | "[a](bait)"                 | false
  row        | "<tr id=bait><a href=bait>" | true
  indented   | "    <a href=bait>"         | true
  link       | "é [a](bait) [a][bait]"     | true
  heading    | "# bait"                    | true
  html_title | "<h2>bait</h2>"             | true
  definition | "[real]: bait"              | true
  item       | "> - [a](bait)"             | true
  fence      | "```"                       | true
  opener     | "<!-- <title>"              | true
}

test "nothing in a closed comment is a link or an anchor, and all that follows it is" (
  sections: List<(List<Nest>, Host, List<Remark>, Bool)>,
) {
  var source = "", urls = List<Text>()
  for at, (nests, host, remarks, is_indented) in sections.first_items(3) {
    later = nests.map(nest => nest.later).join("")
    source.add(nests.map(nest => nest.first).join("") + host.text.replace("\n", "\n{later}") + "\n")
    for remark in remarks {
      // One section's stray fence would be closed by the next one's, and then that's code.
      if remark == :fence and at > 0 { continue }
      source.add("{if remark.is_nested { later[..] } else { ""[..] }}{remark.text}\n")
    }

    source.add(
      "{later}{if is_indented { "    " } else { "" }}--> <a href=a{at}>\n\n[a](b{at}) [real]\n\n"
    )
    urls += ["a{at}", "b{at}"]
  }

  if not sections.is_empty() { urls.push("defined") }
  expect spellings("{source}[real]: defined") == urls and anchors_of(source) == ""
}

test "a block of HTML goes on after its comment, as if that had no blank lines" {
  expect spellings("<table>\n<!--\n\n-->\n    <a href=1>\n<!--\n\n-->\n[a](bait)\n\n[a](2)")
    == ["1", "2"]
  expect spellings("<pre></pre><!--\n\n-->\n[a](1)") == ["1"]
}

test "an arrow in code closes no comment" {
  code = each(
    "```\na --> b\n\n[a](bait)\n```",
    "- ~~~\n  -->\n  ~~~",
    "> ```\n> -->\n> ```",
    "Type `-->`.",
  )
  source = "<div>\n<!--\n</div>\n\n[a](1)\n\n{code}\n\n[a](2)\n\n"
  expect spellings(source) == ["1", "2"]
  expect spellings("{source}-->\n\n[a](3)") == ["3"]
}

test "a comment that's left open ends at a later comment's arrow, or at one in indented code" {
  left_open = "<div>\n<!--\n</div>\n\n[a](unchecked)\n\n"
  expect spellings("{left_open}<!-- a -->\n\n[a](1)") == ["1"]
  expect spellings("{left_open}    a --> b\n    <a href=1>\n\n[a](2)") == ["1", "2"]
}

test "a comment isn't one if it holds an open element's closing tag, and then a blank line" {
  source = "<div><title>\n<!-- </title> <a href=1>\n@[a](2)\n-->"
  expect spellings(source.replace("@", "\n")) == ["1", "2"]
  expect spellings(source.replace("@", "")) == []
}

test "only a comment that's in a block of HTML outlasts a blank line" {
  opening =
    each("<div title='<!--'>", "<div><script>'<!--'</script>", "<div><!-->", "a <!--", "`<!--`")
  expect spellings("{opening}\n\n[a](1)\n\n-->") == ["1"]
}

// What may stand between two `---` lines at the top of a page.
table Opening | text: Str                             | is_yaml: Bool {
  blank       | ""                                    | true
  comment     | "# Title"                             | true
  setting     | "note: see [a](a)"                    | true
  list        | "tags:\n- a\n-\n  b: c"               | true
  long_text   | "summary: |\n  See [a](a).\n\n\tmore" | true
  bracketed   | "tags: [\n  a,\n]\nmore: \{\n}"       | true
  sentence    | "Some words."                         | false
  link        | "[a](a): b"                           | false
  quote       | "> a"                                 | false
  fence       | "```\n```"                            | false
}

test "the top of a page is skipped only if all of it could be YAML" (lines: List<Opening>) {
  source = "---\nsee: [a](top)\n{lines.map(line => "{line.text}\n").join("")}\n---\n"
  expect links(source).has("2:6 top") == lines.any(line => not line.is_yaml)
}

// Keys that YAML allows, and ways to give one its value.
table Key        | text: Str {
  word           | "title"
  words          | "last edited"
  prefixed       | "og:title"
  nested         | "og:image:alt"
  doubled_colon  | "title:"
  address        | "https://example.com/old"
  quoted         | "\"title\""
  quoted_colon   | "\"og:title\""
  single_quoted  | "'og:title'"
  quoted_words   | "\"at 10:30 sharp\""
  quoted_pair    | "'a b:c: d'"
  escaped_quote  | "\"a \\\"b:c\\\"\""
  doubled_quote  | "'it''s 10:30'"
  quoted_leading | "\":a\""
}

table Value | text: Str {
  spaced    | ": see [a](a)"
  tabbed    | ":\tb:c"
  empty     | ":"
  below     | ":\n  og:type: b"
  aligned   | "  : b"
}

// Each would pass for a setting if any colon could end a key.
table Sentence | text: Str {
  address      | "See https://example.com and [a](a)"
  lone_address | "https://example.com"
  leads_in     | "See https://example.com for more: [a](a)"
  starts_with  | "https://example.com has more: [a](a)"
  time         | "At 10:30 we read: [a](a)"
  emoji        | ":warning: Read [a](a)"
  bold         | "**Note:** read this: [a](a)"
  quotation    | "\"At 10:30\" it says: [a](a)"
  link         | "[a](https://example.com): b"
}

test "settings are skipped in any order however their keys are spelled, unless prose is among them" (
  settings: List<(Key, Value)>,
  prose: (Sentence, u8)?,
) {
  var lines = settings.map(((key, value)) => "{key.text}{value.text}\n") + ["see: [a](last)\n"]
  if prose is some((sentence, at)) { lines.insert(Int(at) % lines.size, "{sentence.text}\n") }
  expect links("---\n{lines.join("")}---\n").any(link => link.ends_with(" last"))
    == (prose is not none)
}
