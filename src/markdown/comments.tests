import ../page_views { Nest, anchors_of, spellings }

// Blocks of HTML that end in each way, with a comment that starts in them.
table Host  | text: Str {
  table_row | "<table>\n<!--"
  same_line | "<div><title> <!-- a"
  lone_tag  | "<b>\n  <!-- a --> <!--"
  verbatim  | "<pre></pre><!--"
  comment   | "<!-- a --><!--"
  own_block | "<!--"
}

// What may be commented out. `is_nested` says whether it has the markers of its containers.
table Remark | text: Str                   | is_nested: Bool {
  blank      | ""                          | true
  unmarked   | ""                          | false
  outside    | "[a](bait)"                 | false
  row        | "<tr id=bait><a href=bait>" | true
  indented   | "    <a href=bait>"         | true
  link       | "é [a](bait) [a][bait]"     | true
  heading    | "# bait"                    | true
  html_title | "<h2>bait</h2>"             | true
  definition | "[real]: bait"              | true
  item       | "> - [a](bait)"             | true
  fence      | "```"                       | true
  opener     | "<!-- <title>"              | true
}

test "nothing in a closed comment is a link or an anchor, and all that follows it is" (
  sections: List<(List<Nest>, Host, List<Remark>, Bool)>,
) {
  var source = "", urls = List<Text>()
  for at, (nests, host, remarks, is_indented) in sections.first_items(3) {
    later = nests.map(nest => nest.later).join("")
    source.add(nests.map(nest => nest.first).join("") + host.text.replace("\n", "\n{later}") + "\n")
    for remark in remarks {
      // One section's stray fence would be closed by the next one's, and then that's code.
      if remark == :fence and at > 0 { continue }
      source.add("{if remark.is_nested { later[..] } else { ""[..] }}{remark.text}\n")
    }

    source.add(
      "{later}{if is_indented { "    " } else { "" }}--> <a href=a{at}>\n\n[a](b{at}) [real]\n\n"
    )
    urls += ["a{at}", "b{at}"]
  }

  if not sections.is_empty() { urls.push("defined") }
  expect spellings("{source}[real]: defined") == urls and anchors_of(source) == ""
}

test "a block of HTML goes on after its comment, as if that had no blank lines" {
  expect spellings("<table>\n<!--\n\n-->\n    <a href=1>\n<!--\n\n-->\n[a](bait)\n\n[a](2)")
    == ["1", "2"]
  expect spellings("<pre></pre><!--\n\n-->\n[a](1)") == ["1"]
}

test "an arrow in code closes no comment" {
  code = each(
    "```\na --> b\n\n[a](bait)\n```",
    "- ~~~\n  -->\n  ~~~",
    "> ```\n> -->\n> ```",
    "Type `-->`.",
  )
  source = "<div>\n<!--\n</div>\n\n[a](1)\n\n{code}\n\n[a](2)\n\n"
  expect spellings(source) == ["1", "2"]
  expect spellings("{source}-->\n\n[a](3)") == ["3"]
}

test "a comment that's left open ends at a later comment's arrow, or at one in indented code" {
  left_open = "<div>\n<!--\n</div>\n\n[a](unchecked)\n\n"
  expect spellings("{left_open}<!-- a -->\n\n[a](1)") == ["1"]
  expect spellings("{left_open}    a --> b\n    <a href=1>\n\n[a](2)") == ["1", "2"]
}

test "a comment isn't one if it holds an open element's closing tag, and then a blank line" {
  source = "<div><title>\n<!-- </title> <a href=1>\n@[a](2)\n-->"
  expect spellings(source.replace("@", "\n")) == ["1", "2"]
  expect spellings(source.replace("@", "")) == []
}

test "only a comment that's in a block of HTML outlasts a blank line" {
  opening =
    each("<div title='<!--'>", "<div><script>'<!--'</script>", "<div><!-->", "a <!--", "`<!--`")
  expect spellings("{opening}\n\n[a](1)\n\n-->") == ["1"]
}
