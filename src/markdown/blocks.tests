// Returns each block's kind and text, as in "heading(Title) prose(words)".
fn outline(page: Str) -> Text {
  document = parse(page)
  document.blocks
    .map(block => "{block.kind.name}({document.text[block.start..block.end].utf8_lossy()})")
    .join(" ")
}

test "blank lines and rules separate paragraphs" {
  expect outline("") == ""
  expect outline("a\nb\n\nc\n* * *\nd") == "prose(a\nb) prose(c) prose(d)"
}

test "a heading has one to six signs and a gap" {
  expect outline("# a\n###### b ##  \n#\n## c#") == "heading(a) heading(b) heading() heading(c#)"
  expect outline("#a\n####### b") == "prose(#a\n####### b)"
}

test "an underline makes a heading of the paragraph directly above it" {
  expect outline("a\nb\n===\nc\n-") == "heading(a\nb) heading(c)"
  expect outline("> a\n---") == "prose(a)"
  expect outline("> a\n===") == "prose(a\n===)"
}

test "a fence is closed only by one of its own sign that's at least as long" {
  expect outline("````\n```\n~~~~\n# a\n```` x\n    ````\n`````\nb") == "prose(b)"
  expect outline("a\n~~~ `x`\nb") == "prose(a)"
  expect outline("``` `x`\nb") == "prose(``` `x`\nb)"
}

test "a fence ends with its container" {
  expect outline("> ```\n> a\nb") == "prose(b)"
  expect outline("- ```\n  a\n\n  b\nc") == "prose(c)"
}

test "indented code can't interrupt a paragraph" {
  expect outline("    a\n\n\tb\nc\n    d") == "prose(c\n    d)"
  expect outline("# a\n    b") == "heading(a)"
}

test "indentation is counted from the content of a list item" {
  expect outline("- a\n\n    b\n\n      c") == "prose(a) prose(b)"
  expect outline("10. a\n    - b\n\n      c\n\n          d") == "prose(a) prose(b) prose(c)"
  expect outline("-     a\n\n  b") == "prose(b)"
  expect outline("-\n\n    a") == ""
}

test "a container can claim part of a tab" {
  expect outline("- a\n\n\tb\n\n\t\tc") == "prose(a) prose(b)"
  expect outline(">\t\ta\n\n>\tb") == "prose(b)"
}

test "only a first item with content interrupts a paragraph" {
  expect outline("a\n1984. b\n*\n1. c\n2. d") == "prose(a\n1984. b\n*) prose(c) prose(d)"
}

test "a quoted paragraph keeps its offsets" {
  expect outline("> > a\n> > b\nc") == "prose(a\n    b\nc)"
}

fn definitions(page: Str) -> Text {
  parse(page).definitions.map((key, definition) => "{key}={definition.url}").join(" ")
}

test "definitions come at the start of a paragraph, and the first for a label wins" {
  page = "[a]: 1\n[B]: 2\ntext\n[c]: 3\n\n> [A]: 4\n> [d]:\n> 5"
  expect definitions(page) == "a=1 b=2 d=5"
  expect outline(page) == "prose(text\n[c]: 3)"
}

test "a code block defines nothing" { expect definitions("```\n[a]: 1\n```\n\n    [b]: 2") == "" }

test "a definition is no part of a heading" {
  expect outline("[a]: 1\nb\n===") == "heading(b)"
  expect outline("[a]: 1\n===") == "prose(===)"
}

test "a block of HTML ends at a blank line" {
  expect outline("a\n<DIV>\n# b\n\n# c") == "prose(a) html(<DIV>\n# b\n) heading(c)"
  expect outline("> <div>\n> a\nb") == "html(<div>\n\t\ta) prose(b)"
}

test "a comment or a pre element goes on past blank lines" {
  expect outline("<!--\n\n# a\n--> b\nc") == "html(<!--\n\n# a\n--> b) prose(c)"
  expect outline("<pre>\n\na</PRE>\nb") == "html(<pre>\n\na</PRE>) prose(b)"
}

test "any other tag starts a block only if it stands alone, outside a paragraph" {
  expect outline("<img src=a>\nb") == "html(<img src=a>\nb)"
  expect outline("<img src=a> b") == "prose(<img src=a> b)"
  expect outline("a\n<img src=b>") == "prose(a\n<img src=b>)"
}

test "each cell of a table is a block" {
  expect outline("a\n|b|c|\n|-|-|\n|d|e|f|\ng\n\nh|i")
    == "prose(a) prose(b) prose(c) prose(d) prose(e) prose(g) prose(h|i)"
  expect outline("> a|b\n> -|-\nc|d") == "prose(a) prose(b) prose(c|d)"
  expect outline("a|b|c\n-|-") == "prose(a|b|c\n-|-)"
}

test "a footnote holds blocks, and defines no link" {
  page = "[^1]: a\n[^2]: b\n\n    c\n\n        d"
  expect outline(page) == "prose(a) prose(b) prose(c)"
  expect definitions(page) == ""
}

test "front matter isn't a heading" { expect outline("---\ntitle: a\n---\n# b") == "heading(b)" }
