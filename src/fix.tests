import ./samples { fixes_in, site_of }

// Makes every fix in a.md. Returns none if the result wouldn't be read as it's meant.
fn fixed(source: Str) -> Text? {
  fixes = fixes_in(site_of([("a.md", source), ("guide/setup.md", "")]))
    .map(fix => fix.and_echo() else fix)
  expect not fixes.is_empty()
  text = try rewrite(source, fixes)
  if reads_as_meant(page.parse(source), fixes, page.parse(text)) { text } else { none }
}

test "only the URL is replaced, and not the same one in code" {
  source = each(
    "[see setup.md]( @ \"setup.md\" ) `[a](setup.md)`",
    "\u{feff}é\r\n\r![a](<@> 'b')\r\n\r\n    [a](setup.md)\n",
    "> <a title=setup.md\r\n> href=' @ '> <img src=@>",
    "[![a](@)](@) [a][b] [b]\n\n[b]:\n  <@> (c)\n[b]: setup.md",
  )
  expect fixed(source.replace("@", "setup.md")) == source.replace("@", "guide/setup.md")
}

test "a text that's the URL is replaced with it, and the links after it are still found" {
  source = each(
    "[@]( @ \"setup.md\" ) `[setup.md](setup.md)` [a](a.md)",
    "\u{feff}é\r\n[`@`](<@>)[@](\r\n@) ![setup.md](@)",
  )
  expect fixed(source.replace("@", "setup.md")) == source.replace("@", "guide/setup.md")
}

test "only the label is replaced" {
  source = "[handbok][@] ![a][ @ ] [@][] `[a][handbok]`\n\n[handbook]: a.md"
  expect fixed(source.replace("@", "handbok")) == source.replace("@", "handbook")
}

test "a label is replaced whole, even if it's wrapped" {
  expect fixed("> [a][hand\r\n> bok]\r\n\r\n[handbook]: a.md")
    == "> [a][handbook]\r\n\r\n[handbook]: a.md"
}

test "a label's pipe is escaped in a table" {
  expect fixed("[a][inout]\n\n|[a][inout]|\n|-|\n\n[in|out]: a.md")
    == "[a][in|out]\n\n|[a][in\\|out]|\n|-|\n\n[in|out]: a.md"
}

test "a fix isn't read as it's meant if it undoes another link, or a heading" {
  line = each(
    "[see [it][handbok]](a.md)",
    "[see [it][handbok]][handbook] [handbook]",
    "![see [it](a.md)][handbok]",
    "![<h2>A</h2>][handbok]",
    "[a][handbook <img src=setup.md>]",
    "``` [a](setup.md?`)\n[b](a.md)",
  )
  expect fixed("[handbook]: a.md\n[handbook img src setup md]: a.md\n\n{line}") is none
}
