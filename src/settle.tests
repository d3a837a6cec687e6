import ./samples { fix_surely }

// Returns x/a.md once it's fixed, and expects a second run to change nothing.
fn settled(source: Str, links: Str, namesake: Str? = none) -> Text {
  var files: List<(Text, Text)> = [("x/a.md", source), ("new/b.md", links)]
  if namesake is some(text) { files.push(("y/a.md", text)) }
  fixed = fix_surely(files)
  expect fix_surely(fixed) == fixed
  fixed[0].1
}

const broken = "# [../old/b.md](../old/b.md)\n"
const url_only = "# [../old/b.md](../new/b.md)\n"
const with_text = "# [../new/b.md](../new/b.md)\n"

test "a text stays if its heading's new anchor would be sure for a broken link" {
  link = each("/x/a.md#NewBmd", "../a.md#newbmd", "../a.md#user-content-newbmd")
  expect settled(broken, "[x]({link})") == url_only
}

test "a text stays if its heading's old anchor is all that keeps a tie" {
  expect settled(broken + "# Old b md", "[x](/x/a.md#Old-B-md)") == url_only + "# Old b md"
}

test "a text changes if the broken link then works, or is still a guess" {
  link = each(
    "/x/a.md#newbmd",
    "/x/a.md#new-b-md",
    "/x/a.md#old-b-md",
    "/y/a.md#NewBmd",
    "../a.md#newbmd",
  )
  expect settled(broken, "[x]({link})", namesake: "") == with_text
  expect settled(broken, "[x](../a.md#oldbmd)", namesake: "# oldbmd") == with_text
}

test "only the text that's to blame stays" {
  other = "# See [@](@)"
  expect settled(broken + other.replace("@", "../old/b.md"), "[x](/x/a.md#NewBmd)")
    == url_only + other.replace("@", "../new/b.md")
}

table Heading | text: Str {
  echoed      | "# [../old/b.md](../old/b.md)"
  other_echo  | "# [../b.md](../b.md)"
  old_path    | "# old/b.md"
  new_path    | "# new/b.md"
  old_words   | "# Old b md"
}

table Aim | text: Str {
  first   | "/x/a.md"
  second  | "/y/a.md"
  moved   | "../a.md"
}

table Anchor   | text: Str {
  old_path     | "oldbmd"
  old_capitals | "OldBmd"
  old_words    | "Old-B-md"
  old_repeat   | "oldbmd-1"
  new_path     | "newbmd"
  new_capitals | "NewBmd"
  new_repeat   | "newbmd_1"
}

fn spell(headings: [Heading]) -> Text { headings.map(heading => heading.text).join("\n") }

test "a second run changes nothing, whatever the headings and the links to them" (
  first: List<Heading>,
  second: List<Heading>?,
  links: List<(Aim, Anchor)>,
) {
  linking = links.map(((aim, anchor)) => "[x]({aim.text}#{anchor.text})").join("\n")
  expect not settled(spell(first), linking, second.map(headings => spell(headings)))
    .contains("(../old/b.md)")
}
