import ./marks { Form, Mark, spell }
import ./samples { fix_surely, fixes_in, handbook_of, place, site_of }

// Tries the first suggestion for each broken link, and says what became of those in a.md.
fn outcomes(handbook: Handbook) -> Text {
  fixes = fixes_in(handbook.site)
  own = fixes.filter(each => each.failure.holder == place("a.md"))
  revision = Reviser(handbook, fixes).revise(place("a.md"), own)
  expect revision.text == fix.rewrite(handbook.sources[place("a.md")].text, revision.made)
  expect revision.made.size + revision.refused.count(((each, _)) => not each.with_echo) == own.size
  own.map(each => outcome(revision, each)).join(" ")
}

fn outcome(revision: Revision, tried: Fix) -> Text {
  refusal = revision.refused.first_where(((each, _)) => each.failure == tried.failure)?.1.name
  made =
    revision.made.first_where(each => each.failure == tried.failure) else return refusal else "lost"
  if refusal is some(name) { return "url_only:{name}" }
  if made.with_echo { "with_text" } else { "made" }
}

// a.md also defines the label "handbook".
fn outcomes_in(source: Str, other: Str = "") -> Text {
  text = "{source}\n\n[handbook]: b.md"
  outcomes(handbook_of([("a.md", text[..]), ("b.md", other)]))
}

test "a heading's label is fixed only if no link needs its anchor" {
  heading = "## See [it][handbok]"
  expect outcomes_in(heading, each("", "[x](a.md)", "[x](a.md#top)")) == "made"
  expect outcomes_in(heading, "[x](a.md#{each("", "user-content-")}see-ithandbok)") == "breaks_link"
  expect outcomes_in("{heading}\n[x](#see-ithandbok)") == "breaks_link"
}

test "an anchor isn't handed to another heading" {
  link = "[x](a.md#see-it)"
  expect outcomes_in("## See [it][handbok]\n{each("## See it", "<a id=see-it>")}", link)
    == "breaks_link"
  expect outcomes_in("## See it\n## See [it][handbok]", link) == "made"
  expect outcomes_in("# A\n## [Top][handbok]", "[x](a.md#top)") == "breaks_link"
}

test "an anchor is kept for a link that's about to be fixed" {
  expect outcomes_in("## See [it][handbok]", "[x](a.md#See-ithandbok)") == "breaks_link"
  expect outcomes_in("## See [it][intr]\n[intro]: #see-itintr") == "breaks_link"
}

test "a folder's link keeps an anchor of its front page" {
  var handbook = handbook_of([
    ("a.md", "# [A][handbok]\n[handbook]: b.md"),
    ("b.md", "[x](c#ahandbok)"),
    ("c/README.md", "# [A][handbok]\n[handbook]: ../b.md"),
  ])
  expect outcomes(handbook) == "made"
  handbook.sources[place("c/README.md")].file = handbook.sources[place("a.md")].file
  expect outcomes(handbook) == "breaks_link"
}

test "lines aren't joined under a link to a source line" {
  expect outcomes_in("[a][hand\nbok] [b][handbok]") == "made made"
  expect outcomes_in("[a][hand\nbok] [b][handbok]", "[x](a.md?plain=1#L3)") == "breaks_link made"
}

test "only the harmful fixes are left out" {
  expect outcomes_in(
    "[a](B.md) [[b][handbok]](B.md) [c][handbok]\n# [D][handbok]",
    "[x](a.md#dhandbok)",
  ) == "made made misread made breaks_link"
}

test "a text in a heading stays if a link needs its anchor, and the URL is still fixed" {
  heading = each("## [old/b.md](old/b.md)", "x <h2>[`old/b.md`](old/b.md)</h2>")
  expect outcomes_in(heading) == "with_text"
  expect outcomes_in(heading, "[x](a.md#{each("oldbmd", "user-content-oldbmd", "OldBmd")})")
    == "url_only:breaks_link"
}

test "a text in a heading changes if the anchors that are needed stay with their headings" {
  url = each("B.md", "_b_.md", "&#66;.md")
  expect outcomes_in("## [{url}]({url})", "[x](a.md#bmd)") == "with_text"
  expect outcomes_in("## b.md\n## [old/b.md](old/b.md)", "[x](a.md#bmd)") == "with_text"
  expect outcomes_in("## [old/b.md](old/b.md)\n## b.md", "[x](a.md#bmd)") == "url_only:breaks_link"
  expect outcomes_in("## [old/b.md](old/b.md)\n".repeat(2), "[x](a.md#oldbmd)")
    == "url_only:breaks_link with_text"
}

test "a text stays if the new one would be read as a label" {
  expect outcomes_in("[a][c/b.md](c/b.md) [B.md](B.md)\n\n[b.md]: a.md")
    == "url_only:misread with_text"
}

test "a link that works in a symbolic link to the page still leads where it did" {
  source = "[a](setup.md) [b](B.md)"
  var handbook =
    handbook_of([("a.md", source), ("b.md", ""), ("c/a.md", source), ("c/setup.md", "")])
  handbook.sources[place("c/a.md")].file = handbook.sources[place("a.md")].file
  expect outcomes(handbook) == "made made"
  handbook.sources[place("c/a.md")].is_link = true
  expect outcomes(handbook) == "breaks_link made"
}

test "a fix is dropped if its target has gone, or its link works after all" {
  link = ("a.md", "[x](setup.md#install)")
  fixes = fixes_in(handbook_of([link, ("b/setup.md", "# Install")]).site)
  now = handbook_of(
    each(
      [link, ("b/setup.md", "")].list(),
      [link, ("b/setup.md", "# Install"), ("setup.md", "# Install")].list(),
    )
  )
  expect Reviser(now, fixes).revise(place("a.md"), fixes).refused == [(fixes[0], :out_of_date)]
}

fn fixed_page(source: Str) -> Text { fix_surely([("a.md", source)])[0].1 }

test "in any jumble of marks, fixing breaks nothing, and doing it again changes nothing" (
  row: List<(List<Mark>, Form, List<Mark>)>,
  in_table: Bool,
) {
  links = row.map(
    ((before, form, inside)) => spell(before) + form.link.replace("@", "?{spell(inside)}#Intro")
  )
  source = "{links.join("")}{if in_table { "\n|-|" } else { "" }}\n\n[a](#intro)\n# Intro"
  fixed = fixed_page(source)
  expect fixed_page(fixed) == fixed
  expect page.parse(fixed).links.size == page.parse(source).links.size
  failures = [source, fixed].map(text => check.failures(site_of([("a.md", text[..])])).size)
  expect failures[1] == failures[0] - (source.count("#Intro") - fixed.count("#Intro"))
}

test "in any jumble of marks, a text that's fixed with its URL breaks nothing" (
  row: List<(List<Mark>, Bool, List<Mark>)>,
  in_table: Bool,
) {
  links = row.map(((before, is_code, inside)) => {
    url = "?{spell(inside)}#Intro"
    "{spell(before)}[{if is_code { "`{url}`" } else { url }}]({url})"
  })

  source = "{links.join("")}{if in_table { "\n|-|" } else { "" }}\n\n[a](#intro)\n# Intro"
  fixed = fixed_page(source)
  expect fixed_page(fixed) == fixed
  (was, now) = (page.parse(source).links, page.parse(fixed).links)
  expect now.size == was.size
  for at, link in now {
    expect link.target == was[at].target
      or (link.target is :url(url) and url.ends_with("#intro"))
      or (link.target is :undefined_label(label, _)
        and was[at].target is :undefined_label(other, _)
        and label == other)
  }
}
