import ./page
import ./revise { Reviser }
import ./samples { fixes_in, handbook_of, place, site_of }
import ./suggest { Suggester }
import ./sure

// What may open or close something in Markdown or in HTML.
table Mark    | text: Str {
  nothing     | ""
  space       | " "
  tick        | "`"
  ticks       | "``"
  backslash   | "\\"
  pipe        | "|"
  ampersand   | "&"
  less        | "<"
  more        | ">"
  quote       | "\""
  left        | "("
  right       | ")"
  tag         | "<b c='"
  tag_end     | "'>"
  comment     | "<!--"
  comment_end | "-->"
  declaration | "<!b"
  address     | "<ab:"
  destination | "[b](c"
  title       | "[b](c \""
  title_end   | "\")"
}

// Each `@` is what's broken, and is pasted over.
table Form  | link: Str        | is_label: Bool {
  full      | "[a]@"           | true
  collapsed | "@[]"            | true
  inline    | "[a](@)"         | false
  html      | "<a href=\"@\">" | false
}

fn leads_to_intro(source: Str) -> Bool {
  page.parse(source).links.any(link => link.target is :url(url) and url.ends_with("#1-intro"))
}

// The marks are written before a broken link, in what it should be changed to, and after it.
fn check_pasting(form: Form, in_table: Bool, before: Str, inside: Str, after: Str) {
  line = "x {before}{form.link}{after}{if in_table { "\n|-|" } else { "" }}"
  source = "{line}\n\n# 1 Intro\n\n[reads {inside} ]: #1-intro"
  broken = if form.is_label { "[read]" } else { "?{inside}#intro" }
  site = site_of([("a.md", source.replace("@", broken)[..])])
  var suggester = Suggester(site)
  for failure in check.failures(site) {
    if failure.problem is :missing_file { continue }  // The marks made a link of their own.
    pasted = suggester.replacements(failure)
      .map(replacement => source.replace("@", choice_text(replacement)))
    expect pasted.filter(mended => not leads_to_intro(mended)) == []
  }
}

test "a suggestion makes a working link where it's pasted, between any two marks" {
  (form, in_table) = (each(Form.all), each(false, true))
  for before in Mark.all {
    for inside in Mark.all {
      for after in Mark.all {
        check_pasting(form, in_table, before.text, inside.text, after.text)
      }
    }
  }
}

fn spell(marks: [Mark]) -> Text { marks.first_items(3).map(mark => mark.text).join("") }

test "a suggestion makes a working link where it's pasted, in any jumble of marks" (
  form: Form,
  in_table: Bool,
  before: List<Mark>,
  inside: List<Mark>,
  after: List<Mark>,
) {
  check_pasting(form, in_table, spell(before), spell(inside), spell(after))
}

fn fix_surely(source: Str) -> Text {
  handbook = handbook_of([("a.md", source)])
  fixes = fixes_in(handbook.site)
    .filter(fix => sure.Judge(handbook.site).is_sure(fix.failure, [fix.replacement]))
  Reviser(handbook, fixes).revise(place("a.md"), fixes).text
}

test "in any jumble of marks, fixing breaks nothing, and doing it again changes nothing" (
  row: List<(List<Mark>, Form, List<Mark>)>,
  in_table: Bool,
) {
  links = row.map(
    ((before, form, inside)) => spell(before) + form.link.replace("@", "?{spell(inside)}#Intro")
  )
  source = "{links.join("")}{if in_table { "\n|-|" } else { "" }}\n\n[a](#intro)\n# Intro"
  fixed = fix_surely(source)
  expect fix_surely(fixed) == fixed
  expect page.parse(fixed).links.size == page.parse(source).links.size
  failures = [source, fixed].map(text => check.failures(site_of([("a.md", text[..])])).size)
  expect failures[1] == failures[0] - (source.count("#Intro") - fixed.count("#Intro"))
}

test "in any jumble of marks, a text that's fixed with its URL breaks nothing" (
  row: List<(List<Mark>, Bool, List<Mark>)>,
  in_table: Bool,
) {
  links = row.map(((before, is_code, inside)) => {
    url = "?{spell(inside)}#Intro"
    "{spell(before)}[{if is_code { "`{url}`" } else { url }}]({url})"
  })

  source = "{links.join("")}{if in_table { "\n|-|" } else { "" }}\n\n[a](#intro)\n# Intro"
  fixed = fix_surely(source)
  expect fix_surely(fixed) == fixed
  (was, now) = (page.parse(source).links, page.parse(fixed).links)
  expect now.size == was.size
  for at, link in now {
    expect link.target == was[at].target
      or (link.target is :url(url) and url.ends_with("#intro"))
      or (link.target is :undefined_label(label, _)
        and was[at].target is :undefined_label(other, _)
        and label == other)
  }
}

// What a fragment may hold, in any form of link.
table Piece    | text: Str {
  setting      | "page=12"
  comma        | ","
  slash        | "/"
  hash         | "#"
  query        | "?"
  top          | "top"
  letter       | "é"
  parentheses  | "(0)"
  ampersand    | "&"
  percent      | "%"
  needless     | "%61"
  small_letter | "%3d"
  not_utf8     | "%FF"
  reference    | "&amp;"
  quotes       | "&quot;&#39;"
  backslash    | `\_`
  escaped_end  | `\)`
  escaped_pipe | `\|`
}

// Each `@` is the URL. Its fragment ends in `more`, which other forms couldn't hold.
table Holder | text: Str                      | more: Str {
  inline     | "[a](@ 'b')"                   | ""
  echoed     | "[@](@)"                       | ""
  bracketed  | "![a](<@>)"                    | " a) "
  cell       | "|[a](@)|\n|-|"                | ""
  defined    | "[a]\r\n\r\n[a]: @"            | ""
  tag        | "See <video src=\"@\">"        | " '( a"
  bare_tag   | "> <div>\n> <img src=@ alt=a>" | "("
}

test "a fragment on a file that isn't a page is suggested and fixed just as I wrote it" (
  holder: Holder,
  pieces: List<Piece>,
) {
  fragment = "#{pieces.map(piece => piece.text).join("")}{holder.more}"
  source = holder.text.replace("@", each("a.pdf", "&#97;.pdf", `old\_a/A.PDF`) + fragment)
  handbook = handbook_of([("b.md", source[..]), ("files/a.pdf", "")])
  [fix] = fixes_in(handbook.site) else panic("there isn't one fix")
  expect choice_text(fix.replacement) == "files/a.pdf{fragment}"
  expect sure.Judge(handbook.site).is_sure(fix.failure, [fix.replacement])
  expect Reviser(handbook, [fix]).revise(place("b.md"), [fix]).text
    == holder.text.replace("@", "files/a.pdf{fragment}")
}
