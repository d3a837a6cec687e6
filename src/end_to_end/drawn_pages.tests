// Fixes drawn pages, and compares them byte for byte with what the listed changes call for.
import server/scenarios { read_file, run_command, write_file }
import ./machine { with_files }

// The drawn pages are d/a.md, and b.md in d or in d/sub. Each URL names something in the first, or
// in d/guide/setup.md. `sure` is what --fix has to write for it in a page that's directly in d.
table Url   | text: Str                 | sure: Str? {
  working   | "/guide/setup.md#teams"   | none
  old_title | "/a.md#see-ithandbok"     | none
  new_title | "/a.md#see-it"            | none
  url_title | "/a.md#at-setupmdabteams" | none
  moved     | "setup.md?a&b#teams"      | "guide/setup.md?a&b#teams"
  respelled | "Guide/setup.md#TEAMS"    | "guide/setup.md#teams"
  top_moved | "/setup.md#teams"         | none
  top_there | "/guide/setup.md#TEAMS"   | "/guide/setup.md#teams"
  reworded  | "/guide/setup.md#team"    | none
  renamed   | "/guide/setups.md"        | none
  gone      | "/zebra.md"               | none
}

// Each `@` is the URL or the label, `$` is a name of its own, and the link is on the last line. A
// `%` is a text that's the URL.
table Form  | text: Str                       | is_label: Bool {
  inline    | "é `[a](/setup.md)` [a](@ 'b')" | false
  bracketed | "> - a\n>   ![a](<@>)"          | false
  tag       | "<p>\n<a title=a href=\" @ \">" | false
  defined   | "[a][$] [$]\n\n[$]: @ (b)"      | false
  cell      | "|a|\n|-|\n|[a](@)|"            | false
  echo      | "é [%](@)"                      | false
  code_echo | "|a|\n|-|\n|[`%`](<@>)|"        | false
  url_title | "## At [%](@)"                  | false
  label     | "[a][@]"                        | true
  collapsed | "[@][]"                         | true
  nested    | "[see [it][@]](/a.md)"          | true
  heading   | "## See [it][@]"                | true
}

table Ending | text: Str {
  lf         | "\n"
  cr_lf      | "\r\n"
  cr         | "\r"
}

type Part { form: Form, url: Url }

fn Part.written(self) -> Str {
  if @form.is_label { "handbok" } else { @url.text }
}

// Returns what --fix has to write for the part, if it's in the page at `path`.
fn Part.sure(self, path: Str) -> Text? {
  if @form.is_label { return none }
  url = try @url.sure
  if path.starts_with("d/sub/") and not url.starts_with("/") { "../{url}" } else { url }
}

type DrawnPage { parts: List<Part>, ending: Ending, has_mark: Bool }

// Returns the line of each part's link.
fn DrawnPage.link_lines(self) -> List<Int> {
  var found = List<Int>(), line = -1
  for part in @parts {
    line += 1 + part.form.text.lines().size
    found.push(line)
  }

  found
}

// What's written in place of a URL or a label, and whether the link's text gets it too.
type Change { written: Text, with_text: Bool = false }

// `changes` has those of some parts, by their lines.
fn DrawnPage.source(self, changes: Map<Int, Change>) -> Text {
  var text = if @has_mark { "\u{feff}" } else { "" }
  for at, line in @link_lines() {
    part = @parts[at]
    change = changes.get(line) else Change { written: part.written() }
    shown = if change.with_text { change.written[..] } else { part.written() }
    text.add(
      part.form.text.replace("$", "r{at}").replace("%", shown).replace("@", change.written) + "\n\n"
    )
  }

  (text + "## See it\n[handbook]: /a.md").replace("\n", @ending.text)
}

// Returns the lines of a page that some output names, each with any new URL or label that it gives.
fn said_of(path: Str, output: [Str]) -> Map<Int, Change> {
  Map.of_pairs(output.filter_map(line => {
    (number, rest) = (try line.strip_prefix("{path}:")).cut(':')
    change = (try rest).cut_text(" -> ").1 else ""
    (target, remark) = change.cut(' ')
    written = target.trim_prefix("[").trim_suffix("]")
    (try number.to_int(), Change { written, with_text: remark is some("(and its text)") })
  }))
}

table Reply | line: Str {
  first     | "1\n"
  skip      | "\n"
  other     | "9\n"
  quit      | "q\n"
}

test "just what's listed is changed, it works, and no other link is broken" (
  first: DrawnPage,
  second: DrawnPage,
  replies: List<Reply>?,
) with scenarios {
  pages = [("d/a.md", first), (each("d/b.md", "d/sub/b.md"), second)]
  links_to_url_title =
    (first.parts + second.parts).any(part => part.written() == Url.url_title.text)
  with_files([("d/guide/setup.md", "# Teams")], () => {
    for (path, page) in pages { write_file(path, page.source(Map())) }
    before = run_command("d").stdout
    input = (replies else []).map(reply => reply.line).join("")
    result = run_command(if replies is none { "--fix d" } else { "--ask d" }, input: input)
    after = run_command("d")
    expect result.stdout.ends_with(after.stdout) and result.exit_code == after.exit_code
    expect result.stderr.ends_with(after.stderr)

    listed = result.stdout.trim_suffix(after.stdout).lines()
    for (path, page) in pages {
      changes = said_of(path, listed)
      expect read_file(path) == page.source(changes)
      expect Set.of(said_of(path, after.stdout.lines()).keys())
        == Set.of(said_of(path, before.lines()).keys().filter(line => not changes.has(line)))
      for at, line in page.link_lines() {
        part = page.parts[at]
        sure = part.sure(path)
        if sure is some(url) { expect changes.get(line)?.written == url }
        if sure is none and not input.contains("1") { expect not changes.has(line) }
        if part.form == :nested { expect not changes.has(line) }

        // A text follows its URL, except in a heading that a link or an answer may lead to.
        may_stay = part.form == :url_title
          and (input.contains("1") or (part.url == :moved and links_to_url_title))
        if changes.get(line) is some(change) and not may_stay {
          expect change.with_text == part.form.text.has('%')
        }

        // This link leads to the last heading of d/a.md, which mustn't lose its anchor.
        if not part.form.is_label and part.url == :new_title {
          expect not (read_file("d/a.md") else "").contains("## See [it][handbook]")
        }
      }
    }

    if replies is none { expect run_command("--fix d").stdout == after.stdout }
  })
}
