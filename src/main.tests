// These tests run the real main on a simulated machine.
import server/scenarios { CommandResult, run_command, start_command, write_file }

fn with_files(files: [(Str, [u8])], scene: fn()) {
  scenarios.run(main, autostart: false, files: files, scene)
}

const home = """
  ---
  title: Home
  ---
  # Welcome

  Start with [the *setup*](guide/setup.md#install-1), or read the [FAQ][] and [the licence](../LICENSE).
  ![Logo](<img/our logo.png> "Us") <a href="#welcome">Up</a> [Elsewhere](https://example.com/gone.md)

  | Syntax | Meaning |
  | --- | --- |
  | `[a](gone.md)` | a link[^1] |

  > - ```md
  >   [a](gone.md)
  >   ```

  [faq]: guide/setup.md#qa
  [^1]: See [the guide](guide/).
  """

const setup = "Install\n===\n## Install\n## Q&amp;A\n[Home](/README.md#welcome)\n"

fn with_handbook(scene: fn()) {
  with_files(
    [
      ("docs/README.md", home),
      ("docs/guide/setup.md", setup),
      ("docs/img/our logo.png", ""),
      ("LICENSE", ""),
    ],
    scene,
  )
}

test "a sound handbook passes" with scenarios {
  with_handbook(() => {
    expect run_command("docs")
      == CommandResult { stderr: "linkcheck: checked 2 pages, found 0 broken links\n" }
  })
}

test "each failure is printed by file, line and column" with scenarios {
  with_handbook(() => {
    write_file("docs/z.md", "[a](zebra.md)")
    write_file("docs/guide/a.md", "é [a](setup.md#zebra)\n\n[b][c] [d]\n\n[d]: ../../zebra")
    expected = """
      docs/guide/a.md:1:3: no such anchor: setup.md#zebra
      docs/guide/a.md:3:1: undefined reference: [c]
      docs/guide/a.md:5:1: no such file: ../../zebra
      docs/z.md:1:1: no such file: zebra.md

      """
    expect run_command(each("docs", "docs/")) == CommandResult {
      exit_code: 1,
      stdout: expected,
      stderr: "linkcheck: checked 4 pages, found 4 broken links\n",
    }
  })
}

test "a column counts characters, whatever ends the lines and whatever is left unfinished"
    with scenarios {
  expect_report(
    [
      (
        "docs/a.md",
        "\u{feff}é日\t[a](zebra.md)\r\n> - [b](zebra.md)\r\r<ab:[c](?<#intro)>\n\n[d](my file.md) [e](#intro)\n\n# 1 Intro\n",
      ),
    ],
    [
      "docs/a.md:1:4: no such file: zebra.md",
      "docs/a.md:2:5: no such file: zebra.md",
      "docs/a.md:4:5: no such anchor: ?<#intro",
      "docs/a.md:6:17: no such anchor: #intro (likely: #1-intro)",
    ],
  )
}

test "a page can't send control characters to the terminal" with scenarios {
  with_files([("a.md", "[a](x&#27;&#10;y)")], () => {
    expect run_command(".").stdout == "a.md:1:1: no such file: x\u{fffd}\u{fffd}y\n"
  })
}

test "a page that can't be read fails the run, and the others are still checked" with scenarios {
  with_files([("d/a.md", "[b](b.md#c) [z](zebra.md)"), ("d/b.md", [0xe9])], () => {
    expect run_command("d") == CommandResult {
      exit_code: 2,
      stdout: "d/a.md:1:1: can't be checked (it isn't UTF-8 text): b.md#c\nd/a.md:1:13: no such file: zebra.md\n",
      stderr: "linkcheck: can't read d/b.md: it isn't UTF-8 text\nlinkcheck: checked 1 page, found 1 broken link\n",
    }
  })
}

test "an unreadable page outside the folder matters only if a link needs it" with scenarios {
  with_files([("d/a.md", "[b](../b.md)"), ("b.md", [0xe9])], () => {
    expect run_command("d").exit_code == 0
    write_file("d/a.md", "[b](../b.md#c)")
    expect run_command("d").exit_code == 2
  })
}

test "the operand has to be a folder" with scenarios {
  with_handbook(() => {
    expect run_command(each("", "gone", "docs/README.md")).exit_code == 2
    expect run_command("gone").stderr
      .starts_with("linkcheck: can't read gone: no such file or folder\n")
    expect run_command("--help").stdout.contains("usage")
  })
}

test "a reader that goes away ends the tool with 141" with scenarios {
  with_files([("a.md", "[a](zebra.md)")], () => {
    process = start_command(".")
    process.close_output()
    expect process.wait_for_exit(1m) == 141
  })
}

test "a replacement that stands out is named, and a tie is listed" with scenarios {
  with_files([("a.md", "# Cart\n# Card\n[a](#carts) [b](#car) [c][hom]\n\n[home]: a.md")], () => {
    expect run_command(".").stdout == """
      a.md:3:1: no such anchor: #carts (likely: #cart)
      a.md:3:13: no such anchor: #car (equally likely: #card, #cart)
      a.md:3:23: undefined reference: [hom] (likely: [home])

      """
  })
}

// Checks what's printed for the folder docs, which has broken links.
fn expect_report(files: [(Str, [u8])], lines: [Str]) {
  with_files(files, () => {
    result = run_command("docs")
    expect result.exit_code == 1
    expect result.stdout == "{lines.join("\n")}\n"
  })
}

test "a heading that kept my words beats one that only has a look-alike" with scenarios {
  expect_report(
    [
      ("docs/index.md", "[a](setup.md#install)\n[b](setup.md#interns)\n"),
      (
        "docs/setup.md",
        "## Install the command line tools\n\n## Instance types\n\n## Interns and new graduates\n\n## Internal tools\n\n",
      ),
    ],
    [
      "docs/index.md:1:1: no such anchor: setup.md#install (likely: setup.md#install-the-command-line-tools)",
      "docs/index.md:2:1: no such anchor: setup.md#interns (likely: setup.md#interns-and-new-graduates)",
    ],
  )
}

test "a heading that kept my number is suggested, and its neighbors never are" with scenarios {
  expect_report(
    [
      (
        "docs/a.md",
        "[a](#DEP0111)\n[b](#DEP0113)\n\n## DEP0110: Old flags\n\n## DEP0111: Use of process binding\n\n## DEP0112: Private calls\n\n",
      ),
    ],
    [
      "docs/a.md:1:1: no such anchor: #DEP0111 (likely: #dep0111-use-of-process-binding)",
      "docs/a.md:2:1: no such anchor: #DEP0113",
    ],
  )
}

test "a file that kept my numbers beats its neighbors" with scenarios {
  expect_report(
    [
      ("docs/index.md", "[a](log/INC20431.md)\n[b](log/2026-03-09.md)\n"),
      ("docs/log/INC20431-database-outage.md", "Text.\n"),
      ("docs/log/INC20455-dns.md", "Text.\n"),
      ("docs/log/2026-03-09-retro.md", "Text.\n"),
      ("docs/log/2026-03-02.md", "Text.\n"),
    ],
    [
      "docs/index.md:1:1: no such file: log/INC20431.md (likely: log/INC20431-database-outage.md)",
      "docs/index.md:2:1: no such file: log/2026-03-09.md (likely: log/2026-03-09-retro.md)",
    ],
  )
}

test "a heading that kept my number beats those that are one typo away" with scenarios {
  expect_report(
    [("docs/a.md", "[a](#tier-2)\n\n## Tier 1\n\n## Tier 2 support\n\n## Tier 3\n\n## Tiers\n\n")],
    ["docs/a.md:1:1: no such anchor: #tier-2 (likely: #tier-2-support)"],
  )
}

test "headings that kept my words tie with each other, and not with a look-alike" with scenarios {
  expect_report(
    [
      (
        "docs/a.md",
        "[a](#contracts)\n\n## Contracts with people\n\n## Access control\n\n## Contracts with firms\n\n",
      ),
    ],
    [
      "docs/a.md:1:1: no such anchor: #contracts (equally likely: #contracts-with-firms, #contracts-with-people)",
    ],
  )
}

test "a label that kept my number beats its neighbor" with scenarios {
  expect_report(
    [
      ("docs/a.md", "See [the plan][rfc 7231].\n\n[rfc 7230]: one.md\n[rfc 7231 errata]: two.md\n"),
      ("docs/one.md", "Text.\n"),
      ("docs/two.md", "Text.\n"),
    ],
    ["docs/a.md:1:5: undefined reference: [rfc 7231] (likely: [rfc 7231 errata])"],
  )
}

test "another form that adds no words still wins, and a renumbered page is still found"
    with scenarios {
  expect_report(
    [
      (
        "docs/a.md",
        "[a](#install)\n[b](#team)\n[c](0007-use-postgres.md)\n\n## Installation\n\n## Install on Mac\n\n## Teams\n\n## Team leads and managers\n\n",
      ),
      ("docs/0008-use-postgres.md", "Text.\n"),
    ],
    [
      "docs/a.md:1:1: no such anchor: #install (likely: #installation)",
      "docs/a.md:2:1: no such anchor: #team (likely: #teams)",
      "docs/a.md:3:1: no such file: 0007-use-postgres.md (likely: 0008-use-postgres.md)",
    ],
  )
}

test "a label is suggested even if its definition leads where the walk didn't go" with scenarios {
  url = each("../cards.md#top-up", ".old/cards.md")
  expect_report(
    [
      ("docs/a.md", "[a][car]\n\n[card]: {url}\n[care]: ../gone.md\n[cart]: a.md"),
      ("docs/.old/cards.md", ""),
      ("cards.md", "# Top up"),
    ],
    ["docs/a.md:1:1: undefined reference: [car] (equally likely: [card], [cart])"],
  )
}

test "a label isn't suggested if it can't be printed as it's spelled" with scenarios {
  expect_report(
    [("docs/a.md", "[a][helo]\n\n[he{each("\u{1}", "\u{202e}")}llo]: a.md")],
    ["docs/a.md:1:1: undefined reference: [helo]"],
  )
}

test "in a table, a label's pipe is escaped, and then it works" with scenarios {
  expect_report(
    [
      (
        "docs/a.md",
        "[a][inout]\n\n|[a][inout]|[a][in\\|out] [in\\|out][]|\n|-|-|\n\n[in|out]: a.md",
      ),
    ],
    [
      "docs/a.md:1:1: undefined reference: [inout] (likely: [in|out])",
      "docs/a.md:3:2: undefined reference: [inout] (likely: [in\\|out])",
    ],
  )
}

test "labels that tie are listed in one order, in a table or outside" with scenarios {
  expect_report(
    [("docs/a.md", "[a][in out]\n\n|[a][in out]|\n|-|\n\n[in|out]: a.md\n[in_out]: a.md")],
    [
      "docs/a.md:1:1: undefined reference: [in out] (equally likely: [in_out], [in|out])",
      `docs/a.md:3:2: undefined reference: [in out] (equally likely: [in_out], [in\|out])`,
    ],
  )
}

test "a badge that has lost its definition is reported, though it touches the one before"
    with scenarios {
  expect_report(
    [("docs/a.md", "[![a](a.md)][build][![b](a.md)][licence]\n\n[build]: a.md")],
    ["docs/a.md:1:20: undefined reference: [licence]"],
  )
}

test "a label isn't suggested where pasting it would make no link" with scenarios {
  (line, label, column) = each(
    ("` [a][read]", "`read`", 3),
    ("[read][] `a`", "read`", 1),
    ("a <!-- [a][read]", "read -->", 8),
    ("[a][read]", "read\\ ", 1),
  )
  expect_report(
    [("docs/a.md", "{line}\n\n[{label}]: a.md")],
    ["docs/a.md:1:{column}: undefined reference: [read]"],
  )
}

test "a suggested anchor can't join a query's & to make a character reference" with scenarios {
  expect_report(
    [("docs/a.md", "<a href=\"?raw&#intro\">\n\n# 1 Intro")],
    ["docs/a.md:1:1: no such anchor: ?raw&#intro (likely: ?raw#1-intro)"],
  )
}

test "a label with backticks is still suggested wherever it can be pasted" with scenarios {
  line = each("[a][read] `", "[a][`read]", "[read][] `a`", "[a][read] <b")
  with_files([("a.md", "`a` < [b](a.md) {line}\n\n[`read`]: a.md")], () => {
    expect run_command(".").stdout.ends_with(" (likely: [`read`])\n")
  })
}

test "after an unfinished tag or link, only a plain URL gets a suggestion" with scenarios {
  expect_report(
    [("docs/a.md", "<ab:[a](?<#intro)>\n\n[b](my file.md) a<b [c](#intro)\n# 1 Intro")],
    [
      "docs/a.md:1:5: no such anchor: ?<#intro",
      "docs/a.md:3:21: no such anchor: #intro (likely: #1-intro)",
    ],
  )
}

test "a dot in a name doesn't hide the page or the folder that I meant" with scenarios {
  expect_report(
    [
      ("docs/a.md", "[a](release-3.4)\n[b](v1.2/)\n[c](node.js)"),
      ("docs/release-3.md", ""),
      ("docs/release-3.4.md", ""),
      ("docs/v1.2-old/notes.txt", ""),
      ("docs/v1.3/notes.txt", ""),
      ("docs/node.js.md", ""),
    ],
    [
      "docs/a.md:1:1: no such file: release-3.4 (likely: release-3.4.md)",
      "docs/a.md:2:1: no such file: v1.2/ (likely: v1.2-old)",
      "docs/a.md:3:1: no such file: node.js (likely: node.js.md)",
    ],
  )
}

test "two folders outside the walk tie, though another link leads into only one" with scenarios {
  expect_report(
    [
      ("docs/a.md", "[a](../guide#install) [b](../guides#install)"),
      ("guided/README.md", "# Install"),
      ("guides/README.md", "# Install"),
    ],
    [
      "docs/a.md:1:1: no such file: ../guide#install (equally likely: ../guided#install, ../guides#install)",
    ],
  )
}

test "a page that begins with a rule is checked, though its first sentence has a colon"
    with scenarios {
  expect_report(
    [
      (
        "docs/a.md",
        "---\n# Leave\nNote: this is a draft.\n\nSee [the form](zebra.md).\n\n---\n[a](#leave)",
      ),
    ],
    ["docs/a.md:5:5: no such file: zebra.md"],
  )
}

test "a picture isn't preferred to a page, as if it had my anchor" with scenarios {
  expect_report(
    [
      ("docs/a.md", "[a](setup.md#install)"),
      ("docs/img/setup.png", ""),
      ("docs/setup/index.md", "# Installation"),
    ],
    ["docs/a.md:1:1: no such file: setup.md#install (likely: setup#installation)"],
  )
}

test "a heading with other vowel signs isn't taken for my word" with scenarios {
  expect_report(
    [("docs/a.md", "[a](#किताब)\n# कुतुब\n# किताब की सूची")],
    ["docs/a.md:1:1: no such anchor: #किताब (likely: #किताब-की-सूची)"],
  )
}

test "an HTML heading has its anchor, wherever its tags stand" with scenarios {
  heading = each(
    "<a name=old></a><h2>Title</h2>",
    "| <h3>Title</h3> |\n|-|",
    "<h1 align=center>\n\nTitle\n\n</h1>",
    "> <h1>\n> Title\n> </h1>",
  )
  with_files([("a.md", "{heading}\n\n[a](#title)")], () => { expect run_command(".").stdout == "" })
}

test "a tag that isn't closed hides nothing in its block of HTML" with scenarios {
  with_files(
    [
      (
        "docs/a.md",
        "<div>\n<iframe src=\"zebra.html\" />\n<a href=\"gone.md\">Transcript</a>\n</div>\n",
      ),
      (
        "docs/b.md",
        "<table>\n<tr><td>Sets the <title> tag</td></tr>\n<tr id=\"lang\"><td><a href=\"gone.md\">Languages</a></td></tr>\n</table>\n\n[x](#lang)\n",
      ),
      (
        "docs/c.md",
        "<div>\n<script>show('<a href=\"sample.md\">')</script>\nType in the <textarea> box.\n<a href=\"gone.md\">Help</a>\n</div>\n",
      ),
    ],
    () => {
      result = run_command("docs")
      expect result.exit_code == 1
      expect result.stdout.lines() == [
        "docs/a.md:2:1: no such file: zebra.html",
        "docs/a.md:3:1: no such file: gone.md",
        "docs/b.md:3:19: no such file: gone.md",
        "docs/c.md:4:1: no such file: gone.md",
      ]
    },
  )
}

test "a comment that's closed outlasts its block, and an arrow in code closes none" with scenarios {
  expect_report(
    [
      (
        "docs/a.md",
        "<div>\n<!--\n</div>\n\n[a](zebra.md)\n\n```\nA --> B\n[b](bait.md)\n```\n\nType `-->`.\n",
      ),
      (
        "docs/b.md",
        "<table>\n    <!--\n    <tr><td>Old</td></tr>\n\n    <tr id=\"old\"><td><a href=\"bait.md\">x</a></td></tr>\n    -->\n    <tr><td></><a href=\"zebra.md\">y</a></td></tr>\n</table>\n\n[c](#old)\n",
      ),
    ],
    [
      "docs/a.md:5:1: no such file: zebra.md",
      "docs/b.md:7:16: no such file: zebra.md",
      "docs/b.md:10:1: no such anchor: #old",
    ],
  )
}

test "front matter is ignored though a key has a colon, and prose is still checked" with scenarios {
  expect_report(
    [
      (
        "docs/a.md",
        "---\ntitle: Setup\nog:title: Setup guide\nsummary: see [a](gone.md)\n---\n[b](lost.md)\n",
      ),
      ("docs/b.md", "---\n\"og:title\": Setup guide\nsummary: see [a](gone.md)\n---\nText.\n"),
      (
        "docs/c.md",
        "---\nNote: this is new.\nSee https://example.com and [a](gone.md)\n---\nText.\n",
      ),
    ],
    ["docs/a.md:6:1: no such file: lost.md", "docs/c.md:3:29: no such file: gone.md"],
  )
}

test "brackets in a bare address aren't an undefined reference, but those beside it are"
    with scenarios {
  expect_report(
    [
      (
        "docs/a.md",
        "See https://example.com/api?filter=[a][b] now.\n\n[https://example.com][gone] and https://example.com [c][d]\n",
      ),
    ],
    ["docs/a.md:3:1: undefined reference: [gone]", "docs/a.md:3:53: undefined reference: [d]"],
  )
}

test "GitHub's long form of an anchor works" with scenarios {
  expect_report(
    [
      (
        "docs/a.md",
        "[a](b.md#user-content-setup)\n[b](b.md#user-content-setup-1)\n[c](c.md#user-content-policy)\n[d](b.md#user-content-zebra)\n",
      ),
      ("docs/b.md", "# Setup\n\n## Setup\n"),
      ("docs/c.md", "# User content policy\n"),
    ],
    ["docs/a.md:4:1: no such anchor: b.md#user-content-zebra"],
  )
}

test "a link to a page's source lines works" with scenarios {
  expect_report(
    [
      (
        "docs/a.md",
        "[a](b.md?plain=1#L3)\n[b](b.md?x=2&plain=1#L1-L30)\n[c](b.md#L3)\n[d](b.md?plain=1#zebra)\n[e](b.md?plain=10#L3)\n",
      ),
      ("docs/b.md", "# Setup\n\nText.\n"),
    ],
    [
      "docs/a.md:3:1: no such anchor: b.md#L3",
      "docs/a.md:4:1: no such anchor: b.md?plain=1#zebra",
      "docs/a.md:5:1: no such anchor: b.md?plain=10#L3",
    ],
  )
}

test "a moved page keeps its source lines, and the long form of its anchor" with scenarios {
  expect_report(
    [
      ("docs/a.md", "[a](b.md?plain=1#L3)\n[b](b.md#user-content-setup)\n"),
      ("docs/sub/b.md", "# Setup\n\nText.\n"),
    ],
    [
      "docs/a.md:1:1: no such file: b.md?plain=1#L3 (likely: sub/b.md?plain=1#L3)",
      "docs/a.md:2:1: no such file: b.md#user-content-setup (likely: sub/b.md#user-content-setup)",
    ],
  )
}

test "a missing page is never sent to a picture" with scenarios {
  expect_report(
    [
      ("docs/a.md", "[a](architecture.md)\n[b](old.md#install)\n[c](logo.md)\n"),
      ("docs/system-architecture.md", "Text.\n"),
      ("docs/new.md", "# Install\n"),
      ("docs/img/architecture.png", "x"),
      ("docs/img/old.png", "x"),
      ("docs/logo.SVG", "x"),
    ],
    [
      "docs/a.md:1:1: no such file: architecture.md (likely: system-architecture.md)",
      "docs/a.md:2:1: no such file: old.md#install (likely: new.md#install)",
      "docs/a.md:3:1: no such file: logo.md",
    ],
  )
}

test "a missing picture is sent only to a picture" with scenarios {
  expect_report(
    [
      ("docs/a.md", "![a](deploy.png)\n![b](logo.png)\n![c](chart.png)\n[d](report.pdf)\n"),
      ("docs/deploy.md", "Text.\n"),
      ("docs/img/deploy-flow.png", "x"),
      ("docs/logo.svg", "x"),
      ("docs/logo.md", "Text.\n"),
      ("docs/chart/notes.md", "Text.\n"),
      ("docs/report.md", "Text.\n"),
    ],
    [
      "docs/a.md:1:1: no such file: deploy.png (likely: img/deploy-flow.png)",
      "docs/a.md:2:1: no such file: logo.png (likely: logo.svg)",
      "docs/a.md:3:1: no such file: chart.png",
      "docs/a.md:4:1: no such file: report.pdf (likely: report.md)",
    ],
  )
}

// The proofs start from the site that was loaded, so the test below holds the report against the
// disk. Each spot has a page on the disk, and a URL for it or its folder from docs/a/links.md.
table Spot       | page: Str                       | url: Str                    | is_folder: Bool {
  beside         | "docs/a/setup.md"               | "setup.md"                  | false
  above          | "docs/setup é.md"               | "../setup%20é.md"           | false
  from_top       | "docs/b/setup.md"               | "/b/setup.md"               | false
  out_and_back   | "docs/b/setup.md"               | "../../docs/b/setup.md"     | false
  hidden         | "docs/.old/setup.md"            | "../.old/setup.md"          | false
  vendored       | "docs/node_modules/x/setups.md" | "/node_modules/x/setups.md" | false
  outside        | "setup.md"                      | "../../setup.md"            | false
  its_neighbor   | "setups.md"                     | "../../setups.md"           | false
  folder         | "docs/guide/index.md"           | "../guide"                  | true
  hidden_folder  | "docs/.guide/README.md"         | "/.guide"                   | true
  outside_folder | "guides/README.md"              | "../../guides"              | true
  similar_folder | "guided/README.md"              | "../../guided"              | true
  similar_hidden | "docs/.guides/index.md"         | "/.guides"                  | true
}

type Heading = install | installs | refunds
type Meaning = the_heading | a_line | nothing

// What else may stand before a heading's name than `#`, and what the link then leads to.
table Lead     | text: Str                     | meaning: Meaning {
  long_form    | "#user-content-"              | :the_heading
  in_source    | "?plain=1#"                   | :the_heading
  line         | "?plain=1#L1-"                | :a_line
  among_others | "?a=b&plain=1&c#L20"          | :a_line
  long_twice   | "#user-content-user-content-" | :nothing
  no_digit     | "?plain=1#L"                  | :nothing
  no_query     | "#L1-"                        | :nothing
  other_query  | "?xplain=1&plain=10#L1-"      | :nothing
}

type DrawnLink { spot: Spot, has_slash: Bool, heading: Heading?, lead: Lead? }

fn DrawnLink.url(self) -> Text {
  fragment = if @heading is some(heading) { "{@lead?.text else "#"}{heading.name}" } else { "" }
  "{@spot.url}{if @has_slash { "/" } else { "" }}{fragment}"
}

fn DrawnLink.complaint(self, pages: Map<Text, List<Heading>>) -> Text? {
  headings = pages.get(@spot.page) else return "no such file"
  if @has_slash and not @spot.is_folder { return "no such file" }
  heading = try @heading
  works = match @lead?.meaning else :the_heading {
    :the_heading => headings.has(heading)
    :a_line => not @spot.is_folder
    :nothing => false
  }

  if works { none } else { "no such anchor" }
}

fn with_disk(pages: Map<Text, List<Heading>>, links: [DrawnLink], scene: fn()) {
  with_files([("docs/a/links.md", links.map(link => "[x]({link.url()})\n").join(""))], () => {
    for path, headings in pages {
      write_file(path, headings.map(heading => "# {heading.name}\n").join(""))
    }

    scene()
  })
}

fn suggestions_in(line: Str) -> List<Text> {
  listed = line.cut_text("likely: ").1 else return []
  listed.trim_suffix(")").split_text(", ").map(url => "{url}")
}

test "just the links that are broken on the disk are reported, and each suggestion works there" (
  drawn_pages: List<(Spot, List<Heading>)>,
  drawn_links: List<DrawnLink>,
) with scenarios {
  pages = Map.of(drawn_pages, ((spot, headings)) => ("{spot.page}", headings))
  links = drawn_links.first_items(4)
  with_disk(pages, links, () => {
    var expected = List<Text>()
    for at, link in links {
      complaint = link.complaint(pages) else continue
      expected.push("docs/a/links.md:{at + 1}:1: {complaint}: {link.url()}")
    }

    result = run_command("docs")
    expect result.stdout.lines().map(line => "{line.cut_text(" (").0}") == expected
    expect result.exit_code == if expected.is_empty() { 0 } else { 1 }

    // Each is pasted alone, so that it can't rely on what another link had loaded.
    for url in result.stdout.lines().flat_map(line => suggestions_in(line)) {
      write_file("docs/a/links.md", "[x]({url})")
      expect run_command("docs").exit_code == 0
    }
  })
}

test "a link's report is the same when other links have had the whole disk loaded" (
  drawn_pages: List<(Spot, List<Heading>)>,
  link: DrawnLink,
) with scenarios {
  with_disk(Map.of(drawn_pages, ((spot, headings)) => ("{spot.page}", headings)), [link], () => {
    alone = run_command("docs").stdout
    write_file("docs/a/zzz.md", Spot.all.map(spot => "[x]({spot.url}#any)\n").join(""))
    expect run_command("docs").stdout.lines().filter(line => line.starts_with("docs/a/links.md"))
      == alone.lines()
  })
}
