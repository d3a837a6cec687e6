// What's taken for a link in Markdown, and which forms of link work.
import server/scenarios
import ./machine { expect_report }

test "a page that begins with a rule is checked, though its first sentence has a colon"
    with scenarios {
  expect_report(
    [
      (
        "docs/a.md",
        "---\n# Leave\nNote: this is a draft.\n\nSee [the form](zebra.md).\n\n---\n[a](#leave)",
      ),
    ],
    ["docs/a.md:5:5: no such file: zebra.md"],
  )
}

test "front matter is ignored though a key has a colon, and prose is still checked" with scenarios {
  expect_report(
    [
      (
        "docs/a.md",
        "---\ntitle: Setup\nog:title: Setup guide\nsummary: see [a](gone.md)\n---\n[b](lost.md)\n",
      ),
      ("docs/b.md", "---\n\"og:title\": Setup guide\nsummary: see [a](gone.md)\n---\nText.\n"),
      (
        "docs/c.md",
        "---\nNote: this is new.\nSee https://example.com and [a](gone.md)\n---\nText.\n",
      ),
    ],
    ["docs/a.md:6:1: no such file: lost.md", "docs/c.md:3:29: no such file: gone.md"],
  )
}

test "a badge that has lost its definition is reported, though it touches the one before"
    with scenarios {
  expect_report(
    [("docs/a.md", "[![a](a.md)][build][![b](a.md)][licence]\n\n[build]: a.md")],
    ["docs/a.md:1:20: undefined reference: [licence]"],
  )
}

test "brackets in a bare address aren't an undefined reference, but those beside it are"
    with scenarios {
  expect_report(
    [
      (
        "docs/a.md",
        "See https://example.com/api?filter=[a][b] now.\n\n[https://example.com][gone] and https://example.com [c][d]\n",
      ),
    ],
    ["docs/a.md:3:1: undefined reference: [gone]", "docs/a.md:3:53: undefined reference: [d]"],
  )
}

test "GitHub's long form of an anchor works" with scenarios {
  expect_report(
    [
      (
        "docs/a.md",
        "[a](b.md#user-content-setup)\n[b](b.md#user-content-setup-1)\n[c](c.md#user-content-policy)\n[d](b.md#user-content-zebra)\n",
      ),
      ("docs/b.md", "# Setup\n\n## Setup\n"),
      ("docs/c.md", "# User content policy\n"),
    ],
    ["docs/a.md:4:1: no such anchor: b.md#user-content-zebra"],
  )
}

test "a link to a page's source lines works" with scenarios {
  expect_report(
    [
      (
        "docs/a.md",
        "[a](b.md?plain=1#L3)\n[b](b.md?x=2&plain=1#L1-L30)\n[c](b.md#L3)\n[d](b.md?plain=1#zebra)\n[e](b.md?plain=10#L3)\n",
      ),
      ("docs/b.md", "# Setup\n\nText.\n"),
    ],
    [
      "docs/a.md:3:1: no such anchor: b.md#L3",
      "docs/a.md:4:1: no such anchor: b.md?plain=1#zebra",
      "docs/a.md:5:1: no such anchor: b.md?plain=10#L3",
    ],
  )
}

test "a folder has the anchors of its README.md or index.md, and a skipped one can be linked to"
    with scenarios {
  expect_report(
    [
      (
        "docs/a.md",
        "[a](guide/#install)\n[b](ops/#rota)\n[c](team/#people)\n[d](../LICENCE)\n[e](.old/notes.md#notes)\n",
      ),
      ("docs/guide/README.md", "# Install\n"),
      ("docs/ops/index.md", "# Rota\n"),
      ("docs/team/README.markdown", "# People\n"),
      ("docs/.old/notes.md", "# Notes\n[z](zebra.md)\n"),
      ("docs/node_modules/x/b.md", "[z](zebra.md)\n"),
      ("LICENSE", ""),
    ],
    [
      "docs/a.md:3:1: no such anchor: team/#people (likely: team/README.markdown#people)",
      "docs/a.md:4:1: no such file: ../LICENCE (likely: ../LICENSE)",
    ],
  )
}

test "each kind of heading is numbered, and an id, a name and the top are anchors too"
    with scenarios {
  expect_report(
    [
      (
        "docs/a.md",
        "# Setup\n\n<h2>Setup</h2>\n\nSetup\n-----\n\n## Leave \{#holidays}\n\n<a name=\"Old\"></a>\n\n[a](#setup-2) [b](#holidays) [c](#Old) [d](#top)\n[e](#setup-3)\n",
      ),
    ],
    ["docs/a.md:13:1: no such anchor: #setup-3 (equally likely: #setup, #setup-1, #setup-2)"],
  )
}
