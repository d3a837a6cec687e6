// How a suggestion is spelled, and when one is held back because it couldn't be pasted.
import server/scenarios { run_command }
import ./machine { expect_report, with_files }

test "in a table, a label's pipe is escaped, and then it works" with scenarios {
  expect_report(
    [
      (
        "docs/a.md",
        "[a][inout]\n\n|[a][inout]|[a][in\\|out] [in\\|out][]|\n|-|-|\n\n[in|out]: a.md",
      ),
    ],
    [
      "docs/a.md:1:1: undefined reference: [inout] (likely: [in|out])",
      "docs/a.md:3:2: undefined reference: [inout] (likely: [in\\|out])",
    ],
  )
}

test "labels that tie are listed in one order, in a table or outside" with scenarios {
  expect_report(
    [("docs/a.md", "[a][in out]\n\n|[a][in out]|\n|-|\n\n[in|out]: a.md\n[in_out]: a.md")],
    [
      "docs/a.md:1:1: undefined reference: [in out] (equally likely: [in_out], [in|out])",
      `docs/a.md:3:2: undefined reference: [in out] (equally likely: [in_out], [in\|out])`,
    ],
  )
}

test "a label isn't suggested if it can't be printed as it's spelled" with scenarios {
  expect_report(
    [("docs/a.md", "[a][helo]\n\n[he{each("\u{1}", "\u{202e}")}llo]: a.md")],
    ["docs/a.md:1:1: undefined reference: [helo]"],
  )
}

test "a label isn't suggested where pasting it would make no link" with scenarios {
  (line, label, column) = each(
    ("` [a][read]", "`read`", 3),
    ("[read][] `a`", "read`", 1),
    ("a <!-- [a][read]", "read -->", 8),
    ("[a][read]", "read\\ ", 1),
  )
  expect_report(
    [("docs/a.md", "{line}\n\n[{label}]: a.md")],
    ["docs/a.md:1:{column}: undefined reference: [read]"],
  )
}

test "a label with backticks is still suggested wherever it can be pasted" with scenarios {
  line = each("[a][read] `", "[a][`read]", "[read][] `a`", "[a][read] <b")
  with_files([("a.md", "`a` < [b](a.md) {line}\n\n[`read`]: a.md")], () => {
    expect run_command(".").stdout.ends_with(" (likely: [`read`])\n")
  })
}

test "a suggested anchor can't join a query's & to make a character reference" with scenarios {
  expect_report(
    [("docs/a.md", "<a href=\"?raw&#intro\">\n\n# 1 Intro")],
    ["docs/a.md:1:1: no such anchor: ?raw&#intro (likely: ?raw#1-intro)"],
  )
}

test "after an unfinished tag or link, only a plain URL gets a suggestion" with scenarios {
  expect_report(
    [("docs/a.md", "<ab:[a](?<#intro)>\n\n[b](my file.md) a<b [c](#intro)\n# 1 Intro")],
    [
      "docs/a.md:1:5: no such anchor: ?<#intro",
      "docs/a.md:3:21: no such anchor: #intro (likely: #1-intro)",
    ],
  )
}
