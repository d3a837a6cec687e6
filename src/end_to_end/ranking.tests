// Which of several headings, files or labels is suggested.
import server/scenarios { run_command }
import ./machine { expect_report, with_files }

test "a replacement that stands out is named, and a tie is listed" with scenarios {
  with_files([("a.md", "# Cart\n# Card\n[a](#carts) [b](#car) [c][hom]\n\n[home]: a.md")], () => {
    expect run_command(".").stdout == """
      a.md:3:1: no such anchor: #carts (likely: #cart)
      a.md:3:13: no such anchor: #car (equally likely: #card, #cart)
      a.md:3:23: undefined reference: [hom] (likely: [home])

      """
  })
}

test "a heading that kept my words beats one that only has a look-alike" with scenarios {
  expect_report(
    [
      ("docs/index.md", "[a](setup.md#install)\n[b](setup.md#interns)\n"),
      (
        "docs/setup.md",
        "## Install the command line tools\n\n## Instance types\n\n## Interns and new graduates\n\n## Internal tools\n\n",
      ),
    ],
    [
      "docs/index.md:1:1: no such anchor: setup.md#install (likely: setup.md#install-the-command-line-tools)",
      "docs/index.md:2:1: no such anchor: setup.md#interns (likely: setup.md#interns-and-new-graduates)",
    ],
  )
}

test "headings that kept my words tie with each other, and not with a look-alike" with scenarios {
  expect_report(
    [
      (
        "docs/a.md",
        "[a](#contracts)\n\n## Contracts with people\n\n## Access control\n\n## Contracts with firms\n\n",
      ),
    ],
    [
      "docs/a.md:1:1: no such anchor: #contracts (equally likely: #contracts-with-firms, #contracts-with-people)",
    ],
  )
}

test "a heading with other vowel signs isn't taken for my word" with scenarios {
  expect_report(
    [("docs/a.md", "[a](#किताब)\n# कुतुब\n# किताब की सूची")],
    ["docs/a.md:1:1: no such anchor: #किताब (likely: #किताब-की-सूची)"],
  )
}

test "a heading that kept my number is suggested, and its neighbors never are" with scenarios {
  expect_report(
    [
      (
        "docs/a.md",
        "[a](#DEP0111)\n[b](#DEP0113)\n\n## DEP0110: Old flags\n\n## DEP0111: Use of process binding\n\n## DEP0112: Private calls\n\n",
      ),
    ],
    [
      "docs/a.md:1:1: no such anchor: #DEP0111 (likely: #dep0111-use-of-process-binding)",
      "docs/a.md:2:1: no such anchor: #DEP0113",
    ],
  )
}

test "a heading that kept my number beats those that are one typo away" with scenarios {
  expect_report(
    [("docs/a.md", "[a](#tier-2)\n\n## Tier 1\n\n## Tier 2 support\n\n## Tier 3\n\n## Tiers\n\n")],
    ["docs/a.md:1:1: no such anchor: #tier-2 (likely: #tier-2-support)"],
  )
}

test "a file that kept my numbers beats its neighbors" with scenarios {
  expect_report(
    [
      ("docs/index.md", "[a](log/INC20431.md)\n[b](log/2026-03-09.md)\n"),
      ("docs/log/INC20431-database-outage.md", "Text.\n"),
      ("docs/log/INC20455-dns.md", "Text.\n"),
      ("docs/log/2026-03-09-retro.md", "Text.\n"),
      ("docs/log/2026-03-02.md", "Text.\n"),
    ],
    [
      "docs/index.md:1:1: no such file: log/INC20431.md (likely: log/INC20431-database-outage.md)",
      "docs/index.md:2:1: no such file: log/2026-03-09.md (likely: log/2026-03-09-retro.md)",
    ],
  )
}

test "a label that kept my number beats its neighbor" with scenarios {
  expect_report(
    [
      ("docs/a.md", "See [the plan][rfc 7231].\n\n[rfc 7230]: one.md\n[rfc 7231 errata]: two.md\n"),
      ("docs/one.md", "Text.\n"),
      ("docs/two.md", "Text.\n"),
    ],
    ["docs/a.md:1:5: undefined reference: [rfc 7231] (likely: [rfc 7231 errata])"],
  )
}

test "another form that adds no words still wins, and a renumbered page is still found"
    with scenarios {
  expect_report(
    [
      (
        "docs/a.md",
        "[a](#install)\n[b](#team)\n[c](0007-use-postgres.md)\n\n## Installation\n\n## Install on Mac\n\n## Teams\n\n## Team leads and managers\n\n",
      ),
      ("docs/0008-use-postgres.md", "Text.\n"),
    ],
    [
      "docs/a.md:1:1: no such anchor: #install (likely: #installation)",
      "docs/a.md:2:1: no such anchor: #team (likely: #teams)",
      "docs/a.md:3:1: no such file: 0007-use-postgres.md (likely: 0008-use-postgres.md)",
    ],
  )
}

test "a dot in a name doesn't hide the page or the folder that I meant" with scenarios {
  expect_report(
    [
      ("docs/a.md", "[a](release-3.4)\n[b](v1.2/)\n[c](node.js)"),
      ("docs/release-3.md", ""),
      ("docs/release-3.4.md", ""),
      ("docs/v1.2-old/notes.txt", ""),
      ("docs/v1.3/notes.txt", ""),
      ("docs/node.js.md", ""),
    ],
    [
      "docs/a.md:1:1: no such file: release-3.4 (likely: release-3.4.md)",
      "docs/a.md:2:1: no such file: v1.2/ (likely: v1.2-old)",
      "docs/a.md:3:1: no such file: node.js (likely: node.js.md)",
    ],
  )
}

test "a moved page keeps its source lines, and the long form of its anchor" with scenarios {
  expect_report(
    [
      ("docs/a.md", "[a](b.md?plain=1#L3)\n[b](b.md#user-content-setup)\n"),
      ("docs/sub/b.md", "# Setup\n\nText.\n"),
    ],
    [
      "docs/a.md:1:1: no such file: b.md?plain=1#L3 (likely: sub/b.md?plain=1#L3)",
      "docs/a.md:2:1: no such file: b.md#user-content-setup (likely: sub/b.md#user-content-setup)",
    ],
  )
}

test "two folders outside the walk tie, though another link leads into only one" with scenarios {
  expect_report(
    [
      ("docs/a.md", "[a](../guide#install) [b](../guides#install)"),
      ("guided/README.md", "# Install"),
      ("guides/README.md", "# Install"),
    ],
    [
      "docs/a.md:1:1: no such file: ../guide#install (equally likely: ../guided#install, ../guides#install)",
    ],
  )
}

test "a label is suggested even if its definition leads where the walk didn't go" with scenarios {
  url = each("../cards.md#top-up", ".old/cards.md")
  expect_report(
    [
      ("docs/a.md", "[a][car]\n\n[card]: {url}\n[care]: ../gone.md\n[cart]: a.md"),
      ("docs/.old/cards.md", ""),
      ("cards.md", "# Top up"),
    ],
    ["docs/a.md:1:1: undefined reference: [car] (equally likely: [card], [cart])"],
  )
}

test "a picture isn't preferred to a page, as if it had my anchor" with scenarios {
  expect_report(
    [
      ("docs/a.md", "[a](setup.md#install)"),
      ("docs/img/setup.png", ""),
      ("docs/setup/index.md", "# Installation"),
    ],
    ["docs/a.md:1:1: no such file: setup.md#install (likely: setup#installation)"],
  )
}

test "a missing page is never sent to a picture" with scenarios {
  expect_report(
    [
      ("docs/a.md", "[a](architecture.md)\n[b](old.md#install)\n[c](logo.md)\n"),
      ("docs/system-architecture.md", "Text.\n"),
      ("docs/new.md", "# Install\n"),
      ("docs/img/architecture.png", "x"),
      ("docs/img/old.png", "x"),
      ("docs/logo.SVG", "x"),
    ],
    [
      "docs/a.md:1:1: no such file: architecture.md (likely: system-architecture.md)",
      "docs/a.md:2:1: no such file: old.md#install (likely: new.md#install)",
      "docs/a.md:3:1: no such file: logo.md",
    ],
  )
}

test "a missing picture is sent only to a picture" with scenarios {
  expect_report(
    [
      ("docs/a.md", "![a](deploy.png)\n![b](logo.png)\n![c](chart.png)\n[d](report.pdf)\n"),
      ("docs/deploy.md", "Text.\n"),
      ("docs/img/deploy-flow.png", "x"),
      ("docs/logo.svg", "x"),
      ("docs/logo.md", "Text.\n"),
      ("docs/chart/notes.md", "Text.\n"),
      ("docs/report.md", "Text.\n"),
    ],
    [
      "docs/a.md:1:1: no such file: deploy.png (likely: img/deploy-flow.png)",
      "docs/a.md:2:1: no such file: logo.png (likely: logo.svg)",
      "docs/a.md:3:1: no such file: chart.png",
      "docs/a.md:4:1: no such file: report.pdf (likely: report.md)",
    ],
  )
}
