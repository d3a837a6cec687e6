// When a link's text is fixed along with its URL.
import server/scenarios { CommandResult, read_file, run_command }
import ./machine { lines, with_files }

test "a text that's its link's URL is fixed too, and a plain check says nothing of it"
    with scenarios {
  source = "Edit [@](@) or [z](zebra.md).\n"
  moved = source.replace("@", "ops/setup.md")
  with_files([("docs/a.md", moved.bytes), ("docs/guide/setup.md", "# Install\n")], () => {
    expect run_command("docs").stdout == lines([
      "docs/a.md:1:6: no such file: ops/setup.md (likely: guide/setup.md)",
      "docs/a.md:1:38: no such file: zebra.md",
    ])
    expect run_command("--fix docs") == CommandResult {
      exit_code: 1,
      stdout: lines([
        "docs/a.md:1:6: fixed: ops/setup.md -> guide/setup.md (and its text)",
        "docs/a.md:1:42: no such file: zebra.md",
      ]),
      stderr: "linkcheck: fixed 1 link in 1 page\nlinkcheck: checked 2 pages, found 1 broken link\n",
    }

    expect read_file("docs/a.md") == source.replace("@", "guide/setup.md")
  })
}

// Fixes docs/a.md, and expects it to become `fixed` by the changes that are `listed`.
fn check_fixing(source: Str, fixed: Str, listed: [Str]) {
  with_files(
    [
      ("docs/a.md", source),
      ("docs/guide/setup.md", "# Install\n"),
      ("docs/img/logo.png", ""),
      ("docs/on call/rota.md", ""),
      ("docs/tools/run.sh", ""),
    ],
    () => {
      result = run_command("--fix docs")
      expect result.exit_code == 0 and result.stdout == lines(listed)
      expect result.stderr.starts_with("linkcheck: fixed {listed.size} link")
      expect read_file("docs/a.md") == fixed
    },
  )
}

test "the new text is the new URL as it's written, inside any backticks" with scenarios {
  check_fixing(
    "[`run.sh`](./run.sh)\r\n[./setup.md#Install](<setup.md#Install> \"setup.md\")\r\n\n| Page |\n|-|\n| [rota.md](rota.md) |\n",
    "[`tools/run.sh`](tools/run.sh)\r\n[guide/setup.md#install](<guide/setup.md#install> \"setup.md\")\r\n\n| Page |\n|-|\n| [on%20call/rota.md](on%20call/rota.md) |\n",
    [
      "docs/a.md:1:1: fixed: ./run.sh -> tools/run.sh (and its text)",
      "docs/a.md:2:1: fixed: setup.md#Install -> guide/setup.md#install (and its text)",
      "docs/a.md:6:3: fixed: rota.md -> on%20call/rota.md (and its text)",
    ],
  )
}

test "any other text stays, and so does that of a link that works" with scenarios {
  source = "[see setup.md](@)\n[setup.md](@#install)\n[Setup.md](@)\n[**setup.md**](@)\n[setup.md](guide/setup.md)\n"
  check_fixing(source.replace("@", "setup.md"), source.replace("@", "guide/setup.md"), [
    "docs/a.md:1:1: fixed: setup.md -> guide/setup.md",
    "docs/a.md:2:1: fixed: setup.md#install -> guide/setup.md#install",
    "docs/a.md:3:1: fixed: setup.md -> guide/setup.md",
    "docs/a.md:4:1: fixed: setup.md -> guide/setup.md",
  ])
}

test "the text of an image, an HTML link or a reference stays" with scenarios {
  source = "![logo.png]($logo.png)\nSee <a href=\"@\">setup.md</a>, [setup.md] and `[setup.md](setup.md)`.\n\n[setup.md]: @\n"
  check_fixing(
    source.replace("$", "").replace("@", "setup.md"),
    source.replace("$", "img/").replace("@", "guide/setup.md"),
    [
      "docs/a.md:1:1: fixed: logo.png -> img/logo.png",
      "docs/a.md:2:5: fixed: setup.md -> guide/setup.md",
      "docs/a.md:4:1: fixed: setup.md -> guide/setup.md",
    ],
  )
}

test "links share a question whatever their texts, and each text gets its own URL" with scenarios {
  with_files(
    [
      ("docs/a.md", "[faq.md](faq.md) [z](zebra.md)\n[questions](faq.md)\n"),
      ("docs/app/faq.md", ""),
      ("docs/db/faq.md", ""),
      ("docs/team/b.md", "[../faq.md](../faq.md)\n"),
    ],
    () => {
      result = run_command("--ask docs", input: "2\n")
      expect result.exit_code == 1 and result.stderr.contains("fixed 3 links in 2 pages")
      expect result.stdout == lines([
        "docs/a.md:1:1: fixed: faq.md -> db/faq.md (and its text)",
        "docs/a.md:2:1: fixed: faq.md -> db/faq.md",
        "docs/team/b.md:1:1: fixed: ../faq.md -> ../db/faq.md (and its text)",
        "docs/a.md:1:24: no such file: zebra.md",
      ])
      expect read_file("docs/team/b.md") == "[../db/faq.md](../db/faq.md)\n"
    },
  )
}

test "I'm told of a text that stays for the sake of a link to its heading" with scenarios {
  with_files(
    [("d/a.md", "# [c/b.md](c/b.md)\n[c/b.md](c/b.md)"), ("d/b.md", "[x](a.md#cbmd)")],
    () => {
      expect run_command("--fix d") == CommandResult {
        exit_code: 0,
        stdout: "d/a.md:1:3: fixed: c/b.md -> b.md\nd/a.md:2:1: fixed: c/b.md -> b.md (and its text)\n",
        stderr: lines([
          "linkcheck: d/a.md:1:3: text not changed (it would break a working link): c/b.md -> b.md",
          "linkcheck: fixed 2 links in 1 page",
          "linkcheck: checked 2 pages, found 0 broken links",
        ]),
      }

      expect read_file("d/a.md") == "# [c/b.md](b.md)\n[b.md](b.md)"
    },
  )
}

test "a text stays for the sake of a link from its own page too" with scenarios {
  source = "## [old/rota.md](old/rota.md)\n\n[old/rota.md](old/rota.md) and [up](#oldrotamd)\n"
  with_files([("docs/a.md", source), ("docs/team/rota.md", "")], () => {
    result = run_command("--fix docs")
    expect result.exit_code == 0 and result.stderr.contains("text not changed")
    expect result.stdout == lines([
      "docs/a.md:1:4: fixed: old/rota.md -> team/rota.md",
      "docs/a.md:3:1: fixed: old/rota.md -> team/rota.md (and its text)",
    ])
  })
}
