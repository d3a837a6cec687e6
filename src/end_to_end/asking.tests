// What --ask asks, what it does with the answers, and edits that are made while it waits.
import server/scenarios { CommandResult, read_file, run_command, start_command, write_file }
import ./machine { lines, with_files }

test "a question covers the links that share it, and is asked until it's answered" with scenarios {
  with_files(
    [
      (
        "docs/a.md",
        "[a](guide/setup.md#install)\n[b](0007-use-postgres.md)\n[c](rota.md)\n[d](zebra.md)\n[e][handbok] and [handbok][]\n\n[handbook]: a.md\n",
      ),
      ("docs/0008-use-postgres.md", ""),
      ("docs/guide/rota.md", "[f](setup.md#install)\n"),
      ("docs/guide/setup.md", "## Install on Linux\n\n## Install on Mac\n"),
    ],
    () => {
      prompt = "Type a number, nothing to skip this, or q to skip the rest."
      first = lines([
        "docs/a.md:1:1: no such anchor: guide/setup.md#install (2 links)",
        "  1. guide/setup.md#install-on-linux",
        "  2. guide/setup.md#install-on-mac",
        prompt,
      ])
      expect run_command("--ask docs", input: "3\nyes\n2\n\n1\n".replace("\n", each("\n", "\r\n")))
        == CommandResult {
          exit_code: 1,
          stdout: lines([
            "docs/a.md:1:1: fixed: guide/setup.md#install -> guide/setup.md#install-on-mac",
            "docs/a.md:3:1: fixed: rota.md -> guide/rota.md",
            "docs/a.md:5:1: fixed: [handbok] -> [handbook]",
            "docs/a.md:5:18: fixed: [handbok] -> [handbook]",
            "docs/guide/rota.md:1:1: fixed: setup.md#install -> setup.md#install-on-mac",
            "docs/a.md:2:1: no such file: 0007-use-postgres.md (likely: 0008-use-postgres.md)",
            "docs/a.md:4:1: no such file: zebra.md",
          ]),
          stderr: first.repeat(3) + lines([
            "docs/a.md:2:1: no such file: 0007-use-postgres.md (1 link)",
            "  1. 0008-use-postgres.md",
            prompt,
            "docs/a.md:5:1: undefined reference: [handbok] (2 links)",
            "  1. [handbook]",
            prompt,
            "linkcheck: fixed 5 links in 2 pages",
            "linkcheck: checked 4 pages, found 2 broken links",
          ]),
        }

      expect read_file("docs/a.md")
        == "[a](guide/setup.md#install-on-mac)\n[b](0007-use-postgres.md)\n[c](guide/rota.md)\n[d](zebra.md)\n[e][handbook] and [handbook][]\n\n[handbook]: a.md\n"
    },
  )
}

test "one answer gives each use of a label its own spelling, in a table or outside" with scenarios {
  with_files(
    [("docs/a.md", "[a][inout]\n\n|[b][inout]|[z](zebra.md)|\n|-|-|\n\n[in|out]: a.md\n")],
    () => {
      result = run_command("--ask docs", input: "1\n")
      expect result.exit_code == 1
      expect result.stdout == lines([
        "docs/a.md:1:1: fixed: [inout] -> [in|out]",
        `docs/a.md:3:2: fixed: [inout] -> [in\|out]`,
        "docs/a.md:3:15: no such file: zebra.md",
      ])
    },
  )
}

test "sure fixes and earlier answers are written after q, or the end of input" with scenarios {
  with_files(
    [
      (
        "docs/a.md",
        "[a](#team)\n[b](#install)\n[c](#Team-Rota)\n[d](#rota)\n\n## Team rota\n\n## Installation\n",
      ),
    ],
    () => {
      result = run_command("--ask docs", input: each("1\nq\n1\n", "1\n", "1"))
      expect result.exit_code == 1 and not result.stderr.contains("#rota")
      expect result.stdout == lines([
        "docs/a.md:1:1: fixed: #team -> #team-rota",
        "docs/a.md:3:1: fixed: #Team-Rota -> #team-rota",
        "docs/a.md:2:1: no such anchor: #install (likely: #installation)",
        "docs/a.md:4:1: no such anchor: #rota (likely: #team-rota)",
      ])
    },
  )
}

test "a suggestion that a fix brings to light waits for the next run" with scenarios {
  with_files(
    [
      ("docs/a.md", "[a][handbok] and [b][handbook]\n\n[handbook]: book.md\n"),
      ("docs/guide/book.md", ""),
    ],
    () => {
      result = run_command("--fix --ask docs", input: "1\n")
      expect result.exit_code == 1
      expect result.stdout == lines([
        "docs/a.md:3:1: fixed: book.md -> guide/book.md",
        "docs/a.md:1:1: undefined reference: [handbok] (likely: [handbook])",
      ])
      expect run_command("--fix --ask docs", input: "1\n").exit_code == 0
    },
  )
}

test "an answer that would break a working link isn't written" with scenarios {
  with_files(
    [
      ("docs/a.md", "## See [it][handbok]\n\n[handbook]: b.md\n"),
      ("docs/b.md", "[x](a.md#see-ithandbok)\n"),
    ],
    () => {
      result = run_command("--ask docs", input: "1\n")
      expect result.exit_code == 1
      expect result.stdout == "docs/a.md:1:8: undefined reference: [handbok] (likely: [handbook])\n"
      expect result.stderr.contains(lines([
        "linkcheck: docs/a.md:1:8: not fixed (it would break a working link): [handbok] -> [handbook]",
        "linkcheck: fixed 0 links in 0 pages",
      ]))
    },
  )
}

// Writes a file while the one question waits, and then chooses its first suggestion.
fn answer_after_writing(path: Str, text: Str) -> CommandResult {
  process = start_command("--ask d")
  expect scenarios.becomes_true(1m, () => process.stderr().contains("Type a number"))
  write_file(path, text)
  process.type_text("1\n")
  exit_code = process.wait_for_exit(1m) else panic("it never ended")
  CommandResult { exit_code, stdout: process.stdout(), stderr: process.stderr() }
}

test "a page that I edit while a question waits is left, and the others are fixed" with scenarios {
  with_files([("d/a.md", "[x](b.md#team)"), ("d/b.md", "[x](A.md)\n# Teams")], () => {
    result = answer_after_writing("d/a.md", "[y](b.md#team)")
    expect result.exit_code == 2 and read_file("d/a.md") == "[y](b.md#team)"
    expect result.stdout.starts_with("d/b.md:1:1: fixed: A.md -> a.md\nd/a.md:1:1: no such anchor")
    expect result.stderr.contains("can't save d/a.md: it has changed since it was read\n")
  })
}

test "a fix isn't written if I edit its target away, or link to what it would change"
    with scenarios {
  source = each("[x](b.md#team)", "# [A][handbok]\n[handbook]: b.md")
  with_files([("d/a.md", source), ("d/b.md", "# Teams")], () => {
    result = answer_after_writing("d/b.md", "[x](a.md#ahandbok)")
    expect result.exit_code == 1 and result.stdout == run_command("d").stdout
    expect result.stderr.contains("not fixed") and read_file("d/a.md") == source
  })
}

test "a sure fix isn't written if I add a namesake while a question waits" with scenarios {
  with_files([("d/a.md", "[x](faq.md)\n[y](#team)\n# Teams"), ("d/b/faq.md", "")], () => {
    result = answer_after_writing("d/FAQ.md", "")
    expect result.exit_code == 1 and read_file("d/a.md") == "[x](faq.md)\n[y](#teams)\n# Teams"
    expect result.stderr.contains(
      "d/a.md:1:1: not fixed (the files have changed since they were checked): faq.md -> b/faq.md\n"
    )
  })
}
