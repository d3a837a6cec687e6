// These tests run the real main on a simulated machine.
import file_details
import server/scenarios {
  CommandResult, main_host, read_file, run_command, start_command, write_file,
}
import ./main

fn with_files(files: [(Str, [u8])], scene: fn()) {
  scenarios.run(main.main, autostart: false, files: files, scene)
}

fn lines(all: [Str]) -> Text { all.map(line => "{line}\n").join("") }

fn forms_of(setup: Str, logo: Str) -> Text {
  "[a]({setup}#install) & [b](#team)\r\n`[c](setup.md)` ![d](<{logo}> \"Logo\") or <a href='{setup}'>e</a>\r\n[f][src] and [g][src]\r\n## Team rota\r\n\r\n[src]: {setup}?plain=1#L3 'Source'\r\n"
}

test "sure suggestions are written in each form of link, and a second run changes nothing"
    with scenarios {
  source = forms_of("setup.md", "logo.png")
  with_files(
    [
      ("docs/a.md", source.bytes),
      ("docs/guide/setup.md", "# Install\n"),
      ("docs/img/logo.png", ""),
    ],
    () => {
      plain = run_command("docs")
      expect plain.stdout.lines().size == 5 and read_file("docs/a.md") == source

      left = "docs/a.md:1:31: no such anchor: #team (likely: #team-rota)"
      summary = "linkcheck: checked 2 pages, found 1 broken link"
      expect run_command("--fix docs") == CommandResult {
        exit_code: 1,
        stdout: lines([
          "docs/a.md:1:1: fixed: setup.md#install -> guide/setup.md#install",
          "docs/a.md:2:17: fixed: logo.png -> img/logo.png",
          "docs/a.md:2:44: fixed: setup.md -> guide/setup.md",
          "docs/a.md:6:1: fixed: setup.md?plain=1#L3 -> guide/setup.md?plain=1#L3",
          left,
        ]),
        stderr: lines(["linkcheck: fixed 4 links in 1 page", summary]),
      }

      expect run_command("--fix docs") == CommandResult {
        exit_code: 1,
        stdout: lines([left]),
        stderr: lines(["linkcheck: fixed 0 links in 0 pages", summary]),
      }

      expect read_file("docs/a.md") == forms_of("guide/setup.md", "img/logo.png")
    },
  )
}

test "a run that fixes every link succeeds" with scenarios {
  with_files(
    [
      ("docs/a.md", "[a](On_Call.md#First_Steps)\n[b](ops/README.md)\n"),
      ("docs/on-call.md", "# First steps\n[c](#First-Steps)\n"),
      ("docs/team/ops/README.md", "[d](../a.md)\n"),
    ],
    () => {
      result = run_command("--fix docs")
      expect result.exit_code == 0 and result.stderr.contains("fixed 4 links in 3 pages")
      expect result.stdout == lines([
        "docs/a.md:1:1: fixed: On_Call.md#First_Steps -> on-call.md#first-steps",
        "docs/a.md:2:1: fixed: ops/README.md -> team/ops/README.md",
        "docs/on-call.md:2:1: fixed: #First-Steps -> #first-steps",
        "docs/team/ops/README.md:1:1: fixed: ../a.md -> ../../a.md",
      ])
    },
  )
}

test "a guess is neither written nor asked about" with scenarios {
  source = "[a](faq.md)\n[b](rota.md#zebra)\n[c](app/guide.md#backups)\n[d](old/README.md)\n[e](0007-use-postgres.md)\n[f][hand_book]\n\n[hand-book]: a.md\n"
  with_files(
    [
      ("docs/a.md", source),
      ("docs/app/faq.md", ""),
      ("docs/db/faq.md", ""),
      ("docs/app/rota.md", "# Weeks\n"),
      ("docs/app/guide.md", "# Intro\n"),
      ("docs/db/guide.md", "# Backups\n"),
      ("docs/db/README.md", ""),
      ("docs/0008-use-postgres.md", ""),
    ],
    () => {
      expect run_command("--fix docs", input: "1\n1\n") == CommandResult {
        exit_code: 1,
        stdout: lines([
          "docs/a.md:1:1: no such file: faq.md (equally likely: app/faq.md, db/faq.md)",
          "docs/a.md:2:1: no such file: rota.md#zebra (likely: app/rota.md)",
          "docs/a.md:3:1: no such anchor: app/guide.md#backups (likely: db/guide.md#backups)",
          "docs/a.md:4:1: no such file: old/README.md (likely: db/README.md)",
          "docs/a.md:5:1: no such file: 0007-use-postgres.md (likely: 0008-use-postgres.md)",
          "docs/a.md:6:1: undefined reference: [hand_book] (likely: [hand-book])",
        ]),
        stderr: "linkcheck: fixed 0 links in 0 pages\nlinkcheck: checked 8 pages, found 6 broken links\n",
      }

      expect read_file("docs/a.md") == source
    },
  )
}

test "a read-only page is left, and the others are still fixed" with scenarios {
  with_files([("d/a.md", "[x](B.md)"), ("d/b.md", "[x](A.md)")], () => {
    main_host().edit_disk((edit disk) => {
      with Fs, Disk, FileInfo, FileControl = edit disk { file_details.chmod("d/a.md", 0o444) }
    })

    expect run_command("--fix d") == CommandResult {
      exit_code: 2,
      stdout: "d/b.md:1:1: fixed: A.md -> a.md\nd/a.md:1:1: no such file: B.md (likely: b.md)\n",
      stderr: lines([
        "linkcheck: can't save d/a.md: it's read-only",
        "linkcheck: fixed 1 link in 1 page",
        "linkcheck: checked 2 pages, found 1 broken link",
      ]),
    }
  })
}

test "a symbolic link isn't written, and what works where it stands isn't broken" with scenarios {
  with_files([("d/a.md", "[x](setup.md)"), ("d/e/setup.md", ""), ("out.md", "[x](A.md)")], () => {
    main_host().edit_disk((edit disk) => {
      with Fs, Disk, FileInfo, FileControl = edit disk {
        file_details.make_symlink("../a.md", "d/e/link.md")
        file_details.make_symlink("../out.md", "d/out.md")
      }
    })

    expect run_command("--fix d") == CommandResult {
      exit_code: 1,
      stdout: run_command("d").stdout,
      stderr: lines([
        "linkcheck: d/a.md:1:1: not fixed (it would break a working link): setup.md -> e/setup.md",
        "linkcheck: not fixing d/out.md: it's a symbolic link",
        "linkcheck: fixed 0 links in 0 pages",
        "linkcheck: checked 4 pages, found 2 broken links",
      ]),
    }

    expect read_file("d/a.md") == "[x](setup.md)" and read_file("out.md") == "[x](A.md)"
  })
}

test "a question covers the links that share it, and is asked until it's answered" with scenarios {
  with_files(
    [
      (
        "docs/a.md",
        "[a](guide/setup.md#install)\n[b](0007-use-postgres.md)\n[c](rota.md)\n[d](zebra.md)\n[e][handbok] and [handbok][]\n\n[handbook]: a.md\n",
      ),
      ("docs/0008-use-postgres.md", ""),
      ("docs/guide/rota.md", "[f](setup.md#install)\n"),
      ("docs/guide/setup.md", "## Install on Linux\n\n## Install on Mac\n"),
    ],
    () => {
      prompt = "Type a number, nothing to skip this, or q to skip the rest."
      first = lines([
        "docs/a.md:1:1: no such anchor: guide/setup.md#install (2 links)",
        "  1. guide/setup.md#install-on-linux",
        "  2. guide/setup.md#install-on-mac",
        prompt,
      ])
      expect run_command("--ask docs", input: "3\nyes\n2\n\n1\n".replace("\n", each("\n", "\r\n")))
        == CommandResult {
          exit_code: 1,
          stdout: lines([
            "docs/a.md:1:1: fixed: guide/setup.md#install -> guide/setup.md#install-on-mac",
            "docs/a.md:3:1: fixed: rota.md -> guide/rota.md",
            "docs/a.md:5:1: fixed: [handbok] -> [handbook]",
            "docs/a.md:5:18: fixed: [handbok] -> [handbook]",
            "docs/guide/rota.md:1:1: fixed: setup.md#install -> setup.md#install-on-mac",
            "docs/a.md:2:1: no such file: 0007-use-postgres.md (likely: 0008-use-postgres.md)",
            "docs/a.md:4:1: no such file: zebra.md",
          ]),
          stderr: first.repeat(3) + lines([
            "docs/a.md:2:1: no such file: 0007-use-postgres.md (1 link)",
            "  1. 0008-use-postgres.md",
            prompt,
            "docs/a.md:5:1: undefined reference: [handbok] (2 links)",
            "  1. [handbook]",
            prompt,
            "linkcheck: fixed 5 links in 2 pages",
            "linkcheck: checked 4 pages, found 2 broken links",
          ]),
        }

      expect read_file("docs/a.md")
        == "[a](guide/setup.md#install-on-mac)\n[b](0007-use-postgres.md)\n[c](guide/rota.md)\n[d](zebra.md)\n[e][handbook] and [handbook][]\n\n[handbook]: a.md\n"
    },
  )
}

test "sure fixes and earlier answers are written after q, or the end of input" with scenarios {
  with_files(
    [
      (
        "docs/a.md",
        "[a](#team)\n[b](#install)\n[c](#Team-Rota)\n[d](#rota)\n\n## Team rota\n\n## Installation\n",
      ),
    ],
    () => {
      result = run_command("--ask docs", input: each("1\nq\n1\n", "1\n", "1"))
      expect result.exit_code == 1 and not result.stderr.contains("#rota")
      expect result.stdout == lines([
        "docs/a.md:1:1: fixed: #team -> #team-rota",
        "docs/a.md:3:1: fixed: #Team-Rota -> #team-rota",
        "docs/a.md:2:1: no such anchor: #install (likely: #installation)",
        "docs/a.md:4:1: no such anchor: #rota (likely: #team-rota)",
      ])
    },
  )
}

test "a suggestion that a fix brings to light waits for the next run" with scenarios {
  with_files(
    [
      ("docs/a.md", "[a][handbok] and [b][handbook]\n\n[handbook]: book.md\n"),
      ("docs/guide/book.md", ""),
    ],
    () => {
      result = run_command("--fix --ask docs", input: "1\n")
      expect result.exit_code == 1
      expect result.stdout == lines([
        "docs/a.md:3:1: fixed: book.md -> guide/book.md",
        "docs/a.md:1:1: undefined reference: [handbok] (likely: [handbook])",
      ])
      expect run_command("--fix --ask docs", input: "1\n").exit_code == 0
    },
  )
}

test "an answer that would break a working link isn't written" with scenarios {
  with_files(
    [
      ("docs/a.md", "## See [it][handbok]\n\n[handbook]: b.md\n"),
      ("docs/b.md", "[x](a.md#see-ithandbok)\n"),
    ],
    () => {
      result = run_command("--ask docs", input: "1\n")
      expect result.exit_code == 1
      expect result.stdout == "docs/a.md:1:8: undefined reference: [handbok] (likely: [handbook])\n"
      expect result.stderr.contains(lines([
        "linkcheck: docs/a.md:1:8: not fixed (it would break a working link): [handbok] -> [handbook]",
        "linkcheck: fixed 0 links in 0 pages",
      ]))
    },
  )
}

// Writes a file while the one question waits, and then chooses its first suggestion.
fn answer_after_writing(path: Str, text: Str) -> CommandResult {
  process = start_command("--ask d")
  expect scenarios.becomes_true(1m, () => process.stderr().contains("Type a number"))
  write_file(path, text)
  process.type_text("1\n")
  exit_code = process.wait_for_exit(1m) else panic("it never ended")
  CommandResult { exit_code, stdout: process.stdout(), stderr: process.stderr() }
}

test "a page that I edit while a question waits is left, and the others are fixed" with scenarios {
  with_files([("d/a.md", "[x](b.md#team)"), ("d/b.md", "[x](A.md)\n# Teams")], () => {
    result = answer_after_writing("d/a.md", "[y](b.md#team)")
    expect result.exit_code == 2 and read_file("d/a.md") == "[y](b.md#team)"
    expect result.stdout.starts_with("d/b.md:1:1: fixed: A.md -> a.md\nd/a.md:1:1: no such anchor")
    expect result.stderr.contains("can't save d/a.md: it has changed since it was read\n")
  })
}

test "a fix isn't written if I edit its target away, or link to what it would change"
    with scenarios {
  source = each("[x](b.md#team)", "# [A][handbok]\n[handbook]: b.md")
  with_files([("d/a.md", source), ("d/b.md", "# Teams")], () => {
    result = answer_after_writing("d/b.md", "[x](a.md#ahandbok)")
    expect result.exit_code == 1 and result.stdout == run_command("d").stdout
    expect result.stderr.contains("not fixed") and read_file("d/a.md") == source
  })
}
