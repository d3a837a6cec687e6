// These tests run the real main on a simulated machine.
import file_details
import server/scenarios {
  CommandResult, main_host, read_file, run_command, start_command, write_file,
}
import sim
import ./end_to_end/machine { lines, with_files }

fn forms_of(setup: Str, logo: Str) -> Text {
  "[a]({setup}#install) & [b](#team)\r\n`[c](setup.md)` ![d](<{logo}> \"Logo\") or <a href='{setup}'>e</a>\r\n[f][src] and [g][src]\r\n## Team rota\r\n\r\n[src]: {setup}?plain=1#L3 'Source'\r\n"
}

test "sure suggestions are written in each form of link, and a second run changes nothing"
    with scenarios {
  source = forms_of("setup.md", "logo.png")
  with_files(
    [
      ("docs/a.md", source.bytes),
      ("docs/guide/setup.md", "# Install\n"),
      ("docs/img/logo.png", ""),
    ],
    () => {
      plain = run_command("docs")
      expect plain.stdout.lines().size == 5 and read_file("docs/a.md") == source

      left = "docs/a.md:1:31: no such anchor: #team (likely: #team-rota)"
      summary = "linkcheck: checked 2 pages, found 1 broken link"
      expect run_command("--fix docs") == CommandResult {
        exit_code: 1,
        stdout: lines([
          "docs/a.md:1:1: fixed: setup.md#install -> guide/setup.md#install",
          "docs/a.md:2:17: fixed: logo.png -> img/logo.png",
          "docs/a.md:2:44: fixed: setup.md -> guide/setup.md",
          "docs/a.md:6:1: fixed: setup.md?plain=1#L3 -> guide/setup.md?plain=1#L3",
          left,
        ]),
        stderr: lines(["linkcheck: fixed 4 links in 1 page", summary]),
      }

      expect run_command("--fix docs") == CommandResult {
        exit_code: 1,
        stdout: lines([left]),
        stderr: lines(["linkcheck: fixed 0 links in 0 pages", summary]),
      }

      expect read_file("docs/a.md") == forms_of("guide/setup.md", "img/logo.png")
    },
  )
}

test "a run that fixes every link succeeds" with scenarios {
  with_files(
    [
      ("docs/a.md", "[a](On_Call.md#First_Steps)\n[b](ops/README.md)\n"),
      ("docs/on-call.md", "# First steps\n[c](#First-Steps)\n"),
      ("docs/team/ops/README.md", "[d](../a.md)\n"),
    ],
    () => {
      result = run_command("--fix docs")
      expect result.exit_code == 0 and result.stderr.contains("fixed 4 links in 3 pages")
      expect result.stdout == lines([
        "docs/a.md:1:1: fixed: On_Call.md#First_Steps -> on-call.md#first-steps",
        "docs/a.md:2:1: fixed: ops/README.md -> team/ops/README.md",
        "docs/on-call.md:2:1: fixed: #First-Steps -> #first-steps",
        "docs/team/ops/README.md:1:1: fixed: ../a.md -> ../../a.md",
      ])
    },
  )
}

test "a guess is neither written nor asked about" with scenarios {
  source = "[a](faq.md)\n[b](rota.md#zebra)\n[c](app/guide.md#backups)\n[d](old/README.md)\n[e](0007-use-postgres.md)\n[f][hand_book]\n\n[hand-book]: a.md\n"
  with_files(
    [
      ("docs/a.md", source),
      ("docs/app/faq.md", ""),
      ("docs/db/faq.md", ""),
      ("docs/app/rota.md", "# Weeks\n"),
      ("docs/app/guide.md", "# Intro\n"),
      ("docs/db/guide.md", "# Backups\n"),
      ("docs/db/README.md", ""),
      ("docs/0008-use-postgres.md", ""),
    ],
    () => {
      expect run_command("--fix docs", input: "1\n1\n") == CommandResult {
        exit_code: 1,
        stdout: lines([
          "docs/a.md:1:1: no such file: faq.md (equally likely: app/faq.md, db/faq.md)",
          "docs/a.md:2:1: no such file: rota.md#zebra (likely: app/rota.md)",
          "docs/a.md:3:1: no such anchor: app/guide.md#backups (likely: db/guide.md#backups)",
          "docs/a.md:4:1: no such file: old/README.md (likely: db/README.md)",
          "docs/a.md:5:1: no such file: 0007-use-postgres.md (likely: 0008-use-postgres.md)",
          "docs/a.md:6:1: undefined reference: [hand_book] (likely: [hand-book])",
        ]),
        stderr: "linkcheck: fixed 0 links in 0 pages\nlinkcheck: checked 8 pages, found 6 broken links\n",
      }

      expect read_file("docs/a.md") == source
    },
  )
}

test "a link isn't sent into the folder of another version or team" with scenarios {
  with_files(
    [
      ("docs/v2.0/a.md", "[Linux](install/linux.md)\n"),
      ("docs/v1.0/install/linux.md", ""),
      ("docs/v2.0/setup/linux.md", ""),
      ("docs/team-b/a.md", "[Rota](people/rota.md)\n"),
      ("docs/team-a/people/rota.md", ""),
      ("docs/team-b/rota.md", ""),
    ],
    () => {
      result = run_command("--fix docs")
      expect result.exit_code == 1 and result.stderr.contains("fixed 0 links")
      expect result.stdout == lines([
        "docs/team-b/a.md:1:1: no such file: people/rota.md (equally likely: ../team-a/people/rota.md, rota.md)",
        "docs/v2.0/a.md:1:1: no such file: install/linux.md (equally likely: ../v1.0/install/linux.md, setup/linux.md)",
      ])
    },
  )
}

test "a link isn't sent to one of several namesakes, though one of them is likelier"
    with scenarios {
  with_files(
    [
      (
        "docs/a.md",
        "![a](img/Logo.png)\n[b](v1/setup.md#install)\n[c](ops/README.md)\n[d](app/faq.md#First-Steps)\n[e](rota.md)\n",
      ),
      ("docs/img/logo.png", ""),
      ("docs/old/Logo.png", ""),
      ("docs/archive/v1/setup.md", "# Installation\n"),
      ("docs/v2/setup.md", "# Install\n"),
      ("docs/team/ops/README.md", ""),
      ("docs/db/README.md", ""),
      ("docs/app/faq.md", "# First steps\n"),
      ("docs/db/faq.md", ""),
      ("docs/team/rota.md", ""),
    ],
    () => {
      result = run_command("--fix docs")
      expect result.exit_code == 1 and result.stderr.contains("fixed 3 links in 1 page")
      expect result.stdout == lines([
        "docs/a.md:3:1: fixed: ops/README.md -> team/ops/README.md",
        "docs/a.md:4:1: fixed: app/faq.md#First-Steps -> app/faq.md#first-steps",
        "docs/a.md:5:1: fixed: rota.md -> team/rota.md",
        "docs/a.md:1:1: no such file: img/Logo.png (likely: old/Logo.png)",
        "docs/a.md:2:1: no such file: v1/setup.md#install (likely: v2/setup.md#install)",
      ])
    },
  )
}

test "a link from the top gets another file only if I choose it" with scenarios {
  with_files(
    [
      (
        "docs/a.md",
        "[a](/docs/guide.md)\n[b](/guide.md#First-Steps)\n[c](/rota.md)\n[d](rota.md)\n",
      ),
      ("docs/guide.md", "# First steps\n"),
      ("docs/team/rota.md", ""),
    ],
    () => {
      left = "docs/a.md:1:1: no such file: /docs/guide.md (likely: /guide.md)"
      fixed = run_command("--fix docs")
      expect fixed.exit_code == 1 and fixed.stderr.contains("fixed 2 links in 1 page")
      expect fixed.stdout == lines([
        "docs/a.md:2:1: fixed: /guide.md#First-Steps -> /guide.md#first-steps",
        "docs/a.md:4:1: fixed: rota.md -> team/rota.md",
        left,
        "docs/a.md:3:1: no such file: /rota.md (likely: /team/rota.md)",
      ])

      asked = run_command("--ask docs", input: "\n1\n")
      expect asked.exit_code == 1 and asked.stderr.contains("fixed 1 link in 1 page")
      expect asked.stdout == lines(["docs/a.md:3:1: fixed: /rota.md -> /team/rota.md", left])
    },
  )
}

test "a text that's its link's URL is fixed too, and a plain check says nothing of it"
    with scenarios {
  source = "Edit [@](@) or [z](zebra.md).\n"
  moved = source.replace("@", "ops/setup.md")
  with_files([("docs/a.md", moved.bytes), ("docs/guide/setup.md", "# Install\n")], () => {
    expect run_command("docs").stdout == lines([
      "docs/a.md:1:6: no such file: ops/setup.md (likely: guide/setup.md)",
      "docs/a.md:1:38: no such file: zebra.md",
    ])
    expect run_command("--fix docs") == CommandResult {
      exit_code: 1,
      stdout: lines([
        "docs/a.md:1:6: fixed: ops/setup.md -> guide/setup.md (and its text)",
        "docs/a.md:1:42: no such file: zebra.md",
      ]),
      stderr: "linkcheck: fixed 1 link in 1 page\nlinkcheck: checked 2 pages, found 1 broken link\n",
    }

    expect read_file("docs/a.md") == source.replace("@", "guide/setup.md")
  })
}

// Fixes docs/a.md, and expects it to become `fixed` by the changes that are `listed`.
fn check_fixing(source: Str, fixed: Str, listed: [Str]) {
  with_files(
    [
      ("docs/a.md", source),
      ("docs/guide/setup.md", "# Install\n"),
      ("docs/img/logo.png", ""),
      ("docs/on call/rota.md", ""),
      ("docs/tools/run.sh", ""),
    ],
    () => {
      result = run_command("--fix docs")
      expect result.exit_code == 0 and result.stdout == lines(listed)
      expect result.stderr.starts_with("linkcheck: fixed {listed.size} link")
      expect read_file("docs/a.md") == fixed
    },
  )
}

test "the new text is the new URL as it's written, inside any backticks" with scenarios {
  check_fixing(
    "[`run.sh`](./run.sh)\r\n[./setup.md#Install](<setup.md#Install> \"setup.md\")\r\n\n| Page |\n|-|\n| [rota.md](rota.md) |\n",
    "[`tools/run.sh`](tools/run.sh)\r\n[guide/setup.md#install](<guide/setup.md#install> \"setup.md\")\r\n\n| Page |\n|-|\n| [on%20call/rota.md](on%20call/rota.md) |\n",
    [
      "docs/a.md:1:1: fixed: ./run.sh -> tools/run.sh (and its text)",
      "docs/a.md:2:1: fixed: setup.md#Install -> guide/setup.md#install (and its text)",
      "docs/a.md:6:3: fixed: rota.md -> on%20call/rota.md (and its text)",
    ],
  )
}

fn fragments_in(folder: Str) -> Text {
  """
    [@manual.pdf#page=12](@manual.pdf#page=12) [z](zebra.md)
    See <video src="@demo.mp4#t=10,20"></video>
    [a](@api.html#/pets/list)
    ![b](@icons.svg#svgView(viewBox(0,0,32,32)))
    [c](@manual.pdf#page=2&search=R%26D)
    """.replace("@", folder)
}

test "a file that isn't a page keeps my fragment" with scenarios {
  with_files([("docs/a.md", fragments_in("").bytes)], () => {
    for name in ["manual.pdf", "demo.mp4", "api.html", "icons.svg"] {
      write_file("docs/files/{name}", "")
    }

    expect run_command("docs").stdout.contains("(likely: files/manual.pdf#page=12)")
    result = run_command("--fix docs")
    expect result.exit_code == 1 and result.stderr.contains("fixed 5 links in 1 page")
    expect result.stdout == lines([
      "docs/a.md:1:1: fixed: manual.pdf#page=12 -> files/manual.pdf#page=12 (and its text)",
      "docs/a.md:2:5: fixed: demo.mp4#t=10,20 -> files/demo.mp4#t=10,20",
      "docs/a.md:3:1: fixed: api.html#/pets/list -> files/api.html#/pets/list",
      "docs/a.md:4:1: fixed: icons.svg#svgView(viewBox(0,0,32,32)) -> files/icons.svg#svgView(viewBox(0,0,32,32))",
      "docs/a.md:5:1: fixed: manual.pdf#page=2&search=R%26D -> files/manual.pdf#page=2&search=R%26D",
      "docs/a.md:1:54: no such file: zebra.md",
    ])
    expect read_file("docs/a.md") == fragments_in("files/")
  })
}

test "a fragment that's kept has my own escapes, though the old URL is printed without them"
    with scenarios {
  source = "[a](@#page=2&amp;zoom=50) [z](zebra.md)\nSee <a href=\"@#a&amp;b\">b</a>\n[c](@#)\n[d](@#x\\))\n"
  with_files([("docs/files/manual.pdf", "")], () => {
    write_file("docs/a.md", source.replace("@", "manual.pdf"))
    result = run_command("--fix docs")
    expect result.exit_code == 1
    expect result.stdout == lines([
      "docs/a.md:1:1: fixed: manual.pdf#page=2&zoom=50 -> files/manual.pdf#page=2&amp;zoom=50",
      "docs/a.md:2:5: fixed: manual.pdf#a&b -> files/manual.pdf#a&amp;b",
      "docs/a.md:3:1: fixed: manual.pdf# -> files/manual.pdf#",
      `docs/a.md:4:1: fixed: manual.pdf#x) -> files/manual.pdf#x\)`,
      "docs/a.md:1:42: no such file: zebra.md",
    ])
    expect read_file("docs/a.md") == source.replace("@", "files/manual.pdf")
  })
}

test "any other text stays, and so does that of a link that works" with scenarios {
  source = "[see setup.md](@)\n[setup.md](@#install)\n[Setup.md](@)\n[**setup.md**](@)\n[setup.md](guide/setup.md)\n"
  check_fixing(source.replace("@", "setup.md"), source.replace("@", "guide/setup.md"), [
    "docs/a.md:1:1: fixed: setup.md -> guide/setup.md",
    "docs/a.md:2:1: fixed: setup.md#install -> guide/setup.md#install",
    "docs/a.md:3:1: fixed: setup.md -> guide/setup.md",
    "docs/a.md:4:1: fixed: setup.md -> guide/setup.md",
  ])
}

test "the text of an image, an HTML link or a reference stays" with scenarios {
  source = "![logo.png]($logo.png)\nSee <a href=\"@\">setup.md</a>, [setup.md] and `[setup.md](setup.md)`.\n\n[setup.md]: @\n"
  check_fixing(
    source.replace("$", "").replace("@", "setup.md"),
    source.replace("$", "img/").replace("@", "guide/setup.md"),
    [
      "docs/a.md:1:1: fixed: logo.png -> img/logo.png",
      "docs/a.md:2:5: fixed: setup.md -> guide/setup.md",
      "docs/a.md:4:1: fixed: setup.md -> guide/setup.md",
    ],
  )
}

test "links share a question whatever their texts, and each text gets its own URL" with scenarios {
  with_files(
    [
      ("docs/a.md", "[faq.md](faq.md) [z](zebra.md)\n[questions](faq.md)\n"),
      ("docs/app/faq.md", ""),
      ("docs/db/faq.md", ""),
      ("docs/team/b.md", "[../faq.md](../faq.md)\n"),
    ],
    () => {
      result = run_command("--ask docs", input: "2\n")
      expect result.exit_code == 1 and result.stderr.contains("fixed 3 links in 2 pages")
      expect result.stdout == lines([
        "docs/a.md:1:1: fixed: faq.md -> db/faq.md (and its text)",
        "docs/a.md:2:1: fixed: faq.md -> db/faq.md",
        "docs/team/b.md:1:1: fixed: ../faq.md -> ../db/faq.md (and its text)",
        "docs/a.md:1:24: no such file: zebra.md",
      ])
      expect read_file("docs/team/b.md") == "[../db/faq.md](../db/faq.md)\n"
    },
  )
}

test "I'm told of a text that stays for the sake of a link to its heading" with scenarios {
  with_files(
    [("d/a.md", "# [c/b.md](c/b.md)\n[c/b.md](c/b.md)"), ("d/b.md", "[x](a.md#cbmd)")],
    () => {
      expect run_command("--fix d") == CommandResult {
        exit_code: 0,
        stdout: "d/a.md:1:3: fixed: c/b.md -> b.md\nd/a.md:2:1: fixed: c/b.md -> b.md (and its text)\n",
        stderr: lines([
          "linkcheck: d/a.md:1:3: text not changed (it would break a working link): c/b.md -> b.md",
          "linkcheck: fixed 2 links in 1 page",
          "linkcheck: checked 2 pages, found 0 broken links",
        ]),
      }

      expect read_file("d/a.md") == "# [c/b.md](b.md)\n[b.md](b.md)"
    },
  )
}

test "a read-only page is left, and the others are still fixed" with scenarios {
  with_files([("d/a.md", "[x](B.md)"), ("d/b.md", "[x](A.md)")], () => {
    main_host().edit_disk((edit disk) => {
      with Fs, Disk, FileInfo, FileControl = edit disk { file_details.chmod("d/a.md", 0o444) }
    })

    expect run_command("--fix d") == CommandResult {
      exit_code: 2,
      stdout: "d/b.md:1:1: fixed: A.md -> a.md\nd/a.md:1:1: no such file: B.md (likely: b.md)\n",
      stderr: lines([
        "linkcheck: can't save d/a.md: it's read-only",
        "linkcheck: fixed 1 link in 1 page",
        "linkcheck: checked 2 pages, found 1 broken link",
      ]),
    }
  })
}

test "a symbolic link isn't written, and what works where it stands isn't broken" with scenarios {
  with_files([("d/a.md", "[x](setup.md)"), ("d/e/setup.md", ""), ("out.md", "[x](A.md)")], () => {
    main_host().edit_disk((edit disk) => {
      with Fs, Disk, FileInfo, FileControl = edit disk {
        file_details.make_symlink("../a.md", "d/e/link.md")
        file_details.make_symlink("../out.md", "d/out.md")
      }
    })

    expect run_command("--fix d") == CommandResult {
      exit_code: 1,
      stdout: run_command("d").stdout,
      stderr: lines([
        "linkcheck: d/a.md:1:1: not fixed (it would break a working link): setup.md -> e/setup.md",
        "linkcheck: not fixing d/out.md: it's a symbolic link",
        "linkcheck: fixed 0 links in 0 pages",
        "linkcheck: checked 4 pages, found 2 broken links",
      ]),
    }

    expect read_file("d/a.md") == "[x](setup.md)" and read_file("out.md") == "[x](A.md)"
  })
}

test "a question covers the links that share it, and is asked until it's answered" with scenarios {
  with_files(
    [
      (
        "docs/a.md",
        "[a](guide/setup.md#install)\n[b](0007-use-postgres.md)\n[c](rota.md)\n[d](zebra.md)\n[e][handbok] and [handbok][]\n\n[handbook]: a.md\n",
      ),
      ("docs/0008-use-postgres.md", ""),
      ("docs/guide/rota.md", "[f](setup.md#install)\n"),
      ("docs/guide/setup.md", "## Install on Linux\n\n## Install on Mac\n"),
    ],
    () => {
      prompt = "Type a number, nothing to skip this, or q to skip the rest."
      first = lines([
        "docs/a.md:1:1: no such anchor: guide/setup.md#install (2 links)",
        "  1. guide/setup.md#install-on-linux",
        "  2. guide/setup.md#install-on-mac",
        prompt,
      ])
      expect run_command("--ask docs", input: "3\nyes\n2\n\n1\n".replace("\n", each("\n", "\r\n")))
        == CommandResult {
          exit_code: 1,
          stdout: lines([
            "docs/a.md:1:1: fixed: guide/setup.md#install -> guide/setup.md#install-on-mac",
            "docs/a.md:3:1: fixed: rota.md -> guide/rota.md",
            "docs/a.md:5:1: fixed: [handbok] -> [handbook]",
            "docs/a.md:5:18: fixed: [handbok] -> [handbook]",
            "docs/guide/rota.md:1:1: fixed: setup.md#install -> setup.md#install-on-mac",
            "docs/a.md:2:1: no such file: 0007-use-postgres.md (likely: 0008-use-postgres.md)",
            "docs/a.md:4:1: no such file: zebra.md",
          ]),
          stderr: first.repeat(3) + lines([
            "docs/a.md:2:1: no such file: 0007-use-postgres.md (1 link)",
            "  1. 0008-use-postgres.md",
            prompt,
            "docs/a.md:5:1: undefined reference: [handbok] (2 links)",
            "  1. [handbook]",
            prompt,
            "linkcheck: fixed 5 links in 2 pages",
            "linkcheck: checked 4 pages, found 2 broken links",
          ]),
        }

      expect read_file("docs/a.md")
        == "[a](guide/setup.md#install-on-mac)\n[b](0007-use-postgres.md)\n[c](guide/rota.md)\n[d](zebra.md)\n[e][handbook] and [handbook][]\n\n[handbook]: a.md\n"
    },
  )
}

test "one answer gives each use of a label its own spelling, in a table or outside" with scenarios {
  with_files(
    [("docs/a.md", "[a][inout]\n\n|[b][inout]|[z](zebra.md)|\n|-|-|\n\n[in|out]: a.md\n")],
    () => {
      result = run_command("--ask docs", input: "1\n")
      expect result.exit_code == 1
      expect result.stdout == lines([
        "docs/a.md:1:1: fixed: [inout] -> [in|out]",
        `docs/a.md:3:2: fixed: [inout] -> [in\|out]`,
        "docs/a.md:3:15: no such file: zebra.md",
      ])
    },
  )
}

test "sure fixes and earlier answers are written after q, or the end of input" with scenarios {
  with_files(
    [
      (
        "docs/a.md",
        "[a](#team)\n[b](#install)\n[c](#Team-Rota)\n[d](#rota)\n\n## Team rota\n\n## Installation\n",
      ),
    ],
    () => {
      result = run_command("--ask docs", input: each("1\nq\n1\n", "1\n", "1"))
      expect result.exit_code == 1 and not result.stderr.contains("#rota")
      expect result.stdout == lines([
        "docs/a.md:1:1: fixed: #team -> #team-rota",
        "docs/a.md:3:1: fixed: #Team-Rota -> #team-rota",
        "docs/a.md:2:1: no such anchor: #install (likely: #installation)",
        "docs/a.md:4:1: no such anchor: #rota (likely: #team-rota)",
      ])
    },
  )
}

test "a suggestion that a fix brings to light waits for the next run" with scenarios {
  with_files(
    [
      ("docs/a.md", "[a][handbok] and [b][handbook]\n\n[handbook]: book.md\n"),
      ("docs/guide/book.md", ""),
    ],
    () => {
      result = run_command("--fix --ask docs", input: "1\n")
      expect result.exit_code == 1
      expect result.stdout == lines([
        "docs/a.md:3:1: fixed: book.md -> guide/book.md",
        "docs/a.md:1:1: undefined reference: [handbok] (likely: [handbook])",
      ])
      expect run_command("--fix --ask docs", input: "1\n").exit_code == 0
    },
  )
}

test "an answer that would break a working link isn't written" with scenarios {
  with_files(
    [
      ("docs/a.md", "## See [it][handbok]\n\n[handbook]: b.md\n"),
      ("docs/b.md", "[x](a.md#see-ithandbok)\n"),
    ],
    () => {
      result = run_command("--ask docs", input: "1\n")
      expect result.exit_code == 1
      expect result.stdout == "docs/a.md:1:8: undefined reference: [handbok] (likely: [handbook])\n"
      expect result.stderr.contains(lines([
        "linkcheck: docs/a.md:1:8: not fixed (it would break a working link): [handbok] -> [handbook]",
        "linkcheck: fixed 0 links in 0 pages",
      ]))
    },
  )
}

// Writes a file while the one question waits, and then chooses its first suggestion.
fn answer_after_writing(path: Str, text: Str) -> CommandResult {
  process = start_command("--ask d")
  expect scenarios.becomes_true(1m, () => process.stderr().contains("Type a number"))
  write_file(path, text)
  process.type_text("1\n")
  exit_code = process.wait_for_exit(1m) else panic("it never ended")
  CommandResult { exit_code, stdout: process.stdout(), stderr: process.stderr() }
}

test "a page that I edit while a question waits is left, and the others are fixed" with scenarios {
  with_files([("d/a.md", "[x](b.md#team)"), ("d/b.md", "[x](A.md)\n# Teams")], () => {
    result = answer_after_writing("d/a.md", "[y](b.md#team)")
    expect result.exit_code == 2 and read_file("d/a.md") == "[y](b.md#team)"
    expect result.stdout.starts_with("d/b.md:1:1: fixed: A.md -> a.md\nd/a.md:1:1: no such anchor")
    expect result.stderr.contains("can't save d/a.md: it has changed since it was read\n")
  })
}

test "a fix isn't written if I edit its target away, or link to what it would change"
    with scenarios {
  source = each("[x](b.md#team)", "# [A][handbok]\n[handbook]: b.md")
  with_files([("d/a.md", source), ("d/b.md", "# Teams")], () => {
    result = answer_after_writing("d/b.md", "[x](a.md#ahandbok)")
    expect result.exit_code == 1 and result.stdout == run_command("d").stdout
    expect result.stderr.contains("not fixed") and read_file("d/a.md") == source
  })
}

test "a sure fix isn't written if I add a namesake while a question waits" with scenarios {
  with_files([("d/a.md", "[x](faq.md)\n[y](#team)\n# Teams"), ("d/b/faq.md", "")], () => {
    result = answer_after_writing("d/FAQ.md", "")
    expect result.exit_code == 1 and read_file("d/a.md") == "[x](faq.md)\n[y](#teams)\n# Teams"
    expect result.stderr.contains(
      "d/a.md:1:1: not fixed (the files have changed since they were checked): faq.md -> b/faq.md\n"
    )
  })
}

test "a page is replaced whole or not at all, whatever fails" with scenarios {
  with_files([("d/a.md", "[x](B.md)\n[y](#Teams)\n# Teams"), ("d/b.md", "")], () => {
    // If the disk fails to sync a page, the run says so. The next has nothing to fix, and so
    // doesn't touch the page, which a power cut can still put back as it was.
    scenarios.check_all_or_nothing("--fix d", reads: ["d"], second_run_lasts: false)
  })
}

test "two runs at once fix each link once" with scenarios {
  run_as_written()  // The other tests here are rerun with damaged inputs.
  with_files([("d/a.md", "[x](B.md)"), ("d/b.md", "[x](A.md)")], () => {
    operation = each(1..=60)
    (first, second) = sim.pause_at_file_operation(
      operation,
      1m,
      () => run_command("--fix d"),
      _ => run_command("--fix d"),
    )
    if operation == 60 { expect second is none }  // So no operation was left out.
    expect (first.stdout + (second?.stdout else "")).count("fixed:") == 2
    expect read_file("d/a.md") == "[x](b.md)" and read_file("d/b.md") == "[x](a.md)"
  })
}

// The drawn pages below are d/a.md and d/b.md. Each URL names something in the first, or in
// d/guide/setup.md. `sure` is what --fix has to write for it.
table Url   | text: Str                 | sure: Str? {
  working   | "/guide/setup.md#teams"   | none
  old_title | "/a.md#see-ithandbok"     | none
  new_title | "/a.md#see-it"            | none
  url_title | "/a.md#at-setupmdabteams" | none
  moved     | "setup.md?a&b#teams"      | "guide/setup.md?a&b#teams"
  respelled | "Guide/setup.md#TEAMS"    | "guide/setup.md#teams"
  top_moved | "/setup.md#teams"         | none
  top_there | "/guide/setup.md#TEAMS"   | "/guide/setup.md#teams"
  reworded  | "/guide/setup.md#team"    | none
  renamed   | "/guide/setups.md"        | none
  gone      | "/zebra.md"               | none
}

// Each `@` is the URL or the label, `$` is a name of its own, and the link is on the last line. A
// `%` is a text that's the URL.
table Form  | text: Str                       | is_label: Bool {
  inline    | "é `[a](/setup.md)` [a](@ 'b')" | false
  bracketed | "> - a\n>   ![a](<@>)"          | false
  tag       | "<p>\n<a title=a href=\" @ \">" | false
  defined   | "[a][$] [$]\n\n[$]: @ (b)"      | false
  cell      | "|a|\n|-|\n|[a](@)|"            | false
  echo      | "é [%](@)"                      | false
  code_echo | "|a|\n|-|\n|[`%`](<@>)|"        | false
  url_title | "## At [%](@)"                  | false
  label     | "[a][@]"                        | true
  collapsed | "[@][]"                         | true
  nested    | "[see [it][@]](/a.md)"          | true
  heading   | "## See [it][@]"                | true
}

table Ending | text: Str {
  lf         | "\n"
  cr_lf      | "\r\n"
  cr         | "\r"
}

type Part { form: Form, url: Url }

fn Part.written(self) -> Str {
  if @form.is_label { "handbok" } else { @url.text }
}

type DrawnPage { parts: List<Part>, ending: Ending, has_mark: Bool }

// Returns the line of each part's link.
fn DrawnPage.link_lines(self) -> List<Int> {
  var found = List<Int>(), line = -1
  for part in @parts {
    line += 1 + part.form.text.lines().size
    found.push(line)
  }

  found
}

// What's written in place of a URL or a label, and whether the link's text gets it too.
type Change { written: Text, with_text: Bool = false }

// `changes` has those of some parts, by their lines.
fn DrawnPage.source(self, changes: Map<Int, Change>) -> Text {
  var text = if @has_mark { "\u{feff}" } else { "" }
  for at, line in @link_lines() {
    part = @parts[at]
    change = changes.get(line) else Change { written: part.written() }
    shown = if change.with_text { change.written[..] } else { part.written() }
    text.add(
      part.form.text.replace("$", "r{at}").replace("%", shown).replace("@", change.written) + "\n\n"
    )
  }

  (text + "## See it\n[handbook]: /a.md").replace("\n", @ending.text)
}

// Returns the lines of a page that some output names, each with any new URL or label that it gives.
fn said_of(path: Str, output: [Str]) -> Map<Int, Change> {
  Map.of_pairs(output.filter_map(line => {
    (number, rest) = (try line.strip_prefix("{path}:")).cut(':')
    change = (try rest).cut_text(" -> ").1 else ""
    (target, remark) = change.cut(' ')
    written = target.trim_prefix("[").trim_suffix("]")
    (try number.to_int(), Change { written, with_text: remark is some("(and its text)") })
  }))
}

table Reply | line: Str {
  first     | "1\n"
  skip      | "\n"
  other     | "9\n"
  quit      | "q\n"
}

test "just what's listed is changed, it works, and no other link is broken" (
  first: DrawnPage,
  second: DrawnPage,
  replies: List<Reply>?,
) with scenarios {
  pages = [("d/a.md", first), ("d/b.md", second)]
  links_to_url_title =
    (first.parts + second.parts).any(part => part.written() == Url.url_title.text)
  with_files([("d/guide/setup.md", "# Teams")], () => {
    for (path, page) in pages { write_file(path, page.source(Map())) }
    before = run_command("d").stdout
    input = (replies else []).map(reply => reply.line).join("")
    result = run_command(if replies is none { "--fix d" } else { "--ask d" }, input: input)
    after = run_command("d")
    expect result.stdout.ends_with(after.stdout) and result.exit_code == after.exit_code
    expect result.stderr.ends_with(after.stderr)

    listed = result.stdout.trim_suffix(after.stdout).lines()
    for (path, page) in pages {
      changes = said_of(path, listed)
      expect read_file(path) == page.source(changes)
      expect Set.of(said_of(path, after.stdout.lines()).keys())
        == Set.of(said_of(path, before.lines()).keys().filter(line => not changes.has(line)))
      for at, line in page.link_lines() {
        part = page.parts[at]
        sure = if part.form.is_label { none } else { part.url.sure }
        if sure is some(url) { expect changes.get(line)?.written == "{url}" }
        if sure is none and not input.contains("1") { expect not changes.has(line) }
        if part.form == :nested { expect not changes.has(line) }

        // A text follows its URL, except in a heading that a link or an answer may lead to.
        may_stay = part.form == :url_title
          and (input.contains("1") or (part.url == :moved and links_to_url_title))
        if changes.get(line) is some(change) and not may_stay {
          expect change.with_text == part.form.text.has('%')
        }

        // This link leads to the last heading of d/a.md, which mustn't lose its anchor.
        if not part.form.is_label and part.url == :new_title {
          expect not (read_file("d/a.md") else "").contains("## See [it][handbook]")
        }
      }
    }

    if replies is none { expect run_command("--fix d").stdout == after.stdout }
  })
}
