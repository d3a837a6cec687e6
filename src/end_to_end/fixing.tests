// Which suggestions --fix writes without asking, and how it writes their URLs.
import server/scenarios { CommandResult, read_file, run_command, write_file }
import ./machine { lines, with_files }

fn forms_of(setup: Str, logo: Str) -> Text {
  "[a]({setup}#install) & [b](#team)\r\n`[c](setup.md)` ![d](<{logo}> \"Logo\") or <a href='{setup}'>e</a>\r\n[f][src] and [g][src]\r\n## Team rota\r\n\r\n[src]: {setup}?plain=1#L3 'Source'\r\n"
}

test "sure suggestions are written in each form of link, and a second run changes nothing"
    with scenarios {
  source = forms_of("setup.md", "logo.png")
  with_files(
    [
      ("docs/a.md", source.bytes),
      ("docs/guide/setup.md", "# Install\n"),
      ("docs/img/logo.png", ""),
    ],
    () => {
      plain = run_command("docs")
      expect plain.stdout.lines().size == 5 and read_file("docs/a.md") == source

      left = "docs/a.md:1:31: no such anchor: #team (likely: #team-rota)"
      summary = "linkcheck: checked 2 pages, found 1 broken link"
      expect run_command("--fix docs") == CommandResult {
        exit_code: 1,
        stdout: lines([
          "docs/a.md:1:1: fixed: setup.md#install -> guide/setup.md#install",
          "docs/a.md:2:17: fixed: logo.png -> img/logo.png",
          "docs/a.md:2:44: fixed: setup.md -> guide/setup.md",
          "docs/a.md:6:1: fixed: setup.md?plain=1#L3 -> guide/setup.md?plain=1#L3",
          left,
        ]),
        stderr: lines(["linkcheck: fixed 4 links in 1 page", summary]),
      }

      expect run_command("--fix docs") == CommandResult {
        exit_code: 1,
        stdout: lines([left]),
        stderr: lines(["linkcheck: fixed 0 links in 0 pages", summary]),
      }

      expect read_file("docs/a.md") == forms_of("guide/setup.md", "img/logo.png")
    },
  )
}

test "a run that fixes every link succeeds" with scenarios {
  with_files(
    [
      ("docs/a.md", "[a](On_Call.md#First_Steps)\n[b](ops/README.md)\n"),
      ("docs/on-call.md", "# First steps\n[c](#First-Steps)\n"),
      ("docs/team/ops/README.md", "[d](../a.md)\n"),
    ],
    () => {
      result = run_command("--fix docs")
      expect result.exit_code == 0 and result.stderr.contains("fixed 4 links in 3 pages")
      expect result.stdout == lines([
        "docs/a.md:1:1: fixed: On_Call.md#First_Steps -> on-call.md#first-steps",
        "docs/a.md:2:1: fixed: ops/README.md -> team/ops/README.md",
        "docs/on-call.md:2:1: fixed: #First-Steps -> #first-steps",
        "docs/team/ops/README.md:1:1: fixed: ../a.md -> ../../a.md",
      ])
    },
  )
}

test "a guess is neither written nor asked about" with scenarios {
  source = "[a](faq.md)\n[b](rota.md#zebra)\n[c](app/guide.md#backups)\n[d](old/README.md)\n[e](0007-use-postgres.md)\n[f][hand_book]\n\n[hand-book]: a.md\n"
  with_files(
    [
      ("docs/a.md", source),
      ("docs/app/faq.md", ""),
      ("docs/db/faq.md", ""),
      ("docs/app/rota.md", "# Weeks\n"),
      ("docs/app/guide.md", "# Intro\n"),
      ("docs/db/guide.md", "# Backups\n"),
      ("docs/db/README.md", ""),
      ("docs/0008-use-postgres.md", ""),
    ],
    () => {
      expect run_command("--fix docs", input: "1\n1\n") == CommandResult {
        exit_code: 1,
        stdout: lines([
          "docs/a.md:1:1: no such file: faq.md (equally likely: app/faq.md, db/faq.md)",
          "docs/a.md:2:1: no such file: rota.md#zebra (likely: app/rota.md)",
          "docs/a.md:3:1: no such anchor: app/guide.md#backups (likely: db/guide.md#backups)",
          "docs/a.md:4:1: no such file: old/README.md (likely: db/README.md)",
          "docs/a.md:5:1: no such file: 0007-use-postgres.md (likely: 0008-use-postgres.md)",
          "docs/a.md:6:1: undefined reference: [hand_book] (likely: [hand-book])",
        ]),
        stderr: "linkcheck: fixed 0 links in 0 pages\nlinkcheck: checked 8 pages, found 6 broken links\n",
      }

      expect read_file("docs/a.md") == source
    },
  )
}

test "a link isn't sent into the folder of another version or team" with scenarios {
  with_files(
    [
      ("docs/v2.0/a.md", "[Linux](install/linux.md)\n"),
      ("docs/v1.0/install/linux.md", ""),
      ("docs/v2.0/setup/linux.md", ""),
      ("docs/team-b/a.md", "[Rota](people/rota.md)\n"),
      ("docs/team-a/people/rota.md", ""),
      ("docs/team-b/rota.md", ""),
    ],
    () => {
      result = run_command("--fix docs")
      expect result.exit_code == 1 and result.stderr.contains("fixed 0 links")
      expect result.stdout == lines([
        "docs/team-b/a.md:1:1: no such file: people/rota.md (equally likely: ../team-a/people/rota.md, rota.md)",
        "docs/v2.0/a.md:1:1: no such file: install/linux.md (equally likely: ../v1.0/install/linux.md, setup/linux.md)",
      ])
    },
  )
}

test "a link isn't sent to one of several namesakes, though one of them is likelier"
    with scenarios {
  with_files(
    [
      (
        "docs/a.md",
        "![a](img/Logo.png)\n[b](v1/setup.md#install)\n[c](ops/README.md)\n[d](app/faq.md#First-Steps)\n[e](rota.md)\n",
      ),
      ("docs/img/logo.png", ""),
      ("docs/old/Logo.png", ""),
      ("docs/archive/v1/setup.md", "# Installation\n"),
      ("docs/v2/setup.md", "# Install\n"),
      ("docs/team/ops/README.md", ""),
      ("docs/db/README.md", ""),
      ("docs/app/faq.md", "# First steps\n"),
      ("docs/db/faq.md", ""),
      ("docs/team/rota.md", ""),
    ],
    () => {
      result = run_command("--fix docs")
      expect result.exit_code == 1 and result.stderr.contains("fixed 3 links in 1 page")
      expect result.stdout == lines([
        "docs/a.md:3:1: fixed: ops/README.md -> team/ops/README.md",
        "docs/a.md:4:1: fixed: app/faq.md#First-Steps -> app/faq.md#first-steps",
        "docs/a.md:5:1: fixed: rota.md -> team/rota.md",
        "docs/a.md:1:1: no such file: img/Logo.png (likely: old/Logo.png)",
        "docs/a.md:2:1: no such file: v1/setup.md#install (likely: v2/setup.md#install)",
      ])
    },
  )
}

test "a link from the top gets another file only if I choose it" with scenarios {
  with_files(
    [
      (
        "docs/a.md",
        "[a](/docs/guide.md)\n[b](/guide.md#First-Steps)\n[c](/rota.md)\n[d](rota.md)\n",
      ),
      ("docs/guide.md", "# First steps\n"),
      ("docs/team/rota.md", ""),
    ],
    () => {
      left = "docs/a.md:1:1: no such file: /docs/guide.md (likely: /guide.md)"
      fixed = run_command("--fix docs")
      expect fixed.exit_code == 1 and fixed.stderr.contains("fixed 2 links in 1 page")
      expect fixed.stdout == lines([
        "docs/a.md:2:1: fixed: /guide.md#First-Steps -> /guide.md#first-steps",
        "docs/a.md:4:1: fixed: rota.md -> team/rota.md",
        left,
        "docs/a.md:3:1: no such file: /rota.md (likely: /team/rota.md)",
      ])

      asked = run_command("--ask docs", input: "\n1\n")
      expect asked.exit_code == 1 and asked.stderr.contains("fixed 1 link in 1 page")
      expect asked.stdout == lines(["docs/a.md:3:1: fixed: /rota.md -> /team/rota.md", left])
    },
  )
}

fn fragments_in(folder: Str) -> Text {
  """
    [@manual.pdf#page=12](@manual.pdf#page=12) [z](zebra.md)
    See <video src="@demo.mp4#t=10,20"></video>
    [a](@api.html#/pets/list)
    ![b](@icons.svg#svgView(viewBox(0,0,32,32)))
    [c](@manual.pdf#page=2&search=R%26D)
    """.replace("@", folder)
}

test "a file that isn't a page keeps my fragment" with scenarios {
  with_files([("docs/a.md", fragments_in("").bytes)], () => {
    for name in ["manual.pdf", "demo.mp4", "api.html", "icons.svg"] {
      write_file("docs/files/{name}", "")
    }

    expect run_command("docs").stdout.contains("(likely: files/manual.pdf#page=12)")
    result = run_command("--fix docs")
    expect result.exit_code == 1 and result.stderr.contains("fixed 5 links in 1 page")
    expect result.stdout == lines([
      "docs/a.md:1:1: fixed: manual.pdf#page=12 -> files/manual.pdf#page=12 (and its text)",
      "docs/a.md:2:5: fixed: demo.mp4#t=10,20 -> files/demo.mp4#t=10,20",
      "docs/a.md:3:1: fixed: api.html#/pets/list -> files/api.html#/pets/list",
      "docs/a.md:4:1: fixed: icons.svg#svgView(viewBox(0,0,32,32)) -> files/icons.svg#svgView(viewBox(0,0,32,32))",
      "docs/a.md:5:1: fixed: manual.pdf#page=2&search=R%26D -> files/manual.pdf#page=2&search=R%26D",
      "docs/a.md:1:54: no such file: zebra.md",
    ])
    expect read_file("docs/a.md") == fragments_in("files/")
  })
}

test "a fragment that's kept has my own escapes, though the old URL is printed without them"
    with scenarios {
  source = "[a](@#page=2&amp;zoom=50) [z](zebra.md)\nSee <a href=\"@#a&amp;b\">b</a>\n[c](@#)\n[d](@#x\\))\n"
  with_files([("docs/files/manual.pdf", "")], () => {
    write_file("docs/a.md", source.replace("@", "manual.pdf"))
    result = run_command("--fix docs")
    expect result.exit_code == 1
    expect result.stdout == lines([
      "docs/a.md:1:1: fixed: manual.pdf#page=2&zoom=50 -> files/manual.pdf#page=2&amp;zoom=50",
      "docs/a.md:2:5: fixed: manual.pdf#a&b -> files/manual.pdf#a&amp;b",
      "docs/a.md:3:1: fixed: manual.pdf# -> files/manual.pdf#",
      `docs/a.md:4:1: fixed: manual.pdf#x) -> files/manual.pdf#x\)`,
      "docs/a.md:1:42: no such file: zebra.md",
    ])
    expect read_file("docs/a.md") == source.replace("@", "files/manual.pdf")
  })
}
