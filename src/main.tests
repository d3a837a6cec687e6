// What the command prints, and how it exits. The tests in end_to_end/ run it on the other subjects.
import server/scenarios { CommandResult, run_command, start_command, write_file }
import ./end_to_end/machine { expect_report, with_files }

const home = """
  ---
  title: Home
  ---
  # Welcome

  Start with [the *setup*](guide/setup.md#install-1), or read the [FAQ][] and [the licence](../LICENSE).
  ![Logo](<img/our logo.png> "Us") <a href="#welcome">Up</a> [Elsewhere](https://example.com/gone.md)

  | Syntax | Meaning |
  | --- | --- |
  | `[a](gone.md)` | a link[^1] |

  > - ```md
  >   [a](gone.md)
  >   ```

  [faq]: guide/setup.md#qa
  [^1]: See [the guide](guide/).
  """

const setup = "Install\n===\n## Install\n## Q&amp;A\n[Home](/README.md#welcome)\n"

fn with_handbook(scene: fn()) {
  with_files(
    [
      ("docs/README.md", home),
      ("docs/guide/setup.md", setup),
      ("docs/img/our logo.png", ""),
      ("LICENSE", ""),
    ],
    scene,
  )
}

test "a sound handbook passes" with scenarios {
  with_handbook(() => {
    expect run_command("docs")
      == CommandResult { stderr: "linkcheck: checked 2 pages, found 0 broken links\n" }
  })
}

test "each failure is printed by file, line and column" with scenarios {
  with_handbook(() => {
    write_file("docs/z.md", "[a](zebra.md)")
    write_file("docs/guide/a.md", "é [a](setup.md#zebra)\n\n[b][c] [d]\n\n[d]: ../../zebra")
    expected = """
      docs/guide/a.md:1:3: no such anchor: setup.md#zebra
      docs/guide/a.md:3:1: undefined reference: [c]
      docs/guide/a.md:5:1: no such file: ../../zebra
      docs/z.md:1:1: no such file: zebra.md

      """
    expect run_command(each("docs", "docs/")) == CommandResult {
      exit_code: 1,
      stdout: expected,
      stderr: "linkcheck: checked 4 pages, found 4 broken links\n",
    }
  })
}

test "a column counts characters, whatever ends the lines and whatever is left unfinished"
    with scenarios {
  expect_report(
    [
      (
        "docs/a.md",
        "\u{feff}é日\t[a](zebra.md)\r\n> - [b](zebra.md)\r\r<ab:[c](?<#intro)>\n\n[d](my file.md) [e](#intro)\n\n# 1 Intro\n",
      ),
    ],
    [
      "docs/a.md:1:4: no such file: zebra.md",
      "docs/a.md:2:5: no such file: zebra.md",
      "docs/a.md:4:5: no such anchor: ?<#intro",
      "docs/a.md:6:17: no such anchor: #intro (likely: #1-intro)",
    ],
  )
}

test "a page can't send control characters to the terminal" with scenarios {
  with_files([("a.md", "[a](x&#27;&#10;y)")], () => {
    expect run_command(".").stdout == "a.md:1:1: no such file: x\u{fffd}\u{fffd}y\n"
  })
}

test "a page that can't be read fails the run, and the others are still checked" with scenarios {
  with_files([("d/a.md", "[b](b.md#c) [z](zebra.md)"), ("d/b.md", [0xe9])], () => {
    expect run_command("d") == CommandResult {
      exit_code: 2,
      stdout: "d/a.md:1:1: can't be checked (it isn't UTF-8 text): b.md#c\nd/a.md:1:13: no such file: zebra.md\n",
      stderr: "linkcheck: can't read d/b.md: it isn't UTF-8 text\nlinkcheck: checked 1 page, found 1 broken link\n",
    }
  })
}

test "an unreadable page outside the folder matters only if a link needs it" with scenarios {
  with_files([("d/a.md", "[b](../b.md)"), ("b.md", [0xe9])], () => {
    expect run_command("d").exit_code == 0
    write_file("d/a.md", "[b](../b.md#c)")
    expect run_command("d").exit_code == 2
  })
}

test "the operand has to be a folder" with scenarios {
  with_handbook(() => {
    expect run_command(each("", "gone", "docs/README.md")).exit_code == 2
    expect run_command("gone").stdout == ""
    expect run_command("gone").stderr
      .starts_with("linkcheck: can't read gone: no such file or folder\n")
    expect run_command("--help").stdout.contains("usage")
  })
}

test "a reader that goes away ends the tool with 141" with scenarios {
  with_files([("a.md", "[a](zebra.md)")], () => {
    process = start_command(".")
    process.close_output()
    expect process.wait_for_exit(1m) == 141
  })
}
