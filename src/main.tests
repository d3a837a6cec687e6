// These tests run the real main on a simulated machine.
import server/scenarios { CommandResult, run_command, start_command, write_file }

fn with_files(files: [(Str, [u8])], scene: fn()) {
  scenarios.run(main, autostart: false, files: files, scene)
}

const home = """
  ---
  title: Home
  ---
  # Welcome

  Start with [the *setup*](guide/setup.md#install-1), or read the [FAQ][] and [the licence](../LICENSE).
  ![Logo](<img/our logo.png> "Us") <a href="#welcome">Up</a> [Elsewhere](https://example.com/gone.md)

  | Syntax | Meaning |
  | --- | --- |
  | `[a](gone.md)` | a link[^1] |

  > - ```md
  >   [a](gone.md)
  >   ```

  [faq]: guide/setup.md#qa
  [^1]: See [the guide](guide/).
  """

const setup = "Install\n===\n## Install\n## Q&amp;A\n[Home](/README.md#welcome)\n"

fn with_handbook(scene: fn()) {
  with_files(
    [
      ("docs/README.md", home),
      ("docs/guide/setup.md", setup),
      ("docs/img/our logo.png", ""),
      ("LICENSE", ""),
    ],
    scene,
  )
}

test "a sound handbook passes" with scenarios {
  with_handbook(() => {
    expect run_command("docs")
      == CommandResult { stderr: "linkcheck: checked 2 pages, found 0 broken links\n" }
  })
}

test "each failure is printed by file, line and column" with scenarios {
  with_handbook(() => {
    write_file("docs/z.md", "[a](zebra.md)")
    write_file("docs/guide/a.md", "é [a](setup.md#zebra)\n\n[b][c] [d]\n\n[d]: ../../zebra")
    expected = """
      docs/guide/a.md:1:3: no such anchor: setup.md#zebra
      docs/guide/a.md:3:1: undefined reference: [c]
      docs/guide/a.md:5:1: no such file: ../../zebra
      docs/z.md:1:1: no such file: zebra.md

      """
    expect run_command(each("docs", "docs/")) == CommandResult {
      exit_code: 1,
      stdout: expected,
      stderr: "linkcheck: checked 4 pages, found 4 broken links\n",
    }
  })
}

test "a page can't send control characters to the terminal" with scenarios {
  with_files([("a.md", "[a](x&#27;&#10;y)")], () => {
    expect run_command(".").stdout == "a.md:1:1: no such file: x\u{fffd}\u{fffd}y\n"
  })
}

test "a page that can't be read fails the run, and the others are still checked" with scenarios {
  with_files([("d/a.md", "[b](b.md#c) [z](zebra.md)"), ("d/b.md", [0xe9])], () => {
    expect run_command("d") == CommandResult {
      exit_code: 2,
      stdout: "d/a.md:1:1: can't be checked (it isn't UTF-8 text): b.md#c\nd/a.md:1:13: no such file: zebra.md\n",
      stderr: "linkcheck: can't read d/b.md: it isn't UTF-8 text\nlinkcheck: checked 1 page, found 1 broken link\n",
    }
  })
}

test "an unreadable page outside the folder matters only if a link needs it" with scenarios {
  with_files([("d/a.md", "[b](../b.md)"), ("b.md", [0xe9])], () => {
    expect run_command("d").exit_code == 0
    write_file("d/a.md", "[b](../b.md#c)")
    expect run_command("d").exit_code == 2
  })
}

test "the operand has to be a folder" with scenarios {
  with_handbook(() => {
    expect run_command(each("", "gone", "docs/README.md")).exit_code == 2
    expect run_command("gone").stderr
      .starts_with("linkcheck: can't read gone: no such file or folder\n")
    expect run_command("--help").stdout.contains("usage")
  })
}

test "a reader that goes away ends the tool with 141" with scenarios {
  with_files([("a.md", "[a](zebra.md)")], () => {
    process = start_command(".")
    process.close_output()
    expect process.wait_for_exit(1m) == 141
  })
}

test "a replacement that stands out is named, and a tie is listed" with scenarios {
  with_files([("a.md", "# Cart\n# Card\n[a](#carts) [b](#car) [c][hom]\n\n[home]: a.md")], () => {
    expect run_command(".").stdout == """
      a.md:3:1: no such anchor: #carts (likely: #cart)
      a.md:3:13: no such anchor: #car (equally likely: #card, #cart)
      a.md:3:23: undefined reference: [hom] (likely: [home])

      """
  })
}
