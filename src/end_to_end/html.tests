// Which links and anchors count in a page's HTML.
import server/scenarios { run_command, write_file, read_file }
import ./machine { expect_report, lines, with_files }

test "an HTML heading has its anchor, wherever its tags stand" with scenarios {
  heading = each(
    "<a name=old></a><h2>Title</h2>",
    "| <h3>Title</h3> |\n|-|",
    "<h1 align=center>\n\nTitle\n\n</h1>",
    "> <h1>\n> Title\n> </h1>",
  )
  with_files([("a.md", "{heading}\n\n[a](#title)")], () => { expect run_command(".").stdout == "" })
}

test "a tag that isn't closed hides nothing in its block of HTML" with scenarios {
  with_files(
    [
      (
        "docs/a.md",
        "<div>\n<iframe src=\"zebra.html\" />\n<a href=\"gone.md\">Transcript</a>\n</div>\n",
      ),
      (
        "docs/b.md",
        "<table>\n<tr><td>Sets the <title> tag</td></tr>\n<tr id=\"lang\"><td><a href=\"gone.md\">Languages</a></td></tr>\n</table>\n\n[x](#lang)\n",
      ),
      (
        "docs/c.md",
        "<div>\n<script>show('<a href=\"sample.md\">')</script>\nType in the <textarea> box.\n<a href=\"gone.md\">Help</a>\n</div>\n",
      ),
    ],
    () => {
      result = run_command("docs")
      expect result.exit_code == 1
      expect result.stdout.lines() == [
        "docs/a.md:2:1: no such file: zebra.html",
        "docs/a.md:3:1: no such file: gone.md",
        "docs/b.md:3:19: no such file: gone.md",
        "docs/c.md:4:1: no such file: gone.md",
      ]
    },
  )
}

test "a comment that's closed outlasts its block, and an arrow in code closes none" with scenarios {
  expect_report(
    [
      (
        "docs/a.md",
        "<div>\n<!--\n</div>\n\n[a](zebra.md)\n\n```\nA --> B\n[b](bait.md)\n```\n\nType `-->`.\n",
      ),
      (
        "docs/b.md",
        "<table>\n    <!--\n    <tr><td>Old</td></tr>\n\n    <tr id=\"old\"><td><a href=\"bait.md\">x</a></td></tr>\n    -->\n    <tr><td></><a href=\"zebra.md\">y</a></td></tr>\n</table>\n\n[c](#old)\n",
      ),
    ],
    [
      "docs/a.md:5:1: no such file: zebra.md",
      "docs/b.md:7:16: no such file: zebra.md",
      "docs/b.md:10:1: no such anchor: #old",
    ],
  )
}

test "a comment in a block of HTML goes on past a blank line, if it's closed" with scenarios {
  source = """
    <table>
    <!--
    <tr><td>Old</td></tr>

    <tr id="prices"><td><a href="setup.md">Setup</a></td></tr>
    -->
    <tr id="now"><td><a href="@">Setup</a></td></tr>
    </table>

    [Prices](#prices) and [now](#now)
    """
  with_files(
    [
      ("docs/b.md", "<div>\n<!-- never closed\n</div>\n\n[z](zebra.md)\n"),
      ("docs/guide/setup.md", ""),
    ],
    () => {
      write_file("docs/a.md", source.replace("@", "setup.md"))
      result = run_command("--fix docs")
      expect result.exit_code == 1 and result.stderr.contains("fixed 1 link in 1 page")
      expect result.stdout == lines([
        "docs/a.md:7:18: fixed: setup.md -> guide/setup.md",
        "docs/a.md:10:1: no such anchor: #prices",
        "docs/b.md:5:1: no such file: zebra.md",
      ])
      expect read_file("docs/a.md") == source.replace("@", "guide/setup.md")
    },
  )
}
