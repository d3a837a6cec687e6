#!/usr/bin/env python3
# Runs the built program, $PROGRAM, on pages that would take a careless parser quadratic time. Each
# ends with one broken link, which has to be found. It runs in an empty folder.
import os
import subprocess

N = 200_000
PAGES = {
    "nested brackets": "[" * N + "]" * N,
    "nested images": "![" * N + "](a.md)" * N,
    "unclosed destinations": "[a](" * N,
    "unclosed angle brackets": "[a](<" * N,
    "unclosed comments": "a" + "<!--" * N,
    "unclosed elements": "<div>" + "<title><script>" * N + "</title>",
    "comments in scripts": "<div>" + "<script><!--</script>" * N,
    "comments in blocks that are never closed": "<div><!--\n\n" * N + "`-->`",
    "comments that hold one block open": "<div>" + "<!--\n\n-->" * N,
    "stray fences in comments": "<div><!--\n\n```a\n-->\n\n" * N,
    "unclosed code spans": "\\``" * N,
    "nested quotes": ">" * N + "a",
    "nested lists": "- " * N + "a -" + "\n" * N,
    "unpaired emphasis": "# " + "*a " * N + "b_ " * N,
    "repeated headings": "# a\n" * N + f"[a](#a-{N - 1})",
    "one long line of links": "[a](a.md)" * N,
    "one long bare address": "http://a/[b][c]" * N,
    "addresses in links' texts": "[http://a](a.md)" * N,
    "colons and quotes in front matter": '---\n"' + 'a:" ' * N + "\n---",
}

for name, source in PAGES.items():
    with open("a.md", "w") as file:
        file.write(source + "\n\n[a](zebra.md)")
    run = subprocess.run([os.environ["PROGRAM"], "."], capture_output=True, text=True, timeout=20)
    line = source.count("\n") + 3
    assert run.returncode == 1, (name, run.stderr)
    assert run.stdout == f"a.md:{line}:1: no such file: zebra.md\n", (name, run.stdout[:1000])


def check_url(name, url):
    with open("a.md", "w") as file:
        file.write(f"[a]({url})")
    run = subprocess.run([os.environ["PROGRAM"], "."], capture_output=True, text=True, timeout=20)
    assert run.stdout.startswith("a.md:1:1: ") and run.stdout.count("\n") == 1, (name, run.stderr)
    return run.returncode


# Each kind of step is repeated, in a path, from the top, in a query and in an anchor.
for start in ["", "/", "zebra?", "#"]:
    for step in ["a/", "./", "a//", "a/../", "%61"]:
        assert check_url(start + step, start + step * N + "zebra.md") == 1

# No system takes a path this long, so the link can't be checked.
for step in ["../", "%2e%2e/", "a/../../"]:
    assert check_url(step, step * N + "zebra.md") == 2
