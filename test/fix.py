#!/usr/bin/env python3
# Has the built program, $PROGRAM, fix pages on a real disk. It runs in an empty folder.
import os
import subprocess
import time

PROGRAM = os.environ["PROGRAM"]


def write(path, text):
    os.makedirs(os.path.dirname(path) or ".", exist_ok=True)
    with open(path, "w", newline="") as file:
        file.write(text)


def read(path):
    with open(path, newline="") as file:
        return file.read()


def run(*args, answers=""):
    return subprocess.run(
        [PROGRAM, *args], input=answers, capture_output=True, errors="replace", timeout=60
    )


# Only plain, writable pages are replaced, even for root. The folder may be named by a link.
OLD, NEW = "\ufeff[a](setup.md)\r\n", "\ufeff[a](guide/setup.md)\r\n"
LATIN = os.fsdecode(b"docs/caf\xe9.md")
for path in ["docs/private.md", "docs/read-only.md", LATIN, "outside.md", "shared.md"]:
    write(path, OLD)
write("docs/guide/setup.md", "[a](../private.md)")
os.chmod("docs/private.md", 0o640)
os.chmod("docs/read-only.md", 0o444)
os.symlink("../outside.md", "docs/linked.md")
os.link("shared.md", "docs/shared.md")
os.symlink("docs", "alias")
names, sound = sorted(os.listdir("docs")), os.stat("docs/guide/setup.md")

result = run("--fix", "alias")
assert result.returncode == 2 and "fixed 3 links in 3 pages" in result.stderr, result.stderr
assert all(read(path) == NEW for path in ["docs/private.md", "docs/shared.md", LATIN])
assert all(read(path) == OLD for path in ["docs/read-only.md", "outside.md", "shared.md"])
assert os.stat("docs/private.md").st_mode & 0o777 == 0o640 and os.path.islink("docs/linked.md")
assert sorted(os.listdir("docs")) == names
assert os.stat("docs/guide/setup.md").st_mtime_ns == sound.st_mtime_ns
assert run("--fix", "missing").returncode == 2 and not os.path.exists("missing")

# A folder has moved, and each page has many links into it. The first run is killed as it writes.
PAGES, LINKS = 500, 20


def page(folder, anchor):
    return "".join(f"[a](../{folder}/page-{n}.md#{anchor})\n" for n in range(LINKS))


paths = [f"large/pages/{n:04}.md" for n in range(PAGES)]
for path in paths:
    write(path, page("old", "team") + "[b](#teem)\n# Team\n")
for n in range(LINKS):
    write(f"large/new/page-{n}.md", "# Team\n")
before, after = (page(folder, "team") + "[b](#teem)\n# Team\n" for folder in ["old", "new"])

with subprocess.Popen([PROGRAM, "--fix", "large"], stdout=subprocess.DEVNULL) as process:
    while process.poll() is None and read(paths[10]) == before:
        time.sleep(0.001)
    process.kill()
assert all(read(path) in (before, after) for path in paths)

result = run("--ask", "large", answers="1\n" * PAGES)
assert result.returncode == 0, result.stderr[-1000:]
assert all(read(path) == after.replace("#teem", "#team") for path in paths)

# One page has very many fixes, and one of them can't be made.
N = 50_000
HARMFUL = "\n\n``` [a](A.md?`)\n[b](a.md)"
write("long/a.md", "[a](A.md)\r\n" * N + HARMFUL)
result = run("--fix", "long")
assert f"fixed {N:,} links in 1 page" in result.stderr and "not fixed" in result.stderr, result.stderr
assert read("long/a.md") == "[a](a.md)\r\n" * N + HARMFUL


# Very many texts are URLs. Those in headings have to stay, since a table of contents leads to them.
def listing(url):
    contents = "".join(f"- [{url}]({url}) [x](#{n}-oldbmd)\n" for n in range(20_000))
    return contents + "".join(f"## {n} [old/b.md]({url})\n" for n in range(20_000))


write("texts/a.md", listing("old/b.md"))
write("texts/b.md", "")
result = run("--fix", "texts")
assert result.returncode == 0 and read("texts/a.md") == listing("b.md"), result.stderr[-1000:]
assert result.stdout.count("(and its text)") == result.stderr.count("text not changed") == 20_000
