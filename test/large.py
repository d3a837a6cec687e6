#!/usr/bin/env python3
# Runs the built program, $PROGRAM, on a large handbook. It runs in an empty folder.
import os
import random
import subprocess

PAGES = 5000
SECTIONS = 20

random.seed(1)
words = ["".join(random.choices("abcdefghijklmnopqrstuvwxy", k=7)) for _ in range(2000)]
pages = [f"{words[n % 100]}/{'-'.join(random.sample(words, 3))}" for n in range(PAGES)]

# Each page has a working link in each section, and ends with one to a misspelled page.
expected = []
for page in pages:
    os.makedirs(f"docs/{os.path.dirname(page)}", exist_ok=True)
    with open(f"docs/{page}.md", "w") as file:
        for section in range(SECTIONS):
            link = f"[x](/{random.choice(pages)}.md#part-{SECTIONS - 1})"
            file.write(f"## Part\n{' '.join(random.sample(words, 40))} `[x](gone)` {link}\n")
        meant = random.choice(pages)
        file.write(f"[x](/{meant}z.md)\n")
    position = f"docs/{page}.md:{2 * SECTIONS + 1}:1"
    expected.append(f"{position}: no such file: /{meant}z.md (likely: /{meant}.md)")

run = subprocess.run([os.environ["PROGRAM"], "docs"], capture_output=True, text=True, timeout=60)
assert run.returncode == 1, run.stderr
assert run.stdout.splitlines() == sorted(expected), run.stdout[:1000]
