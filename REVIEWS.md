# Reviews

## 2027-01-06, at e3799b3

### Bug: `--fix` garbles the fragment of a link to a file that isn't a page

The folder has `files/manual.pdf`, `files/demo.mp4` and this `a.md`:

    [manual.pdf#page=12](manual.pdf#page=12)
    <video src="demo.mp4#t=10,20"></video>

**Right answer:** `files/manual.pdf#page=12` and `files/demo.mp4#t=10,20`. NOTES.md says that a file that
isn't a page "keeps the link's fragment", and README.md that a sure URL "has the same anchor as the link".

**What it did:** `linkcheck --fix .` wrote these without asking, and exited with 0:

    a.md:1:1: fixed: manual.pdf#page=12 -> files/manual.pdf#page%3D12 (and its text)
    a.md:2:1: fixed: demo.mp4#t=10,20 -> files/demo.mp4#t%3D10%2C20

In such a fragment `=` parts a name from its value, and `%3D` doesn't. So the links no longer name page 12
or the clip, and no later check notices. (That's by the fragments' syntax: no viewer was tried.) Readers also
see `%3D` in the new text. `d.csv#row=4`, `api.html#/pets/list` and `i.svg#svgView(viewBox(0,0,32,32))` are
escaped in the same way, and a plain check suggests the same URLs.

### For the owner to decide

Each of these was seen, and follows the written rules, but could hurt a user. The worst come first.

1. **Fixing a subfolder breaks links that start with `/`.** In `docs/a.md`, `/docs/guide.md` passes
   `linkcheck .` at the repository's top, which is where GitHub starts too. `linkcheck --fix docs` makes it
   `/guide.md`, and then `linkcheck .` fails. Should such a link ever be sure?
2. **A namesake elsewhere beats the page that was renamed in place.** With `app/getting-started.md` and
   `db/getting_started.md`, `--fix` sends `app/getting_started.md` to `db/`. It also sends
   `v1/setup.md#install` to `v2/setup.md#install` if the page moved to `archive/v1/` and its heading became
   "Installation". README.md warns only of deleted pages.
3. **Other namesakes pass for sure too, and the text that showed what was meant is now overwritten.**
   - `[../other/LICENSE](../other/LICENSE)`, into a project that isn't checked out, becomes
     `[LICENSE](LICENSE)`. So does `vendor/lib/LICENSE`, as in a submodule that wasn't fetched.
   - `www.example.com/setup.md` and `{{site.baseurl}}/guide/setup.md` become `guide/setup.md`.
   - The folder `build/` becomes the file `scripts/build`, and `coverage/index.html` becomes `site/index.html`.
   - In `app/faq.md`, a link to a deleted `../db/faq.md` is sent to its own page.
4. **`--fix` rewrites examples that aren't in Markdown's own code.** `<code>[setup.md](setup.md)</code>` gets
   a new URL and text. So does that link in `$$` math, in `+++` front matter or in a `{% highlight %}` block.
5. **A new text in a heading can break a link inside the folder.** README.md names only pages outside it.
   Fixing `## [setup.md](setup.md)` in `a.md` breaks `../a.md#setupmd` in `.github/C.md`, with exit code 0.
   It does the same to a link in a page that isn't UTF-8, with exit code 2.
6. **A new text may not read as the file's name.** `[my file.md](<my file.md>)` gets the text `t/my%20file.md`,
   and `t/__init__.py` is left for Markdown to make bold.
7. **Texts that have to stay can be slow.** With 2,000 of them in one page's headings, `--fix` took 21 s for
   linked HTML headings, 15 s where broken links named the new anchors, and 8 s for one repeated heading.
   Ordinary linked headings took 0.3 s.

### Tried, with no fault found

- Texts with `./`, backticks, queries, titles and angle brackets, in quotes and tables, around an image, and
  with CR LF and a byte-order mark.
- 15,000 random folders with texts in repeated and HTML headings and a page that's a symbolic link, against a
  separate model of rules 10, 11 and 15, each with a second `--fix`.
- 3,000 random pages of code, lists, quotes and HTML, against rustdoc's Markdown. The 25 that differed all had
  a tab before `>`, which rustdoc takes for a quote where CommonMark doesn't.
- File names that are odd, 255 bytes long or not UTF-8. A folder reached by a link or by `..`, hard links, a
  read-only page, and a page's owner and extended attributes.
- `--ask` with a shared question, a bad answer, and an edit while it waited.
- 20,000 fixes in 5,000 pages (15 s), and 3,000 moved README pages (17 s).

## 2027-01-06, at c7f7fe3

A second look at the same code, mostly at ranking, HTML and speed. GitHub itself couldn't be tried.

### Bug 1: `--fix` sends a link into another version's pages

The folder has `v1.0/install/linux.md`, and `v2.0/setup/linux.md`, whose folder was called `install`.
`v2.0/a.md` has `[Linux](install/linux.md)`.

**Right answer:** `setup/linux.md`, or else both as equally likely, with nothing written. The link named the
folders `v2.0` and `install`, and each file is in just one of those. NOTES.md prefers "one in the folders that
the link named", and then "all that still tie are listed". With folders called `v1` and `v2`, it does list both.

**What it did:** a plain check offers only the old version. `--fix` and `--ask` write it without a question,
and exit with 0. The link then works, so no later check notices.

    v2.0/a.md:1:1: fixed: install/linux.md -> ../v1.0/install/linux.md

The same happens from `2026` to `2025`, `version-2` to `version-1` and `team-b` to `team-a`, and if the page
moved up to `v2.0/linux.md`. Unlike the namesakes above, the page that was meant is there, with its name unchanged.

### Bug 2: `<title>`, `<textarea>` or `<iframe />` hides the rest of a block of HTML

    <div>
    <iframe src="https://example.com/video" />
    <a href="gone.md">Transcript</a>
    </div>

**Right answer:** `no such file: gone.md`, and exit code 1 (rules 1 and 2). GitHub's Markdown shows these tags as
plain text ("Disallowed Raw HTML" in its spec), so the link after one is live.

**What it did:** found 0 broken links, and exited with 0. Anchors are lost too. Here it missed `gone.md`, and
reported `#lang`, which is there:

    <table>
    <tr><td>Sets the <title> tag</td></tr>
    <tr id="lang"><td><a href="gone.md">Languages</a></td></tr>
    </table>

    [x](#lang)

### Bug 3: a comment inside a block of HTML is read as live after a blank line

The folder has `guide/setup.md` and this `a.md`:

    <table>
    <!--
    <tr><td>Old</td></tr>

    <tr id="prices"><td><a href="setup.md">Setup</a></td></tr>
    -->
    </table>

    [Prices](#prices)

**Right answer:** only `no such anchor: #prices` (rule 1), since both rows are commented out. Go's
rsc.io/markdown keeps the comment whole, and without its blank line the program gives this answer.

**What it did:** passed `#prices`, and reported `a.md:5:21: no such file: setup.md`. `--fix` rewrote the URL
in the comment, and exited with 0.

### Bug 4: one moved page takes minutes to report if each page is an `index.md`

There are 10,000 pages `section-N/topic-M/index.md`, in 30 sections. Each is the one line
`[Help](../../help/support/index.md)`, and that page has moved to `about/support/index.md`.

**Right answer:** the report in seconds, since every link names the same missing page. The folder takes 0.2 s
when the link works, and 12 s when the moved page is called `support.md`.

**What it did:** a plain check by the release build took 198 s. A similar folder of 5,000 pages took 67 s.
README.md does say that suggesting is slower, but not by how much.

### For the owner to decide

1. **A slip of case loses to a copy elsewhere.** With `img/logo.png` and `old/Logo.png`, `--fix` sends
   `img/Logo.png` to `old/`. This is the last review's second case, but nothing has to be renamed for it.
2. **A page that moved into a hidden folder loses to another project's.** With `.github/CONTRIBUTING.md` there,
   `--fix` sends `CONTRIBUTING.md` to `vendor/x/CONTRIBUTING.md`.
3. **GitHub's `../../issues` and `../../releases` count as broken.** If there's a folder such as `docs/issues`,
   `--fix` sends the link there.
4. **Some mistaken links pass in silence, with exit code 0:** `[a](my file.md)`, `![a](gone.png =100x200)`,
   `[a](gone.md:12)` and `[a](C:\docs\gone.md)`. So do links in an `.mdx` page, in an indented paragraph under
   `!!! note`, and in `Note: read [this](gone.md)` between two `---` lines at a page's top. A folder with no
   pages passes too.
5. **Some prose fails the check as an undefined reference:** `Studies [1][2]`, `[a-z][0-9]`, `**m**[i][j]`,
   `配列[0][1]` and `www.example.com/?a=[1][2]`.
6. **Some anchors are reported that may work for a reader:** `b.md#:~:text=hi`, `guide/#x` where the page is
   `README.markdown` or `ReadMe.md`, and the ids in `{ #id }`, `{: #id }` and `{#id .class}`.

### Tried, with no fault found

- 30,000 random headings of emphasis, code, links, tags and escapes. Each anchor matched the text that
  rsc.io/markdown shows.
- 60,000 random pages of inline links, references, titles and tables, against the same. Of the 505 that differed,
  472 had an unclosed `(` in a URL, which it accepts and CommonMark doesn't. The rest were corners such as an
  empty list item after a quote, and none looked like this program's fault.
- 20,000 random pages with NULs, bare CRs, odd spaces and unfinished tags, through `--fix`, `--fix` and `--ask`.
  There was no panic, and the second `--fix` listed no change.
- Wrong command lines, symbolic links that loop or dangle, and links that leave the folder and come back.
- A page with 2,000,000 headings and links (4 s), 100 MB of `data:` URLs, and a table of 300,000 rows.
