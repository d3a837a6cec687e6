# Reviews

## 2027-01-06, at e3799b3

### Bug: `--fix` garbles the fragment of a link to a file that isn't a page

The folder has `files/manual.pdf`, `files/demo.mp4` and this `a.md`:

    [manual.pdf#page=12](manual.pdf#page=12)
    <video src="demo.mp4#t=10,20"></video>

**Right answer:** `files/manual.pdf#page=12` and `files/demo.mp4#t=10,20`. NOTES.md says that a file that
isn't a page "keeps the link's fragment", and README.md that a sure URL "has the same anchor as the link".

**What it did:** `linkcheck --fix .` wrote these without asking, and exited with 0:

    a.md:1:1: fixed: manual.pdf#page=12 -> files/manual.pdf#page%3D12 (and its text)
    a.md:2:1: fixed: demo.mp4#t=10,20 -> files/demo.mp4#t%3D10%2C20

In such a fragment `=` parts a name from its value, and `%3D` doesn't. So the links no longer name page 12
or the clip, and no later check notices. (That's by the fragments' syntax: no viewer was tried.) Readers also
see `%3D` in the new text. `d.csv#row=4`, `api.html#/pets/list` and `i.svg#svgView(viewBox(0,0,32,32))` are
escaped in the same way, and a plain check suggests the same URLs.

### For the owner to decide

Each of these was seen, and follows the written rules, but could hurt a user. The worst come first.

1. **Fixing a subfolder breaks links that start with `/`.** In `docs/a.md`, `/docs/guide.md` passes
   `linkcheck .` at the repository's top, which is where GitHub starts too. `linkcheck --fix docs` makes it
   `/guide.md`, and then `linkcheck .` fails. Should such a link ever be sure?
2. **A namesake elsewhere beats the page that was renamed in place.** With `app/getting-started.md` and
   `db/getting_started.md`, `--fix` sends `app/getting_started.md` to `db/`. It also sends
   `v1/setup.md#install` to `v2/setup.md#install` if the page moved to `archive/v1/` and its heading became
   "Installation". README.md warns only of deleted pages.
3. **Other namesakes pass for sure too, and the text that showed what was meant is now overwritten.**
   - `[../other/LICENSE](../other/LICENSE)`, into a project that isn't checked out, becomes
     `[LICENSE](LICENSE)`. So does `vendor/lib/LICENSE`, as in a submodule that wasn't fetched.
   - `www.example.com/setup.md` and `{{site.baseurl}}/guide/setup.md` become `guide/setup.md`.
   - The folder `build/` becomes the file `scripts/build`, and `coverage/index.html` becomes `site/index.html`.
   - In `app/faq.md`, a link to a deleted `../db/faq.md` is sent to its own page.
4. **`--fix` rewrites examples that aren't in Markdown's own code.** `<code>[setup.md](setup.md)</code>` gets
   a new URL and text. So does that link in `$$` math, in `+++` front matter or in a `{% highlight %}` block.
5. **A new text in a heading can break a link inside the folder.** README.md names only pages outside it.
   Fixing `## [setup.md](setup.md)` in `a.md` breaks `../a.md#setupmd` in `.github/C.md`, with exit code 0.
   It does the same to a link in a page that isn't UTF-8, with exit code 2.
6. **A new text may not read as the file's name.** `[my file.md](<my file.md>)` gets the text `t/my%20file.md`,
   and `t/__init__.py` is left for Markdown to make bold.
7. **Texts that have to stay can be slow.** With 2,000 of them in one page's headings, `--fix` took 21 s for
   linked HTML headings, 15 s where broken links named the new anchors, and 8 s for one repeated heading.
   Ordinary linked headings took 0.3 s.

### Tried, with no fault found

- Texts with `./`, backticks, queries, titles and angle brackets, in quotes and tables, around an image, and
  with CR LF and a byte-order mark.
- 15,000 random folders with texts in repeated and HTML headings and a page that's a symbolic link, against a
  separate model of rules 10, 11 and 15, each with a second `--fix`.
- 3,000 random pages of code, lists, quotes and HTML, against rustdoc's Markdown. The 25 that differed all had
  a tab before `>`, which rustdoc takes for a quote where CommonMark doesn't.
- File names that are odd, 255 bytes long or not UTF-8. A folder reached by a link or by `..`, hard links, a
  read-only page, and a page's owner and extended attributes.
- `--ask` with a shared question, a bad answer, and an edit while it waited.
- 20,000 fixes in 5,000 pages (15 s), and 3,000 moved README pages (17 s).
