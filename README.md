# linkcheck

The links in a handbook break whenever someone renames a page or rewords a heading. linkcheck follows every
local link in a folder of Markdown, lists the broken ones, and suggests where each was probably meant to go.
It reads pages as GitHub does, never uses the network, and changes no file unless you ask it to.

Build it with Stet, from the top of this project. The examples below are run from there too.

    $ stet build -o out/linkcheck

## Checking a folder

Give it the folder to check. The one in example/ has three broken links.

    $ out/linkcheck example
    example/README.md:3:15: no such file: setup.md (likely: guide/setup.md)
    example/README.md:4:5: no such anchor: guide/setup.md#install (equally likely: guide/setup.md#install-on-linux, guide/setup.md#install-on-mac)
    example/guide/setup.md:9:9: undefined reference: [handbok] (likely: [handbook])
    linkcheck: checked 2 pages, found 3 broken links

Each broken link gets a line on standard output, which starts with its file, line and column. The exit code
is 0 if all is well and 1 if a link is broken. It's 2 if something couldn't be read or saved, or if the
command line is wrong.

It checks inline links, reference links, images, and HTML's `<a href>` and `src`. It leaves alone links that
have a scheme or a host, and anything in code or in a closed HTML comment. A link's anchor, which follows its
`#`, has to be in the page that it leads to. Repeated headings are numbered, as in `#setup`, `#setup-1` and
`#setup-2`, and GitHub's `#user-content-setup` and `setup.md?plain=1#L3` work too.

You can paste a suggestion over the link's URL or label. It will work, but it's only a guess from names, so
look first. If `0007-use-postgres.md` was deleted, you may be offered `0008-use-postgres.md`. A name that kept
all of your words beats one that lacks one of your numbers, so `#tier-2` leads to "Tier 2 support" and not to
"Tier 1". A missing page is never sent to a picture, and a missing picture is sent only to a picture.

Links that leave the folder, such as `../README.md`, are followed. So a report can reveal files outside
the folder: which ones exist, the names of those beside them, and the headings of pages. Bear that in
mind before you show a report to the author of a page that you don't trust.

## Fixing a folder

With `--fix`, it writes each suggestion that it's sure of. **A sure suggestion can still be wrong,** so commit
your pages first, and read the changes that it lists. This example works on a copy, and leaves example/ as
it is.

    $ cp -R example out/
    $ out/linkcheck --fix out/example
    out/example/README.md:3:15: fixed: setup.md -> guide/setup.md
    linkcheck: fixed 1 link in 1 page
    out/example/README.md:4:5: no such anchor: guide/setup.md#install (equally likely: guide/setup.md#install-on-linux, guide/setup.md#install-on-mac)
    out/example/guide/setup.md:9:9: undefined reference: [handbok] (likely: [handbook])
    linkcheck: checked 2 pages, found 2 broken links

It lists each change at the position that the link had before, and then prints the report that a plain check
would now give. A suggestion that a fix brings to light waits for the next run.

A suggested label is never sure. A suggested URL is sure if all of these hold:
- It's the link's only suggestion.
- It leads to the file or folder that the link names. If that's missing, it leads to the only *namesake*, or
  file or folder with the same name, that could be suggested. For a README or index page, the folder's name
  has to be the same too.
- It has the same anchor as the link, or neither has one.
- If the link starts with `/`, its file is there, since your top may be above the folder that's checked.

"The same" ignores case, and takes `-`, `_` and a space for each other.

With `--ask`, it fixes the sure links too, and asks about every other one that has suggestions. You would
type the answers, which `printf` gives here.

    $ printf '2\n1\n' | out/linkcheck --ask out/example
    out/example/README.md:4:5: no such anchor: guide/setup.md#install (1 link)
      1. guide/setup.md#install-on-linux
      2. guide/setup.md#install-on-mac
    Type a number, nothing to skip this, or q to skip the rest.
    out/example/guide/setup.md:9:9: undefined reference: [handbok] (1 link)
      1. [handbook]
    Type a number, nothing to skip this, or q to skip the rest.
    out/example/README.md:4:5: fixed: guide/setup.md#install -> guide/setup.md#install-on-mac
    out/example/guide/setup.md:9:9: fixed: [handbok] -> [handbook]
    linkcheck: fixed 2 links in 2 pages
    linkcheck: checked 2 pages, found 0 broken links

Links that name the same file and anchor, and are offered the same targets, share a question. So do a label's
uses in one page. After `q` or the end of input, sure fixes and earlier answers are still written.

### What a fix changes

A fix replaces a link's URL or label, and a reference's URL is fixed in its definition. A link to a file that
isn't a page keeps what follows its `#` as you wrote it, as in `files/manual.pdf#page=12`.

If an inline link's whole text is its URL, the text becomes the new URL too. That counts as one link, and the
line that lists it ends with "(and its text)". So `[ops/setup.md](ops/setup.md)` becomes
`[guide/setup.md](guide/setup.md)`. The two are compared as they're written, with any query or anchor. Case
counts, a leading `./` doesn't, and the text may be in one pair of single backticks. Any other text stays, as
does that of an image, a reference or an HTML link.

A text in a heading is part of the heading's anchor. If changing a text would break a working link, change
how other links are read, or give a second `--fix` more to do, just the URL is fixed. Standard error then
says `text not changed`, and why.

A page is replaced whole or not at all, and keeps its permissions. Nothing outside the folder is written,
nor is a page that's a symbolic link, nor a change that would break a working link. A page that's read-only,
can't be written or has changed since it was read is left as it is. Standard error then says why, and the
exit code is 2.

## Limits

### A fix can write a wrong link, or change what isn't a link
- A lone namesake may be the wrong file. If you delete `app/faq.md`, its links are sent to the only other
  `faq.md` without a question. That happens even if the file that you meant is in a hidden folder, a submodule
  that wasn't fetched or another project. So `../other/LICENSE`, `www.example.com/setup.md`,
  `{{site.baseurl}}/setup.md` and `../../issues` may be sent to a namesake of yours, and the folder `build/` to a
  file called `build`.
- A new label or text in a heading changes its anchor, and `--fix` changes a text without asking. That can break
  a link in a page that isn't checked, because it's outside the folder, in `.github` or unreadable.
- A new text is just the URL. So a space is shown as `%20`, and outside backticks, `pkg/__init__.py` is shown
  with "init" in bold.
- Links in HTML's `<pre>` and `<code>` are checked and fixed, since those aren't code blocks. So are links in
  math, `+++` front matter and `{% highlight %}`, unless they're in a fence or in backticks.
- A `<script>` or a `<textarea>` whose closing tag is in a later block has its contents read as HTML, so links
  in it are checked and fixed.
- A comment that outlasts its block of HTML isn't closed by a `-->` in a code span or between two fences, but is
  closed by any other. Two cases are misread, and a link that's checked in them can be fixed too:
  - A comment that's left open in a block of HTML ends at a later `-->`, even one in another comment or in
    indented code. Links up to there aren't checked, and the rest of that indented code is read as HTML.
  - After an unclosed `<title>` or the like, a comment that holds its closing tag and then a blank line isn't
    taken for a comment. Links after that closing tag are checked.

### A broken link can pass
- A lone `[label]`, `see[text][label]`, unused definitions, hidden folders and `srcset` aren't checked.
- Some mistakes make no local link, and so pass: `[a](my file.md)`, `![a](b.png =100x200)`, `[a](b.md:12)` and
  `[a](C:\b.md)`. So do links in `.mdx` pages, in text indented under `!!! note` and in what looks like front
  matter. A folder with no pages passes too.
- What follows a `#` isn't checked on a file that isn't a page, as in `manual.pdf#page=12`. Nor is a line number
  after a page's `?plain=1`.

### A link that works, or some prose, can be reported
- These are reported though they may work for a reader: `#:~:text=` links, GitHub's `../../issues`, `guide/#x`
  if the page is `ReadMe.md` or `README.markdown`, and links to `{ #id }`, `{: #id }` or `{#id .class}`.
- A folder has no source lines, even with a README.md, so `guide/?plain=1#L3` is reported.
- A heading's anchor may differ from GitHub's if it has a footnote's mark, if it's an HTML heading with
  spaces before a closing tag in a later block, or if it's a Markdown heading with heading tags inside it.
- Prose such as `[1][2]` or `[a-z][0-9]` is reported as an undefined reference.
- Front matter is read as Markdown if an unquoted key has a colon and a space, as in `og:image alt: ...`, or
  begins with a colon, as in `:title: ...`. Otherwise prose would pass for settings.

### A suggestion can be a poor one
- Among several namesakes, the likely one may be wrong: `img/Logo.png` gets `old/Logo.png`, not `img/logo.png`.
- The order of numbers doesn't count, so `2026-09-03-retro.md` has all the words of `2026-03-09.md`.
- A heading isn't a page's name when names compete for keeping your words (rule 8 in NOTES.md), so
  `tier-2.md` is sent to `tier-1.md` even if `support.md` has the heading "Tier 2".
- A missing name with no extension isn't taken for a page, so `logo` may be sent to `logo.png`.
- A tie is listed whole, however large it is.

### Fixing can surprise you in other ways
- An edit of yours is noticed until just before its page is replaced. One in that last instant is lost.
- A run that's killed lists nothing, and may leave a hidden temporary file beside a page.
- If a page can't be saved, a second `--fix` may find more to do, even in other pages.
- A line break inside a label is part of it, so fixing a label that's wrapped joins its lines.
- The checked folder's own name doesn't count for a README, since `linkcheck .` gives it none. So in
  `docs`, a link to a missing `docs/README.md` isn't surely meant for the top `README.md`.
- Links to `#Install` and `#install` don't share a question. Case is ignored only in the rule for what's sure.

### A run can be slow
- Each broken link is compared with every name, so suggesting can take minutes among thousands of `index.md`
  pages.
- Fixing checks the folder at least twice. It's slower still if thousands of texts have to stay in one page's
  headings.

## How far to trust it

*Proved* means that Stet's compiler has shown a rule to hold for every input, in any run that finishes.
*Only tested* means that it has held on examples, many of them generated. The proofs start from the files as
they were read, and suppose that a real disk could hold them. They don't cover the two things after a `#` that
are never checked: anything on a file that isn't a page, and a line number.

**Checking**
- It's proved that a local link that was found passes exactly when its file and its anchor are there, and that
  the report has one line for each link that fails. Given where a link starts, its line and column are right.
  Once a folder is checked, the exit code is 0 exactly when no link failed and nothing was recorded as
  unreadable or unsaved.
- It's proved that a page's headings get different anchors, and that a repeat gets the lowest free number.
- It's proved that a line or a span that's recognized as code is left out of what's searched for links.
  Recognizing code is only partly proved. For instance, where lists, quotes and HTML end is only tested.
- Reading the folder, finding the links and headings, skipping comments and front matter, working out which
  file a URL names, and turning a heading's words into an anchor are only tested.

**Suggesting**
- It's proved that a suggested URL works from the page that holds the link, and that a suggested label is
  defined there, and not by a broken local link. That it's still that link once it's pasted is only tested.
- It's proved that all of the best-ranked targets are listed and no others, so no tie is broken. Among names
  that compete, one that kept your words never loses to a look-alike of rule 8 in NOTES.md, or ties with one.
  Splitting names into words, scoring them, and choosing which files compete are only tested.
- It's proved that pages and pictures are kept apart, and that a link to a file that isn't a page keeps what
  follows its `#`. Telling pages and pictures by their names, and keeping escapes such as `&amp;`, are only
  tested.

**Fixing**
- It's proved that a plain check writes no file and asks nothing, and that `--fix` alone tries only suggestions
  that pass for sure. A label never passes. Nor does another file, if the link starts with `/`, its own file is
  there, or a second namesake could be suggested. Which names are the same, and the rest of the rule for what's
  sure, are only tested.
- It's proved that a fix's edits change nothing but the places that were found for its URL, label or text, that
  a text is taken for the URL only as described above, and that a changed text is listed as one. Finding those
  places is only tested, as is that the saved page has just the listed changes.
- Each new page is read again before it's saved, and a change is left out unless its link then works and the
  other checked links are intact. That check runs on every fix, but is itself only tested.
- The program has no permission to write outside the folder. Asking and saving are only tested, and saving is
  tried with kills, power cuts, a failing disk and two runs at once.

Speed is only tested, on 5,000 pages and on pages that are built to be slow to read.

## Working on it

`stet prove --thorough` checks the proofs, and `stet test --thorough --scripts` runs the tests. NOTES.md has the
rules that must always hold, and the finer ones that this page leaves out.

The command starts in src/main.stet, and each module begins by saying what it's for. A module's tests are beside
it. Those in src/end_to_end/ run the whole command on a simulated disk, and the scripts in test/ run it on a
real one.
