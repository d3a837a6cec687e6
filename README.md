# linkcheck

The links in a handbook break whenever someone renames a page or rewords a heading. linkcheck follows every
local link in a folder of Markdown, lists the broken ones, and suggests where each was probably meant to go.
It reads pages as GitHub does, never uses the network, and changes no file unless you ask it to.

Build it with Stet, from the top of this project. The examples below are run from there too.

    $ stet build -o out/linkcheck

## Checking a folder

Give it the folder to check. The one in example/ has three broken links.

    $ out/linkcheck example
    example/README.md:3:15: no such file: setup.md (likely: guide/setup.md)
    example/README.md:4:5: no such anchor: guide/setup.md#install (equally likely: guide/setup.md#install-on-linux, guide/setup.md#install-on-mac)
    example/guide/setup.md:9:9: undefined reference: [handbok] (likely: [handbook])
    linkcheck: checked 2 pages, found 3 broken links

Each broken link gets a line on standard output, which starts with its file, line and column. The exit code
is 0 if all is well and 1 if a link is broken. It's 2 if something couldn't be read or saved, or if the
command line is wrong.

It checks inline links, reference links, images, and HTML's `<a href>` and `src`. It leaves alone links that
have a scheme or a host, and anything in code or in a closed HTML comment. A link's anchor, which follows its
`#`, has to be in the page that it leads to. Repeated headings are numbered, as in `#setup`, `#setup-1` and
`#setup-2`, and GitHub's `#user-content-setup` and `setup.md?plain=1#L3` work too.

You can paste a suggestion over the link's URL or label. It will work, but it's only a guess from names, so
look first. If `0007-use-postgres.md` was deleted, you may be offered `0008-use-postgres.md`. A name that kept
all of your words beats one that lacks one of your numbers, so `#tier-2` leads to "Tier 2 support" and not to
"Tier 1". A missing page is never sent to a picture, and a missing picture is sent only to a picture.

Links that leave the folder, such as `../README.md`, are followed. So a report can reveal files outside
the folder: which ones exist, the names of those beside them, and the headings of pages. Bear that in
mind before you show a report to the author of a page that you don't trust.

## Fixing a folder

With `--fix`, it writes each suggestion that it's sure of. **A sure suggestion can still be wrong,** so commit
your pages first, and read the changes that it lists. This example works on a copy, and leaves example/ as
it is.

    $ cp -R example out/
    $ out/linkcheck --fix out/example
    out/example/README.md:3:15: fixed: setup.md -> guide/setup.md
    linkcheck: fixed 1 link in 1 page
    out/example/README.md:4:5: no such anchor: guide/setup.md#install (equally likely: guide/setup.md#install-on-linux, guide/setup.md#install-on-mac)
    out/example/guide/setup.md:9:9: undefined reference: [handbok] (likely: [handbook])
    linkcheck: checked 2 pages, found 2 broken links

It lists each change at the position that the link had before, and then prints the report that a plain check
would now give. A suggestion that a fix brings to light waits for the next run.

A suggested label is never sure. A suggested URL is sure if all of these hold:
- It's the link's only suggestion.
- It leads to the file or folder that the link names. If that's missing, it leads to the only *namesake*, or
  file or folder with the same name, that could be suggested. For a README or index page, the folder's name
  has to be the same too.
- It has the same anchor as the link, or neither has one.
- If the link starts with `/`, its file is there, since your top may be above the folder that's checked.

"The same" ignores case, and takes `-`, `_` and a space for each other.

With `--ask`, it fixes the sure links too, and asks about every other one that has suggestions. You would
type the answers, which `printf` gives here.

    $ printf '2\n1\n' | out/linkcheck --ask out/example
    out/example/README.md:4:5: no such anchor: guide/setup.md#install (1 link)
      1. guide/setup.md#install-on-linux
      2. guide/setup.md#install-on-mac
    Type a number, nothing to skip this, or q to skip the rest.
    out/example/guide/setup.md:9:9: undefined reference: [handbok] (1 link)
      1. [handbook]
    Type a number, nothing to skip this, or q to skip the rest.
    out/example/README.md:4:5: fixed: guide/setup.md#install -> guide/setup.md#install-on-mac
    out/example/guide/setup.md:9:9: fixed: [handbok] -> [handbook]
    linkcheck: fixed 2 links in 2 pages
    linkcheck: checked 2 pages, found 0 broken links

Links that name the same file and anchor, and are offered the same targets, share a question. So do a label's
uses in one page. After `q` or the end of input, sure fixes and earlier answers are still written.

### What a fix changes

A fix replaces a link's URL or label, and a reference's URL is fixed in its definition. A link to a file that
isn't a page keeps what follows its `#` as you wrote it, as in `files/manual.pdf#page=12`.

If an inline link's whole text is its URL, the text becomes the new URL too. That counts as one link, and the
line that lists it ends with "(and its text)". So `[ops/setup.md](ops/setup.md)` becomes
`[guide/setup.md](guide/setup.md)`. The two are compared as they're written, with any query or anchor. Case
counts, a leading `./` doesn't, and the text may be in one pair of single backticks. Any other text stays, as
does that of an image, a reference or an HTML link.

A text in a heading is part of the heading's anchor. If changing a text would break a working link, change
how other links are read, or give a second `--fix` more to do, just the URL is fixed. Standard error then
says `text not changed`, and why.

A page is replaced whole or not at all, and keeps its permissions. Nothing outside the folder is written,
nor is a page that's a symbolic link, nor a change that would break a working link. A page that's read-only,
can't be written or has changed since it was read is left as it is. Standard error then says why, and the
exit code is 2.

## Limits

### A fix can write a wrong link, or change what isn't a link
- A lone namesake may be the wrong file. If you delete `app/faq.md`, its links are sent to the only other
  `faq.md` without a question. That happens even if the file that you meant is in a hidden folder, a submodule
  that wasn't fetched or another project. So `../other/LICENSE`, `www.example.com/setup.md`,
  `{{site.baseurl}}/setup.md` and `../../issues` may be sent to a namesake of yours, and the folder `build/` to a
  file called `build`.
- A new label or text in a heading changes its anchor, and `--fix` changes a text without asking. That can break
  a link in a page that isn't checked, because it's outside the folder, in `.github` or unreadable.
- A new text is just the URL. So a space is shown as `%20`, and outside backticks, `pkg/__init__.py` is shown
  with "init" in bold.
- Links in HTML's `<pre>` and `<code>` are checked and fixed, since those aren't code blocks. So are links in
  math, `+++` front matter and `{% highlight %}`, unless they're in a fence or in backticks.
- A `<script>` or a `<textarea>` whose closing tag is in a later block has its contents read as HTML, so links
  in it are checked and fixed.
- A comment that outlasts its block of HTML isn't closed by a `-->` in a code span or between two fences, but is
  closed by any other. Two cases are misread, and a link that's checked in them can be fixed too:
  - A comment that's left open in a block of HTML ends at a later `-->`, even one in another comment or in
    indented code. Links up to there aren't checked, and the rest of that indented code is read as HTML.
  - After an unclosed `<title>` or the like, a comment that holds its closing tag and then a blank line isn't
    taken for a comment. Links after that closing tag are checked.

### A broken link can pass
- A lone `[label]`, `see[text][label]`, unused definitions, hidden folders and `srcset` aren't checked.
- Some mistakes make no local link, and so pass: `[a](my file.md)`, `![a](b.png =100x200)`, `[a](b.md:12)` and
  `[a](C:\b.md)`. So do links in `.mdx` pages, in text indented under `!!! note` and in what looks like front
  matter. A folder with no pages passes too.
- What follows a `#` isn't checked on a file that isn't a page, as in `manual.pdf#page=12`. Nor is a line number
  after a page's `?plain=1`.

### A link that works, or some prose, can be reported
- These are reported though they may work for a reader: `#:~:text=` links, GitHub's `../../issues`, `guide/#x`
  if the page is `ReadMe.md` or `README.markdown`, and links to `{ #id }`, `{: #id }` or `{#id .class}`.
- A folder has no source lines, even with a README.md, so `guide/?plain=1#L3` is reported.
- A heading's anchor may differ from GitHub's if it has a footnote's mark, if it's an HTML heading with
  spaces before a closing tag in a later block, or if it's a Markdown heading with heading tags inside it.
- Prose such as `[1][2]` or `[a-z][0-9]` is reported as an undefined reference.
- Front matter is read as Markdown if an unquoted key has a colon and a space, as in `og:image alt: ...`, or
  begins with a colon, as in `:title: ...`. Otherwise prose would pass for settings.

### A suggestion can be a poor one
- Among several namesakes, the likely one may be wrong: `img/Logo.png` gets `old/Logo.png`, not `img/logo.png`.
- The order of numbers doesn't count, so `2026-09-03-retro.md` has all the words of `2026-03-09.md`.
- A heading isn't a page's name when names compete for keeping your words (rule 8 in NOTES.md), so
  `tier-2.md` is sent to `tier-1.md` even if `support.md` has the heading "Tier 2".
- A missing name with no extension isn't taken for a page, so `logo` may be sent to `logo.png`.
- A tie is listed whole, however large it is.

### Fixing can surprise you in other ways
- An edit of yours is noticed until just before its page is replaced. One in that last instant is lost.
- A run that's killed lists nothing, and may leave a hidden temporary file beside a page.
- If a page can't be saved, a second `--fix` may find more to do, even in other pages.
- A line break inside a label is part of it, so fixing a label that's wrapped joins its lines.
- The checked folder's own name doesn't count for a README, since `linkcheck .` gives it none. So in
  `docs`, a link to a missing `docs/README.md` isn't surely meant for the top `README.md`.
- Links to `#Install` and `#install` don't share a question. Case is ignored only in the rule for what's sure.

### A run can be slow
- Each broken link is compared with every name, so suggesting can take minutes among thousands of `index.md`
  pages.
- Fixing checks the folder at least twice. It's slower still if thousands of texts have to stay in one page's
  headings.

## How far to trust it

The proofs are about runs that finish. They start from the pages and files that were loaded. Those about
suggestions suppose that these are as on a real disk: each name is one that a file can have, and only folders
hold things.

**Some of what follows a `#` is never checked,** in a link, a suggestion or a fix. On a file that isn't a
page, anything passes, as in `manual.pdf#page=12`. After a page's `?plain=1`, so does any line number. Where a
link is said below to pass, resolve or work, only the file is known to be there in those two cases.

**Which links are reported**
- Proved: a local link that was found is passed exactly when its target and its anchor are there. A
  folder's anchors are those of its index page. An anchor's `user-content-` form counts, and so do `#`
  and `#top`. Each link that isn't passed gets one line in the report, and nothing else does. Given where
  a link starts, its line and column are counted correctly.
- Proved: once a folder is checked, the exit code is 0 exactly when no link failed, no page or folder
  was recorded as unreadable, and no page was recorded as unsaved.
- Proved: numbering gives each of a page's headings a different anchor. A heading is numbered only if an
  earlier one has taken its plain anchor, and then it gets the lowest free number from 1.
- Only tested: reading the folder, skipping front matter, finding the links and the headings, telling a
  bare address's brackets from a reference, working out which place a URL names, turning a heading's words
  into an anchor, and telling you if the report couldn't be written. Random folders are checked against
  a simple model.
- Only tested: that an unclosed tag hides nothing, and that nothing in a closed comment counts. Generated
  blocks of HTML mix links and anchors with both.

**Code is ignored**
- Proved: no text or definition is taken from a line that's recognized as code. Those are an opening
  fence, each line from there to the closing one, and an indented line that continues no paragraph.
- Proved: within a block, each code span is found, nothing else is taken for one, and no link or HTML tag
  starts inside one. Backticks in a tag, an autolink, an image or a link's destination don't count.
- Only tested: where lists, quotes, footnotes, paragraphs, table cells and HTML begin and end, which
  decides what's indented and can end a fence. So are finding a code span that directly follows a
  backslash or an escaped backtick, and the steps that join blocks and spans into a page's links.
  Generated pages mix links with code inside nested lists, quotes and footnotes.

**A suggestion resolves**
- Proved: each suggested URL, read back from its text, resolves from the page that holds the link. A
  suggested label is defined in that page, and not by a broken local link.
- Proved: no URL that's suggested for a missing page leads to a picture, and each one for a missing picture
  does. Which names are those of pages and pictures is only tested.
- Proved: a URL that's suggested for a file that isn't a page has the link's fragment, with no `%` escape added
  or removed. That it's printed and saved with your own Markdown or HTML escapes, such as `&amp;`, is only tested.
- Checked on every run as well: a suggestion that didn't resolve would be left out, and the report would
  go on.
- Only tested: that a suggestion is printed unchanged, and is the same link once it's pasted into
  Markdown or HTML. Suggestions are pasted over their links among random backticks, tags and titles.

**Ties, and names that kept your words**
- Proved: a link's suggestions are all of the best targets and no others, by the ranking in
  src/suggest_rules.stet. So no tie is broken. "Likely" is said only of a lone suggestion.
- Proved: comparing two names tells correctly whether one kept all of your words, or is one of the two kinds
  of look-alike in rule 8 of NOTES.md. Among names that compete, a look-alike never wins or ties if another
  kept your words.
- Only tested: splitting a name into words, which words look alike, when a name counts as adding words,
  the scores, which files are considered, that each of them was loaded, and how a file's extension and
  folders are judged. So is when a suggestion is held back because pasting it could spoil the link.
  Generated renamings compete as anchors, labels, files, folders and moved sections.

**Fixing**
- Proved: without `--fix` or `--ask`, the program only reads files, and takes no input. Without `--ask` it
  asks nothing, and tries only suggestions that pass for sure and have no rival.
- Proved: a label never passes for sure. A URL that sends a link to another file doesn't if the link starts
  with `/`, if its own file is there, or if another namesake that was loaded could be suggested. Which names
  are the same is only tested, and so is judging sure fixes again after `--ask`'s questions.
- Proved: given where a link's text and URL are written, the text is taken for the URL exactly when the two
  match as described above.
- Proved: a fix's edits are only at the places recorded for its link's URL or label, and for such a text.
  A text that's edited gets the new URL, and its fix's line ends with "(and its text)". Applying edits to a
  page keeps every byte outside them.
- Only tested: finding and recording those places, and leaving out the texts of other kinds of link. So is
  that the saved page has all of the listed changes and no others.
- Checked on every run: each new page is parsed before it's saved. A change is left out unless its link
  then has the suggested target, which works, and the other links and the anchors that they use are intact.
  This doesn't protect links in pages that are outside the folder, in a skipped folder such as `.github`, or
  unreadable.
- Only tested: that check itself, the rest of the rule for what's sure, sharing questions, reading
  answers, and which texts have to stay. Random pages are fixed and compared byte for byte,
  and then fixed again. Saving is tried with kills, power cuts, a failing disk and two runs at once.

**Files and speed**
- Its limits in package.stet keep it from writing outside the folder, and only src/save.stet writes.
- Only tested: speed, on 5,000 pages, on pages that are built to be slow to parse, and on very long URLs.
  Suggesting is slower: each broken link is compared with every name, and two names word by word.
  Fixing checks the folder twice, or more if texts change headings' anchors, and may parse a page again for
  each change in it that has to be left out.
