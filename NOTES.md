# Notes

## Rules that must always hold
1. Every broken link is reported, at its file, line and column, and a link that works never is. A missing
   closing tag never hides an HTML link or `id`.
2. The run succeeds only if every page was read and no link is broken.
3. Nothing inside a code block or a code span is treated as a link, and nothing in a closed comment counts as
   a link or an anchor.
4. Each heading has an anchor of its own, however often its words are repeated.
5. A suggested replacement works if I paste it into the page that holds the link.
6. If two targets are equally likely, I'm shown both, and neither is preferred.
7. Without `--fix` or `--ask`, my files are never changed, and I'm asked nothing.
8. A name that can be suggested and has all of my words, spelled the same apart from case, never loses
   to or ties with either of these, however many words it adds:
   - one that lacks a number of mine, unless it differs only in case or punctuation;
   - one that adds words too, but has only a look-alike for one of mine.
9. I'm never offered a picture for a missing page, or anything but a picture for a missing picture.
10. Every link that's listed as fixed now works, and every link that worked still works and leads where
    it did.
11. Apart from the listed URLs, labels and texts, every byte of my files is as it was. A link's text changes
    only if it was that link's URL, and the line that lists the change says so.
12. Unless I chose it, nothing but a sure suggestion is written. So a link is never sent to one of several
    namesakes, and one that starts with `/` is never sent to another file. A second `--fix` changes nothing.
13. A page is replaced whole or not at all, even if the run is killed, and keeps its permissions.
14. Nothing outside the folder is written, nor is a page that's a symbolic link, is read-only or has
    changed since it was read.
15. A suggestion or a fix that leads to a file that isn't a page keeps my fragment.

## Other rules
Pages
- A page is a file that ends in `.md` or `.markdown`, in any case. It has to be UTF-8.
- Hidden folders, `node_modules` and symbolic links to folders aren't searched for pages, though links
  into them are followed. To check one, name it on the command line.
- A page that's a symbolic link is checked where the link stands. One that leads nowhere isn't a page.
- In a block of HTML, what's inside a closed `<script>`, `<style>`, `<title>`, `<textarea>`, `<iframe>`,
  `<xmp>`, `<noembed>` or `<noframes>` is text. A closing tag belongs to the nearest open tag of its name in
  that block. Those in comments don't count, nor does a script in another's strings, which is one that
  directly follows a quote or is closed by `<\/script>`.
- A block of HTML goes on through a comment that's closed, even past the end of its quote or list item.
  In a paragraph, `<!--` is text unless it's closed there.
- YAML front matter is ignored, if each of its lines is a setting, part of one or a comment. A
  setting's key may have colons, as `og:title` does.

Links
- `/guide.md` starts at the folder that's checked.
- A column counts characters, a tab as one, and points at the link's `[`, `![` or `<`.
- A reference link with a broken URL is reported once, at its definition.
- `[text][label]` and `[label][]` are broken if the label isn't defined, unless they're prose like
  `matrix[i][j]`: brackets that follow an ASCII letter, a digit, or a `)` or `]` that ends no link.
- Brackets that open inside a bare `http://` or `https://` address are never an undefined reference. The
  address runs to the next white space or `<`, and its scheme may be in any case. One that's in a link's
  text ends with that text, so `[https://example.com][gone]` is reported.
- Names and anchors have to match in case, on any disk. `setup` doesn't lead to `setup.md`.
- `.` and `..` are resolved by the text alone, so `gone/../a.md` and `a.md/.` both lead to `a.md`.
- A link to a folder works if the folder exists. Its anchors are those of its front page, which is the first
  that it has of `README.md`, `readme.md`, `Readme.md` and `index.md`.
- An HTML heading has an anchor if it's closed. Any `id`, the `name` of an `<a>` and the id in `# Title {#id}`
  are anchors too, though that last isn't one on GitHub.
- `#` and `#top` always work, and `#user-content-X` works wherever there's an anchor X.
- If one of a query's parameters is `plain=1`, a fragment that begins with `L` and a digit works on any
  page that exists, even one that can't be read. Any other query is ignored.
- A link into something unreadable is listed as "can't be checked".
- If the report can't be written, as on a full disk, standard error says so, and the check alone decides the
  exit code.

Suggestions
- From the likeliest down, a name may be the same, differ in case or punctuation, have one typo, have
  more words, have two or three typos, or share most of its words. Anything else isn't suggested, and
  more words aren't enough for a broken name of one or two characters. Rule 8 overrides this order.
- An accent, a vowel sign or a tone mark is part of a word's spelling, and isn't punctuation.
- A README page goes by its own name or by "index", whichever is more alike.
- A word with a digit in it is a number. A number in the broken name is never another form of a word
  that begins like it, so `#DEP0111` gets nothing from "DEP0110: Old flags". It may still have a typo.
- In rule 8, a word that I wrote twice has to be there twice, as in `2026-03-03`. A look-alike is another
  form of a word, or one typo from it. A file's extension isn't one of its words, but another extension
  is more than a change of punctuation.
- An extension starts with a letter, so `v1.2` has none, and nor has `old.7z`. A page is found without its
  `.md` whatever dots it has, as `node.js.md` is for `node.js`, unless I named a picture.
- A picture is a file whose name ends in `.png`, `.jpg`, `.jpeg`, `.gif`, `.svg` or `.webp`, in any case.
  What rule 9 rules out takes no part in the choice. It goes by the missing file's name, and not by the
  link's `!`, so it doesn't apply to labels.
- Between files whose names are equally alike, one that has the link's anchor wins, and then one in the
  folders that the link named. Rule 8 holds at each step: for the files' names, for the headings of all that
  tie, and for their folders, which kept my words if each folder that I named has one that did. All that still
  tie are listed, in alphabetical order.
- A folder that the link named may have been renamed to one with a name like it, but not if it's still
  there. So while `v2.0` exists, `v1.0` is no nearer to it than any other folder is.
- A section that moved to another page, with its anchor unchanged, has all of my words. So it beats both
  kinds in rule 8 in the page that I linked to, and loses to any other heading there that's alike.
- If no name is alike, pages that have the link's anchor are suggested, or else pages that have the
  missing page's name as a heading. An anchor that more than three pages have doesn't count.
- A page has the link's anchor if `#user-content-X` or `?plain=1#L3` works there, and the suggestion keeps
  that form. A long form that works nowhere is compared with headings as it's written. If the suggested page
  has nothing like the anchor, the suggestion leaves it off.
- A file that isn't a page doesn't count as having the link's anchor. Under rule 15, even a lone `#` is kept.
  A `)` in the fragment gets a backslash if the old path had its `(`, and a control character is saved as it
  was, but printed as U+FFFD.
- Outside the checked folder, only files beside the missing one are suggested.
- A label isn't suggested if it has a control character or a direction mark, or where pasting it would make no
  link: if it ends in a backslash, has a backtick that could close a stray one before it, or would leave a
  backtick or a `<` open in `[label][]`. For a link in a table, a `|` in the label is written `\|`.
- After an unfinished tag or link in the same paragraph, such as `<b c="` or `[a](b c)`, an edit could
  finish it. So there, only a URL of letters, digits and `-._~/#%` gets a suggestion.

Fixing
- A name is the same only with its extension, so `setup.md` isn't sure for `setup`. Nor is an anchor the
  same as its `user-content-` form.
- In the rule for what's sure, a README or index page is any page with one of those two names, in any case.
  `index.html` isn't one.
- A namesake in a skipped folder, or outside the checked one, is no rival unless it's beside the missing file.
  Nor is a folder, for a missing picture.
- In `setup.md/`, the file isn't missing if `setup.md` is there, so dropping the slash is sure.
- An answer has to be just the number or `q`, with no spaces. Input that can't be read has ended.
- A label's uses share a question whatever their case, unless they're offered different labels.
- A text isn't its link's URL if a space, an escape or a second leading `./` is all that differs.
- A text never decides whether a URL or a label is fixed. Whether it would give a second `--fix` more to do is
  judged as if every page will be saved.
- Under rule 10, a link no longer leads where it did if its anchor passes to another heading, or if it names a
  source line of a page that loses a line. Links in a symbolic link to the changed page are kept safe too. So
  are links that are about to be fixed, so a label in a heading stays if another fix leads to its present anchor.
- A change isn't made if it would undo any other link, even a broken one, or make a new one.
- The folder is read again after the questions. A fix is dropped if it wouldn't work any more, or if its
  link is no longer broken in the same way, or if it wasn't chosen and is no longer sure.
- A change that isn't made, or a page that's a symbolic link, doesn't make the exit code 2.
- If the disk fails after a page is replaced, its changes are listed, and the exit code is 2.
- A page is read-only if its owner may not write it, even for root. Its other hard links keep the old text.
