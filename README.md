# linkcheck

Follows every local link and heading anchor in a folder of Markdown, and suggests where a broken one
was probably meant to go. It reads pages as GitHub does, changes no file and never uses the network.

Build it with `stet release -o out/linkcheck`, and give it a folder:

    $ out/linkcheck example
    example/README.md:3:15: no such file: setup.md (likely: guide/setup.md)
    example/README.md:4:5: no such anchor: guide/setup.md#install (equally likely: guide/setup.md#install-on-linux, guide/setup.md#install-on-mac)
    example/guide/setup.md:9:9: undefined reference: [handbok] (likely: [handbook])
    linkcheck: checked 2 pages, found 3 broken links

Each failure is a line on standard output, which starts with its file, line and column. A suggestion
is written to be pasted over the link's URL or label. The exit code is 0 if all is well, 1 if a link
is broken, and 2 if something couldn't be read or the command line is wrong.

A suggestion is a guess from names. It always resolves, but it may be a neighbor of a page that was
deleted, such as `0008-use-postgres.md` for `0007-use-postgres.md`, so look before you paste it. A name
that kept all of your words beats one that lacks one of your numbers, and one that adds words to a
look-alike: `#tier-2` leads to "Tier 2 support" and not to "Tier 1".

It checks inline links, reference links, images, and HTML's `<a href>` and `src`. Repeated headings are
numbered, as in `#setup`, `#setup-1` and `#setup-2`. Links with a scheme or a host are left alone.
NOTES.md has the finer rules.

Links that leave the folder, such as `../README.md`, are followed. So a report can reveal files outside
the folder: which ones exist, the names of those beside them, and the headings of pages. Bear that in
mind before you show a report to the author of a page that you don't trust.

## How far to trust it

Proved:
- Of the links that were found, none is passed unless something was found where it leads, and a link
  to a page with a fragment isn't passed unless the page has that anchor (or it's `#top`).
- Each of those links that's judged to be broken is among the failures, and no other is. The exit code
  that's chosen is 0 exactly when there are no failures and no page or folder was recorded as unreadable.
- Numbering gives each of a page's headings a different anchor, and numbers one only if an earlier
  heading has taken its plain anchor.
- The step that picks suggestions never picks a name that was marked as a look-alike if it was given one
  that was marked as keeping your words. Of the rest, it keeps all with the best score, so it never
  breaks a tie.
- The route that's worked out from a page's folder to a file leads to that file.
- The program only reads files. Its limits in package.stet enforce that too.

Checked on every run: each suggestion's text is read back and resolved from the page that holds the
link, before it's printed. If one didn't resolve, the program would stop with an error.

Only tested:
- Finding the links and their positions, and ignoring code blocks and code spans. Generated pages mix
  links with code inside nested lists, quotes and footnotes.
- Turning a heading into its anchor, decoding URLs, reading the folder, and printing.
- That a link that works isn't judged to be broken, and the anchors of a link to a folder.
- The scores that say which target is likelier, marking names as look-alikes or as keeping your words,
  and handing the picking step every name that matters. Generated renamings compete as anchors, labels,
  files, folders and moved sections.
- Speed, on 5,000 pages and on pages that are built to be slow to parse.
