# Notes

## Open questions about the spec
- **Whose Markdown?** The spec names no dialect, and sites differ in the anchors that they make. The
  checker reads pages as GitHub does, and also accepts the id in `# Title {#id}`, which GitHub
  doesn't.
- **Where does `/guide.md` start?** At the folder that's checked. If your pages count from the top of
  a repository, check that folder.
- **Is a link that leaves the folder local?** It's taken to be, so `../README.md` is followed, and is
  broken only if it leads nowhere.

## Rules that must always hold
1. Every broken link is reported, at its file, line and column, and a link that works never is.
2. The run succeeds only if every page was read and no link is broken.
3. Nothing inside a code block or a code span is treated as a link.
4. Each heading has an anchor of its own, however often its words are repeated.
5. A suggested replacement works if I paste it into the page that holds the link.
6. If two targets are equally likely, I'm shown both, and neither is preferred.
7. Checking never changes my files.
