import file_details
import system { FakeDisk }
import ./samples { place }

with Fs, Disk, FileInfo, FileControl = FakeDisk.new()

fn write(files: [(Str, Str)]) {
  for (path, contents) in files { Fs.files[path] = contents.bytes }
}

fn own_paths(site: Site) -> Text { site.own.map(own => "/{own.text()}").join(" ") }

test "the walk lists places in order, and skips hidden folders and node_modules" {
  write([
    ("d/z.md", ""),
    ("d/a/b.PNG", ""),
    ("d/a/c.MD", ""),
    ("d/.git/e.md", ""),
    ("d/node_modules/f.md", ""),
  ])
  site = load("d")
  expect own_paths(site) == "/ /.git /a /a/b.PNG /a/c.MD /node_modules /z.md"
  expect site.entries[place("a/b.PNG")] is :file and site.entries[place("a/c.MD")] is :page(_)
  expect not site.entries.has(place(".git/e.md"))
}

test "links are followed to where the walk didn't go" {
  write([
    ("d/a.md", "[b](../e/b.md) [c](.hidden/#c) [f](../f)"),
    ("d/.hidden/README.md", "# C"),
    ("e/b.md", "# B"),
    ("f/g.md", ""),
  ])
  site = load("d")
  expect own_paths(site) == "/ /.hidden /a.md"
  expect site.entries[place(each("../e/b.md", ".hidden/README.md"))] is :page(_)
  expect site.entries[place("../f")] is :folder and not site.entries.has(place("../f/g.md"))
}

test "symbolic links are followed for a link, but not walked" {
  write([("d/a.md", "[a](circle/circle/a.md)"), ("b.md", "")])
  file_details.make_symlink(".", "d/circle")
  file_details.make_symlink("../b.md", "d/b.md")
  file_details.make_symlink("nowhere", "d/dangling.md")
  file_details.make_symlink("self", "d/self")
  site = load("d")
  expect own_paths(site) == "/ /a.md /b.md /circle /self"
  expect site.entries[place(each("b.md", "circle/circle/a.md"))] is :page(_)
  expect site.entries[place("self")] is :unreachable(_)
}

test "what can't be read is recorded, and the rest is loaded" {
  write([("d/a.md", ""), ("d/locked/b.md", "")])
  Fs.files["d/latin.md"] = [0xe9]
  file_details.chmod("d/locked", 0)
  site = load("d")
  expect site.entries[place("a.md")] is :page(_)
  expect site.entries[place("latin.md")] is :unreadable_page(_)
  expect site.entries[place("locked")] is :unreadable_folder(_)
}

test "a folder that could be suggested has its front page read, and needn't be readable" {
  write([("d/a.md", "[a](../gone#a)"), ("d/.locked/b.md", ""), ("e/index.md", ""), ("e/f.md", "")])
  file_details.chmod("d/.locked", 0)
  site = load("d")
  expect site.entries[place(".locked")] is :folder
  expect site.entries[place("../e/index.md")] is :page(_)
    and not site.entries.has(place("../e/f.md"))
}

test "each page's source is kept for fixing, with the file that it came from" {
  write([("d/a.md", "\u{feff}[a](../d/a.md)\r\n"), ("d/b.md", ""), ("d/c.png", "")])
  file_details.make_symlink("a.md", "d/link.md")
  sources = load_with_sources("d").sources
  source = sources[place("a.md")]
  expect source.text == "\u{feff}[a](../d/a.md)\r\n" and not source.is_link
  expect sources[place("../d/a.md")] == source
  expect sources[place("link.md")] == Source { ..source, is_link: true }
  expect sources[place("b.md")].file != source.file and not sources.has(place("c.png"))
}
