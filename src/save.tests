import system { FakeDisk }
import ./samples { place }

fn disk_with_page() -> FakeDisk {
  var disk = FakeDisk.new()
  disk.files["d/e/a.md"] = "old".bytes
  disk
}

with Fs, Disk, FileInfo, FileControl = disk_with_page()

fn save_page() -> Outcome { save("d", place("e/a.md"), "old", "new") }

test "a page is replaced, and keeps its permissions" {
  mode = each(0o600, 0o664, 0o755)
  file_details.chmod("d/e/a.md", mode)
  expect save_page() == :saved
  expect io.read_text("d/e/a.md") == "new" and io.list_names("d/e") == ["a.md"]
  expect file_details.metadata("d/e/a.md", follow: false)?.mode == mode
}

test "a read-only page is left" {
  file_details.chmod("d/e/a.md", 0o444)
  expect save_page() == :left("it's read-only")
  expect io.read_text("d/e/a.md") == "old"
}

test "a page that was edited or removed is left" {
  io.save("d/e/a.md", "odd")
  expect save_page() == :left(has_changed) and io.read_text("d/e/a.md") == "odd"
  io.remove("d/e/a.md")
  expect save_page() == :left(has_changed) and not io.exists("d/e/a.md")
}

test "nothing is written through a symbolic link that has taken a page's place, or its folder's" {
  (moved, to, link) = each(("d/e/a.md", "d/b.md", "../b.md"), ("d/e", "f", "../f"))
  io.rename(system.any_path(moved), system.any_path(to))
  file_details.make_symlink(system.any_path(link), system.any_path(moved))
  expect save_page() is :left(_)
  expect io.read_text("d/e/a.md") == "old"
}

test "whichever step the disk fails at, the outcome says what the page holds" {
  Fs.failing_changes = [each(0..12)]
  outcome = save_page()
  expect io.read_text("d/e/a.md") == if outcome is :left(_) { "old" } else { "new" }
}
