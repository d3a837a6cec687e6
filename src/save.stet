// Replaces a page. This is the only module that changes the disk.
import file_changes { Snapshot }
import file_details
import io
import ./route { Route }

const owner_may_write = 0o200

pub type Outcome =
  | saved
  | left(reason: Text)      // The page is as it was.
  | unsynced(reason: Text)  // It was replaced, but that may not outlast a power cut.

pub const has_changed = "it has changed since it was read"

// Replaces the page whole, if it still holds `was`. No symbolic link is followed.
pub fn save(top: Path, holder: Route, was: Str, text: Str) -> Outcome {
  // The one way that it writes is to put `text` in place of `was`.
  claim never uses files except [files.read, file_details.metadata, Snapshot.replace_if_unchanged]
  claim before Snapshot.replace_if_unchanged(seen, _, bytes, _) {
    seen.bytes is some(had) and had == was.bytes and bytes == text.bytes
  }

  claim if result is :saved { Snapshot.replace_if_unchanged returned _ }

  path = top.inside(holder.text()) else panic("a page that's checked is outside the folder")
  found = file_details.metadata(path, follow: false) catch e { return :left("{e.reason}") }
  metadata = found else return :left(has_changed)
  if metadata.kind != :file { return :left(has_changed) }

  // The system would let root replace it.
  if (metadata.mode & owner_may_write) == 0 { return :left("it's read-only") }

  Snapshot { bytes: was.bytes }.replace_if_unchanged(path, text) catch e {
    if e.reason is :changed { return :left(has_changed) }

    // A disk can fail after the new page has taken the old one's place.
    is_replaced = (io.read(path) == text.bytes) catch _ { false }
    return if is_replaced { :unsynced("{e.reason}") } else { :left("{e.reason}") }
  }

  :saved
}
