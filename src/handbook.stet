// What fixing needs to know of a folder, beyond what checking does.
import ./route { Route }
import ./site { Site }

// Symbolic links, and routes that leave the folder and come back, give one file several places.
pub data FileId { device: Int, inode: Int }

// A page's file, as it was read.
pub data Source { text: Text, file: FileId, is_link: Bool }

// Each of the site's pages has a source.
pub data Handbook { site: Site, sources: Map<Route, Source> }
