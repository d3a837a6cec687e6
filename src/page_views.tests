// Shows what's found in a page, for the tests of page.stet and of the modules in markdown/.
import ./page

// Returns each link as "LINE:COLUMN URL". A `?` marks an undefined label.
pub fn links(source: Str) -> List<Text> {
  page.parse(source).links.map(link => match link.target {
    :url(url) => "{link.position.line}:{link.position.column} {url}"
    :undefined_label(label, _) => "{link.position.line}:{link.position.column} ?{label}"
  })
}

pub fn anchors_of(source: Str) -> Text { page.parse(source).anchors.keys().join(" ") }

// Returns what's written in each link's extent.
pub fn spellings(source: Str) -> List<Text> {
  page.parse(source).links.map(link => "{source[link.extent.start..link.extent.end]}")
}

// The containers that a generated block may be in, with the markers of its first and later lines.
pub table Nest | first: Str | later: Str {
  quote        | "> "       | "> "
  bullet       | "- "       | "  "
  numbered     | "10.  "    | "     "
  footnote     | "[^n]: "   | "    "
}
