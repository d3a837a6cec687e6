// What's put in place of a broken link's URL or label. This module alone decides how it's spelled.
//
// A URL takes three forms on its way from a page to a file:
//
//   spelled   a.pdf#R&amp;%44   the bytes in the page, with Markdown's or HTML's escapes
//   encoded   a.pdf#R&%44       the URL that those stand for, as a Target and a Meaning hold it
//   decoded   a.pdf and R&D     the names in it, as a LocalUrl holds them
import ./local_url { LocalUrl }
import ./markdown/inlines { Spot }
import ./markdown/tables
import ./page { Link, Target }

// A URL or a label, without any escapes that it needs in a page.
pub type Meaning = url(Text) | label(Text)

pub fn Meaning.of(target: Target) -> Meaning {
  match target {
    :url(url) => :url(url)
    :undefined_label(label, spot) if spot.in_table => :label(tables.unescape(label))
    :undefined_label(label, _) => :label(label)
  }
}

pub type Replacement {
  pub readonly meaning: Meaning,  // what's checked, and what the page has to be read as afterward
  pub readonly spelling: Text,    // what's printed, and what's written over the link's extent
}

// The URL is encoded afresh, in a way that needs no escapes in a page.
pub fn Replacement.of_url(url: LocalUrl) -> Replacement {
  encoded = url.text()
  Replacement { meaning: :url(encoded), spelling: encoded }
}

// The same, but with the link's own fragment, which is neither decoded nor encoded again.
pub fn Replacement.keeping_fragment(url: LocalUrl, link: Link) -> Replacement {
  Replacement {
    meaning: :url(url.text_with(link.encoded_fragment())),
    spelling: url.text_with(link.spelled_fragment),
  }
}

pub fn Replacement.of_label(label: Str, spot: Spot) -> Replacement {
  Replacement {
    meaning: :label(label),
    spelling: if spot.in_table { tables.escape(label) } else { label },
  }
}

// A table's escapes don't count, so that labels are listed in one order wherever the link is.
pub fn Replacement.sort_key(self) -> Str {
  match @meaning {
    :url(_) => @spelling
    :label(label) => label
  }
}
