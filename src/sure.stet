// Decides which suggestions may be written without asking.
import unicode
import ./check { Failure }
import ./file_search { can_suggest }
import ./local_url
import ./route { Route }
import ./site { Site, is_page_name, split_name }
import ./suggest { Replacement }

// `offered` has all of the failure's suggestions.
pub fn is_sure(site: Site, failure: Failure, offered: [Replacement]) -> Bool {
  // Neither a label nor one of a tie is sure.
  claim if result { offered.size == 1 and offered[0] is :url(_) }

  // A link is never taken away from a file that's there, nor sent to one of several namesakes.
  claim if result
      and failure.link.target is :url(was)
      and local_url.parse(was) is some(from)
      and offered[0] is :url(now)
      and local_url.parse(now) is some(to)
      and to.place(failure.holder) != from.place(failure.holder) {
    not site.entries.has(from.place(failure.holder)) and every place, _ in site.entries {
      if are_namesakes(from.place(failure.holder), place)
          and can_suggest(site, from.place(failure.holder), place) {
        place == to.place(failure.holder)
      }
    }
  }

  [:url(text)] = offered else return false
  :url(written) = failure.link.target else return false
  broken = local_url.parse(written) else return false
  mended = local_url.parse(text) else return false
  named = broken.place(failure.holder)
  found = mended.place(failure.holder)
  are_the_same(broken.fragment, mended.fragment)
    and (found == named or (not site.entries.has(named) and are_namesakes(named, found)))
}

// Most folders have an index page, so its own name says little.
fn are_namesakes(a: Route, b: Route) -> Bool {
  if not are_the_same(a.name(), b.name()) { return false }
  if not is_index_page(a.name()) or a.parent() == b.parent() { return true }

  // The top folder and those above it have no names to compare.
  not a.folders().is_empty() and are_the_same(a.parent().name(), b.parent().name())
}

fn is_index_page(name: Str) -> Bool {
  is_page_name(name) and plain_spelling(split_name(name).0) is "readme" | "index"
}

fn are_the_same(a: Str, b: Str) -> Bool { plain_spelling(a) == plain_spelling(b) }

fn plain_spelling(name: Str) -> Text { unicode.fold_full(name).replace("_", "-").replace(" ", "-") }
