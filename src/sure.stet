// Decides which suggestions may be written without asking.
import unicode
import ./check { Failure }
import ./file_names { is_generic_page_name }
import ./file_search { can_suggest }
import ./local_url
import ./replacement { Replacement }
import ./route { Route }
import ./site { Site }

// The rule for one site. It has the places by their names, prepared once for all broken links.
pub type SureRule { pub readonly site: read Site, namesakes: Map<FullName, List<Route>> }
  claim every place, _ in @site.entries {
    @namesakes.get(FullName.of(place)) is some(listed) and listed.has(place)
  }

pub fn SureRule.new(site: Site) -> SureRule {
  claim identical(result.site, site)

  SureRule { site, namesakes: site.entries.keys().group_by(place => FullName.of(place)) }
}

// `offered` has all of the failure's suggestions.
pub fn SureRule.is_sure(self, failure: Failure, offered: [Replacement]) -> Bool {
  // Neither a label nor one of a tie is sure.
  claim if result { offered.size == 1 and offered[0].meaning is :url(_) }

  // A link goes to another file only if it doesn't start with a slash, its own is missing, and that
  // has no other namesake.
  claim if result
      and failure.link.target is :url(was)
      and local_url.parse(was) is some(from)
      and offered[0].meaning is :url(now)
      and local_url.parse(now) is some(to)
      and to.place(failure.holder) != from.place(failure.holder) {
    not was.starts_with("/")
      and not @site.entries.has(from.place(failure.holder))
      and every place, _ in @site.entries {
        if FullName.of(place) == FullName.of(from.place(failure.holder))
            and can_suggest(@site, from.place(failure.holder), place) {
          place == to.place(failure.holder)
        }
      }
  }

  [only] = offered else return false
  :url(text) = only.meaning else return false
  :url(written) = failure.link.target else return false
  broken = local_url.parse(written) else return false
  corrected = local_url.parse(text) else return false
  named = broken.place(failure.holder)
  found = corrected.place(failure.holder)
  if not are_the_same(broken.fragment, corrected.fragment) { return false }
  if found == named { return true }

  // The real top may be above the folder that's checked, and the link may work from there.
  not written.starts_with("/") and not @site.entries.has(named) and @is_only_namesake(named, found)
}

fn SureRule.is_only_namesake(self, missing: Route, found: Route) -> Bool {
  namesakes = @namesakes.get(FullName.of(missing)) else return false
  namesakes.has(found)
    and namesakes.all(place => place == found or not can_suggest(@site, missing, place))
}

// What namesakes have in common. For a page with a generic name, the folder's name counts too.
data FullName { name: Text, folder: Text = "" }

fn FullName.of(place: Route) -> FullName {
  name = plain_spelling(place.name())
  if not is_generic_page_name(place.name()) { return FullName { name } }

  // The top folder and those above it have no names, and are only like themselves.
  parent = place.parent()
  FullName {
    name,
    folder: if parent.names.is_empty() { parent.text() } else { plain_spelling(parent.name()) },
  }
}

fn are_the_same(a: Str, b: Str) -> Bool { plain_spelling(a) == plain_spelling(b) }

fn plain_spelling(name: Str) -> Text { unicode.fold_full(name).replace("_", "-").replace(" ", "-") }
