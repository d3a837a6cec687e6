// What's known of the folder that's checked, and the rule for whether a link in it works.
import ./local_url { LocalUrl }
import ./page { Page }
import ./route { Route }

pub type Entry =
  | folder
  | page(Page)
  | file  // anything else that exists
  | unreadable_page(reason: Text)
  | unreadable_folder(reason: Text)
  | unreachable(reason: Text)  // a symbolic link that can't be followed

// `own` lists the places that are being checked. `entries` has those, and also what's in each other
// folder that one of their links passes through.
pub data Site { entries: Map<Route, Entry> = Map(), own: List<Route> = [] }

pub type Problem = missing_file | missing_anchor | undefined_label | unreadable(reason: Text)

// Splits "guide.md" into "guide" and "md". The extension is in lower case, and may be empty.
pub fn split_name(name: Str) -> (Str, Text) {
  match name.cut_last('.') {
    (stem, some(extension)) if not stem.is_empty() => (stem, extension.lower_ascii())
    else => (name, "")
  }
}

pub fn is_page_name(name: Str) -> Bool { split_name(name).1 is "md" | "markdown" }

// Browsers know these two fragments by themselves.
pub fn is_top_of_page(fragment: Str) -> Bool {
  fragment.is_empty() or fragment.equals_no_case_ascii("top")
}

const index_names: List<Text> = ["README.md", "readme.md", "Readme.md", "index.md"]

// Returns the entry that a reader sees at a place. For a folder, that's its index page if it has
// one.
pub fn Site.shown_at(self, place: Route) -> read Entry? {
  entry = try @entries.get(place)
  if entry is not :folder { return entry }
  index = index_names.first_where(name => @entries.has(place.child(name))) else return entry
  @entries.get(place.child(index))
}

// Returns what's wrong with a URL in the page at `holder`, or none if it works.
pub fn Site.problem(self, holder: Route, url: LocalUrl) -> Problem? {
  // A link is never passed unless there's something where it leads.
  claim if result is none { @entries.has(url.place(holder)) }

  // Nor is a link into a page, unless the page has its anchor.
  claim if result is none and @entries.get(url.place(holder)) is some(:page(page)) {
    page.anchors.has(url.fragment) or is_top_of_page(url.fragment)
  }

  place = url.place(holder)
  entry = @entries.get(place) else return @why_absent(place)
  if entry is :unreachable(reason) { return :unreadable(reason) }
  is_folder = entry is :folder | :unreadable_folder(_)
  if url.path is some(path) and path.is_folder and not is_folder { return :missing_file }
  if is_top_of_page(url.fragment) { return none }

  match @shown_at(place) else panic("a place with an entry shows nothing") {
    :page(page) => if page.anchors.has(url.fragment) { none } else { :missing_anchor }
    :folder => :missing_anchor
    :file => none  // Its fragments, such as #L10 or #page=2, are up to whatever shows it.
    :unreadable_page(reason) | :unreadable_folder(reason) | :unreachable(reason) =>
      :unreadable(reason)
  }
}

// A place below a folder that can't be listed may well exist.
fn Site.why_absent(self, place: Route) -> Problem {
  var folder = Route { ups: place.ups }
  for name in place.names {
    entry = @entries.get(folder) else break
    if entry is :unreadable_folder(reason) | :unreachable(reason) { return :unreadable(reason) }
    folder.names.push(name)
  }

  :missing_file
}
