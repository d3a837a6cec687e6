// What's known of the folder that's checked, and the rule for whether a link in it works.
import ./file_names { front_page_names, is_page_name, is_picture_name }
import ./local_url { LocalUrl }
import ./page { Page }
import ./route { Route }

pub type Entry =
  | folder
  | page(Page)
  | file  // anything else that exists
  | unreadable_page(reason: Text)
  | unreadable_folder(reason: Text)
  | unreachable(reason: Text)  // a symbolic link that can't be followed

// `own` has the places that are being checked, in order. `entries` has those, and also what's in
// each other folder that one of their links passes through, and the front page of any folder that
// could be suggested with an anchor.
pub data Site { entries: Map<Route, Entry> = Map(), own: Set<Route> = Set() }

// What any disk guarantees: its names are ones that a file can have, and only folders hold things.
pub spec fn Site.is_like_a_disk(self) -> Bool {
  every place, entry in @entries {
    local_url.has_file_names(place)
      and (entry is :folder | :unreadable_folder(_) or not @must_be_folder(place))
  }
}

spec fn Site.must_be_folder(self, place: Route) -> Bool {
  place.ups == 0
    and (place.names.is_empty() or any inner in @own { inner.folders() == place.names })
}

pub type Problem = missing_file | missing_anchor | undefined_label | unreadable(reason: Text)

// A folder isn't a picture, whatever it's called.
pub fn Site.is_picture(self, place: Route) -> Bool {
  @entries.get(place) is some(:file) and is_picture_name(place.name())
}

// Whether a link to a missing file may be sent to `found`, going by the missing one's name.
pub spec fn Site.keeps_pictures_apart(self, wanted: Route, found: Route) -> Bool {
  (if is_page_name(wanted.name()) { not @is_picture(found) })
    and if is_picture_name(wanted.name()) { @is_picture(found) }
}

// Browsers know these two fragments by themselves.
pub fn is_top_of_page(fragment: Str) -> Bool {
  claim result == (fragment.size == 0 or fragment.bytes is ['t' | 'T', 'o' | 'O', 'p' | 'P'])

  fragment.is_empty() or fragment.equals_no_case_ascii("top")
}

// Whether a fragment such as #L3 or #L3-L5 names lines of a page's source. They aren't counted, so
// the page needn't be read. A folder has no source, even if it has an front page.
pub fn Site.has_line(self, place: Route, fragment: Str, in_source: Bool) -> Bool {
  in_source
    and fragment.bytes is ['L', '0'..='9', ..]
    and @entries.get(place) is some(:page(_) | :unreadable_page(_))
}

spec fn Site.entry_in(self, folder: Route, name: Str) -> Entry? { @entries.get(folder.child(name)) }

// The entry whose anchors count for a link to `place`.
pub spec fn Site.page_for(self, place: Route) -> Entry? {
  entry = try @entries.get(place)
  if entry is not :folder { return entry }
  @entry_in(place, "README.md")
    else @entry_in(place, "readme.md")
    else @entry_in(place, "Readme.md")
    else @entry_in(place, "index.md")
    else entry
}

// Returns the place of a folder's front page.
pub fn Site.front_page_of(self, folder: Route) -> Route? {
  folder.child(try front_page_names.first_where(name => @entries.has(folder.child(name))))
}

// Returns the entry that a reader sees at a place. For a folder, that's its front page if it has
// one.
pub fn Site.shown_at(self, place: Route) -> read Entry? {
  claim identical(result, @page_for(place))

  entry = try @entries.get(place)
  if entry is not :folder { return entry }
  front_page = @front_page_of(place) else return entry
  @entries.get(front_page)
}

pub spec fn Site.can_reach(self, place: Route) -> Bool {
  @entries.get(place) is some(entry) and entry is not :unreachable(_)
}

// Whether there's something at the place, which has to be a folder if the URL ends in a slash.
pub spec fn Site.has_target(self, place: Route, url: LocalUrl) -> Bool {
  entry = @entries.get(place) else return false
  match entry {
    :folder | :unreadable_folder(_) => true
    :page(_) | :file | :unreadable_page(_) => not (url.path is some(path) and path.is_folder)
    :unreachable(_) => false
  }
}

pub spec fn Site.has_fragment(self, place: Route, fragment: Str, in_source: Bool) -> Bool {
  is_top_of_page(fragment)
    or @has_line(place, fragment, in_source)
    or @page_for(place) is some(:file)
    or (@page_for(place) is some(:page(page)) and page.has_anchor(fragment))
}

spec fn is_unread(entry: Entry?) -> Bool {
  entry is some(:unreadable_page(_) | :unreadable_folder(_) | :unreachable(_))
}

spec fn Site.is_below_unread(self, place: Route) -> Bool {
  any folder, entry in @entries {
    is_unread(entry) and folder.ups == place.ups and folder.names.is_prefix_of(place.names)
  }
}

// Whether the URL has the long form of one of the page's anchors, or names a line of its source.
spec fn is_github_form(url: LocalUrl, page: Page) -> Bool {
  (any anchor in page.anchors { url.fragment == "user-content-".bytes + anchor })
    or (url.query.bytes.parts('&').has("plain=1") and url.fragment.bytes is ['L', '0'..='9', ..])
}

// Returns what's wrong with a URL in the page at `holder`, or none if it works.
pub fn Site.problem(self, holder: Route, url: LocalUrl) -> Problem? {
  // A link into a page is never passed unless the page has its anchor, or it names a source line.
  claim if result is none and @entries.get(url.place(holder)) is some(:page(page)) {
    page.anchors.has(url.fragment) or is_top_of_page(url.fragment) or is_github_form(url, page)
  }

  // Each of GitHub's two other forms is passed, in any link that leads to a page.
  claim if @entries.get(url.place(holder)) is some(:page(page))
      and @has_target(url.place(holder), url)
      and is_github_form(url, page) {
    result is none
  }

  // A link is passed exactly when its target and its anchor are there, in a page or in a folder.
  spec target = url.place(holder)
  spec is_there = @has_fragment(target, url.fragment, url.shows_source())
  claim (result is none) == (@has_target(target, url) and is_there)

  // The complaint is the right one.
  claim if result is some(:missing_file) { not @has_target(target, url) }
  claim (result is some(:missing_anchor))
    == (@has_target(target, url) and not is_there and @page_for(target) is some(:page(_) | :folder))
  claim if result is some(:unreadable(_)) {
    is_unread(@page_for(target)) or @is_below_unread(target)
  }

  claim result is not some(:undefined_label)

  place = url.place(holder)
  entry = @entries.get(place) else return @why_absent(place)
  if entry is :unreachable(reason) { return :unreadable(reason) }
  is_folder = entry is :folder | :unreadable_folder(_)
  if url.path is some(path) and path.is_folder and not is_folder { return :missing_file }
  if is_top_of_page(url.fragment) or @has_line(place, url.fragment, url.shows_source()) {
    return none
  }

  match @shown_at(place) else panic("a place with an entry shows nothing") {
    :page(page) => if page.has_anchor(url.fragment) { none } else { :missing_anchor }
    :folder => :missing_anchor
    :file => none  // Its fragments, such as #L10 or #page=2, are up to whatever shows it.
    :unreadable_page(reason) | :unreadable_folder(reason) | :unreachable(reason) =>
      :unreadable(reason)
  }
}

// A place below a folder that can't be listed may well exist.
fn Site.why_absent(self, place: Route) -> Problem {
  claim result is :missing_file or (result is :unreadable(_) and @is_below_unread(place))

  var folder = Route { ups: place.ups }
  for name in place.names {
    entry = @entries.get(folder) else break
    if entry is :unreadable_folder(reason) | :unreachable(reason) { return :unreadable(reason) }
    folder.names.push(name)
  }

  :missing_file
}
