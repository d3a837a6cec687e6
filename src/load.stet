// Reads a folder into a Site.
import io
import ./file_names { front_page_names, is_page_name }
import ./handbook { FileId, Handbook, Source }
import ./local_url
import ./page
import ./route { Route }
import ./site { Entry, Site }

// A path has at most 4,096 bytes, so one with more `..` than this can't be opened. Building it
// would take quadratic time.
const max_ups = 4096 / "/..".size

type Loader {
  top: Path,
  keeps_sources: Bool,
  site: Site = Site {},
  sources: Map<Route, Source> = Map(),
  listed: Set<Route> = Set(),
  searched: Set<Route> = Set(),  // the folders that lack a file whose anchor a link names
}

// Whatever can't be read is recorded in the Site, and the rest is still loaded.
pub fn load(top: Path) -> Site {
  var loader = Loader { top, keeps_sources: false }
  loader.load_all()
  take loader.site
}

pub fn load_with_sources(top: Path) -> Handbook {
  var loader = Loader { top, keeps_sources: true }
  loader.load_all()
  Handbook { site: take loader.site, sources: take loader.sources }
}

fn Loader.load_all(edit self) {
  var own = @walk()
  for holder in own { @follow_links(holder) }
  own.sort_by(place => place.names[..])
  @site.own = Set.of(own)
  if not @searched.is_empty() { @load_front_pages() }
}

// These hold tools' files and other people's pages.
fn is_skipped(folder_name: Str) -> Bool {
  folder_name.starts_with(".") or folder_name == "node_modules"
}

// Loads the places that are to be checked, and returns them. It enters no symbolic link, so it
// can't go round in circles.
fn Loader.walk(edit self) -> List<Route> {
  var own = List<Route>(), pending: List<Route> = [Route {}]
  while pending.pop() is some(folder) {
    own.push(folder)
    for listed in @list(folder) {
      place = folder.child(listed.name)
      if listed.stat.kind == :folder and not is_skipped(listed.name) {
        pending.push(place)
      } else if @site.entries.has(place) {
        own.push(place)
      }
    }
  }

  own
}

// Loads what a page's links lead to, where the walk didn't go. Names are looked up in listings, so
// their case has to match even on a disk that ignores it.
fn Loader.follow_links(edit self, holder: Route) {
  :page(page) = @site.entries[holder] else return
  var urls: List<Text> =
    page.links.filter_map(link => if link.target is :url(url) { url } else { none })

  // Any definition may be suggested for an undefined label, so it has to be known whether it works.
  if page.links.any(link => link.target is :undefined_label(_, _)) {
    urls += page.definitions.values()
  }

  for url in urls.filter_map(text => local_url.parse(text)) {
    target = url.place(holder)
    var place = Route { ups: target.ups }
    _ = @list(place)
    for name in target.names {
      place.names.push(name)
      if @site.entries.get(place) is not some(:folder) { break }
      if place != target or not site.is_top_of_page(url.fragment) { _ = @list(place) }
    }

    if not site.is_top_of_page(url.fragment) and @site.problem(holder, url) is some(:missing_file) {
      @searched.add(target.parent())
    }
  }
}

// A folder that could be suggested for a missing file is judged by the anchors of its front page.
fn Loader.load_front_pages(edit self) {
  for place in @site.entries.keys() {
    if @site.entries[place] is not :folder or @listed.has(place) { continue }
    if not @site.own.has(place) and not @searched.has(place.parent()) { continue }

    // No link needs this folder, so it's no failure if it can't be read.
    listing = io.list(@path_of(place)) catch _ { continue }
    for listed in listing {
      if front_page_names.has(listed.name) { @add(place, listed) }
    }
  }
}

// Adds an entry for a folder and for all that's directly in it, and returns its listing. Returns
// nothing if that's been done before.
fn Loader.list(edit self, folder: Route) -> List<io.Entry> {
  if @listed.has(folder) { return [] }
  @listed.add(folder)
  if folder.ups > max_ups {
    @site.entries[folder] = :unreadable_folder("the path is too long")
    return []
  }

  listing = io.list(@path_of(folder)) catch e {
    @site.entries[folder] = :unreadable_folder("{e.reason}")
    return []
  }

  @site.entries[folder] = :folder
  for listed in listing { @add(folder, listed) }
  listing
}

fn Loader.add(edit self, folder: Route, listed: io.Entry) {
  place = folder.child(listed.name)
  if @read_entry(place, listed) is some(entry) { @site.entries[place] = entry }
}

// Symbolic links are followed wherever they lead, as they would be for a reader.
fn Loader.path_of(self, place: Route) -> Path {
  var path = copy @top
  for _ in 0..place.ups { path = "{path}/.." }
  for name in place.names { path = "{path}/{name}" }
  path.any_links()
}

// Returns none for a symbolic link that leads nowhere.
fn Loader.read_entry(edit self, place: Route, listed: io.Entry) -> Entry? {
  path = @path_of(place)
  is_link = listed.stat.kind == :link
  stat = if is_link {
    try (io.stat(path) catch e { return :unreachable("{e.reason}") })
  } else {
    listed.stat
  }

  if stat.kind == :folder { return :folder }
  if stat.kind != :file or not is_page_name(listed.name) { return :file }
  source = io.read_text(path) catch e { return :unreadable_page("{e.reason}") }
  if @keeps_sources {
    file = FileId { device: stat.device, inode: stat.inode }
    @sources[place] = Source { text: source, file, is_link }
  }

  :page(page.parse(source))
}
