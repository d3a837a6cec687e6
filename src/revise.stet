// Decides which of a page's fixes can be made without harm to any other link.
import ./anchors
import ./check
import ./fix { Fix }
import ./handbook { FileId, Handbook }
import ./local_url { LocalUrl }
import ./page { Page }
import ./route { Route }
import ./site { Site }
import ./suggest

pub table Refusal | reason: Str {
  out_of_date     | "the files have changed since they were checked"
  misread         | "it would change how the links around it are read"
  breaks_link     | "it would break a working link"
  unsettles       | "a second --fix would then change another link"
}

// `text` is the page's source with the fixes that were made. A fix that's refused with its echo is
// made without it.
pub data Revision {
  text: Text,
  anchors: Set<Text>,  // those of that text
  made: List<Fix> = [],
  refused: List<(Fix, Refusal)> = [],
  texts_change_anchors: Bool = false,
}

// What links rely on in one file.
type Demands {
  fragments: Set<Text> = Set(),
  pinned: Set<Text> = Set(),  // the anchors that no new text may add or remove
  has_line_links: Bool = false,
  aliases: List<Route> = [],  // the pages that are symbolic links to it
}

// A revision keeps all that any link relies on, whether it works already or is going to be fixed.
// So each page is safe to save, whichever of the others are saved.
pub type Reviser { pub readonly handbook: read Handbook, demands: Map<FileId, Demands> }

// `fixes` has those of all pages.
pub fn Reviser.new(handbook: Handbook, fixes: [Fix]) -> Reviser {
  var reviser = Reviser { handbook, demands: Map() }
  for place, source in handbook.sources {
    edit demands = reviser.demands.get_or_insert(source.file, Demands {})
    if source.is_link and handbook.site.own.has(place) { demands.aliases.push(place) }
  }

  for holder in handbook.site.own {
    for link in check.links_in(handbook.site, holder) {
      if link.target is :url(url) { reviser.protect(holder, url) }
    }
  }

  for each in fixes {
    holder = each.failure.holder
    reviser.protect(holder, each.url(page_at(handbook.site, holder)))
  }

  reviser
}

fn page_at(site: Site, holder: Route) -> read Page {
  :page(page) = site.entries[holder] else panic("a link isn't in a page")
  page
}

fn working_url(site: Site, holder: Route, text: Str) -> LocalUrl? {
  url = try local_url.parse(text)
  if site.problem(holder, url) is none { url } else { none }
}

fn Reviser.file_shown_at(self, place: Route) -> FileId? {
  @handbook.sources.get(@handbook.site.front_page_of(place) else place)?.file
}

fn Reviser.protect(edit self, holder: Route, text: Str) {
  site = @handbook.site
  url = working_url(site, holder, text) else return
  if url.fragment.is_empty() { return }
  place = url.place(holder)
  file = @file_shown_at(place) else return
  edit demands = @demands[file]
  demands.fragments.add(url.fragment)
  if site.has_line(place, url.fragment, url.shows_source()) { demands.has_line_links = true }
}

// Keeps new texts from adding or removing the anchor that a URL names. Returns false if there's
// nothing more to pin.
pub fn Reviser.pin(edit self, holder: Route, text: Str) -> Bool {
  url = local_url.parse(text) else panic("a suggestion isn't local")
  file = @file_shown_at(url.place(holder)) else return false
  edit pinned = @demands[file].pinned
  count = pinned.size
  pinned.add(url.fragment)
  if anchors.short_form(url.fragment) is some(short) { pinned.add(short) }
  pinned.size > count
}

// The fixes are those of the page at `holder`, and the ones that are made stay in their order.
pub fn Reviser.revise(self, holder: Route, fixes: [Fix]) -> Revision {
  before = page_at(@handbook.site, holder)
  var revision = Revision { text: @handbook.sources[holder].text, anchors: before.anchors }
  var hopeful = List<Fix>()
  for each in fixes {
    match @refusal_of(each) {
      some(refusal) => revision.refused.push((each, refusal))
      none => hopeful.push(each)
    }
  }

  @add_harmless(edit revision, holder, hopeful)

  // Texts come last, so that they never decide which links are fixed.
  @add_echoes(edit revision, holder)
  revision
}

fn Reviser.add_echoes(self, edit revision: Revision, holder: Route) {
  source = @handbook.sources[holder]
  before = page_at(@handbook.site, holder)
  needed = Set.of(@demands[source.file].fragments.map(each => before.landing(each)))
  echoed = revision.made.filter_map(each => each.and_echo())
  var hopeful = List<Fix>()
  for each in echoed {
    echo = each.failure.link.echo else panic("a fix has lost its echo")

    // Reading the new page would show this too, but slowly if a table of contents has many of them.
    if before.echo_headings.get(echo) is some(heading)
        and needed.has(:heading(heading))
        and plainly_changes_anchor(source.text[echo.start..echo.end], each.url(before)) {
      revision.refused.push((each, :breaks_link))
    } else {
      hopeful.push(each)
    }
  }

  anchors_so_far = copy revision.anchors
  @add_harmless(edit revision, holder, hopeful)
  revision.texts_change_anchors = revision.anchors != anchors_so_far
}

// A character reference, a tag or an underscore may be left out of an anchor, so it settles
// nothing.
fn plainly_changes_anchor(was: Str, now: Str) -> Bool {
  not was.has('&')
    and not was.has('<')
    and anchors.slug(was).replace("_", "") != anchors.slug(now).replace("_", "")
}

// Returns what can be seen to be wrong with a fix before it's written.
fn Reviser.refusal_of(self, proposed: Fix) -> Refusal? {
  site = @handbook.site
  holder = proposed.failure.holder
  link = proposed.failure.link
  if check.problem_with(site, holder, link) != proposed.failure.problem
      or not suggest.works(site, holder, proposed.replacement) {
    return :out_of_date
  }

  source = @handbook.sources[holder]
  demands = @demands[source.file]
  joins_lines =
    source.text[link.extent.start..link.extent.end].bytes.any(byte => byte is '\n' | '\r')
  if (joins_lines and demands.has_line_links)
      or demands.aliases.any(alias => misleads(site, alias, proposed)) {
    return :breaks_link
  }

  none
}

// A link that's broken in its own page may work where a symbolic link to that page stands.
fn misleads(site: Site, alias: Route, proposed: Fix) -> Bool {
  :url(written) = proposed.failure.link.target else return false
  :url(offered) = proposed.replacement.meaning else return false
  was = working_url(site, alias, written) else return false
  now = working_url(site, alias, offered) else return true
  now.place(alias) != was.place(alias) or now.fragment != was.fragment
}

// Only reading the new page shows what a fix does to it. That's done once if all is well, and
// otherwise the fixes are halved until the harmful ones are found.
fn Reviser.add_harmless(self, edit revision: Revision, holder: Route, fixes: [Fix]) {
  if fixes.is_empty() { return }
  @add_all(edit revision, holder, fixes) catch refusal {
    if fixes is [only] { return revision.refused.push((only, refusal)) }
    @add_harmless(edit revision, holder, fixes[..fixes.size / 2])
    @add_harmless(edit revision, holder, fixes[fixes.size / 2..])
  }
}

// If this fails, the revision is as it was.
fn Reviser.add_all(self, edit revision: Revision, holder: Route, added: [Fix]) {
  // A fix with its echo takes the place of the same one without.
  fixes = Map.of(revision.made + added, each => (each.failure.link.extent, each)).values()
  source = @handbook.sources[holder]
  text = fix.rewrite(source.text, fixes) else fail Refusal.misread
  before = page_at(@handbook.site, holder)
  after = page.parse(text)
  if not fix.reads_as_meant(before, fixes, after) { fail Refusal.misread }

  // A new label or text in a heading changes its anchor, and may renumber later ones.
  demands = @demands[source.file]
  if demands.fragments.any(each => before.landing(each) != after.landing(each)) {
    fail Refusal.breaks_link
  }

  if added.any(each => each.with_echo)
      and demands.pinned.any(each => revision.anchors.has(each) != after.anchors.has(each)) {
    fail Refusal.unsettles
  }

  revision.text = text
  revision.anchors = after.anchors
  revision.made = fixes
}
