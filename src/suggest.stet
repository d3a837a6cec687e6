// Finds where a broken link was probably meant to go.
import ./anchors
import ./check { Failure }
import ./file_search { FileSearch }
import ./likeness { Guess, likeliest, with_value }
import ./local_url { LocalUrl, UrlPath }
import ./name_search { NameSearch }
import ./route { Route }
import ./site { Site, is_page_name, is_top_of_page, split_name }

// What to write in place of a link's URL, or of its label.
pub type Replacement = url(Text) | label(Text)

// An anchor that more pages than this have, such as #overview, says nothing about where a link led.
const max_pages_for_a_clue = 3

// The names of a site, prepared once for all of its broken links.
pub type Suggester {
  site: read Site,
  files: FileSearch,
  pages_by_anchor: Map<Text, List<Route>> = Map(),
  anchors_by_page: Map<Route, NameSearch> = Map(),  // filled as they're needed
  labels_by_page: Map<Route, NameSearch> = Map(),   // the same
}

pub fn Suggester.new(site: Site) -> Suggester {
  var suggester = Suggester { site, files: FileSearch(site) }
  for place in site.own {
    :page(page) = site.entries[place] else continue
    for anchor in page.anchors {
      suggester.pages_by_anchor.get_or_insert(anchor, []).push(place)
    }
  }

  suggester
}

// Whether the text of a URL, written in the page at `holder`, is a local link that works.
fn resolves(site: Site, holder: Route, url: Str) -> Bool {
  local_url.parse(url) is some(parsed) and site.problem(holder, parsed) is none
}

// Whether a label is defined in the page at `holder`, by a URL that isn't a broken local one. It
// also has to be printable as it's spelled.
fn is_usable_label(site: Site, holder: Route, label: Str) -> Bool {
  :page(page) = site.entries[holder] else return false
  url = page.definitions.get(label) else return false
  if label.chars.any(char => char.is_unsafe_to_print()) { return false }
  local_url.parse(url) is none or resolves(site, holder, url)
}

fn works(site: Site, holder: Route, replacement: Replacement) -> Bool {
  match replacement {
    :url(url) => resolves(site, holder, url)
    :label(label) => is_usable_label(site, holder, label)
  }
}

// Returns the likeliest replacements in alphabetical order. If there are several, they're equally
// likely.
pub fn Suggester.replacements(edit self, failure: Failure) -> List<Replacement> {
  claim every replacement in result { works(@site, failure.holder, replacement) }

  found = match failure.link.target {
    :url(url) =>
      @urls(failure, url).map(guess => guess.text()).sorted().map(text => Replacement.url(text))
    :undefined_label(label, _) =>
      @labels(failure.holder, label).sorted().map(text => Replacement.label(text))
  }

  // This reads back the very text that will be printed.
  if not found.all(replacement => works(@site, failure.holder, replacement)) {
    panic("a suggested replacement doesn't resolve")
  }

  found
}

fn Suggester.urls(edit self, failure: Failure, written: Str) -> List<LocalUrl> {
  url = local_url.parse(written) else panic("a link that isn't local was called broken")
  match failure.problem {
    :missing_anchor => @for_missing_anchor(failure.holder, url)
    :missing_file => @for_missing_file(failure.holder, url)
    :undefined_label | :unreadable(_) => []
  }
}

// Either the heading was reworded, or else its section moved to another page.
fn Suggester.for_missing_anchor(edit self, holder: Route, url: LocalUrl) -> List<LocalUrl> {
  reworded = @anchors_like(url.place(holder), url.fragment)
    .map(guess => with_value(guess, LocalUrl { ..url, fragment: guess.value }))
  moved = @pages_with(url.fragment).map(place => Guess {
    value: redirect(url, holder, place),
    cost: likeness.unlike,
    wording: :kept,
  })

  likeliest(reworded + moved).map(guess => guess.value)
}

// Files are judged by their names, then by having the link's anchor, and then by their folders.
fn Suggester.for_missing_file(edit self, holder: Route, url: LocalUrl) -> List<LocalUrl> {
  wanted = url.place(holder)
  var guesses = List<Guess<(Route, Text)>>()
  for place in @places_like(wanted, url.fragment) {
    for guess in @fragments_for(place, url.fragment) {
      guesses.push(with_value(guess, (place, guess.value)))
    }
  }

  by_folder = likeliest(guesses).map(guess => {
    (cost, wording) = file_search.judge_folders(wanted, guess.value.0)
    Guess { ..guess, cost, wording }
  })

  likeliest(by_folder)
    .map(guess => redirect(LocalUrl { ..url, fragment: guess.value.1 }, holder, guess.value.0))
}

// A page with a wholly new name may still have the link's anchor, or its old name as a heading.
fn Suggester.places_like(self, wanted: Route, fragment: Str) -> List<Route> {
  by_name = @files.closest(wanted)
  if not by_name.is_empty() { return by_name }
  (stem, extension) = split_name(wanted.name())
  if not extension.is_empty() and not is_page_name(wanted.name()) { return [] }
  by_anchor = @pages_with(fragment)
  if by_anchor.is_empty() { @pages_with(anchors.slug(stem)) } else { by_anchor }
}

// Returns the possible fragments for a link that's pointed at `place`. The last resort is to have
// none.
fn Suggester.fragments_for(edit self, place: Route, fragment: Str) -> List<Guess<Text>> {
  if is_top_of_page(fragment) or @site.shown_at(place) is some(:file) {
    return [unchanged(fragment)]
  }

  alike = @anchors_like(place, fragment)
  if not alike.is_empty() { return alike }
  [Guess { value: "", cost: likeness.unlike, wording: :changed }]
}

fn unchanged(fragment: Str) -> Guess<Text> {
  Guess { value: fragment, cost: likeness.same, wording: :kept }
}

fn Suggester.anchors_like(edit self, place: Route, fragment: Str) -> List<Guess<Text>> {
  some(:page(page)) = @site.shown_at(place) else return []
  if page.anchors.has(fragment) { return [unchanged(fragment)] }
  if not @anchors_by_page.has(place) { @anchors_by_page[place] = NameSearch(page.anchors.keys()) }

  @anchors_by_page[place].alike(fragment)
}

fn Suggester.pages_with(self, anchor: Str) -> [Route] {
  if is_top_of_page(anchor) { return [] }
  pages = @pages_by_anchor.get(anchor) else return []
  if pages.size <= max_pages_for_a_clue { pages } else { [] }
}

fn Suggester.labels(edit self, holder: Route, label: Str) -> List<Text> {
  :page(page) = @site.entries[holder] else panic("a link isn't in a page")
  if not @labels_by_page.has(holder) {
    usable = page.definitions.keys().filter(defined => is_usable_label(@site, holder, defined))
    @labels_by_page[holder] = NameSearch(usable)
  }

  likeliest(@labels_by_page[holder].alike(label)).map(guess => guess.value)
}

// Points a URL at another place. It still starts with a slash if it did before.
fn redirect(url: LocalUrl, holder: Route, place: Route) -> LocalUrl {
  if place == holder and not url.fragment.is_empty() { return LocalUrl { ..url, path: none } }
  is_from_top = url.path is some(path) and path.is_from_top and place.ups == 0
  way = if is_from_top { place } else { route.between(holder.folders(), place) }
  LocalUrl { ..url, path: UrlPath { route: way, is_from_top } }
}
