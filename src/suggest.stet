// Finds where a broken link was probably meant to go.
part suggest_proof, suggest_rules

import ./anchors
import ./check { Failure }
import ./file_names { is_page_name, is_picture_name, split_name }
import ./file_search { FileSearch }
import ./likeness { Guess, have_same_items, pick, same_winners, stands_for, winners }
import ./local_url { LocalUrl, UrlPath }
import ./markdown/inlines { Spot }
import ./name_search { NameSearch, all_alike }
import ./replacement { Replacement }
import ./route { Route }
import ./site { Site, is_top_of_page }

// An anchor that more pages than this have, such as #overview, says nothing about where a link led.
const max_pages_for_a_clue = 3

// Where a link could be sent. The fragment may be empty.
data Destination { place: Route, fragment: Text }

// The names of a site, prepared once for all of its broken links.
pub type Suggester {
  pub readonly site: read Site,
  files: FileSearch,
  pages_by_anchor: Map<Text, List<Route>>,
  anchors_by_page: Map<Route, NameSearch> = Map(),         // filled as they're needed
  labels_by_spot: Map<(Route, Spot), NameSearch> = Map(),  // the same
}
  // Each of these has just what the site does.
  claim @files.is_for(@site)
  claim is_index(@pages_by_anchor, @site, @site.own.keys())
  claim every place, search in @anchors_by_page {
    @site.page_for(place) is some(:page(page)) and search.texts() == page.anchors.keys()
  }
  claim every key, search in @labels_by_spot {
    search.texts() == usable_labels(@site, key.0, key.1)
  }

pub fn Suggester.new(site: Site) -> Suggester {
  claim identical(result.site, site)

  Suggester { site, files: FileSearch(site), pages_by_anchor: index_anchors(site) }
}

spec fn listed(index: Map<Text, List<Route>>, anchor: Str) -> [Route] { index.get(anchor) else [] }

spec fn is_index(index: Map<Text, List<Route>>, site: Site, places: [Route]) -> Bool {
  every anchor: Text { listed(index, anchor) == pages_having(site, places, anchor) }
}

fn index_anchors(site: Site) -> Map<Text, List<Route>> {
  claim is_index(result, site, site.own.keys())

  var index = Map<Text, List<Route>>()
  places = site.own.keys()
  for at, place in places {
    invariant is_index(index, site, places[..at])

    if site.entries[place] is :page(page) { add_page(edit index, place, page.anchors) }
  }

  index
}

fn add_page(edit index: Map<Text, List<Route>>, place: Route, added: Set<Text>) {
  claim every anchor: Text {
    listed(index, anchor)
      == listed(old index, anchor) + if added.has(anchor) { [place] } else { [] }
  }

  for anchor in added {
    invariant every other: Text {
      listed(index, other)
        == listed(old index, other)
          + if added.has(other) and not _rest.has(other) { [place] } else { [] }
    }

    index.get_or_insert(anchor, []).push(place)
  }
}

// Whether the text of a URL, written in the page at `holder`, is a local link that works.
fn resolves(site: Site, holder: Route, url: Str) -> Bool {
  local_url.parse(url) is some(parsed) and site.problem(holder, parsed) is none
}

// Whether a label is defined in the page at `holder`, by a URL that isn't a broken local one. It
// also has to be printable as it's spelled.
fn is_usable_label(site: Site, holder: Route, label: Str) -> Bool {
  some(:page(page)) = site.entries.get(holder) else return false
  url = page.definitions.get(label) else return false
  if label.chars.any(char => char.is_unsafe_to_print()) { return false }
  local_url.parse(url) is none or resolves(site, holder, url)
}

pub fn works(site: Site, holder: Route, replacement: Replacement) -> Bool {
  match replacement.meaning {
    :url(url) => resolves(site, holder, url)
    :label(label) => is_usable_label(site, holder, label)
  }
}

// This goes by where the two URLs lead, as they're read from their texts.
spec fn keeps_pictures_apart(site: Site, failure: Failure, replacement: Replacement) -> Bool {
  if failure.problem is :missing_file
      and failure.link.target is :url(written)
      and local_url.parse(written) is some(broken)
      and replacement.meaning is :url(text)
      and local_url.parse(text) is some(offered) {
    site.keeps_pictures_apart(broken.place(failure.holder), offered.place(failure.holder))
  }
}

// What a fragment means to a file that isn't a page is unknown, so any change could spoil it.
spec fn keeps_fragment(site: Site, failure: Failure, replacement: Replacement) -> Bool {
  if failure.link.target is :url(written)
      and replacement.meaning is :url(text)
      and local_url.parse(text) is some(offered)
      and site.entries.get(offered.place(failure.holder)) is some(:file) {
    text.cut('#').1 == written.cut('#').1
  }
}

// Whether the site is one that a disk could hold, and the failure is one of its own.
spec fn is_from_a_disk(site: Site, failure: Failure) -> Bool {
  site.is_like_a_disk() and check.is_real(site, failure)
}

// Returns the likeliest replacements in alphabetical order. If there are several, they're equally
// likely.
pub fn Suggester.replacements(edit self, failure: Failure) -> List<Replacement> {
  claim every replacement in result { works(@site, failure.holder, replacement) }
  claim every i in 1..result.size { result[i - 1].sort_key() <= result[i].sort_key() }

  // All of the best are listed, and nothing else is. No picture is offered for a missing page, and
  // only a picture for a missing picture. A link that's sent to a file that isn't a page keeps its
  // fragment, byte for byte.
  claim if is_from_a_disk(@site, failure) {
    are_the_best(result, @site, failure) and every replacement in result {
      keeps_pictures_apart(@site, failure, replacement)
        and keeps_fragment(@site, failure, replacement)
    }
  }

  found = @best(failure)
  proof best_are_sound(@site, failure)
  kept = keep_working(@site, failure.holder, found)
  alphabetical(kept)
}

// This reads back the very text that will be printed. It's proved to drop nothing, unless the site
// holds what no disk could.
fn keep_working(site: Site, holder: Route, found: [Replacement]) -> List<Replacement> {
  claim every kept in result { found.has(kept) and works(site, holder, kept) }
  claim every each in found {
    works(site, holder, each) returns _ and result.has(each) == works(site, holder, each)
  }

  found.filter(replacement => works(site, holder, replacement))
}

fn alphabetical(take found: List<Replacement>) -> List<Replacement> {
  claim have_same_items(result, old found)
  claim every i in 1..result.size { result[i - 1].sort_key() <= result[i].sort_key() }

  found.sort_by(replacement => replacement.sort_key())
  found
}

fn Suggester.best(edit self, failure: Failure) -> List<Replacement> {
  claim have_same_items(result, best_replacements(@site, failure))

  if failure.link.is_fragile { return [] }
  match failure.link.target {
    :url(written) => @urls(failure, written)
    :undefined_label(label, spot) =>
      @labels(failure.holder, label, spot).filter_map(text => label_at(spot, text))
  }
}

fn Suggester.urls(edit self, failure: Failure, written: Str) -> List<Replacement> {
  claim have_same_items(result, best_urls(@site, failure, written))

  url = local_url.parse(written) else panic("a link that isn't local was called broken")
  found = @destinations(failure, url)
  proof same_urls(@site, failure, url, found, best_destinations(@site, failure, url))
  found.filter_map(to => url_to(@site, failure, url, to))
}

fn Suggester.destinations(edit self, failure: Failure, url: LocalUrl) -> List<Destination> {
  claim have_same_items(result, best_destinations(@site, failure, url))

  match failure.problem {
    :missing_anchor => @for_missing_anchor(url.place(failure.holder), url.fragment)
    :missing_file => @for_missing_file(url.place(failure.holder), url.fragment, url.shows_source())
    :undefined_label | :unreadable(_) => []
  }
}

// Either the heading was reworded, or else its section moved to another page.
fn Suggester.for_missing_anchor(edit self, place: Route, fragment: Str) -> List<Destination> {
  claim have_same_items(result, best_anchors(@site, place, fragment))

  reworded = @anchors_like(place, fragment)
  guesses = reworded + @pages_with(fragment).map(other => moved(other, fragment))
  proof same_winners(guesses, anchor_rivals(@site, place, fragment) + moved_rivals(@site, fragment))
  pick(guesses)
}

// Files are judged by their names, then by having the link's anchor, and then by their folders.
fn Suggester.for_missing_file(
  edit self,
  wanted: Route,
  fragment: Str,
  in_source: Bool,
) -> List<Destination> {
  claim have_same_items(result, best_files(@site, wanted, fragment, in_source))

  guesses = @fragments_in(@places_like(wanted, fragment), fragment, in_source)
  spec rivals = rivals_in(@site, best_places(@site, wanted, fragment), fragment, in_source)
  proof same_winners(guesses, rivals)

  finalists = pick(guesses)
  proof same_finalists(@site, wanted, finalists, winners(rivals))
  pick_by_folders(@site, wanted, finalists)
}

fn pick_by_folders(site: Site, wanted: Route, finalists: [Destination]) -> List<Destination> {
  claim have_same_items(result, winners(folder_rivals(site, wanted, finalists)))

  pick(finalists.filter_map(destination => by_folders(site, wanted, destination)))
}

// A page with a wholly new name may still have the link's anchor, or its old name as a heading.
fn Suggester.places_like(self, wanted: Route, fragment: Str) -> List<Route> {
  claim have_same_items(result, best_places(@site, wanted, fragment))

  by_name = @files.closest(wanted)
  if not by_name.is_empty() { return by_name }
  title = title_anchor(wanted) else return []
  by_anchor = @pages_with(fragment)
  if by_anchor.is_empty() { @pages_with(title) } else { by_anchor }
}

// Returns the anchor of a heading with the file's name, unless the file can't have been a page.
fn title_anchor(wanted: Route) -> Text? {
  if is_picture_name(wanted.name()) { return none }  // One that's called .png has no extension.
  (stem, extension) = split_name(wanted.name())
  if extension.is_empty() or is_page_name(wanted.name()) { anchors.slug(stem) } else { none }
}

fn Suggester.fragments_in(
  edit self,
  places: [Route],
  fragment: Str,
  in_source: Bool,
) -> List<Guess<Destination>> {
  claim stands_for(result, rivals_in(@site, places, fragment, in_source))

  var guesses = List<Guess<Destination>>()
  for at, place in places {
    invariant stands_for(guesses, rivals_in(@site, places[..at], fragment, in_source))

    guesses.append(@fragments_for(place, fragment, in_source))
  }

  guesses
}

// Returns the possible fragments for a link that's pointed at `place`. A file that isn't a page
// takes any fragment, which is no sign that it was meant.
fn Suggester.fragments_for(
  edit self,
  place: Route,
  fragment: Str,
  in_source: Bool,
) -> List<Guess<Destination>> {
  claim stands_for(result, fragment_rivals(@site, place, fragment, in_source))

  if is_top_of_page(fragment) or @site.has_line(place, fragment, in_source) {
    return [unchanged(place, fragment)]
  }

  if @site.shown_at(place) is some(:file) { return [unmatched(place, fragment)] }
  alike = @anchors_like(place, fragment)
  if alike.is_empty() { [unmatched(place, "")] } else { alike }
}

fn Suggester.anchors_like(edit self, place: Route, fragment: Str) -> List<Guess<Destination>> {
  claim stands_for(result, anchor_rivals(@site, place, fragment))

  some(:page(page)) = @site.shown_at(place) else return []
  if page.has_anchor(fragment) { return [unchanged(place, fragment)] }
  if not @anchors_by_page.has(place) { @anchors_by_page[place] = NameSearch(page.anchors.keys()) }
  @anchors_by_page[place].alike(fragment).map(guess => at_place(place, guess))
}

// The index has each anchor as its page spells it, so a long form is looked up both ways.
fn Suggester.pages_with(self, anchor: Str) -> List<Route> {
  claim have_same_items(result, clues(@site, anchor))

  if is_top_of_page(anchor) { return [] }
  exact = @indexed(anchor)
  by_short_form = if anchors.short_form(anchor) is some(short) { @indexed(short) } else { [] }
  proof join_both_forms(@site, @site.own.keys(), anchor, exact, by_short_form)
  if max(exact.size, by_short_form.size) > max_pages_for_a_clue { return [] }
  pages = exact.list() + by_short_form.filter(place => not exact.has(place))
  if pages.size <= max_pages_for_a_clue { pages } else { [] }
}

fn Suggester.indexed(self, anchor: Str) -> [Route] { @pages_by_anchor.get(anchor) else [] }

fn Suggester.labels(edit self, holder: Route, label: Str, spot: Spot) -> List<Text> {
  claim have_same_items(result, best_labels(@site, holder, label, spot))

  :page(page) = @site.entries[holder] else panic("a link isn't in a page")
  if not @labels_by_spot.has((holder, spot)) {
    usable = page.definitions.keys()
      .filter(defined => is_usable_label(@site, holder, defined) and spot.fits(defined))
    @labels_by_spot[(holder, spot)] = NameSearch(usable)
  }

  guesses = @labels_by_spot[(holder, spot)].alike(label)
  proof same_winners(guesses, all_alike(label, usable_labels(@site, holder, spot)))
  pick(guesses)
}

fn at_place(place: Route, anchor: Guess<Text>) -> Guess<Destination> {
  value = Destination { place, fragment: anchor.value }
  Guess { value, cost: anchor.cost, wording: anchor.wording }
}

fn unchanged(place: Route, fragment: Str) -> Guess<Destination> {
  Guess { value: Destination { place, fragment }, cost: likeness.same, wording: :kept }
}

fn moved(place: Route, fragment: Str) -> Guess<Destination> {
  Guess { value: Destination { place, fragment }, cost: likeness.unlike, wording: :kept }
}

// The place has nothing like the link's anchor, so this loses to any guess that does.
fn unmatched(place: Route, fragment: Str) -> Guess<Destination> {
  Guess { value: Destination { place, fragment }, cost: likeness.unlike, wording: :changed }
}

// The result is optional so that a claim can call this without showing that it returns.
fn by_folders(site: Site, wanted: Route, destination: Destination) -> Guess<Destination>? {
  claim result is some(guess) and guess.value == destination

  (cost, wording) = file_search.judge_folders(site, wanted, destination.place)
  Guess { value: destination, cost, wording }
}

// The results of the next two are optional for the same reason.
fn label_at(spot: Spot, label: Str) -> Replacement? {
  claim result is some(replacement) and replacement.meaning is :label(meant) and meant == label

  Replacement.of_label(label, spot)
}

fn url_to(site: Site, failure: Failure, url: LocalUrl, to: Destination) -> Replacement? {
  claim result is some(replacement) and replacement.meaning is :url(_)

  corrected = corrected_url(failure, url, to)
  if site.entries.get(to.place) is some(:file) {
    Replacement.keeping_fragment(corrected, failure.link)
  } else {
    Replacement.of_url(corrected)
  }
}

// If only the anchor was wrong, the path stays as it was written.
fn corrected_url(failure: Failure, url: LocalUrl, to: Destination) -> LocalUrl {
  claim result.place(failure.holder) == to.place and result.fragment == to.fragment
  claim result.query == url.query

  corrected = LocalUrl { ..url, fragment: to.fragment }
  if failure.problem is :missing_anchor and to.place == url.place(failure.holder) {
    return corrected
  }

  redirect(corrected, failure.holder, to.place)
}

// Points a URL at another place. It still starts with a slash if it did before.
fn redirect(url: LocalUrl, holder: Route, place: Route) -> LocalUrl {
  claim result.place(holder) == place and result.fragment == url.fragment
  claim result.query == url.query
  claim not (result.path is some(path) and path.is_folder)
  claim if local_url.has_file_names(place) { result.can_be_written() }

  if place == holder and not url.fragment.is_empty() { return LocalUrl { ..url, path: none } }
  is_from_top = url.path is some(path) and path.is_from_top and place.ups == 0
  way = if is_from_top { place } else { route.between(holder.folders(), place) }
  LocalUrl { ..url, path: UrlPath { route: way, is_from_top } }
}
