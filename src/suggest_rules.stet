// Says where a broken link should be sent, with no cache, index or shortcut. The Suggester's claims
// hold it to this.
part of suggest

// The labels to suggest for one that isn't defined in the page at `holder`.
pub spec fn best_labels(site: Site, holder: Route, label: Str) -> [Text] {
  winners(all_alike(label, usable_labels(site, holder)))
}

spec fn usable_labels(site: Site, holder: Route) -> [Text] {
  some(:page(page)) = site.entries.get(holder) else return []
  page.definitions.keys().filter(label => is_usable_label(site, holder, label))
}

// For a missing anchor, the page's own anchors compete with the same anchor in other pages.
spec fn best_anchors(site: Site, place: Route, fragment: Str) -> [Destination] {
  winners(anchor_rivals(site, place, fragment) + moved_rivals(site, fragment))
}

spec fn anchor_rivals(site: Site, place: Route, fragment: Str) -> [Guess<Destination>] {
  some(:page(page)) = site.page_for(place) else return []
  if page.anchors.has(fragment) { return [unchanged(place, fragment)] }
  all_alike(fragment, page.anchors.keys()).map(guess => at_place(place, guess))
}

spec fn moved_rivals(site: Site, fragment: Str) -> [Guess<Destination>] {
  clues(site, fragment).map(place => moved(place, fragment))
}

spec fn clues(site: Site, anchor: Str) -> [Route] {
  pages = pages_having(site, site.own.keys(), anchor)
  if is_top_of_page(anchor) or pages.size > 3 { [] } else { pages }
}

spec fn pages_having(site: Site, places: [Route], anchor: Str) -> [Route] {
  places.filter(place => site.entries.get(place) is some(:page(page)) and page.anchors.has(anchor))
}

// For a missing file, there's a round for names, one for anchors and one for folders.
spec fn best_files(site: Site, wanted: Route, fragment: Str) -> [Destination] {
  by_anchor = winners(rivals_in(site, best_places(site, wanted, fragment), fragment))
  winners(folder_rivals(wanted, by_anchor))
}

spec fn best_places(site: Site, wanted: Route, fragment: Str) -> [Route] {
  opaque
  by_name = file_search.closest_in(site, wanted)
  if not by_name.is_empty() { return by_name }
  title = title_anchor(wanted) else return []
  if clues(site, fragment).is_empty() { clues(site, title) } else { clues(site, fragment) }
}

spec fn rivals_in(site: Site, places: [Route], fragment: Str) -> [Guess<Destination>] {
  opaque

  claim every guess in result {
    any place in places { fragment_rivals(site, place, fragment).has(guess) }
  }

  claim every place in places {
    every guess in fragment_rivals(site, place, fragment) { result.has(guess) }
  }

  places.flat_map(place => fragment_rivals(site, place, fragment))
}

spec fn fragment_rivals(site: Site, place: Route, fragment: Str) -> [Guess<Destination>] {
  opaque
  if is_top_of_page(fragment) or site.page_for(place) is some(:file) {
    return [unchanged(place, fragment)]
  }

  alike = anchor_rivals(site, place, fragment)
  if alike.is_empty() { [without_fragment(place)] } else { alike }
}

spec fn folder_rivals(wanted: Route, finalists: [Destination]) -> [Guess<Destination>] {
  finalists.filter_map(destination => by_folders(wanted, destination))
}
