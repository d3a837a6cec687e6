// Says where a broken link should be sent, with no cache, index or shortcut. The Suggester's claims
// hold it to this.
part of suggest

pub spec fn are_the_best(listed: [Replacement], site: Site, failure: Failure) -> Bool {
  have_same_items(listed, best_replacements(site, failure))
}

pub spec fn best_replacements(site: Site, failure: Failure) -> [Replacement] {
  opaque
  if failure.link.is_fragile { return [] }
  match failure.link.target {
    :url(written) => best_urls(site, failure, written)
    :undefined_label(label, spot) =>
      best_labels(site, failure.holder, label, spot).filter_map(text => label_at(spot, text))
  }
}

spec fn best_urls(site: Site, failure: Failure, written: Str) -> [Replacement] {
  url = local_url.parse(written) else return []
  best_destinations(site, failure, url).filter_map(to => url_to(site, failure, url, to))
}

spec fn best_destinations(site: Site, failure: Failure, url: LocalUrl) -> [Destination] {
  opaque

  claim every to in result { exists_in(site, to, url.shows_source()) }
  claim if failure.problem is :missing_file {
    every to in result {
      site.keeps_pictures_apart(url.place(failure.holder), to.place)
    }
  }

  match failure.problem {
    :missing_anchor => best_anchors(site, url.place(failure.holder), url.fragment)
    :missing_file => best_files(site, url.place(failure.holder), url.fragment, url.shows_source())
    :undefined_label | :unreadable(_) => []
  }
}

spec fn exists_in(site: Site, destination: Destination, in_source: Bool) -> Bool {
  site.can_reach(destination.place)
    and site.has_fragment(destination.place, destination.fragment, in_source)
}

spec fn best_labels(site: Site, holder: Route, label: Str, spot: Spot) -> [Text] {
  claim every found in result { usable_labels(site, holder, spot).has(found) }

  winners(all_alike(label, usable_labels(site, holder, spot)))
}

spec fn usable_labels(site: Site, holder: Route, spot: Spot) -> [Text] {
  some(:page(page)) = site.entries.get(holder) else return []
  page.definitions.keys().filter(label => is_usable_label(site, holder, label) and spot.fits(label))
}

// For a missing anchor, the page's own anchors compete with the same anchor in other pages.
spec fn best_anchors(site: Site, place: Route, fragment: Str) -> [Destination] {
  winners(anchor_rivals(site, place, fragment) + moved_rivals(site, fragment))
}

spec fn anchor_rivals(site: Site, place: Route, fragment: Str) -> [Guess<Destination>] {
  claim every guess in result { exists_in(site, guess.value, in_source: false) }

  some(:page(page)) = site.page_for(place) else return []
  if page.has_anchor(fragment) { return [unchanged(place, fragment)] }
  all_alike(fragment, page.anchors.keys()).map(guess => at_place(place, guess))
}

spec fn moved_rivals(site: Site, fragment: Str) -> [Guess<Destination>] {
  claim every guess in result { exists_in(site, guess.value, in_source: false) }

  clues(site, fragment).map(place => moved(place, fragment))
}

spec fn clues(site: Site, anchor: Str) -> [Route] {
  pages = pages_answering(site, site.own.keys(), anchor)
  if is_top_of_page(anchor) or pages.size > 3 { [] } else { pages }
}

// The pages that have the anchor, or of whose anchors it's the long form.
spec fn pages_answering(site: Site, places: [Route], anchor: Str) -> [Route] {
  places.filter(place => site.entries.get(place) is some(:page(page)) and page.has_anchor(anchor))
}

// The pages that have it just as it's spelled.
spec fn pages_having(site: Site, places: [Route], anchor: Str) -> [Route] {
  places.filter(place => spells(site, place, anchor))
}

spec fn spells(site: Site, place: Route, anchor: Str) -> Bool {
  site.entries.get(place) is some(:page(page)) and page.anchors.has(anchor)
}

// For a missing file, there's a round for names, one for anchors and one for folders.
spec fn best_files(site: Site, wanted: Route, fragment: Str, in_source: Bool) -> [Destination] {
  claim every to in result { exists_in(site, to, in_source) }
  claim every to in result { site.keeps_pictures_apart(wanted, to.place) }

  by_anchor = winners(rivals_in(site, best_places(site, wanted, fragment), fragment, in_source))
  winners(folder_rivals(site, wanted, by_anchor))
}

spec fn best_places(site: Site, wanted: Route, fragment: Str) -> [Route] {
  opaque

  claim every place in result { site.can_reach(place) }
  claim every place in result { site.keeps_pictures_apart(wanted, place) }

  by_name = file_search.closest_in(site, wanted)
  if not by_name.is_empty() { return by_name }
  title = title_anchor(wanted) else return []
  if clues(site, fragment).is_empty() { clues(site, title) } else { clues(site, fragment) }
}

spec fn rivals_in(
  site: Site,
  places: [Route],
  fragment: Str,
  in_source: Bool,
) -> [Guess<Destination>] {
  opaque

  claim every guess in result {
    any place in places { fragment_rivals(site, place, fragment, in_source).has(guess) }
  }

  claim every place in places {
    every guess in fragment_rivals(site, place, fragment, in_source) { result.has(guess) }
  }

  places.flat_map(place => fragment_rivals(site, place, fragment, in_source))
}

spec fn fragment_rivals(
  site: Site,
  place: Route,
  fragment: Str,
  in_source: Bool,
) -> [Guess<Destination>] {
  opaque

  claim every guess in result { guess.value.place == place }
  claim if site.can_reach(place) {
    every guess in result { exists_in(site, guess.value, in_source) }
  }

  if is_top_of_page(fragment) or site.has_line(place, fragment, in_source) {
    return [unchanged(place, fragment)]
  }

  if site.page_for(place) is some(:file) { return [unmatched(place, fragment)] }
  alike = anchor_rivals(site, place, fragment)
  if alike.is_empty() { [unmatched(place, "")] } else { alike }
}

spec fn folder_rivals(site: Site, wanted: Route, finalists: [Destination]) -> [Guess<Destination>] {
  finalists.filter_map(destination => by_folders(site, wanted, destination))
}
