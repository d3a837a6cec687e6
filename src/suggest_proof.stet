// Lemmas for the Suggester's claims.
part of suggest

proof fn same_finalists(site: Site, wanted: Route, a: [Destination], b: [Destination]) {
  require have_same_items(a, b)
  claim have_same_items(
    winners(folder_rivals(site, wanted, a)),
    winners(folder_rivals(site, wanted, b)),
  )

  same_winners(folder_rivals(site, wanted, a), folder_rivals(site, wanted, b))
}

// The three things that are promised of each replacement, besides being among the best.
spec fn is_sound(site: Site, failure: Failure, replacement: Replacement) -> Bool {
  (if works(site, failure.holder, replacement) returns answer { answer })
    and (if keeps_pictures_apart(site, failure, replacement) returns answer { answer })
    and if keeps_fragment(site, failure, replacement) returns answer { answer }
}

// Each of the best replacements is sound by the way that it's made, and not because it's checked.
pub proof fn best_are_sound(site: Site, failure: Failure) {
  claim if is_from_a_disk(site, failure) {
    every replacement in best_replacements(site, failure) { is_sound(site, failure, replacement) }
  }

  if is_from_a_disk(site, failure)
      and failure.link.target is :url(written)
      and local_url.parse(written) is some(url) {
    prove every to in best_destinations(site, failure, url) {
      if url_to(site, failure, url, to) is some(replacement) {
        is_sound(site, failure, replacement)
      }
    } by {
      url_works(site, failure, url, to)
      url_leads_there(site, failure, url, to)
    }
  }
}

proof fn url_works(site: Site, failure: Failure, url: LocalUrl, to: Destination) {
  require site.is_like_a_disk(), site.own.has(failure.holder), url.can_be_written()
  require site.problem(failure.holder, url) == failure.problem,
    exists_in(site, to, url.shows_source())
  claim if url_to(site, failure, url, to) is some(replacement)
      and works(site, failure.holder, replacement) returns answer {
    answer
  }

  if url_to(site, failure, url, to) is not none {
    corrected = corrected_url(failure, url, to)
    text_resolves(site, failure.holder, corrected)
  }
}

proof fn text_resolves(site: Site, holder: Route, url: LocalUrl) {
  require site.is_like_a_disk(), site.own.has(holder), url.can_be_written()
  require site.has_target(url.place(holder), url),
    site.has_fragment(url.place(holder), url.fragment, url.shows_source())
  claim if url.text() returns text and resolves(site, holder, text) returns answer { answer }
}

proof fn url_leads_there(site: Site, failure: Failure, url: LocalUrl, to: Destination) {
  require site.is_like_a_disk(), site.can_reach(to.place), url.can_be_written()
  claim if url_to(site, failure, url, to) is some(replacement)
      and replacement.meaning is :url(text)
      and local_url.parse(text) is some(read) {
    read.place(failure.holder) == to.place
  }
}

proof fn same_urls(
  site: Site,
  failure: Failure,
  url: LocalUrl,
  a: [Destination],
  b: [Destination],
) {
  require have_same_items(a, b)
  claim have_same_items(
    a.filter_map(to => url_to(site, failure, url, to)),
    b.filter_map(to => url_to(site, failure, url, to)),
  )
}

// The pages that have a long form are those that spell it out, and those that have its short form.
proof fn join_both_forms(site: Site, places: [Route], anchor: Str, exact: [Route], other: [Route]) {
  require exact == pages_having(site, places, anchor)
  require other
    == if anchors.short_form(anchor) is some(short) {
      pages_having(site, places, short)
    } else {
      []
    }

  spec all = pages_answering(site, places, anchor)
  spec joined = exact + other.filter(place => not exact.has(place))
  claim have_same_items(joined, all) and other.size <= joined.size == all.size

  if anchors.short_form(anchor) is some(short) {
    count_both_forms(site, places, anchor, short)
    count_same(other, place => not exact.has(place), place => not spells(site, place, anchor))
    prove every place in all { exact.has(place) or other.has(place) }
    prove every place in other { joined.has(place) and all.has(place) }
  }
}

proof fn count_both_forms(site: Site, places: [Route], anchor: Str, short: Str) {
  require anchors.short_form(anchor) == short
  decreases places.size
  claim pages_having(site, places, short).size <= pages_answering(site, places, anchor).size
  claim pages_answering(site, places, anchor).size
    == pages_having(site, places, anchor).size
      + pages_having(site, places, short).count(place => not spells(site, place, anchor))

  if places.size > 0 {
    count_both_forms(site, places[..places.size - 1], anchor, short)
  }
}
