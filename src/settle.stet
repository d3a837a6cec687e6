// Revises pages so that their new texts leave nothing for a second --fix. A text in a heading is
// part of its anchor, and an anchor that comes or goes can give a broken link a sure suggestion.
import ./check
import ./fix { Fix }
import ./handbook { Handbook }
import ./page
import ./revise { Reviser, Revision }
import ./route { Route }
import ./site { Site }
import ./suggest { Suggester }
import ./sure { SureRule }

// Returns a revision for each page, in order. Each round but the last pins another anchor.
pub fn revise_all(handbook: Handbook, by_page: [(Route, List<Fix>)]) -> List<(Route, Revision)> {
  var reviser = Reviser(handbook, by_page.flat_map(((_, own)) => own))
  loop {
    revisions = by_page.map(((holder, own)) => (holder, reviser.revise(holder, own)))
    if not revisions.any(((_, revision)) => revision.texts_change_anchors)
        or not pin_newly_sure(edit reviser, handbook, site_after(handbook, revisions)) {
      return revisions
    }
  }
}

fn site_after(handbook: Handbook, revisions: [(Route, Revision)]) -> Site {
  texts = Map.of(revisions, ((holder, revision)) => (handbook.sources[holder].file, revision.text))
  var after = copy handbook.site
  for (holder, revision) in revisions { after.entries[holder] = :page(page.parse(revision.text)) }

  // A page may be reached in other ways too, but its hard links keep the old text.
  for place, source in handbook.sources {
    if (source.is_link or not after.own.has(place)) and texts.get(source.file) is some(text) {
      after.entries[place] = :page(page.parse(text))
    }
  }

  after
}

// For each link that a second --fix would change, pins the anchor that it would get, and those
// that it's offered now. Returns whether any of them wasn't pinned yet.
fn pin_newly_sure(edit reviser: Reviser, handbook: Handbook, after: Site) -> Bool {
  rule = SureRule(after)
  var now = Suggester(handbook.site), later = Suggester(after), has_pinned = false
  for failure in check.failures(after) {
    has_anchor = failure.link.target is :url(written) and written.has('#')
    if not has_anchor or handbook.sources[failure.holder].is_link { continue }
    offered = later.replacements(failure)
    if not rule.is_sure(failure, offered) { continue }
    for replacement in offered + now.replacements(failure) {
      if replacement.meaning is :url(url) and reviser.pin(failure.holder, url) { has_pinned = true }
    }
  }

  has_pinned
}
