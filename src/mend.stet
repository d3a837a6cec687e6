// Chooses the fixes for a folder, and saves them a page at a time.
import ./ask
import ./check
import ./fix { Fix }
import ./handbook { Handbook }
import ./load
import ./question { Offer }
import ./revise { Refusal, Revision }
import ./route { Route }
import ./save
import ./settle
import ./site { Site }
import ./suggest { Suggester }
import ./sure { SureRule }

pub data Results {
  written: List<Fix> = [],  // in the report's order
  refused: List<(Fix, Refusal)> = [],
  linked: List<Route> = [],           // the pages that had fixes, but are symbolic links
  unsaved: List<(Route, Text)> = [],  // with the reasons
}

// `shown_top` is the folder as the user named it.
pub fn mend(top: Path, shown_top: Str, asks: Bool) -> Results {
  claim never uses files except [files.read, save.save]
  claim never uses Stdin except [ask.ask_all]

  // Without --ask, nothing is asked, and just the sure fixes are tried.
  claim if not asks { ask.ask_all never called }
  claim before write(_, checked, _, fixes) {
    asks or every each in fixes { is_sure_fix(checked.site, each) }
  }

  checked = load.load_with_sources(top)
  (fixes, guesses) = sort_out(checked.site)
  if not asks or guesses.is_empty() { return write(top, checked, checked, fixes) }

  chosen = ask.ask_all(shown_top, question.gather(guesses))

  // Any page may have been edited while a question waited, and any file may have got a namesake.
  latest = load.load_with_sources(top)
  rule = SureRule(latest.site)
  var still_sure = List<Fix>(), doubted = List<(Fix, Refusal)>()
  for each in fixes {
    if rule.is_sure(each.failure, [each.replacement]) {
      still_sure.push(each)
    } else {
      doubted.push((each, :out_of_date))
    }
  }

  var results = write(top, checked, latest, in_order(still_sure + chosen))
  results.refused += doubted
  results
}

// The fix is the only suggestion that its link has, and passes for sure.
spec fn is_sure_fix(site: Site, each: Fix) -> Bool {
  SureRule(site).is_sure(each.failure, [each.replacement])
    and if site.is_like_a_disk() { suggest.are_the_best([each.replacement], site, each.failure) }
}

// Returns the sure fixes, and the other links that have suggestions, both in the report's order.
fn sort_out(site: Site) -> (List<Fix>, List<Offer>) {
  claim every each in result.0 { is_sure_fix(site, each) }

  rule = SureRule(site)
  var suggester = Suggester(site), fixes = List<Fix>(), guesses = List<Offer>()
  for failure in check.failures(site) {
    replacements = suggester.replacements(failure)
    if rule.is_sure(failure, replacements) {
      fixes.push(Fix { failure, replacement: replacements[0] })
    } else if not replacements.is_empty() {
      guesses.push(Offer { failure, replacements })
    }
  }

  (fixes, guesses)
}

fn in_order(fixes: [Fix]) -> List<Fix> {
  fixes.sorted_by(each => {
    position = each.failure.link.position
    (each.failure.holder.names[..], position.line, position.column)
  })
}

// The fixes were found in `checked`, and have to be safe in `latest`.
fn write(top: Path, checked: Handbook, latest: Handbook, fixes: [Fix]) -> Results {
  var results = Results {}, by_page = List<(Route, List<Fix>)>()
  for holder, own in fixes.group_by(each => each.failure.holder) {
    if checked.sources[holder].is_link {
      results.linked.push(holder)
    } else if latest.sources.get(holder)?.text != checked.sources[holder].text {
      results.unsaved.push((holder, save.has_changed))
    } else {
      by_page.push((holder, own))
    }
  }

  for (holder, revision) in settle.revise_all(latest, by_page) {
    results.write_page(top, holder, latest.sources[holder].text, revision)
  }

  results
}

fn Results.write_page(edit self, top: Path, holder: Route, was: Str, revision: Revision) {
  @refused += revision.refused
  if revision.made.is_empty() { return }

  match save.save(top, holder, was, revision.text) {
    :saved => @written += revision.made
    :left(reason) => @unsaved.push((holder, reason))
    :unsynced(reason) => {
      @written += revision.made
      @unsaved.push((holder, "it was replaced, but a power cut could undo that ({reason})"))
    }
  }
}
