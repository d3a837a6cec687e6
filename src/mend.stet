// Chooses the fixes for a folder, and saves them a page at a time.
import ./check
import ./fix { Fix }
import ./handbook { Handbook }
import ./load
import ./revise { Refusal, Reviser }
import ./route { Route }
import ./save
import ./site { Site }
import ./suggest { Suggester }
import ./sure

pub data Results {
  written: List<Fix> = [],  // in the report's order
  refused: List<(Fix, Refusal)> = [],
  linked: List<Route> = [],           // the pages that had fixes, but are symbolic links
  unsaved: List<(Route, Text)> = [],  // with the reasons
}

pub fn mend(top: Path) -> Results {
  handbook = load.load_with_sources(top)
  write(top, handbook, choose(handbook.site))
}

// Returns the fixes in the report's order.
fn choose(site: Site) -> List<Fix> {
  var suggester = Suggester(site), fixes = List<Fix>()
  for failure in check.failures(site) {
    offered = suggester.replacements(failure)
    if sure.is_sure(site, failure, offered) { fixes.push(Fix { failure, replacement: offered[0] }) }
  }

  fixes
}

fn write(top: Path, handbook: Handbook, fixes: [Fix]) -> Results {
  var results = Results {}
  reviser = Reviser(handbook, fixes)
  for holder, own in fixes.group_by(each => each.failure.holder) {
    results.write_page(top, reviser, holder, own)
  }

  results
}

fn Results.write_page(edit self, top: Path, reviser: Reviser, holder: Route, fixes: [Fix]) {
  source = reviser.handbook.sources[holder]
  if source.is_link { return @linked.push(holder) }
  revision = reviser.revise(holder, fixes)
  @refused += revision.refused
  if revision.made.is_empty() { return }

  match save.save(top, holder, source.text, revision.text) {
    :saved => @written += revision.made
    :left(reason) => @unsaved.push((holder, reason))
    :unsynced(reason) => {
      @written += revision.made
      @unsaved.push((holder, "it was replaced, but a power cut could undo that ({reason})"))
    }
  }
}
