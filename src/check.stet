// Checks every link of a site, and decides how the run ends.
import ./local_url
import ./page { Link }
import ./route { Route }
import ./site { Problem, Site, is_page_name }

pub data Failure { holder: Route, link: Link, problem: Problem }

// Returns none for a link that works, or that isn't local.
fn problem_with(site: Site, holder: Route, link: Link) -> Problem? {
  match link.target {
    :url(url) => site.problem(holder, try local_url.parse(url))
    :undefined_label(_) => :undefined_label
  }
}

pub fn links_in(site: Site, place: Route) -> [Link] {
  if site.entries.get(place) is some(:page(page)) { page.links } else { [] }
}

pub fn failures(site: Site) -> List<Failure> {
  // Each link with a problem is reported, and no other is.
  claim every holder in site.own {
    every link in links_in(site, holder) {
      if problem_with(site, holder, link) is some(problem) {
        result.has(Failure { holder, link, problem })
      }
    }
  }

  claim every failure in result {
    problem_with(site, failure.holder, failure.link) == failure.problem
  }

  site.own.flat_map(holder => links_in(site, holder).filter_map(link => {
    problem_with(site, holder, link).map(problem => Failure { holder, link, problem })
  }))
}

// Returns the reason, if this is a place that should have been checked and couldn't be.
pub fn why_unchecked(site: Site, place: Route) -> Str? {
  match try site.entries.get(place) {
    :unreadable_page(reason) | :unreadable_folder(reason) => reason
    :unreachable(reason) if is_page_name(place.name()) => reason
    :unreachable(_) | :folder | :page(_) | :file => none
  }
}

pub table Outcome | exit_code: u8 {
  passed          | 0
  broken          | 1
  incomplete      | 2
}

pub fn outcome(site: Site, found: [Failure]) -> Outcome {
  // The run succeeds exactly when nothing failed and everything was read.
  claim (result.exit_code == 0)
    == (found.is_empty() and every place in site.own { why_unchecked(site, place) is none })

  is_incomplete = site.own.any(place => why_unchecked(site, place) is not none)
    or found.any(failure => failure.problem is :unreadable(_))
  if is_incomplete { :incomplete } else if found.is_empty() { :passed } else { :broken }
}
