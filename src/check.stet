// Checks every link of a site, and decides how the run ends.
import ./file_names { is_page_name }
import ./local_url
import ./page { Link }
import ./route { Route }
import ./site { Problem, Site }

pub data Failure { holder: Route, link: Link, problem: Problem }

// Returns none for a link that works, or that isn't local.
pub fn problem_with(site: Site, holder: Route, link: Link) -> Problem? {
  claim (result is none)
    == (link.target is :url(text)
      and if local_url.parse(text) is some(url) { site.problem(holder, url) is none })

  match link.target {
    :url(url) => site.problem(holder, try local_url.parse(url))
    :undefined_label(_, _) => :undefined_label
  }
}

pub fn links_in(site: Site, place: Route) -> [Link] {
  if site.entries.get(place) is some(:page(page)) { page.links } else { [] }
}

// Whether this is a link of a page that's checked, and has the problem that's named.
pub spec fn is_real(site: Site, failure: Failure) -> Bool {
  site.own.has(failure.holder)
    and links_in(site, failure.holder).has(failure.link)
    and problem_with(site, failure.holder, failure.link) == failure.problem
}

spec fn has_all_of(site: Site, holder: Route, found: [Failure]) -> Bool {
  every link in links_in(site, holder) {
    if problem_with(site, holder, link) is some(problem) {
      found.has(Failure { holder, link, problem })
    }
  }
}

spec fn are_in_order(found: [Failure]) -> Bool {
  every j in 0..found.size {
    every i in 0..j {
      found[i].holder != found[j].holder or found[i].link.position.is_before(found[j].link.position)
    }
  }
}

pub fn failures(site: Site) -> List<Failure> {
  // Each link with a problem is reported, and nothing else is.
  claim every holder in site.own { has_all_of(site, holder, result) }
  claim every failure in result { is_real(site, failure) }

  // No position is reported twice, and a page's failures are in the order that they're written.
  claim are_in_order(result)

  var found = List<Failure>()
  holders = site.own.keys()
  for at, holder in holders {
    invariant every earlier in holders[..at] { has_all_of(site, earlier, found) }
    invariant every failure in found {
      is_real(site, failure) and holders[..at].has(failure.holder)
    }

    found.append(failures_in(site, holder))
  }

  found
}

fn failures_in(site: Site, holder: Route) -> List<Failure> {
  claim has_all_of(site, holder, result)
  claim every failure in result {
    failure.holder == holder and if site.own.has(holder) { is_real(site, failure) }
  }

  claim are_in_order(result)

  links_in(site, holder).filter_map(link => {
    problem_with(site, holder, link).map(problem => Failure { holder, link, problem })
  })
}

// Returns the reason, if this is a place that should have been checked and couldn't be.
pub fn why_unchecked(site: Site, place: Route) -> Str? {
  match try site.entries.get(place) {
    :unreadable_page(reason) | :unreadable_folder(reason) => reason
    :unreachable(reason) if is_page_name(place.name()) => reason
    :unreachable(_) | :folder | :page(_) | :file => none
  }
}

pub table Outcome | exit_code: u8 {
  passed          | 0
  broken          | 1
  incomplete      | 2
}

// `has_unsaved` says whether fixing failed to save a page.
pub fn outcome(site: Site, found: [Failure], has_unsaved: Bool) -> Outcome {
  // The run succeeds exactly when nothing failed, and everything was read and saved.
  claim (result.exit_code == 0)
    == (found.is_empty()
      and not has_unsaved
      and every place in site.own { why_unchecked(site, place) is none })
  claim if has_unsaved { result.exit_code == 2 }

  is_incomplete = has_unsaved
    or site.own.any(place => why_unchecked(site, place) is not none)
    or found.any(failure => failure.problem is :unreadable(_))
  if is_incomplete { :incomplete } else if found.is_empty() { :passed } else { :broken }
}
