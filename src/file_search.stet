// Finds the files and folders whose names are like that of a missing one.
import ./likeness { Guess, Name, Wording, likeliest }
import ./route { Route }
import ./site { Site, is_page_name, split_name }

type Candidate {
  place: Route,
  stem: Name,
  extension: Text,
  is_own: Bool,  // whether it's in the folder that's checked
}

pub type FileSearch { candidates: List<Candidate> }

pub fn FileSearch.new(site: Site) -> FileSearch {
  candidates = site.entries.filter_map((place, entry) => {
    if place.names.is_empty() or entry is :unreachable(_) { return none }
    (stem, extension) = name_parts(place.name())
    Candidate { place, stem, extension, is_own: site.own.has(place) }
  })

  FileSearch { candidates }
}

// Returns the stem and the extension, with one spelling for those that mean the same.
fn name_parts(name: Str) -> (Name, Text) {
  (stem, extension) = split_name(name)
  if not is_page_name(name) { return (Name(stem), extension) }
  (Name(if stem.equals_no_case_ascii("readme") { "index" } else { stem }), "md")
}

// Returns the places whose names are most like that of `wanted`, whatever folders they're in.
pub fn FileSearch.closest(self, wanted: Route) -> List<Route> {
  (stem, extension) = name_parts(wanted.name())
  guesses = @candidates.filter_map(candidate => {
    cost = try name_cost(stem, extension, candidate)
    if not is_in_reach(wanted, candidate) { return none }
    Guess { value: candidate.place, cost, wording: likeness.wording(stem, candidate.stem, cost) }
  })

  likeliest(guesses).map(guess => guess.value)
}

// Outside the folder, only the wanted file's neighbors count. What else is known there depends on
// other links, and may be a second way to reach a file inside.
fn is_in_reach(wanted: Route, candidate: Candidate) -> Bool {
  is_hidden = candidate.place.name().starts_with(".") and not wanted.name().starts_with(".")
  not is_hidden and (candidate.is_own or are_neighbors(wanted, candidate.place))
}

fn are_neighbors(a: Route, b: Route) -> Bool { a.ups == b.ups and a.folders() == b.folders() }

// A wrong extension counts as one typo, and leaves no room for another. Leaving off `.md` costs
// nothing.
fn name_cost(stem: Name, extension: Str, candidate: Candidate) -> Int? {
  cost = try likeness.cost(stem, candidate.stem)
  if extension == candidate.extension or (extension.is_empty() and candidate.extension == "md") {
    return cost
  }

  if cost <= likeness.respelled { likeness.one_typo } else { none }
}

// Says how far a place's folders are from those that a link named. Only the named ones count, so
// two files that moved to different depths are equally likely.
pub fn judge_folders(wanted: Route, found: Route) -> (Int, Wording) {
  if are_neighbors(wanted, found) { return (0, :kept) }

  // The top folder has no name, so it has none of the wanted words.
  others = if found.folders().is_empty() {
    [Name("")]
  } else {
    found.folders().map(other => Name(other))
  }

  var total = 1, worst = Wording.kept
  for folder in wanted.folders() {
    if found.folders().has(folder) { continue }
    (cost, wording) = judge_folder(Name(folder), others)
    total += cost
    if Int(wording) > Int(worst) { worst = wording }
  }

  (total, worst)
}

// A folder costs 1 if it may have been renamed to one of the others, and 2 if it's gone. Its
// wording is the best that any of them has.
fn judge_folder(wanted: Name, others: [Name]) -> (Int, Wording) {
  var is_renamed = false, best: Wording? = none
  for other in others {
    cost = likeness.cost(wanted, other)
    wording = likeness.wording(wanted, other, cost else likeness.unlike)
    if cost is not none { is_renamed = true }

    // An unrelated folder doesn't make up for a look-alike.
    if cost is none and wording == :changed { continue }
    if Int(wording) <= Int(best else wording) { best = wording }
  }

  (if is_renamed { 1 } else { 2 }, best else :changed)
}
