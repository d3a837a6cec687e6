// Finds the files and folders whose names are like that of a missing one.
import ./file_names { is_page_name, is_picture_name, page_alias, split_name }
import ./likeness { Guess, Name, Wording, have_same_items, pick, winners }
import ./route { Route }
import ./site { Entry, Site }

type FileName {
  stem: Name,
  alias: Box<Name>?,  // A README page also goes by "index". It's boxed to keep the others small.
  extension: Text,    // It has one spelling for all pages.
}

fn FileName.new(name: Str) -> FileName {
  (stem, extension) = split_name(name)
  if not is_page_name(name) { return FileName { stem: Name(stem), alias: none, extension } }
  alias = page_alias(stem).map(other => Box.of(Name(other)))
  FileName { stem: Name(stem), alias, extension: "md" }
}

// What a missing file was meant to be, going by its name.
type Sort = page | picture | other

fn Sort.of(name: Str) -> Sort {
  claim (result == :page) == is_page_name(name) and (result == :picture) == is_picture_name(name)

  if is_picture_name(name) { :picture } else if is_page_name(name) { :page } else { :other }
}

table may_send(wanted: Sort, to_picture: Bool) -> Bool {
  :page    | true  => false
  :picture | false => false
  _        | _     => true
}

type Candidate {
  place: Route,
  name: FileName,
  is_own: Bool,  // whether it's in the folder that's checked
  is_picture: Bool,
}

pub type FileSearch { candidates: List<Candidate> }

pub spec fn FileSearch.is_for(self, site: Site) -> Bool { @candidates == candidates_in(site) }

spec fn candidates_in(site: Site) -> [Candidate] {
  site.entries.keys().filter_map(place => Candidate.of(site, place))
}

pub fn FileSearch.new(site: Site) -> FileSearch {
  claim result.is_for(site)

  FileSearch { candidates: site.entries.keys().filter_map(place => Candidate.of(site, place)) }
}

fn Candidate.of(site: Site, place: Route) -> Candidate? {
  // Whatever has a name and can be reached is searched.
  claim (result is not none) == (site.can_reach(place) and not place.names.is_empty())
  claim if result is some(candidate) {
    candidate.place == place
      and candidate.is_own == site.own.has(place)
      and candidate.is_picture == site.is_picture(place)
  }

  if place.names.is_empty() or site.entries[place] is :unreachable(_) { return none }
  Candidate {
    place,
    name: FileName(place.name()),
    is_own: site.own.has(place),
    is_picture: site.is_picture(place),
  }
}

// The winners, when every place in the site is judged by its name.
pub spec fn closest_in(site: Site, wanted: Route) -> [Route] {
  claim every place in result { site.can_reach(place) }
  claim every place in result { site.keeps_pictures_apart(wanted, place) }

  winners(candidates_in(site).filter_map(candidate => candidate.guess_for(wanted)))
}

fn Candidate.guess_for(self, wanted: Route) -> Guess<Route>? {
  @guess(wanted, FileName(wanted.name()), Sort.of(wanted.name()))
}

// Returns the places whose names are most like that of `wanted`, whatever folders they're in.
pub fn FileSearch.closest(self, wanted: Route) -> List<Route> {
  claim every site: Site {
    if @is_for(site) { have_same_items(result, closest_in(site, wanted)) }
  }

  name = FileName(wanted.name())
  sort = Sort.of(wanted.name())
  guesses = @candidates.filter_map(candidate => candidate.guess(wanted, name, sort))
  proof likeness.same_winners(guesses, @candidates.filter_map(each => each.guess_for(wanted)))
  pick(guesses)
}

fn Candidate.guess(self, wanted: Route, name: FileName, sort: Sort) -> Guess<Route>? {
  if not may_send(sort, @is_picture) { return none }

  // This goes by the whole name, since the end of one such as node.js passes for an extension.
  lacks_only_md = @name.extension == "md" and @name.stem.text == wanted.name()
  (cost, wording) = if lacks_only_md {
    (likeness.same, Wording.kept)
  } else {
    try judge_names(name, @name)
  }

  if is_in_reach(wanted, self) { Guess { value: @place, cost, wording } } else { none }
}

// Whether the place could be suggested for the missing one, if their names were alike.
pub fn can_suggest(site: Site, wanted: Route, place: Route) -> Bool {
  // Any of the folder's own files can, unless it's hidden or is of the wrong sort.
  claim if site.own.has(place)
      and site.can_reach(place)
      and not place.names.is_empty()
      and not place.name().starts_with(".") {
    result == site.keeps_pictures_apart(wanted, place)
  }

  candidate = Candidate.of(site, place) else return false
  may_send(Sort.of(wanted.name()), candidate.is_picture) and is_in_reach(wanted, candidate)
}

// Outside the folder, only the wanted file's neighbors count. What else is known there depends on
// other links, and may be a second way to reach a file inside.
fn is_in_reach(wanted: Route, candidate: Candidate) -> Bool {
  // Only a hidden name puts one of the folder's own files out of reach.
  claim if candidate.is_own and not candidate.place.name().starts_with(".") { result }

  is_hidden = candidate.place.name().starts_with(".") and not wanted.name().starts_with(".")
  not is_hidden and (candidate.is_own or are_neighbors(wanted, candidate.place))
}

fn are_neighbors(a: Route, b: Route) -> Bool { a.ups == b.ups and a.folders() == b.folders() }

// A wrong extension counts as one typo, and leaves no room for another. Leaving off `.md` costs
// nothing.
fn judge_names(wanted: FileName, found: FileName) -> (Int, Wording)? {
  // Files of one kind are judged as any other names are.
  claim if wanted.extension == found.extension and wanted.alias is none and found.alias is none {
    result == likeness.cost(wanted.stem, found.stem)
      .map(cost => (cost, likeness.wording(wanted.stem, found.stem, cost)))
  }

  is_aliased = is_closer_by_alias(wanted, found)
  stem = wanted.known_as(is_aliased)
  other = found.known_as(is_aliased)
  var cost = try likeness.cost(stem, other)
  if wanted.extension != found.extension
      and not (wanted.extension.is_empty() and found.extension == "md") {
    if cost > likeness.respelled { return none }
    cost = likeness.one_typo
  }

  (cost, likeness.wording(stem, other, cost))
}

fn FileName.known_as(self, is_aliased: Bool) -> read Name {
  if is_aliased and @alias is some(alias) { alias } else { @stem }
}

fn is_closer_by_alias(wanted: FileName, found: FileName) -> Bool {
  if wanted.alias is none and found.alias is none { return false }
  by_alias = likeness.cost(wanted.known_as(true), found.known_as(true)) else return false
  by_alias < (likeness.cost(wanted.stem, found.stem) else likeness.unlike)
}

// Says how far a place's folders are from those that a link named. Only the named ones count, so
// two files that moved to different depths are equally likely.
pub fn judge_folders(site: Site, wanted: Route, found: Route) -> (Int, Wording) {
  if are_neighbors(wanted, found) { return (0, :kept) }

  // The top folder has no name, so it has none of the wanted words.
  others = if found.folders().is_empty() {
    [Name("")]
  } else {
    found.folders().map(other => Name(other))
  }

  var total = 1, worst = Wording.kept
  for depth, folder in wanted.folders() {
    if found.folders().has(folder) { continue }
    (is_alike, wording) = judge_folder(Name(folder), others)

    // A folder costs 1 if it may have been renamed, which one that's still there wasn't.
    total += if is_alike and depth >= folders_still_there(site, wanted) { 1 } else { 2 }
    if Int(wording) > Int(worst) { worst = wording }
  }

  (total, worst)
}

// Returns how many of the folders on the way to a missing file exist.
fn folders_still_there(site: Site, wanted: Route) -> Int {
  var folder = Route { ups: wanted.ups }
  for depth, name in wanted.folders() {
    folder.names.push(name)
    if site.entries.get(folder) is not some(:folder) { return depth }
  }

  wanted.folders().size
}

// Returns whether any of the others is like the wanted folder, and the best wording that they have.
fn judge_folder(wanted: Name, others: [Name]) -> (Bool, Wording) {
  var is_alike = false, best: Wording? = none
  for other in others {
    cost = likeness.cost(wanted, other)
    wording = likeness.wording(wanted, other, cost else likeness.unlike)
    if cost is not none { is_alike = true }

    // An unrelated folder doesn't make up for a look-alike.
    if cost is none and wording == :changed { continue }
    if Int(wording) <= Int(best else wording) { best = wording }
  }

  (is_alike, best else :changed)
}
