// Builds and fixes sites for other modules' tests.
import ./check
import ./file_names { is_page_name }
import ./fix { Fix }
import ./handbook { FileId, Handbook, Source }
import ./page
import ./route { Route }
import ./settle
import ./site { Site }
import ./suggest { Suggester }
import ./sure { SureRule }

pub fn place(path: Str) -> Route { Route.of_steps(path.split('/').map(step => "{step}")) }

// Takes each file's path and contents.
pub fn site_of(files: [(Str, Str)]) -> Site {
  var sample = Site {}
  for (path, contents) in files {
    file = place(path)
    for depth in 0..file.names.size {
      sample.entries[Route { ups: file.ups, names: file.names[..depth] }] = :folder
    }

    sample.entries[file] = if is_page_name(path) { :page(page.parse(contents)) } else { :file }
  }

  sample.own = Set.of(sample.entries.keys().filter(known => known.ups == 0))
  sample
}

// Each page is a file of its own.
pub fn handbook_of(files: [(Str, Str)]) -> Handbook {
  var sources = Map<Route, Source>()
  for inode, (path, text) in files {
    if is_page_name(path) {
      sources[place(path)] = Source { text, file: FileId { device: 0, inode }, is_link: false }
    }
  }

  Handbook { site: site_of(files), sources }
}

// Takes the first suggestion for each broken link that has one.
pub fn fixes_in(sample: Site) -> List<Fix> {
  var suggester = Suggester(sample)
  check.failures(sample).filter_map(failure => Fix {
    failure,
    replacement: try suggester.replacements(failure).first(),
  })
}

// Returns each file's path and contents as --fix would leave them.
pub fn fix_surely(files: [(Text, Text)]) -> List<(Text, Text)> {
  handbook = handbook_of(files.map(((path, text)) => (path[..], text[..])))
  rule = SureRule(handbook.site)
  var suggester = Suggester(handbook.site), fixes = List<Fix>()
  for failure in check.failures(handbook.site) {
    offered = suggester.replacements(failure)
    if rule.is_sure(failure, offered) { fixes.push(Fix { failure, replacement: offered[0] }) }
  }

  by_page = fixes.group_by(each => each.failure.holder).map((holder, own) => (holder, own))
  revisions = Map.of_pairs(settle.revise_all(handbook, by_page))
  files.map(((path, text)) => (path, revisions.get(place(path))?.text else text))
}
