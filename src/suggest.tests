import ./page
import ./samples { site_of }

// Returns the replacements for the one broken link among these files.
fn suggested(files: [(Str, Str)]) -> Text {
  sample = site_of(files)
  failures = check.failures(sample)
  expect failures.size == 1
  var suggester = Suggester(sample)
  suggester.replacements(failures[0])
    .map(replacement => match replacement.meaning {
      :url(_) => replacement.spelling
      :label(label) => "[{label}]"
    })
    .join(" ")
}

test "a reworded heading is found in the same page" {
  expect suggested([("a.md", "[x](#install)\n# Uninstall\n# Install the tools")])
    == "#install-the-tools"
  expect suggested([("a/a.md", "[x](../b.md#Setup)"), ("b.md", "# Setup\n# Setup")])
    == "../b.md#setup"
  expect suggested([("a.md", "[x](b/#setpu)"), ("b/README.md", "# Setup")]) == "b/#setup"
  expect suggested([("a.md", "[x](#billing)\n# Setup")]) == ""
}

test "equally likely headings are both listed, whichever comes first" {
  headings = each("# Setup on Mac\n# Setup on Linux", "# Setup on Linux\n# Setup on Mac")
  expect suggested([("a.md", "[x](#setup)\n{headings}")]) == "#setup-on-linux #setup-on-mac"
}

test "a section that moved is found in another page" {
  expect suggested([("a/a.md", "[x](#refunds)"), ("b/b.md", "# Refunds")]) == "../b/b.md#refunds"
  expect suggested([("a/a.md", "[x](/b.md#refunds)"), ("b.md", ""), ("c.md", "# Refunds")])
    == "/c.md#refunds"
  expect suggested([("a.md", "[x](b.md#refunds)\n# Refunds"), ("b.md", "")]) == "#refunds"
}

test "a heading that many pages have is no clue" {
  others = ["b.md", "c.md", "d.md", "e.md"].map(name => (name, "# Overview"))
  expect suggested([("a.md", "[x](#overview)")] + others[..3])
    == "b.md#overview c.md#overview d.md#overview"
  expect suggested([("a.md", "[x](#overview)")] + others) == ""
}

test "a page that has my anchor in either form counts once, and three are still the most" {
  link = ("a.md", "[x](#user-content-policy)")
  others = [
    ("b.md", "# Policy"),
    ("c.md", "# User content policy"),
    ("d.md", "# Policy\n# User content policy"),
    ("e.md", "# Policy"),
  ]
  expect suggested([link] + others[..3])
    == "b.md#user-content-policy c.md#user-content-policy d.md#user-content-policy"
  expect suggested([link] + others) == ""
}

test "a label is suggested only if its definition isn't broken" {
  expect suggested([("a.md", "[x][gide]\n\n[Guide]: a.md\n[hide]: https://a\n[side]: gone.md")])
    == "[Guide] [hide]"
}

test "a name that no URL can reach isn't suggested, and the others still are" {
  var sample = site_of([("a.md", "[x](setup.md)"), ("b/setup.md", "")])
  impossible = Route { names: ["..", "setup.md"] }
  sample.entries[impossible] = :file
  sample.own.add(impossible)
  var suggester = Suggester(sample)
  [only] = suggester.replacements(check.failures(sample)[0]) else panic("there isn't just one")
  expect only.meaning == :url("b/setup.md") and only.spelling == "b/setup.md"
}

test "a number isn't another form of one that begins like it" {
  expect suggested([("a.md", "[x](#DEP0111)\n# DEP0110: Old flags")]) == ""
  expect suggested([("a.md", "[x](INC20431.md)"), ("INC20455-dns.md", "")]) == ""
  expect suggested([("a.md", "[x][rfc7231]\n\n[rfc7230 errata]: a.md")]) == ""
}

// Returns the replacements for a link in guide/page.md. The other files are empty.
fn suggested_file(url: Str, paths: [Str]) -> Text {
  source = "[x]({url})"
  suggested([("guide/page.md", source[..])] + paths.map(path => (path, "")))
}

test "a file that was renamed or moved is reached from the page that holds the link" {
  expect suggested_file("setpu.md", ["guide/setup.md", "guide/faq.md"]) == "setup.md"
  expect suggested_file("setup.md", ["ops/setup.md", "guide/setups.md"]) == "../ops/setup.md"
  expect suggested_file("/setup.md", ["ops/setup.md"]) == "/ops/setup.md"
  expect suggested_file("logo.png?raw=1", ["img/Logo (1).png"]) == "../img/Logo%20%281%29.png?raw=1"
  expect suggested_file("billing.md", ["setup.md"]) == ""
}

test "extensions and index pages" {
  expect suggested_file(each("setup", "setup.html", "setup.md/"), ["guide/setup.md"]) == "setup.md"
  expect suggested_file("setup", ["guide/setup.md", "guide/setup.png"]) == "setup.md"
  expect suggested_file("logo.png", ["logo.svg", "logos.md"]) == "../logo.svg"
  expect suggested_file("../ops/index.md", ["ops/README.md", "index.md"]) == "../ops/README.md"
  expect suggested_file("../guides/", []) == "./"
}

test "a README is found by its own name, as well as for being the index" {
  expect suggested_file("READM.md", ["README.md", "READY.md"]) == "../README.md ../READY.md"
  expect suggested_file(each("README", "README.html", "indx.md"), ["README.md", "READY.md"])
    == "../README.md"
  expect suggested_file("README.md", ["README-old.md"]) == "../README-old.md"
  expect suggested_file("Readme.md", ["README.md", "index.md"]) == "../README.md ../index.md"
}

test "the link's folders decide between files of one name" {
  paths = ["team/faq.md", "old/ops/faq.md", "billing/faq.md"]
  expect suggested_file("../teams/faq.md", paths) == "../team/faq.md"
  expect suggested_file("../ops/faq.md", paths) == "../old/ops/faq.md"
  expect suggested_file("../faq.md", paths) == "../billing/faq.md ../old/ops/faq.md ../team/faq.md"
}

test "outside the folder, only the missing file's neighbors are suggested" {
  expect suggested_file("../../LICENCE", ["../LICENSE", "../src/LICENCE"]) == "../../LICENSE"
  expect suggested_file("git.md", [".git"]) == ""
}

test "a moved page's anchor is kept, mended or dropped" {
  link = ("a.md", "[x](setup.md#install)")
  expect suggested([link, ("b/setup.md", "# Install"), ("c/setup.md", "")]) == "b/setup.md#install"
  expect suggested([link, ("b/setup.md", "# Installing")]) == "b/setup.md#installing"
  expect suggested([link, ("b/setup.md", "# Other")]) == "b/setup.md"
  expect suggested_file("main.py#L10", ["src/main.py"]) == "../src/main.py#L10"
}

test "a page with a new name is known by its headings" {
  expect suggested([("a.md", "[x](money.md#refunds)"), ("billing.md", "# Refunds")])
    == "billing.md#refunds"
  expect suggested([("a.md", "[x](onboarding.md)"), ("first-week.md", "# Onboarding")])
    == "first-week.md"
  expect suggested([("a.md", "[x](onboarding.png)"), ("first-week.md", "# Onboarding")]) == ""
  expect suggested([("a.md", "[x](.png#png)"), ("formats.md", "# PNG")]) == ""
}

test "a number that I wrote twice has to be there twice" {
  expect suggested_file("2026-03-03.md", ["guide/2026-03-02.md", "guide/2026-03-03-retro.md"])
    == "2026-03-03-retro.md"
}

test "a look-alike that adds a word loses, however close it is" {
  expect suggested([("a.md", "[x](#faqs)\n# FAQ 1\n# FAQs for managers")]) == "#faqs-for-managers"
  expect suggested([("a.md", "[x](#install)\n# Installing instances\n# Install on Mac")])
    == "#install-on-mac"
  expect suggested([("a.md", "[x](#test-tests)\n# Testing tools\n# Test the tests daily")])
    == "#test-the-tests-daily"
}

test "a name that only splits or joins my words still wins" {
  expect suggested([("a.md", "[x](#tier-2)\n# Tier2\n# Tier 2 support")]) == "#tier2"
  expect suggested([("a.md", "[x](#tier2)\n# Tier 2\n# Tier2 support")]) == "#tier-2"
  expect suggested([("a.md", "[x](#quickstart)\n# Quick start\n# Quickstart on Mac")])
    == "#quick-start"
  expect suggested([("a.md", "[x](#set-up-guide)\n# Setup guides\n# Set up guide for Mac")])
    == "#setup-guides"
}

test "another extension loses none of my words, but is more than punctuation" {
  expect suggested_file("fig-2.png", ["fig-1.png", "fig-2.svg"]) == "../fig-2.svg"
  expect suggested_file("fig-2.png", ["fig2.svg", "fig-2-old.png"]) == "../fig-2-old.png"
}

test "a name that can't be suggested beats nothing" {
  other = each("tier-2-chart.png", ".tier-2-old.md", "../tier-2-support.md")
  expect suggested_file("tier-2.md", ["tier-1.md", other]) == "../tier-1.md"
  expect suggested([("a.md", "[x][rfc 2]\n\n[rfc 1]: a.md\n[rfc 2 errata]: gone.md")]) == "[rfc 1]"
  expect suggested([("a.md", "[x](#tier-2)\n# Tier 1"), ("b.md", "# Tier 2 support")]) == "#tier-1"
}

test "a heading that kept my words decides between pages of one name" {
  link = ("a.md", "[x](setup.md#tier-2)")
  expect suggested([link, ("b/setup.md", "# Tier 1"), ("c/setup.md", "# Tier 2 support")])
    == "c/setup.md#tier-2-support"

  // It rules out the other page's look-alike even if it isn't the best in its own page.
  expect suggested([link, ("b/setup.md", "# Tier 1"), ("c/setup.md", "# Tiers 2\n# Tier 2 help")])
    == "c/setup.md#tiers-2"
}

test "a section that moved beats a look-alike that stayed, but not a reworded heading" {
  moved = ("b.md", "# Tier 2")
  expect suggested([("a.md", "[x](#tier-2)\n# Tier 1\n# Tier 3"), moved]) == "b.md#tier-2"
  expect suggested([("a.md", "[x](#tier-2)\n# Tier 1\n# Tier 2 help"), moved]) == "#tier-2-help"
  expect suggested([("a.md", "[x](#tier-2)\n# Tier 1\n# Tiers 2"), moved]) == "#tiers-2"
}

test "a folder that kept my words beats a look-alike" {
  expect suggested_file("/2026-03-09/faq.md", ["2026-03-02/faq.md", "2026-03-09-retro/faq.md"])
    == "/2026-03-09-retro/faq.md"
  expect suggested_file("/v2/faq.md", ["v1/faq.md", "v2-preview/faq.md"]) == "/v2-preview/faq.md"
  expect suggested_file("/log/day-2/faq.md", ["log/day-1/faq.md", "old-log/day-2-am/faq.md"])
    == "/old-log/day-2-am/faq.md"
  expect suggested_file("/teams/faq.md", ["a/team-leads/faq.md", "a/teams-and-leads/faq.md"])
    == "/a/teams-and-leads/faq.md"
  expect suggested_file("/teams/faq.md", ["a/team/faq.md", "teams-and-leads/faq.md"])
    == "/a/team/faq.md /teams-and-leads/faq.md"
}

// Folders that stand side by side, with names that are alike in each way that names can be.
table Edition | name: Str {
  short_old   | "v1"
  short_new   | "v2"
  dotted_old  | "v1.0"
  dotted_new  | "v2.0"
  longer      | "v2.0-beta"
  last_year   | "2025"
  this_year   | "2026"
  one_team    | "team-a"
  other_team  | "team-b"
  respelled   | "Team_B"
  plural      | "teams"
}

test "while a folder that I named is there, one with a name like it doesn't pass for it" (
  mine: Edition,
  others: List<Edition>,
) {
  // Each file is in just one of the two folders that tell them apart.
  above = each("", "docs/")
  moved = "{above}{mine.name}/{each("setup/", "", "a/b/")}linux.md"
  copies =
    others.filter(other => other != mine).map(other => "{above}{other.name}/install/linux.md")
  advice = suggested_file(
    "/{above}{mine.name}/install/linux.md",
    [moved[..]] + copies.map(path => path[..]),
  )
  expect advice.split(' ').has("/{moved}")
  if not copies.is_empty() { expect advice.split(' ').count() > 1 }
}

// Few and similar names, so that generated links often come close to something.
table Word | text: Str {
  setup    | "setup"
  typo     | "setpu"
  longer   | "setup (é) #1?"
  scheme   | "setup:"
  index    | "README"
  top      | "top"
}

table Ending | text: Str {
  page       | ".md"
  image      | ".png"
  bare       | ""
}

type Folder = top | one | two | other | outside
type File { folder: Folder, stem: Word, ending: Ending }

fn File.path(self) -> Text {
  folder = match @folder {
    :top => ""
    :one => "a b/"
    :two => "a b/setups/"
    :other => "c/"
    :outside => "../"
  }

  "{folder}{@stem.text}{@ending.text}"
}

type GeneratedPage { file: File, headings: List<Word>, links: List<(File, Word?, Bool)> }

fn GeneratedPage.source(self) -> Text {
  urls = @links.map(((file, fragment, is_from_top)) => {
    path = file.path().percent_encode().replace("%2F", "/")
    "{if is_from_top { "/" } else { "" }}{path}#{(fragment?.text else "").percent_encode()}"
  })

  @headings.map(word => "# {word.text}\n").join("") + urls.map(url => "[x]({url})\n").join("")
}

test "pasting any suggestion mends its link, and the order of files never matters" (
  pages: List<GeneratedPage>,
) {
  sources = Map.of(pages.first_items(8), page => (page.file.path(), page.source()))
  files = sources.map((path, source) => (path, source))
  sample = site_of(files.map(((path, source)) => (path[..], source[..])))
  reversed = site_of(files.reversed().map(((path, source)) => (path[..], source[..])))
  var suggester = Suggester(sample), other_suggester = Suggester(reversed)
  for failure in check.failures(sample) {
    replacements = suggester.replacements(failure)
    expect replacements == other_suggester.replacements(failure)
    expect Set.of(replacements).size == replacements.size

    for replacement in replacements {
      :url(url) = replacement.meaning else panic("there are no labels")
      holder = failure.holder.text()
      mended = "{sources[holder]}\n[x]({url})"
      var pasted = copy sample
      pasted.entries[failure.holder] = :page(page.parse(mended))
      expect check.failures(pasted).size == check.failures(sample).size
      expect page.parse(mended).links.last()?.target == :url(url)
    }
  }
}

// A word of a broken name, and one that could be taken for it.
table Topic | word: Str | look_alike: Str | is_number: Bool {
  install   | "install" | "instance"      | false
  teams     | "teams"   | "team"          | false
  tier      | "tier"    | "tiers"         | false
  two       | "2"       | "3"             | true
  day       | "09"      | "02"            | true
  code      | "dep0111" | "dep0110"       | true
}

type Fate = kept | look_alike | dropped
type AddedWords = Int where 0 <= it <= 5
type Renaming { fates: List<Fate>, added: AddedWords, adds_in_front: Bool }

// A name that's built from the broken one, so that its kind is known without comparing the two.
type Rival { name: Text, keeps_my_words: Bool, must_yield: Bool }

fn Renaming.apply(self, topics: [Topic]) -> Rival {
  var words = List<Str>(), lacks_number = false, look_alikes = 0, dropped = 0
  for at, topic in topics {
    fate = @fates.get(at) else :kept
    if topic.is_number and fate != :kept { lacks_number = true }
    match fate {
      :kept => words.push(topic.word)
      :look_alike => {
        words.push(topic.look_alike)
        look_alikes += 1
      }
      :dropped => dropped += 1
    }
  }

  for word in ["a", "for", "new", "staff", "overview"][..@added] {
    words.insert(if @adds_in_front { 0 } else { words.size }, word)
  }

  Rival {
    name: words.join("-"),
    keeps_my_words: look_alikes + dropped == 0,
    must_yield: lacks_number or (look_alikes > 0 and @added > dropped),
  }
}

// Returns a broken name and its rivals. Only a number may be repeated, as in a date.
fn contest(drawn: [Topic], renamings: [Renaming]) -> (Text, List<Rival>) {
  var topics = List<Topic>()
  for topic in drawn.first_items(3) {
    if topic.is_number { topics.push(topic) } else { topics.push_unique(topic) }
  }

  broken = topics.map(topic => topic.word).join("-")
  var rivals = List<Rival>()
  for renaming in renamings.first_items(8) {
    rival = renaming.apply(topics)
    if not rival.name.is_empty() and rival.name != broken { rivals.push_unique(rival) }
  }

  (broken, rivals)
}

// The ways that names come to compete for a link.
type Arena =
  | anchors
  | labels
  | files
  | moved_pages    // Each is a heading in its own page, and the pages have one name.
  | folders        // Each is a folder, with a file of the missing one's name.
  | moved_section  // They're headings, and another page has the broken name as one.

// Returns those of the names that are suggested for the broken one.
fn Arena.winners(self, broken: Str, names: [Text]) -> Set<Text> {
  var source = "[x]{@link_to(broken)}\n\n", others = List<(Text, Text)>()
  for name in names {
    match self {
      :anchors | :moved_section => source.add("# {name}\n")
      :labels => source.add("[{name}]: https://example.com\n")
      :files => others.push(("{name}.md", ""))
      :moved_pages => others.push(("{name}/page.md", "# {name}"))
      :folders => others.push(("{name}/page.md", ""))
    }
  }

  if self == :moved_section { others.push(("page.md", "# {broken}")) }

  advice = suggested([("zzz.md", source[..])] + others.map(((path, text)) => (path[..], text[..])))
  Set.of(names.filter(name => advice.split(' ').has(@replacement(name))))
}

fn Arena.link_to(self, broken: Str) -> Text {
  match self {
    :anchors | :moved_section => "(#{broken})"
    :labels => "[{broken}]"
    :files => "({broken}.md)"
    :moved_pages => "(page.md#{broken})"
    :folders => "({broken}/page.md)"
  }
}

fn Arena.replacement(self, name: Str) -> Text {
  match self {
    :anchors | :moved_section => "#{name}"
    :labels => "[{name}]"
    :files => "{name}.md"
    :moved_pages => "{name}/page.md#{name}"
    :folders => "{name}/page.md"
  }
}

test "a name that kept my words beats both kinds of look-alike, and otherwise the closest wins" (
  first: Topic,
  rest: List<Topic>,
  renamings: List<Renaming>,
) {
  (broken, rivals) = contest([first] + rest, renamings)
  cost_of = Map.of(
    rivals,
    rival => (rival.name, likeness.cost(likeness.Name(broken), likeness.Name(rival.name))),
  )
  alike = rivals.filter(rival => cost_of[rival.name] is not none)
  is_kept = alike.any(rival => rival.keeps_my_words)
  running = alike.filter(rival => not (is_kept and rival.must_yield)).map(rival => rival.name)
  lowest = running.filter_map(name => cost_of[name]).min()

  arena = each(Arena.anchors, :labels, :files, :moved_pages)
  expect arena.winners(broken, rivals.map(rival => rival.name))
    == Set.of(running.filter(name => cost_of[name] == lowest))
}

test "wherever names compete, no look-alike is listed if one that kept my words could be" (
  first: Topic,
  rest: List<Topic>,
  renamings: List<Renaming>,
) {
  (broken, rivals) = contest([first] + rest, renamings)
  arena = each(Arena.all)
  is_kept = arena == :moved_section
    or rivals.any(rival => rival.keeps_my_words and arena.winners(broken, [rival.name]).size == 1)
  winners = arena.winners(broken, rivals.map(rival => rival.name))
  expect not (is_kept and rivals.any(rival => rival.must_yield and winners.has(rival.name)))
}

table Piece | text: Str | is_number: Bool {
  one       | "1"       | true
  two       | "2"       | true
  ten       | "10"      | true
  candidate | "2rc1"    | true
  script    | "js"      | false
  picture   | "png"     | false
  old       | "old"     | false
}

type Version { pieces: List<Piece>, is_page: Bool }

// Numbers are joined by `sign`, and other words by hyphens.
fn Version.name(self, sign: Str) -> Text {
  var name = "v1"
  for piece in @pieces.first_items(3) {
    name.add("{if piece.is_number { sign } else { "-" }}{piece.text}")
  }

  if @is_page { "{name}.md" } else { name }
}

fn versions_for(wanted: Version, others: [Version], sign: Str) -> Set<Text> {
  names = others.map(other => other.name(sign)).filter(name => name != wanted.name(sign))
  advice = suggested_file("/{wanted.name(sign)}", names.map(name => name[..]))
  Set.of(advice.replace(".", "-").split(' ').map(url => "{url}"))
}

test "a dot before a number counts as a hyphen would" (wanted: Version, others: List<Version>) {
  expect versions_for(wanted, others, ".") == versions_for(wanted, others, "-")
}

test "a page is found without its .md, whatever dots its name has, unless I asked for a picture" (
  pieces: List<Piece>,
) {
  var name = "v1", paths: List<Text> = ["v1.md"]
  for piece in pieces.first_items(3) {
    name.add(".{piece.text}")
    paths.push("{name}.md")
  }

  expect suggested_file("/{name}", paths.map(path => path[..]))
    == if name.ends_with(".png") { "" } else { "/{name}.md" }
}

// Each is one typo from setup.md, and in no folder that the link named.
table Near   | path: Str     | is_page: Bool {
  plural     | "b/setups.md" | true
  misspelled | "c/setpu.md"  | true
  document   | "d/setup.pdf" | false
  script     | "e/setup.sh"  | false
}

table Section | title: Str          | is_alike: Bool {
  same        | "Install"           | true
  reworded    | "Install the tools" | true
  unrelated   | "Refunds"           | false
}

fn files_for(files: [(Str, Str)]) -> Set<Text> {
  advice = suggested([("a.md", "[x](setup.md#install)")] + files)
  Set.of(advice.words().map(url => "{url.cut('#').0}"))
}

test "a file that isn't a page ranks as a page with nothing like my anchor does" (
  drawn: List<(Near, Section)>,
) {
  sections = Map.of_pairs(drawn)
  files = sections.map((near, section) => (near.path, "# {section.title}"))
  listed = files_for(files.map(((path, text)) => (path, text[..])))
  if sections.any((near, section) => near.is_page and section.is_alike) {
    expect listed.all(path => is_page_name(path))
  } else {
    expect listed == Set.of(sections.map((near, _) => "{near.path}"))
  }
}

// Ways to end a link, and whether each needs the heading "Install".
table Suffix     | text: Str                       | needs_heading: Bool {
  short          | "#install"                      | true
  long           | "#user-content-install"         | true
  long_in_source | "?plain=1#user-content-install" | true
  line           | "?plain=1#L3"                   | false
  lines          | "?a=b&plain=1&c#L1C2-L30C4"     | false
}

test "if only the page has moved, each page where my fragment works is listed with it" (
  first: Section,
  others: List<Section>,
) {
  suffix = each(Suffix.all)
  sections = [first] + others.first_items(2)
  files = [0, 1, 2][..sections.size].map(at => ("d{at}/setup.md", "# {sections[at].title}"))
  expected = files
    .filter(((_, text)) => text == "# Install" or not suffix.needs_heading)
    .map(((path, _)) => "{path}{suffix.text}")
  if expected.is_empty() { return }

  // A page with the anchor is also found under a new name, and so is a section that moved.
  for path in ["setup.md", "zebra.md", "a.md"].first_items(
    if suffix.needs_heading { 3 } else { 1 }
  ) {
    link = "[x]({path}{suffix.text})"
    expect suggested([("a.md", link[..])] + files.map(((name, text)) => (name[..], text[..])))
      == expected.join(" ")
  }
}

type Sort = page | picture | other

// What may follow a stem. One that ends in a file of its own makes a folder.
table Format | text: Str        | sort: Sort {
  md         | ".md"            | :page
  markdown   | ".Markdown"      | :page
  png_md     | ".png.md"        | :page
  png        | ".png"           | :picture
  jpg        | ".jpg"           | :picture
  jpeg       | ".JPEG"          | :picture
  gif        | ".gif"           | :picture
  svg        | ".Svg"           | :picture
  webp       | ".webp"          | :picture
  md_png     | ".md.png"        | :picture
  pdf        | ".pdf"           | :other
  apng       | ".apng"          | :other
  bare       | ""               | :other
  folder     | ".png/README.md" | :other
}

table Stem   | text: Str {
  same       | "fig-2"
  longer     | "fig-2-old"
  look_alike | "fig-1"
  unrelated  | "zebra"
}

// Each page has the link's anchor, and its name as a heading.
fn suggested_among(url: Str, files: [(Stem, Format)]) -> Text {
  link = "[x]({url})"
  paths = files.map(((stem, format)) => "b/{stem.text}{format.text}")
  suggested([("a.md", link[..])] + paths.map(path => (path[..], "# Install\n# Fig 2")))
}

test "pages and pictures are kept apart, and the rest are judged as if they were alone" (
  wanted: Format,
  drawn: List<(Stem, Format)>,
) {
  if wanted == :folder { return }

  // A file and a folder can't have one name.
  files = drawn.filter(((stem, format)) => format != :png or not drawn.has((stem, :folder)))
  allowed = files.filter(((_, format)) => match wanted.sort {
    :page => format.sort != :picture
    :picture => format.sort == :picture
    :other => true
  })

  url = "fig-2{wanted.text}{each("", "#install")}"
  advice = suggested_among(url, files)
  expect advice == suggested_among(url, allowed)
  if allowed.has((:same, wanted)) { expect advice.contains("b/fig-2{wanted.text}") }
}
