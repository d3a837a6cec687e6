// Checks drawn links against drawn disks, by a simple model.
import server/scenarios { run_command, write_file }
import ./machine { with_files }

// The proofs start from the site that was loaded, so the test below holds the report against the
// disk. Each spot has a page on the disk, and a URL for it or its folder from docs/a/links.md.
table Spot       | page: Str                       | url: Str                    | is_folder: Bool {
  beside         | "docs/a/setup.md"               | "setup.md"                  | false
  above          | "docs/setup é.md"               | "../setup%20é.md"           | false
  from_top       | "docs/b/setup.md"               | "/b/setup.md"               | false
  out_and_back   | "docs/b/setup.md"               | "../../docs/b/setup.md"     | false
  hidden         | "docs/.old/setup.md"            | "../.old/setup.md"          | false
  vendored       | "docs/node_modules/x/setups.md" | "/node_modules/x/setups.md" | false
  outside        | "setup.md"                      | "../../setup.md"            | false
  its_neighbor   | "setups.md"                     | "../../setups.md"           | false
  folder         | "docs/guide/index.md"           | "../guide"                  | true
  hidden_folder  | "docs/.guide/README.md"         | "/.guide"                   | true
  outside_folder | "guides/README.md"              | "../../guides"              | true
  similar_folder | "guided/README.md"              | "../../guided"              | true
  similar_hidden | "docs/.guides/index.md"         | "/.guides"                  | true
}

type Heading = install | installs | refunds
type Meaning = the_heading | a_line | nothing

// What else may stand before a heading's name than `#`, and what the link then leads to.
table Lead     | text: Str                     | meaning: Meaning {
  long_form    | "#user-content-"              | :the_heading
  in_source    | "?plain=1#"                   | :the_heading
  line         | "?plain=1#L1-"                | :a_line
  among_others | "?a=b&plain=1&c#L20"          | :a_line
  long_twice   | "#user-content-user-content-" | :nothing
  no_digit     | "?plain=1#L"                  | :nothing
  no_query     | "#L1-"                        | :nothing
  other_query  | "?xplain=1&plain=10#L1-"      | :nothing
}

type DrawnLink { spot: Spot, has_slash: Bool, heading: Heading?, lead: Lead? }

fn DrawnLink.url(self) -> Text {
  fragment = if @heading is some(heading) { "{@lead?.text else "#"}{heading.name}" } else { "" }
  "{@spot.url}{if @has_slash { "/" } else { "" }}{fragment}"
}

fn DrawnLink.complaint(self, pages: Map<Text, List<Heading>>) -> Text? {
  headings = pages.get(@spot.page) else return "no such file"
  if @has_slash and not @spot.is_folder { return "no such file" }
  heading = try @heading
  works = match @lead?.meaning else :the_heading {
    :the_heading => headings.has(heading)
    :a_line => not @spot.is_folder
    :nothing => false
  }

  if works { none } else { "no such anchor" }
}

fn with_disk(pages: Map<Text, List<Heading>>, links: [DrawnLink], scene: fn()) {
  with_files([("docs/a/links.md", links.map(link => "[x]({link.url()})\n").join(""))], () => {
    for path, headings in pages {
      write_file(path, headings.map(heading => "# {heading.name}\n").join(""))
    }

    scene()
  })
}

fn suggestions_in(line: Str) -> List<Text> {
  listed = line.cut_text("likely: ").1 else return []
  listed.trim_suffix(")").split_text(", ").map(url => "{url}")
}

test "just the links that are broken on the disk are reported, and each suggestion works there" (
  drawn_pages: List<(Spot, List<Heading>)>,
  drawn_links: List<DrawnLink>,
) with scenarios {
  pages = Map.of(drawn_pages, ((spot, headings)) => ("{spot.page}", headings))
  links = drawn_links.first_items(4)
  with_disk(pages, links, () => {
    var expected = List<Text>()
    for at, link in links {
      complaint = link.complaint(pages) else continue
      expected.push("docs/a/links.md:{at + 1}:1: {complaint}: {link.url()}")
    }

    result = run_command("docs")
    expect result.stdout.lines().map(line => "{line.cut_text(" (").0}") == expected
    expect result.exit_code == if expected.is_empty() { 0 } else { 1 }

    // Each is pasted alone, so that it can't rely on what another link had loaded.
    for url in result.stdout.lines().flat_map(line => suggestions_in(line)) {
      write_file("docs/a/links.md", "[x]({url})")
      expect run_command("docs").exit_code == 0
    }
  })
}

test "a link's report is the same when other links have had the whole disk loaded" (
  drawn_pages: List<(Spot, List<Heading>)>,
  link: DrawnLink,
) with scenarios {
  with_disk(Map.of(drawn_pages, ((spot, headings)) => ("{spot.page}", headings)), [link], () => {
    alone = run_command("docs").stdout
    write_file("docs/a/zzz.md", Spot.all.map(spot => "[x]({spot.url}#any)\n").join(""))
    expect run_command("docs").stdout.lines().filter(line => line.starts_with("docs/a/links.md"))
      == alone.lines()
  })
}
