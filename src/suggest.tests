import ./samples { site_of }

// Returns the replacements for the one broken link among these files.
fn suggested(files: [(Str, Str)]) -> Text {
  sample = site_of(files)
  failures = check.failures(sample)
  expect failures.size == 1
  var suggester = Suggester(sample)
  suggester.replacements(failures[0])
    .map(replacement => match replacement {
      :url(url) => url
      :label(label) => "[{label}]"
    })
    .join(" ")
}

test "a reworded heading is found in the same page" {
  expect suggested([("a.md", "[x](#install)\n# Uninstall\n# Install the tools")])
    == "#install-the-tools"
  expect suggested([("a/a.md", "[x](../b.md#Setup)"), ("b.md", "# Setup\n# Setup")])
    == "../b.md#setup"
  expect suggested([("a.md", "[x](b/#setpu)"), ("b/README.md", "# Setup")]) == "b/#setup"
  expect suggested([("a.md", "[x](#billing)\n# Setup")]) == ""
}

test "equally likely headings are both listed, whichever comes first" {
  headings = each("# Setup on Mac\n# Setup on Linux", "# Setup on Linux\n# Setup on Mac")
  expect suggested([("a.md", "[x](#setup)\n{headings}")]) == "#setup-on-linux #setup-on-mac"
}

test "a section that moved is found in another page" {
  expect suggested([("a/a.md", "[x](#refunds)"), ("b/b.md", "# Refunds")]) == "../b/b.md#refunds"
  expect suggested([("a/a.md", "[x](/b.md#refunds)"), ("b.md", ""), ("c.md", "# Refunds")])
    == "/c.md#refunds"
  expect suggested([("a.md", "[x](b.md#refunds)\n# Refunds"), ("b.md", "")]) == "#refunds"
}

test "a heading that many pages have is no clue" {
  others = ["b.md", "c.md", "d.md", "e.md"].map(name => (name, "# Overview"))
  expect suggested([("a.md", "[x](#overview)")] + others[..3])
    == "b.md#overview c.md#overview d.md#overview"
  expect suggested([("a.md", "[x](#overview)")] + others) == ""
}

test "a label is suggested only if its definition isn't broken" {
  expect suggested([("a.md", "[x][gide]\n\n[Guide]: a.md\n[hide]: https://a\n[side]: gone.md")])
    == "[Guide] [hide]"
}
