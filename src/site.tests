import ./samples { place, site_of }

// Checks a URL in guide/setup.md.
fn problem_with(url: Str) -> Problem? {
  var site = site_of([
    ("README.md", "# Welcome"),
    ("guide/setup.md", "# Install\n# Install"),
    ("guide/my logo.png", ""),
  ])
  site.entries[place("locked")] = :unreadable_folder("denied")
  site.entries[place("latin.md")] = :unreadable_page("not UTF-8")
  site.entries[place("circle")] = :unreachable("too many links")
  site.problem(place("guide/setup.md"), local_url.parse(url) else panic("not local"))
}

test "a link to a file or a folder works if it exists" {
  expect problem_with(each("setup.md", "my%20logo.png", "../README.md", "/guide/", ".", "")) is none
  expect problem_with(each("README.md", "setup", "Setup.md", "setup.md/", "setup.md/a"))
    == :missing_file
}

test "a fragment has to be exactly one of the page's anchors" {
  expect problem_with(each("#install", "#install-1", "../README.md#welcome", "#", "#Top")) is none
  expect problem_with(each("#install-2", "#Install", "#welcome", "/README.md#install"))
    == :missing_anchor
}

test "a folder has the anchors of its front page" {
  expect problem_with("../#welcome") is none
  expect problem_with(each("../#install", "./#install")) == :missing_anchor
}

test "an anchor has a long form, but the top of a page has none" {
  expect problem_with(each("#user-content-install-1", "../#user-content-welcome")) is none
  expect problem_with("#{each("user-content-top", "user-content-", "User-Content-install")}")
    == :missing_anchor
}

test "any page has source lines, read or not, but a folder has none" {
  expect problem_with(each("?plain=1#L0", "/README.md?plain=1&#L99x", "/latin.md?plain=1#L1"))
    is none
  expect problem_with(
    each("?plain=1#l1", "?plain=1#L", "?plain=1#1", "#L1?plain=1", "../?plain=1#L1")
  ) == :missing_anchor
  expect problem_with(each("gone.md?plain=1#L1", "setup.md/?plain=1#L1")) == :missing_file
}

test "other files' fragments aren't checked" {
  expect problem_with("my%20logo.png#anything") is none
}

test "a link into something unreadable is neither passed nor called broken" {
  expect problem_with(each("/locked/", "/latin.md")) is none
  expect problem_with("/locked/a/b.md") == :unreadable("denied")
  expect problem_with("/locked/#a") == :unreadable("denied")
  expect problem_with(each("/circle", "/circle/a.md")) == :unreadable("too many links")
  expect problem_with("/latin.md#a") == :unreadable("not UTF-8")
}
