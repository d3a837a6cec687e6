import ./samples { fixes_in, site_of }
import ./suggest { Suggester }

// Whether it's sure what was meant by a link in a.md, which has to have a suggestion. Each other
// page has the heading "First steps".
fn is_sure_among(url: Str, paths: [Str]) -> Bool {
  source = "[x]({url})"
  sample = site_of([("a.md", source[..])] + paths.map(path => (path, "# First steps")))
  [failure] = check.failures(sample) else panic("the link isn't broken")
  var suggester = Suggester(sample)
  offered = suggester.replacements(failure)
  expect not offered.is_empty()
  SureRule(sample).is_sure(failure, offered)
}

test "a file or a folder that moved is sure, unless it has a rival" {
  expect is_sure_among(each("setup.md", "old/setup.md#first-steps"), ["guide/setup.md"])
  expect is_sure_among("setup.md?plain=1#L3", ["guide/setup.md"])
  expect is_sure_among("logo.png", ["img/logo.png"])
  expect is_sure_among("ops/", ["team/ops/rota.md"])
  expect not is_sure_among("faq.md", ["app/faq.md", "db/faq.md"])
}

test "the same ignores case, and takes a hyphen, an underscore and a space for each other" {
  expect is_sure_among(each("On_Call.MD", "on%20call.md", "on-call.md/"), ["on-call.md"])
  expect is_sure_among("ÉTÉ.md", ["été.md"])
  expect is_sure_among(each("b.md#First_Steps", "B.md#first%20steps"), ["b.md"])
}

test "any other change of a name is a guess" {
  expect not is_sure_among(
    each("oncall.md", "on--call.md", "on.call.md", "on-cal.md", "on-call", "on-call.markdown"),
    ["on-call.md"],
  )
}

test "an anchor that's reworded or dropped is a guess" {
  expect not is_sure_among(each("b.md#first", "b.md#firststeps"), ["b.md"])
  expect not is_sure_among(each("b.md#first", "b.md#zebra"), ["guide/b.md"])
}

test "a namesake is a guess while the file that I named is there" {
  expect not is_sure_among("a.md#first-steps", ["guide/a.md"])
}

test "a link from the top is sure only of its own file" {
  expect not is_sure_among(
    each("/setup.md", "/Guide/setup.md", `\/setup.md`, "/../setup.md", "/old/guide/"),
    ["guide/setup.md"],
  )
  expect is_sure_among(each("/guide/setup.md#First_Steps", "/guide/setup.md/"), ["guide/setup.md"])
}

test "a README or index page's folder has to have the same name too" {
  name = each("README.md", "index.md", "Readme.markdown")
  expect is_sure_among("On_Call/{name}", ["team/on-call/{name}"])
  expect is_sure_among(name.upper_ascii(), [name])
  expect not is_sure_among(each("old/{name}", name), ["db/{name}"])
  expect not is_sure_among(each("old/{name}", "../{name}"), [name])
}

test "a README isn't sure for an index" {
  expect not is_sure_among("ops/index.md", ["ops/README.md"])
}

// Where a file may be, if the link is to `ops/on-call.md`.
table Near     | path: Str                  | is_namesake: Bool {
  in_place     | "ops/On_Call.md"           | true
  named_folder | "team/ops/on-call.md"      | true
  other_folder | "db/on-call.md"            | true
  respelled    | "app/ON CALL.MD"           | true
  folder       | "old/on-call.md/README.md" | true
  typo         | "ops/on-calls.md"          | false
  other_ending | "ops/on-call.markdown"     | false
  out_of_reach | "../on-call.md"            | false
}

test "a missing file's namesake is sure exactly when it's the only one" (
  drawn: List<(Near, Bool)>,
) {
  anchor = each("", "#first-steps")
  source = "[x](ops/on-call.md{anchor})"
  files = Map.of_pairs(drawn)
  sample = site_of(
    [("a.md", source[..])] + files.map(
      (near, has_anchor) => (near.path, if has_anchor { "# First steps"[..] } else { ""[..] })
    )
  )
  namesakes = files.keys().filter(near => near.is_namesake)
  failure = check.failures(sample)[0]
  var suggester = Suggester(sample)
  offered = suggester.replacements(failure)

  // The other ending isn't the same name, but it's as likely.
  is_rivaled = offered.any(each => each.meaning is :url(url) and url.contains(".markdown"))
  expect SureRule(sample).is_sure(failure, offered)
    == (namesakes is [only] and (anchor.is_empty() or files[only]) and not is_rivaled)
}

test "a namesake is no rival if it can't be suggested, or is another folder's README or index" {
  expect is_sure_among("logo.png", ["img/logo.png", "old/logo.png/a.txt"])
  expect is_sure_among("ops/README.md", [
    "team/ops/README.md", "db/README.md", "README.md", "db/index.md",
  ])
  expect not is_sure_among("ops/README.md", ["team/ops/README.md", "db/OPS/readme.md"])
  expect not is_sure_among("../Logo.png", ["img/Logo.png", "../logo.png"])
}

test "a label is never sure" {
  sample = site_of([("a.md", "[x][hand_book]\n\n[hand-book]: a.md")])
  [fix] = fixes_in(sample) else panic("there isn't one fix")
  expect fix.replacement.meaning == :label("hand-book")
  expect not SureRule(sample).is_sure(fix.failure, [fix.replacement])
}
