// Makes the anchor that GitHub gives each heading.
import unicode

// Lowers the case, turns each space into a hyphen, and drops punctuation and symbols.
pub fn slug(title: Str) -> Text {
  var kept = ""
  for char in unicode.lower(title).chars {
    if char is ' ' | '-' { kept.push('-') } else if is_word_char(char) { kept.push_char(char) }
  }

  kept
}

fn is_word_char(char: Char) -> Bool {
  category = unicode.category(char)
  category is :uppercase_letter | :lowercase_letter | :titlecase_letter | :modifier_letter
      | :other_letter
    or category is :nonspacing_mark | :spacing_mark | :enclosing_mark
    or category is :decimal_number | :letter_number | :connector_punctuation
}

// Returns the id in a title such as `Setup {#install}`, which many site generators take as its
// anchor.
pub fn explicit_id(title: Str) -> Str? {
  id = try (try title.cut_last_text("\{#").1).strip_suffix("}")
  if id.is_empty() or id.has(' ') { none } else { id }
}

// GitHub gives each anchor a long form too. Returns `setup` for `user-content-setup`.
pub fn short_form(fragment: Str) -> Str? {
  claim (result is not none) == fragment.starts_with("user-content-")
  claim if result is some(anchor) { fragment == "user-content-".bytes + anchor }

  fragment.strip_prefix("user-content-")
}

// The slug itself for 0, and then setup-1, setup-2 and so on.
spec fn numbered(slug: [u8], number: Int) -> [u8] {
  if number == 0 { slug } else { slug + "-" + signed_decimal(number) }
}

spec fn is_taken(earlier: [Text], slug: [u8], number: Int) -> Bool {
  any anchor in earlier { anchor == numbered(slug, number) }
}

spec fn skips_no_number(anchor: [u8], slug: [u8], earlier: [Text]) -> Bool {
  any number: Int {
    number >= 0
      and anchor == numbered(slug, number)
      and every lower in 0..number { is_taken(earlier, slug, lower) }
  }
}

// Returns an anchor for each of a page's slugs. One that's taken gets the first free number, as in
// setup, setup-1 and setup-2.
pub fn number_repeats(slugs: [Text]) -> List<Text> {
  // Each heading gets an anchor, and no two get the same one.
  claim result.size == slugs.size
  claim every i in 0..result.size {
    every j in 0..i { result[i] != result[j] }
  }

  // A heading is numbered only if an earlier one has its plain anchor.
  claim every i in 0..result.size {
    result[i] == slugs[i] or any j in 0..i { result[j] == slugs[i] }
  }

  // A repeat gets the lowest number, from 1, that no earlier heading has.
  claim every i in 0..result.size { skips_no_number(result[i], slugs[i], result[..i]) }

  var anchors = List<Text>(), taken = Set<Text>(), repeats = Map<Text, Int>()
  for at, slug in slugs {
    invariant anchors.size == at
    invariant every name: Text { taken.has(name) == anchors.has(name) }
    invariant every repeated, last in repeats {
      last >= 0 and every number in 0..=last { is_taken(anchors, repeated, number) }
    }

    var anchor = copy slug, number = repeats.get(slug) else 0
    while taken.has(anchor) {
      invariant anchor == slug or taken.has(slug)
      invariant number >= 0 and every lower in 0..number { is_taken(anchors, slug, lower) }
      invariant anchor == numbered(slug, number)
        or (taken.has(anchor) and is_taken(anchors, slug, number))

      number += 1
      anchor = "{slug}-{number}"
    }

    prove skips_no_number(anchor, slug, anchors)
    if number > 0 { repeats[slug] = number }
    taken.add(anchor)
    anchors.push(anchor)
  }

  anchors
}

test "a slug keeps letters, digits, hyphens and underscores" {
  expect slug("What's new in v2.0?") == "whats-new-in-v20"
  expect slug("C++ & snake_case -- notes") == "c--snake_case----notes"
  expect slug("Über Café 日本語 हिन्दी") == "über-café-日本語-हिन्दी"
  expect slug("🚀 Launch") == "-launch"
}

test "repeated headings are numbered from 1, past any number that's taken" {
  expect number_repeats(["a", "b", "a", "a", "b"]) == ["a", "b", "a-1", "a-2", "b-1"]
  expect number_repeats(["a", "a-1", "a"]) == ["a", "a-1", "a-2"]
  expect number_repeats(["a", "a", "a-1"]) == ["a", "a-1", "a-1-1"]
  expect number_repeats(["", ""]) == ["", "-1"]
}
