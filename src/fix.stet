// Writes suggestions into a page's source, and checks that they're read there as they were meant.
import ./check { Failure }
import ./markdown/syntax { Extent }
import ./markdown/tables
import ./page { Page, Target }
import ./suggest { Replacement }

pub data Fix { failure: Failure, replacement: Replacement }

fn Fix.extent(self) -> Extent { @failure.link.extent }

// Returns what's written over the link's extent.
fn Fix.text(self) -> Text {
  match @replacement {
    :url(url) => url
    :label(label) if @failure.link.target is :undefined_label(_, spot) and spot.in_table =>
      tables.escape(label)
    :label(label) => label
  }
}

// Returns the URL that the link has once it's fixed. `holder` is the page that it's in.
pub fn Fix.url(self, holder: Page) -> Text {
  match @replacement {
    :url(url) => url
    :label(label) => holder.definitions[label]
  }
}

// The report has an image after the link that it's in, but its URL is written first.
fn in_order(fixes: [Fix]) -> List<Fix> { fixes.sorted_by(fix => fix.extent().start) }

// The source with each fix's text in place of its extent, and every other byte as it was.
spec fn spliced(source: [u8], fixes: [Fix]) -> [u8] {
  last = fixes.last() else return source
  extent = last.failure.link.extent
  if not (0 <= extent.start <= extent.end <= source.size) { return [] }
  spliced(source[..extent.start], fixes[..fixes.size - 1]) + last.text() + source[extent.end..]
}

// Returns none if two of the fixes overlap, as they can if a label has a tag in it.
pub fn rewrite(source: Str, fixes: [Fix]) -> Text? { splice(source, in_order(fixes)) }

fn splice(source: Str, fixes: [Fix]) -> Text? {
  require every fix in fixes { fix.extent().end <= source.size }
  claim if result is some(text) { text == spliced(source, fixes) }

  var text = "", at = 0
  for done, fix in fixes {
    invariant every end in at..=source.size {
      spliced(source.bytes[..end], fixes[..done]) == text.bytes + source.bytes[at..end]
    }

    if fix.extent().start < at { return none }
    text.add(source[at..fix.extent().start])
    text.add(fix.text())
    at = fix.extent().end
  }

  text + source[at..]
}

// Whether the page has as many headings as before, and the same links around the same text, of
// which just the fixed ones have new targets. A label that's put right can undo a link around it,
// since links don't nest.
pub fn reads_as_meant(before: Page, fixes: [Fix], after: Page) -> Bool {
  if after.uses.size != before.uses.size or after.heading_count != before.heading_count {
    return false
  }

  fixed = Map.of(fixes, fix => (fix.extent(), Target.url(fix.url(before))))
  ordered = in_order(fixes)
  var passed = 0, growth = 0
  for at, use in before.uses {
    while ordered.get(passed) is some(fix) and fix.extent().end <= use.start {
      growth += fix.text().size - (fix.extent().end - fix.extent().start)
      passed += 1
    }

    link = before.links[use.link]
    found = after.uses[at]
    if found.start != use.start + growth { return false }
    if not are_alike(fixed.get(link.extent) else link.target, after.links[found.link].target) {
      return false
    }
  }

  true
}

// What surrounds a label doesn't count.
fn are_alike(a: Target, b: Target) -> Bool {
  match a {
    :url(_) => a == b
    :undefined_label(label, _) => b is :undefined_label(other, _) and other == label
  }
}
