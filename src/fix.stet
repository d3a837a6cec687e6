// Writes suggestions into a page's source, and checks that they're read there as they were meant.
import ./check { Failure }
import ./markdown/syntax { Extent }
import ./page { Page, Target }
import ./replacement { Replacement }

// `with_echo` says whether the link's text is replaced too.
pub data Fix { failure: Failure, replacement: Replacement, with_echo: Bool = false }
  where not with_echo or failure.link.echo is not none

// Returns none if the link's text isn't its URL.
pub fn Fix.and_echo(self) -> Fix? {
  if @failure.link.echo is none { none } else { Fix { ..self, with_echo: true } }
}

fn Fix.extent(self) -> Extent { @failure.link.extent }

// Returns the URL that the link has once it's fixed. `holder` is the page that it's in.
pub fn Fix.url(self, holder: Page) -> Text {
  match @replacement.meaning {
    :url(url) => url
    :label(label) => holder.definitions[label]
  }
}

data Edit { extent: Extent, text: Text }

fn Fix.edits(self) -> List<Edit> {
  claim every made in result { @calls_for(made) }
  claim any made in result { made.extent == @failure.link.extent }
  claim if @with_echo {
    any made in result { @failure.link.echo == made.extent }
  }

  var edits: List<Edit> = [Edit { extent: @extent(), text: @replacement.spelling }]
  if @with_echo and @failure.link.echo is some(extent) {
    edits.push(Edit { extent, text: @replacement.spelling })
  }

  edits
}

// The edit puts the fix's URL or label in place of its link's, or of its echo if it says so.
spec fn Fix.calls_for(self, made: Edit) -> Bool {
  made.text == @replacement.spelling
    and (made.extent == @failure.link.extent or (@with_echo and @failure.link.echo == made.extent))
}

// The report has an image after the link that it's in, but its URL is written first.
fn edits_in_order(fixes: [Fix]) -> List<Edit> {
  claim every made in result {
    any fix in fixes { fix.calls_for(made) }
  }

  fixes.flat_map(fix => fix.edits()).sorted_by(each => each.extent.start)
}

// The source with each edit's text in place of its extent, and every other byte as it was.
spec fn spliced(source: [u8], edits: [Edit]) -> [u8] {
  last = edits.last() else return source
  extent = last.extent
  if not (0 <= extent.start <= extent.end <= source.size) { return [] }
  spliced(source[..extent.start], edits[..edits.size - 1]) + last.text + source[extent.end..]
}

// Returns none if two of the fixes overlap, as they can if a label has a tag in it.
pub fn rewrite(source: Str, fixes: [Fix]) -> Text? { splice(source, edits_in_order(fixes)) }

fn splice(source: Str, edits: [Edit]) -> Text? {
  require every each in edits { each.extent.end <= source.size }
  claim if result is some(text) { text == spliced(source, edits) }

  var text = "", at = 0
  for done, each in edits {
    // `text` is the source as far as `at`, with the edits so far, whatever is kept after that.
    invariant every end in at..=source.size {
      spliced(source.bytes[..end], edits[..done]) == text.bytes + source.bytes[at..end]
    }

    if each.extent.start < at { return none }
    text.add(source[at..each.extent.start])
    text.add(each.text)
    at = each.extent.end
  }

  text + source[at..]
}

// Whether the page has as many headings as before, and the same links around the same text, of
// which just the fixed ones have new targets. A label that's put right can undo a link around it,
// since links don't nest.
pub fn reads_as_meant(before: Page, fixes: [Fix], after: Page) -> Bool {
  if after.uses.size != before.uses.size or after.heading_count != before.heading_count {
    return false
  }

  fixed = Map.of(fixes, fix => (fix.extent(), Target.url(fix.url(before))))
  edits = edits_in_order(fixes)
  var passed = 0, growth = 0
  for at, use in before.uses {
    while edits.get(passed) is some(each) and each.extent.end <= use.start {
      growth += each.text.size - (each.extent.end - each.extent.start)
      passed += 1
    }

    link = before.links[use.link]
    found = after.uses[at]
    if found.start != use.start + growth { return false }
    if not are_alike(fixed.get(link.extent) else link.target, after.links[found.link].target) {
      return false
    }
  }

  true
}

// What surrounds a label doesn't count.
fn are_alike(a: Target, b: Target) -> Bool {
  match a {
    :url(_) => a == b
    :undefined_label(label, _) => b is :undefined_label(other, _) and other == label
  }
}
