// Reads all that the checker needs from one page: its links and its anchors.
import html
import ./anchors
import ./markdown/attributes
import ./markdown/blocks { Block, Document }
import ./markdown/echo
import ./markdown/fragment
import ./markdown/html_tokens
import ./markdown/inlines { Span, Spot }
import ./markdown/source_map { SourceMap }
import ./markdown/syntax { Extent, as_text }
import ./markdown/titles { Titles }

pub type Page {
  pub readonly links: List<Link>,
  pub readonly uses: List<Use>,
  pub readonly anchors: Set<Text>,  // The headings' come first, in order.
  pub readonly heading_count: Int,
  pub readonly echo_headings: Map<Extent, Int>,  // the Markdown heading that an echo is in, if any
  pub readonly definitions: Map<Text, Text>,     // the URL of each label, as it's spelled there
}
  // The links are in the order that they're written, and no two have one position.
  claim every j in 0..@links.size {
    every i in 0..j { is_before(@links[i], @links[j]) }
  }

// Whether the fragment is one of the page's anchors, or the long form of one.
pub fn Page.has_anchor(self, fragment: Str) -> Bool {
  @anchors.has(fragment) or (anchors.short_form(fragment) is some(short) and @anchors.has(short))
}

// What a fragment leads to in a page. Headings are counted from 0.
pub type Landing = heading(Int) | id | nothing

pub fn Page.landing(self, fragment: Str) -> Landing {
  position = @anchors.position(fragment)
    else @anchors.position(anchors.short_form(fragment) else fragment)
    else return :nothing
  if position < @heading_count { :heading(position) } else { :id }
}

// Lines and columns start at 1, and a column is one character. The URL of a reference link is in
// its definition, so that's where the link is placed, once however often it's used.
pub data Link {
  line: Int,
  column: Int,
  target: Target,
  extent: Extent,    // where the target is written, as offsets in the page's file
  echo: Extent?,     // where an inline link's text repeats its URL, if it does
  fragment: Text?,   // what follows its URL's `#`, with the page's own escapes
  is_fragile: Bool,  // whether replacing the target could make it part of what comes before it
}

// A link as it stands in the text. `start` is an offset in the page's file, and `link` is an index
// into the page's links, which references with one definition share.
pub data Use { start: Int, link: Int }

pub type Target = url(Text) | undefined_label(Text, Spot)

pub spec fn is_before(a: Link, b: Link) -> Bool {
  a.line < b.line or (a.line == b.line and a.column < b.column)
}

type Findings {
  source: Str,
  source_map: SourceMap,
  targets: Map<Int, Target> = Map(),    // by their offsets
  extents: Map<Int, Extent> = Map(),    // the same
  echoes: Map<Int, Extent> = Map(),     // the same
  fragments: Map<Int, Text> = Map(),    // the same
  unfinished_before: Set<Int> = Set(),  // those of the offsets that follow unfinished syntax
  uses: List<(Int, Int)> = [],          // each one's start in the source, and its offset
  titles: Titles = Titles(),
  echo_headings: Map<Extent, Int> = Map(),
  explicit_ids: List<Text> = [],
}

pub fn parse(source: Str) -> Page {
  text = source_map.normalize(source)
  document = blocks.parse(text)
  var findings = Findings { source, source_map: SourceMap(source) }
  for block in document.blocks { findings.read_block(document, block) }

  slugs = findings.titles.finished.map(title => anchors.slug(title))
  offsets = findings.targets.keys().sorted()
  Page {
    links: locate(
      text, findings.targets, findings.extents, findings.echoes, findings.fragments,
      findings.unfinished_before,
    ),
    uses: findings.uses.map(((start, placed)) => Use {
      start,
      link: offsets.partition_point(offset => offset < placed),
    }),
    anchors: Set.of(anchors.number_repeats(slugs) + findings.explicit_ids),
    heading_count: slugs.size,
    echo_headings: findings.echo_headings,
    definitions: Map.of(document.definitions.values(), defined => (defined.label, defined.url)),
  }
}

// Records a link that starts at `start`, and is placed at `offset`.
fn Findings.add(
  edit self,
  start: Int,
  offset: Int,
  take target: Target,
  extent: Extent,
  is_html: Bool = false,
) {
  written = @source_map.extent_in_source(extent)
  if target is :url(url)
      and url.has('#')
      and fragment.spelling(@source, written, is_html) is some(spelled) {
    @fragments[offset] = spelled
  }

  @targets[offset] = target
  @extents[offset] = written
  @uses.push((@source_map.offset_in_source(start), offset))
}

fn Findings.read_block(edit self, document: Document, block: Block) {
  text = document.text[..block.end]
  if block.kind == :html {
    @titles.read_html(text, block.start)
    return @read_html(text, block.start)
  }

  spans = inlines.scan(text, block.start, document.definitions, block.is_cell)
  for span in spans { @read_span(text, span) }
  if block.kind == :prose { return @titles.read_prose(text, block.start, spans) }
  for span in spans {
    if @echoes.get(span.start) is some(found) { @echo_headings[found] = @titles.finished.size }
  }

  @titles.read_heading(text, block.start, spans)
  if anchors.explicit_id(as_text(text[block.start..])) is some(id) { @explicit_ids.push(id) }
}

// Where in a span of HTML its links are is up to the tokenizer, and isn't proved.
spec fn may_place_link(span: Span, offset: Int) -> Bool {
  match span.kind {
    :link(:defined(definition), _) | :image(:defined(definition)) => offset == definition.start
    :link(:url(_, _), _) | :image(:url(_, _)) | :undefined_reference(_, _, _) =>
      offset == span.start
    :html => true
    :code | :autolink => false
  }
}

fn Findings.read_span(edit self, text: [u8], span: Span) {
  // A code span adds no link, and other spans add theirs where `scan` has ruled out code.
  claim every offset, _ in @targets { (old @targets).has(offset) or may_place_link(span, offset) }

  if span.follows_unfinished { @unfinished_before.add(span.start) }
  if span.kind is :link(:url(_, url), text_end)
      and echo.find(text, Extent { start: span.start + 1, end: text_end }, url) is some(found) {
    @echoes[span.start] = @source_map.extent_in_source(found)
  }

  match span.kind {
    :link(target, _) | :image(target) => match target {
      :url(url, extent) => @add(span.start, span.start, :url(url), extent)
      :defined(definition) =>
        @add(span.start, definition.start, :url(definition.url), definition.extent)
    }
    :undefined_reference(label, spot, extent) =>
      @add(span.start, span.start, :undefined_label(label, spot), extent)
    :html => @read_html(text[..span.end], span.start)
    :code | :autolink => {}
  }
}

// Reads the HTML from `start` to the end of `text`.
fn Findings.read_html(edit self, text: [u8], start: Int) {
  html_tokens.for_each(text, start, (at, token) => {
    if token is :start(tag) { @read_tag(text, tag, at) }
  })
}

fn Findings.read_tag(edit self, text: [u8], tag: html.Tag, at: Int) {
  if attributes.url(text, tag, at) is some((url, extent)) {
    @add(at, at, :url(url), extent, is_html: true)
  }

  @explicit_ids += attributes.anchors(tag)
}

const plain_bytes = ascii_set_where(c => c.is_letter() or c.is_digit() or "-._~/#%".has(c))

// One such URL can stand in for another without changing how anything around it is read.
fn is_plain_url(target: Target) -> Bool {
  target is :url(url) and url.bytes.all(byte => byte >= 0x80 or plain_bytes.has(byte))
}

// The line and the column that follow some text. The later bytes of a character take no column.
spec fn line_after(text: [u8]) -> Int { 1 + text.count(byte => byte == '\n') }

spec fn column_after(text: [u8]) -> Int {
  last = text.last() else return 1
  if last == '\n' { return 1 }
  column_after(text[..text.size - 1]) + if last is 0x80..=0xbf { 0 } else { 1 }
}

spec fn is_at(link: Link, text: [u8], offset: Int) -> Bool {
  0 <= offset <= text.size
    and link.line == line_after(text[..offset])
    and link.column == column_after(text[..offset])
}

proof fn positions_rise(text: [u8], from: Int, to: Int) {
  require 0 <= from < to <= text.size, text[from] is not 0x80..=0xbf
  decreases to - from
  claim line_after(text[..from]) < line_after(text[..to])
    or (line_after(text[..from]) == line_after(text[..to])
      and column_after(text[..from]) < column_after(text[..to]))

  if from + 1 < to { positions_rise(text, from, to - 1) }
}

// Turns offsets into lines and columns, in one pass over the page.
fn locate(
  text: Str,
  targets: Map<Int, Target>,
  extents: Map<Int, Extent>,
  echoes: Map<Int, Extent>,
  fragments: Map<Int, Text>,
  unfinished_before: Set<Int>,
) -> List<Link> {
  // Each target becomes one link, at the line and the column of its offset.
  claim result.size == targets.size
  claim every offset, target in targets {
    any link in result { link.target == target and is_at(link, text, offset) }
  }

  claim every j in 0..result.size {
    every i in 0..j { is_before(result[i], result[j]) }
  }

  offsets = targets.keys().sorted()
  var links = List<Link>(), line = 1, column = 1, at = 0
  for done, offset in offsets {
    invariant links.size == done and at == if done == 0 { 0 } else { offsets[done - 1] }
    invariant line == line_after(text.bytes[..at]) and column == column_after(text.bytes[..at])
    invariant every i in 0..done {
      targets.get(offsets[i]) == links[i].target and is_at(links[i], text, offsets[i])
    }

    for step, byte in text[at..offset].bytes {
      invariant line == line_after(text.bytes[..at + step])
      invariant column == column_after(text.bytes[..at + step])

      if byte == '\n' {
        line += 1
        column = 1
      } else if byte is not 0x80..=0xbf {
        column += 1
      }
    }

    proof {
      if done > 0 { positions_rise(text, at, offset) }
    }

    at = offset
    target = targets[offset]
    is_fragile = unfinished_before.has(offset) and not is_plain_url(target)
    links.push(Link {
      line,
      column,
      target,
      extent: extents[offset],
      echo: echoes.get(offset),
      fragment: fragments.get(offset),
      is_fragile,
    })
  }

  links
}
