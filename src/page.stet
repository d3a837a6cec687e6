// Reads all that the checker needs from one page: its links and its anchors.
import html
import ./anchors
import ./markdown/attributes
import ./markdown/blocks { Block, Document }
import ./markdown/echo
import ./markdown/fragment
import ./markdown/html_tokens
import ./markdown/inlines { Span, Spot }
import ./markdown/source_map { SourceMap }
import ./markdown/syntax { Extent, as_text }
import ./markdown/titles { Titles }
import ./positions { Position }

pub type Page {
  pub readonly links: List<Link>,
  pub readonly uses: List<Use>,
  pub readonly anchors: Set<Text>,  // The headings' come first, in order.
  pub readonly heading_count: Int,
  pub readonly echo_headings: Map<Extent, Int>,  // the Markdown heading that an echo is in, if any
  pub readonly definitions: Map<Text, Text>,     // the URL of each label, as it's spelled there
}
  // The links are in the order that they're written, and no two have one position.
  claim every j in 0..@links.size {
    every i in 0..j { @links[i].position.is_before(@links[j].position) }
  }

// Whether the fragment is one of the page's anchors, or the long form of one.
pub fn Page.has_anchor(self, fragment: Str) -> Bool {
  @anchors.has(fragment) or (anchors.short_form(fragment) is some(short) and @anchors.has(short))
}

// What a fragment leads to in a page. Headings are counted from 0.
pub type Landing = heading(Int) | id | nothing

pub fn Page.landing(self, fragment: Str) -> Landing {
  position = @anchors.position(fragment)
    else @anchors.position(anchors.short_form(fragment) else fragment)
    else return :nothing
  if position < @heading_count { :heading(position) } else { :id }
}

// The URL of a reference link is in its definition, so that's where the link is placed, once
// however often it's used.
pub data Link {
  position: Position,
  target: Target,
  extent: Extent,  // where the target is written, as offsets in the page's file
  echo: Extent?,  // where an inline link's text repeats its URL, if it does
  spelled_fragment: Text?,  // what follows its URL's `#`, with the page's own escapes
  is_fragile: Bool,  // whether replacing the target could make it part of what comes before it
}

// Returns what follows its URL's `#`, without the page's escapes but with any that use `%`.
pub fn Link.encoded_fragment(self) -> Str? {
  if @target is :url(url) { url.cut('#').1 } else { none }
}

// A link as it stands in the text. `start` is an offset in the page's file, and `link` is an index
// into the page's links, which references with one definition share.
pub data Use { start: Int, link: Int }

// A URL has had the page's escapes taken out. A label is as it's reported, with any `\|`.
pub type Target = url(Text) | undefined_label(Text, Spot)

// All of a Link but its position, which is counted once the whole page has been read.
data FoundLink {
  target: Target,
  extent: Extent,
  echo: Extent? = none,
  spelled_fragment: Text? = none,
  is_fragile: Bool,
}

type Findings {
  source: Str,
  source_map: SourceMap,
  links: Map<Int, FoundLink> = Map(),  // by the offsets in the parsed text where they're placed
  uses: List<(Int, Int)> = [],         // each one's start in the source, and its link's offset
  titles: Titles = Titles(),
  echo_headings: Map<Extent, Int> = Map(),
  explicit_ids: List<Text> = [],
}

pub fn parse(source: Str) -> Page {
  text = source_map.normalize(source)
  document = blocks.parse(text)
  var findings = Findings { source, source_map: SourceMap(source) }
  for block in document.blocks { findings.read_block(document, block) }

  slugs = findings.titles.finished.map(title => anchors.slug(title))
  offsets = findings.links.keys().sorted()
  Page {
    links: place_links(text, findings.links),
    uses: findings.uses.map(((start, placed)) => Use {
      start,
      link: offsets.partition_point(offset => offset < placed),
    }),
    anchors: Set.of(anchors.number_repeats(slugs) + findings.explicit_ids),
    heading_count: slugs.size,
    echo_headings: findings.echo_headings,
    definitions: Map.of(document.definitions.values(), defined => (defined.label, defined.url)),
  }
}

// Records a link that's used at `start`, and is placed at `offset`.
fn Findings.add(edit self, start: Int, offset: Int, take link: FoundLink) {
  @links[offset] = link
  @uses.push((@source_map.offset_in_source(start), offset))
}

// The extents are in the parsed text.
fn Findings.url_link(
  self,
  url: Str,
  extent: Extent,
  follows_unfinished: Bool,
  echo_extent: Extent? = none,
  is_html: Bool = false,
) -> FoundLink {
  written = @source_map.extent_in_source(extent)
  FoundLink {
    target: :url(url),
    extent: written,
    echo: echo_extent.map(found => @source_map.extent_in_source(found)),
    spelled_fragment: if url.has('#') {
      fragment.spelling(@source, written, is_html)
    } else {
      none
    },
    is_fragile: follows_unfinished and not is_plain_url(url),
  }
}

const plain_bytes = ascii_set_where(c => c.is_letter() or c.is_digit() or "-._~/#%".has(c))

// One such URL can stand in for another without changing how anything around it is read.
fn is_plain_url(url: Str) -> Bool { url.bytes.all(byte => byte >= 0x80 or plain_bytes.has(byte)) }

fn Findings.read_block(edit self, document: Document, block: Block) {
  text = document.text[..block.end]
  if block.kind == :html {
    @titles.read_html(text, block.start)
    return @read_html(text, block.start, follows_unfinished: false)
  }

  spans = inlines.scan(text, block.start, document.definitions, block.is_cell)
  for span in spans { @read_span(text, span) }
  if block.kind == :prose { return @titles.read_prose(text, block.start, spans) }
  for span in spans {
    if @links.get(span.start)?.echo is some(found) { @echo_headings[found] = @titles.finished.size }
  }

  @titles.read_heading(text, block.start, spans)
  if anchors.explicit_id(as_text(text[block.start..])) is some(id) { @explicit_ids.push(id) }
}

// Where in a span of HTML its links are is up to the tokenizer, and isn't proved.
spec fn may_place_link(span: Span, offset: Int) -> Bool {
  match span.kind {
    :link(:defined(definition), _) | :image(:defined(definition)) => offset == definition.start
    :link(:url(_, _), _) | :image(:url(_, _)) | :undefined_reference(_, _, _) =>
      offset == span.start
    :html => true
    :code | :autolink => false
  }
}

fn Findings.read_span(edit self, text: [u8], span: Span) {
  // A code span adds no link, and other spans add theirs where `scan` has ruled out code.
  claim every offset, _ in @links { (old @links).has(offset) or may_place_link(span, offset) }

  match span.kind {
    :link(:url(url, extent), text_end) => {
      found = echo.find(text, Extent { start: span.start + 1, end: text_end }, extent)
      @add(span.start, span.start, @url_link(url, extent, span.follows_unfinished, found))
    }
    :image(:url(url, extent)) =>
      @add(span.start, span.start, @url_link(url, extent, span.follows_unfinished))
    :link(:defined(definition), _) | :image(:defined(definition)) => {
      link = @url_link(definition.url, definition.extent, follows_unfinished: false)
      @add(span.start, definition.start, link)
    }
    :undefined_reference(label, spot, extent) => @add(span.start, span.start, FoundLink {
      target: :undefined_label(label, spot),
      extent: @source_map.extent_in_source(extent),
      is_fragile: span.follows_unfinished,
    })
    :html => @read_html(text[..span.end], span.start, span.follows_unfinished)
    :code | :autolink => {}
  }
}

// Reads the HTML from `start` to the end of `text`. `follows_unfinished` is about a tag at `start`.
fn Findings.read_html(edit self, text: [u8], start: Int, follows_unfinished: Bool) {
  html_tokens.for_each(text, start, (at, token) => {
    if token is :start(tag) { @read_tag(text, tag, at, follows_unfinished and at == start) }
  })
}

fn Findings.read_tag(edit self, text: [u8], tag: html.Tag, at: Int, follows_unfinished: Bool) {
  if attributes.url(text, tag, at) is some((url, extent)) {
    @add(at, at, @url_link(url, extent, follows_unfinished, is_html: true))
  }

  @explicit_ids += attributes.anchors(tag)
}

fn place_links(text: Str, found: Map<Int, FoundLink>) -> List<Link> {
  // Each link that was found is listed once, at the line and the column of its offset.
  claim result.size == found.size
  claim every offset, each in found {
    any link in result {
      link.target == each.target and link.position.is_at(text, offset)
    }
  }

  claim every j in 0..result.size {
    every i in 0..j { result[i].position.is_before(result[j].position) }
  }

  offsets = found.keys().sorted()
  located = positions.locate(text, offsets)
  var links = List<Link>()
  for done, offset in offsets {
    invariant links.size == done
    invariant every i in 0..done {
      links[i].position == located[i] and found.get(offsets[i])?.target == links[i].target
    }

    FoundLink { target, extent, echo, spelled_fragment, is_fragile } = found[offset]
    links.push(Link { position: located[done], target, extent, echo, spelled_fragment, is_fragile })
  }

  links
}
