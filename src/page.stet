// Reads all that the checker needs from one page: its links and its anchors.
import html
import ./anchors
import ./markdown/blocks { Block, Document }
import ./markdown/inlines { Span }
import ./markdown/plain_text
import ./markdown/syntax { as_text }

pub data Page {
  links: List<Link>,  // in the order that they're written
  anchors: Set<Text>,
  definitions: Map<Text, Text>,  // the URL of each label, as the label is spelled there
}

// Lines and columns start at 1, and a column is one character. The URL of a reference link is in
// its definition, so that's where the link is placed, once however often it's used.
pub data Link { line: Int, column: Int, target: Target }
pub type Target = url(Text) | undefined_label(Text)

type Findings {
  targets: Map<Int, Target> = Map(),  // by their offsets
  slugs: List<Text> = [],
  explicit_ids: List<Text> = [],
}

pub fn parse(source: Str) -> Page {
  text = source.trim_prefix("\u{feff}").replace("\r\n", "\n").replace("\r", "\n")
  document = blocks.parse(text)
  var findings = Findings {}
  for block in document.blocks { findings.read_block(document, block) }

  Page {
    links: locate(text, findings.targets),
    anchors: Set.of(anchors.number_repeats(findings.slugs) + findings.explicit_ids),
    definitions: Map.of(document.definitions.values(), defined => (defined.label, defined.url)),
  }
}

fn Findings.read_block(edit self, document: Document, block: Block) {
  text = document.text[..block.end]
  if block.kind == :html { return @read_html(text, block.start) }

  spans = inlines.scan(text, block.start, document.definitions)
  for span in spans { @read_span(text, span) }
  if block.kind == :heading {
    @slugs.push(anchors.slug(plain_text.of_block(text, block.start, spans)))
    if anchors.explicit_id(as_text(text[block.start..])) is some(id) { @explicit_ids.push(id) }
  }
}

fn Findings.read_span(edit self, text: [u8], span: Span) {
  match span.kind {
    :link(target, _) | :image(target) => match target {
      :url(url) => @targets[span.start] = :url(url)
      :defined(definition) => @targets[definition.start] = :url(definition.url)
    }
    :undefined_reference(label) => @targets[span.start] = :undefined_label(label)
    :html => @read_html(text[..span.end], span.start)
    :code | :autolink => {}
  }
}

// Reads the HTML from `start` to the end of `text`.
fn Findings.read_html(edit self, text: [u8], start: Int) {
  var tokenizer = html.tokenizer(as_text(text[start..]))
  var heading: Text? = none
  loop {
    at = start + tokenizer.position
    match tokenizer.next() else break {
      :start(tag) => {
        @read_tag(tag, at)
        if is_heading(tag.name) { heading = "" }
      }
      :text(words) => if edit heading is some(title) { title.add(words) }
      :end(name) => if is_heading(name) and heading.take() is some(title) {
        @slugs.push(anchors.slug(title))
      }
      :comment(_) => {}
    }
  }
}

fn is_heading(element: Str) -> Bool { element is "h1" | "h2" | "h3" | "h4" | "h5" | "h6" }

fn Findings.read_tag(edit self, tag: html.Tag, at: Int) {
  is_link = tag.name == "a"
  if tag.get(if is_link { "href" } else { "src" }) is some(url) { @targets[at] = :url(url.trim()) }
  if tag.get("id") is some(id) { @explicit_ids.push(id) }
  if is_link and tag.get("name") is some(name) { @explicit_ids.push(name) }
}

// Turns offsets into lines and columns, in one pass over the page.
fn locate(text: Str, targets: Map<Int, Target>) -> List<Link> {
  var links = List<Link>(), line = 1, column = 1, at = 0
  for offset in targets.keys().sorted() {
    for char in text[at..offset].chars {
      if char == '\n' {
        line += 1
        column = 1
      } else {
        column += 1
      }
    }

    at = offset
    links.push(Link { line, column, target: targets[offset] })
  }

  links
}
