// Splits a page into blocks as GitHub does, and keeps those that can hold a link. Code blocks
// are dropped here, so no later step sees what's in them.
import ./front_matter
import ./line { Fence, Line, code_indent }
import ./raw_html { BlockEnd }
import ./syntax { Definition, spaces }
import ./tables

pub type Kind = prose | heading | html

// The bytes from `start` to `end` of a Document's text.
pub data Block { kind: Kind, start: Int, end: Int }

// `text` is the page with a space in place of each block quote's `>`. That makes a quoted paragraph
// one unbroken range, in which every byte still has the offset that it has in the page.
pub data Document {
  text: List<u8>,
  blocks: List<Block> = [],
  definitions: Map<Text, Definition> = Map(),  // by their labels' keys
}

// A block that holds other blocks.
type Container = quote | item(indent: Int) | footnote

// The innermost block, if the next line may continue it.
type Open =
  | nothing
  | paragraph(Paragraph)
  | fenced(Fence)
  | html(Block, BlockEnd)
  | table(columns: Int)

type Paragraph { start: Int, last_line: Int, end: Int }

type Parser {
  document: Document,
  containers: List<Container> = [],  // the outermost is first
  quote_depths: List<Int> = [],      // the positions of the quotes among them
  open: Open = :nothing,
  is_item_empty: Bool = false,  // whether the line before ended with a list item's marker
}

// The page's lines have to end in LF alone.
pub fn parse(page: [u8]) -> Document {
  var parser = Parser { document: Document { text: page } }, start = front_matter.size(page)
  for text in page[start..].split('\n') {
    parser.read_line(Line(text, start))
    start += text.size + 1
  }

  parser.close(0)
  parser.document
}

fn Parser.read_line(edit self, take line: Line) {
  var depth = @continue_containers(edit line)
  @is_item_empty = false
  if depth == @containers.size and @continue_verbatim(line) { return }

  while not line.is_blank() and not line.is_indented() {
    if @start_leaf(line, depth) { return }
    container = @accept_container(edit line, depth) else break
    @close(depth)
    @containers.push(container)
    if container is :quote { @quote_depths.push(depth) }
    @is_item_empty = container is :item(_) and line.is_blank()
    depth += 1
  }

  @read_text(line, depth)
}

// Claims the markers of the containers that this line continues, and returns how many there are.
fn Parser.continue_containers(edit self, edit line: Line) -> Int {
  for depth in 0..@containers.size {
    if line.is_blank() { return @depth_of_blank_line(depth) }
    continues = match @containers[depth] {
      :quote => @accept_quote(edit line)
      :item(indent) => line.accept_indent(indent)
      :footnote => line.accept_indent(code_indent)
    }

    if not continues { return depth }
  }

  @containers.size
}

// What's left of a line is blank after `depth` containers. That continues all of the others as far
// as the next quote, except an item that's still empty.
fn Parser.depth_of_blank_line(self, depth: Int) -> Int {
  next_quote = @quote_depths.get(@quote_depths.partition_point(quote => quote < depth))
  next_quote else (if @is_item_empty { @containers.size - 1 } else { @containers.size })
}

fn Parser.accept_quote(edit self, edit line: Line) -> Bool {
  marker = line.start()
  if not line.accept_quote() { return false }
  @document.text[marker] = ' '
  true
}

fn Parser.accept_container(edit self, edit line: Line, depth: Int) -> Container? {
  if @accept_quote(edit line) { return :quote }
  if line.accept_footnote() { return :footnote }
  :item(try line.accept_item(interrupts_paragraph: @paragraph_at(depth) is not none))
}

// Returns the open paragraph, if a line that continues `depth` containers is directly in it.
fn Parser.paragraph_at(self, depth: Int) -> Paragraph? {
  if depth == @containers.size and @open is :paragraph(paragraph) { paragraph } else { none }
}

// Returns whether the line belongs to an open block in which no other block can start.
fn Parser.continue_verbatim(edit self, line: Line) -> Bool {
  match @open {
    :fenced(fence) => if line.closes(fence) { @open = :nothing }
    :html(block, ending) => @read_html(line, block.start, ending)
    :nothing | :paragraph(_) | :table(_) => return false
  }

  true
}

// Adds a line to the block of HTML that begins at `start`.
fn Parser.read_html(edit self, line: Line, start: Int, ending: BlockEnd) {
  @open = :html(Block { kind: :html, start, end: line.end }, ending)
  if ending.is_in(line.rest) { @close(@containers.size) }
}

// Returns whether the line was used up by a block that holds no other blocks.
fn Parser.start_leaf(edit self, line: Line, depth: Int) -> Bool {
  if line.is_underline() and @paragraph_at(depth) is some(paragraph) {
    start = @read_definitions(paragraph)
    @open = :nothing

    // If there were only definitions, there's nothing to underline.
    if start < paragraph.end {
      @add(:heading, start, paragraph.end)
      return true
    }
  }

  if line.heading_title() is some((start, end)) {
    @close(depth)
    @add(:heading, start, end)
  } else if line.opening_fence() is some(fence) {
    @close(depth)
    @open = :fenced(fence)
  } else if raw_html.starts_block(line.rest, @open is :paragraph(_)) is some(ending) {
    @close(depth)
    @read_html(line, line.start(), ending)
  } else if line.is_rule() {
    @close(depth)
  } else {
    return false
  }

  true
}

// Reads a line that starts no block by a marker.
fn Parser.read_text(edit self, line: Line, depth: Int) {
  // A paragraph goes on even if the line leaves out its containers' markers.
  if not line.is_blank() and @open is :paragraph(paragraph) {
    if not @start_table(line, depth) {
      @open = :paragraph(Paragraph { ..paragraph, last_line: line.start(), end: line.end })
    }
  } else if line.is_blank() or line.is_indented() {
    @close(depth)  // An indented line is code.
  } else if depth == @containers.size and @open is :table(columns) {
    @add_row(line.start(), line.end, columns)
  } else {
    @close(depth)
    @open = :paragraph(Paragraph { start: line.start(), last_line: line.start(), end: line.end })
  }
}

// Returns whether this line makes a table's header of the open paragraph's last line.
fn Parser.start_table(edit self, line: Line, depth: Int) -> Bool {
  if line.is_indented() { return false }
  paragraph = @paragraph_at(depth) else return false
  columns = tables.column_count(line.rest) else return false
  header_start = paragraph.last_line
  if tables.cells(@document.text[header_start..paragraph.end]).size != columns { return false }
  @open = :paragraph(Paragraph { ..paragraph, end: header_start })
  @close(depth)
  @add_row(header_start, paragraph.end, columns)
  @open = :table(columns)
  true
}

// Cells beyond the header's aren't shown, so they hold no links.
fn Parser.add_row(edit self, start: Int, end: Int, columns: Int) {
  cells = tables.cells(@document.text[start..end])
  for (from, to) in cells.first_items(columns) { @add(:prose, start + from, start + to) }
}

// Ends the open block, and all but the outermost `depth` containers.
fn Parser.close(edit self, depth: Int) {
  match @open {
    :paragraph(paragraph) => {
      start = @read_definitions(paragraph)
      if start < paragraph.end { @add(:prose, start, paragraph.end) }
    }
    :html(block, _) => @document.blocks.push(block)
    :nothing | :fenced(_) | :table(_) => {}
  }

  @open = :nothing
  @containers.truncate(depth)
  @quote_depths.truncate(@quote_depths.partition_point(quote => quote < depth))
}

// Records the definitions that a paragraph begins with, and returns where the rest of it starts.
fn Parser.read_definitions(edit self, paragraph: Paragraph) -> Int {
  var at = paragraph.start
  while syntax.read_definition(@document.text[..paragraph.end], at) is some((definition, end)) {
    key = syntax.label_key(definition.label)
    if not @document.definitions.has(key) { @document.definitions[key] = definition }
    at = end
  }

  at
}

fn Parser.add(edit self, kind: Kind, start: Int, end: Int) {
  size = @document.text[start..end].trim_end_chars(spaces).size
  @document.blocks.push(Block { kind, start, end: start + size })
}
