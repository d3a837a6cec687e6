// Splits a page into blocks as GitHub does, and keeps those that can hold a link. Code blocks
// are dropped here, so no later step sees what's in them.
part blocks_proof

import ./comments { CloserSearch }
import ./front_matter
import ./line { Fence, Line, code_indent }
import ./raw_html { BlockEnd }
import ./syntax { Definition, spaces }
import ./tables

pub type Kind = prose | heading | html

// The bytes from `start` to `end` of a Document's text.
pub data Block { kind: Kind, start: Int, end: Int, is_cell: Bool = false }

// `text` is the page with three things blanked out, so that each block is one unbroken range, in
// which every byte still has the offset that it has in the page:
// - each block quote's `>` is a space;
// - in a block of HTML, all that its containers claim of a later line is tabs;
// - a comment that outlasts its block is spaces from there to its `-->`, line breaks included.
pub data Document {
  text: List<u8>,
  blocks: List<Block> = [],
  definitions: Map<Text, Definition> = Map(),  // by their labels' keys
  code_lines: ProofOnly<List<CodeLine>> = proof_only([]),
}

// A line of a code block or its fence, from where its containers' markers end.
pub data CodeLine { start: Int, end: Int }

pub spec fn Document.keeps_out_of_code(self) -> Bool {
  every code in @code_lines {
    (every block in @blocks { block.end <= code.start or code.end <= block.start })
      and every _, definition in @definitions { not (code.start <= definition.start < code.end) }
  }
}

// A block that holds other blocks.
type Container = quote | item(indent: Int) | footnote

// The innermost block, if the next line may continue it.
type Open =
  | nothing
  | paragraph(Paragraph)
  | fenced(Fence)
  | html(Block, BlockEnd)
  | table(columns: Int)

type Paragraph { start: Int, last_line: Int, end: Int }

type Parser {
  document: Document,
  containers: List<Container> = [],  // the outermost is first
  quote_depths: List<Int> = [],      // the positions of the quotes among them
  open: Open = :nothing,
  is_item_empty: Bool = false,  // whether the line before ended with a list item's marker
  closers: CloserSearch = CloserSearch(),
  comment_end: Int = 0,  // after the latest comment that has kept its block from ending
}

// The page's lines have to end in LF alone.
pub fn parse(page: [u8]) -> Document {
  // No block holds any of a line of code, and no definition starts in one. The claims that name
  // `has_as_code` say which lines those are.
  claim result.keeps_out_of_code()

  var parser = Parser { document: Document { text: page } }, start = front_matter.size(page)
  for text in page[start..].split('\n') {
    invariant parser.is_sound(start)

    parser.read_line(Line(text, start))
    start += text.size + 1
  }

  parser.close(0)
  parser.document
}

spec fn Parser.has_as_code(self, line: Line) -> Bool {
  any code in @document.code_lines { code.start == line.start() and code.end == line.end }
}

// This is for the proof alone, and does nothing in a run.
fn Parser.note_code(edit self, line: Line) {
  @document.code_lines =
    proof_only(@document.code_lines + [CodeLine { start: line.start(), end: line.end }])
}

fn Parser.read_line(edit self, take line: Line) {
  proved require @is_sound(line.start())
  claim @is_sound((old line).end)

  // Outside lists and quotes, this is the whole rule for which lines are code.
  claim if (old @containers).is_empty() {
    match old @open {
      :fenced(_) => @has_as_code(old line)
      :html(_, _) => true
      :paragraph(_) => if not (old line).is_indented() and (old line).opening_fence() is not none {
        @has_as_code(old line)
      }
      :nothing | :table(_) => if (old line).is_indented()
          or (old line).opening_fence() is not none {
        @has_as_code(old line)
      }
    }
  }

  var depth = @continue_containers(edit line)
  @is_item_empty = false
  if depth < @containers.size { @blank_rest_of_comment() }
  if (depth == @containers.size or @is_held_by_comment()) and @continue_verbatim(line) { return }

  while not line.is_blank() and not line.is_indented() {
    invariant @is_sound(line.start()) and line.end == (old line).end
    invariant if (old @containers).is_empty()
        and ((old line).is_indented() or (old line).opening_fence() is not none) {
      identical(line, old line) and @open == old @open
    }

    if @start_leaf(line, depth) { return }
    container = @accept_container(edit line, depth) else break
    @close(depth)
    @containers.push(container)
    if container is :quote { @quote_depths.push(depth) }
    @is_item_empty = container is :item(_) and line.is_blank()
    depth += 1
  }

  @read_text(line, depth)
}

// Claims the markers of the containers that this line continues, and returns how many there are.
fn Parser.continue_containers(edit self, edit line: Line) -> Int {
  proved require @is_sound(line.start())
  claim @is_sound(line.start()) and line.end == (old line).end

  for depth in 0..@containers.size {
    if line.is_blank() { return @depth_of_blank_line(depth) }
    continues = match @containers[depth] {
      :quote => @accept_quote(edit line)
      :item(indent) => line.accept_indent(indent)
      :footnote => line.accept_indent(code_indent)
    }

    if not continues { return depth }
  }

  @containers.size
}

// What's left of a line is blank after `depth` containers. That continues all of the others as far
// as the next quote, except an item that's still empty.
fn Parser.depth_of_blank_line(self, depth: Int) -> Int {
  next_quote = @quote_depths.get(@quote_depths.partition_point(quote => quote < depth))
  next_quote else (if @is_item_empty { @containers.size - 1 } else { @containers.size })
}

fn Parser.accept_quote(edit self, edit line: Line) -> Bool {
  marker = line.start()
  if not line.accept_quote() { return false }
  @document.text[marker] = ' '
  true
}

fn Parser.accept_container(edit self, edit line: Line, depth: Int) -> Container? {
  claim (old line).start() <= line.start() and line.end == (old line).end

  if @accept_quote(edit line) { return :quote }
  if line.accept_footnote() { return :footnote }
  :item(try line.accept_item(interrupts_paragraph: @paragraph_at(depth) is not none))
}

// Returns the open paragraph, if a line that continues `depth` containers is directly in it.
fn Parser.paragraph_at(self, depth: Int) -> Paragraph? {
  if depth == @containers.size and @open is :paragraph(paragraph) { paragraph } else { none }
}

// Returns whether the line belongs to an open block in which no other block can start.
fn Parser.continue_verbatim(edit self, line: Line) -> Bool {
  proved require @is_sound(line.start())
  claim if result { @is_sound(line.end) } else { identical(self, old self) }

  // Every line after an opening fence is code, as far as the one that closes it.
  claim if old @open is :fenced(fence) {
    result and @has_as_code(line) and @open == if line.closes(fence) { :nothing } else { old @open }
  }

  match @open {
    :fenced(fence) => {
      @note_code(line)
      if line.closes(fence) { @open = :nothing }
    }
    :html(block, ending) => {
      @hide_markers(block.end + 1, line)
      @read_html(line, block.start, ending)
    }
    :nothing | :paragraph(_) | :table(_) => return false
  }

  true
}

// HTML keeps a line's own indentation, and its spaces are hyphens in a heading's anchor. So what
// the containers claimed, from the line's start at `from`, is turned into tabs, which an anchor
// drops.
fn Parser.hide_markers(edit self, from: Int, line: Line) {
  own_indent = if line.is_blank() { 0 } else { line.indent() }
  for at in from..line.start() - own_indent { @document.text[at] = '\t' }
}

// Adds a line to the block of HTML that begins at `start`.
fn Parser.read_html(edit self, line: Line, start: Int, ending: BlockEnd) {
  block = Block { kind: :html, start, end: line.end }
  @open = :html(block, ending)
  if not ending.is_in(line.rest) { return }
  @blank_rest_of_comment()
  if not @is_held_by_comment() { return @close(@containers.size) }

  // There will be another blank line to end it, but any other ending is used up.
  if ending != :blank_line { @open = :html(block, :terminator(:comment)) }
}

// This is called where a block of HTML would end. If that's inside a comment that's closed further
// down, it records the comment's end, and blanks out the rest of it, which may have a `-->` in
// code.
fn Parser.blank_rest_of_comment(edit self) {
  :html(block, _) = @open else return
  if @is_held_by_comment() { return }
  if not comments.is_left_open(@document.text[max(block.start, @comment_end)..block.end]) { return }

  closer = @closers.find(@document.text, block.end) else return
  @document.text[block.end..closer].fill(' ')
  @comment_end = closer + comments.closer.size
}

// Whether a block of HTML is open, and has yet to reach the end of a comment that was blanked out.
fn Parser.is_held_by_comment(self) -> Bool { @open is :html(block, _) and block.end < @comment_end }

// Returns whether the line was used up by a block that holds no other blocks.
fn Parser.start_leaf(edit self, line: Line, depth: Int) -> Bool {
  proved require @is_sound(line.start())
  claim @is_sound(if result { line.end } else { line.start() })

  // A fence opens a code block.
  claim if line.opening_fence() is some(fence) {
    result and @has_as_code(line) and @open == :fenced(fence)
  }

  if line.is_underline() and @paragraph_at(depth) is some(paragraph) {
    start = @read_definitions(paragraph)
    @open = :nothing

    // If there were only definitions, there's nothing to underline.
    if start < paragraph.end {
      @add(:heading, start, paragraph.end)
      return true
    }
  }

  if line.heading_title() is some((start, end)) {
    @close(depth)
    @add(:heading, start, end)
  } else if line.opening_fence() is some(fence) {
    @close(depth)
    @note_code(line)
    @open = :fenced(fence)
  } else if raw_html.starts_block(line.rest, @open is :paragraph(_)) is some(ending) {
    @close(depth)
    @read_html(line, line.start(), ending)
  } else if line.is_rule() {
    @close(depth)
  } else {
    return false
  }

  true
}

// Reads a line that starts no block by a marker.
fn Parser.read_text(edit self, line: Line, depth: Int) {
  proved require @is_sound(line.start())
  claim @is_sound(line.end)

  // An indented line is code, unless it continues a paragraph.
  claim if line.is_indented() and old @open is not :paragraph(_) { @has_as_code(line) }

  // A paragraph goes on even if the line leaves out its containers' markers.
  if not line.is_blank() and @open is :paragraph(paragraph) {
    if not @start_table(line, depth) {
      @open = :paragraph(Paragraph { ..paragraph, last_line: line.start(), end: line.end })
    }
  } else if line.is_blank() or line.is_indented() {
    @close(depth)
    @note_code(line)  // A blank line has no bytes, so it does no harm there.
  } else if depth == @containers.size and @open is :table(columns) {
    @add_row(line.start(), line.end, columns)
  } else {
    @close(depth)
    @open = :paragraph(Paragraph { start: line.start(), last_line: line.start(), end: line.end })
  }
}

// Returns whether this line makes a table's header of the open paragraph's last line.
fn Parser.start_table(edit self, line: Line, depth: Int) -> Bool {
  proved require @is_sound(line.start())
  claim if result { @is_sound(line.end) } else { identical(self, old self) }

  if line.is_indented() { return false }
  paragraph = @paragraph_at(depth) else return false
  columns = tables.column_count(line.rest) else return false
  header_start = paragraph.last_line
  if tables.cells(@document.text[header_start..paragraph.end]).size != columns { return false }
  @open = :paragraph(Paragraph { ..paragraph, end: header_start })
  @close(depth)
  @add_row(header_start, paragraph.end, columns)
  @open = :table(columns)
  true
}

// Cells beyond the header's aren't shown, so they hold no links.
fn Parser.add_row(edit self, start: Int, end: Int, columns: Int) {
  proved require @is_past_code(start)
  claim every at: Int {
    if (old self).is_sound(at) and end <= at { @is_sound(at) }
  }

  cells = tables.cells(@document.text[start..end])
  for (from, to) in cells.first_items(columns) {
    @add(:prose, start + from, start + to, is_cell: true)
  }
}

// Ends the open block, and all but the outermost `depth` containers.
fn Parser.close(edit self, depth: Int) {
  claim @open is :nothing
  claim every at: Int {
    if (old self).is_sound(at) { @is_sound(at) }
  }

  match @open {
    :paragraph(paragraph) => {
      start = @read_definitions(paragraph)
      if start < paragraph.end { @add(:prose, start, paragraph.end) }
    }
    :html(block, _) => @document.blocks.push(block)
    :nothing | :fenced(_) | :table(_) => {}
  }

  @open = :nothing
  @containers.truncate(depth)
  @quote_depths.truncate(@quote_depths.partition_point(quote => quote < depth))
}

// Records the definitions that a paragraph begins with, and returns where the rest of it starts.
fn Parser.read_definitions(edit self, paragraph: Paragraph) -> Int {
  claim result >= paragraph.start
  claim every key, definition in @document.definitions {
    (old @document.definitions).get(key) == definition
      or paragraph.start <= definition.start < paragraph.end
  }

  var at = paragraph.start
  while syntax.read_definition(@document.text[..paragraph.end], at) is some((definition, end)) {
    key = syntax.label_key(definition.label)
    if not @document.definitions.has(key) { @document.definitions[key] = definition }
    at = end
  }

  at
}

fn Parser.add(edit self, kind: Kind, start: Int, end: Int, is_cell: Bool = false) {
  size = @document.text[start..end].trim_end_chars(spaces).size
  @document.blocks.push(Block { kind, start, end: start + size, is_cell })
}
