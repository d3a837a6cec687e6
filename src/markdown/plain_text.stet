// Works out the text that a reader sees in a heading, which is what its anchor is made from.
import unicode
import ./inlines { Span }
import ./line { blanks, run_size }
import ./syntax { as_text, spaces }

// A run of `*` or `_`. `left` is how many of them haven't been used up as emphasis.
type Run { sign: u8, size: Int, left: Int, can_open: Bool, can_close: Bool }

// Some text, and the run that follows it.
type Piece { text: Text, run: Run }

// `spans` are the spans of the block that runs from `start` to the end of `text`.
pub fn of_block(text: [u8], start: Int, spans: [Span]) -> Text {
  var pieces = List<Piece>(), shown = "", at = start, next_span = 0
  while at < text.size {
    if spans.get(next_span) is some(span) and span.start <= at {
      inner = spans[next_span + 1..]
      inner_count = inner.find_where(other => other.start >= span.end) else inner.size
      next_span += 1
      if of_span(text, span, inner[..inner_count]) is some(content) {
        shown.add(content)
        next_span += inner_count
        at = span.end
      }
    } else if text[at] is '*' | '_' {
      run = read_run(text, start, at)
      at += run.size
      pieces.push(Piece { text: replace(edit shown, ""), run })
    } else {
      at = add_char(edit shown, text, at)
    }
  }

  pair_runs(edit pieces)
  pieces.map(piece => piece.text + "{Char(piece.run.sign)}".repeat(piece.run.left)).join("") + shown
}

// Returns none for a span that's shown as it's written.
fn of_span(text: [u8], span: Span, inner: [Span]) -> Text? {
  match span.kind {
    :code => code_text(as_text(text[span.start..span.end]))
    :autolink => as_text(text[span.start + 1..span.end - 1])
    :link(_, text_end) => of_block(text[..text_end], span.start + 1, inner)
    :image(_) | :html => ""
    :undefined_reference(_, _, _) => none
  }
}

fn code_text(span: Str) -> Text {
  lines = span.trim_chars("`").split('\n').list()
  code = ([lines[0]] + lines[1..].map(line => line.trim_start_chars(blanks))).join(" ")
  is_padded = code.starts_with(" ") and code.ends_with(" ") and not code.is_blank()
  if is_padded { code[1..code.size - 1] } else { code }
}

// Adds the character, the escape or the line break at `at`, and returns the offset after it.
fn add_char(edit shown: Text, text: [u8], at: Int) -> Int {
  if syntax.read_escape(text, at) is some((meaning, end)) {
    shown.add(meaning)
    return end
  }

  gap_end = text.skip(at, spaces)
  if gap_end > at {
    gap = as_text(text[at..gap_end])
    shown.add(if gap.has('\n') { "\n" } else { gap })
    return gap_end
  }

  (char, size) = text.decode_char(at) else panic("a page was cut inside a character")
  shown.push_char(char)
  at + size
}

// What's on one side of a run.
type Neighbor = space | punctuation | word

fn Neighbor.of(char: Char?) -> Neighbor {
  found = char else return :space
  if found.is_space() { return :space }
  if unicode.is_punctuation_or_symbol(found) { :punctuation } else { :word }
}

// Whether a run can be the edge of an emphasized phrase that lies on its `inside`.
table is_edge(sign: u8, outside: Neighbor, inside: Neighbor) -> Bool {
  _   | _     | :space       => false
  _   | :word | :punctuation => false
  '_' | :word | :word        => false  // as in snake_case
  _   | _     | _            => true
}

fn read_run(text: [u8], block_start: Int, at: Int) -> Run {
  sign = text[at]
  size = run_size(text, at, sign)
  before = Neighbor.of(last_char(text[block_start..at]))
  after = Neighbor.of(text.decode_char(at + size)?.0)
  Run {
    sign,
    size,
    left: size,
    can_open: is_edge(sign, before, after),
    can_close: is_edge(sign, after, before),
  }
}

fn last_char(text: [u8]) -> Char? {
  text.decode_char(try text.find_last_where(byte => byte is not 0x80..=0xbf))?.0
}

// Uses up the signs that open and close emphasis, by CommonMark's rules.
fn pair_runs(edit pieces: [Piece]) {
  var openers = List<Int>()

  // For each sort of closer, the position below which no opener suits it, so none is tried twice.
  var floors = Map<(u8, Bool, Int), Int>()
  for at in 0..pieces.size {
    run = pieces[at].run
    edit floor = floors.get_or_insert((run.sign, run.can_open, run.size % 3), 0)
    while run.can_close and pieces[at].run.left > 0 {
      lowest = openers.partition_point(opener => opener < floor)
      found = openers[lowest..].find_last_where(opener => run.closes(pieces[opener].run)) else {
        floor = at
        break
      }

      depth = lowest + found
      opener = openers[depth]
      used = min(pieces[opener].run.left, pieces[at].run.left)
      pieces[opener].run.left -= used
      pieces[at].run.left -= used
      openers.truncate(if pieces[opener].run.left > 0 { depth + 1 } else { depth })
    }

    if run.can_open and pieces[at].run.left > 0 { openers.push(at) }
  }
}

fn Run.closes(self, opener: Run) -> Bool {
  // This is CommonMark's "rule of three", which lets `*a**b**c*` nest.
  is_ambiguous = opener.can_close or @can_open
  would_split = (opener.size + @size) % 3 == 0 and @size % 3 != 0
  @sign == opener.sign and not (is_ambiguous and would_split)
}
