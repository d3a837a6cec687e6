// Finds the links in one block. The block is read once from left to right, and a code span or a tag
// is stepped over whole, so the brackets in it are never seen.
part inlines_proof

import ./line { run_size }
import ./raw_html { Aside }
import ./syntax { Definition, Extent }
import ./tables

// The bytes from `start` to `end` of the page.
pub data Span {
  start: Int,
  end: Int,
  kind: Kind,
  follows_unfinished: Bool,  // a tag, an autolink or a destination, which an edit could finish
}

pub type Kind =
  | code
  | autolink
  | html
  | link(Target, text_end: Int)
  | image(Target)
  // `[text][label]` or `[label][]`, with no definition
  | undefined_reference(label: Text, spot: Spot, extent: Extent)

pub type Target = url(Text, Extent) | defined(Definition)

// What surrounds a reference's label, which decides what can be written in its place.
pub data Spot {
  in_table: Bool,
  is_collapsed: Bool,      // as in `[label][]`, where the label is the link's text too
  follows_backtick: Bool,  // one that opened no code span, and that a label could close
}

// Whether a reference is still a link once this label is written in it.
pub fn Spot.fits(self, label: Str) -> Bool {
  if syntax.read_label("[{label}]", 0) is none { return false }  // It ends in a backslash.
  if @follows_backtick and label.has('`') { return false }
  not @is_collapsed or closes_all_it_opens(label)
}

fn closes_all_it_opens(text: [u8]) -> Bool {
  spans = scan(text, 0, Map())
  for at, byte in text {
    if byte is '`' | '<' and not spans.any(span => span.start <= at < span.end) { return false }
  }

  true
}

// A `[` or a `![`. One that's attached, as a subscript or in a bare address, starts no undefined
// reference.
type Opener { bracket: Int, is_image: Bool, is_attached: Bool }

fn Opener.start(self) -> Int {
  if @is_image { @bracket - 1 } else { @bracket }
}

type Scanner {
  text: [u8],
  start: ProofOnly<Int>,
  definitions: read Map<Text, Definition>,
  is_cell: Bool,
  spans: List<Span> = [],
  openers: List<Opener> = [],         // those that haven't been closed yet
  last_link: Int = 0,                 // Links can't nest, so a `[` before this offset opens none.
  plain_pair: (Opener, Int)? = none,  // the latest pair that made no link, and where it ended
  first_backtick: Int? = none,        // the first that opened no code span
  has_unfinished: Bool = false,       // whether a tag, an autolink or a destination came to nothing
  address: Int? = none,               // the colon of the latest bare address
  word_end: Int = 0,                  // where that ends, kept so that no word is searched twice

  // What's known to have no closer in the rest of the block. Without these, a block full of such
  // openers would be searched to its end for each one.
  unclosed_runs: Set<Int> = Set(),
  unclosed_asides: List<Aside> = [],
}

// Exactly `size` backticks start at `at`.
spec fn is_run(text: [u8], at: Int, size: Int) -> Bool {
  0 <= at < at + size <= text.size
    and (every i in at..at + size { text[i] == '`' })
    and (at + size == text.size or text[at + size] != '`')
}

spec fn is_closer(text: [u8], at: Int, size: Int) -> Bool {
  is_run(text, at, size) and at > 0 and text[at - 1] != '`'
}

spec fn has_no_closer(text: [u8], from: Int, to: Int, size: Int) -> Bool {
  every at in from..to { not is_closer(text, at, size) }
}

// CommonMark's code span: a run of backticks, as far as the next run of the same size.
spec fn is_code_span(text: [u8], start: Int, end: Int, size: Int) -> Bool {
  is_run(text, start, size)
    and start + size <= end - size
    and is_closer(text, end - size, size)
    and has_no_closer(text, start + size, end - size, size)
}

spec fn has_only_true_code(text: [u8], spans: [Span]) -> Bool {
  every span in spans {
    if span.kind is :code {
      any size: Int { is_code_span(text, span.start, span.end, size) }
    }
  }
}

pub spec fn is_outside_code(spans: [Span], at: Int) -> Bool {
  every span in spans { not (span.kind is :code and span.start <= at < span.end) }
}

// A link is read from the start of its span, or from anywhere in a span of HTML.
spec fn keeps_out_of_code(spans: [Span]) -> Bool {
  every code in spans {
    every span in spans {
      if code.kind is :code and span.kind is not :code {
        span.start >= code.end
          or (span.start < code.start and if span.kind is :html { span.end <= code.start })
      }
    }
  }
}

// A backtick opens nothing in earlier code, a tag, an autolink, an image or a link's destination.
spec fn swallows(span: Span, at: Int) -> Bool {
  span.start < at < span.end and match span.kind {
    :code | :autolink | :html | :image(_) => true
    :link(_, text_end) => text_end < at
    :undefined_reference(_, _, _) => false
  }
}

spec fn accounts_for(span: Span, start: Int, end: Int) -> Bool {
  (span.kind is :code and span.start == start and span.end == end) or swallows(span, start)
}

// This leaves out a run that directly follows a backslash or an escaped backtick.
spec fn misses_no_code(text: [u8], from: Int, to: Int, spans: [Span]) -> Bool {
  every start in from..to {
    every end: Int {
      every size: Int {
        if is_code_span(text, start, end, size)
            and (start == from or text.get(start - 1) is not some('\\' | '`')) {
          any span in spans { accounts_for(span, start, end) }
        }
      }
    }
  }
}

// Returns the spans from `start` to the end of `text`, in order of their starts.
pub fn scan(
  text: [u8],
  start: Size,
  definitions: Map<Text, Definition>,
  is_cell: Bool = false,
) -> List<Span> {
  // Each code span is found, nothing else is taken for one, and no link starts inside one.
  claim misses_no_code(text, start, text.size, result)
  claim has_only_true_code(text, result)
  claim keeps_out_of_code(result)

  var scanner = Scanner { text, start: proof_only(start), definitions, is_cell }, at: Int = start
  while at < text.size {
    invariant scanner.text == text and scanner.start == start and scanner.is_sound(at)

    at = match text[at] {
      '\\' if syntax.is_escape(text, at) => at + 2
      '`' => scanner.read_code(at)
      '<' => scanner.read_angle_brackets(at) else at + 1
      '!' if text.get(at + 1) == '[' => scanner.open(at + 1, is_image: true)
      '[' => scanner.open(at, is_image: false)
      ']' => scanner.close(at)
      ':' if is_web_address(text, at) => scanner.enter_address(at)
      else => at + 1
    }
  }

  scanner.spans.sort_by_int(span => span.start)
  take scanner.spans
}

// Records a span, and returns its end.
fn Scanner.add(edit self, start: Int, end: Int, take kind: Kind) -> Int {
  // An address in a link's text wasn't bare after all, so it hides nothing after the link.
  if @address is some(colon) and start < colon { @address = none }
  @spans.push(Span { start, end, kind, follows_unfinished: @has_unfinished })
  end
}

// A code span ends at the next run of exactly as many backticks. If there's none, they're just
// text.
fn Scanner.read_code(edit self, start: Int) -> Int {
  proved require @is_sound(start) and @text.get(start) == '`'
  claim @is_sound(result)

  size = run_size(@text, start, '`')
  prove is_run(@text, start, size)
  var at = start + size
  while not @unclosed_runs.has(size) and @text[at..].find('`') is some(gap) {
    invariant start + size <= at <= @text.size and @text.get(at) != '`'
    invariant has_no_closer(@text, start + size, at, size)

    closer_size = run_size(@text, at + gap, '`')
    prove is_closer(@text, at + gap, closer_size)
    at += gap + closer_size
    if closer_size == size {
      prove is_code_span(@text, start, at, size)
      return @add(start, at, :code)
    }
  }

  @unclosed_runs.add(size)
  @first_backtick = @first_backtick else start
  start + size
}

fn Scanner.read_angle_brackets(edit self, start: Int) -> Int? {
  proved require @is_sound(start) and @text.get(start) == '<'
  claim @is_sound(result else start + 1)

  rest = @text[start..]
  if autolink_size(rest) is some(size) { return @add(start, start + size, :autolink) }
  size = raw_html.tag_size(rest) else @aside_size(rest)
  if size is some(found) { return @add(start, start + found, :html) }
  if rest.get(1) is some(next) and (next.is_letter() or next is '!' | '?') {
    @has_unfinished = true
  }

  none
}

const after_address = ascii_set_where(c => c <= ' ' or c is '<' | '>')

// Reads `<https://example.com>` or `<ann@example.com>`. Neither can be a local link.
fn autolink_size(text: [u8]) -> Int? {
  end = 1 + try text[1..].find_in(after_address)
  address = text[1..end]
  if text[end] == '>' and (syntax.has_scheme(address) or is_email(address)) {
    end + 1
  } else {
    none
  }
}

const never_in_mailbox = ascii_set(`"(),:;[\]`)

fn is_email(address: [u8]) -> Bool {
  (mailbox, some(host)) = address.cut('@') else return false
  not mailbox.is_empty()
    and mailbox.find_in(never_in_mailbox) is none
    and not host.is_empty()
    and host.all(c => c.is_letter() or c.is_digit() or c is '-' | '.')
}

// Whether this is the colon of `http://` or `https://`.
fn is_web_address(text: [u8], colon: Int) -> Bool {
  if not text[colon..].starts_with("://") { return false }
  start = 1 + (text[..colon].find_last_where(byte => not byte.is_letter()) else -1)
  scheme = text[start..colon]
  scheme.equals_no_case_ascii("http") or scheme.equals_no_case_ascii("https")
}

// A bare address runs to the next white space or `<`. It isn't stepped over, since code and links
// in it still count.
fn Scanner.enter_address(edit self, colon: Int) -> Int {
  if not @is_in_address(colon) { @address = colon }
  @word_end = max(@word_end, colon)
  while @text.decode_char(@word_end) is some((char, size)) and not char.is_space() and char != '<' {
    @word_end += size
  }

  colon + 1
}

fn Scanner.is_in_address(self, at: Int) -> Bool { @address is not none and at < @word_end }

fn Scanner.aside_size(edit self, text: [u8]) -> Int? {
  aside = try raw_html.aside_at(text)
  if @unclosed_asides.has(aside) { return none }
  if text[2..].find_bytes(aside.terminator) is some(gap) { return 2 + gap + aside.terminator.size }
  @unclosed_asides.push(aside)
  none
}

fn Scanner.open(edit self, bracket: Int, is_image: Bool) -> Int {
  proved require @text.get(bracket) == '['
    and if is_image {
      @is_sound(bracket - 1) and @text.get(bracket - 1) == '!'
    } else {
      @is_sound(bracket)
    }

  claim @is_sound(result)

  is_attached = @is_subscript(bracket) or @is_in_address(bracket)
  @openers.push(Opener { bracket, is_image, is_attached })
  bracket + 1
}

fn Scanner.close(edit self, at: Int) -> Int {
  proved require @is_sound(at) and @text.get(at) == ']'
  claim @is_sound(result)

  opener = @openers.pop() else return at + 1
  if not opener.is_image and opener.bracket < @last_link { return at + 1 }
  found = @read_target(opener, at)
  if @text.get(at + 1) == '(' and found is not some((:url(_, _), _)) { @has_unfinished = true }
  (target, end) = found else return @close_plain_pair(opener, at)

  if not opener.is_image {
    @last_link = opener.bracket
    return @add(opener.start(), end, :link(target, at))
  }

  // An image's description is shown as plain text, so nothing in it is a link.
  spec before = @spans
  while @spans.last() is some(span) and span.start > opener.bracket {
    invariant @spans.is_prefix_of(before)
    invariant every i in @spans.size..before.size { before[i].start > opener.bracket }

    _ = @spans.pop()
  }

  @add(opener.start(), end, :image(target))
}

// Reads the rest of `[text](url)`, `[text][label]`, `[label][]` or `[label]`, from its first `]`.
fn Scanner.read_target(self, opener: Opener, at: Int) -> (Target, Int)? {
  claim if result is some((_, end)) { end > at }

  if syntax.read_inline_target(@text, at + 1) is some((url, extent, end)) {
    return (:url(url, extent), end)
  }

  (second, end) = syntax.read_label(@text, at + 1) else ("", at + 1)
  label = if second.is_empty() { try @label_between(opener.bracket, at + 1) } else { second }
  key = syntax.label_key(if @is_cell { tables.unescape(label) } else { label })
  (:defined(try @definitions.get(key)), end)
}

fn Scanner.label_between(self, start: Int, end: Int) -> Text? {
  (label, label_end) = try syntax.read_label(@text[..end], start)
  if label_end == end and not label.is_empty() { label } else { none }
}

// Handles brackets that make no link. One such pair is ordinary prose, but two in a row are a
// reference that has lost its definition.
fn Scanner.close_plain_pair(edit self, opener: Opener, at: Int) -> Int {
  proved require @is_sound(at) and @text.get(at) == ']' and may_start_link(opener, at, @spans)
  claim @is_sound(result)

  end = at + 1
  if @text[opener.bracket + 1] == '^' { return end }  // It's a footnote's mark.

  if @plain_pair is some((first, first_end)) and first_end == opener.bracket {
    is_collapsed = at == opener.bracket + 1
    (from, to) = if is_collapsed { (first.bracket, opener.bracket) } else { (opener.bracket, end) }
    label = @label_between(from, to) else return end
    follows_backtick = @first_backtick is some(backtick) and backtick < from
    spot = Spot { in_table: @is_cell, is_collapsed, follows_backtick }
    extent = Extent { start: from + 1, end: to - 1 }.trimmed(@text)
    return @add(first.start(), end, :undefined_reference(label, spot, extent))
  } else if not opener.is_attached {
    @plain_pair = (opener, end)
  }

  end
}

// Whether the bracket is attached to what's before it, as both are in `matrix[i][j]`. A link has
// no subscript, so a bracket that directly follows one may open another.
fn Scanner.is_subscript(self, bracket: Int) -> Bool {
  if @spans.last()?.end == bracket { return false }
  before = @text.get(bracket - 1) else return false
  before.is_letter() or before.is_digit() or before is ']' | ')'
}
