// Reads and writes the URLs of local links.
part local_url_proof

import system
import ./markdown/syntax
import ./route { Route, goes_up_first, is_name }
import ./spelling { is_letter_or_mark }

pub data LocalUrl {
  path: UrlPath?,       // none for the page that holds the link
  query: Text = "",     // It isn't decoded, and has no bearing on which place is named.
  fragment: Text = "",  // It's decoded, as the path's names are, and so can be an anchor.
}

pub data UrlPath {
  route: Route,
  is_from_top: Bool = false,  // whether it starts with a slash
  is_folder: Bool = false,    // whether it ends with one
}

// Returns none if the URL has a scheme or a host.
pub fn parse(url: Str) -> LocalUrl? {
  // A link is left unchecked only if it starts with `//`, or has a colon before any `/`, `?` or
  // `#`.
  claim result is not none or url.starts_with("//") or any at in 0..url.size {
    url[at] == ':' and every i in 0..at { url[i] is not '/' | '?' | '#' }
  }

  claim if result is some(parsed) { parsed.can_be_written() }

  if syntax.has_scheme(url) or url.starts_with("//") { return none }
  (before_fragment, fragment) = url.cut('#')
  (path, query) = before_fragment.cut('?')
  LocalUrl {
    path: if path.is_empty() { none } else { parse_path(path) },
    query: query else "",
    fragment: (fragment else "").percent_decode_lenient().utf8_lossy(),
  }
}

fn parse_path(path: Str) -> UrlPath {
  claim has_file_names(result.route)
  claim if goes_up_first(steps_of(path)) { result.route.is_spelled_by(steps_of(path)) }

  UrlPath {
    route: Route.of_steps(split_steps(path)),
    is_from_top: path.starts_with("/"),
    is_folder: path.ends_with("/"),
  }
}

spec fn steps_of(path: [u8]) -> [[u8]] { path.parts('/').map(part => decoded_step(part)) }

fn split_steps(path: Str) -> List<Text> {
  claim every step in result { is_file_name(step) }
  claim result == steps_of(path)

  path.split('/').map(decode_step)
}

// Returns the place that the URL names, if it's in the page at `holder`.
pub fn LocalUrl.place(self, holder: Route) -> Route {
  path = @path else return holder

  // As in a browser, there's nothing above `/`.
  if path.is_from_top {
    Route { names: path.route.names }
  } else {
    path.route.followed_from(holder.folders())
  }
}

// Whether the URL asks for a page's source, where GitHub numbers the lines.
pub fn LocalUrl.shows_source(self) -> Bool {
  claim result == has_plain(@query)

  @query.split('&').has("plain=1")
}

spec fn has_plain(query: [u8]) -> Bool { query.parts('&').has("plain=1") }

const safe_in_query = ascii_set_where(c => c.is_letter() or c.is_digit() or "-._~=&%+/,".has(c))

// True of any route that came from a URL, or from listing a folder.
pub spec fn has_file_names(route: Route) -> Bool {
  every name in route.names { is_name(name) and is_file_name(name) }
}

pub spec fn LocalUrl.can_be_written(self) -> Bool {
  if @path is some(path) { has_file_names(path.route) }
}

// A path with no steps is written `/` or `./`, and so it reads back as a folder.
pub spec fn UrlPath.reads_back_as(self, read: UrlPath) -> Bool {
  read.route == @route
    and read.is_from_top == @is_from_top
    and read.is_folder == (@is_folder or @route.ups + @route.names.size == 0)
}

pub spec fn LocalUrl.reads_back_as(self, read: LocalUrl) -> Bool {
  read.fragment == @fragment and @leads_as(read)
}

// The same, apart from the fragment.
pub spec fn LocalUrl.leads_as(self, read: LocalUrl) -> Bool {
  (if has_plain(@query) { has_plain(read.query) }) and match @path {
    some(path) => read.path is some(other) and path.reads_back_as(other)
    none => read.path is none
  }
}

// Writes the URL so that it can be pasted as it is, into Markdown or HTML.
pub fn LocalUrl.text(self) -> Text {
  // It reads back as a local link, with the same path and the same anchor, and still shows a page's
  // source if it did.
  claim if @can_be_written() { parse(result) is some(read) and @reads_back_as(read) }

  if @fragment.is_empty() { @text_with(none) } else { @text_with(encode(@fragment)) }
}

// Writes the path and the query, and then this fragment with no encoding, in place of its own.
pub fn LocalUrl.text_with(self, fragment: Str?) -> Text {
  claim result.cut('#').1 == fragment
  claim if @can_be_written() { parse(result) is some(read) and @leads_as(read) }

  path = @path?.text() else ""
  query = query_text(@query)
  url = if fragment is some(written) { path + query + "#" + written } else { path + query }
  prove url.cut('#').0 == path + query
  prove if not query.is_empty() {
    (path + query).cut('?').1 is some(rest) and rest == query.bytes[1..]
  }

  url
}

fn query_text(query: Str) -> Text {
  claim result.is_empty() or result[0] == '?'
  claim not result.has(':') and not result.has('#')
  claim if has_plain(query) { not result.is_empty() and has_plain(result.bytes[1..]) }

  // In HTML, a last `&` could join the anchor to make a character reference such as `&#1`.
  trimmed = query.trim_end_chars("&")
  proof trimming_keeps_plain(query, trimmed.size)
  proof encoding_keeps_plain(trimmed)
  if trimmed.is_empty() { "" } else { "?{trimmed.percent_encode(keep: safe_in_query)}" }
}

fn UrlPath.text(self) -> Text {
  claim is_only_a_path(result)
  claim if has_file_names(@route) {
    not result.is_empty() and not result.starts_with("//") and @reads_back_as(parse_path(result))
  }

  steps = @route.steps()
  if steps.is_empty() {
    prove leads_along("/", @route) and leads_along("./", @route)
    return if @is_from_top { "/" } else { "./" }
  }

  prove is_file_name("..") and decoded_step("") == ""
  var text = join_steps(steps)
  prove if has_file_names(@route) { leads_along(text, @route) }
  if @is_from_top {
    proof slash_changes_no_route(text, @route)
    text = "/" + text
  }

  if @is_folder {
    proof slash_changes_no_route(text, @route)
    text = text + "/"
  }

  text
}

spec fn is_only_a_path(text: [u8]) -> Bool {
  every byte in text { byte is not ':' | '?' | '#' }
}

fn join_steps(steps: [Text]) -> Text {
  require not steps.is_empty()
  claim is_only_a_path(result)
  claim if every step in steps { is_file_name(step) and step != "" } {
    steps_of(result) == steps and is_bare(result)
  }

  var text = encode_step(steps[0])
  for at in 1..steps.size {
    invariant if every step in steps { is_file_name(step) and step != "" } {
      steps_of(text) == steps[..at] and is_bare(text)
    }

    step = encode_step(steps[at])
    text.push('/')
    text.add(step)
  }

  text
}

spec fn is_bare(path: [u8]) -> Bool {
  path.size > 0 and path[0] != '/' and path[path.size - 1] != '/'
}

// Whether the text has no byte that means something in a URL's syntax, in Markdown's or in HTML's.
spec fn is_inert(text: [u8]) -> Bool {
  every byte in text {
    byte is 'a'..='z' | 'A'..='Z' | '0'..='9' | '-' | '.' | '_' | '~' | '%' | 0x80..=0xff
  }
}

// Percent-encodes a name, but leaves the letters of any script readable.
fn encode(name: [u8]) -> Text {
  claim result.bytes.percent_decoded_leniently(false) == name by { lenient_agrees(result) }
  claim is_inert(result)

  text = name.utf8() else return name.percent_encode()
  var encoded = ""
  for char in text.chars {
    invariant encoded.bytes.percent_decoded(false) is some(done) and done + _rest == name

    piece = encode_char(char)
    proof decodes_in_pieces(encoded, piece)
    encoded.add(piece)
  }

  encoded
}

fn encode_char(char: Char) -> Text {
  claim result.bytes.percent_decoded(false) is some(bytes) and bytes == "{char}"
  claim is_inert(result)

  if char > '\u{7f}' and is_letter_or_mark(char) { "{char}" } else { "{char}".percent_encode() }
}

// Whether this is how the system spells some file's name, which needn't be UTF-8 on the disk.
spec fn is_file_name(name: [u8]) -> Bool {
  system.escaped_name(system.unescaped_name(name)) == name
}

spec fn decoded_step(step: [u8]) -> [u8] {
  system.escaped_name(step.percent_decoded_leniently(false))
}

fn encode_step(step: Str) -> Text {
  claim if is_file_name(step) { decoded_step(result) == step }
  claim is_inert(result)

  encode(system.raw_name_bytes(step))
}

fn decode_step(step: Str) -> Text {
  claim result == decoded_step(step) and is_file_name(result)

  system.decode_file_name(step.percent_decode_lenient())
}
