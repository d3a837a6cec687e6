// Reads and writes the URLs of local links.
part local_url_proof

import system
import unicode
import ./markdown/syntax
import ./route { Route }

pub data LocalUrl {
  path: UrlPath?,    // none for the page that holds the link
  query: Text = "",  // It's kept as it's written, and has no bearing on where the link leads.
  fragment: Text = "",
}

pub data UrlPath {
  route: Route,
  is_from_top: Bool = false,  // whether it starts with a slash
  is_folder: Bool = false,    // whether it ends with one
}

// Returns none if the URL has a scheme or a host.
pub fn parse(url: Str) -> LocalUrl? {
  if syntax.has_scheme(url) or url.starts_with("//") { return none }
  (before_fragment, fragment) = url.cut('#')
  (path, query) = before_fragment.cut('?')
  LocalUrl {
    path: if path.is_empty() { none } else { parse_path(path) },
    query: query else "",
    fragment: (fragment else "").percent_decode_lenient().utf8_lossy(),
  }
}

fn parse_path(path: Str) -> UrlPath {
  steps = path.split('/').map(decode_step)
  UrlPath {
    route: Route.of_steps(steps),
    is_from_top: path.starts_with("/"),
    is_folder: path.ends_with("/"),
  }
}

// Returns the place that the URL names, if it's in the page at `holder`.
pub fn LocalUrl.place(self, holder: Route) -> Route {
  path = @path else return holder

  // As in a browser, there's nothing above `/`.
  if path.is_from_top {
    Route { names: path.route.names }
  } else {
    path.route.followed_from(holder.folders())
  }
}

const safe_in_query = ascii_set_where(c => c.is_letter() or c.is_digit() or "-._~=&%+/,".has(c))

// Writes the URL so that it can be pasted as it is, into Markdown or HTML.
pub fn LocalUrl.text(self) -> Text {
  var url = if @path is some(path) { path.text() } else { "" }
  if not @query.is_empty() { url.add("?{@query.percent_encode(keep: safe_in_query)}") }
  if not @fragment.is_empty() { url.add("#{encode(@fragment)}") }
  url
}

fn UrlPath.text(self) -> Text {
  steps = Route { ..@route, names: @route.names.map(name => encode_step(name)) }.text()
  if steps.is_empty() {
    return if @is_from_top { "/" } else { "./" }
  }

  (if @is_from_top { "/" } else { "" }) + steps + if @is_folder { "/" } else { "" }
}

// Whether the text has no byte that means something in a URL's syntax, in Markdown's or in HTML's.
spec fn is_inert(text: [u8]) -> Bool {
  every byte in text {
    byte is 'a'..='z' | 'A'..='Z' | '0'..='9' | '-' | '.' | '_' | '~' | '%' | 0x80..=0xff
  }
}

// Percent-encodes a name, but leaves the letters of any script readable.
fn encode(name: [u8]) -> Text {
  claim result.bytes.percent_decoded_leniently(false) == name by { lenient_agrees(result) }
  claim is_inert(result)

  text = name.utf8() else return name.percent_encode()
  var encoded = ""
  for char in text.chars {
    invariant encoded.bytes.percent_decoded(false) is some(done) and done + _rest == name
    invariant is_inert(encoded)

    piece = encode_char(char)
    proof decodes_in_pieces(encoded, piece)
    encoded.add(piece)
  }

  encoded
}

fn encode_char(char: Char) -> Text {
  claim result.bytes.percent_decoded(false) is some(bytes) and bytes == "{char}"
  claim is_inert(result)

  if char > '\u{7f}' and unicode.is_letter(char) { "{char}" } else { "{char}".percent_encode() }
}

// Whether this is how the system spells some file's name, which needn't be UTF-8 on the disk.
spec fn is_file_name(name: [u8]) -> Bool {
  system.escaped_name(system.unescaped_name(name)) == name
}

spec fn decoded_step(step: [u8]) -> [u8] {
  system.escaped_name(step.percent_decoded_leniently(false))
}

fn encode_step(step: Str) -> Text {
  claim if is_file_name(step) { decoded_step(result) == step }
  claim is_inert(result)

  encode(system.raw_name_bytes(step))
}

fn decode_step(step: Str) -> Text {
  claim result == decoded_step(step) and is_file_name(result)

  system.decode_file_name(step.percent_decode_lenient())
}
