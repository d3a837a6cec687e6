// Reads and writes the URLs of local links.
import system
import unicode
import ./markdown/syntax
import ./route { Route }

pub data LocalUrl {
  path: UrlPath?,    // none for the page that holds the link
  query: Text = "",  // It's kept as it's written, and has no bearing on where the link leads.
  fragment: Text = "",
}

pub data UrlPath {
  route: Route,
  is_from_top: Bool = false,  // whether it starts with a slash
  is_folder: Bool = false,    // whether it ends with one
}

// Returns none if the URL has a scheme or a host.
pub fn parse(url: Str) -> LocalUrl? {
  if syntax.has_scheme(url) or url.starts_with("//") { return none }
  (before_fragment, fragment) = url.cut('#')
  (path, query) = before_fragment.cut('?')
  LocalUrl {
    path: if path.is_empty() { none } else { parse_path(path) },
    query: query else "",
    fragment: (fragment else "").percent_decode_lenient().utf8_lossy(),
  }
}

fn parse_path(path: Str) -> UrlPath {
  steps = path.split('/').map(step => system.decode_file_name(step.percent_decode_lenient()))
  UrlPath {
    route: Route.of_steps(steps),
    is_from_top: path.starts_with("/"),
    is_folder: path.ends_with("/"),
  }
}

// Returns the place that the URL names, if it's in the page at `holder`.
pub fn LocalUrl.place(self, holder: Route) -> Route {
  path = @path else return holder

  // As in a browser, there's nothing above `/`.
  if path.is_from_top {
    Route { names: path.route.names }
  } else {
    path.route.followed_from(holder.folders())
  }
}

const safe_in_query = ascii_set_where(c => c.is_letter() or c.is_digit() or "-._~=&%+/,".has(c))

// Writes the URL so that it can be pasted as it is, into Markdown or HTML.
pub fn LocalUrl.text(self) -> Text {
  var url = if @path is some(path) { path.text() } else { "" }
  if not @query.is_empty() { url.add("?{@query.percent_encode(keep: safe_in_query)}") }
  if not @fragment.is_empty() { url.add("#{encode(@fragment)}") }
  url
}

fn UrlPath.text(self) -> Text {
  steps =
    Route { ..@route, names: @route.names.map(name => encode(system.raw_name_bytes(name))) }.text()
  if steps.is_empty() {
    return if @is_from_top { "/" } else { "./" }
  }

  (if @is_from_top { "/" } else { "" }) + steps + if @is_folder { "/" } else { "" }
}

// Percent-encodes a name, but leaves the letters of any script readable.
fn encode(name: [u8]) -> Text {
  text = name.utf8() else return name.percent_encode()
  text.char_list()
    .map(char => if unicode.is_letter(char) { "{char}" } else { "{char}".percent_encode() })
    .join("")
}
