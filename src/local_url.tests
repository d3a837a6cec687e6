import ./page

// Returns where a URL leads from the page a/b.md.
fn place(url: Str) -> Text? { parse(url)?.place(Route { names: ["a", "b.md"] }).text() }

test "a URL with a scheme or a host isn't local" {
  expect parse(each("https://a/b.md", "mailto:a@b", "x-app+1:open", "//host/a.md")) is none
  expect place("./c:d.md") == "a/c:d.md"
}

test "a path starts at the page's folder, or with a slash at the top" {
  expect place("c.md?x=/y#z/w") == "a/c.md"
  expect place("../../c.md") == "../c.md"
  expect place(each("/c.md", "/../c.md")) == "c.md"
  expect place(each("", "#c", "?d")) == "a/b.md"
}

test "percent signs are decoded where they make sense" {
  expect place("my%20caf%C3%A9+100%.md") == "a/my café+100%.md"
  expect parse("#caf%c3%a9?")?.fragment == "café?"
  expect parse("c%2Fd")?.path?.route.names == ["c/d"]
}

test "a URL is written with letters as they are, and syntax encoded" {
  expect parse("../café (1).md?raw=true#a:b")?.text() == "../café%20%281%29.md?raw=true#a%3Ab"
  url = each("/", "./", "../", "/a/b/", "#a", "%FF.md")
  expect parse(url)?.text() == url
}

test "any name and anchor can be pasted into a link, and read back" (
  name: List<u8>,
  fragment: Text,
) {
  file_name = system.decode_file_name(concat([name, ".md"]))
  url = LocalUrl { path: UrlPath { route: Route { names: [file_name] } }, fragment }
  source = each("[a]({url.text()})", "[a]\n\n[a]: {url.text()}", "<a href=\"{url.text()}\">")
  expect page.parse(source).links is [link] and link.target is :url(pasted) and parse(pasted) == url
}

test "no character is written in a way that printing would change" {
  for code in 0..=0x10ffff {
    char = Char.of(u32(code)) else continue
    if char.is_unsafe_to_print() { expect encode_char(char).starts_with("%") }
  }
}
