import ../page
import ../page_views { spellings }

// A browser takes the contents of all but the last few for text.
type Element =
  | script
  | style
  | title
  | textarea
  | iframe
  | xmp
  | noembed
  | noframes
  | plaintext
  | noscript
  | template
  | pre

fn Element.holds_text(self) -> Bool { self is not :noscript | :template | :pre }

// Each `@` is an element's name, and each `$` is the next URL or anchor that has to be found.
table Markup  | text: Str {
  link        | "<a href=$>a</a>"
  id          | "<tr id=$>"
  heading     | "<h2>$</h2>"
  mention     | "the <@> tag"
  quoted      | "the \"<@>\" tag"
  self_closed | "<@ src=$ />"
  longer_end  | "<@></@s>"
  pair        | "<@ src=$><a href=bait id=bait></@ >"
  commented   | "<!-- <@><a href=bait id=bait> -->"
  end_in_note | "<!-- </@><a href=bait id=bait> -->"
}

test "in a block of HTML, only a comment or a closed pair hides a link or an anchor" (
  parts: List<(Markup, Element, Bool)>,
) {
  var source = "<div>\n", urls = List<Text>(), names = Set<Text>()
  for at, (markup, element, is_upper) in parts {
    // Nothing closes <plaintext>.
    if markup == :pair and (element == :plaintext or not element.holds_text()) { continue }
    name = if is_upper { element.name.upper_ascii() } else { "{element.name}" }
    source.add("{markup.text.replace("@", name).replace("$", "n{at}")}\n")
    if markup is :link | :self_closed | :pair { urls.push("n{at}") }
    if markup is :id | :heading { names.add("n{at}") }
  }

  expect spellings(source) == urls and page.parse(source).anchors == names
}

test "a pair may hold its own name, or the start of a comment" {
  pair = each(
    "<script>write('<script src=bait><\\/script>')</script>",
    "<script>write('<p><script src=bait><\\/script>')</script>",
    "<script>write('<script src=bait></scr' + 'ipt>')</script>",
    "<script><!-- <script src=bait></script> --></script>",
    "<script>write('<!-- <a href=bait>')</script>",
    "<textarea><textarea><a href=bait></textarea></textarea>",
  )
  expect spellings("<div>{each("", "<script>")}<a href=1>{pair}<a href=2><!-- a -->") == ["1", "2"]
}

test "a closing tag counts only for its own tag and block, and a picture's title hides nothing" {
  expect spellings("<div><title><a href=1>\n\n<div></title>") == ["1"]
  expect spellings("<div><title><a href=1>\"<title>a</title>\"") == ["1"]
  expect spellings("<script src=1>\n\n<a href=2>") == ["1", "2"]
  expect spellings("<div><svg><title/><script><a href=1></script></svg>") == ["1"]
}
