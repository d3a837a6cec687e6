import ./report
import ./samples { fix_surely, fixes_in, site_of }

// What a fragment may hold, in any form of link.
table Piece    | text: Str {
  setting      | "page=12"
  comma        | ","
  slash        | "/"
  hash         | "#"
  query        | "?"
  top          | "top"
  letter       | "é"
  parentheses  | "(0)"
  ampersand    | "&"
  percent      | "%"
  needless     | "%61"
  small_letter | "%3d"
  not_utf8     | "%FF"
  reference    | "&amp;"
  quotes       | "&quot;&#39;"
  backslash    | `\_`
  escaped_end  | `\)`
  escaped_pipe | `\|`
}

// Each `@` is the URL. Its fragment ends in `more`, which other forms couldn't hold.
table Holder | text: Str                      | more: Str {
  inline     | "[a](@ 'b')"                   | ""
  echoed     | "[@](@)"                       | ""
  bracketed  | "![a](<@>)"                    | " a) "
  cell       | "|[a](@)|\n|-|"                | ""
  defined    | "[a]\r\n\r\n[a]: @"            | ""
  tag        | "See <video src=\"@\">"        | " '( a"
  bare_tag   | "> <div>\n> <img src=@ alt=a>" | "("
}

test "a fragment on a file that isn't a page is suggested and fixed just as I wrote it" (
  holder: Holder,
  pieces: List<Piece>,
) {
  fragment = "#{pieces.map(piece => piece.text).join("")}{holder.more}"
  source = holder.text.replace("@", each("a.pdf", "&#97;.pdf", `old\_a/A.PDF`) + fragment)
  files: List<(Text, Text)> = [("b.md", source), ("files/a.pdf", "")]
  sample = site_of(files.map(((path, text)) => (path[..], text[..])))
  [fix] = fixes_in(sample) else panic("there isn't one fix")
  expect report.failure_line(".", fix.failure, [fix.replacement])
    .ends_with(" (likely: files/a.pdf{fragment})")
  expect fix_surely(files)[0].1 == holder.text.replace("@", "files/a.pdf{fragment}")
}
