// Stray syntax to draw around links, for the tests of pasting and of fixing.

// What may open or close something in Markdown or in HTML.
pub table Mark | text: Str {
  nothing      | ""
  space        | " "
  tick         | "`"
  ticks        | "``"
  backslash    | "\\"
  pipe         | "|"
  ampersand    | "&"
  less         | "<"
  more         | ">"
  quote        | "\""
  left         | "("
  right        | ")"
  tag          | "<b c='"
  tag_end      | "'>"
  comment      | "<!--"
  comment_end  | "-->"
  declaration  | "<!b"
  address      | "<ab:"
  destination  | "[b](c"
  title        | "[b](c \""
  title_end    | "\")"
}

// Each `@` is what's broken, and is pasted over.
pub table Form | link: Str        | is_label: Bool {
  full         | "[a]@"           | true
  collapsed    | "@[]"            | true
  inline       | "[a](@)"         | false
  html         | "<a href=\"@\">" | false
}

pub fn spell(marks: [Mark]) -> Text { marks.first_items(3).map(mark => mark.text).join("") }
