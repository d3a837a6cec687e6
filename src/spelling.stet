// Says which characters words are spelled with, in any script.
import unicode

// Many scripts write vowels and tones as marks. A mark that isn't seen, such as the one that ends
// an emoji, spells nothing.
pub fn is_letter_or_mark(char: Char) -> Bool {
  unicode.is_letter(char)
    or (unicode.category(char) is :nonspacing_mark | :spacing_mark
      and not unicode.is_default_ignorable(char))
}
