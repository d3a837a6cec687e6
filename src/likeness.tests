fn cost_of(wanted: Str, found: Str) -> Int? { cost(Name(wanted), Name(found)) }

test "names are ranked from the same to the reworded" {
  costs = [
    "install-tools",
    "Install_Tools",
    "instal-tools",
    "installing-tools",
    "install-the-tools",
    "uninstall-tools",
    "install",
  ].map(found => cost_of("install-tools", found) else panic("{found} isn't alike"))
  expect costs.is_sorted() and Set.of(costs).size == costs.size
}

test "words may be reordered, and accents composed either way" {
  expect cost_of("setup-guide", "guide-setup") == extended
  expect cost_of("caf\u{e9}", "cafe\u{301}") == respelled
}

test "unrelated names aren't alike" {
  (wanted, found) = each(
    ("setup", "billing"),
    ("a", "b"),
    ("a", "write-a-page"),
    ("🚀", "🎉"),
    ("getting-started", "getting-help"),
    ("how-to-deploy", "how-to-cook"),
    ("vacation-policy", "expense-policy"),
  )
  expect cost_of(wanted, found) is none
}

test "a number may still be mistyped, and a plain word may gain digits" {
  expect cost_of("DEP0111", "DEP0110") == one_typo
  expect cost_of("python", "python3-setup") == extended + 1
  expect cost_of("python3", "python-setup") is none
}

type Letter = a | b | c

table Symbol | text: Str {
  letter     | "a"
  zero       | "0"
  one        | "1"
  arabic_two | "٢"
}

fn spell(symbols: [Symbol]) -> Text { symbols.map(symbol => symbol.text).join("") }

test "a number leads to a longer name only if that name has the very same number" (
  start: List<Symbol>,
  ending: List<Symbol>,
  other_ending: List<Symbol>,
) {
  number = "dep{spell(start.first_items(6))}{spell(ending.first_items(3))}"
  other = "DEP{spell(start.first_items(6))}{spell(other_ending.first_items(3))}"
  if number.char_list().all(unicode.is_letter) { return }

  // The added word is too long to pass for typos.
  is_alike = cost_of(number, each("{other}: Overview", "Overview of {other}")) is not none
  expect is_alike == (number == other.lower_ascii())
}

// The textbook table for edit distance with swaps.
fn model_typos(a: [Char], b: [Char]) -> Int {
  var costs = List.filled_by(a.size + 1, i => List.filled_by(b.size + 1, j => i + j))
  for i in 1..=a.size {
    for j in 1..=b.size {
      replaced = costs[i - 1][j - 1] + if a[i - 1] == b[j - 1] { 0 } else { 1 }
      costs[i][j] = min(replaced, 1 + min(costs[i - 1][j], costs[i][j - 1]))
      if i > 1 and j > 1 and a[i - 1] == b[j - 2] and a[i - 2] == b[j - 1] {
        costs[i][j] = min(costs[i][j], costs[i - 2][j - 2] + 1)
      }
    }
  }

  costs[a.size][b.size]
}

test "typos are counted as in the textbook" (first: List<Letter>, second: List<Letter>) {
  a = first.map(letter => letter.name).join("").char_list()
  b = second.map(letter => letter.name).join("").char_list()
  typos = model_typos(a, b)
  for limit in 0..=max_typos {
    expect count_typos(a, b, limit) == if typos <= limit { some(typos) } else { none }
  }
}

test "a tie keeps both guesses" {
  guesses =
    [(1, 2), (2, 3), (3, 2)].map(((value, cost)) => Guess { value, cost, wording: :changed })
  expect likeliest(guesses).map(guess => guess.value) == [1, 3]
}

test "the quick test rules out nothing that's alike" (typos: List<(u8, u8, Bool)>, is_split: Bool) {
  original = if is_split { "abcde-fghij-klmno-pqrst" } else { "abcdefghijklmnopqrst" }
  var changed = copy original.bytes
  for (position, letter, is_swap) in typos.first_items(6) {
    at = Int(position) % (changed.size - 1)
    if is_swap { changed.swap(at, at + 1) } else { changed[at] = 'a' + letter % 26 }
  }

  (wanted, found) = (Name(original), Name(changed.utf8_lossy()))
  expect cost(wanted, found)
    == cost_given(wanted, found, typos_between(wanted.letters, found.letters))
}

// A syllable with a combining mark, and one that has a letter in the mark's place.
table Syllable | marked: Str | plain: Str {
  ka           | "क"         | "k"
  ki           | "क\u{93f}"  | "ki"
  ku           | "क\u{941}"  | "ku"
  ti           | "त\u{93f}"  | "ti"
  thai         | "ข\u{e48}"  | "xo"
  gap          | "-"         | "-"
}

test "a combining mark counts as a letter would" (first: List<Syllable>, second: List<Syllable>) {
  (a, b) = (first.first_items(5), second.first_items(5))
  expect cost_of(a.map(each => each.marked).join(""), b.map(each => each.marked).join(""))
    == cost_of(a.map(each => each.plain).join(""), b.map(each => each.plain).join(""))
}

test "what's left of an emoji in an anchor is no part of a word" {
  expect cost_of("step-1", each("\u{fe0f}-step-1", "step-1\u{fe0f}\u{20e3}")) == respelled
}
