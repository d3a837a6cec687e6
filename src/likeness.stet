// Judges how likely it is that one name was meant for another. A cost of 0 is the likeliest.
part likeness_proof

import unicode
import ./spelling { is_letter_or_mark }

pub const same = 0
pub const respelled = 1  // Only the case or the punctuation differs.
pub const one_typo = 2
const extended = 3  // It has all of the wanted words, and each other word adds 1.
const max_counted_words = 3
const several_typos = extended + max_counted_words  // Each typo adds 1.
const max_typos = 3
const reworded = several_typos + max_typos + 1  // Most words are shared, and each other adds 1.
pub const unlike = Int.max_value()              // for a guess whose name isn't alike at all

const letters_per_typo = 3
const min_stem = 4
const pairs_per_typo = 3  // A swap breaks its own pair of letters, and one on each side.

// A file's name, an anchor or a label, prepared for comparing.
pub type Name {
  pub readonly text: Text,
  words: List<List<Char>>,
  letters: List<Char>,
  pair_bits: u64,  // a bit for each two letters in a row
  stem_bits: u64,  // a bit for the start of each word
}
  claim @words.is_sorted()
  claim @letters.is_empty() == @words.is_empty()
  claim @pair_bits == pair_bits_of(@letters)
  claim every word in @words { (stem_bit(word) & ~@stem_bits) == 0 }

pub fn Name.new(text: Str) -> Name {
  claim result.text == text

  words = words_of(text)
  letters = words.flatten()
  sorted = in_order(words)
  Name {
    text,
    stem_bits: hash_stems(sorted),
    pair_bits: hash_pairs(letters),
    words: sorted,
    letters,
  }
}

fn words_of(text: Str) -> List<List<Char>> {
  claim every word in result { not word.is_empty() }

  folded = unicode.nfc(unicode.fold_full(text))
  unicode
    .split_where(folded, char => not is_letter_or_mark(char) and not unicode.is_digit(char))
    .filter_map(part => {
      word = part.char_list()
      if word.is_empty() { none } else { word }
    })
}

fn in_order(words: [List<Char>]) -> List<List<Char>> {
  claim result.is_sorted()
  claim is_permutation(result, words)

  words.sorted()
}

fn hash_pairs(letters: [Char]) -> u64 {
  claim result == pair_bits_of(letters)

  var bits: u64 = 0
  for at in reverse 1..letters.size {
    invariant bits == pair_bits_of(letters[max(at - 1, 0)..])

    bits = pair_bit(letters[at - 1], letters[at]) | bits
  }

  bits
}

fn hash_stems(words: [List<Char>]) -> u64 {
  claim every word in words { (stem_bit(word) & ~result) == 0 }

  var bits: u64 = 0
  for word in words { bits |= stem_bit(word) }

  bits
}

fn pair_bit(first: Char, second: Char) -> u64 { bit_for([first, second]) }
fn stem_bit(word: [Char]) -> u64 { bit_for(word.first_items(min_stem)) }

// Hashes some letters to one of 64 bits.
fn bit_for(letters: [Char]) -> u64 {
  claim result != 0 and (result & (result -% 1)) == 0

  var hash: u64 = 0
  for letter in letters { hash = (hash +% u64(Int(letter))) *% 0x9e37_79b9_7f4a_7c15 }
  1 << (hash >> 58)
}

// Returns none if the two are too different for a suggestion.
pub fn cost(wanted: Name, found: Name) -> Int? {
  // The quick test never changes the answer.
  claim result == cost_given(wanted, found, typos_between(wanted.letters, found.letters))

  // Each broken link is compared with every file, so most have to be ruled out quickly.
  has_other_pairs = max(
    (wanted.pair_bits & ~found.pair_bits).count_ones(),
    (found.pair_bits & ~wanted.pair_bits).count_ones(),
  ) > max_typos * pairs_per_typo
  proof near_letters_share_bits(wanted.letters, found.letters)
  proof near_letters_share_bits(found.letters, wanted.letters)
  if not has_other_pairs {
    return cost_given(wanted, found, typos_between(wanted.letters, found.letters))
  }

  // Three typos can't change that many pairs, so only their words can make the two alike.
  prove typos_between(wanted.letters, found.letters) is none
  if (wanted.stem_bits & found.stem_bits) == 0 {
    none
  } else {
    cost_given(wanted, found, typos: none)
  }
}

fn typos_between(a: [Char], b: [Char]) -> Int? {
  claim result is none or are_near(a, b, max_typos)

  count_typos(a, b, limit: min(max_typos, max(a.size, b.size) / letters_per_typo))
}

// `typos` is none if there are too many.
fn cost_given(wanted: Name, found: Name, typos: Int?) -> Int? {
  // A name with all of the wanted words is alike however many it adds, unless they're very short.
  claim if wanted.letters.size > 2 and every word in wanted.words { found.words.has(word) } {
    result is not none
  }

  claim if result is not none {
    typos is not none
      or wanted.letters == found.letters
      or (wanted.stem_bits & found.stem_bits) != 0
  }

  has_same_letters = wanted.letters == found.letters
  if has_same_letters and wanted.text == found.text { return same }
  if wanted.letters.is_empty() or found.letters.is_empty() { return none }
  if has_same_letters { return respelled }

  if typos == 1 { return one_typo }

  // "Install" has more likely become "Install the tools" than "Uninstall".
  kept = measure_words(wanted, word => found.words.any(other => has_form(word, other)))
  inherited = measure_words(found, other => wanted.words.any(word => has_form(word, other)))
  prove every word in wanted.words {
    every other in found.words {
      if has_form(word, other) { (wanted.stem_bits & found.stem_bits) != 0 }
    }
  } by {
    shared_bit(stem_bit(word), wanted.stem_bits, found.stem_bits)
  }

  if kept.words == wanted.words.size and wanted.letters.size >= letters_per_typo {
    return extended + min(found.words.size - inherited.words, max_counted_words)
  }

  if typos is some(count) { return several_typos + count }

  other_words = wanted.words.size - kept.words + found.words.size - inherited.words
  has_most_letters =
    2 * (kept.letters + inherited.letters) > wanted.letters.size + found.letters.size
  has_most_words = kept.words + inherited.words > other_words or inherited.words == found.words.size
  if has_most_letters and has_most_words { reworded + other_words } else { none }
}

// Returns how many insertions, deletions, replacements and swaps of neighbors turn one into the
// other, or none if it takes more than `limit`.
fn count_typos(first: [Char], second: [Char], limit: Int) -> Int? {
  claim if result is some(typos) { 0 <= typos <= limit and are_near(first, second, typos) }

  if (first.size - second.size).abs() > limit { return none }
  matched = first.common_prefix(second).size
  a = first[matched..]
  b = second[matched..]
  proof near_with_prefix(first, second, matched, a.size + b.size)
  if a.is_empty() or b.is_empty() { return a.size + b.size }
  if limit == 0 { return none }

  var fewest: Int? = none
  is_swap = a.get(1) == b[0] and b.get(1) == a[0]
  for (from_a, from_b) in [(1, 1), (1, 0), (0, 1), (2, 2)] {
    if from_a == 2 and not is_swap { continue }
    if count_typos(a[from_a..], b[from_b..], limit - 1) is some(rest) {
      proof near_with_typo(a, b, from_a, from_b, rest)
      proof near_with_prefix(first, second, matched, rest + 1)
      fewest = min(rest + 1, fewest else limit)
    }
  }

  fewest
}

type Shared { words: Int = 0, letters: Int = 0 }

fn measure_words(name: Name, is_shared: fn([Char]) -> Bool) -> Shared {
  claim (result.words == 0 and result.letters == 0) or any word in name.words { is_shared(word) }
  claim if every word in name.words { is_shared(word) } { result.words == name.words.size }

  var shared = Shared {}
  for word in name.words {
    if is_shared(word) {
      shared.words += 1
      shared.letters += word.size
    }
  }

  shared
}

fn is_number(word: [Char]) -> Bool { word.any(unicode.is_digit) }

// Whether `other` is some form of a word of the broken name. A number has only one form.
fn has_form(word: [Char], other: [Char]) -> Bool {
  claim if result { stem_bit(word) == stem_bit(other) }

  word == other or (have_one_stem(word, other) and not is_number(word))
}

// True of "test" and "testing", and of "installing" and "installation".
fn have_one_stem(a: [Char], b: [Char]) -> Bool {
  stem = a.common_prefix(b).size
  ending = min(a.size, b.size) - stem
  (stem >= min_stem and ending == 0) or (stem > min_stem and ending <= 3)
}

// What became of the broken name's words, from best to worst. It isn't part of the cost, because a
// look-alike falls behind only when some other name kept the words.
pub type Wording =
  | kept        // It has every word, as often as the broken name does.
  | changed     // It's judged by its cost alone.
  | look_alike  // It lacks a number, or it adds words and has only a look-alike for one.

// Whether `found` has a word less often than `wanted` does.
spec fn lacks(wanted: Name, found: Name, word: List<Char>) -> Bool {
  found.words.count_of(word) < wanted.words.count_of(word)
}

pub spec fn has_all_words(wanted: Name, found: Name) -> Bool {
  every word in wanted.words { not lacks(wanted, found, word) }
}

// Whether lacking this word would make `found` one of the two kinds of look-alike.
spec fn is_telling(wanted: Name, found: Name, cost: Int, word: List<Char>) -> Bool {
  (is_number(word) and cost > respelled)
    or (adds_words(wanted, found, cost) and any other in found.words { looks_like(word, other) })
}

// `cost` is the one that `found` would be suggested at.
pub fn wording(wanted: Name, found: Name, cost: Int) -> Wording {
  // A name is marked as keeping the words, or as a look-alike, exactly when it is one.
  claim (result == :kept) == has_all_words(wanted, found)
  claim (result == :look_alike) == any word in wanted.words {
    lacks(wanted, found, word) and is_telling(wanted, found, cost, word)
  }

  is_longer = adds_words(wanted, found, cost)
  var is_kept = true, at = 0
  for done, word in wanted.words {
    invariant every earlier in wanted.words[..done] {
      if found.words.count_of(earlier) < wanted.words[..done].count_of(earlier) {
        not is_kept and not is_telling(wanted, found, cost, earlier)
      }
    }

    if pair_word(wanted.words, done, found.words, edit at) { continue }
    if is_number(word) and cost > respelled { return :look_alike }
    if is_longer and found.words.any(other => looks_like(word, other)) { return :look_alike }
    is_kept = false
  }

  if is_kept { :kept } else { :changed }
}

// Finds a partner for `words[next]` in the sorted `others`, from `at` on, and moves `at` past it.
fn pair_word(words: [List<Char>], next: Int, others: [List<Char>], edit at: Int) -> Bool {
  proved require words.is_sorted() and others.is_sorted()
  proved require are_paired(words, next, others, at) and next < words.size
  claim are_paired(words, next + 1, others, at)
  claim result == (words[..next + 1].count_of(words[next]) <= others.count_of(words[next]))

  word = words[next]
  while at < others.size and others[at] < word {
    invariant are_paired(words, next, others, at)

    at += 1
  }

  if at == others.size or others[at] != word {
    prove not others[at..].has(word)
    prove others.count_of(word) == others[..at].count_of(word)
    return false
  }

  at += 1
  true
}

// A name with no more words than the wanted one adds some too, if it was charged for them.
fn adds_words(wanted: Name, found: Name, cost: Int) -> Bool {
  if wanted.letters == found.letters { return false }
  found.words.size > wanted.words.size or extended < cost <= extended + max_counted_words
}

fn looks_like(word: [Char], other: [Char]) -> Bool {
  has_form(word, other) or count_typos(word, other, 1) is not none
}

pub data Guess<T> { value: T, cost: Int, wording: Wording }

spec fn is_ruled_out<T>(guess: Guess<T>, guesses: [Guess<T>]) -> Bool {
  guess.wording == :look_alike and any other in guesses { other.wording == :kept }
}

spec fn is_unbeaten<T>(guess: Guess<T>, guesses: [Guess<T>]) -> Bool {
  not is_ruled_out(guess, guesses)
    and every other in guesses { is_ruled_out(other, guesses) or guess.cost <= other.cost }
}

// The values of the guesses that no other beats.
pub spec fn winners<T>(guesses: [Guess<T>]) -> [T] {
  opaque

  claim every value in result {
    any guess in guesses { guess.value == value and is_unbeaten(guess, guesses) }
  }

  claim every guess in guesses {
    if is_unbeaten(guess, guesses) { result.has(guess.value) }
  }

  guesses.filter(guess => is_unbeaten(guess, guesses)).map(guess => guess.value)
}

pub spec fn have_same_items<T: Exact>(a: [T], b: [T]) -> Bool {
  (every item in a { b.has(item) }) and every item in b { a.has(item) }
}

pub spec fn is_covered<T>(guess: Guess<T>, kept: [Guess<T>]) -> Bool {
  kept.has(guess)
    or any other in kept { other.wording == guess.wording and other.cost < guess.cost }
}

// Whether `kept` has all of the guesses, except some that cost more than another of their wording.
pub spec fn stands_for<T>(kept: [Guess<T>], all: [Guess<T>]) -> Bool {
  (every guess in kept { all.has(guess) }) and every guess in all { is_covered(guess, kept) }
}

// Leaving those out changes no winner.
pub proof fn same_winners<T>(kept: [Guess<T>], all: [Guess<T>]) {
  require stands_for(kept, all)
  claim have_same_items(winners(kept), winners(all))

  // Some guess of each wording is kept, so the same ones are ruled out.
  prove every guess in all { is_ruled_out(guess, kept) == is_ruled_out(guess, all) }
}

pub fn pick<T: Copy + Equal>(guesses: [Guess<T>]) -> List<T> {
  claim have_same_items(result, winners(guesses))

  likeliest(guesses).map(guess => guess.value)
}

// Drops the look-alikes if any guess kept the wanted words, and keeps all of the rest that have the
// lowest cost.
pub fn likeliest<T: Copy + Equal>(guesses: [Guess<T>]) -> List<Guess<T>> {
  // A guess that isn't ruled out is picked exactly when no other such guess is likelier.
  claim every guess in guesses {
    result.has(guess)
      == (not is_ruled_out(guess, guesses)
        and every other in guesses { is_ruled_out(other, guesses) or guess.cost <= other.cost })
  }

  claim every guess in result { guesses.has(guess) }
  claim result.is_empty() == guesses.is_empty()

  // So of two that are equally likely, neither is picked without the other.
  claim every picked in result {
    every guess in guesses {
      if guess.cost == picked.cost and not is_ruled_out(guess, guesses) { result.has(guess) }
    }
  }

  // And a name that kept the words never loses to a look-alike or ties with one, at any cost.
  claim every guess in guesses {
    if guess.wording == :kept {
      every picked in result { picked.wording != :look_alike }
    }
  }

  is_kept = guesses.any(guess => guess.wording == :kept)
  lowest = guesses.filter_map(guess => guess.running_cost(is_kept)).min() else return []
  guesses.filter(guess => guess.running_cost(is_kept) == lowest)
}

fn Guess.running_cost(self, is_any_kept: Bool) -> Int? {
  if is_any_kept and @wording == :look_alike { none } else { @cost }
}
