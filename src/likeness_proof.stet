// Proves that the quick test in `cost` rules out nothing that's alike. Two names are alike by their
// typos, and then they differ in few pairs of letters, or by their words, and then they share a
// stem.
part of likeness

spec fn pair_bits_of(letters: [Char]) -> u64 {
  if letters.size < 2 { return 0 }
  pair_bit(letters[0], letters[1]) | pair_bits_of(letters[1..])
}

// How many pairs of letters in a row have a bit that isn't in `bits`.
spec fn missing_pairs(before: Char?, letters: [Char], bits: u64) -> Int {
  claim 0 <= result <= letters.size

  next = letters.first() else return 0
  is_missing = before is some(letter) and (pair_bit(letter, next) & ~bits) != 0
  Int(is_missing) + missing_pairs(next, letters[1..], bits)
}

// Whatever bits they're held against, each typo accounts for at most three missing pairs.
spec fn are_near(a: [Char], b: [Char], typos: Int) -> Bool {
  every before: Char? {
    every bits: u64 {
      -3 * typos <= missing_pairs(before, a, bits) - missing_pairs(before, b, bits) <= 3 * typos
    }
  }
}

proof fn near_with_prefix(a: [Char], b: [Char], matched: Int, typos: Int) {
  require 0 <= matched <= min(a.size, b.size), a[..matched] == b[..matched]
  decreases matched
  claim if are_near(a[matched..], b[matched..], typos) { are_near(a, b, typos) }

  if matched > 0 { near_with_prefix(a[1..], b[1..], matched - 1, typos) }
}

proof fn near_with_typo(a: [Char], b: [Char], from_a: Int, from_b: Int, typos: Int) {
  require 0 <= from_a <= min(2, a.size), 0 <= from_b <= min(2, b.size)
  require are_near(a[from_a..], b[from_b..], typos)
  claim are_near(a, b, typos + 1)

  drop_letters(a, from_a)
  drop_letters(b, from_b)
}

proof fn drop_letters(letters: [Char], count: Int) {
  require 0 <= count <= min(2, letters.size)
  claim every before: Char? {
    every bits: u64 {
      0 <= missing_pairs(before, letters, bits) - missing_pairs(none, letters[count..], bits) <= 3
    }
  }
}

proof fn one_more_bit(ones: u64, bit: u64, bits: u64) {
  require (bit & (bit -% 1)) == 0
  claim ((bit | ones) & ~bits).count_ones() <= (ones & ~bits).count_ones() + 1
  claim if (bit & ~bits) == 0 { ((bit | ones) & ~bits) == (ones & ~bits) }
}

proof fn bits_follow_pairs(letters: [Char], bits: u64) {
  decreases letters.size
  claim (pair_bits_of(letters) & ~bits).count_ones() <= missing_pairs(none, letters, bits)
  claim if (pair_bits_of(letters) & ~bits) == 0 { missing_pairs(none, letters, bits) == 0 }

  if letters.size >= 2 {
    bits_follow_pairs(letters[1..], bits)
    one_more_bit(pair_bits_of(letters[1..]), pair_bit(letters[0], letters[1]), bits)
  }
}

proof fn near_letters_share_bits(a: [Char], b: [Char]) {
  claim if are_near(a, b, max_typos) or are_near(b, a, max_typos) {
    (pair_bits_of(a) & ~pair_bits_of(b)).count_ones() <= 3 * max_typos
  }

  bits = pair_bits_of(b)
  bits_follow_pairs(b, bits)
  bits_follow_pairs(a, bits)
}

proof fn shared_bit(bit: u64, a: u64, b: u64) {
  claim if bit != 0 and (bit & ~a) == 0 and (bit & ~b) == 0 { (a & b) != 0 }
}

// Of each word that's still to come, the first `used` of `others` have only the partners of the
// first `done` of `words`.
spec fn are_paired(words: [List<Char>], done: Int, others: [List<Char>], used: Int) -> Bool {
  0 <= done <= words.size and 0 <= used <= others.size and every i in done..words.size {
    others[..used].count_of(words[i])
      == min(words[..done].count_of(words[i]), others.count_of(words[i]))
  }
}
