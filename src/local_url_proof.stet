// Lemmas for proving that a URL reads back as it was written.
part of local_url

proof fn decodes_in_pieces(first: [u8], second: [u8]) {
  decreases first.size
  claim if first.percent_decoded(false) is some(a) and second.percent_decoded(false) is some(b) {
    (first + second).percent_decoded(false) == some(a + b)
  }

  size = if first.first() == '%' { 3 } else { 1 }
  if size <= first.size {
    prove (first + second)[size..] == first[size..] + second
    decodes_in_pieces(first[size..], second)
  }
}

proof fn lenient_agrees(text: [u8]) {
  decreases text.size
  claim if text.percent_decoded(false) is some(bytes) {
    text.percent_decoded_leniently(false) == bytes
  }

  size = if text.first() == '%' { 3 } else { 1 }
  if size <= text.size { lenient_agrees(text[size..]) }
}
