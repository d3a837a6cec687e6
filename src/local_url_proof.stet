// Lemmas for proving that a URL reads back as it was written.
part of local_url

proof fn decodes_in_pieces(first: [u8], second: [u8]) {
  decreases first.size
  claim if first.percent_decoded(false) is some(a) and second.percent_decoded(false) is some(b) {
    (first + second).percent_decoded(false) == some(a + b)
  }

  size = if first.first() == '%' { 3 } else { 1 }
  if size <= first.size { decodes_in_pieces(first[size..], second) }
}

proof fn lenient_agrees(text: [u8]) {
  decreases text.size
  claim if text.percent_decoded(false) is some(bytes) {
    text.percent_decoded_leniently(false) == bytes
  }

  size = if text.first() == '%' { 3 } else { 1 }
  if size <= text.size { lenient_agrees(text[size..]) }
}

spec fn leads_along(path: [u8], route: Route) -> Bool {
  goes_up_first(steps_of(path)) and route.is_spelled_by(steps_of(path))
}

proof fn slash_changes_no_route(path: [u8], route: Route) {
  claim if leads_along(path, route) { leads_along("/" + path, route) }
  claim if leads_along(path, route) { leads_along(path + "/", route) }

  prove steps_of("/" + path) == ["".bytes] + steps_of(path)
  prove steps_of(path + "/") == steps_of(path) + ["".bytes]
}

proof fn trimming_keeps_plain(query: [u8], size: Int) {
  require 0 <= size <= query.size, every at in size..query.size { query[at] == '&' }
  decreases query.size
  claim if has_plain(query) { has_plain(query[..size]) }

  if size < query.size {
    parts_join(query[..query.size - 1], '&', [])
    trimming_keeps_plain(query[..query.size - 1], size)
  }
}

spec fn encoded_query(query: [u8]) -> [u8] { query.percent_encoded(safe_in_query, false) }

proof fn encodes_in_pieces(first: [u8], second: [u8]) {
  decreases first.size
  claim encoded_query(first + second) == encoded_query(first) + encoded_query(second)

  if first.size > 0 { encodes_in_pieces(first[1..], second) }
}

proof fn encoding_keeps_plain(query: [u8]) {
  decreases query.size
  claim if has_plain(query) { has_plain(encoded_query(query)) }

  end = query.find_or_end('&')
  if end < query.size {
    (first, rest) = (query[..end], query[end + 1..])
    prove query == first + ['&'] + rest
    encodes_in_pieces(first + ['&'], rest)
    encodes_in_pieces(first, ['&'])
    encoding_keeps_plain(rest)
  }
}
