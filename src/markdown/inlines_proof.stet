// What the scanner keeps true from one step to the next, to prove the claims on `scan`.
part of inlines

// The scanner has read the block as far as `at`.
spec fn Scanner.is_sound(self, at: Int) -> Bool {
  0 <= @start <= at
    and (every span in @spans { span.start < span.end <= at })
    and has_only_true_code(@text, @spans)
    and keeps_out_of_code(@spans)
    and misses_no_code(@text, @start, at, @spans)
    and (every opener in @openers { may_start_link(opener, at, @spans) })
    and (if @plain_pair is some((opener, _)) { may_start_link(opener, at, @spans) })
    and every size in @unclosed_runs { has_no_closer(@text, at, @text.size, size) }
}

spec fn may_start_link(opener: Opener, at: Int, spans: [Span]) -> Bool {
  0 <= opener.bracket < at
    and is_outside_code(spans, if opener.is_image { opener.bracket - 1 } else { opener.bracket })
}
