// Lemmas for the proof that a raw value stays inside its declaration.
part of raw_values

// How a browser's reading relates to what is_self_contained keeps track of. A browser ignores the
// brackets in a URL, so it awaits only some of the closers.
spec fn keeps_up(browser: Reading, closers: [u8], open_quote: u8?, in_bare_url: Bool) -> Bool {
  is_among(browser.awaited, closers) and match browser.place {
    :between_tokens => open_quote is none
    :in_string(quote) => open_quote == quote
    :in_url => open_quote is none and in_bare_url and browser.awaited.last() == ')'
    :outside => false
  }
}

// True if `whole` has the items of `part` in the same order, perhaps with others between them.
spec fn is_among(part: [u8], whole: [u8]) -> Bool {
  decreases whole.size

  wanted = part.last() else return true
  last = whole.last() else return false
  is_among(if wanted == last { part[..part.size - 1] } else { part }, whole[..whole.size - 1])
}

proof fn fewer_are_among(part: [u8], whole: [u8]) {
  about is_among(part, whole)
  claim if part.size > 0 and is_among(part, whole) { is_among(part[..part.size - 1], whole) }
}
