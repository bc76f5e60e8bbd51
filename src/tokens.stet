// Cuts texts up and joins them, in ways that are proved to make no new word. A token is what's
// between a text's spaces, and its stem is the token without the punctuation at its end.
part proofs/tokens

pub spec fn stems(text: Str) -> List<List<Char>> { stems_in(text.chars.remaining()) }

pub spec fn stems_in(chars: [Char]) -> List<List<Char>> {
  tokens_in(chars).map(token => stem_of(token)).filter(stem => stem.size > 0)
}

spec fn tokens_in(chars: [Char]) -> List<List<Char>> { chars.split_where(char => char.is_space()) }

spec fn stem_of(token: [Char]) -> List<Char> {
  if token.last() is some(last) and is_trailer(last) {
    stem_of(token[..token.size - 1])
  } else {
    token
  }
}

pub spec fn is_cut_from(piece: Str, whole: Str) -> Bool {
  every stem in stems(piece) { stems(whole).has(stem) }
}

fn is_trailer(char: Char) -> Bool {
  char is '.' | ',' | ':' | ';' | '!' | '?' | '…' | '>' | '›' | '→' | '»'
}

pub fn find_stems(chars: [Char]) -> List<[Char]> {
  claim result == stems_in(chars)

  var found = List<[Char]>()
  for at, token in chars.split_where(char => char.is_space()) {
    invariant found
      == tokens_in(chars)[..at].map(done => stem_of(done)).filter(kept => kept.size > 0)

    stem = without_trailers(token)
    if not stem.is_empty() { found.push(stem) }
  }

  found
}

fn without_trailers(token: [Char]) -> [Char] {
  claim result == stem_of(token)

  var end = token.size
  while end > 0 and is_trailer(token[end - 1]) { end -= 1 }

  token[..end]
}

pub fn split(text: Str) -> List<Text> {
  claim every token in result { is_cut_from(token, text) }

  chars = text.char_list()
  var found = List<Text>()
  for token in chars.split_where(char => char.is_space()) {
    proof token_has_no_new_stem(chars, token)
    if not token.is_empty() { found.push(text_of(token)) }
  }

  found
}

// Drops the punctuation at the end, as far back as `should_drop` accepts it.
pub fn trim_end(text: Str, should_drop: fn(Char) -> Bool) -> Text {
  claim stems(result) == stems(text)

  var chars = text.char_list()
  while chars.last() is some(last) and is_trailer(last) and should_drop(last) {
    proof trailer_is_ignored(chars[..chars.size - 1], last)
    _ = chars.pop()
  }

  text_of(chars)
}

pub type Mark = Char where it == ':' or it == ','

// Puts the mark, if there is one, and a space between each piece and the next.
pub fn join(pieces: [Text], mark: Mark? = none) -> Text {
  claim every stem in stems(result) {
    any piece in pieces { stems(piece).has(stem) }
  }

  var chars = List<Char>()
  for at, piece in pieces {
    invariant if at == 0 { chars.is_empty() }
    invariant every stem in stems_in(chars) {
      any done in pieces { stems(done).has(stem) }
    }

    if at > 0 {
      if mark is some(trailer) {
        proof trailer_is_ignored(chars, trailer)
        chars.push(trailer)
      }

      proof space_splits_stems(chars, piece.chars.remaining())
      chars.push(' ')
    }

    chars.append(piece.char_list())
  }

  text_of(chars)
}

fn text_of(chars: [Char]) -> Text {
  claim result.chars.remaining() == chars

  Text.from_chars(chars)
}
