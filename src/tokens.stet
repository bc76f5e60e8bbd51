// Cuts texts up and joins them, in ways that are proved to make no new word. A token is what's
// between a text's spaces, and its stem is the token without the decoration at its start or the
// punctuation at its end.
import ./signs { Sign }

part proofs/tokens

// Only the next token can show that a token ends in a comparison sign, so its stem records that.
pub data Stem { chars: [Char], closing_sign: Sign? }

pub spec fn stems(text: Str) -> List<Stem> { stems_in(text.chars.remaining()) }

pub spec fn stems_in(chars: [Char]) -> List<Stem> { stems_of(tokens_in(chars), false) }

spec fn stems_of(parts: [List<Char>], is_before_number: Bool) -> List<Stem> {
  last = parts.last() else return []
  earlier = stems_of(parts[..parts.size - 1], is_number_next([last], is_before_number))
  earlier + token_stems(last, is_before_number)
}

spec fn token_stems(token: [Char], is_before_number: Bool) -> List<Stem> {
  bare = without_leaders(token)
  if is_before_number and signs.closing_angle(bare) is some(angle) {
    return [Stem { chars: bare[..angle.start], closing_sign: angle.sign }]
  }

  if stem_of(bare).size == 0 { [] } else { [Stem { chars: stem_of(bare), closing_sign: none }] }
}

spec fn is_number_next(parts: [List<Char>], is_before_number: Bool) -> Bool {
  first = parts.first_where(token => not signs.is_blank(token)) else return is_before_number
  signs.starts_with_number(first)
}

spec fn tokens_in(chars: [Char]) -> List<List<Char>> { chars.split_where(char => char.is_space()) }

spec fn stem_of(token: [Char]) -> List<Char> {
  if token.last() is some(last) and is_trailer(last) {
    stem_of(token[..token.size - 1])
  } else {
    token
  }
}

pub spec fn is_cut_from(piece: Str, whole: Str) -> Bool {
  every stem in stems(piece) { stems(whole).has(stem) }
}

fn is_trailer(char: Char) -> Bool {
  char is '.' | ',' | ':' | ';' | '!' | '?' | '…' | '>' | '›' | '→' | '»'
}

// Bullets, dashes, arrows, shapes and emoji, which are silent, and aren't half of a pair.
pub fn is_leader(char: Char) -> Bool {
  char is '<' | '>' | '-' | '*' | '|' | '·' | '•' | '‣' | '–' | '—' | '…' | '›' | '»'
    or char is '←'..='⇿' | '⌚'..='⌛' | '⏩'..='⏺' | '■'..='❧' | '➔'..='➿' | '⬀'..='⯿'
      | '🌀'..='🫿'
    or not signs.is_visible(char)
}

// An arrow is only dropped before ≤ or ≥, since the rest of one could look like a sign.
fn without_leaders(token: [Char]) -> [Char] {
  end = token.find_where(char => not is_leader(char)) else token.size
  if token.get(end) is some('≤' | '≥') { return token[end..] }
  token[(token[..end].find_where(char => signs.is_arrow_part(char)) else end)..]
}

pub fn find_stems(chars: [Char]) -> List<Stem> {
  claim result == stems_in(chars)

  parts = chars.split_where(char => char.is_space())
  var found = List<Stem>()
  for at, token in parts {
    bare = without_leaders(token)
    if closing_sign(parts, at) is some(angle) {
      found.push(Stem { chars: bare[..angle.start], closing_sign: angle.sign })
    } else {
      stem = without_trailers(bare)
      if not stem.is_empty() { found.push(Stem { chars: stem, closing_sign: none }) }
    }
  }

  found
}

fn closing_sign(parts: [[Char]], at: Size) -> signs.Angle? {
  angle = try signs.closing_angle(without_leaders(parts[at]))
  if starts_with_number(parts[at + 1..]) { angle } else { none }
}

fn starts_with_number(parts: [[Char]]) -> Bool {
  parts.first_where(token => not signs.is_blank(token)) is some(first)
    and signs.starts_with_number(first)
}

fn without_trailers(token: [Char]) -> [Char] {
  claim result == stem_of(token)

  var end = token.size
  while end > 0 and is_trailer(token[end - 1]) { end -= 1 }

  token[..end]
}

pub type Tokens { parts: List<[Char]> }

pub fn split(chars: [Char]) -> Tokens {
  Tokens { parts: chars.split_where(char => char.is_space()).filter(token => not token.is_empty()) }
}

pub fn Tokens.size(self) -> Size { @parts.size }

pub fn Tokens.ends_in_sign(self, at: Size) -> Bool { closing_sign(@parts, at) is not none }

// Puts one space between each token and the next.
pub fn Tokens.excerpt(self, start: Size, end: Size) -> Text {
  var chars = List<Char>()
  for at in start..end {
    if at > start { chars.push(' ') }
    chars.extend(@parts[at])
  }

  text_of(chars)
}

pub fn Tokens.text(self, at: Size) -> Text { text_of(@parts[at]) }

// Drops the decoration that the first token starts with.
pub fn trim_start(text: Str) -> Text {
  claim stems(result) == stems(text)

  chars = text.char_list()
  end = chars.find_where(char => char.is_space()) else chars.size
  text_of(without_leaders(chars[..end]) + chars[end..])
}

// Drops the punctuation at the end, as far back as `should_drop` accepts it.
pub fn trim_end(text: Str, should_drop: fn(Char) -> Bool) -> Text {
  claim stems(result) == stems(text)

  var chars = text.char_list()
  while chars.last() is some(last) and is_trailer(last) and should_drop(last) {
    proof trailer_is_ignored(chars[..chars.size - 1], last)
    _ = chars.pop()
  }

  text_of(chars)
}

pub type Mark = Char where it == ':' or it == ','

// Puts the mark and a space between each piece and the next. The mark keeps an angle at the end of
// one piece from becoming a sign.
pub fn join(pieces: [Text], mark: Mark) -> Text {
  claim every stem in stems(result) {
    any piece in pieces { stems(piece).has(stem) }
  }

  var chars = List<Char>()
  for at, piece in pieces {
    invariant if at == 0 { chars.is_empty() }
    invariant every stem in stems_in(chars) {
      any done in pieces { stems(done).has(stem) }
    }

    if at > 0 {
      proof trailer_is_ignored(chars, mark)
      chars.push(mark)
      proof space_splits_stems(chars, piece.chars.remaining())
      chars.push(' ')
    }

    chars.append(piece.char_list())
  }

  text_of(chars)
}

fn text_of(chars: [Char]) -> Text {
  claim result.chars.remaining() == chars

  Text.from_chars(chars)
}
