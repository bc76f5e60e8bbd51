// Cuts texts up and joins them, in ways that are proved to make no new word. A token is what's
// between a text's spaces, and its stem is the token without the decoration at its start or the
// punctuation and arrows at its end.
import ./signs

part proofs/tokens

// A stem binds to a number if it ends in an angle or in "=>", and the next token starts with a
// number, as in "Orders> £500" and "=> 5 years". Only then is that ending kept, and heard.
pub data Stem { chars: [Char], binds_to_number: Bool }

pub spec fn stems(text: Str) -> List<Stem> { stems_in(text.chars.remaining()) }

pub spec fn stems_in(chars: [Char]) -> List<Stem> {
  opaque
  stems_of(tokens_in(chars), false)
}

spec fn stems_of(tokens: [List<Char>], is_before_number: Bool) -> List<Stem> {
  claim every stem in result {
    if stem.binds_to_number { signs.is_awaiting_number(stem.chars) }
  }

  last = tokens.last() else return []
  earlier = stems_of(tokens[..tokens.size - 1], is_number_next([last], is_before_number))
  earlier + token_stems(last, is_before_number)
}

spec fn token_stems(token: [Char], is_before_number: Bool) -> List<Stem> {
  bare = bare_of(token)
  if is_before_number and signs.is_awaiting_number(bare) {
    return [Stem { chars: bare, binds_to_number: true }]
  }

  // A proof's tokens can be of any size, but no text that the program can hold has a longer one.
  chars = stem_of(bare)
  if 0 < chars.size <= Size.max_items() { [Stem { chars, binds_to_number: false }] } else { [] }
}

// The tokens may be blank, and then it depends on what they're before.
spec fn is_number_next(tokens: [List<Char>], is_before_number: Bool) -> Bool {
  token = tokens.first() else return is_before_number
  first = signs.first_shown(token) else return is_number_next(tokens[1..], is_before_number)
  signs.is_number_start(first)
}

// This is `without_leaders` for a proof's tokens, which can be of any size.
spec fn bare_of(token: [Char]) -> List<Char> {
  end = token.find_where(char => not is_leader(char)) else token.size
  if token.get(end) is some('≤' | '≥') { return token[end..] }
  token[(token[..end].find_where(char => signs.is_arrow_part(char)) else end)..]
}

pub spec fn has_bound_stem(found: [Stem]) -> Bool { found.any(stem => stem.binds_to_number) }

spec fn tokens_in(chars: [Char]) -> List<List<Char>> { chars.split_where(char => char.is_space()) }

spec fn stem_of(token: [Char]) -> List<Char> {
  if signs.arrow_start(token) is some(start) { return stem_of(token[..start]) }
  if token.last() is some(last) and is_trailer(last) {
    stem_of(token[..token.size - 1])
  } else {
    token
  }
}

pub spec fn is_cut_from(excerpt: Str, whole: Str) -> Bool {
  every stem in stems(excerpt) { stems(whole).has(stem) }
}

fn is_trailer(char: Char) -> Bool {
  char is '.' | ',' | ':' | ';' | '!' | '?' | '…' | '>' | '›' | '→' | '»'
}

// Bullets, dashes, arrows, shapes and emoji, which are silent, and aren't half of a pair.
pub fn is_leader(char: Char) -> Bool {
  char is '<' | '>' | '-' | '*' | '|' | '·' | '•' | '‣' | '–' | '—' | '…' | '›' | '»'
    or char is '←'..='⇿' | '⌚'..='⌛' | '⏩'..='⏺' | '■'..='❧' | '➔'..='➿' | '⬀'..='⯿'
      | '🌀'..='🫿'
    or not signs.is_visible(char)
}

// An arrow is only dropped before ≤ or ≥, since the rest of one could look like a sign.
fn without_leaders(token: [Char]) -> [Char] {
  claim result == bare_of(token)

  end = token.find_where(char => not is_leader(char)) else token.size
  if token.get(end) is some('≤' | '≥') { return token[end..] }
  token[(token[..end].find_where(char => signs.is_arrow_part(char)) else end)..]
}

pub fn find_stems(chars: [Char]) -> List<Stem> {
  claim result == stems_in(chars)
  claim every stem in result {
    if stem.binds_to_number { signs.is_awaiting_number(stem.chars) }
  }

  tokens = chars.split_where(char => char.is_space())
  var found = List<Stem>()
  for at, token in tokens {
    invariant found == stems_of(tokens[..at], is_number_next(tokens[at..], false))

    proof stems_grow(tokens, at)
    bare = without_leaders(token)
    is_bound = binds_to_number(bare, tokens[at + 1..])
    kept = if is_bound { bare } else { without_trailers(bare) }
    if not kept.is_empty() { found.push(Stem { chars: kept, binds_to_number: is_bound }) }
  }

  found
}

fn binds_to_number(bare: [Char], rest: [[Char]]) -> Bool {
  claim result == (signs.is_awaiting_number(bare) and is_number_next(rest, false))

  signs.awaits_number(bare) and opens_with_number(rest)
}

fn opens_with_number(tokens: [[Char]]) -> Bool {
  claim result == is_number_next(tokens, false)

  for token in tokens {
    if not signs.is_blank(token) { return signs.starts_with_number(token) }
  }

  false
}

fn without_trailers(token: [Char]) -> [Char] {
  claim result == stem_of(token)

  var end = token.size
  while last_trailer(token[..end]) is some(start) { end = start }

  token[..end]
}

// Finds where the arrow or the punctuation mark starts that a token ends with.
fn last_trailer(token: [Char]) -> Size? {
  claim match result {
    some(start) => start < token.size
      and stem_of(token[..start]) == stem_of(token)
      and token[start..].all(char => is_in_trailer(char))
    none => stem_of(token) == token
  }

  if signs.closing_arrow(token) is some(arrow) { return arrow.start }
  if token.last() is some(last) and is_trailer(last) { token.size - 1 } else { none }
}

spec fn is_in_trailer(char: Char) -> Bool {
  is_trailer(char) or signs.is_arrow_part(char) or not signs.is_visible(char)
}

pub type Tokens { pub readonly items: List<[Char]> }
  claim every token in @items { not token.any(char => char.is_space()) }

// The stems that a run of the tokens has in its own text.
pub spec fn Tokens.run_stems(self, start: Int, end: Int) -> List<Stem> {
  if not (0 <= start <= end <= @items.size) { return [] }
  stems_of(@items[start..end], @is_number_from(end))
}

pub spec fn Tokens.is_number_from(self, at: Int) -> Bool {
  0 <= at <= @items.size and is_number_next(@items[at..], false)
}

// The run has the same stems in its own text as it would alone.
pub spec fn Tokens.reads_alone(self, start: Int, end: Int) -> Bool {
  0 <= start <= end <= @items.size and @run_stems(start, end) == stems_of(@items[start..end], false)
}

pub fn Tokens.of(chars: [Char]) -> Tokens {
  claim result.run_stems(0, result.size()) == stems_in(chars)

  proof empty_tokens_are_ignored(tokens_in(chars), false)
  Tokens { items: chars.split_where(char => char.is_space()).filter(token => token.size > 0) }
}

pub fn Tokens.size(self) -> Size { @items.size }

pub fn Tokens.text(self, at: Size) -> Text { @excerpt(at, at + 1) }

pub fn Tokens.is_blank(self, at: Size) -> Bool { signs.is_blank(@items[at]) }

pub fn Tokens.binds_to_number(self, at: Size) -> Bool {
  claim result == has_bound_stem(@run_stems(at, at + 1))

  binds_to_number(without_leaders(@items[at]), @items[at + 1..])
}

// Finds the first place after the token at `at` where the text can be cut. That's right after it,
// unless it binds to a number, as in "=> 5".
pub fn Tokens.next_cut(self, at: Size) -> Size {
  require at < @size()
  claim at < result <= @size() and not has_bound_stem(@run_stems(result - 1, result))
  claim result == at + 1 or not @is_blank(result - 1)

  var last = at
  while @binds_to_number(last) or (last > at and @is_blank(last)) { last += 1 }

  last + 1
}

pub fn Tokens.starts_with_number(self, at: Size) -> Bool {
  require at < @size()
  claim if @is_number_from(at) { result or @is_number_from(at + 1) }

  signs.starts_with_number(@items[at])
}

// Puts one space between each token and the next.
pub fn Tokens.excerpt(self, start: Size, end: Size) -> Text {
  require start <= end <= @size()

  // An excerpt reads as it did in its text, unless it parts a stem from the number that it binds
  // to.
  claim if @reads_alone(start, end) { stems(result) == @run_stems(start, end) }

  var chars = List<Char>()
  for at in start..end {
    invariant if at == start { chars.is_empty() } else { tokens_in(chars) == @items[start..at] }

    proof space_splits_tokens(chars, @items[at])
    if at > start { chars.push(' ') }
    chars.extend(@items[at])
  }

  text_of(chars)
}

// Drops the decoration that the first token starts with.
pub fn trim_start(text: Str) -> Text {
  claim stems(result) == stems(text)

  chars = text.char_list()
  end = chars.find_where(char => char.is_space()) else chars.size
  proof leaders_are_ignored(chars[..end], chars[end..])
  text_of(without_leaders(chars[..end]) + chars[end..])
}

// Drops the punctuation and arrows at the end of the last token, as far back as `should_drop`
// accepts them. It's given an arrow's first character, and the arrow is dropped whole or not at
// all.
pub fn trim_end(text: Str, should_drop: fn(Char) -> Bool) -> Text {
  claim stems(result) == stems(text)

  chars = text.char_list()
  token_start = (chars.find_last_where(char => char.is_space()) else -1) + 1
  bare = without_leaders(chars[token_start..])
  var end = bare.size
  while last_trailer(bare[..end]) is some(start) and should_drop(bare[start]) {
    // This holds only because an arrow goes whole. Its shaft alone would stay in the stem.
    invariant end <= bare.size and stem_of(bare[..end]) == stem_of(bare)

    end = start
  }

  proof trailers_are_ignored(chars[..token_start], chars[token_start..], bare.size - end)
  text_of(chars[..chars.size - (bare.size - end)])
}

pub type Mark = Char where it == ':' or it == ','

// Puts the mark and a space between each text and the next. The mark keeps an angle at the end of
// one text from becoming a sign.
pub fn join(texts: [Text], mark: Mark) -> Text {
  claim every stem in stems(result) {
    any text in texts { stems(text).has(stem) }
  }

  claim every text in texts { is_cut_from(text, result) }

  var chars = List<Char>()
  for at, text in texts {
    invariant if at == 0 { chars.is_empty() }
    invariant every stem in stems_in(chars) {
      any done in texts { stems(done).has(stem) }
    }

    invariant every done in 0..at {
      every stem in stems(texts[done]) { stems_in(chars).has(stem) }
    }

    if at > 0 {
      proof mark_splits_stems(chars, mark, text.chars.remaining())
      chars.push(mark)
      chars.push(' ')
    }

    chars.append(text.char_list())
  }

  text_of(chars)
}

fn text_of(chars: [Char]) -> Text {
  claim result.chars.remaining() == chars

  Text.from_chars(chars)
}
