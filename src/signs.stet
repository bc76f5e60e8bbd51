// Tells a comparison sign, as in "> 5 years", from an angle that's decoration, as in "More >". It
// also tells "=> 5 years", whose = is heard, from the silent arrow in "More =>".
// Invisible characters and compatibility forms make no difference, since they aren't heard.
import unicode

pub type Sign = Char where is_sign(it)

pub fn is_sign(char: Char) -> Bool { char is '<' | '>' | '≤' | '≥' }

// A place where <, >, <= or >= is written outside an arrow. It's a sign if a number comes next.
pub data Angle { start: Size, end: Size, sign: Sign }

// A place where => or -> is written, with a shaft of any length.
pub data Arrow { start: Size, head: Size, is_equals: Bool }

// Turns <= and >= into ≤ and ≥ where they're signs. Each angle that isn't a sign becomes a gap, and
// so does each arrow that isn't before a number.
pub fn as_heard(chars: [Char]) -> List<Char> {
  var heard = chars.map(char => if is_angle(char) { ' ' } else { char })
  for at in 0..chars.size {
    if angle_at(chars, at) is some(angle) and starts_with_number(chars[angle.end..]) {
      heard[angle.end - 1] = ' '
      heard[angle.start] = angle.sign
    } else if arrow_at(chars, at) is some(arrow) and not starts_with_number(chars[at + 1..]) {
      for shaft in arrow.start..at { heard[shaft] = ' ' }
    }
  }

  heard
}

// Finds the angle at the end of a token, which is a sign or not depending on the next token.
pub fn closing_angle(token: [Char]) -> Angle? {
  claim if result is some(angle) { angle.start < token.size }
  claim if token.last() is some(':' | ',') { result is none }

  angle = try angle_at(token, try token.find_last_where(char => is_angle(char)))
  if is_blank(token[angle.end..]) { angle } else { none }
}

pub fn closing_arrow(token: [Char]) -> Arrow? {
  claim if result is some(arrow) {
    arrow.start < arrow.head < token.size
      and token[arrow.start..].all(char => is_arrow_part(char) or not is_visible(char))
  }

  claim if token.last() is some(':' | ',') { result is none }

  arrow_at(token, try token.find_last_where(char => is_visible(char)))
}

// Says whether the end of a token is heard only if a number comes next.
pub fn awaits_number(token: [Char]) -> Bool {
  claim if token.last() is some(':' | ',') { not result }

  closing_angle(token) is not none or (closing_arrow(token) is some(arrow) and arrow.is_equals)
}

pub fn is_blank(chars: [Char]) -> Bool {
  claim result == (first_shown(chars) is none)

  chars.all(char => is_skipped(char))
}

pub fn starts_with_number(chars: [Char]) -> Bool {
  claim result == (first_shown(chars) is some(first) and is_number_start(first))

  chars.first_where(char => not is_skipped(char)) is some(first) and can_start_number(first)
}

pub fn starts_with_digit(chars: [Char]) -> Bool {
  chars.first_where(char => not is_skipped(char)) is some(first)
    and can_start_number(first)
    and unicode.category(first) is not :currency_symbol
}

// A proof's tokens can be of any size, and code's can't.
pub spec fn ends_in_angle(token: [Char]) -> Bool {
  claim if result { token.last() is some(last) and last is not ':' | ',' }

  token.size <= Size.max_items()
    and closing_angle(token) returns _
    and closing_angle(token) is not none
}

pub spec fn is_awaiting_number(token: [Char]) -> Bool {
  claim if result { token.last() is some(last) and last is not ':' | ',' }

  token.size <= Size.max_items() and awaits_number(token) returns _ and awaits_number(token)
}

pub spec fn arrow_start(token: [Char]) -> Size? {
  claim if result is some(start) { start < token.size }
  claim if token.last() is some(':' | ',') { result is none }

  if token.size <= Size.max_items() and closing_arrow(token) returns _ {
    closing_arrow(token)?.start
  } else {
    none
  }
}

pub spec fn first_shown(chars: [Char]) -> Char? { chars.first_where(char => not is_skipped(char)) }

pub spec fn is_number_start(char: Char) -> Bool {
  opaque
  can_start_number(char) returns _ and can_start_number(char)
}

fn angle_at(chars: [Char], start: Size) -> Angle? {
  if not is_angle(chars[start]) { return none }
  if chars[..start].last_where(char => is_visible(char)) is some(before) and is_arrow_part(before) {
    return none
  }

  is_less = not is_greater(chars[start])
  rest = chars[start + 1..]
  if rest.find_where(char => is_visible(char)) is some(next) and is_equals(rest[next]) {
    return Angle { start, end: start + next + 2, sign: if is_less { '≤' } else { '≥' } }
  }

  Angle { start, end: start + 1, sign: if is_less { '<' } else { '>' } }
}

// A shaft has hyphens or equals signs, but not both, so the = in "Total=->" isn't part of one.
fn arrow_at(chars: [Char], head: Size) -> Arrow? {
  claim if result is some(arrow) {
    arrow.start < head
      and arrow.head == head
      and chars[arrow.start..head + 1].all(char => is_arrow_part(char) or not is_visible(char))
  }

  if not is_greater(chars[head]) { return none }
  has_equals = not is_hyphen(try chars[..head].last_where(char => is_visible(char)))
  var start = head
  for at, char in reverse chars[..head] {
    if not is_visible(char) { continue }
    if not (if has_equals { ends_in_equals(char) } else { is_hyphen(char) }) { break }
    start = at
  }

  if start < head { Arrow { start, head, is_equals: has_equals } } else { none }
}

fn is_angle(char: Char) -> Bool { char is '<' | '＜' | '﹤' or is_greater(char) }

fn is_greater(char: Char) -> Bool { char is '>' | '＞' | '﹥' }

fn is_hyphen(char: Char) -> Bool { char is '-' | '－' | '﹣' }

fn is_equals(char: Char) -> Bool { char is '=' | '＝' | '﹦' | '⁼' | '₌' }

// The compatibility forms of the last three are "::=", "==" and "===".
fn ends_in_equals(char: Char) -> Bool { is_equals(char) or char is '⩴' | '⩵' | '⩶' }

pub fn is_arrow_part(char: Char) -> Bool {
  is_angle(char) or ends_in_equals(char) or is_hyphen(char)
}

fn can_start_number(char: Char) -> Bool {
  match unicode.category(char) {
    :decimal_number | :currency_symbol => true
    // Some of these start with a digit in their compatibility form, as ½ does.
    :other_number | :other_symbol =>
      unicode.nfkc("{char}").char_list().first() is some(first) and unicode.is_digit(first)
    else => false
  }
}

fn is_skipped(char: Char) -> Bool { char.is_space() or not is_visible(char) }

pub fn is_visible(char: Char) -> Bool { Int(char) < 128 or not unicode.is_default_ignorable(char) }
