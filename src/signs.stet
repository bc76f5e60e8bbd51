// Tells a comparison sign, as in "> 5 years", from an angle that's decoration, as in "More >".
// Invisible characters and compatibility forms make no difference, since they aren't heard.
import unicode

pub type Sign = Char where is_sign(it)

pub fn is_sign(char: Char) -> Bool { char is '<' | '>' | '≤' | '≥' }

// A place where <, >, <= or >= is written outside an arrow. It's a sign if a number comes next.
pub data Angle { start: Size, end: Size, sign: Sign }

// Turns <= and >= into ≤ and ≥ where they're signs, and each angle that isn't a sign into a gap.
pub fn as_heard(chars: [Char]) -> List<Char> {
  var heard = chars.map(char => if is_angle(char) { ' ' } else { char })
  for at in 0..chars.size {
    if angle_at(chars, at) is some(angle) and starts_with_number(chars[angle.end..]) {
      heard[angle.end - 1] = ' '
      heard[angle.start] = angle.sign
    }
  }

  heard
}

// Finds the angle at the end of a token, which is a sign or not depending on the next token.
pub fn closing_angle(token: [Char]) -> Angle? {
  claim if result is some(angle) { angle.start < token.size }
  claim if token.last() is some(':' | ',') { result is none }

  angle = try angle_at(token, try token.find_last_where(char => is_angle(char)))
  if is_blank(token[angle.end..]) { angle } else { none }
}

pub fn is_blank(chars: [Char]) -> Bool {
  claim result == (first_shown(chars) is none)

  chars.all(char => is_skipped(char))
}

pub fn starts_with_number(chars: [Char]) -> Bool {
  claim result == (first_shown(chars) is some(first) and is_number_start(first))

  chars.first_where(char => not is_skipped(char)) is some(first) and can_start_number(first)
}

pub fn starts_with_digit(chars: [Char]) -> Bool {
  chars.first_where(char => not is_skipped(char)) is some(first)
    and can_start_number(first)
    and unicode.category(first) is not :currency_symbol
}

// A proof's tokens can be of any size, and code's can't.
pub spec fn ends_in_angle(token: [Char]) -> Bool {
  claim if result { token.last() is some(last) and last is not ':' | ',' }

  token.size <= Size.max_items()
    and closing_angle(token) returns _
    and closing_angle(token) is not none
}

pub spec fn first_shown(chars: [Char]) -> Char? { chars.first_where(char => not is_skipped(char)) }

pub spec fn is_number_start(char: Char) -> Bool {
  opaque
  can_start_number(char) returns _ and can_start_number(char)
}

fn angle_at(chars: [Char], start: Size) -> Angle? {
  if not is_angle(chars[start]) { return none }
  if chars[..start].last_where(char => is_visible(char)) is some(before) and is_arrow_part(before) {
    return none
  }

  is_less = chars[start] is '<' | '＜' | '﹤'
  rest = chars[start + 1..]
  if rest.find_where(char => is_visible(char)) is some(next) and is_equals(rest[next]) {
    return Angle { start, end: start + next + 2, sign: if is_less { '≤' } else { '≥' } }
  }

  Angle { start, end: start + 1, sign: if is_less { '<' } else { '>' } }
}

fn is_angle(char: Char) -> Bool { char is '<' | '＜' | '﹤' | '>' | '＞' | '﹥' }

fn is_equals(char: Char) -> Bool { char is '=' | '＝' | '﹦' | '⁼' | '₌' }

pub fn is_arrow_part(char: Char) -> Bool {
  is_angle(char) or is_equals(char) or char is '-' | '－' | '﹣' | '⩴' | '⩵' | '⩶'
}

fn can_start_number(char: Char) -> Bool {
  match unicode.category(char) {
    :decimal_number | :currency_symbol => true
    // Some of these start with a digit in their compatibility form, as ½ does.
    :other_number | :other_symbol =>
      unicode.nfkc("{char}").char_list().first() is some(first) and unicode.is_digit(first)
    else => false
  }
}

fn is_skipped(char: Char) -> Bool { char.is_space() or not is_visible(char) }

pub fn is_visible(char: Char) -> Bool { Int(char) < 128 or not unicode.is_default_ignorable(char) }
