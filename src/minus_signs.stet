// Finds a minus sign that a space parts from its digit, as in "− 80 °C". It isn't heard, so it
// would otherwise be dropped as decoration, or cut at as a dash is.
import ./signs
import ./tokens { Tokens }

pub fn ends_in_minus(tokens: Tokens, at: Size) -> Bool {
  tokens.items[at].last_where(char => signs.is_visible(char)) is some('−')
    and tokens.items[at + 1..].first_where(token => not signs.is_blank(token)) is some(next)
    and signs.starts_with_digit(next)
}

pub fn starts_with_minus(text: Str) -> Bool {
  chars = text.char_list()
  text.starts_with("−") and ends_in_minus(Tokens.of(chars), 0)
}

pub fn has_minus(text: Str) -> Bool {
  chars = text.char_list()
  tokens = Tokens.of(chars)
  for at in 0..tokens.size() {
    if ends_in_minus(tokens, at) { return true }
  }

  false
}
