// Guesses whether a heading has a band, such as "18 – 25" or "5 or more".
import unicode
import ./signs
import ./speech

const joiners: List<Text> = ["and", "from", "least", "most", "or", "to"]

// Looks for a joiner that's directly before a number, or is the first or second token after one.
// The decoration at the heading's ends has to be dropped first, since a dash there is a bullet.
pub fn has_band(heading: Str) -> Bool {
  tokens = unicode.words(heading).filter(token => not signs.is_blank(token.char_list()))
  for at, token in tokens {
    if not contains_digit(token) { continue }
    if [-1, 1, 2].any(offset => tokens.get(at + offset) is some(near) and is_joiner(near)) {
      return true
    }
  }

  false
}

fn contains_digit(token: Str) -> Bool { speech.plain_form(token.char_list()).any(unicode.is_digit) }

// "and/or" is a joiner, and "day-to-day" isn't. Some punctuation is heard as a word of its own.
fn is_joiner(token: Str) -> Bool {
  words = speech.words(token).filter(word => word is not "&" | "#" | "%" | "@")
  if words.is_empty() { is_lone_dash(token) } else { words.all(word => joiners.has(word)) }
}

// Punctuation may touch the dash, but not another dash or the head of an arrow.
fn is_lone_dash(token: Str) -> Bool {
  rest =
    speech.plain_form(token.char_list()).filter(char => is_dash(char) or not is_punctuation(char))
  rest is [only] and is_dash(only)
}

fn is_dash(char: Char) -> Bool { char is '-' | '–' | '—' }

fn is_punctuation(char: Char) -> Bool { unicode.category(char).label[0] == 'P' }
