// Guesses whether a heading has a band, such as "18 – 25" or "5 or more". A phrase that's cut from
// one could have just one of its ends.
import unicode
import ./signs
import ./speech

const joiners: List<Text> = ["and", "from", "least", "most", "or", "to"]

// Looks for a joiner that's directly before a number, or is the first or second piece after one.
// The decoration at the heading's ends has to be dropped first, since a dash there is a bullet.
pub fn has_band(heading: Str) -> Bool {
  pieces = unicode.words(heading).filter(piece => not signs.is_blank(piece.char_list()))
  for at, piece in pieces {
    if not is_number(piece) { continue }
    if [-1, 1, 2].any(offset => pieces.get(at + offset) is some(near) and is_joiner(near)) {
      return true
    }
  }

  false
}

fn is_number(piece: Str) -> Bool { speech.plain_form(piece.char_list()).any(unicode.is_digit) }

// "and/or" is a joiner, and "day-to-day" isn't. Some punctuation is heard as a word of its own.
fn is_joiner(piece: Str) -> Bool {
  words = speech.words(piece).filter(word => word is not "&" | "#" | "%" | "@")
  if words.is_empty() { is_lone_dash(piece) } else { words.all(word => joiners.has(word)) }
}

// Punctuation may touch the dash, but not another dash or the head of an arrow.
fn is_lone_dash(piece: Str) -> Bool {
  rest =
    speech.plain_form(piece.char_list()).filter(char => is_dash(char) or not is_punctuation(char))
  rest is [only] and is_dash(only)
}

fn is_dash(char: Char) -> Bool { char is '-' | '–' | '—' }

fn is_punctuation(char: Char) -> Bool { unicode.category(char).label[0] == 'P' }
