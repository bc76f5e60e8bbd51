// Finds whether a heading has a negation, such as "not" or "mustn't".
import ./speech

// Any word that ends in n't is a negation too.
const negations: List<Text> = [
  "arent", "cannot", "cant", "doesnt", "dont", "except", "excluding", "isnt", "neither", "never",
  "no", "nobody", "non", "none", "nor", "not", "nothing", "nowhere", "unless", "without", "wont",
]

// An apostrophe may be inside a negation, as in "can't", or next to one, as in "nobody's" and
// "shouldn't've". A footnote mark is heard as a digit, so it has to be parted from its word.
pub fn has_negation(heading: Str) -> Bool {
  unmarked = heading.char_list().map(char => if is_footnote_mark(char) { ' ' } else { char })
  speech.words(Text.from_chars(unmarked), keep_apostrophes: true)
    .any(word => word.ends_with("n't") or word.contains("n't'") or has_listed_negation(word))
}

fn is_footnote_mark(char: Char) -> Bool { char is '⁰' | '¹' | '²' | '³' | '⁴'..='⁹' }

// Tries each run of the parts between a word's apostrophes.
fn has_listed_negation(word: Str) -> Bool {
  parts = word.split('\'').filter(part => not part.is_empty())
  for first in 0..parts.size {
    var run = ""
    for part in parts[first..] {
      run.add(part)
      if not negations.any(negation => negation.starts_with(run)) { break }
      if negations.has(run) { return true }
    }
  }

  false
}
