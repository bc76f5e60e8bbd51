// Shortens a long heading to the phrase that sets it apart, such as "parental leave" in "How to
// apply for parental leave".
import unicode
import ./speech

// A heading of up to this many words is short enough as it is.
const short_size = 5

const fillers: List<Text> = [
  "a", "about", "an", "and", "are", "as", "at", "by", "for", "from", "how", "in", "is", "of", "on",
  "or", "our", "that", "the", "to", "what", "which", "who", "with", "you", "your",
]

// A phrase that's cut away from one of these could say the opposite of its heading.
const negations: List<Text> = [
  "arent", "cannot", "cant", "doesnt", "dont", "except", "excluding", "isnt", "never", "no", "non",
  "not", "unless", "without", "wont",
]

// Counts how many of a conflict's different headings have each word.
pub type Vocabulary { heading_counts: Map<Text, Int> }

pub fn Vocabulary.of(headings: [Text]) -> Vocabulary {
  var heading_counts = Map<Text, Int>(), seen = Set<speech.Sound>()
  for heading in headings {
    if not seen.add(speech.sound(heading)) { continue }
    for word in Set.of(speech.words(heading)) { heading_counts.increment(word) }
  }

  Vocabulary { heading_counts }
}

// Returns the longest short phrase that has a word which no other heading has, or else the heading.
pub fn Vocabulary.shorten(self, heading: Str) -> Text {
  words = speech.words(heading)
  if words.size <= short_size or words.any(word => negations.has(word)) { return heading }

  phrases(heading)
      .filter(phrase => stands_alone(phrase) and @has_unique_word(phrase))
      .max_by(phrase => speech.words(phrase).size)
    else heading
}

fn Vocabulary.has_unique_word(self, phrase: Str) -> Bool {
  speech.words(phrase).any(word => @heading_counts.get(word) == 1)
}

// One word is too little to go on, and a phrase with a bracket or a quote may have only half a
// pair.
fn stands_alone(phrase: Str) -> Bool {
  2 <= speech.words(phrase).size <= short_size
    and not phrase.char_list()
      .any(char => char is '(' | ')' | '[' | ']' | '"' | '“' | '”' | '«' | '»')
}

// Splits a heading at its filler words and its punctuation.
fn phrases(heading: Str) -> List<Text> {
  var found = List<Text>(), run = List<Str>()
  for token in unicode.words(heading) {
    is_name = token == "A" and not run.is_empty()  // as in "Building A"
    is_gap = not is_name and speech.words(token).all(word => fillers.has(word))
    bare = unicode.split_suffix_where(token, char => char is ',' | ':' | ';' | '?' | '!').0
    if not is_gap { run.push(bare) }
    if (is_gap or bare != token) and not run.is_empty() {
      found.push(run.join(" "))
      run.clear()
    }
  }

  if not run.is_empty() { found.push(run.join(" ")) }
  found
}
