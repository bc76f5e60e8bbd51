// Shortens a long heading to the phrase that sets it apart, such as "parental leave" in "How to
// apply for parental leave".
import ./bands { has_band }
import ./minus_signs { has_minus }
import ./negations { has_negation }
import ./speech { Sound }
import ./tokens { Tokens, is_cut_from, stems, trim_end }

// A heading of up to this many words is short enough as it is.
const short_size = 5

const fillers: List<Text> = [
  "a", "about", "an", "and", "are", "as", "at", "by", "for", "from", "how", "in", "is", "of", "on",
  "or", "our", "that", "the", "to", "what", "which", "who", "with", "you", "your",
]

// Counts how many of a conflict's different headings have each word. Headings that sound alike
// count as one, which has the words of them all, as "Login" and "Log in" have three.
pub type Vocabulary { heading_counts: Map<Text, Int> }

pub fn Vocabulary.of(headings: [Text]) -> Vocabulary {
  var heading_counts = Map<Text, Int>()
  for _, alike in Set.of(headings).keys().group_by(heading => speech.sound(heading)) {
    for word in Set.of(alike.flat_map(heading => speech.words(heading))) {
      heading_counts.increment(word)
    }
  }

  Vocabulary { heading_counts }
}

// Returns the longest short phrase that has a word which no other heading has, and says more than
// the link's wording does. If there's none, returns the heading.
pub fn Vocabulary.shorten(self, heading: Str, wording: Str) -> Text {
  claim is_cut_from(result, heading)
  claim if has_negation(heading) { result == heading }
  claim if has_band(heading) or has_minus(heading) { result == heading }
  claim if speech.has_sign(heading) { result == heading }

  if stays_whole(heading) { return heading }

  said = Wording { sound: speech.sound(wording), words: Set.of(speech.words(wording)) }
  phrases(heading)
      .filter(phrase => stands_alone(phrase) and @has_unique_word(phrase) and not said.has(phrase))
      .max_by(phrase => speech.words(phrase).size)
    else heading
}

// These are all the reasons not to cut a heading, whatever the other headings are: it's short
// already, or a phrase from it could misstate it.
fn stays_whole(heading: Str) -> Bool {
  words = speech.words(heading)
  words.size <= short_size
    or words.any(word => speech.is_sign(word))  // "> 10 days of leave" isn't "10 days".
    or has_negation(heading)  // "Do not attempt to reset alarms" isn't "reset alarms".
    or has_band(heading)  // "Staff aged 18 – 25" isn't "Staff aged 18".
    or has_minus(heading)  // "− 80 °C freezers" isn't "80 °C freezers".
}

fn Vocabulary.has_unique_word(self, phrase: Str) -> Bool {
  speech.words(phrase).any(word => @heading_counts.get(word) == 1)
}

data Wording { sound: Sound, words: Set<Text> }

// The phrase may be there with other gaps, or in another order.
fn Wording.has(self, phrase: Str) -> Bool {
  Text(@sound).contains(Text(speech.sound(phrase)))
    or speech.words(phrase).all(word => @words.has(word))
}

// One word is too little to go on, and a phrase with a bracket or a quote may have only half a
// pair.
fn stands_alone(phrase: Str) -> Bool {
  2 <= speech.words(phrase).size <= short_size
    and not phrase.char_list()
      .any(char => char is '(' | ')' | '[' | ']' | '"' | '“' | '”' | '«' | '»')
}

// Splits a heading at its fillers, which are left out, and after each word that ends in a pause.
fn phrases(heading: Str) -> List<Text> {
  claim every phrase in result { is_cut_from(phrase, heading) }

  chars = heading.char_list()
  tokens = Tokens.of(chars)
  var found = List<Text>(), start = 0, at = 0
  while at < tokens.size() {
    invariant 0 <= start <= at <= tokens.size() and tokens.reads_alone(start, at)

    end = tokens.next_cut(at)
    proof tokens.run_has_no_new_stem(start, at)
    proof tokens.run_reads_alone(start, end - 1)
    if end == at + 1 and is_filler(tokens, at) {
      if start < at { found.push(tokens.excerpt(start, at)) }
      start = end
    } else if end == tokens.size() or ends_in_pause(tokens.text(end - 1)) {
      found.push(without_pause(tokens.excerpt(start, end)))
      start = end
    }

    at = end
  }

  found
}

// A token with no words, such as a dash, is a filler too.
fn is_filler(tokens: Tokens, at: Size) -> Bool {
  speech.words(tokens.text(at)).all(word => fillers.has(word)) and not has_name(tokens, at)
}

// A capital A names something, as in "Building A", unless it's where any word might have a capital.
fn has_name(tokens: Tokens, at: Size) -> Bool {
  speech.plain_form(tokens.text(at).char_list())
      .split_where(char => char is not 'a'..='z' | 'A'..='Z')
      .any(letters => letters is ['A'])
    and at > 0
    and not is_pause(tokens, at - 1)
}

// Says whether a heading can be cut at this token's punctuation, as at "Parking:" or at a dash.
fn is_pause(tokens: Tokens, at: Size) -> Bool {
  token = tokens.text(at)
  ends_in_pause(token) or (speech.is_silent(token) and not tokens.is_blank(at))
}

fn ends_in_pause(token: Str) -> Bool { without_pause(token) != token }

fn without_pause(text: Str) -> Text {
  claim stems(result) == stems(text)

  trim_end(text, char => char is ',' | ':' | ';' | '?' | '!')
}
