// Makes long headings with and without negations, for other tests.
import unicode

// The negations that are words of their own. They're written out here, apart from the program's.
pub const negative_words: List<Text> = [
  "neither", "nobody", "none", "nor", "nothing", "nowhere", "arent", "cannot", "cant", "doesnt",
  "dont", "except", "excluding", "isnt", "never", "no", "non", "not", "unless", "without", "wont",
]

// What a heading may have on each side of a word.
const surroundings: List<(Text, Text)> = [
  ("", ""),
  ("", ","),
  ("", "?!"),
  ("(", ")"),
  ("'", "'"),
  ("‘", "’"),
  ("“", "”"),
  ("_", "_"),
  ("all—", "…ever"),
  ("may/", "-go"),
  ("", "'s"),
  ("", "’ve"),
  ("d'", ""),
]

pub fn spellings_of(word: Str) -> List<Text> {
  initial = unicode.first_graphemes(word, 1)
  cases: List<Text> = [word, unicode.upper(word), unicode.upper(initial) + word[initial.size..]]
  surroundings.flat_map(((before, after)) => cases.map(cased => "{before}{cased}{after}"))
}

// Each heading that this makes has a phrase that it could be cut to.
pub fn heading_with(word: Str, position: u8) -> Text {
  var words = List<Text>()
  for plain in "Staff to reset tripped alarms in winter".words() { words.push(plain) }
  words.insert(Int(position) % (words.size + 1), word)
  words.join(" ")
}

pub table Apostrophe | text: Str {
  straight           | "'"
  closing            | "’"
  opening            | "‘"
  letter             | "ʼ"
  wide               | "＇"
}

pub type Letter = u8 where it < 26
pub type Negation = word(choice: u8) | contraction(stem: List<Letter>, apostrophe: Apostrophe)

pub fn Negation.text(self) -> Text {
  match self {
    :word(choice) => negative_words[Int(choice) % negative_words.size]
    :contraction(stem, apostrophe) =>
      stem.map(letter => "{Char('a' + letter)}").join("") + "n{apostrophe.text}t"
  }
}
