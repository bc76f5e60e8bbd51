// Works out what a screen reader would say for some text, closely enough to compare two wordings.
import unicode
import ./signs
import ./tokens { Stem }

// Two wordings sound alike if their Sounds are equal.
pub type Sound = distinct Text

// Returns the words that are spoken, in lower case. A symbol that's read out is a word of its own.
// Apostrophes can't be heard, so they're dropped. If they're kept, they all become straight.
pub fn words(text: Str, keep_apostrophes: Bool = false) -> List<Text> {
  claim every stem in tokens.stems(text) {
    if stem.binds_to_number and signs.ends_in_angle(stem.chars) {
      result.any(word => is_sign(word))
    }
  }

  // Each word comes from one stem, whatever is around it. The proof about a label's words needs
  // that.
  claim result == tokens.stems(text).flat_map(stem => stem_words(stem, keep_apostrophes))
  claim if not keep_apostrophes { result == spoken(text) }
  claim every word in result {
    any stem in tokens.stems(text) { stem_words(stem, keep_apostrophes).has(word) }
  }

  claim every stem in tokens.stems(text) {
    every word in stem_words(stem, keep_apostrophes) { result.has(word) }
  }

  chars = text.char_list()
  tokens.find_stems(chars).flat_map(stem => words_of(stem, keep_apostrophes))
}

pub spec fn spoken(text: Str) -> List<Text> { spoken_in(tokens.stems(text)) }

pub spec fn spoken_in(stems: [Stem]) -> List<Text> {
  stems.flat_map(stem => stem_words(stem, false))
}

pub spec fn has_sign(text: Str) -> Bool { spoken(text).any(word => is_sign(word)) }

pub spec fn stem_words(stem: Stem, keep_apostrophes: Bool) -> List<Text> {
  opaque
  if words_of(stem, keep_apostrophes) returns _ { words_of(stem, keep_apostrophes) } else { [] }
}

fn words_of(stem: Stem, keep_apostrophes: Bool) -> List<Text> {
  claim if stem.binds_to_number and signs.ends_in_angle(stem.chars) {
    result.any(word => is_sign(word))
  }

  if stem.binds_to_number and signs.closing_angle(stem.chars) is some(angle) {
    return words_in(stem.chars[..angle.start], keep_apostrophes) + ["{angle.sign}"]
  }

  // Without its head, an arrow's shaft is heard as any other = is.
  if stem.binds_to_number and signs.closing_arrow(stem.chars) is some(arrow) {
    return words_in(stem.chars[..arrow.head], keep_apostrophes)
  }

  words_in(stem.chars, keep_apostrophes)
}

fn words_in(stem: [Char], keep_apostrophes: Bool) -> List<Text> {
  // Most stems are plain words, so this saves much of the time.
  if not stem.is_empty() and stem.all(char => char is 'a'..='z' | 'A'..='Z' | '0'..='9') {
    var plain = Text.from_chars(stem)
    plain.lower_from(0)
    return [plain]
  }

  chars = plain_form(signs.as_heard(stem))
  var found = List<Text>(), word = ""
  for at, char in chars {
    if is_apostrophe(char) {  // This comes first, since Unicode counts ʼ as a letter.
      if keep_apostrophes { word.push('\'') }
    } else if is_word_char(char, is_first: word.is_empty()) or is_decimal_point(chars, at) {
      word.push_char(char)
    } else if not is_thousands_comma(chars, at) {
      if not word.is_empty() { found.push(folded(replace(edit word, ""))) }
      if is_spoken_symbol(char) { found.push("{char}") }
    }
  }

  if not word.is_empty() { found.push(folded(word)) }
  found
}

// The gaps between words can't be heard, so "Log in" sounds like "Login". Those between numbers
// can.
pub fn sound(text: Str) -> Sound {
  var heard = "", is_after_digits = false
  for word in words(text) {
    for run in word.char_list().chunks_by(char => unicode.is_digit(char) or char == '.') {
      written = Text.from_chars(run)
      name = name_of(written)
      is_digits = name is none and is_digit_at(run, 0)
      if is_digits and is_after_digits { heard.push(' ') }
      heard.add(name else written)
      is_after_digits = is_digits
    }
  }

  Sound(heard)
}

pub fn is_silent(text: Str) -> Bool {
  claim result == spoken(text).is_empty()

  words(text).is_empty()
}

pub fn starts_with_sign(text: Str) -> Bool { words(text).first() is some(word) and is_sign(word) }

pub fn is_sign(word: Str) -> Bool { word is "<" | ">" | "≤" | "≥" }

const number_names: List<Text> = [
  "zero", "one", "two", "three", "four", "five", "six", "seven", "eight", "nine", "ten",
  "eleven", "twelve",
]

// Digits become names, and not the reverse, since a name can be part of a word, as in "OneDrive".
fn name_of(written: Str) -> Text? {
  if written == "&" { return "and" }
  number = try written.to_int()
  if written != "{number}" { return none }  // as in "007"
  try number_names.get(number)
}

// Emoji become gaps first, since some have letters as their compatibility form, as ℹ and ™ do.
pub fn plain_form(stem: [Char]) -> List<Char> {
  if stem.all(char => Int(char) < 128) { return stem }

  visible = stem.filter(char => not unicode.is_default_ignorable(char))
  without_emoji = visible.map(char => if is_emoji(char) { ' ' } else { char })
  unicode.nfkc(Text.from_chars(without_emoji)).char_list()
}

// The first and last code point of each range, in order.
const emoji_ranges: List<Int> =
  unicode.property_ranges("Extended_Pictographic") else panic("Unicode has the property")

fn is_emoji(char: Char) -> Bool {
  at = emoji_ranges.partition_point(edge => edge < Int(char))
  at % 2 == 1 or emoji_ranges.get(at) == Int(char)
}

fn folded(word: Str) -> Text {
  if word.is_ascii() { word.lower_ascii() } else { unicode.nfkc(unicode.fold_full(word)) }
}

// Letters and numbers are the categories L and N. An accent needs one of those to sit on.
fn is_word_char(char: Char, is_first: Bool) -> Bool {
  category = unicode.category(char)
  category.label[0] is 'L' | 'N' or (not is_first and category is :nonspacing_mark | :spacing_mark)
}

fn is_apostrophe(char: Char) -> Bool { char is '\'' | '’' | '‘' | 'ʼ' }

// Arrows, bullets and icons count as silent, since they don't tell a listener where a link goes.
fn is_spoken_symbol(char: Char) -> Bool {
  char is '&' | '+' | '#' | '%' | '@' | '='
    or signs.is_sign(char)
    or unicode.category(char) is :currency_symbol
}

fn is_decimal_point(chars: [Char], at: Size) -> Bool {
  chars[at] == '.' and is_digit_at(chars, at - 1) and is_digit_at(chars, at + 1)
}

fn is_thousands_comma(chars: [Char], at: Size) -> Bool {
  chars[at] == ','
    and [-1, 1, 2, 3].all(offset => is_digit_at(chars, at + offset))
    and not is_digit_at(chars, at + 4)
}

fn is_digit_at(chars: [Char], at: Int) -> Bool {
  chars.get(at) is some(char) and unicode.is_digit(char)
}
