import ./sample_headings { Negation, heading_with, negative_words, spellings_of }

fn shortened(headings: [Text]) -> List<Text> {
  vocabulary = Vocabulary.of(headings)
  headings.map(heading => vocabulary.shorten(heading, "Details"))
}

expect phrases("Pay day: a guide to tax codes — 2027 edition")
  == ["Pay day", "guide", "tax codes", "2027 edition"]

test "a long heading is cut to the phrase that sets it apart" {
  expect shortened([
    "How to apply for parental leave",
    "How to apply for sick leave",
    "Ask for a desk",
  ]) == ["parental leave", "sick leave", "Ask for a desk"]
  expect shortened([
    "New pay rates for staff in Leeds office",
    "New pay rates for staff in York office",
  ]) == ["Leeds office", "York office"]
}

test "a heading that several links share is still cut" {
  heading = "Changes to the parking rules from March"
  expect shortened([heading, heading]) == ["parking rules", "parking rules"]
}

test "of two headings that sound alike, the words of both count, whichever is first" {
  guide = "A guide to the pay rates"
  expect shortened([guide, "Payrates", "Pay rates"])[0] == guide
  expect shortened([guide, "Pay rates", "Payrates"])[0] == guide
}

test "a capital A that names something isn't a filler" {
  expect shortened(["What to do about the Building A lifts", "Parking"])[0] == "Building A lifts"
}

// What comes before a capital letter, and whether a heading can be cut at its punctuation.
table Lead    | text: Str     | is_pause: Bool {
  word        | "block"       | false
  filler      | "to"          | false
  full_stop   | "parking."    | false
  invisible   | "to \u{200e}" | false
  comma       | "parking,"    | true
  colon       | "parking:"    | true
  semicolon   | "parking;"    | true
  question    | "what for?"   | true
  exclamation | "new!"        | true
  dash        | "parking –"   | true
  bar         | "parking |"   | true
}

type Affix = u8 where it < 9
data Lettered { lead: Lead, affix: Affix, is_followed: Bool }

// Each of these has an X where the letter goes.
const letter_spellings: List<Text> = ["X", "X:", "X,", "X.", "X*", "‘X’", "(X)", "X's", "X\u{200e}"]

test "a capital A is cut as a B is, or as an a is if it opens the heading or follows a pause" (
  opening: Affix?,
  letters: List<Lettered>,
) {
  var written = List<Text>(), plain = List<Text>()
  if opening is some(affix) {
    written.push(letter_spellings[affix].replace("X", "A"))
    plain.push(letter_spellings[affix].replace("X", "a"))
  }

  for letter in letters {
    template = "{letter.lead.text} {letter_spellings[letter.affix]}"
      + if letter.is_followed { " level" } else { "" }
    written.push(template.replace("X", "A"))
    plain.push(template.replace("X", if letter.lead.is_pause { "a" } else { "B" }))
  }

  expect phrases(written.join(" ")) == phrases(plain.join(" ")).map(text => text.replace("B", "A"))
}

test "a heading is left whole if no phrase could stand for it" {
  for headings in [
    ["Flights from New York to Los Angeles", "Flights from Los Angeles to New York"],
    ["Rules for staff who aren’t in the pension scheme", "Parking"],
    ["Guide to the office in Leeds", "Parking"],
    ["Forms to sign (new starters and leavers)", "Parking"],
  ] {
    texts = headings.map(heading => Text(heading))
    expect shortened(texts) == texts
  }
}

test "a negation keeps a heading whole, whatever its case and the punctuation next to it" {
  for word in negative_words + ["mustn't", "didn’t", "n't", "no\u{ad}body", "ｎｏｎｅ", "do'nt"] {
    for spelling in spellings_of(word) {
      for position in [0, 3, 7] {
        heading = heading_with(spelling, u8(position))
        expect shortened([heading]) == [heading]
      }
    }
  }
}

type Footnote = u8 where it < 10

fn marks_for(footnotes: [Footnote]) -> Text {
  Text.from_chars(footnotes.map(footnote => "⁰¹²³⁴⁵⁶⁷⁸⁹".char_list()[footnote]))
}

test "a negation keeps a heading whole, whatever footnote marks are before or after it" (
  negation: Negation,
  before: List<Footnote>,
  after: List<Footnote>,
  position: u8,
) {
  for spelling in spellings_of("{marks_for(before)}{negation.text()}{marks_for(after)}") {
    heading = heading_with(spelling, position)
    expect shortened([heading]) == [heading]
  }
}

test "a negation is found with any curly apostrophe" {
  for word in ["mustnʼt", "mustn‘t"] {
    heading = "Staff {word} try to reset tripped fire alarms safely"
    expect shortened([heading]) == [heading]
  }
}

test "part of a word isn't a negation, and nor is an nt with no apostrophe" {
  for word in [
    "payment",
    "notice",
    "north",
    "nonetheless",
    "minor",
    "casino",
    "notice¹",
    "no1",
    "no\u{ad}tice",
    "mustnt",
    "tenant's",
    "n'th",
    "plan t",
    "plan-t",
    "plan 't'",
  ] {
    for spelling in spellings_of(word) {
      expect shortened(["How to reset tripped fire alarms safely for {spelling}"])
        == ["reset tripped fire alarms safely"]
    }
  }
}
