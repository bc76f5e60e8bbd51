import ./sample_headings { Apostrophe }

expect words("What’s new: R&D, v1.2 (£1,000) »")
  == ["whats", "new", "r", "&", "d", "v1.2", "£", "1000"]

expect words("Mustn’t—it's", keep_apostrophes: true) == ["mustn't", "it's"]

expect is_silent("") and is_silent(" » … ") and is_silent("❤\u{fe0f}") and not is_silent("+")

test "wordings that a listener can't tell apart sound alike" {
  for (one, other) in [
    ("Details", " DETAILS\n"),
    ("Read more", "Read\u{a0}more… →"),
    ("Log in", "Login"),
    ("E-mail", "email"),
    ("Details", "De\u{ad}tails"),
    ("Café", "CAFE\u{301}"),
    ("Straße", "STRASSE"),
    ("Profile", "Ｐroﬁle"),
    ("Q&A", "Q and A"),
    ("Step 2", "Step two"),
    ("Top 1,000", "Top 1000"),
    ("OneDrive", "One Drive"),
    ("Q1", "Q one"),
    ("What's new", "Whatʼs new"),
  ] {
    expect sound(one) == sound(other)
  }
}

test "a symbol or a point is heard in its compatibility form, and an emoji isn't heard" {
  expect sound("Q＆A") == sound("Q&A") and sound("＄１，０００．５") == sound("$1000.5")
  expect sound("C＋＋") != sound("C") and sound("Plan Ⓐ") != sound("Plan Ⓑ")
  expect sound("ℹ\u{fe0f} Details") == sound("Details") and sound("Teams™") == sound("Teams")
  expect sound("Step 1\u{fe0f}\u{20e3}") == sound("Step 1")
}

test "wordings that a listener can tell apart don't" {
  for (one, other) in [
    ("Detail", "Details"),
    ("Résumé", "Resume"),
    ("C++", "C#"),
    ("$5", "£5"),
    ("Section 1.12", "Section 11.2"),
    ("1.2", "1 2"),
    ("Rooms 1,2", "Rooms 12"),
    ("one two", "12"),
    ("20 30", "2030"),
    ("١ ٢", "١٢"),
    ("१.२", "१ २"),
    ("详情", "更多"),
  ] {
    expect sound(one) != sound(other)
  }
}

test "joining two texts with a colon keeps the words of both" (first: Text, second: Text) {
  expect words("{first}: {second}") == words(first) + words(second)
}

// With the space in front, words_in can't take its shortcut for a plain word.
test "a text has the same words by stems as when it's read whole" (text: Text, keep: Bool) {
  expect words(text, keep) == words_in(" {text}".char_list(), keep)
}

fn chars_with(property: Str) -> List<Char> {
  ranges = unicode.property_ranges(property) else panic("Unicode has the property")
  var chars = List<Char>()
  for range in ranges.chunks(2) {
    for code in range[0]..=range[1] {
      chars.push(Char.of(u32(code)) else panic("it isn't a surrogate"))
    }
  }

  chars
}

test "no emoji is heard" {
  for emoji in chars_with("Extended_Pictographic") + chars_with("Emoji_Modifier") {
    expect (emoji, words("{emoji} Pay{emoji}\u{fe0f}")) == (emoji, ["pay"])
  }
}

test "a character at the start of a token is only skipped if it makes no difference" {
  for code in 0..0x30000 {
    char = Char.of(u32(code)) else continue
    if not tokens.is_leader(char) { continue }
    for rest in ["a", "<5", "≤5"] {
      text = "{char}{rest}"
      expect (text, words(text, true)) == (text, words_in(text.char_list(), true))
    }
  }
}

test "every other character is heard as its compatibility form is" {
  emoji = Set.of(chars_with("Extended_Pictographic"))
  for code in 0..0x30000 {
    char = Char.of(u32(code)) else continue
    plain = unicode.nfkd("{char}")
    if plain == "{char}" or emoji.has(char) { continue }
    for (before, after) in [
      ("", ""),
      ("a", "b"),
      ("1", "000"),
      ("<", " 5"),
      ("", "> 5"),
      ("", ">"),
    ] {
      // ₨ is heard as "Rs", but unlike those letters it makes a sign of an angle before it.
      if before == "<" and unicode.category(char) is :currency_symbol { continue }
      expect (char, words("{before}{char}{after}")) == (char, words("{before}{plain}{after}"))
    }
  }
}

type Syllable = drive | one | two | ten | on | e | t | en

test "a gap is heard only between two numbers" (syllables: List<Syllable>, first: u8, second: u8) {
  names = syllables.map(syllable => syllable.name)
  expect sound("{first} {names.join(" ")} x {second}") == sound("{first}{names.join("")}x{second}")
  expect sound("{first} {second}") != sound("{first}{second}")
}

test "a gap or a point is heard between the digits of any script" {
  for digit in chars_with("Nd") {
    expect Set.of(["", " ", "."].map(gap => sound("{digit}{gap}{digit}"))).size == 3
  }
}

test "every apostrophe is heard as a straight one is" (before: Text, after: Text, keep: Bool) {
  for apostrophe in Apostrophe.all {
    expect words("{before}{apostrophe.text}{after}", keep) == words("{before}'{after}", keep)
  }
}
