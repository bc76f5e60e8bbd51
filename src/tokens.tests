import unicode

expect find_stems("» Pay: 1,000?! (v1.2)".char_list()).map(stem => Text.from_chars(stem.chars))
  == ["Pay", "1,000", "(v1.2)"]

expect trim_end("Pay!?", char => char == '?') == "Pay!" and trim_end("Pay!?", _ => true) == "Pay"
expect join([], ':') == "" and join(["a", "b", "c"], ',') == "a, b, c"

test "a text is split at any kind of space" (first: Text, second: Text) {
  text = "{first}\u{a0}\n{second}"
  chars = text.char_list()
  tokens = Tokens.of(chars)
  expected = unicode.words(text).map(token => Text(token))
  expect List.filled_by(tokens.size(), at => tokens.text(at)) == expected
  expect tokens.excerpt(0, tokens.size()) == expected.join(" ")
}
