// A test can't call a spec function, so this says in code what `has_only_words_of` does.
pub fn says_only_words_of(label: Str, own: Link) -> Bool {
  speech.words(label).all(word => {
    speech.words(own.text).has(word) or own.headings.any(heading => speech.words(heading).has(word))
  })
}

// A test does check a claim on each call, so this tries both. That's too slow for generated texts.
fn by_code_and_spec(label: Str, own: Link) -> Bool {
  claim result == has_only_words_of(label, own)

  says_only_words_of(label, own)
}

test "the check on words refuses one from elsewhere, and part of one" {
  more = Link { text: "Read more", headings: ["HR", "Sick pay"], destination: :jump("a") }
  expect by_code_and_spec("Read more: HR, PAY", more)
  expect not by_code_and_spec("Read more about pay", more)
  expect not by_code_and_spec("Read more: Sic", more)
  expect not by_code_and_spec("Read more 2", more)
}
