import ./speech

test "a quoted text is safe to print, has the same words, and shows nothing that was invisible" {
  for code in 0..0x10000 {
    char = Char.of(u32(code)) else continue
    text = "Den{char}tal"
    shown = quoted(text)
    expect (code, speech.words(shown)) == (code, speech.words(text))
    expect not shown.char_list().any(printed => printed.is_unsafe_to_print())
    if unicode.is_default_ignorable(char) { expect not shown.contains("\u{fffd}") }
  }
}
