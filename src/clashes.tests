import ./speech

fn choice(text: Str, fragment: Str) -> Choice {
  Choice { sound: speech.sound(text), destination: :jump(fragment) }
}

expect find([]) == []

expect find([choice("More", "a"), choice("more", "a"), choice("Less", "b")])
  == [false, false, false]

expect find([choice("More", "a"), choice("More", "a"), choice("more", "b"), choice("Less", "a")])
  == [true, true, true, false]

expect first_rivals([
  choice("More", "a"),
  choice("More", "b"),
  choice("More", "c"),
  choice("More", "a"),
  choice("Less", "b"),
]) == [1, 0, 0, 1, none]
