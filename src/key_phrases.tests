fn shortened(headings: [Text]) -> List<Text> {
  vocabulary = Vocabulary.of(headings)
  headings.map(heading => vocabulary.shorten(heading))
}

expect phrases("Pay day: a guide to tax codes — 2027 edition")
  == ["Pay day", "guide", "tax codes", "2027 edition"]

test "a long heading is cut to the phrase that sets it apart" {
  expect shortened([
    "How to apply for parental leave",
    "How to apply for sick leave",
    "Ask for a desk",
  ]) == ["parental leave", "sick leave", "Ask for a desk"]
  expect shortened([
    "New pay rates for staff in Leeds office",
    "New pay rates for staff in York office",
  ]) == ["Leeds office", "York office"]
}

test "a heading that several links share is still cut" {
  heading = "Changes to the parking rules from March"
  expect shortened([heading, heading]) == ["parking rules", "parking rules"]
}

test "a capital A that names something isn't a filler" {
  expect shortened(["What to do about the Building A lifts", "Parking"])[0] == "Building A lifts"
}

test "a heading is left whole if no phrase could stand for it" {
  for headings in [
    ["Flights from New York to Los Angeles", "Flights from Los Angeles to New York"],
    ["Rules for staff who aren’t in the pension scheme", "Parking"],
    ["Guide to the office in Leeds", "Parking"],
    ["Forms to sign (new starters and leavers)", "Parking"],
  ] {
    texts = headings.map(heading => Text(heading))
    expect shortened(texts) == texts
  }
}
