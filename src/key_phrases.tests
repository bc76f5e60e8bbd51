// Tests where a long heading is cut. Each reason that one stays whole has its own tests, in
// negations.tests, bands.tests, minus_signs.tests and signs.tests.
import server/scenarios { CommandResult, run_command }
import ./runs { expect_labels, with_tool }
import ./samples { link, page }

pub fn shortened(headings: [Text]) -> List<Text> {
  vocabulary = Vocabulary.of(headings)
  headings.map(heading => vocabulary.shorten(heading, "Details"))
}

expect phrases("Pay day: a guide to tax codes — 2027 edition")
  == ["Pay day", "guide", "tax codes", "2027 edition"]

test "a long heading is cut to the phrase that sets it apart" {
  expect shortened([
    "How to apply for parental leave",
    "How to apply for sick leave",
    "Ask for a desk",
  ]) == ["parental leave", "sick leave", "Ask for a desk"]
  expect shortened([
    "New pay rates for staff in Leeds office",
    "New pay rates for staff in York office",
  ]) == ["Leeds office", "York office"]
}

test "a heading that several links share is still cut" {
  heading = "Changes to the parking rules from March"
  expect shortened([heading, heading]) == ["parking rules", "parking rules"]
}

test "of two headings that sound alike, the words of both count, whichever is first" {
  guide = "A guide to the pay rates"
  expect shortened([guide, "Payrates", "Pay rates"])[0] == guide
  expect shortened([guide, "Pay rates", "Payrates"])[0] == guide
}

test "a capital A that names something isn't a filler" {
  expect shortened(["What to do about the Building A lifts", "Parking"])[0] == "Building A lifts"
}

// What comes before a capital letter, and whether a heading can be cut at its punctuation.
table Lead    | text: Str     | is_pause: Bool {
  word        | "block"       | false
  filler      | "to"          | false
  full_stop   | "parking."    | false
  invisible   | "to \u{200e}" | false
  comma       | "parking,"    | true
  colon       | "parking:"    | true
  semicolon   | "parking;"    | true
  question    | "what for?"   | true
  exclamation | "new!"        | true
  dash        | "parking –"   | true
  bar         | "parking |"   | true
}

type Affix = u8 where it < 9
data Lettered { lead: Lead, affix: Affix, is_followed: Bool }

// Each of these has an X where the letter goes.
const letter_spellings: List<Text> = ["X", "X:", "X,", "X.", "X*", "‘X’", "(X)", "X's", "X\u{200e}"]

test "a capital A is cut as a B is, or as an a is if it opens the heading or follows a pause" (
  opening: Affix?,
  letters: List<Lettered>,
) {
  var written = List<Text>(), plain = List<Text>()
  if opening is some(affix) {
    written.push(letter_spellings[affix].replace("X", "A"))
    plain.push(letter_spellings[affix].replace("X", "a"))
  }

  for letter in letters {
    template = "{letter.lead.text} {letter_spellings[letter.affix]}"
      + if letter.is_followed { " level" } else { "" }
    written.push(template.replace("X", "A"))
    plain.push(template.replace("X", if letter.lead.is_pause { "a" } else { "B" }))
  }

  expect phrases(written.join(" ")) == phrases(plain.join(" ")).map(text => text.replace("B", "A"))
}

test "a heading is left whole if no phrase could stand for it" {
  for headings in [
    ["Flights from New York to Los Angeles", "Flights from Los Angeles to New York"],
    ["Rules for staff who aren’t in the pension scheme", "Parking"],
    ["Guide to the office in Leeds", "Parking"],
    ["Forms to sign (new starters and leavers)", "Parking"],
  ] {
    texts = headings.map(heading => Text(heading))
    expect shortened(texts) == texts
  }
}

test "a name keeps its A, and an article is still dropped" with scenarios {
  with_tool(
    () => expect_labels(
      [
        "Vaccination against hepatitis A: how to book",
        "Screening against hepatitis B: how to book",
        "Guide to A level results for staff",
        "A guide to the pay rates",
        "Parking: A note for staff and site visitors",
      ],
      [
        "Vaccination against hepatitis A",
        "Screening against hepatitis B",
        "A level results",
        "pay rates",
        "site visitors",
      ],
    )
  )
}

test "an arrow, a minus sign and a joiner each keep their number in a label" with scenarios {
  input = page("hr/", [
    link("Details", "a", ["Pay for staff with => 8 months of service"]),
    link("Details", "b", ["•− 80 °C freezers"]),
    link("Details", "c", ["Leave for staff with 5 and/or 6 children"]),
    link("Details", "d", ["Guide to day-to-day claims for 2027"]),
  ])
  expected = """
    Checked 4 links on 1 page. Found 1 conflict on 1 page.
    Proposed 4 labels, and left 0 links for a person.

    Page http://i.test/hr/
      "Details" leads to 4 places:
        the page http://i.test/hr/a
          link 1, "Details", under "Pay for staff with => 8 months of service"
            Proposed label: "Details: => 8 months"
        the page http://i.test/hr/b
          link 2, "Details", under "•− 80 °C freezers"
            Proposed label: "Details: − 80 °C freezers"
        the page http://i.test/hr/c
          link 3, "Details", under "Leave for staff with 5 and/or 6 children"
            Proposed label: "Details: Leave for staff with 5 and/or 6 children"
        the page http://i.test/hr/d
          link 4, "Details", under "Guide to day-to-day claims for 2027"
            Proposed label: "Details: day-to-day claims"

    """
  with_tool(() => {
    expect run_command("", input: input) == CommandResult { exit_code: 1, stdout: expected }
  })
}
