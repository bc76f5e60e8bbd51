// Tests that a heading with a negation is never cut, and that a word which looks like one doesn't
// count.
import server/scenarios { run_command }
import ./audit { Audit }
import ./key_phrases { shortened }
import ./runs { expect_labels, proposals, with_tool }
import ./sample_headings { Negation, heading_with, negative_words, spellings_of }
import ./samples { link, page, read_site }
import ./text_report

type Footnote = u8 where it < 10

fn marks_for(footnotes: [Footnote]) -> Text {
  Text.from_chars(footnotes.map(footnote => "⁰¹²³⁴⁵⁶⁷⁸⁹".char_list()[footnote]))
}

type Place = a | b | c
type Heading = negated | long | short
data SampleLink { is_on_both_pages: Bool, place: Place, headings: List<Heading> }

test "a negation keeps a heading whole, whatever its case and the punctuation next to it" {
  for word in negative_words + ["mustn't", "didn’t", "n't", "no\u{ad}body", "ｎｏｎｅ", "do'nt"] {
    for spelling in spellings_of(word) {
      for position in [0, 3, 7] {
        heading = heading_with(spelling, u8(position))
        expect shortened([heading]) == [heading]
      }
    }
  }
}

test "a negation keeps a heading whole, whatever footnote marks are before or after it" (
  negation: Negation,
  before: List<Footnote>,
  after: List<Footnote>,
  position: u8,
) {
  for spelling in spellings_of("{marks_for(before)}{negation.text()}{marks_for(after)}") {
    heading = heading_with(spelling, position)
    expect shortened([heading]) == [heading]
  }
}

test "a negation is found with any curly apostrophe" {
  for word in ["mustnʼt", "mustn‘t"] {
    heading = "Staff {word} try to reset tripped fire alarms safely"
    expect shortened([heading]) == [heading]
  }
}

test "part of a word isn't a negation, and nor is an nt with no apostrophe" {
  for word in [
    "payment",
    "notice",
    "north",
    "nonetheless",
    "minor",
    "casino",
    "notice¹",
    "no1",
    "no\u{ad}tice",
    "mustnt",
    "tenant's",
    "n'th",
    "plan t",
    "plan-t",
    "plan 't'",
  ] {
    for spelling in spellings_of(word) {
      expect shortened(["How to reset tripped fire alarms safely for {spelling}"])
        == ["reset tripped fire alarms safely"]
    }
  }
}

test "a heading with a negation is proposed whole" with scenarios {
  conflicts: List<List<Text>> = [
    ["Staff mustn't attempt to reset tripped fire alarms", "Parking"],
    [
      "What to do if you didn’t get a pay rise",
      "WHY YOU SHOULDN'T REPLY TO UNEXPECTED PASSWORD EMAILS",
      "If you haven't, sign up for annual flu jabs",
    ],
    [
      "Nobody is allowed to prop open fire doors",
      "None of the staff car parks are open",
      "Neither of the goods lifts is working today",
      "Nothing to pay for annual flu jabs",
    ],
    ["Nobody's allowed to prop open fire doors", "You shouldn’t've tried to reset fire alarms"],
  ]
  with_tool(() => {
    for headings in conflicts { expect_labels(headings, headings) }
  })
}

test "a word that only looks like a negation doesn't stop a cut" with scenarios {
  negated = "Rules for staff who dont pay into the pension scheme"
  with_tool(
    () => expect_labels(
      [
        "Notice of payment for the student grant",
        "Changes to the north entrance from March",
        negated,
      ],
      ["student grant", "north entrance", negated],
    )
  )
}

test "a footnote mark doesn't hide a negation, or make one" with scenarios {
  warnings: List<Text> = [
    "It is not¹ safe for you to reset tripped fire alarms",
    "Staff mustn't² reset the tripped smoke alarms",
  ]
  with_tool(
    () => expect_labels(
      warnings + ["Notice¹ of payment for the student grant"],
      warnings + ["student grant"],
    )
  )
}

test "an outer heading with a negation is proposed whole" with scenarios {
  input = page("hr/", [
    link("Details", "a", ["Staff who weren't in the company pension scheme", "Forms"]),
    link("Details", "b", ["Staff who are in the union savings plan", "Forms"]),
  ])
  with_tool(() => {
    expect proposals(run_command("", input: input).stdout) == [
      `Proposed label: "Details: Staff who weren't in the company pension scheme"`,
      `Proposed label: "Details: union savings plan"`,
    ]
  })
}

test "a shared problem's label keeps a heading with a negation whole" with scenarios {
  lifts = "Visitors shouldn't try to use fire lifts during alarms"
  footer = [
    link("More", "/lifts", [lifts]),
    link("More", "/leave", ["How to apply for parental leave"]),
  ]
  on_each_page: List<Text> = [
    "Proposed label: \"More: {lifts}\"",
    `Proposed label: "More: parental leave"`,
  ]
  with_tool(() => {
    expect proposals(run_command("", input: page("a/", footer) + page("b/", footer)).stdout)
      == [
        "Proposed on all of them: \"More: {lifts}\"",
        `Proposed on all of them: "More: parental leave"`,
      ]
        + on_each_page
        + on_each_page
  })
}

test "a superscript letter isn't a footnote mark, so it hides a negation" with scenarios {
  with_tool(
    () => expect_labels(
      ["Do notᵃ attempt to reset tripped fire alarms", "Parking"],
      ["reset tripped fire alarms", "Parking"],
    )
  )
}

test "any label in the report has all of a heading with a negation, or none of it" (
  negation: Negation,
  spelling: u8,
  position: u8,
  samples: List<SampleLink>,
) {
  spellings = spellings_of(negation.text())
  heading = heading_with(spellings[Int(spelling) % spellings.size], position)
  footer: List<Text> = [link("More", "/a", [heading]), link("More", "/b", ["Parking"])]
  var first = copy footer, second = copy footer
  for sample in samples {
    drawn = link("Details", "/{sample.place.name}", sample.headings.map(kind => match kind {
      :negated => heading
      :long => "How we pay for parental leave"
      :short => "Forms"
    }))

    first.push(drawn)
    if sample.is_on_both_pages { second.push(drawn) }
  }

  site = read_site(page("first", first) + page("second", second))

  // Punctuation at the end of a heading may be dropped, so this compares words.
  words = speech.words(heading)
  whole = words.join(" ")
  labels = proposals(text_report.write(Audit.of(site)))
    .map(line => speech.words(line.cut('"').1 else "").join(" "))
  expect labels.count(label => label == "more {whole}") == 3  // once as shared, and on each page
  for label in labels {
    expect not speech.words(label.replace(whole, "")).any(w => words.has(w))
  }
}
