// Tests comparison signs and arrows: how they're heard, what a label keeps of them, and what the
// report then shows.
import server/scenarios { CommandResult, run_command }
import ./audit { Audit }
import ./labels { best_draft, tidy }
import ./runs { expect_labels, proposals, with_tool }
import ./samples { link, page, read_site }
import ./sign_model { Scrap, signs_in }
import ./speech { sound, words }
import ./text_report

fn expect_signs_as_modeled(text: Str) {
  (signs, stretches) = sign_model.cut_at_signs(sign_model.with_hyphen_arrows(text))
  var expected = List<Text>()
  for at, stretch in stretches {
    expected.append(words(stretch.replace("<", " ").replace(">", " ")))
    if signs.get(at) is some(sign) { expected.push(sign.heard) }
  }

  expect (text, words(text)) == (text, expected)
}

// Returns the printed label of a link that needs both of its headings.
fn label_under(wording: Str, outer: Str, inner: Str) -> Text {
  links = [link(wording, "a", [outer, inner]), link(wording, "b", [inner]), link(wording, "c")]
  site = read_site(page("", links))
  [proposal] = proposals(text_report.write(Audit.of(site))) else panic("only it has a label")
  proposal.trim_prefix(`Proposed label: "`).trim_suffix(`"`)
}

type Ends = (List<Scrap>, List<Scrap>)

fn between(ends: Ends, middle: Str) -> Text {
  "{sign_model.text_of(ends.0)} {middle} {sign_model.text_of(ends.1)}"
}

test "each comparison sign is a word, and no other angle or silent arrow is heard" (
  scraps: List<Scrap>,
) {
  expect_signs_as_modeled(sign_model.text_of(scraps))
}

test "every short text has the signs that the model finds" {
  var texts: List<Text> = [""]
  for _ in 0..5 {
    texts = texts.flat_map(text => Scrap.all[..10].map(scrap => text + scrap.text))
    for text in texts { expect_signs_as_modeled(text) }
  }
}

test "two bands sound alike exactly if their signs mean the same" {
  (one, other) = (each(sign_model.Sign.all), each(sign_model.Sign.all))
  for amount in ["5", "20", "£500", "₨500", "٥", "½"] {
    band = sound("Grade 20 {one.written} {amount}")
    expect (band == sound("Grade 20{other.written}{amount}")) == (one.heard == other.heard)
    for phrase in ["", "=", "less than", "more than", "greater than", "at most", "at least"] {
      expect band != sound("Grade 20 {phrase} {amount}")
    }
  }
}

test "wordings that differ only by a silent arrow sound alike" (first: Text, second: Text) {
  for arrow in sign_model.Arrow.all {
    for gap in ["", " "] {
      mark = "{gap}{arrow.text}{gap}"
      expect sound("{first}x{mark}") == sound("{first}x")
      expect sound("{mark}x{second}") == sound("x{second}")
      expect sound("{first}x{mark}x{second}") == sound("{first}x x{second}")
    }
  }
}

test "decoration in front of a sign is dropped, even if it touches the sign" {
  band = "{each(sign_model.Sign.all).written}{each("", " ")}5 years"
  for decoration in ["» ", "-> ", "> ", "»", "•", "> →", "✅\u{fe0f}", "–", "**"] {
    expect tidy("{decoration}{band}") == band
  }

  expect tidy("» ({band})") == "({band})" and tidy("«{band}»") == "«{band}»"
  expect tidy("\"{band}\"") == "\"{band}\"" and tidy("•Pay•{band}") == "•Pay•{band}"
}

expect tidy("->≥ grade C") == "≥ grade C" and tidy("»->5 years") == "»->5 years"

test "an arrow at the end leaves no trace, whatever is before it" (scraps: List<Scrap>) {
  text = "More{sign_model.text_of(scraps)}"
  for arrow in sign_model.Arrow.all {
    // Without a gap, the text's last character could be part of the shaft.
    is_apart = text.replace("\u{200e}", "").char_list().last() != arrow.shaft
    for ending in ["", ".", " »", "->"] {
      expect tidy("{text} {arrow.text}{ending}") == tidy(text)
      if is_apart { expect tidy("{text}{arrow.text}{ending}") == tidy(text) }
    }
  }
}

test "a cut never parts an arrow that's heard from its number" {
  band = "{each("", "service ", "service")}{each("=>", "==>", "＝＞")}{each("", " ", " \u{200e} ")}5 years"
  label = best_draft("Details", "Pay for staff with {band}: 2027 for you")
  expect label == "Details: {band}"
}

test "a label keeps the comparison sign at the start of its heading" with scenarios {
  input = page("hr/", [link("More", "/p1", ["≤ 5 years"]), link("More", "/p2", ["Parking"])])
  expected = """
    Checked 2 links on 1 page. Found 1 conflict on 1 page.
    Proposed 2 labels, and left 0 links for a person.

    Page http://i.test/hr/
      "More" leads to 2 places:
        the page http://i.test/p1
          link 1, "More", under "≤ 5 years"
            Proposed label: "More: ≤ 5 years"
        the page http://i.test/p2
          link 2, "More", under "Parking"
            Proposed label: "More: Parking"

    """
  with_tool(() => {
    expect run_command("", input: input) == CommandResult { exit_code: 1, stdout: expected }
  })
}

test "a comparison sign sets a heading apart" with scenarios {
  bands: List<Text> = ["< 5 years", "> 5 years", "5 years", "Orders > £500", "Orders < £500"]
  with_tool(() => expect_labels(bands + ["» ≥ grade C"], bands + ["≥ grade C"]))
}

test "links that differ by a comparison sign don't conflict" with scenarios {
  input = page("hr/", [
    link("< 5 years", "short"),
    link("> 5 years", "long"),
    link("5 years", "five"),
    link("≤ 5 years", "up-to"),
  ])
  with_tool(() => {
    expect run_command("", input: input)
      == CommandResult { stdout: "Checked 4 links on 1 page. Found no conflicts.\n" }
  })
}

test "a sign sounds the same however it's written, and is kept as it's written" with scenarios {
  input = page("hr/", [
    link("<5 years", "pay", ["Pay"]),
    link("< 5 years", "leave", ["Leave"]),
    link("Details", "a", ["<= 10 days"]),
    link("Details", "b", ["≤ 10 days"]),
    link("Details", "c", [">= 10 days"]),
  ])
  with_tool(() => {
    report = run_command("", input: input).stdout
    expect report.starts_with("Checked 5 links on 1 page. Found 2 conflicts on 1 page.")
    expect report.count("Needs a person: its headings don't set it apart.") == 2
    expect proposals(report) == [
      `Proposed label: "<5 years: Pay"`,
      `Proposed label: "< 5 years: Leave"`,
      `Proposed label: "Details: >= 10 days"`,
    ]
  })
}

test "a heading with a comparison sign is proposed whole" with scenarios {
  whole: List<Text> = ["Approval for > 10 days of annual leave", "Rules for service of ≤ 5 years"]
  with_tool(
    () => expect_labels(whole + ["How to apply for parental leave"], whole + ["parental leave"])
  )
}

test "an arrow, or an angle before no number, is still decoration" with scenarios {
  input = page("hr/", [
    link("More >", "a", ["-> 2027 calendar"]),
    link("> More", "b", [">> 2026 calendar"]),
    link("More", "c", ["> Parking >"]),
  ])
  with_tool(() => {
    expect proposals(run_command("", input: input).stdout) == [
      `Proposed label: "More: 2027 calendar"`,
      `Proposed label: "More: 2026 calendar"`,
      `Proposed label: "More: Parking"`,
    ]
  })
}

test "an arrow made with = is silent, and a label drops all of an arrow" with scenarios {
  input = page("hr/", [
    link("More =>", "a", ["Pay"]),
    link("More", "b", ["Tax"]),
    link("More==>", "c", ["Leave =>"]),
    link("More->", "d", ["Travel"]),
  ])
  with_tool(() => {
    result = run_command("", input: input)
    expect result.exit_code == 1 and result.stdout.contains(`"More =>" leads to 4 places:`)
    expect proposals(result.stdout) == [
      `Proposed label: "More: Pay"`,
      `Proposed label: "More: Tax"`,
      `Proposed label: "More: Leave"`,
      `Proposed label: "More: Travel"`,
    ]
  })
}

test "=> is heard before a number, and so is any other =" with scenarios {
  wordings = ["=> 5 years", "5 years", "Total = net", "Total net", "<= Back", "Back"]
  input = page("hr/", List.filled_by(wordings.size, at => link(wordings[at], "n{at}", ["Pay"])))
  with_tool(() => {
    expect run_command("", input: input)
      == CommandResult { stdout: "Checked 6 links on 1 page. Found no conflicts.\n" }
    expect_labels(
      ["=> 5 years", "5 years", "Pay for staff with => 8 months of service", "Orders==> £500"],
      ["=> 5 years", "5 years", "=> 8 months", "Orders==> £500"],
    )
  })
}

test "a shared problem's label keeps its comparison sign" with scenarios {
  band = link("More", "/p1", ["> £500"])
  input = page("hr/", [band, link("More", "/p2", ["Parking"])])
    + page("finance/", [band, link("More", "/p3", ["Travel"])])
  with_tool(() => {
    expect proposals(run_command("", input: input).stdout) == [
      `Proposed on all of them: "More: > £500"`,
      `Proposed label: "More: > £500"`,
      `Proposed label: "More: Parking"`,
      `Proposed label: "More: > £500"`,
      `Proposed label: "More: Travel"`,
    ]
  })
}

test "a label keeps the < of <=>" with scenarios {
  input = page("hr/", [link("More<=>", "a", ["Pay"]), link("More", "b", ["Tax"])])
  with_tool(() => {
    expect proposals(run_command("", input: input).stdout)
      == [`Proposed label: "More<: Pay"`, `Proposed label: "More: Tax"`]
  })
}

test "a label has just the signs of its wording and headings, as written, and cuts none off" (
  wording_ends: Ends,
  outer_ends: Ends,
  inner_ends: Ends,
) {
  wording = between(wording_ends, "Go")
  outer = between(outer_ends, "Rules for the annual leave of staff")
  inner = between(inner_ends, "How to claim for rail fares")
  label = label_under(wording, outer, inner)
  expect signs_in(label) == signs_in(wording) + signs_in(outer) + signs_in(inner)
  for whole in [wording] + [outer, inner].filter(heading => not signs_in(heading).is_empty()) {
    expect words(label).join(" ").contains(words(whole).join(" "))
  }
}
