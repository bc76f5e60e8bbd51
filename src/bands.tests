// Tests that a heading with a band is never cut. The model that's used here draws minus signs too.
import unicode
import server/scenarios
import ./heading_model { ModelHeading, Token }
import ./labels { best_draft }
import ./runs { expect_labels, with_tool }
import ./sample_headings { spellings_of }

// A direction mark isn't printed, and any run of spaces is printed as one.
fn as_printed(text: Str) -> Text { unicode.words(text.replace("\u{200e}", "")).join(" ") }

fn expect_cut_as_modeled(heading: ModelHeading) {
  whole = as_printed(heading.whole())
  is_whole = as_printed(best_draft("Details", heading.text())) == "Details: {whole}"
  expect (heading.text(), is_whole) == (heading.text(), heading.must_stay_whole())

  // A wording is never cut, and has the same decoration dropped.
  expect as_printed(best_draft(heading.text(), "Pay")) == "{whole}: Pay"
}

test "a heading with a band is proposed whole" with scenarios {
  bands: List<Text> = [
    "Fees for staff aged 18 – 25 years in London",
    "Rates for members from 26 to 40 years old",
    "Pay for staff with 5 or more years",
    "Leave for staff with up to 2 years of service",
    "Awards for staff with 30 years or longer",
  ]
  with_tool(() => expect_labels(bands, bands))
}

test "a number with no joiner by it doesn't stop a cut" with scenarios {
  with_tool(
    () => expect_labels(
      [
        "How to apply for the 2026 pay award",
        "Minutes of the meeting of 12 March 2026",
        "How to apply for parental leave",
        "- 4 new fridges for the wet lab",
        "Guide to the pension rules for 2027 –",
      ],
      ["2026 pay award", "12 March 2026", "parental leave", "4 new fridges", "pension rules"],
    )
  )
}

test "two hyphens aren't a joiner, so they don't stop a cut" with scenarios {
  with_tool(
    () => expect_labels(
      ["Fees for staff aged 18 -- 25 years in London", "Parking"],
      ["staff aged 18", "Parking"],
    )
  )
}

test "each joiner keeps a band whole, whatever its case and the punctuation that touches it" {
  for joiner in ["and", "from", "least", "most", "or", "to", "-", "–", "—"] {
    // The spellings that are left out put another word in the joiner's token.
    for spelling in spellings_of(joiner)
        .filter(text => speech.words(text) == speech.words(joiner)) {
      for band in ["{spelling} 18", "18 {spelling}", "18 years {spelling}"] {
        heading = "Parental leave for staff aged {band} over"
        expect best_draft("Details", heading) == "Details: {heading}"
      }
    }
  }
}

test "a long heading stays whole exactly if the model says that it must" (heading: ModelHeading) {
  expect_cut_as_modeled(heading)
}

test "every short run of tokens, at either end of a heading, is cut as the model says" {
  var runs: List<List<Token>> = [[]]
  for _ in 0..4 {
    runs = runs.flat_map(run => Token.all[..5].map(token => run + [token]))
    for run in runs {
      expect_cut_as_modeled(ModelHeading { before: run, after: [], gap: :space })
      expect_cut_as_modeled(ModelHeading { before: [], after: run, gap: :space })
    }
  }
}
