// A slow, plain version of the rules in NOTES.md on what a label keeps around a number. It
// calls none of the program's code, since its table says what each token is.

// A silent token is decoration if it's at one end of a text, unless it's a number's minus sign.
pub table Token | text: Str    | is_silent: Bool | is_number: Bool | is_joiner: Bool {
  word          | "years"      | false           | false           | false
  number        | "18"         | false           | true            | false
  to            | "to"         | false           | false           | true
  hyphen        | "-"          | true            | false           | true
  minus         | "−"          | true            | false           | false
  filler        | "for"        | false           | false           | false
  amount        | "£1,000"     | false           | true            | false
  code          | "(B2)"       | false           | true            | false
  fraction      | "½"          | false           | true            | false
  name          | "five"       | false           | false           | false
  and_or        | "and/or"     | false           | false           | true
  compound      | "day-to-day" | false           | false           | false
  longer_word   | "today"      | false           | false           | false
  en_dash       | "–"          | true            | false           | true
  em_dash       | "—"          | true            | false           | true
  arrow         | "->"         | true            | false           | false
  bullet        | "•"          | true            | false           | false
}

pub table Gap | text: Str {
  space       | " "
  wide        | "\u{a0}\n"
  invisible   | " \u{200e} "
}

pub data ModelHeading { before: List<Token>, after: List<Token>, gap: Gap }

// Every heading has these words between its tokens, so it's long, and has a phrase to be cut to.
const middle: Text = "Guide for parental leave for staff"

pub fn ModelHeading.text(self) -> Text { written(@before, @after, @gap.text) }

// The heading without the decoration at its ends.
pub fn ModelHeading.whole(self) -> Text { written(@kept_before(), @kept_after(), @gap.text) }

pub fn ModelHeading.must_stay_whole(self) -> Bool {
  [@kept_before(), @kept_after()].any(tokens => has_band(tokens) or first_minus(tokens) is not none)
}

fn written(before: [Token], after: [Token], gap: Str) -> Text {
  (before.map(token => Text(token.text)) + [middle] + after.map(token => Text(token.text))).join(
    gap
  )
}

fn ModelHeading.kept_before(self) -> List<Token> {
  first_heard = @before.find_where(token => not token.is_silent) else @before.size
  @before[min(first_heard, first_minus(@before) else first_heard)..]
}

fn ModelHeading.kept_after(self) -> List<Token> {
  @after[..(@after.find_last_where(token => not token.is_silent) else -1) + 1]
}

fn has_band(tokens: [Token]) -> Bool {
  for number_at, number in tokens {
    for joiner_at, joiner in tokens {
      if number.is_number and joiner.is_joiner and joiner_at - number_at is -1 | 1 | 2 {
        return true
      }
    }
  }

  false
}

// The other numbers don't start with their digit.
fn first_minus(tokens: [Token]) -> Size? {
  for at, token in tokens {
    if token is :minus and tokens.get(at + 1) is some(:number | :fraction) { return at }
  }

  none
}
