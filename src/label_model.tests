// A slow, plain version of the rules for conflicts and labels in NOTES.md. It calls none of the
// program's code, since its table says how each phrase is written, heard and cut.
import ./pages { Destination, Link }

pub table Phrase | text: Str                  | tidied: Str                | heard: Str            | cut: Str {
  more           | "More"                     | "More"                     | "more"                | ""
  more_too       | "» MORE…"                  | "MORE"                     | "more"                | ""
  more_pay       | "more pay"                 | "more pay"                 | "morepay"             | ""
  pay            | "Pay"                      | "Pay"                      | "pay"                 | ""
  pay_too        | " PAY: "                   | "PAY"                      | "pay"                 | ""
  rates          | "Rates"                    | "Rates"                    | "rates"               | ""
  pay_rates      | "Pay  rates"               | "Pay rates"                | "payrates"            | ""
  payrates       | "Payrates"                 | "Payrates"                 | "payrates"            | ""
  step_2         | "Step 2"                   | "Step 2"                   | "step2"               | ""
  step_two       | "Step two"                 | "Step two"                 | "step2"               | ""
  guide          | "A guide to the pay rates" | "A guide to the pay rates" | "aguidetothepayrates" | "pay rates"
  sick           | "How to ask for sick pay?" | "How to ask for sick pay"  | "howtoaskforsickpay"  | "sick pay"
  under          | "» < 5"                    | "< 5"                      | "<5"                  | ""
  at_most        | "≤5 >"                     | "≤5"                       | "≤5"                  | ""
  at_most_too    | "<= 5"                     | "<= 5"                     | "≤5"                  | ""
  arrow          | "-> 5"                     | "5"                        | "5"                   | ""
  band           | "Sick pay for > 5 days"    | "Sick pay for > 5 days"    | "sickpayfor>5days"    | ""
  silent         | "»"                        | ""                         | ""                    | ""
}

// Half of the wordings sound alike, and another sounds like one of their labels.
pub table Wording | phrase: Phrase {
  more            | :more
  more_too        | :more_too
  more_pay        | :more_pay
  silent          | :silent
}

pub table Place | href: Str          | shown: Str {
  pay           | "/pay"             | "the page http://i.test/pay"
  own_list      | "#list"            | "#list within the same page"
  mail          | "mailto:hr@i.test" | "the action mailto:hr@i.test"
  broken        | "//["              | "the invalid address //["
}

pub type Headings = List<Phrase> where it.size <= 4
pub data ModelLink { wording: Wording, place: Place, headings: Headings }

// Labels depend only on which places differ and which are valid, so a jump stands for a valid one.
pub fn ModelLink.real(self) -> Link {
  destination: Destination = if @place is :broken { :invalid("//[") } else { :jump(@place.name) }
  Link {
    text: @wording.phrase.text,
    headings: @headings.map(heading => Text(heading.text)),
    destination,
  }
}

// Gives the link's label, or the name of the reason that it has none, or "" if it's in no conflict.
pub fn ModelLink.outcome(self, page: [ModelLink]) -> Text {
  if @rivals(page, 0).is_empty() { return "" }
  if @obstacle(page) is some(reason) { return reason }

  taken = page.filter(other => other.place != @place).flat_map(other => {
    other.drafts(page).map(draft => draft.heard) + [Text(other.heard())]
  })

  @drafts(page).first_where(draft => not taken.has(draft.heard))?.text else "label_taken"
}

data Label { text: Text, heard: Text }

fn ModelLink.heard(self) -> Str { @wording.phrase.heard }

// The headings that count, going outward from the link.
fn ModelLink.outward(self) -> List<Phrase> {
  @headings.reversed().filter(heading => heading.heard != "" and heading.heard != @heard())
}

// The links to other places that sound like this one, as do their nearest `depth` headings.
fn ModelLink.rivals(self, page: [ModelLink], depth: Size) -> List<ModelLink> {
  nearest = @outward().first_items(depth).map(heading => heading.heard)
  page.filter(other => {
    other.place != @place
      and other.heard() == @heard()
      and other.outward().first_items(depth).map(heading => heading.heard) == nearest
  })
}

fn ModelLink.obstacle(self, page: [ModelLink]) -> Text? {
  if @place is :broken { return "invalid_address" }
  if @wording is :silent { return "no_wording" }
  if @rivals(page, @outward().size).is_empty() { none } else { "same_headings" }
}

fn ModelLink.drafts(self, page: [ModelLink]) -> List<Label> {
  if @rivals(page, 0).is_empty() or @obstacle(page) is not none { return [] }

  var needed = List<Phrase>(), with_spare = List<Phrase>()
  for depth, heading in @outward() {
    is_needed = @rivals(page, depth) != @rivals(page, depth + 1)
    if is_needed or with_spare.size == needed.size { with_spare.insert(0, heading) }
    if is_needed { needed.insert(0, heading) }
  }

  in_conflict = page.filter(other => other.heard() == @heard()).flat_map(other => other.outward())
  [
    @label(needed.map(heading => shortest(heading, in_conflict))),
    @label(needed.map(heading => whole(heading))),
    @label(with_spare.map(heading => whole(heading))),
  ]
}

fn ModelLink.label(self, parts: [Label]) -> Label {
  Label {
    text: "{@wording.phrase.tidied}: {parts.map(part => part.text).join(", ")}",
    heard: @heard() + parts.map(part => part.heard).join(""),
  }
}

fn whole(heading: Phrase) -> Label { Label { text: heading.tidied, heard: heading.heard } }

fn shortest(heading: Phrase, in_conflict: [Phrase]) -> Label {
  others = in_conflict.filter(other => other.heard != heading.heard)
  has_own_word = heading.cut.words().any(word => {
    others.all(other => not other.tidied.lower_ascii().words().has(word))
  })

  if not has_own_word { return whole(heading) }
  Label { text: heading.cut, heard: heading.cut.replace(" ", "") }
}
