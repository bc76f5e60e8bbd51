import ./label_model { Headings, ModelLink }
import ./label_promises { says_only_words_of }

fn link(text: Str, place: Str, headings: [Text] = []) -> Link {
  Link { text, headings, destination: :jump(place) }
}

// Gives each link's label, or the name of the reason that it has none, or "" if it's in no
// conflict.
fn outcomes(links: [Link], reserved: [Reserved] = []) -> List<Text> {
  decide(links, reserved).map(remedy => match remedy {
    none => ""
    some(:relabel(label)) => label
    some(:ask_person(reason)) => Text(reason.name)
  })
}

test "only the links in a conflict are relabeled" {
  links = [link("More", "a", ["Pay"]), link("Home", "b", ["Pay"]), link("more…", "c", ["Leave"])]
  expect outcomes(links) == ["More: Pay", "", "more: Leave"]
}

test "a label that another destination already has isn't proposed" {
  others = [link("More", "b", ["Leave"]), link("more (pay)", "c")]
  expect outcomes([link("More", "a", ["HR", "Pay"])] + others)
    == ["More: HR, Pay", "More: Leave", ""]
  expect outcomes([link("More", "a", ["Pay"])] + others) == ["label_taken", "More: Leave", ""]
  expect outcomes([link("More", "c", ["Pay"])] + others) == ["More: Pay", "More: Leave", ""]
}

test "a label that's reserved for another destination isn't proposed" {
  links = [link("More", "a", ["HR", "Pay"]), link("More", "b", ["Leave"]), link("Home", "c")]
  sounds = Set.of([sound("more pay"), sound("more leave"), sound("Home")])
  expect outcomes(links, [Reserved { destination: :jump("c"), sounds }])
    == ["More: HR, Pay", "label_taken", ""]
  expect outcomes(links, [Reserved { destination: :jump("b"), sounds }])
    == ["More: HR, Pay", "More: Leave", ""]
}

test "a label that two conflicts would both give goes to neither" {
  links = [
    link("View", "a", ["Pay rates"]),
    link("View", "b", ["Leave"]),
    link("View pay", "c", ["Rates"]),
    link("View pay", "d", ["Dates"]),
  ]
  expect outcomes(links) == ["label_taken", "View: Leave", "label_taken", "View pay: Dates"]
}

test "a person gets the links that no label can mend" {
  expect outcomes([link("More", "a", ["HR", "Pay"]), link("More", "b", ["HR", "Pay"])])
    == ["same_headings", "same_headings"]
  expect outcomes([link("", "a", ["Pay"]), link("»", "b", ["Leave"])])
    == ["no_wording", "no_wording"]

  broken = Link { text: "More", headings: ["Pay"], destination: :invalid("//[") }
  expect outcomes([broken, link("More", "b", ["Leave"])]) == ["invalid_address", "More: Leave"]
}

// With so few texts and places, generated links often collide.
table SampleText | text: Str {
  more           | "More"
  more_pay       | "more pay"
  pay            | "Pay"
  rates          | "Rates"
  pay_rates      | "Pay rates"
  long           | "A guide to the pay rates"
  silent         | "»"
}

type Place = a | b | c
data Sample { text: SampleText, place: Place, headings: List<SampleText> }

fn links_of(samples: [Sample]) -> List<Link> {
  samples.map(sample => {
    link(sample.text.text, sample.place.name, sample.headings.map(heading => Text(heading.text)))
  })
}

test "once the labels are adopted, only links that went to a person still conflict" (
  samples: List<Sample>,
) {
  var links = links_of(samples)
  remedies = decide(links)
  for at, remedy in remedies {
    if remedy is some(:relabel(label)) { links[at].text = label }
  }

  for at, remedy in decide(links) {
    if remedy is not none { expect remedies[at] is some(:ask_person(_)) }
  }
}

test "a link goes to a person if its twin leads somewhere else" (
  samples: List<Sample>,
  twin: Sample,
) {
  remedies =
    decide(links_of([Sample { ..twin, place: :a }, Sample { ..twin, place: :b }] + samples))
  expect remedies[0] is some(:ask_person(_)) and remedies[1] is some(:ask_person(_))
}

test "the order of the links doesn't decide which gets a label" (samples: List<Sample>) {
  links = links_of(samples)
  expect outcomes(links.reversed()) == outcomes(links).reversed()
}

test "any text can be a link's wording or heading" (
  text: Text,
  one: List<Text>,
  other: List<Text>,
) {
  expect decide([link(text, "a", one), link(text, "b", other)]).all(remedy => remedy is not none)
}

fn expect_as_modeled(page: [ModelLink]) {
  expect (page, outcomes(page.map(drawn => drawn.real())))
    == (page, page.map(drawn => drawn.outcome(page)))
}

type ModelPage = List<ModelLink> where it.size <= 12

// On a crowded page most links go to a person, so this also tries the page as it fills up.
test "each link's label, or its reason for going to a person, matches a model" (page: ModelPage) {
  for size in 0..=page.size { expect_as_modeled(page[..size]) }
}

test "three links match the model under every short list of headings" {
  var lists: List<Headings> = [[], [:pay_rates], [:payrates], [:guide]]
  for nearest in [label_model.Phrase.pay, :rates] {
    lists.append([[nearest], [:pay_too, nearest], [:guide, nearest], [:payrates, nearest]])
  }

  for first in lists {
    for second in lists {
      for third in lists {
        for place in [label_model.Place.pay, :own_list] {
          expect_as_modeled([
            ModelLink { wording: :more, place: :pay, headings: first },
            ModelLink { wording: :more_too, place: :mail, headings: second },
            ModelLink { wording: :more, place, headings: third },
          ])
        }
      }
    }
  }
}

table Twins | one: Str                         | other: Str {
  cased     | "Straße"                         | "STRASSE"
  spaced    | "Log in"                         | "Login"
  numbered  | "Step 2"                         | "Step two"
  joined    | "Q&A"                            | "Q and A"
  decorated | "Forms"                          | "» Ｆo\u{ad}rms…"
  long      | "How to set up your work e-mail" | "How to setup your work email"
}

type FewTwins = List<Twins> where it.size <= 4
type FewSamples = List<Sample> where it.size <= 8

// Returns the first link's remedy, wherever that link is among the rest.
fn remedy_among(first: Link, rest: [Link], position: u8) -> Remedy? {
  at = Int(position) % (rest.size + 1)
  decide(rest[..at] + [first] + rest[at..])[at]
}

test "a link goes to a person if another's headings sound like its own, with or without more" (
  common: FewTwins,
  further_out: List<Text>,
  samples: FewSamples,
  position: u8,
) {
  own = link("More", "a", common.map(heading => Text(heading.one)))
  alike = common.map(heading => Text(heading.other))
  with_ignored = alike.flat_map(heading => [heading, "—", "More"])
  for headings in [alike, further_out + alike, with_ignored] {
    expect remedy_among(own, links_of(samples) + [link("MORE »", "b", headings)], position)
      == :ask_person(:same_headings)
  }
}

test "a link gets a label if a heading of its own is the first that sets it apart" (
  outer: List<SampleText>,
  common: FewTwins,
  samples: FewSamples,
  position: u8,
) {
  inner = common.map(heading => Text(heading.one))
  own = link("More", "a", outer.map(heading => Text(heading.text)) + ["Dental"] + inner)
  rest = (links_of(samples) + [link("More", "b")]).map(other => Link {
    ..other,
    headings: other.headings + inner,
  })

  expect remedy_among(own, rest, position) == :relabel("More: Dental")
}

// Cutting or joining these carelessly would make a word, such as "1000" or "1.1".
table Snippet | text: Str {
  digit       | "1"
  zeros       | "000"
  point       | "."
  comma       | ","
  space       | " "
  filler      | " for the "
  word        | "pay"
  apostrophe  | "’"
  invisible   | "\u{ad}"
  arrow       | "»"
}

test "a label has only its own words, wherever the punctuation falls" (
  wording: List<Snippet>,
  outer: List<Snippet>,
  inner: List<Snippet>,
) {
  texts = [wording, outer, inner].map(snippets => snippets.map(snippet => snippet.text).join(""))
  (text, far, near) = ("Go {texts[0]}", "{texts[1]} far {texts[1]}", "{texts[2]} near {texts[2]}")
  links = [link(text, "a", [far, near]), link(text, "b", [near]), link(text, "c")]
  expect decide(links)[0] is some(:relabel(label)) and says_only_words_of(label, links[0])
}
