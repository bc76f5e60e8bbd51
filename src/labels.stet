// Drafts labels for links that sound alike. A draft still has to be checked against the whole page.
import ./key_phrases { Vocabulary }
import ./label_promises { has_all_words, keeps_promises }
import ./minus_signs { ends_in_minus, starts_with_minus }
import ./pages { Destination, Link }
import ./speech { Sound, has_sign, spoken, spoken_in }
import ./tokens { Tokens, is_cut_from, stems, trim_end, trim_start }

data Heading { text: Text, sound: Sound }

// Stands for the sounds of some of a link's headings, from the nearest outward.
type Trail = distinct Int

// Counts the links that have one trail.
type Tally { total: Int = 0, by_destination: Map<Destination, Int> = Map() }

// The text is one of the link's headings, or an excerpt of one that has no sign.
spec fn stands_for_heading(text: Str, link: Link) -> Bool {
  any heading in link.headings {
    is_cut_from(text, heading) and (not has_sign(heading) or spoken(text) == spoken(heading))
  }
}

// Returns each link's drafts, best first. A link has none if its headings don't set it apart from
// every link that leads somewhere else.
pub fn draft(alike: [Link]) -> List<List<Text>> {
  claim result.size == alike.size
  claim every at in 0..alike.size {
    every text in result[at] { keeps_promises(text, alike[at]) }
  }

  contexts = alike.map(link => useful_headings(link))
  trails = number_trails(contexts)
  tallies = tally_trails(alike, trails)
  vocabulary = Vocabulary.of(contexts.flat_map(context => context.map(heading => heading.text)))

  var drafts = List<List<Text>>()
  for at, link in alike {
    invariant every done in 0..at {
      every text in drafts[done] { keeps_promises(text, alike[done]) }
    }

    needed = needed_levels(trails[at], link.destination, tallies)
    drafts.push(
      if needed is some(levels) {
        drafts_for_link(link, contexts[at], levels, vocabulary)
      } else {
        []
      }
    )
  }

  drafts
}

// Returns the headings, nearest first, apart from those that would add nothing to the link's text.
fn useful_headings(link: Link) -> List<Heading> {
  claim every heading in result { stands_for_heading(heading.text, link) }

  wording = speech.sound(link.text)
  link.headings.reversed()
    .map(text => Heading { text: tidy(text), sound: speech.sound(text) })
    .filter(heading => heading.sound != "" and heading.sound != wording)
}

// Returns each link's trails: with no heading, with its nearest, with its nearest two, and so on.
fn number_trails(contexts: [List<Heading>]) -> List<List<Trail>> {
  var longer = Map<(Trail, Sound), Trail>(), trails = List<List<Trail>>()
  for context in contexts {
    var own: List<Trail> = [Trail(0)]
    for level, heading in context {
      unused = Trail(longer.size + 1)
      own.push(longer.get_or_insert((own[level], heading.sound), unused))
    }

    trails.push(own)
  }

  trails
}

fn tally_trails(alike: [Link], trails: [List<Trail>]) -> Map<Trail, Tally> {
  var tallies = Map<Trail, Tally>()
  for at, link in alike {
    for trail in trails[at] {
      edit tally = tallies.get_or_insert(trail, Tally {})
      tally.total += 1
      tally.by_destination.increment(link.destination)
    }
  }

  tallies
}

// Walks outward from the link, and keeps each heading that rules out a link to another place.
// Returns none if one is left that has all the same headings.
fn needed_levels(trails: [Trail], own: Destination, tallies: Map<Trail, Tally>) -> List<Size>? {
  var levels = List<Size>(), rivals = tallies[trails[0]].rivals_of(own)
  for level, trail in trails[1..] {
    remaining = tallies[trail].rivals_of(own)
    if remaining < rivals { levels.push(level) }
    if remaining == 0 { return levels }
    rivals = remaining
  }

  none
}

fn Tally.rivals_of(self, own: Destination) -> Int { @total - @by_destination[own] }

// Each draft is longer than the one before, in case another link already has the shorter label.
fn drafts_for_link(
  link: Link,
  context: [Heading],
  needed: [Size],
  vocabulary: Vocabulary,
) -> List<Text> {
  proved require every heading in context { stands_for_heading(heading.text, link) }
  claim every text in result { keeps_promises(text, link) }

  whole = needed.map(level => context[level].text)
  var drafts: List<Text> = [
    label(link, whole.map(heading => vocabulary.shorten(heading, link.text))),
  ]
  drafts.push_unique(label(link, whole))
  for spare in 0..context.size {
    if needed.has(spare) { continue }
    drafts.push(label(link, (needed + [spare]).sorted().map(level => context[level].text)))
    break
  }

  drafts
}

// The link's own words come first, so that someone who uses voice control can still say them.
fn label(link: Link, nearest_first: [Text]) -> Text {
  proved require every heading in nearest_first { stands_for_heading(heading, link) }
  claim keeps_promises(result, link)

  halves = [tidy(link.text), tokens.join(nearest_first.reversed(), ',')]
  joined = tokens.join(halves, ':')
  prove every heading in nearest_first { is_cut_from(heading, halves[1]) }
  proof whole_has_all_words(halves[0], joined)
  prove every heading in nearest_first { has_all_words(joined, heading) }
  prove every stem in stems(halves[1]) {
    any heading in nearest_first { stems(heading).has(stem) }
  }

  proof label_promises.taken_words_are_own(joined, link)
  joined
}

proof fn whole_has_all_words(excerpt: Str, whole: Str) {
  require is_cut_from(excerpt, whole)
  claim has_all_words(whole, excerpt)
}

// Drops extra spaces, and decoration at either end, as in "» Read more…". Whole tokens that aren't
// heard go first, and then what touches the first and the last token that are left.
pub fn tidy(text: Str) -> Text {
  claim is_cut_from(result, text) and spoken(result) == spoken(text)

  chars = text.char_list()
  tokens = Tokens.of(chars)
  var start = 0, end = tokens.size()
  while start < end and not is_heard(tokens, start) and not ends_in_minus(tokens, start) {
    invariant 0 <= start <= end and spoken_in(tokens.run_stems(start, end)) == spoken(text)

    proof words_join(tokens, start, start + 1, end)
    start += 1
  }

  while start < end and not is_heard(tokens, end - 1) {
    invariant start <= end <= tokens.size() and not tokens.is_number_from(end)
    invariant spoken_in(tokens.run_stems(start, end)) == spoken(text)  // No word has been lost.

    proof words_join(tokens, start, end - 1, end)  // As above, a silent token takes no word away.
    end -= 1
  }

  proof tokens.run_has_no_new_stem(start, end)
  kept = trim_before_sign(tokens.excerpt(start, end))

  // A "»" that touches the last word is an arrow, as in "More»", and is dropped. But if a "«" is
  // left in the text, as in "«Paie»", the "»" is taken to close that quote, and trimming stops
  // there.
  has_open_quote = kept.contains("«")
  trim_end(kept, char => not (char == '»' and has_open_quote))
}

// No number is silent, but testing for one shows the proof that a sign never loses its number.
fn is_heard(tokens: Tokens, at: Size) -> Bool {
  claim if not result { spoken_in(tokens.run_stems(at, at + 1)).is_empty() }
  claim if not result and tokens.is_number_from(at) { tokens.is_number_from(at + 1) }

  tokens.binds_to_number(at)
    or tokens.starts_with_number(at)
    or not speech.is_silent(tokens.text(at))
}

proof fn words_join(tokens: Tokens, start: Int, middle: Int, end: Int) {
  require 0 <= start <= middle <= end <= tokens.size()
  claim spoken_in(tokens.run_stems(start, end))
    == spoken_in(tokens.run_stems(start, middle)) + spoken_in(tokens.run_stems(middle, end))

  tokens.runs_join(start, middle, end)
}

// Drops decoration that touches an opening sign, as in "•≥ grade C" and "•− 80 °C".
fn trim_before_sign(text: Str) -> Text {
  claim stems(result) == stems(text)

  bare = trim_start(text)
  if bare != text and (speech.starts_with_sign(bare) or starts_with_minus(bare)) {
    bare
  } else {
    text
  }
}
