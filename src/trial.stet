// Tries the office's fixes on the whole site, before anyone makes them.
import ./clashes { Choice }
import ./fixes { Fix, Target }
import ./pages { Page, Site }
import ./speech { Sound }
import ./verdicts

// The outcomes are in the fixes' order.
pub data Trial { outcomes: List<Outcome>, conflicts_today: Int }

// The clashes are in the pages' order, with at most one for each.
pub data Outcome { fix: Fix, reach: Reach, clashes: List<Clash> }

// A page is helped if the links that are reached there are in a conflict today.
pub data Reach { links: Int = 0, pages: Int = 0, helped_pages: Int = 0 }

// What a label sounds like on one page, though it leads somewhere else.
pub data Clash { address: Text, rival: Rival }
pub type Rival = link(number: Size, text: Text) | label(line: Int)

pub type Verdict = accepted | refused | unused

// The fix at position `at` would give its label to links that lead to one place on a page.
data Offer { at: Size, line: Int, choice: Choice }

type Index { tried: [Fix], by_target: Map<Target, Alternatives> }

// The fixes for one target. A label is contested if a fix for another place sounds the same.
data Alternatives {
  positions: Map<Sound, List<Size>> = Map(),
  labels: Set<Sound> = Set(),
  contested: Set<Sound> = Set(),
}

pub fn Trial.of(site: Site, tried: [Fix]) -> Trial {
  index = Index.of(tried)
  var reaches = Map.of(tried, fix => (fix.target, Reach {})), conflicts_today = 0
  var found = List.filled(tried.size, List<Clash>())
  for _, page in site.pages {
    links = verdicts.present_choices(page.links)
    covered = fixes.links_by_target(page.address, links, index.by_target)
    ambiguous = ambiguous_sounds(links)
    conflicts_today += ambiguous.size
    for target, positions in covered {
      reaches[target].add_page(positions.size, is_helped: ambiguous.has(target.sound))
    }

    for at, rival in rivals_on(page, links, index.offers(links, covered)) {
      found[at].push(Clash { address: page.address, rival })
    }
  }

  outcomes = List.filled_by(tried.size, at => {
    Outcome { fix: tried[at], reach: reaches[tried[at].target], clashes: found[at] }
  })

  Trial { outcomes, conflicts_today }
}

pub fn Trial.fixes_that_are(self, verdict: Verdict) -> List<Fix> {
  @outcomes.filter(outcome => outcome.verdict() == verdict).map(outcome => outcome.fix)
}

pub fn Outcome.verdict(self) -> Verdict {
  if @reach.links == 0 { :unused } else if @clashes.is_empty() { :accepted } else { :refused }
}

fn Reach.add_page(edit self, link_count: Size, is_helped: Bool) {
  @links += link_count
  @pages += 1
  if is_helped { @helped_pages += 1 }
}

// Each of these is one conflict.
fn ambiguous_sounds(links: [Choice]) -> Set<Sound> {
  var sounds = Set<Sound>()
  for at, is_ambiguous in clashes.find(links) {
    if is_ambiguous { sounds.add(links[at].sound) }
  }

  sounds
}

fn Index.of(tried: [Fix]) -> Index {
  labels = tried.map(fix => Choice { sound: speech.sound(fix.label), destination: fix.target.to })
  is_contested = clashes.find(labels)
  var by_target = Map<Target, Alternatives>()
  for at, label in labels {
    edit alternatives = by_target.get_or_insert(tried[at].target, Alternatives {})
    alternatives.positions.get_or_insert(label.sound, []).push(at)
    alternatives.labels.add(label.sound)
    if is_contested[at] { alternatives.contested.add(label.sound) }
  }

  Index { tried, by_target }
}

// Returns the offers that could clash, in the fixes' order. It never visits the rest, since a
// menu's link may have thousands of alternatives, on every page.
fn Index.offers(self, links: [Choice], covered: Map<Target, List<Size>>) -> List<Offer> {
  wordings = Set.of(links.map(link => link.sound))
  var offers = List<Offer>()
  for target, positions in covered {
    alternatives = @by_target[target]
    destination = links[positions[0]].destination
    for sound in alternatives.labels.intersection(wordings).union(alternatives.contested) {
      for at in alternatives.positions[sound] {
        offers.push(Offer { at, line: @tried[at].line, choice: Choice { sound, destination } })
      }
    }
  }

  offers.sorted_by(offer => offer.at)
}

// Gives each clashing fix's first clashing link, or if there's none, its first clashing label.
fn rivals_on(page: Page, links: [Choice], offers: [Offer]) -> Map<Size, Rival> {
  positions = clashes.first_rivals(links + offers.map(offer => offer.choice))
  var rivals = Map<Size, Rival>()
  for index, offer in offers {
    position = positions[links.size + index] else continue
    rivals[offer.at] = if position < links.size {
      :link(position + 1, page.links[position].text)
    } else {
      :label(offers[position - links.size].line)
    }
  }

  rivals
}
