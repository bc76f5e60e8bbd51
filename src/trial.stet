// Tries the office's fixes on the whole site, before anyone makes them.
import ./clashes { Choice }
import ./fixes { Fix, Target }
import ./pages { Page, Site }
import ./speech { Sound }
import ./verdicts

// The outcomes are in the fixes' order.
pub data Trial { outcomes: List<Outcome>, conflicts_today: Int }

// The clashes are in the pages' order, with at most one for each.
pub data Outcome { fix: Fix, reach: Reach, clashes: List<Clash> }

// A page is helped if the links that are reached there are in a conflict today.
pub data Reach { links: Int = 0, pages: Int = 0, helped_pages: Int = 0 }

// What a label sounds like on one page, though it leads somewhere else.
pub data Clash { address: Text, rival: Rival }
pub type Rival = link(number: Size, text: Text) | label(line: Int)

pub type Verdict = accepted | refused | unused

// The fix at position `at` would give its label to links that lead to one place on a page.
data Offer { at: Size, line: Int, choice: Choice }

// The positions of the fixes, by their target.
type Index { tried: [Fix], by_target: Map<Target, List<Size>> }

pub fn Trial.of(site: Site, tried: [Fix]) -> Trial {
  index = Index.of(tried)
  var reaches = Map.of(tried, fix => (fix.target, Reach {})), conflicts_today = 0
  var found = List.filled(tried.size, List<Clash>())
  for _, page in site.pages {
    links = verdicts.present_choices(page.links)
    covered = fixes.links_by_target(page.address, links, index.by_target)
    ambiguous = ambiguous_sounds(links)
    conflicts_today += ambiguous.size
    for target, positions in covered {
      reaches[target].add_page(positions.size, is_helped: ambiguous.has(target.sound))
    }

    for at, rival in rivals_on(page, links, index.offers(links, covered)) {
      found[at].push(Clash { address: page.address, rival })
    }
  }

  outcomes = List.filled_by(tried.size, at => {
    Outcome { fix: tried[at], reach: reaches[tried[at].target], clashes: found[at] }
  })

  Trial { outcomes, conflicts_today }
}

pub fn Trial.fixes_that_are(self, verdict: Verdict) -> List<Fix> {
  @outcomes.filter(outcome => outcome.verdict() == verdict).map(outcome => outcome.fix)
}

pub fn Outcome.verdict(self) -> Verdict {
  if @reach.links == 0 { :unused } else if @clashes.is_empty() { :accepted } else { :refused }
}

fn Reach.add_page(edit self, link_count: Size, is_helped: Bool) {
  @links += link_count
  @pages += 1
  if is_helped { @helped_pages += 1 }
}

// Each of these is one conflict.
fn ambiguous_sounds(links: [Choice]) -> Set<Sound> {
  var sounds = Set<Sound>()
  for at, is_ambiguous in clashes.find(links) {
    if is_ambiguous { sounds.add(links[at].sound) }
  }

  sounds
}

fn Index.of(tried: [Fix]) -> Index {
  positions = List<Size>.filled_by(tried.size, at => at)
  Index { tried, by_target: positions.group_by(at => tried[at].target) }
}

// Returns the offers in the fixes' order.
fn Index.offers(self, links: [Choice], covered: Map<Target, List<Size>>) -> List<Offer> {
  var offers = List<Offer>()
  for target, positions in covered {
    destination = links[positions[0]].destination
    for at in @by_target[target] {
      choice = Choice { sound: speech.sound(@tried[at].label), destination }
      offers.push(Offer { at, line: @tried[at].line, choice })
    }
  }

  offers.sorted_by(offer => offer.at)
}

// Gives each clashing fix's first clashing link, or if there's none, its first clashing label.
fn rivals_on(page: Page, links: [Choice], offers: [Offer]) -> Map<Size, Rival> {
  positions = clashes.first_rivals(links + offers.map(offer => offer.choice))
  var rivals = Map<Size, Rival>()
  for index, offer in offers {
    position = positions[links.size + index] else continue
    rivals[offer.at] = if position < links.size {
      :link(position + 1, page.links[position].text)
    } else {
      :label(offers[position - links.size].line)
    }
  }

  rivals
}
