// Tries the office's fixes on the whole site, before anyone makes them.
import ./clashes { Choice }
import ./fixes { Fix, Target }
import ./pages { Destination, Link, Page, Site }
import ./sections { Scope }
import ./speech { Sound }

part proofs/trial

// The outcomes are in the fixes' order.
pub data Trial { outcomes: List<Outcome>, conflicts_today: Int }

// The clashes are in the pages' order, with at most one for each.
pub data Outcome { fix: Fix, reach: Reach, clashes: List<Clash> }

// A page is helped if the links that are reached there are in a conflict today.
pub data Reach { links: Int = 0, pages: Int = 0, helped_pages: Int = 0 }

// What a label sounds like on one page, though it leads somewhere else.
pub data Clash { address: Text, rival: Rival }
pub type Rival = link(number: Size, text: Text) | label(line: Int)

pub type Verdict = accepted | refused | unused

// The fix at position `at` would give its label to links that lead to one place on a page.
data Offer { at: Size, choice: Choice }

// Finds the fixes for a link without trying each one.
type Index { tried: [Fix], by_target: Map<Target, Alternatives> }

// The fixes for one target, by how their labels sound. A label is contested if a fix for another
// place sounds the same. `labels` repeats the keys of `positions` because two Sets intersect in the
// time that the smaller takes, and either the labels or a page's wordings may number thousands.
data Alternatives {
  positions: Map<Sound, List<Size>> = Map(),
  labels: Set<Sound> = Set(),
  contested: Set<Sound> = Set(),
}

spec fn is_used(fix: Fix, page: Page) -> Bool {
  any link in page.links { fix.target.reaches(page, link) }
}

// The fix reaches a link on the page, and its label sounds like a link there to another place, as
// that's worded today, or as any of the fixes would word it.
pub spec fn has_clash(fix: Fix, tried: [Fix], page: Page) -> Bool {
  any own in page.links {
    fix.target.reaches(page, own) and any other in page.links {
      other.destination != own.destination
        and may_sound(other, speech.sound(fix.label), tried, page)
    }
  }
}

pub spec fn may_sound(link: Link, heard: Sound, made: [Fix], page: Page) -> Bool {
  speech.sound(link.text) == heard or any fix in made {
    fix.target.reaches(page, link) and speech.sound(fix.label) == heard
  }
}

// The scope limits only `conflicts_today`. A fix is judged on every page that it reaches, since a
// template doesn't stop at a section's edge.
pub fn Trial.of(site: Site, tried: [Fix], scope: Scope = :whole_site) -> Trial {
  claim result.outcomes.size == tried.size
  claim every at in 0..tried.size { result.outcomes[at].fix == tried[at] }

  // A fix is unused exactly if it reaches no link.
  claim every outcome in result.outcomes {
    (outcome.verdict() is :unused) == every _, page in site.pages { not is_used(outcome.fix, page) }
  }

  // It's refused exactly if it clashes on some page.
  claim every outcome in result.outcomes {
    (outcome.verdict() is :refused)
      == any _, page in site.pages { has_clash(outcome.fix, tried, page) }
  }

  index = Index.of(tried)
  var reaches = Map.of(tried, fix => (fix.target, Reach {})), conflicts_today = 0
  var found = List.filled(tried.size, List<Clash>())
  for _, page in site.pages {
    invariant found.size == tried.size
    invariant every fix in tried {
      reaches.get(fix.target) is some(reach)
        and reach.links >= 0
        and (reach.links > 0)
          == any address, done in site.pages { not _rest.has(address) and is_used(fix, done) }
    }

    invariant every at in 0..tried.size {
      found[at].is_empty() == every address, done in site.pages {
        _rest.has(address) or not has_clash(tried[at], tried, done)
      }
    }

    choices = clashes.present_choices(page.links)
    covered = fixes.links_by_target(page.address, choices, index.by_target)
    ambiguous = ambiguous_sounds(choices)
    if scope.has(page.address) { conflicts_today += ambiguous.size }
    proof covered_if_used(index, page, choices, covered)
    add_reaches(edit reaches, covered, ambiguous)
    add_clashes(edit found, page.address, index.rivals_on(page, choices, covered))
  }

  outcomes = List.filled_by(tried.size, at => {
    Outcome { fix: tried[at], reach: reaches[tried[at].target], clashes: found[at] }
  })

  Trial { outcomes, conflicts_today }
}

pub fn Trial.fixes_that_are(self, verdict: Verdict) -> List<Fix> {
  claim every fix in result {
    any outcome in @outcomes { outcome.fix == fix and outcome.verdict() == verdict }
  }

  claim every outcome in @outcomes {
    if outcome.verdict() == verdict { result.has(outcome.fix) }
  }

  @outcomes.filter(outcome => outcome.verdict() == verdict).map(outcome => outcome.fix)
}

pub fn Outcome.verdict(self) -> Verdict {
  if @reach.links == 0 { :unused } else if @clashes.is_empty() { :accepted } else { :refused }
}

fn add_reaches(
  edit reaches: Map<Target, Reach>,
  covered: Map<Target, List<Size>>,
  ambiguous: Set<Sound>,
) {
  claim every target, before in old reaches {
    reaches.get(target) is some(reach)
      and reach.links == before.links + (covered.get(target)?.size else 0)
  }

  for target, positions in covered {
    invariant every known, before in old reaches {
      reaches.get(known) is some(now)
        and now.links
          == before.links + (if _rest.has(known) { 0 } else { covered.get(known)?.size else 0 })
    }

    edit reach = reaches[target]
    reach.links += positions.size
    reach.pages += 1
    if ambiguous.has(target.sound) { reach.helped_pages += 1 }
  }
}

fn add_clashes(edit found: [List<Clash>], address: Str, rivals: Map<Size, Rival>) {
  claim every at in 0..found.size {
    found[at].is_empty() == ((old found)[at].is_empty() and not rivals.has(at))
  }

  for at, rival in rivals { found[at].push(Clash { address, rival }) }
}

// Each of these is one conflict.
fn ambiguous_sounds(choices: [Choice]) -> Set<Sound> {
  var sounds = Set<Sound>()
  for at, is_ambiguous in clashes.find(choices) {
    if is_ambiguous { sounds.add(choices[at].sound) }
  }

  sounds
}

fn Index.of(tried: [Fix]) -> Index {
  claim result.tried == tried and result.has_only_fixes() and result.has_every_fix()

  labels = tried.map(fix => Choice { sound: speech.sound(fix.label), destination: fix.target.to })
  is_contested = clashes.find(labels)
  var by_target = Map<Target, Alternatives>()
  for at, label in labels {
    invariant every done in 0..at {
      is_filed(by_target, done, tried[done].target, labels[done].sound, is_contested[done])
    }

    by_target.get_or_insert(tried[at].target, Alternatives {})
      .add(at, label.sound, is_contested[at])
  }

  Index { tried, by_target }
}

fn Alternatives.add(edit self, at: Size, label: Sound, is_contested: Bool) {
  @positions.get_or_insert(label, []).push(at)
  @labels.add(label)
  if is_contested { @contested.add(label) }
}

// Gives what each fix clashes with on the page, by the fix's position. `choices` are the page's
// links as they sound today, and `covered` has the positions of those that each target reaches.
fn Index.rivals_on(
  self,
  page: Page,
  choices: [Choice],
  covered: Map<Target, List<Size>>,
) -> Map<Size, Rival> {
  proved require @has_only_fixes() and @has_every_fix()
  proved require clashes.are_choices_of(choices, page.links)
  proved require fixes.is_grouped(covered, page.address, choices, @by_target)
  claim every at in 0..@tried.size { result.has(at) == has_clash(@tried[at], @tried, page) }

  @judge_offers(page, choices, @offers_on(page, choices, covered))
}

// Returns the offers that could clash, in the fixes' order. It never visits the rest, since a
// menu's link may have thousands of alternatives, on every page.
fn Index.offers_on(
  self,
  page: Page,
  choices: [Choice],
  covered: Map<Target, List<Size>>,
) -> List<Offer> {
  proved require @has_only_fixes() and @has_every_fix()
  proved require fixes.is_grouped(covered, page.address, choices, @by_target)
  claim every offer in result { offer.is_from(@tried, page.address, choices) }
  claim every at, fix in @tried {
    every choice in choices {
      if fix.target.covers(page.address, choice.sound, choice.destination)
          and could_clash(fix, @tried, choices) {
        any offer in result { offer.at == at }
      }
    }
  }

  wordings = Set.of(choices.map(choice => choice.sound))
  var offers = List<Offer>()
  for target, positions in covered {
    invariant every offer in offers { offer.is_from(@tried, page.address, choices) }
    invariant every at, fix in @tried {
      if covered.has(fix.target)
          and not _rest.has(fix.target)
          and could_clash(fix, @tried, choices) {
        any offer in offers { offer.at == at }
      }
    }

    offers.append(@by_target[target].at_risk(wordings, choices[positions[0]].destination))
  }

  offers.sorted_by(offer => offer.at)
}

// Returns an offer for each label that's contested, or that sounds like one of a page's wordings.
fn Alternatives.at_risk(self, wordings: Set<Sound>, destination: Destination) -> List<Offer> {
  claim every offer in result {
    offer.choice.destination == destination
      and @positions.get(offer.choice.sound) is some(positions)
      and positions.has(offer.at)
  }

  claim every sound, positions in @positions {
    if @contested.has(sound) or (@labels.has(sound) and wordings.has(sound)) {
      every at in positions {
        any offer in result { offer.at == at }
      }
    }
  }

  @labels.intersection(wordings).union(@contested).keys().flat_map(sound => {
    @positions[sound].map(at => Offer { at, choice: Choice { sound, destination } })
  })
}

// Gives each clashing fix's first clashing link, or if there's none, its first clashing label.
fn Index.judge_offers(self, page: Page, choices: [Choice], offers: [Offer]) -> Map<Size, Rival> {
  claim every at, _ in result {
    any offer in offers { offer.at == at and offer.has_rival(choices, offers) }
  }

  claim every offer in offers {
    if offer.has_rival(choices, offers) { result.has(offer.at) }
  }

  positions = clashes.first_rivals(choices + offers.map(offer => offer.choice))
  var rivals = Map<Size, Rival>()
  for index, offer in offers {
    position = positions[choices.size + index] else continue
    rivals[offer.at] = if position < choices.size {
      :link(position + 1, page.links[position].text)
    } else {
      :label(@tried[offers[position - choices.size].at].line)
    }
  }

  rivals
}
