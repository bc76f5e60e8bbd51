// Gathers each page's links that sound alike and lead to different places.
import ./pages { Destination, Link, Page, Site }
import ./rewordings { Rewordings }
import ./sections { Scope }
import ./speech { Sound }
import ./verdicts { Remedy, Reserved }

pub data Audit { page_count: Size, link_count: Size, troubled_pages: List<TroubledPage> }
pub data TroubledPage { address: Text, conflicts: List<Conflict> }

// `wording` is the text of the first link that has this sound.
pub data Conflict { sound: Sound, wording: Text, places: Map<Destination, List<Finding>> }
  where places.size >= 2

// `number` counts the page's links from 1.
pub data Finding { number: Size, link: Link, remedy: Remedy }

// Audits the pages in the scope, as they would be with the accepted fixes made.
pub fn Audit.of(
  site: Site,
  accepted: Rewordings = Rewordings.of([]),
  scope: Scope = :whole_site,
) -> Audit {
  claim result.page_count == site.pages.entry_list().count(entry => scope.has(entry.key))
  claim result.link_count == site.pages.entry_list().sum(entry => {
    if scope.has(entry.key) { entry.value.links.size } else { 0 }
  })

  // Just the scope's pages that have conflicts are listed, each once, with its own conflicts.
  claim every troubled in result.troubled_pages {
    site.pages.get(troubled.address) is some(page)
      and scope.has(troubled.address)
      and not troubled.conflicts.is_empty()
      and identical(troubled.conflicts, conflicts_left(page, accepted))
  }

  claim every address, page in site.pages {
    not scope.has(address)
      or conflicts_left(page, accepted).is_empty()
      or any troubled in result.troubled_pages { troubled.address == address }
  }

  claim result.troubled_pages.all_distinct(troubled => troubled.address)

  var page_count = 0, link_count = 0, troubled_pages = List<TroubledPage>()
  for address, page in site.pages {
    invariant every done in troubled_pages { not _rest.has(done.address) }

    if not scope.has(address) { continue }
    page_count += 1
    link_count += page.links.size
    conflicts = conflicts_left(page, accepted)
    if not conflicts.is_empty() { troubled_pages.push(TroubledPage { address, conflicts }) }
  }

  Audit { page_count, link_count, troubled_pages }
}

pub fn Audit.conflict_count(self) -> Int { @troubled_pages.sum(page => page.conflicts.size) }

pub fn Audit.count_findings(self, matches: fn(Finding) -> Bool) -> Int {
  var count = 0
  for page in @troubled_pages {
    for conflict in page.conflicts {
      for _, findings in conflict.places { count += findings.count(matches) }
    }
  }

  count
}

fn conflicts_left(page: Page, accepted: Rewordings) -> List<Conflict> {
  claim if accepted.made_on(page) returns made {
    if conflicts_among(made.links, made.reserved) returns left { identical(result, left) }
  }

  if accepted.is_empty() { return conflicts_among(page.links, []) }  // This saves copying the page.
  reworded = accepted.made_on(page)
  conflicts_among(reworded.links, reworded.reserved)
}

fn conflicts_among(links: [Link], reserved: [Reserved]) -> List<Conflict> {
  spec remedies = verdicts.decide(links, reserved)

  // Each finding has the link with its number and that link's verdict, under its sound and place.
  claim every conflict in result { conflict.is_record_of(links, remedies) }

  // No verdict is left out.
  claim every at, link in links {
    if remedies[at] is not none {
      any conflict in result { conflict.lists(at + 1, link.destination) }
    }
  }

  // None is repeated, since a sound has one conflict, and the numbers under a place go up.
  claim result.all_distinct(conflict => conflict.sound)
  claim every conflict in result { conflict.has_numbers_in_order() }

  findings = findings_of(links, verdicts.decide(links, reserved))
  prove every finding in findings {
    any other in findings {
      speech.sound(other.link.text) == speech.sound(finding.link.text)
        and other.link.destination != finding.link.destination
    }
  }

  by_sound = group_by_sound(findings)
  var conflicts = List<Conflict>()
  for sound, alike in by_sound {
    invariant every done in conflicts { not _rest.has(done.sound) }  // No sound comes up again.
    invariant conflicts.all_distinct(conflict => conflict.sound)  // So none has two conflicts.
    invariant every done in conflicts { done.is_record_of(links, remedies) }  // None is misfiled.
    invariant every done in conflicts { done.has_numbers_in_order() }  // No link is repeated.
    invariant every finding in findings {
      _rest.has(speech.sound(finding.link.text))
        or any done in conflicts { done.lists(finding.number, finding.link.destination) }
    }

    // This step makes the next one quick to prove.
    prove every finding in alike { findings.has(finding) }
    prove every finding in alike {
      finding.is_record_of(links, remedies) and speech.sound(finding.link.text) == sound
    }

    prove every finding in findings {
      if speech.sound(finding.link.text) == sound { alike.has(finding) }
    }

    prove findings.has(alike[0])  // So the first link has a rival with the same sound.
    prove any other in alike { other.link.destination != alike[0].link.destination }  // It's here.
    conflicts.push(conflict_of(sound, alike))
  }

  conflicts
}

spec fn Conflict.is_record_of(self, links: [Link], remedies: [Remedy?]) -> Bool {
  every place, findings in @places {
    every finding in findings {
      finding.is_record_of(links, remedies)
        and speech.sound(finding.link.text) == @sound
        and finding.link.destination == place
    }
  }
}

spec fn Finding.is_record_of(self, links: [Link], remedies: [Remedy?]) -> Bool {
  links.get(@number - 1) == @link
    and remedies.get(@number - 1) is some(some(remedy))
    and remedy == @remedy
}

spec fn Conflict.has_numbers_in_order(self) -> Bool {
  every _, findings in @places { is_in_order(findings) }
}

spec fn Conflict.lists(self, number: Int, place: Destination) -> Bool {
  @places.get(place) is some(findings) and any finding in findings { finding.number == number }
}

spec fn is_in_order(findings: [Finding]) -> Bool {
  every later in 0..findings.size {
    every at in 0..later { findings[at].number < findings[later].number }
  }
}

fn findings_of(links: [Link], remedies: [Remedy?]) -> List<Finding> {
  claim is_in_order(result)
  claim every finding in result { finding.is_record_of(links, remedies) }
  claim every at in 0..remedies.size {
    if remedies[at] is not none {
      any finding in result { finding.number == at + 1 }
    }
  }

  var findings = List<Finding>()
  for at, verdict in remedies {
    remedy = verdict else continue
    findings.push(Finding { number: at + 1, link: links[at], remedy })
  }

  findings
}

fn group_by_sound(findings: [Finding]) -> Map<Sound, List<Finding>> {
  claim if is_in_order(findings) {
    every _, alike in result { is_in_order(alike) }
  }

  findings.group_by(finding => speech.sound(finding.link.text))
}

fn conflict_of(sound: Sound, alike: [Finding]) -> Conflict {
  // A conflict with just one place would panic, and cost the whole report.
  proved require has_two_places(alike)
  claim result.sound == sound
  claim every finding in alike { result.lists(finding.number, finding.link.destination) }
  claim every place, findings in result.places {
    every finding in findings { alike.has(finding) and finding.link.destination == place }
  }

  claim if is_in_order(alike) {
    every _, findings in result.places { is_in_order(findings) }
  }

  places = alike.group_by(finding => finding.link.destination)
  prove places.size >= 2  // This is Conflict's `where`, which would otherwise only be guarded.
  Conflict { sound, wording: alike[0].link.text, places }
}

spec fn has_two_places(findings: [Finding]) -> Bool {
  any one in findings {
    any other in findings { one.link.destination != other.link.destination }
  }
}
