// Gathers each page's links that sound alike and lead to different places.
import ./pages { Destination, Link, Page, Site }
import ./speech { Sound }
import ./verdicts { Remedy }

pub data Audit { page_count: Size, link_count: Size, troubled_pages: List<TroubledPage> }
pub data TroubledPage { address: Text, conflicts: List<Conflict> }

// `wording` is the text of the first link that has this sound.
pub data Conflict { sound: Sound, wording: Text, places: Map<Destination, List<Finding>> }
  where places.size >= 2

// `number` counts the page's links from 1.
pub data Finding { number: Size, link: Link, remedy: Remedy }

pub fn Audit.of(site: Site) -> Audit {
  var link_count = 0, troubled_pages = List<TroubledPage>()
  for address, page in site.pages {
    link_count += page.links.size
    conflicts = conflicts_on(page)
    if not conflicts.is_empty() { troubled_pages.push(TroubledPage { address, conflicts }) }
  }

  Audit { page_count: site.pages.size, link_count, troubled_pages }
}

pub fn Audit.count_findings(self, matches: fn(Finding) -> Bool) -> Int {
  var count = 0
  for page in @troubled_pages {
    for conflict in page.conflicts {
      for _, findings in conflict.places { count += findings.count(matches) }
    }
  }

  count
}

fn conflicts_on(page: Page) -> List<Conflict> {
  var findings = List<Finding>()
  for at, verdict in verdicts.decide(page.links) {
    remedy = verdict else continue
    findings.push(Finding { number: at + 1, link: page.links[at], remedy })
  }

  findings.group_by(finding => speech.sound(finding.link.text)).map((sound, alike) => Conflict {
    sound,
    wording: alike[0].link.text,
    places: alike.group_by(finding => finding.link.destination),
  })
}
