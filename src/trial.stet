// Tries the office's fixes on the whole site, before anyone makes them.
import ./clashes
import ./fixes { Fix, Target }
import ./pages { Site }
import ./verdicts

// The outcomes are in the fixes' order.
pub data Trial { outcomes: List<Outcome>, conflicts_today: Int }
pub data Outcome { fix: Fix, reach: Reach }

// A page is helped if the links that are reached there are in a conflict today.
pub data Reach { links: Int = 0, pages: Int = 0, helped_pages: Int = 0 }

pub fn Trial.of(site: Site, tried: [Fix]) -> Trial {
  var reaches = Map.of(tried, fix => (fix.target, Reach {})), conflicts_today = 0
  for _, page in site.pages {
    links = verdicts.present_choices(page.links)
    is_ambiguous = clashes.find(links)
    ambiguous = List.filled_by(links.size, at => at).filter(at => is_ambiguous[at])
    conflicts_today += Set.of(ambiguous.map(at => links[at].sound)).size

    for target, positions in fixes.links_by_target(page.address, links, reaches) {
      reaches[target].add_page(positions.size, is_helped: is_ambiguous[positions[0]])
    }
  }

  outcomes = tried.map(fix => Outcome { fix, reach: reaches[fix.target] })
  Trial { outcomes, conflicts_today }
}

fn Reach.add_page(edit self, link_count: Size, is_helped: Bool) {
  @links += link_count
  @pages += 1
  if is_helped { @helped_pages += 1 }
}
