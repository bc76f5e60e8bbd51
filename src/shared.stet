// Finds the conflicting links that several pages repeat, as a menu or a footer does. Rewording one
// of those is a single fix that helps all of its pages.
import ./audit { Audit, Finding }
import ./pages { Destination }
import ./speech { Sound }

pub data SharedProblem {
  wording: Text,
  destination: Destination,
  pages: Set<Text>,  // only those on which the link is in a conflict
  favorite: Favorite?,
}

// The label that was proposed on the most pages. It hasn't been checked against the others.
pub data Favorite { label: Text, page_count: Size }

data Sighting { page: Str, sound: Sound, finding: read Finding }

pub fn ranked(audit: Audit) -> List<SharedProblem> {
  claim every problem in result { problem.pages.size >= 2 }
  claim every at in 1..result.size { result[at - 1].pages.size >= result[at].pages.size }

  sightings = sightings_in(audit)
  known = Set.of(sightings.map(seen => (seen.sound, seen.finding.link.destination)))
  sightings
    .group_by(seen => (seen.sound, shared_destination(seen, known)))
    .map((key, repeats) => problem_of(key.1, repeats))
    .filter(problem => problem.pages.size >= 2)
    .sorted_by(problem => -problem.pages.size)
}

fn sightings_in(audit: Audit) -> List<Sighting> {
  var sightings = List<Sighting>()
  for page in audit.troubled_pages {
    for conflict in page.conflicts {
      for _, findings in conflict.places {
        for finding in findings {
          sightings.push(Sighting { page: page.address, sound: conflict.sound, finding })
        }
      }
    }
  }

  sightings
}

// A menu's link to a page is a jump on that page itself, but it's still the same link. Any other
// jump, such as "#main", is the same link as that jump on other pages.
fn shared_destination(seen: Sighting, known: Set<(Sound, Destination)>) -> Destination {
  own = seen.finding.link.destination
  outside = own.seen_from_elsewhere(seen.page) else return own
  if known.has((seen.sound, outside)) { outside } else { own }
}

fn problem_of(destination: Destination, repeats: [Sighting]) -> SharedProblem {
  var pages = Set<Text>(), pages_by_label = Map<Text, Set<Text>>()
  for seen in repeats {
    pages.add(seen.page)
    if seen.finding.remedy is :relabel(label) {
      pages_by_label.get_or_insert(label, Set()).add(seen.page)
    }
  }

  favorite = pages_by_label
    .map((label, where_proposed) => Favorite { label, page_count: where_proposed.size })
    .max_by(candidate => candidate.page_count)
  SharedProblem { wording: repeats[0].finding.link.text, destination, pages, favorite }
}
