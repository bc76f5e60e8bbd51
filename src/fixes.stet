// Reads the office's own rewordings, which have a line of JSON each, and finds the links that they
// reach.
import json { Json }
import ./clashes { Choice }
import ./pages { Destination, InvalidLine, Link, Page }
import ./speech { Sound }
import ./urls

pub data Fix { line: Int, target: Target, label: Text }

// The links that sound like `sound` and lead to `to`, on the page at `page`, or else on every page.
pub data Target { sound: Sound, to: Destination, page: Text? }

data WrittenFix is Json { text: Text, to: Text, label: Text, page: Text? }

pub spec fn Target.reaches(self, page: Page, link: Link) -> Bool {
  @covers(page.address, speech.sound(link.text), link.destination)
}

pub spec fn Target.covers(self, address: Str, sound: Sound, destination: Destination) -> Bool {
  @sound == sound and (@page is none or @page == address) and match @to {
    :page(url) if url.address == address =>
      destination is :jump(fragment) and fragment == url.fragment
    else => destination == @to
  }
}

// Returns none for a blank line.
pub fn parse(line: [u8], number: Int) -> Fix? {
  if line.trim().is_empty() { return none }
  written = json.decode<WrittenFix>(line) catch e { fail InvalidLine { reason: "{e}" } }
  to = destination_of(written.to)
    else fail InvalidLine { reason: `"to": must be an absolute address or a #fragment` }
  page = written.page.map(url => pages.page_address(url))
  if page is some(none) {
    fail InvalidLine { reason: `"page": must be a page's absolute address` }
  }

  if speech.is_silent(written.label) {
    fail InvalidLine { reason: `"label": must have a spoken word` }
  }

  target = Target { sound: speech.sound(written.text), to, page: page else none }
  Fix { line: number, target, label: written.label }
}

fn destination_of(to: Str) -> Destination? {
  // A fragment has the same standard spelling on any page.
  if to.trim().starts_with("#") {
    return :jump((try urls.resolve_one("file:///", to)).fragment)
  }

  Destination.at(try urls.resolve_one("", to))
}

// Returns the positions of a page's links under each of the wanted targets that covers any. It
// looks up each link's few targets, so the time doesn't depend on how many fixes there are.
pub fn links_by_target<T>(
  address: Str,
  choices: [Choice],
  wanted: Map<Target, T>,
) -> Map<Target, List<Size>> {
  claim is_grouped(result, address, choices, wanted)

  var found = Map<Target, List<Size>>()
  for at, choice in choices {
    invariant every target, _ in wanted {
      every done in 0..at {
        if target.covers(address, choices[done].sound, choices[done].destination) {
          lists(found, target, done)
        }
      }
    }

    spec before = found
    targets = targets_of(address, choice)
    for index, target in targets {
      invariant every known, positions in before {
        every done in positions { lists(found, known, done) }
      }

      invariant every done in targets[..index] {
        if wanted.has(done) { lists(found, done, at) }
      }

      if wanted.has(target) { found.get_or_insert(target, []).push(at) }
    }
  }

  found
}

pub spec fn is_grouped<T>(
  found: Map<Target, List<Size>>,
  address: Str,
  choices: [Choice],
  wanted: Map<Target, T>,
) -> Bool {
  (every target, positions in found {
    wanted.has(target) and not positions.is_empty() and every at in positions {
      at < choices.size and target.covers(address, choices[at].sound, choices[at].destination)
    }
  })
    and every target, _ in wanted {
      every at, choice in choices {
        if target.covers(address, choice.sound, choice.destination) { lists(found, target, at) }
      }
    }
}

spec fn lists(found: Map<Target, List<Size>>, target: Target, at: Int) -> Bool {
  found.get(target) is some(positions) and positions.has(at)
}

// Returns every way that a fix could name this link.
fn targets_of(address: Str, choice: Choice) -> List<Target> {
  claim every target: Target {
    result.has(target) == target.covers(address, choice.sound, choice.destination)
  }

  // No fix reaches a link like this, but an extract has none, since it's read as a jump.
  if choice.destination is :page(url) and url.address == address { return [] }

  var places: List<Destination> = [choice.destination]
  if choice.destination.seen_from_elsewhere(address) is some(outside) { places.push(outside) }

  places.flat_map(to => [
    Target { sound: choice.sound, to, page: none },
    Target { sound: choice.sound, to, page: address },
  ])
}
