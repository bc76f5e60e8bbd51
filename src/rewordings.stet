// Makes the accepted fixes on a page, so that what's left can be audited.
import ./clashes
import ./fixes { Fix, Target }
import ./pages { Link, Page, Site }
import ./speech { Sound }
import ./trial { Trial, may_sound }
import ./verdicts { Reserved }

part proofs/rewordings

pub type Rewordings { by_target: Map<Target, Rewording> }

// Fixes get made at different times, so `sounds` has the old wording and every alternative label.
// An accepted label is in no conflict, so it doesn't matter which of them `label` is.
data Rewording { label: Text, sounds: Set<Sound> }

pub data RewordedPage { links: List<Link>, reserved: List<Reserved> }

pub fn Rewordings.of(accepted: [Fix]) -> Rewordings {
  claim every fix in accepted { reserves(result.by_target, fix) }
  claim every target, rewording in result.by_target {
    any fix in accepted { fix.target == target and fix.label == rewording.label }
  }

  var by_target = Map<Target, Rewording>()
  for at, fix in accepted {
    invariant every target, rewording in by_target { rewording.sounds.has(target.sound) }
    invariant every done in accepted[..at] { reserves(by_target, done) }

    first = Rewording { label: fix.label, sounds: Set.of([fix.target.sound]) }
    by_target.get_or_insert(fix.target, first).sounds.add(speech.sound(fix.label))
  }

  Rewordings { by_target }
}

spec fn reserves(by_target: Map<Target, Rewording>, fix: Fix) -> Bool {
  by_target.get(fix.target) is some(rewording)
    and rewording.sounds.has(fix.target.sound)
    and rewording.sounds.has(speech.sound(fix.label))
}

pub fn Rewordings.is_empty(self) -> Bool { @by_target.is_empty() }

pub fn Rewordings.made_on(self, page: Page) -> RewordedPage {
  claim if @is_empty() { result.links == page.links and result.reserved.is_empty() }
  claim result.links.size == page.links.size
  claim every at, link in page.links {
    (result.links[at] == link and every target, _ in @by_target { not target.reaches(page, link) })
      or any target, rewording in @by_target {
        target.reaches(page, link) and result.links[at] == Link { ..link, text: rewording.label }
      }
  }

  claim every target, rewording in @by_target {
    every link in page.links {
      if target.reaches(page, link) {
        any place in result.reserved {
          place.destination == link.destination and place.sounds == rewording.sounds
        }
      }
    }
  }

  choices = clashes.present_choices(page.links)
  covered = fixes.links_by_target(page.address, choices, @by_target)
  var links = copy page.links, reserved = List<Reserved>()
  for target, positions in covered {
    invariant links.size == page.links.size
    invariant every at, link in page.links {
      (links[at] == link
          and every done, reached in covered { _rest.has(done) or not reached.has(at) })
        or any known, made in @by_target {
          known.reaches(page, link) and links[at] == Link { ..link, text: made.label }
        }
    }

    invariant every done, reached in covered {
      _rest.has(done) or any place in reserved {
        place.destination == page.links[reached[0]].destination
          and place.sounds == @by_target[done].sounds
      }
    }

    rewording = @by_target[target]
    reword(edit links, positions, rewording.label)
    destination = page.links[positions[0]].destination
    reserved.push(Reserved { destination, sounds: rewording.sounds })
  }

  RewordedPage { links, reserved }
}

fn reword(edit links: [Link], positions: [Size], label: Str) {
  claim every at, link in old links {
    links[at] == if positions.has(at) { Link { ..link, text: label } } else { link }
  }

  for at in positions { links[at].text = label }
}
