// Makes the accepted fixes on a page, so that what's left can be audited.
import ./fixes { Fix, Target }
import ./pages { Link, Page }
import ./speech { Sound }
import ./verdicts { Reserved }

pub type Rewordings { by_target: Map<Target, Rewording> }

// Fixes get made at different times, so `sounds` has the old wording and every alternative label.
// An accepted label is in no conflict, so it doesn't matter which of them `label` is.
data Rewording { label: Text, sounds: Set<Sound> }

pub data RewordedPage { links: List<Link>, reserved: List<Reserved> }

pub fn Rewordings.of(accepted: [Fix]) -> Rewordings {
  var by_target = Map<Target, Rewording>()
  for fix in accepted {
    first = Rewording { label: fix.label, sounds: Set.of([fix.target.sound]) }
    by_target.get_or_insert(fix.target, first).sounds.add(speech.sound(fix.label))
  }

  Rewordings { by_target }
}

pub fn Rewordings.is_empty(self) -> Bool { @by_target.is_empty() }

pub fn Rewordings.made_on(self, page: Page) -> RewordedPage {
  choices = verdicts.present_choices(page.links)
  var links = copy page.links, reserved = List<Reserved>()
  for target, positions in fixes.links_by_target(page.address, choices, @by_target) {
    rewording = @by_target[target]
    for at in positions { links[at].text = rewording.label }
    destination = page.links[positions[0]].destination
    reserved.push(Reserved { destination, sounds: rewording.sounds })
  }

  RewordedPage { links, reserved }
}
