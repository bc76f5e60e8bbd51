// The promises about the office's fixes, from the trial through to the proposals.
part of rewordings

// An accepted label doesn't sound like a link to another place on a page that it reaches, whichever
// fixes are made.
pub proof fn accepted_labels_are_clear(
  site: Site,
  tried: [Fix],
  page: Page,
  own: Link,
  other: Link,
) {
  require any _, listed in site.pages { listed == page }
  require page.links.has(own) and page.links.has(other) and own.destination != other.destination
  claim if Trial.of(site, tried) returns done {
    every outcome in done.outcomes {
      if is_made(outcome, page, own) {
        not may_sound(other, speech.sound(outcome.fix.label), tried, page)
      }
    }
  }
}

// Nor does a proposal, whichever of the accepted fixes are made. That proposals differ from each
// other is claimed by `verdicts.decide`.
pub proof fn proposals_are_clear(accepted: [Fix], page: Page, at: Size, other: Size) {
  require at < page.links.size and other < page.links.size
  require page.links[at].destination != page.links[other].destination
  claim if Rewordings.of(accepted) returns all {
    if all.made_on(page) returns made {
      if verdicts.decide(made.links, made.reserved) returns remedies {
        if remedies[at] is some(:relabel(label)) {
          not may_sound(page.links[other], speech.sound(label), accepted, page)
        }
      }
    }
  }

  if Rewordings.of(accepted) returns all
      and all.made_on(page) returns made
      and verdicts.decide(made.links, made.reserved) returns remedies
      and remedies[at] is some(:relabel(label)) {
    prove made.links[at].destination == page.links[at].destination
    prove verdicts.is_free(speech.sound(label), page.links[at].destination, made.reserved)
    prove speech.sound(label) != speech.sound(made.links[other].text)
    prove every target, rewording in all.by_target {
      if target.reaches(page, page.links[other]) { not rewording.sounds.has(speech.sound(label)) }
    }

    prove speech.sound(label) != speech.sound(page.links[other].text)
  }
}

// A link has the label of an accepted fix that reaches it, or else is left as it is.
pub proof fn only_accepted_fixes_are_made(done: Trial, page: Page, at: Size) {
  require at < page.links.size

  spec link = page.links[at]
  claim if Rewordings.of(done.fixes_that_are(:accepted)) returns all {
    if all.made_on(page) returns made {
      if any outcome in done.outcomes { is_made(outcome, page, link) } {
        any outcome in done.outcomes {
          is_made(outcome, page, link)
            and made.links[at] == Link { ..link, text: outcome.fix.label }
        }
      } else {
        made.links[at] == link
      }
    }
  }
}

spec fn is_made(outcome: trial.Outcome, page: Page, link: Link) -> Bool {
  outcome.verdict() is :accepted and outcome.fix.target.reaches(page, link)
}
