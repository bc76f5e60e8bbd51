// Decides what happens to each link on a page. The promises about conflicts and labels are here.
import ./clashes { Choice, present_choices }
import ./label_promises { has_only_words_of, is_taken_from, keeps_promises, keeps_signs }
import ./labels
import ./pages { Destination, Link }
import ./speech { Sound, sound }

// A link that's in no conflict has no Remedy.
pub type Remedy = relabel(Text) | ask_person(Reason)

pub table Reason  | explanation: Str {
  no_wording      | "it has no words to build a label on"
  invalid_address | "its address isn't valid"
  same_headings   | "its headings don't set it apart"
  label_taken     | "the labels that its headings give could mean another link"
}

// What links to one place may sound like instead, depending on which fixes have been made.
pub data Reserved { destination: Destination, sounds: read Set<Sound> }

// A label that the link at position `at` could have.
data Draft { at: Size, label: Text }

// Returns a remedy for each link that's in a conflict, and none for the others.
pub fn decide(links: [Link], reserved: [Reserved] = []) -> List<Remedy?> {
  claim result.size == links.size

  // A link is reported exactly if it sounds like a link to somewhere else.
  claim every at in 0..links.size {
    (result[at] is not none) == any other in links {
      sound(links[at].text) == sound(other.text) and links[at].destination != other.destination
    }
  }

  // A label has no word that its link and that link's headings don't. label_promises.stet says how
  // this claim and the next two differ.
  claim every at in 0..links.size {
    if result[at] is some(:relabel(label)) { has_only_words_of(label, links[at]) }
  }

  // Nor is any of its words respelled, or split, or run together with another.
  claim every at in 0..links.size {
    if result[at] is some(:relabel(label)) { is_taken_from(label, links[at]) }
  }

  // It drops no comparison sign from its wording, or from a heading that it uses.
  claim every at in 0..links.size {
    if result[at] is some(:relabel(label)) { keeps_signs(label, links[at]) }
  }

  // Whichever proposals are adopted, none of them sounds like a link to somewhere else.
  claim every at in 0..links.size {
    every other in 0..links.size {
      if result[at] is some(:relabel(label)) and links[at].destination != links[other].destination {
        sound(label) != sound(links[other].text)
          and (if result[other] is some(:relabel(rival)) { sound(label) != sound(rival) })
      }
    }
  }

  // Nor does any of them have a sound that's reserved for somewhere else.
  claim every at in 0..links.size {
    if result[at] is some(:relabel(label)) {
      is_free(sound(label), links[at].destination, reserved)
    }
  }

  is_ambiguous = ambiguous_links(links)
  drafts = drafts_for_page(links, is_ambiguous)
  chosen = first_labels(links, unambiguous(links, drafts, reserved))
  drafted = Set.of(drafts.map(draft => draft.at))

  List.filled_by(links.size, at => {
    if is_ambiguous[at] { remedy(links[at], chosen[at], drafted.has(at)) } else { none }
  })
}

pub spec fn is_free(heard: Sound, destination: Destination, reserved: [Reserved]) -> Bool {
  every place in reserved {
    place.destination == destination or not place.sounds.has(heard)
  }
}

fn remedy(link: Link, chosen: Text?, had_drafts: Bool) -> Remedy {
  if chosen is some(label) { return :relabel(label) }
  :ask_person(obstacle(link) else if had_drafts { :label_taken } else { :same_headings })
}

fn ambiguous_links(links: [Link]) -> List<Bool> {
  claim result.size == links.size
  claim every at in 0..links.size {
    result[at] == any other in links {
      sound(links[at].text) == sound(other.text) and links[at].destination != other.destination
    }
  }

  clashes.find(present_choices(links))
}

// Says why no label could mend this link, whatever its headings are.
fn obstacle(link: Link) -> Reason? {
  if link.destination is :invalid(_) { return :invalid_address }
  if speech.is_silent(link.text) { :no_wording } else { none }
}

// Each link's drafts are in order of preference.
fn drafts_for_page(links: [Link], is_ambiguous: [Bool]) -> List<Draft> {
  claim every draft in result {
    draft.at < links.size and keeps_promises(draft.label, links[draft.at])
  }

  ambiguous = List.filled_by(links.size, at => at).filter(at => is_ambiguous[at])
  var drafts = List<Draft>()
  for _, positions in ambiguous.group_by(at => sound(links[at].text)) {
    invariant every draft in drafts {
      draft.at < links.size and keeps_promises(draft.label, links[draft.at])
    }

    for index, options in labels.draft(positions.map(at => links[at])) {
      at = positions[index]
      if obstacle(links[at]) is none { drafts.append(options.map(label => Draft { at, label })) }
    }
  }

  drafts
}

// Drops each draft that sounds like another destination's wording or draft, or is reserved for it.
// If two destinations have the same draft it describes them both, so neither keeps it.
fn unambiguous(links: [Link], drafts: [Draft], reserved: [Reserved]) -> List<Draft> {
  require every draft in drafts { draft.at < links.size }
  claim every draft in result { draft.at < links.size and drafts.has(draft) }
  claim every draft in result {
    every link in links {
      if links[draft.at].destination != link.destination { sound(draft.label) != sound(link.text) }
    }
  }

  claim every draft in result {
    every rival in result {
      if links[draft.at].destination != links[rival.at].destination {
        sound(draft.label) != sound(rival.label)
      }
    }
  }

  claim every draft in result {
    is_free(sound(draft.label), links[draft.at].destination, reserved)
  }

  var choices = present_choices(links)
  for index, draft in drafts {
    invariant choices.size == links.size + index
    invariant every done in 0..index {
      choices[links.size + done].sound == sound(drafts[done].label)
        and choices[links.size + done].destination == links[drafts[done].at].destination
    }

    choices.push(Choice { sound: sound(draft.label), destination: links[draft.at].destination })
  }

  is_ambiguous = clashes.find(choices + reserved_like(choices[links.size..], reserved))
  List
    .filled_by(drafts.size, index => index)
    .filter(index => not is_ambiguous[links.size + index])
    .map(index => drafts[index])
}

// Leaves out the sounds that no draft has, since a menu's link may have thousands, on every page.
fn reserved_like(drafts: [Choice], reserved: [Reserved]) -> List<Choice> {
  claim every draft in drafts {
    if not is_free(draft.sound, draft.destination, reserved) {
      any choice in result { clashes.clash(draft, choice) }
    }
  }

  drafted = Set.of(drafts.map(draft => draft.sound))
  var choices = List<Choice>()
  for place in reserved {
    for heard in place.sounds.intersection(drafted) {
      choices.push(Choice { sound: heard, destination: place.destination })
    }
  }

  choices
}

// Returns each link's first label, if it has one.
fn first_labels(links: [Link], drafts: [Draft]) -> List<Text?> {
  proved require every draft in drafts {
    draft.at < links.size and keeps_promises(draft.label, links[draft.at])
  }

  claim result.size == links.size
  claim every at in 0..links.size {
    if result[at] is some(label) {
      keeps_promises(label, links[at])
        and any draft in drafts { draft.at == at and draft.label == label }
    }
  }

  var chosen = List<Text?>.filled(links.size, none)
  for draft in drafts {
    if chosen[draft.at] is none { chosen[draft.at] = draft.label }
  }

  chosen
}
