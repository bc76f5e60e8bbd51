// Finds the wordings on a page that could send a listener to the wrong place.
import ./pages { Destination, Link }
import ./speech { Sound }

// What a listener hears, and where choosing it takes them.
pub data Choice { sound: Sound, destination: Destination }

pub spec fn clash(one: Choice, other: Choice) -> Bool {
  one.sound == other.sound and one.destination != other.destination
}

// Gives each link's choice, as the link is worded today.
pub fn present_choices(links: [Link]) -> List<Choice> {
  claim are_choices_of(result, links)

  links.map(link => Choice { sound: speech.sound(link.text), destination: link.destination })
}

pub spec fn are_choices_of(choices: [Choice], links: [Link]) -> Bool {
  choices.size == links.size and every at in 0..links.size {
    choices[at].sound == speech.sound(links[at].text)
      and choices[at].destination == links[at].destination
  }
}

// Says for each choice whether it sounds like one that leads somewhere else.
pub fn find(choices: [Choice]) -> List<Bool> {
  claim result.size == choices.size
  claim every at in 0..choices.size {
    result[at] == any other in choices { clash(choices[at], other) }
  }

  first_rivals(choices).map(rival => rival is not none)
}

// Gives for each choice the position of the first one that it clashes with.
pub fn first_rivals(choices: [Choice]) -> List<Size?> {
  claim result.size == choices.size
  claim every at in 0..choices.size {
    match result[at] {
      some(rival) => rival < choices.size
        and clash(choices[at], choices[rival])
        and every earlier in 0..rival { not clash(choices[at], choices[earlier]) }
      none => every other in choices { not clash(choices[at], other) }
    }
  }

  // A sound is ambiguous once one of its choices disagrees with its first.
  var first = Map<Sound, Size>(), dissenter = Map<Sound, Size>()
  for at, choice in choices {
    invariant every sound, index in first { index < at and choices[index].sound == sound }
    invariant every sound, index in dissenter {
      index < at and first.has(sound) and clash(choices[first[sound]], choices[index])
    }

    invariant every seen in 0..at {
      first.get(choices[seen].sound) is some(index)
        and index <= seen
        and (choices[seen].destination == choices[index].destination
          or (dissenter.get(choices[seen].sound) is some(rival) and rival <= seen))
    }

    if first.get(choice.sound) is some(index) {
      if choices[index].destination != choice.destination and not dissenter.has(choice.sound) {
        dissenter[choice.sound] = at
      }
    } else {
      first[choice.sound] = at
    }
  }

  choices.map(choice => {
    index = first[choice.sound]
    if choices[index].destination != choice.destination { return index }
    try dissenter.get(choice.sound)
  })
}
