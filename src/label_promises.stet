// What a proposed label promises about its words. Only claims use these terms.
//
// `verdicts.decide` claims all three promises, since each rules out a harm that the one before it
// allows. For a link "More" under the heading "< 5 years of Service":
// - `has_only_words_of` is SPEC.md's own promise. It rules out "More: under 5 years".
// - `is_taken_from` also rules out a word that's respelled, as in "More: < 5 years of service".
// - `keeps_signs` also rules out a cut that changes the meaning, as in "More: 5 years".
//
// Each implies the one before it, but is claimed apart, so that a change to the rules on spelling
// or signs can't weaken SPEC.md's promise unnoticed.
import ./pages { Link }
import ./speech { has_sign, spoken }
import ./tokens { stems }

// Each of the label's spoken words is one of the link's, or of one of its headings'.
pub spec fn has_only_words_of(label: Str, link: Link) -> Bool {
  every word in spoken(label) {
    spoken(link.text).has(word) or any heading in link.headings { spoken(heading).has(word) }
  }
}

// Each of the label's tokens is written in the link or in one of its headings, apart from the
// decoration at that token's start and the punctuation at its end.
pub spec fn is_taken_from(label: Str, link: Link) -> Bool {
  every stem in stems(label) {
    stems(link.text).has(stem) or any heading in link.headings { stems(heading).has(stem) }
  }
}

// The label has every word of the link's wording. Whatever else it has comes from a heading, and if
// that heading has a comparison sign, the label has every word of that too.
pub spec fn keeps_signs(label: Str, link: Link) -> Bool {
  has_all_words(label, link.text) and every stem in stems(label) {
    stems(link.text).has(stem) or any heading in link.headings {
      stems(heading).has(stem) and (not has_sign(heading) or has_all_words(label, heading))
    }
  }
}

pub spec fn has_all_words(label: Str, text: Str) -> Bool {
  every word in spoken(text) { spoken(label).has(word) }
}

// This is what the code that drafts and chooses a label passes along to `verdicts.decide`.
pub spec fn keeps_promises(label: Str, link: Link) -> Bool {
  has_only_words_of(label, link) and is_taken_from(label, link) and keeps_signs(label, link)
}

// Each word comes from one stem, so a label with no new stem has no new word.
pub proof fn taken_words_are_own(label: Str, link: Link) {
  require is_taken_from(label, link)
  claim has_only_words_of(label, link)
}
