// Terms for the proof that looking fixes up in an index finds every clash, and no false one.
part of trial

spec fn Index.has_only_fixes(self) -> Bool {
  every target, alternatives in @by_target {
    every heard, positions in alternatives.positions {
      every at in positions {
        at < @tried.size and @tried[at].target == target and speech.sound(@tried[at].label) == heard
      }
    }
  }
}

spec fn Index.has_every_fix(self) -> Bool {
  every at in 0..@tried.size {
    is_filed(
      @by_target,
      at,
      @tried[at].target,
      speech.sound(@tried[at].label),
      has_rival_label(@tried[at], @tried),
    )
  }
}

spec fn is_filed(
  by_target: Map<Target, Alternatives>,
  at: Int,
  target: Target,
  label: Sound,
  is_contested: Bool,
) -> Bool {
  by_target.get(target) is some(alternatives)
    and alternatives.positions.get(label) is some(positions)
    and positions.has(at)
    and alternatives.labels.has(label)
    and (not is_contested or alternatives.contested.has(label))
}

spec fn has_rival_label(fix: Fix, tried: [Fix]) -> Bool {
  any other in tried {
    speech.sound(other.label) == speech.sound(fix.label) and other.target.to != fix.target.to
  }
}

spec fn could_clash(fix: Fix, tried: [Fix], choices: [Choice]) -> Bool {
  has_rival_label(fix, tried) or any choice in choices { choice.sound == speech.sound(fix.label) }
}

spec fn Offer.is_from(self, tried: [Fix], address: Str, choices: [Choice]) -> Bool {
  tried.get(@at) is some(fix)
    and @choice.sound == speech.sound(fix.label)
    and any present in choices {
      fix.target.covers(address, present.sound, present.destination)
        and present.destination == @choice.destination
    }
}

spec fn Offer.has_rival(self, choices: [Choice], offers: [Offer]) -> Bool {
  (any present in choices { clashes.clash(@choice, present) })
    or any other in offers { clashes.clash(@choice, other.choice) }
}

proof fn covered_if_used(
  index: Index,
  page: Page,
  choices: [Choice],
  covered: Map<Target, List<Size>>,
) {
  require index.has_every_fix()
  require clashes.are_choices_of(choices, page.links)
  require fixes.is_grouped(covered, page.address, choices, index.by_target)
  claim every fix in index.tried {
    ((covered.get(fix.target)?.size else 0) > 0) == is_used(fix, page)
  }
}
