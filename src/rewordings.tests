import ./audit { Audit }
import ./fix_model { Drawn, ModelLink, ModelSite, Wording }
import ./samples { fix, link, page, read_fixes, read_site }
import ./verdicts { Remedy }

// Gives the number and remedy of each link that's left in a conflict.
fn left_by(extract: Str, lines: [Text]) -> List<(Int, Remedy)> {
  var left = List<(Int, Remedy)>()
  for troubled in Audit.of(read_site(extract), Rewordings.of(read_fixes(lines))).troubled_pages {
    for conflict in troubled.conflicts {
      for _, findings in conflict.places {
        for finding in findings { left.push((finding.number, finding.remedy)) }
      }
    }
  }

  left
}

test "a fix rewords just the links that it reaches today" {
  extract = page("", [link("A", "/a"), link("A", "/b"), link("» a", "/a#"), link("B", "/a")])
  accepted = Rewordings.of(read_fixes([fix("A", "/a", "B"), fix("B", "/a", "C")]))
  expect accepted.made_on(read_site(extract).pages.values()[0]).links.map(made => made.text)
    == ["B", "A", "B", "C"]
}

test "a link that's been reworded leaves its conflict, and no longer needs ruling out" {
  extract = page("", [
    link("More", "/a", ["Pay"]),
    link("More", "/b", ["Pay"]),
    link("More", "/c", ["Leave"]),
  ])
  expect left_by(extract, [fix("More", "/a", "Rates")])
    == [(2, :relabel("More: Pay")), (3, :relabel("More: Leave"))]
  expect left_by(extract, [fix("More", "/a", "Rates"), fix("More", "/c", "Leave")]) == []
}

test "a proposal avoids the old wording and every alternative label of a link to another place" {
  extract = page("", [
    link("More", "/a", ["A"]),
    link("More", "/b", ["B"]),
    link("More", "/c", ["C"]),
    link("More", "/d", ["D"]),
    link("More A", "/old"),
    link("Help", "/d"),
  ])
  lines = [
    fix("More A", "/old", "Archive"),
    fix("More A", "/old", "More B"),
    fix("More A", "/old", "More C", only_on: ""),
    fix("Help", "/d", "More D"),
  ]
  taken = Remedy.ask_person(:label_taken)
  expect left_by(extract, lines) == [(1, taken), (2, taken), (3, taken), (4, :relabel("More: D"))]
}

fn trial_of(site: ModelSite) -> Trial {
  Trial.of(read_site(site.extract()), read_fixes(site.lines()))
}

// Gives the program's remedy for each link, in the form that the model does.
fn remedies_of(site: ModelSite, trial: Trial) -> List<Text> {
  var remedies = List<Text>.filled(site.links.size, "")
  left = Audit.of(read_site(site.extract()), Rewordings.of(trial.fixes_that_are(:accepted)))
  for troubled in left.troubled_pages {
    on_page = List
      .filled_by(site.links.size, at => at)
      .filter(at => troubled.address == "http://i.test/{site.links[at].page}")
    for finding in troubled.conflicts.flat_map(conflict => conflict.places.values().join([])) {
      remedies[on_page[finding.number - 1]] = if finding.remedy is :relabel(label) {
        label
      } else {
        "person"
      }
    }
  }

  remedies
}

// Drawn links seldom get a proposal that a fix's label could take, so these are added.
fn with_proposals(site: ModelSite) -> ModelSite {
  pay = ModelLink { page: :hr, wording: :more, href: :within(:it, true), heading: :pay }
  leave = ModelLink { page: :hr, wording: :more, href: :within(none, true), heading: :leave }
  ModelSite { ..site, links: site.links + [pay, leave] }
}

test "the conflicts that the fixes leave, and their proposals, match a model" (drawn: Drawn) {
  for site in [drawn.site(), with_proposals(drawn.site())] {
    expect (site, remedies_of(site, trial_of(site))) == (site, site.remedies())
  }
}

test "no accepted label or proposal sounds like anything that another place's link may be called" (
  drawn: Drawn,
) {
  site = with_proposals(drawn.site())
  trial = trial_of(site)
  remedies = remedies_of(site, trial)
  accepted = trial.fixes_that_are(:accepted).map(made => site.fixes[made.line - 1])
  labels = List.filled_by(site.links.size, at => {
    proposals = [remedies[at]].filter(remedy => remedy.contains(":"))
    proposals
      + accepted.filter(made => made.reaches(site.links[at])).map(made => Text(made.label.text))
  })

  for at, own in site.links {
    for other_at, other in site.links {
      if not own.is_beside_other(other) { continue }
      names = (labels[other_at] + [Text(other.wording.text)]).map(name => speech.sound(name))
      expect not labels[at].any(label => names.has(speech.sound(label)))
    }
  }
}
