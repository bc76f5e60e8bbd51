import ./audit { Audit }
import ./samples { fix, link, page, read_fixes, read_site }
import ./verdicts { Remedy }

// Gives the number and remedy of each link that's left in a conflict.
fn left_by(extract: Str, lines: [Text]) -> List<(Int, Remedy)> {
  var left = List<(Int, Remedy)>()
  for troubled in Audit.of(read_site(extract), Rewordings.of(read_fixes(lines))).troubled_pages {
    for conflict in troubled.conflicts {
      for _, findings in conflict.places {
        for finding in findings { left.push((finding.number, finding.remedy)) }
      }
    }
  }

  left
}

test "a fix rewords just the links that it reaches today" {
  extract = page("", [link("A", "/a"), link("A", "/b"), link("» a", "/a#"), link("B", "/a")])
  accepted = Rewordings.of(read_fixes([fix("A", "/a", "B"), fix("B", "/a", "C")]))
  expect accepted.made_on(read_site(extract).pages.values()[0]).links.map(made => made.text)
    == ["B", "A", "B", "C"]
}

test "a link that's been reworded leaves its conflict, and no longer needs ruling out" {
  extract = page("", [
    link("More", "/a", ["Pay"]),
    link("More", "/b", ["Pay"]),
    link("More", "/c", ["Leave"]),
  ])
  expect left_by(extract, [fix("More", "/a", "Rates")])
    == [(2, :relabel("More: Pay")), (3, :relabel("More: Leave"))]
  expect left_by(extract, [fix("More", "/a", "Rates"), fix("More", "/c", "Leave")]) == []
}

test "a proposal avoids the old wording and every alternative label of a link to another place" {
  extract = page("", [
    link("More", "/a", ["A"]),
    link("More", "/b", ["B"]),
    link("More", "/c", ["C"]),
    link("More", "/d", ["D"]),
    link("More A", "/old"),
    link("Help", "/d"),
  ])
  lines = [
    fix("More A", "/old", "Archive"),
    fix("More A", "/old", "More B"),
    fix("More A", "/old", "More C", only_on: ""),
    fix("Help", "/d", "More D"),
  ]
  taken = Remedy.ask_person(:label_taken)
  expect left_by(extract, lines) == [(1, taken), (2, taken), (3, taken), (4, :relabel("More: D"))]
}
