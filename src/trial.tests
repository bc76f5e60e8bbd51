import ./samples { fix, link, page, read_fixes, read_site }

fn trial_of(extract: Str, lines: [Text]) -> Trial {
  Trial.of(read_site(extract), read_fixes(lines))
}

// Gives the links, the pages and the helped pages.
fn reach_of(extract: Str, line: Str) -> (Int, Int, Int) {
  reach = trial_of(extract, [line]).outcomes[0].reach
  (reach.links, reach.pages, reach.helped_pages)
}

fn help_pages() -> Text {
  page("hr", [link("Help", "/help"), link("» HELP", "help#top"), link("Help", "#faq")])
    + page("it", [link("Help", "/help"), link("Guide", "/help"), link("Guide", "#faq")])
    + page("help", [link("Help", "#"), link("Help", "#faq"), link("Help", "/it")])
}

test "a fix reaches the links that sound like it and lead to its place, in a conflict or not" {
  expect reach_of(help_pages(), fix("help", "/help", "Desk")) == (4, 3, 2)
  expect reach_of(help_pages(), fix("Guide", "/help", "Desk")) == (1, 1, 1)
  expect reach_of(help_pages(), fix("Guide", "/it", "Desk")) == (0, 0, 0)
}

test "a bare fragment is that jump on every page, and a page's fragment only on its own" {
  expect reach_of(help_pages(), fix("Help", "#faq", "Questions")) == (2, 2, 2)
  expect reach_of(help_pages(), fix("Help", "/hr#faq", "Questions")) == (1, 1, 1)
  expect reach_of(help_pages(), fix("Help", "#top", "Top")) == (1, 1, 1)
}

test "a bare fragment doesn't reach an href that a base sends to another page" {
  based = page("hr", [link("Help", "#faq")], base: "/it")
  expect reach_of(based, fix("Help", "#faq", "Questions")) == (0, 0, 0)
  expect reach_of(based, fix("Help", "/it#faq", "Questions")) == (1, 1, 0)
}

test "a fix can be limited to one page" {
  expect reach_of(help_pages(), fix("Help", "/help", "Desk", only_on: "it#x")) == (1, 1, 0)
  expect reach_of(help_pages(), fix("Help", "/help", "Desk", only_on: "help")) == (1, 1, 1)
  expect reach_of(help_pages(), fix("Help", "/help", "Desk", only_on: "jobs")) == (0, 0, 0)
}

test "today's conflicts are counted by page and sound" {
  expect trial_of(help_pages(), []).conflicts_today == 3
}

fn rivals_of(extract: Str, lines: [Text]) -> List<List<Rival>> {
  trial_of(extract, lines).outcomes.map(outcome => outcome.clashes.map(clash => clash.rival))
}

test "one clash refuses a fix, even on a page that has no conflict" {
  extract = page("hr", [link("More", "/news"), link("More", "/jobs")])
    + page("it", [link("More", "/news"), link("Latest", "/blog")])
    + page("legal", [link("Vacancies", "/legal/jobs")])
  trial = trial_of(extract, [
    fix("More", "/news", "LATEST"),
    fix("More", "/jobs", "Vacancies"),
    fix("Less", "/news", "More"),
  ])

  expect trial.outcomes.map(outcome => outcome.verdict()) == [:refused, :accepted, :unused]
  expect trial.outcomes[0].clashes
    == [Clash { address: "http://i.test/it", rival: :link(2, "Latest") }]
}

test "a label may sound like a link or a label for the same place, however that's spelled" {
  extract = page("hr", [link("Skip", "#main"), link("Content", "/hr#main"), link("Go", "#main")])
  lines = [
    fix("Skip", "#main", "Content"),
    fix("Go", "/hr#main", "Content"),
    fix("Skip", "#main", "Content"),
  ]
  expect rivals_of(extract, lines) == [[], [], []]
}

test "a label clashes with a wording that another fix would change, and with a refused label" {
  extract =
    page("hr", [link("A", "/a"), link("B", "/b")]) + page("it", [link("A", "/a"), link("C", "/c")])
  expect rivals_of(extract, [fix("A", "/a", "B"), fix("B", "/b", "D"), fix("C", "/c", "B")])
    == [[:link(2, "B"), :label(3)], [], [:label(1)]]
}

test "a page's first clashing link is given, or if there's none, its first clashing line" {
  extract = page("hr", [link("C", "/c"), link("B", "/b"), link("A", "/a"), link("b", "/d")])
  lines = [fix("A", "/a", "X"), fix("B", "/b", "X"), fix("C", "/c", "X")]
  expect rivals_of(extract, lines) == [[:label(2)], [:label(1)], [:label(1)]]
  expect rivals_of(extract, [fix("A", "/a", "B"), fix("B", "/b", "B")])
    == [[:link(2, "B")], [:link(4, "b")]]
}
