import server/scenarios { CommandResult, run_command }
import ./report_model { PageName }
import ./runs { with_tool }
import ./samples { link, page, read_site }
import ./shared_model { Heading, Mention }
import ./text_report
import ./urls { Url }

fn problems(lines: [Text]) -> List<SharedProblem> { ranked(Audit.of(read_site(lines.join("")))) }

// A line of the extract that has one link.
fn more(path: Str, href: Str, heading: Str = "") -> Text {
  page(path, [link("More", href, [heading])])
}

fn to_page(path: Str) -> Destination {
  :page(Url { address: "http://i.test/{path}", fragment: "" })
}

fn reach(lines: [Text]) -> List<(Destination, Int)> {
  problems(lines).map(problem => (problem.destination, problem.pages.size))
}

test "the link that conflicts on the most pages is first, and a page counts once" {
  lines = [
    more("a", "jobs"),
    more("a", "jobs"),
    more("a", "jobs"),
    more("a", "news"),
    more("b", "jobs"),
    more("b", "news"),
    more("c", "pay"),
    more("c", "news"),
    more("d", "news"),
  ]
  expect reach(lines) == [(to_page("news"), 3), (to_page("jobs"), 2)]
}

test "a menu's link counts on the page that it leads to, and a jump on each page that has it" {
  lines = [more("a", "news"), more("a", "#menu"), more("news", "news"), more("news", "#menu")]
  expect reach(lines) == [(to_page("news"), 2), (:jump("menu"), 2)]
}

test "the label that's proposed on the most pages is offered" {
  lines = [
    more("a", "news", "Latest"),
    more("a", "news", "Latest"),
    more("a", "news", "Latest"),
    more("a", "jobs"),
    more("b", "news", "News"),
    more("b", "jobs"),
    more("c", "news", "News"),
    more("c", "jobs"),
  ]
  expect problems(lines).map(problem => problem.favorite)
    == [Favorite { label: "More: News", page_count: 2 }, none]
}

type Name = a | b | c
type Wording = more | less
data Sample { page: Name, text: Wording, target: Name }

test "the pages that a fix helps match a simple model" (samples: List<Sample>) {
  found = problems(samples.map(sample => {
    page(sample.page.name, [link(sample.text.name, "to-{sample.target}", [""])])
  }))

  var expected_count = 0
  for text in Wording.all {
    for target in Name.all {
      helped = Name.all.filter(page => {
        samples.has(Sample { page, text, target })
          and samples.any(
            other => other.page == page and other.text == text and other.target != target
          )
      })

      if helped.size < 2 { continue }
      expected_count += 1
      expect found.any(problem => {
        problem.wording == text.name
          and problem.destination == to_page("to-{target}")
          and problem.pages == Set.of(helped.map(page => "http://i.test/{page}"))
      })
    }
  }

  expect found.size == expected_count
}

// Other pages repeat a link, as they would a menu's, though some put it under another heading.
data Repeat { page: PageName, other_heading: Heading? }
data MenuLink { first: Mention, repeats: List<Repeat> } where repeats.size <= 3
type Menu = List<MenuLink> where it.size <= 10

test "shared problems match a model, with their jumps, ties, labels and counts" (menu: Menu) {
  mentions = menu.flat_map(
    link => [link.first] + link.repeats.map(repeat => {
      Mention {
        ..link.first,
        page: repeat.page,
        heading: repeat.other_heading else link.first.heading,
      }
    })
  )

  result = Audit.of(read_site(mentions.map(mention => mention.line()).join("")))
  expected = shared_model.problems(mentions)
  expect ranked(result).map(problem => problem.pages)
    == expected.map(problem => Set.of(problem.pages.map(page => "http://i.test/{page}")))

  var section = ""
  for at, problem in expected {
    if at == 0 {
      section.add("Shared problems, by how many pages one fix would help\n")
    }

    section.add("  {at + 1}. {problem.lines}")
  }

  report = text_report.write(result)
  expect (report.cut_text("\nPage ").0.cut_text("\n\n").1 else "") == section
}

test "shared problems come before the pages, ranked" with scenarios {
  footer = [link("More", "/jobs", ["Jobs"]), link("More", "/news", ["News"])]
  input = page("a", footer + [link("More", "#top")])
    + page("b", footer + [link("More", "#")])
    + page("c", [link("More", "/news", ["News"]), link("More", "/pay", ["News"])])
  expected = """
    Checked 8 links on 3 pages. Found 3 conflicts on 3 pages.
    Proposed 4 labels, and left 4 links for a person.

    Shared problems, by how many pages one fix would help
      1. 3 pages: "More", which leads to the page http://i.test/news
        Proposed on 2 of them: "More: News". A person should check the rest.
      2. 2 pages: "More", which leads to the page http://i.test/jobs
        Proposed on all of them: "More: Jobs"
      3. 2 pages: "More", which leads to the top of the same page
        Needs a person: no label was proposed.

    """
  with_tool(() => {
    expect run_command("", input: input).stdout.cut_text("\nPage ").0 == expected
  })
}

test "a shared problem counts the page that its link leads to, and a jump on each page"
    with scenarios {
  input = page("hr/", [link("More", "/news", ["News"]), link("More", "#menu")])
    + page("it/", [link("More", "/news", ["Latest"]), link("More", "#menu")])
    + page("news", [link("More", "/news", ["News"]), link("More", "/jobs", ["Jobs"])])
  expected = """
    Checked 6 links on 3 pages. Found 3 conflicts on 3 pages.
    Proposed 4 labels, and left 2 links for a person.

    Shared problems, by how many pages one fix would help
      1. 3 pages: "More", which leads to the page http://i.test/news
        Proposed on 2 of them: "More: News". A person should check the rest.
      2. 2 pages: "More", which leads to #menu within the same page
        Needs a person: no label was proposed.

    Page http://i.test/hr/
      "More" leads to 2 places:
        the page http://i.test/news
          link 1, "More", under "News"
            Proposed label: "More: News"
        #menu within the same page
          link 2, "More", under no heading
            Needs a person: its headings don't set it apart.

    Page http://i.test/it/
      "More" leads to 2 places:
        the page http://i.test/news
          link 1, "More", under "Latest"
            Proposed label: "More: Latest"
        #menu within the same page
          link 2, "More", under no heading
            Needs a person: its headings don't set it apart.

    Page http://i.test/news
      "More" leads to 2 places:
        the top of the same page
          link 1, "More", under "News"
            Proposed label: "More: News"
        the page http://i.test/jobs
          link 2, "More", under "Jobs"
            Proposed label: "More: Jobs"

    """
  with_tool(() => {
    expect run_command("", input: input) == CommandResult { exit_code: 1, stdout: expected }
  })
}
