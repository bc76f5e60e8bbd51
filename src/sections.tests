// Tests `--section`: which pages are in a section, and then what the command reports on them.
import server/scenarios { CommandResult, run_command }
import ./fix_model { Drawn }
import ./report_model { Rows }
import ./runs { run_with_fixes, with_tool }
import ./sample_addresses { Address, Name, Names, Speller }
import ./samples { fix, link, page, page_at }

fn is_in(section: Str, url: Str) -> Bool {
  scope = Scope.section(Section.parse(section) else panic("it's a section's address"))
  scope.has(pages.page_address(url) else panic("it's a page's address"))
}

fn path_of(address: Address) -> List<Name> {
  address.folders + [address.file].filter_map(name => name)
}

// A page is in the section if it has the same scheme, host and port, and its path starts with the
// section's.
fn is_in_by_model(section: Address, page: Address) -> Bool {
  path = path_of(section)
  page.scheme == section.scheme
    and page.host == section.host
    and page.has_other_port == section.has_other_port
    and path_of(page).first_items(path.size) == path
}

// One conflict, between two links that many pages have.
fn more_links() -> List<Text> {
  [link("More", "/news", ["News"]), link("More", "/events", ["Events"])]
}

test "a section has its own path and those below it, whatever their query" {
  section = each("https://i.test/hr", "https://i.test/hr/")
  for path in ["/hr", "/hr/", "/hr?p=2", "/hr/?p=2", "/hr/pay/rates", "/it/../hr#x", "/hr/a@b"] {
    expect is_in(section, "https://i.test{path}")
  }

  for path in [
    "/", "/h", "/hr-old/", "/HR/", "/it/hr/", "/hr%2Fpay", "/hr%3Fp", "/?/hr/", "/hr/..",
  ] {
    expect not is_in(section, "https://i.test{path}")
  }
}

test "another scheme, host or port is outside even a section that's a whole host" {
  expect is_in("https://i.test", "HTTPS://I.test:443?p=2")
  for url in ["http://i.test/", "https://i.test.org/", "https://i.test./", "https://i.test:8443/"] {
    expect not is_in("https://i.test", url)
  }

  expect not is_in("https://[::1]:80", "https://[::1]:8080/")
  expect is_in("file:///", "file:///hr") and not is_in("file:///", "file://i.test/hr")
}

test "a user name makes no difference, and can't pass for a host" {
  expect is_in("https://i.test/hr", "https://ann:a%2Fb@c@i.test/hr/pay")
  expect is_in("https://ann@i.test/hr", "https://i.test/hr")
  for rest in ["i.test@x.test/hr", "x.test/@i.test/hr", "x.test?@i.test/hr"] {
    expect not is_in("https://i.test/hr", "https://{rest}")
  }
}

test "a section's address gets its standard spelling and a final slash" {
  for written in [
    "HTTPS://I.test:443/it/../%68r//#main",
    " https://i.test/hr?",
    `https://i.test\hr#?`,
  ] {
    expect Section.parse(written)?.address == "https://i.test/hr/"
  }

  expect Section.parse("https://i.test")?.address == "https://i.test/"
}

test "an address that isn't a page's, or that has a query, is no section" {
  written = each("", "/hr", "i.test/hr", "mailto:hr@i.test", "https://[", "https://i.test/hr?p=1")
  expect Section.parse(written) is none
}

test "which pages are in a section matches a model, however they're spelled" (
  drawn: Address,
  other: Address,
  seed: u64,
) {
  var speller = Speller.new(seed)
  section = Address { ..drawn, query: [] }

  // Two drawn addresses are seldom close, so most of these differ in one part.
  below = Names.of(copy (path_of(drawn) + other.folders).first_items(3)) else panic("it's short")
  for page in [
    other,
    drawn,
    Address { ..drawn, scheme: other.scheme },
    Address { ..drawn, host: other.host },
    Address { ..drawn, has_other_port: other.has_other_port },
    Address { ..drawn, folders: other.folders },
    Address { ..drawn, file: other.file },
    Address { ..drawn, folders: below, file: other.file },
  ] {
    written = speller.absolute(section)
    url = speller.absolute(page)
    expect (written, url, is_in(written, url)) == (written, url, is_in_by_model(section, page))
  }
}

test "a section's totals, shared problems and conflicts cover only its pages" with scenarios {
  input = page("hr/", [link("More", "/news", ["News"]), link("More", "leave", ["Leave"])])
    + page("it/", more_links())
    + page("hr/pay", more_links())
    + page("it/kit", more_links())
  expected = """
    Section http://i.test/hr/
    Checked 4 links on 2 pages. Found 2 conflicts on 2 pages.
    Proposed 4 labels, and left 0 links for a person.

    Shared problems, by how many pages one fix would help
      1. 2 pages: "More", which leads to the page http://i.test/news
        Proposed on all of them: "More: News"

    Page http://i.test/hr/
      "More" leads to 2 places:
        the page http://i.test/news
          link 1, "More", under "News"
            Proposed label: "More: News"
        the page http://i.test/hr/leave
          link 2, "More", under "Leave"
            Proposed label: "More: Leave"

    Page http://i.test/hr/pay
      "More" leads to 2 places:
        the page http://i.test/news
          link 1, "More", under "News"
            Proposed label: "More: News"
        the page http://i.test/events
          link 2, "More", under "Events"
            Proposed label: "More: Events"

    """
  with_tool(() => {
    expect run_command("--section http://i.test/hr/", input: input)
      == CommandResult { exit_code: 1, stdout: expected }
  })
}

test "a section leaves out pages that only look like its own, but not links that lead out"
    with scenarios {
  input = page("hr", [link("Home", "/")])
    + page("hr?p=2", [link("Home", "/")])
    + page("hr/pay/rates?y=2027", [link("Help", "/it/help"), link("Help", "/hr/help")])
    + ["hr-old/", "HR/", "it/hr/"].map(path => page(path, more_links())).join("")
    + page_at("https://i.test/hr/", more_links())
    + page_at("http://i.test:8443/hr/", more_links())
  expected = """
    Section http://i.test/hr/
    Checked 4 links on 3 pages. Found 1 conflict on 1 page.
    Proposed 0 labels, and left 2 links for a person.

    Page http://i.test/hr/pay/rates?y=2027
      "Help" leads to 2 places:
        the page http://i.test/it/help
          link 1, "Help", under no heading
            Needs a person: its headings don't set it apart.
        the page http://i.test/hr/help
          link 2, "Help", under no heading
            Needs a person: its headings don't set it apart.

    """
  with_tool(() => {
    expect run_command("--section http://i.test/hr", input: input)
      == CommandResult { exit_code: 1, stdout: expected }
  })
}

test "conflicts outside the section don't give exit code 1" with scenarios {
  input = page("hr/", [link("More", "/news", ["News"])])
    + page("it/", more_links())
    + page("hr/#pay", [link("Pay", "pay")])
  with_tool(() => {
    expect run_command("--section HTTP://I.test:80/it/../%68r//#main", input: input)
      == CommandResult {
        stdout: "Section http://i.test/hr/\nChecked 2 links on 1 page. Found no conflicts.\n",
      }
  })
}

test "a section can be a whole host" with scenarios {
  own = page("", more_links())
  input = own + page_at("http://i.test.org/", more_links())
  with_tool(() => {
    expect run_command("--section http://i.test", input: input) == CommandResult {
      exit_code: 1,
      stdout: "Section http://i.test/\n" + run_command("", input: own).stdout,
    }
  })
}

test "a section with no page gives no report, but a page with no links will do" with scenarios {
  others = page("it/", more_links()) + page("hr-old/", [link("Home", "/")])
  with_tool(() => {
    for input in [others, ""] {
      expect run_command("--section http://i.test/hr/", input: input) == CommandResult {
        exit_code: 2,
        stderr: "links-heard: the extract has no page in the section http://i.test/hr/\n",
      }
    }

    expect run_command("--section http://i.test/hr/", input: others + page("hr", []))
      == CommandResult {
        stdout: "Section http://i.test/hr/\nChecked 0 links on 1 page. Found no conflicts.\n",
      }
  })
}

test "a bad section gives no report, and the message names the option" with scenarios {
  with_tool(() => {
    for address in ["http://i.test/hr/?p=1", "/hr/", "mailto:hr@i.test", ""] {
      expect run_command("--section={address}", input: page("hr/?p=1", more_links()))
        == CommandResult {
          exit_code: 2,
          stderr: "links-heard: --section: must be a page's absolute address, with no query\n",
        }
    }
  })
}

test "a bad line outside the section still stops the run" with scenarios {
  input = page("hr/", [link("Home", "/")]) + page("it/", [`{"text":"More"}`])
  with_tool(() => {
    result = run_command("--section http://i.test/hr/", input: input)
    expect result.exit_code == 2 and result.stdout == ""
    expect result.stderr.starts_with("links-heard: line 2: ")
  })
}

test "with fixes, the section's line comes first, and only its conflicts are counted"
    with scenarios {
  help: List<Text> = [link("Help", "help"), link("Help", "/it/help")]
  details: List<Text> = [link("Details", "leave", ["Leave"]), link("Details", "pay", ["Pay"])]
  input = page("hr/", help + details) + page("it/", more_links()) + page("hr/pay", help)
  expected = """
    Section http://i.test/hr/
    Tried 1 fix: 1 accepted, 0 refused, 0 unused. Conflicts go from 3 to 1.
      Line 1, "HR help": accepted. It reaches 2 links on 2 pages, and helps 2 pages.

    Checked 6 links on 2 pages. Found 1 conflict on 1 page.
    Proposed 2 labels, and left 0 links for a person.

    Page http://i.test/hr/
      "Details" leads to 2 places:
        the page http://i.test/hr/leave
          link 3, "Details", under "Leave"
            Proposed label: "Details: Leave"
        the page http://i.test/hr/pay
          link 4, "Details", under "Pay"
            Proposed label: "Details: Pay"

    """
  with_tool(() => {
    expect run_with_fixes([fix("Help", "/hr/help", "HR help")], input, section: "hr/")
      == CommandResult { exit_code: 1, stdout: expected }
  })
}

test "a fix is judged on the whole site, so a clash outside the section refuses it" with scenarios {
  lines: List<Text> = [
    fix("More", "/news", "Latest"),
    fix("More", "/news", "Latest", only_on: "hr/"),
    fix("Latest", "/it/blog", "IT blog"),
  ]
  input =
    page("hr/", more_links()) + page("it/", [link("More", "/news"), link("Latest", "/it/blog")])
  expected = """
    Section http://i.test/hr/
    Tried 3 fixes: 2 accepted, 1 refused, 0 unused. Conflicts go from 1 to 0.
      Line 1, "Latest": refused. It reaches 2 links on 2 pages, and clashes on 1 page:
        On http://i.test/it/ it sounds like link 2, "Latest"
      Line 2, "Latest": accepted. It reaches 1 link on 1 page, and helps 1 page.
      Line 3, "IT blog": accepted. It reaches 1 link on 1 page, and helps 0 pages.

    Checked 2 links on 1 page. Found no conflicts.

    """
  with_tool(() => {
    expect run_with_fixes(lines, input, section: "hr/")
      == CommandResult { exit_code: 1, stdout: expected }
    expect run_with_fixes(lines, input, section: "typo/") == CommandResult {
      exit_code: 2,
      stderr: "links-heard: the extract has no page in the section http://i.test/typo/\n",
    }
  })
}

test "a silent arrow makes no difference to a fix, or to a section's conflicts" with scenarios {
  lines: List<Text> = [fix("Info", "/info", "Help ==>"), fix("More", "/pay", "Pay")]
  input = page("hr/", [
    link("More =>", "/pay"),
    link("More", "/tax"),
    link("Info=>", "/info"),
    link("Help", "/help"),
  ])
  expected = """
    Section http://i.test/hr/
    Tried 2 fixes: 1 accepted, 1 refused, 0 unused. Conflicts go from 1 to 0.
      Line 1, "Help ==>": refused. It reaches 1 link on 1 page, and clashes on 1 page:
        On http://i.test/hr/ it sounds like link 4, "Help"
      Line 2, "Pay": accepted. It reaches 1 link on 1 page, and helps 1 page.

    Checked 4 links on 1 page. Found no conflicts.

    """
  with_tool(() => {
    expect run_with_fixes(lines, input, "hr") == CommandResult { exit_code: 1, stdout: expected }
  })
}

test "a section's verdicts, counts of conflicts and exit code match a model" (drawn: Drawn)
    with scenarios {
  site = drawn.site()
  section = site.links[0].page
  with_tool(() => {
    result = run_with_fixes(site.lines(), site.extract(), section.name)
    expect result.stdout.cut_text("\nChecked ").0
      == "Section http://i.test/{section}/\n" + site.opening(section)
    expect result.stderr == "" and result.exit_code == site.exit_code(section)
  })
}

test "a section's report is the one that its pages would get alone, whatever the others have" (
  own: Rows,
  others: Rows,
) with scenarios {
  // The others have the same names and links, so they'd share problems if they were counted.
  inside = report_model.extract(own, folder: "a/")
  outside = report_model.extract(others)
  with_tool(() => {
    result = run_command("--section http://i.test/a", input: outside + inside + outside)
    if own.is_empty() {
      expect result.exit_code == 2 and result.stdout == "" and result.stderr.contains("no page")
    } else {
      alone = run_command("", input: inside)
      expect result
        == CommandResult { ..alone, stdout: "Section http://i.test/a/\n" + alone.stdout }
    }
  })
}

test "a fix for one page is accepted in a section, while one for every page is refused"
    with scenarios {
  lines: List<Text> = [
    fix("More", "/news", "Latest"),
    fix("More", "/jobs", "Vacancies", only_on: "hr/"),
  ]
  input = page("hr/", [link("More", "/news", ["News"]), link("More", "/jobs", ["Jobs"])])
    + page("it/", [link("More", "/news", ["News"]), link("Latest", "/it/blog")])
  expected = """
    Section http://i.test/hr/
    Tried 2 fixes: 1 accepted, 1 refused, 0 unused. Conflicts go from 1 to 0.
      Line 1, "Latest": refused. It reaches 2 links on 2 pages, and clashes on 1 page:
        On http://i.test/it/ it sounds like link 2, "Latest"
      Line 2, "Vacancies": accepted. It reaches 1 link on 1 page, and helps 1 page.

    Checked 2 links on 1 page. Found no conflicts.

    """
  with_tool(() => {
    expect run_with_fixes(lines, input, section: "hr/")
      == CommandResult { exit_code: 1, stdout: expected }
  })
}
