// Tests `--fixes`: how a fix is read, and then what the command says of it. The two steps between
// those have their own tests, in trial.tests and rewordings.tests.
import server/scenarios { CommandResult, run_command }
import ./fix_model { Drawn }
import ./runs { benefits, run_with_fixes, with_tool }
import ./samples { fix, fix_as_written, link, page, read_fixes }
import ./urls { Url }

fn read_to(to: Str) -> Destination {
  read_fixes([fix_as_written("Help", to, "IT help")])[0].target.to
}

test "a fix is read with its line, and blank lines and unknown fields are skipped" {
  line = `{"text":"» HELP","to":"#faq","label":"IT help","page":"HTTP://i.test:80/it#x","by":"Jo"}`
  target = Target { sound: speech.sound("Help"), to: :jump("faq"), page: "http://i.test/it" }
  expect parse(line, 7) == Fix { line: 7, target, label: "IT help" }
  expect parse(" \t", 8) is none
}

test "a fix may be for an icon, on every page" {
  line =
    each(`{"text":"","to":"#","label":"Top"}`, `{"text":"⬆️","to":"#","label":"Top","page":null}`)
  expect parse(line, 1)?.target == Target { sound: speech.sound(""), to: :jump(""), page: none }
}

test "a fix's address is spelled as a link's destination is" {
  expect read_to("HTTPS://I.test:443/a/../help#f%61q")
    == :page(Url { address: "https://i.test/help", fragment: "faq" })
  expect read_to("MAILTO:HR@i.test") == :action(Url { address: "mailto:hr@i.test", fragment: "" })
  expect read_to(" #m%61in menu;") == :jump("main%20menu;")
  expect read_to("#TOP") == :jump("")
}

test "an address that isn't absolute or a bare fragment is refused" {
  to = each("", "/pay", "pay#rates", "?page=2", "//i.test/pay", "http://[", "http:pay")
  expect read_to(to) fails InvalidLine {
    reason: `"to": must be an absolute address or a #fragment`,
  }
}

test "a line that doesn't describe a fix is refused" {
  line = each(
    "not JSON",
    "[]",
    `{"to":"#a","label":"Pay"}`,
    `{"text":"Go","label":"Pay"}`,
    `{"text":"Go","to":"#a"}`,
    `{"text":"Go","to":"#a","label":5}`,
    `{"text":"Go","to":"#a","label":""}`,
    `{"text":"Go","to":"#a","label":"» ✉️"}`,
    `{"text":"Go","to":"#a","label":"Pay","page":""}`,
    `{"text":"Go","to":"#a","label":"Pay","page":"/hr"}`,
    `{"text":"Go","to":"#a","label":"Pay","page":"mailto:hr@i.test"}`,
  )
  expect parse(line, 1) fails InvalidLine { .. }
}

test "fixes that settle every conflict give exit code 0" with scenarios {
  lines: List<Text> = [
    fix("Contact Us", "HTTP://I.test:80/contact", "Contact the switchboard"),
    fix("Download", "/hr/claim.pdf", "Download claim form (PDF)"),
  ]
  input = page("hr/", [
    link("Contact us", "/contact"),
    link("Contact us", "mailto:hr@i.test", ["HR"]),
    link("Download", "claim.pdf", ["Forms"]),
    link("Download", "claim.docx", ["Forms"]),
    link("contact us »", "../contact"),
  ])
    + page("it/", [link("Contact us", "/contact")])
    + page("contact", [
      link("Contact us", "/contact"),
      link("Contact us", "tel:+44 20 7946 0000", ["Phone"]),
    ])
  expected = """
    Tried 2 fixes: 2 accepted, 0 refused, 0 unused. Conflicts go from 3 to 0.
      Line 1, "Contact the switchboard": accepted. It reaches 4 links on 3 pages, and helps 2 pages.
      Line 2, "Download claim form (PDF)": accepted. It reaches 1 link on 1 page, and helps 1 page.

    Checked 8 links on 3 pages. Found no conflicts.

    """
  with_tool(() => {
    expect run_with_fixes(lines, input) == CommandResult { stdout: expected }
  })
}

test "a proposed label is refused as a fix if it clashes on pages that the report didn't list"
    with scenarios {
  lines: List<Text> = [fix("More", "/news", "More: News")]
  input = page("hr/", [link("More", "/news", ["News"]), link("More", "/jobs", ["Jobs"])])
    + page("it/", [
      link("More", "/news", ["News"]),
      link("More news", "/it/news"),
      link("MORE NEWS", "/it/blog"),
    ])
    + page("legal/", [link("more news…", "/legal/news"), link("More", "/news", ["News"])])
  expected = """
    Tried 1 fix: 0 accepted, 1 refused, 0 unused. Conflicts go from 2 to 2.
      Line 1, "More: News": refused. It reaches 3 links on 3 pages, and clashes on 2 pages:
        On http://i.test/it/ it sounds like link 2, "More news"
        On http://i.test/legal/ it sounds like link 1, "more news…"

    Checked 7 links on 3 pages. Found 2 conflicts on 2 pages.
    Proposed 2 labels, and left 2 links for a person.

    Page http://i.test/hr/
      "More" leads to 2 places:
        the page http://i.test/news
          link 1, "More", under "News"
            Proposed label: "More: News"
        the page http://i.test/jobs
          link 2, "More", under "Jobs"
            Proposed label: "More: Jobs"

    Page http://i.test/it/
      "More news" leads to 2 places:
        the page http://i.test/it/news
          link 2, "More news", under no heading
            Needs a person: its headings don't set it apart.
        the page http://i.test/it/blog
          link 3, "MORE NEWS", under no heading
            Needs a person: its headings don't set it apart.

    """
  with_tool(() => {
    expect run_with_fixes(lines, input) == CommandResult { exit_code: 1, stdout: expected }
  })
}

test "a label clashes with other fixes' labels and with old wordings, and an alternative may pass"
    with scenarios {
  lines: List<Text> = [
    fix("Help", "/it/help", "Help & advice"),
    fix("Help", "/hr/help", "Help and advice"),
    fix("FAQ", "/faq", "Questions"),
    fix("Questions", "/ask", "Ask a question"),
    fix("Guide", "/it/guide", "Help and advice"),
    fix("Help", "/it/help", "IT help"),
  ]
  input = page("hr/", [
    link("Help", "/it/help"),
    link("Help", "/hr/help"),
    link("FAQ", "/faq"),
    link("Questions", "/ask"),
  ]) + page("it/", [link("Guide", "/it/guide")])
  expected = """
    Tried 6 fixes: 3 accepted, 3 refused, 0 unused. Conflicts go from 1 to 0.
      Line 1, "Help & advice": refused. It reaches 1 link on 1 page, and clashes on 1 page:
        On http://i.test/hr/ it sounds like the label on line 2
      Line 2, "Help and advice": refused. It reaches 1 link on 1 page, and clashes on 1 page:
        On http://i.test/hr/ it sounds like the label on line 1
      Line 3, "Questions": refused. It reaches 1 link on 1 page, and clashes on 1 page:
        On http://i.test/hr/ it sounds like link 4, "Questions"
      Line 4, "Ask a question": accepted. It reaches 1 link on 1 page, and helps 0 pages.
      Line 5, "Help and advice": accepted. It reaches 1 link on 1 page, and helps 0 pages.
      Line 6, "IT help": accepted. It reaches 1 link on 1 page, and helps 1 page.

    Checked 5 links on 2 pages. Found no conflicts.

    """
  with_tool(() => {
    expect run_with_fixes(lines, input) == CommandResult { exit_code: 1, stdout: expected }
  })
}

test "a fix can name a jump on every page, or an icon on one" with scenarios {
  lines: List<Text> = [
    fix("Skip", "#main", "Skip to content"),
    fix("", "mailto:HR@i.test", "Email HR", only_on: "hr/#x"),
  ]
  input = page("hr/", [
    link("Skip", "#main"),
    link("Skip", "#menu"),
    link("", "/search"),
    link("✉️", "mailto:hr@i.test"),
  ])
    + page("it/", [
      link("Skip", "/it/#main"),
      link("Skip", "#menu"),
      link("", "/search"),
      link("✉️", "mailto:hr@i.test"),
    ])
  expected = """
    Tried 2 fixes: 2 accepted, 0 refused, 0 unused. Conflicts go from 4 to 1.
      Line 1, "Skip to content": accepted. It reaches 2 links on 2 pages, and helps 2 pages.
      Line 2, "Email HR": accepted. It reaches 1 link on 1 page, and helps 1 page.

    Checked 8 links on 2 pages. Found 1 conflict on 1 page.
    Proposed 0 labels, and left 2 links for a person.

    Page http://i.test/it/
      "" leads to 2 places:
        the page http://i.test/search
          link 3, "", under no heading
            Needs a person: it has no words to build a label on.
        the action mailto:hr@i.test
          link 4, "✉️", under no heading
            Needs a person: it has no words to build a label on.

    """
  with_tool(() => {
    expect run_with_fixes(lines, input) == CommandResult { exit_code: 1, stdout: expected }
  })
}

test "proposals avoid the accepted labels and the old wordings" with scenarios {
  lines: List<Text> = [
    fix("Help", "/help", "Details: Pay"),
    fix("Details: Leave", "/old-leave", "Archived leave rules"),
    fix("Help", "/help", "Details tax", only_on: "elsewhere"),
  ]
  input = page("", [
    link("Help", "/help"),
    link("Details", "/pay", ["Staff", "Pay"]),
    link("Details", "/leave", ["Staff", "Leave"]),
    link("Details: Leave", "/old-leave"),
    link("Details", "/tax", ["Tax"]),
  ])
  expected = """
    Tried 3 fixes: 2 accepted, 0 refused, 1 unused. Conflicts go from 1 to 1.
      Line 1, "Details: Pay": accepted. It reaches 1 link on 1 page, and helps 0 pages.
      Line 2, "Archived leave rules": accepted. It reaches 1 link on 1 page, and helps 0 pages.
      Line 3, "Details tax": unused. It reaches no link.

    Checked 5 links on 1 page. Found 1 conflict on 1 page.
    Proposed 3 labels, and left 0 links for a person.

    Page http://i.test/
      "Details" leads to 3 places:
        the page http://i.test/pay
          link 2, "Details", under "Staff" > "Pay"
            Proposed label: "Details: Staff, Pay"
        the page http://i.test/leave
          link 3, "Details", under "Staff" > "Leave"
            Proposed label: "Details: Staff, Leave"
        the page http://i.test/tax
          link 5, "Details", under "Tax"
            Proposed label: "Details: Tax"

    """
  with_tool(() => {
    expect run_with_fixes(lines, input) == CommandResult { exit_code: 1, stdout: expected }
  })
}

test "a refused fix gives exit code 1, and blank lines count in the line numbers" with scenarios {
  lines: List<Text> = [
    "\n",
    `{"text":"Pay","to":"http://i.test/pay/","label":"Pay rates","owner":"HR"}` + "\n",
    "\n",
    fix("Leave", "/leave", "Pay"),
  ]
  input = page("", [link("Pay", "/pay"), link("Leave", "/leave")])
  expected = """
    Tried 2 fixes: 0 accepted, 1 refused, 1 unused. Conflicts go from 0 to 0.
      Line 2, "Pay rates": unused. It reaches no link.
      Line 4, "Pay": refused. It reaches 1 link on 1 page, and clashes on 1 page:
        On http://i.test/ it sounds like link 1, "Pay"

    Checked 2 links on 1 page. Found no conflicts.

    """
  with_tool(() => {
    expect run_with_fixes(lines, input) == CommandResult { exit_code: 1, stdout: expected }
  })
}

test "a bad file of fixes gives no report, and says where it's bad" with scenarios {
  with_tool(() => {
    relative = `{"text":"Pay","to":"/pay","label":"Pay scales"}`
    expect run_with_fixes([fix("Pay", "/pay", "Pay rates"), relative], benefits())
      == CommandResult {
        exit_code: 2,
        stderr: "links-heard: fixes line 2: \"to\": must be an absolute address or a #fragment\n",
      }

    expect run_with_fixes([fix("Pay", "/pay", "»")], benefits()) == CommandResult {
      exit_code: 2,
      stderr: "links-heard: fixes line 1: \"label\": must have a spoken word\n",
    }

    expect run_command("--fixes x in")
      == CommandResult { exit_code: 2, stderr: "links-heard: \"x\": no such file or folder\n" }
  })
}

test "an empty file of fixes leaves the usual report as it is" with scenarios {
  opening = "Tried 0 fixes: 0 accepted, 0 refused, 0 unused. Conflicts go from 1 to 1.\n\n"
  with_tool(() => {
    expect run_with_fixes([], benefits())
      == CommandResult { exit_code: 1, stdout: opening + run_command("in").stdout }
  })
}

test "a fix's label and its rival can't control the terminal or forge a line" with scenarios {
  hostile = "\x1b[2J\nPage x"
  input = page("", [link("Go", "/a"), link(hostile, "/b")])
  with_tool(() => {
    report = run_with_fixes([fix("Go", "/a", hostile)], input).stdout
    expect report.count("Page x") == 2 and not report.has(0x1b) and not report.contains("\nPage x")
  })
}

test "the fixes' verdicts, their counts and the exit code match a model" (drawn: Drawn)
    with scenarios {
  site = drawn.site()
  with_tool(() => {
    result = run_with_fixes(site.lines(), site.extract())
    expect result.stdout.cut_text("\nChecked ").0 == site.opening()
    expect result.stderr == "" and result.exit_code == site.exit_code()
  })
}
