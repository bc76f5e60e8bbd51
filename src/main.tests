// These tests run the real main, and the real Python, on a simulated machine.
import tasks
import server/scenarios { CommandResult, run_command, start_command, write_file }
import ./report_model { Rows }
import ./runs { benefits, expect_labels, proposals, with_tool }
import ./samples { fix, link, page, page_at }
import ./sign_model { Scrap, signs_in }
import ./speech

test "a conflict is reported by destination" with scenarios {
  expected = """
    Checked 4 links on 1 page. Found 1 conflict on 1 page.
    Proposed 2 labels, and left 1 link for a person.

    Page http://i.test/hr
      "Details" leads to 2 places:
        the page http://i.test/dental
          link 1, "Details", under "Benefits" > "Dental"
            Proposed label: "Details: Dental"
          link 4, "DETAILS", under no heading
            Needs a person: its headings don't set it apart.
        #vision within the same page
          link 3, "details »", under "Benefits" > "Vision"
            Proposed label: "details: Vision"

    """
  with_tool(() => {
    expect run_command("in") == CommandResult { exit_code: 1, stdout: expected }
    expect run_command("-", input: benefits()).stdout == expected
  })
}

test "shared problems come before the pages, ranked" with scenarios {
  footer = [link("More", "/jobs", ["Jobs"]), link("More", "/news", ["News"])]
  input = page("a", footer + [link("More", "#top")])
    + page("b", footer + [link("More", "#")])
    + page("c", [link("More", "/news", ["News"]), link("More", "/pay", ["News"])])
  expected = """
    Checked 8 links on 3 pages. Found 3 conflicts on 3 pages.
    Proposed 4 labels, and left 4 links for a person.

    Shared problems, by how many pages one fix would help
      1. 3 pages: "More", which leads to the page http://i.test/news
        Proposed on 2 of them: "More: News". A person should check the rest.
      2. 2 pages: "More", which leads to the page http://i.test/jobs
        Proposed on all of them: "More: Jobs"
      3. 2 pages: "More", which leads to the top of the same page
        Needs a person: no label was proposed.

    """
  with_tool(() => {
    expect run_command("", input: input).stdout.cut_text("\nPage ").0 == expected
  })
}

test "the report shows each verdict once, by its link, place and page, and its totals agree" (
  rows: Rows,
) with scenarios {
  expected = report_model.sections(rows)
  with_tool(() => {
    result = run_command("", input: report_model.extract(rows))
    printed = result.stdout.split_text("\n\n").filter(section => not section.starts_with("Shared"))
    expect printed.join("\n\n") == expected.join("\n")
    expect result.stderr == "" and result.exit_code == if expected.size > 1 { 1 } else { 0 }
  })
}

test "a label keeps the comparison sign at the start of its heading" with scenarios {
  input = page("hr/", [link("More", "/p1", ["≤ 5 years"]), link("More", "/p2", ["Parking"])])
  expected = """
    Checked 2 links on 1 page. Found 1 conflict on 1 page.
    Proposed 2 labels, and left 0 links for a person.

    Page http://i.test/hr/
      "More" leads to 2 places:
        the page http://i.test/p1
          link 1, "More", under "≤ 5 years"
            Proposed label: "More: ≤ 5 years"
        the page http://i.test/p2
          link 2, "More", under "Parking"
            Proposed label: "More: Parking"

    """
  with_tool(() => {
    expect run_command("", input: input) == CommandResult { exit_code: 1, stdout: expected }
  })
}

test "a comparison sign sets a heading apart" with scenarios {
  bands: List<Text> = ["< 5 years", "> 5 years", "5 years", "Orders > £500", "Orders < £500"]
  with_tool(() => expect_labels(bands + ["» ≥ grade C"], bands + ["≥ grade C"]))
}

test "links that differ by a comparison sign don't conflict" with scenarios {
  input = page("hr/", [
    link("< 5 years", "short"),
    link("> 5 years", "long"),
    link("5 years", "five"),
    link("≤ 5 years", "up-to"),
  ])
  with_tool(() => {
    expect run_command("", input: input)
      == CommandResult { stdout: "Checked 4 links on 1 page. Found no conflicts.\n" }
  })
}

test "a sign sounds the same however it's written, and is kept as it's written" with scenarios {
  input = page("hr/", [
    link("<5 years", "pay", ["Pay"]),
    link("< 5 years", "leave", ["Leave"]),
    link("Details", "a", ["<= 10 days"]),
    link("Details", "b", ["≤ 10 days"]),
    link("Details", "c", [">= 10 days"]),
  ])
  with_tool(() => {
    report = run_command("", input: input).stdout
    expect report.starts_with("Checked 5 links on 1 page. Found 2 conflicts on 1 page.")
    expect report.count("Needs a person: its headings don't set it apart.") == 2
    expect proposals(report) == [
      `Proposed label: "<5 years: Pay"`,
      `Proposed label: "< 5 years: Leave"`,
      `Proposed label: "Details: >= 10 days"`,
    ]
  })
}

test "a heading with a comparison sign is proposed whole" with scenarios {
  whole: List<Text> = ["Approval for > 10 days of annual leave", "Rules for service of ≤ 5 years"]
  with_tool(
    () => expect_labels(whole + ["How to apply for parental leave"], whole + ["parental leave"])
  )
}

test "an arrow, or an angle before no number, is still decoration" with scenarios {
  input = page("hr/", [
    link("More >", "a", ["-> 2027 calendar"]),
    link("> More", "b", [">> 2026 calendar"]),
    link("More", "c", ["> Parking >"]),
  ])
  with_tool(() => {
    expect proposals(run_command("", input: input).stdout) == [
      `Proposed label: "More: 2027 calendar"`,
      `Proposed label: "More: 2026 calendar"`,
      `Proposed label: "More: Parking"`,
    ]
  })
}

test "an arrow made with = is silent, and a label drops all of an arrow" with scenarios {
  input = page("hr/", [
    link("More =>", "a", ["Pay"]),
    link("More", "b", ["Tax"]),
    link("More==>", "c", ["Leave =>"]),
    link("More->", "d", ["Travel"]),
  ])
  with_tool(() => {
    result = run_command("", input: input)
    expect result.exit_code == 1 and result.stdout.contains(`"More =>" leads to 4 places:`)
    expect proposals(result.stdout) == [
      `Proposed label: "More: Pay"`,
      `Proposed label: "More: Tax"`,
      `Proposed label: "More: Leave"`,
      `Proposed label: "More: Travel"`,
    ]
  })
}

test "=> is heard before a number, and so is any other =" with scenarios {
  wordings = ["=> 5 years", "5 years", "Total = net", "Total net", "<= Back", "Back"]
  input = page("hr/", List.filled_by(wordings.size, at => link(wordings[at], "n{at}", ["Pay"])))
  with_tool(() => {
    expect run_command("", input: input)
      == CommandResult { stdout: "Checked 6 links on 1 page. Found no conflicts.\n" }
    expect_labels(
      ["=> 5 years", "5 years", "Pay for staff with => 8 months of service", "Orders==> £500"],
      ["=> 5 years", "5 years", "=> 8 months", "Orders==> £500"],
    )
  })
}

test "a shared problem's label keeps its comparison sign" with scenarios {
  band = link("More", "/p1", ["> £500"])
  input = page("hr/", [band, link("More", "/p2", ["Parking"])])
    + page("finance/", [band, link("More", "/p3", ["Travel"])])
  with_tool(() => {
    expect proposals(run_command("", input: input).stdout) == [
      `Proposed on all of them: "More: > £500"`,
      `Proposed label: "More: > £500"`,
      `Proposed label: "More: Parking"`,
      `Proposed label: "More: > £500"`,
      `Proposed label: "More: Travel"`,
    ]
  })
}

// Returns the printed label of a link that needs both of its headings.
fn label_under(wording: Str, outer: Str, inner: Str) -> Text {
  links = [link(wording, "a", [outer, inner]), link(wording, "b", [inner]), link(wording, "c")]
  var site = Site.new()
  site.add_line(page("", links))
  [proposal] = proposals(text_report.write(Audit.of(site))) else panic("only it has a label")
  proposal.trim_prefix(`Proposed label: "`).trim_suffix(`"`)
}

type Ends = (List<Scrap>, List<Scrap>)

fn between(ends: Ends, middle: Str) -> Text {
  "{sign_model.text_of(ends.0)} {middle} {sign_model.text_of(ends.1)}"
}

test "a label has just the signs of its wording and headings, as written, and cuts none off" (
  wording_ends: Ends,
  outer_ends: Ends,
  inner_ends: Ends,
) {
  wording = between(wording_ends, "Go")
  outer = between(outer_ends, "Rules for the annual leave of staff")
  inner = between(inner_ends, "How to claim for rail fares")
  label = label_under(wording, outer, inner)
  expect signs_in(label) == signs_in(wording) + signs_in(outer) + signs_in(inner)
  for whole in [wording] + [outer, inner].filter(heading => not signs_in(heading).is_empty()) {
    expect speech.words(label).join(" ").contains(speech.words(whole).join(" "))
  }
}

test "links to one place, or on different pages, don't conflict" with scenarios {
  input = page("a/", [link("Pay", "pay"), link("Pay", "HTTP://i.test:80/a/pay")])
    + page("b/", [link("Pay", "pay")])
  with_tool(() => {
    expect run_command("", input: input)
      == CommandResult { stdout: "Checked 3 links on 2 pages. Found no conflicts.\n" }
    expect run_command("", input: "")
      == CommandResult { stdout: "Checked 0 links on 0 pages. Found no conflicts.\n" }
  })
}

test "a page's text can't control the terminal or forge a line" with scenarios {
  hostile = "\x1b[2J\nPage x"
  input = page("", [link(hostile, "a", [hostile]), link(hostile, "//[{hostile}")])
  with_tool(() => {
    report = run_command("", input: input).stdout
    expect report.contains("leads to") and not report.has(0x1b) and not report.contains("\nPage x")
  })
}

test "an invisible direction mark doesn't show up in a label" with scenarios {
  with_tool(() => expect_labels(["Den\u{200e}tal", "\u{202b}שכר\u{202c}"], ["Dental", "שכר"]))
}

test "bad input gives no report, and says where it is" with scenarios {
  with_tool(() => {
    expect run_command("x")
      == CommandResult { exit_code: 2, stderr: "links-heard: \"x\": no such file or folder\n" }
    expect run_command("", input: benefits() + `{"url":"hr","links":[]}`) == CommandResult {
      exit_code: 2,
      stderr: "links-heard: line 2: \"url\": must be a page's absolute address\n",
    }
  })
}

// Changes one byte of a valid input, or truncates the input there.
test "damaged input is refused or audited, with no panic or hang" (position: u16, new_byte: u8?) {
  var input = benefits().into_bytes()
  index = Int(position) % input.size
  if new_byte is some(byte) { input[index] = byte } else { input.truncate(index) }
  var site = Site.new()
  site.add_line(input) catch _ { return }
  _ = tasks.isolated(
    limits: tasks.Limits { cpu: :total(1s), memory: 1 << 28 },
    () => text_report.write(Audit.of(site)).size,
  )
}

test "a reader that goes away ends the tool with 141" with scenarios {
  with_tool(() => {
    process = start_command("in")
    process.close_output()
    expect process.wait_for_exit(1m) == 141
  })
}

test "spellings of one page, jump, mailbox or phone number don't conflict" with scenarios {
  input = page("hr/", [
    link("Pay", "pay"),
    link("Pay", "HTTP://I.test:80/it/../hr//%70ay?"),
    link("Top", "#"),
    link("Top", "/hr/#top"),
    link("Email", "mailto:HR@i.test"),
    link("Email", "MAILTO:hr%40i.test"),
    link("Call", "tel:+44 (20) 7946-0000"),
    link("Call", "tel:+442079460000"),
  ])
  expected = "Checked 8 links on 1 page. Found no conflicts.\n"
  with_tool(() => {
    expect run_command("", input: input) == CommandResult { stdout: expected }
  })
}

test "the report tells another page, a jump, the top and an invalid address apart" with scenarios {
  input = page(
    "hr/",
    [
      link("Help", "#faq", ["IT desk"]),
      link("Help", "/hr/#faq", ["Questions"]),
      link("Help", "/hr/", ["Start"]),
      link("Help", "http://[", ["Old desk"]),
    ],
    base: "/it/",
  )
  expected = """
    Checked 4 links on 1 page. Found 1 conflict on 1 page.
    Proposed 3 labels, and left 1 link for a person.

    Page http://i.test/hr/
      "Help" leads to 4 places:
        the page http://i.test/it/#faq
          link 1, "Help", under "IT desk"
            Proposed label: "Help: IT desk"
        #faq within the same page
          link 2, "Help", under "Questions"
            Proposed label: "Help: Questions"
        the top of the same page
          link 3, "Help", under "Start"
            Proposed label: "Help: Start"
        the invalid address http://[
          link 4, "Help", under "Old desk"
            Needs a person: its address isn't valid.

    """
  with_tool(() => {
    expect run_command("", input: input) == CommandResult { exit_code: 1, stdout: expected }
  })
}

test "a label that's taken gets another heading, or its link goes to a person" with scenarios {
  input = page("hr/", [
    link("More", "pay", ["Staff", "Pay"]),
    link("More", "leave", ["Leave"]),
    link("More", "tax", ["Tax"]),
    link("More pay", "rise"),
    link("More (leave)", "extra"),
  ])
  expected = """
    Checked 5 links on 1 page. Found 1 conflict on 1 page.
    Proposed 2 labels, and left 1 link for a person.

    Page http://i.test/hr/
      "More" leads to 3 places:
        the page http://i.test/hr/pay
          link 1, "More", under "Staff" > "Pay"
            Proposed label: "More: Staff, Pay"
        the page http://i.test/hr/leave
          link 2, "More", under "Leave"
            Needs a person: the labels that its headings give could mean another link.
        the page http://i.test/hr/tax
          link 3, "More", under "Tax"
            Proposed label: "More: Tax"

    """
  with_tool(() => {
    expect run_command("", input: input) == CommandResult { exit_code: 1, stdout: expected }
  })
}

test "symbols and numbers conflict if they sound alike, and a label skips a heading that both have"
    with scenarios {
  input = page("hr/", [
    link("Q&A", "may", ["Meetings", "2026", "May"]),
    link("Q and A", "may-27", ["Meetings", "2027", "May"]),
    link("Step 2", "a", ["Joining"]),
    link("STEP TWO", "b", ["Leaving"]),
    link("Section 1.12", "c"),
    link("Section 11.2", "d"),
  ])
  expected = """
    Checked 6 links on 1 page. Found 2 conflicts on 1 page.
    Proposed 4 labels, and left 0 links for a person.

    Page http://i.test/hr/
      "Q&A" leads to 2 places:
        the page http://i.test/hr/may
          link 1, "Q&A", under "Meetings" > "2026" > "May"
            Proposed label: "Q&A: 2026"
        the page http://i.test/hr/may-27
          link 2, "Q and A", under "Meetings" > "2027" > "May"
            Proposed label: "Q and A: 2027"
      "Step 2" leads to 2 places:
        the page http://i.test/hr/a
          link 3, "Step 2", under "Joining"
            Proposed label: "Step 2: Joining"
        the page http://i.test/hr/b
          link 4, "STEP TWO", under "Leaving"
            Proposed label: "STEP TWO: Leaving"

    """
  with_tool(() => {
    expect run_command("", input: input) == CommandResult { exit_code: 1, stdout: expected }
  })
}

test "a shared problem counts the page that its link leads to, and a jump on each page"
    with scenarios {
  input = page("hr/", [link("More", "/news", ["News"]), link("More", "#menu")])
    + page("it/", [link("More", "/news", ["Latest"]), link("More", "#menu")])
    + page("news", [link("More", "/news", ["News"]), link("More", "/jobs", ["Jobs"])])
  expected = """
    Checked 6 links on 3 pages. Found 3 conflicts on 3 pages.
    Proposed 4 labels, and left 2 links for a person.

    Shared problems, by how many pages one fix would help
      1. 3 pages: "More", which leads to the page http://i.test/news
        Proposed on 2 of them: "More: News". A person should check the rest.
      2. 2 pages: "More", which leads to #menu within the same page
        Needs a person: no label was proposed.

    Page http://i.test/hr/
      "More" leads to 2 places:
        the page http://i.test/news
          link 1, "More", under "News"
            Proposed label: "More: News"
        #menu within the same page
          link 2, "More", under no heading
            Needs a person: its headings don't set it apart.

    Page http://i.test/it/
      "More" leads to 2 places:
        the page http://i.test/news
          link 1, "More", under "Latest"
            Proposed label: "More: Latest"
        #menu within the same page
          link 2, "More", under no heading
            Needs a person: its headings don't set it apart.

    Page http://i.test/news
      "More" leads to 2 places:
        the top of the same page
          link 1, "More", under "News"
            Proposed label: "More: News"
        the page http://i.test/jobs
          link 2, "More", under "Jobs"
            Proposed label: "More: Jobs"

    """
  with_tool(() => {
    expect run_command("", input: input) == CommandResult { exit_code: 1, stdout: expected }
  })
}

test "a label keeps the < of <=>" with scenarios {
  input = page("hr/", [link("More<=>", "a", ["Pay"]), link("More", "b", ["Tax"])])
  with_tool(() => {
    expect proposals(run_command("", input: input).stdout)
      == [`Proposed label: "More<: Pay"`, `Proposed label: "More: Tax"`]
  })
}
