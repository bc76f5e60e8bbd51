// Tests the command as a whole: its report, its messages and its exit codes. Each other topic's
// runs are with its module's tests, as those of `--section` are in sections.tests.
import server/scenarios { CommandResult, run_command, start_command }
import ./report_model { Rows }
import ./runs { benefits, expect_labels, with_tool }
import ./samples { link, page }

test "a conflict is reported by destination" with scenarios {
  expected = """
    Checked 4 links on 1 page. Found 1 conflict on 1 page.
    Proposed 2 labels, and left 1 link for a person.

    Page http://i.test/hr
      "Details" leads to 2 places:
        the page http://i.test/dental
          link 1, "Details", under "Benefits" > "Dental"
            Proposed label: "Details: Dental"
          link 4, "DETAILS", under no heading
            Needs a person: its headings don't set it apart.
        #vision within the same page
          link 3, "details »", under "Benefits" > "Vision"
            Proposed label: "details: Vision"

    """
  with_tool(() => {
    expect run_command("in") == CommandResult { exit_code: 1, stdout: expected }
    expect run_command("-", input: benefits()).stdout == expected
  })
}

test "links to one place, or on different pages, don't conflict" with scenarios {
  input = page("a/", [link("Pay", "pay"), link("Pay", "HTTP://i.test:80/a/pay")])
    + page("b/", [link("Pay", "pay")])
  with_tool(() => {
    expect run_command("", input: input)
      == CommandResult { stdout: "Checked 3 links on 2 pages. Found no conflicts.\n" }
    expect run_command("", input: "")
      == CommandResult { stdout: "Checked 0 links on 0 pages. Found no conflicts.\n" }
  })
}

test "spellings of one page, jump, mailbox or phone number don't conflict" with scenarios {
  input = page("hr/", [
    link("Pay", "pay"),
    link("Pay", "HTTP://I.test:80/it/../hr//%70ay?"),
    link("Top", "#"),
    link("Top", "/hr/#top"),
    link("Email", "mailto:HR@i.test"),
    link("Email", "MAILTO:hr%40i.test"),
    link("Call", "tel:+44 (20) 7946-0000"),
    link("Call", "tel:+442079460000"),
  ])
  expected = "Checked 8 links on 1 page. Found no conflicts.\n"
  with_tool(() => {
    expect run_command("", input: input) == CommandResult { stdout: expected }
  })
}

test "the report tells another page, a jump, the top and an invalid address apart" with scenarios {
  input = page(
    "hr/",
    [
      link("Help", "#faq", ["IT desk"]),
      link("Help", "/hr/#faq", ["Questions"]),
      link("Help", "/hr/", ["Start"]),
      link("Help", "http://[", ["Old desk"]),
    ],
    base: "/it/",
  )
  expected = """
    Checked 4 links on 1 page. Found 1 conflict on 1 page.
    Proposed 3 labels, and left 1 link for a person.

    Page http://i.test/hr/
      "Help" leads to 4 places:
        the page http://i.test/it/#faq
          link 1, "Help", under "IT desk"
            Proposed label: "Help: IT desk"
        #faq within the same page
          link 2, "Help", under "Questions"
            Proposed label: "Help: Questions"
        the top of the same page
          link 3, "Help", under "Start"
            Proposed label: "Help: Start"
        the invalid address http://[
          link 4, "Help", under "Old desk"
            Needs a person: its address isn't valid.

    """
  with_tool(() => {
    expect run_command("", input: input) == CommandResult { exit_code: 1, stdout: expected }
  })
}

test "a label that's taken gets another heading, or its link goes to a person" with scenarios {
  input = page("hr/", [
    link("More", "pay", ["Staff", "Pay"]),
    link("More", "leave", ["Leave"]),
    link("More", "tax", ["Tax"]),
    link("More pay", "rise"),
    link("More (leave)", "extra"),
  ])
  expected = """
    Checked 5 links on 1 page. Found 1 conflict on 1 page.
    Proposed 2 labels, and left 1 link for a person.

    Page http://i.test/hr/
      "More" leads to 3 places:
        the page http://i.test/hr/pay
          link 1, "More", under "Staff" > "Pay"
            Proposed label: "More: Staff, Pay"
        the page http://i.test/hr/leave
          link 2, "More", under "Leave"
            Needs a person: the labels that its headings give could mean another link.
        the page http://i.test/hr/tax
          link 3, "More", under "Tax"
            Proposed label: "More: Tax"

    """
  with_tool(() => {
    expect run_command("", input: input) == CommandResult { exit_code: 1, stdout: expected }
  })
}

test "symbols and numbers conflict if they sound alike, and a label skips a heading that both have"
    with scenarios {
  input = page("hr/", [
    link("Q&A", "may", ["Meetings", "2026", "May"]),
    link("Q and A", "may-27", ["Meetings", "2027", "May"]),
    link("Step 2", "a", ["Joining"]),
    link("STEP TWO", "b", ["Leaving"]),
    link("Section 1.12", "c"),
    link("Section 11.2", "d"),
  ])
  expected = """
    Checked 6 links on 1 page. Found 2 conflicts on 1 page.
    Proposed 4 labels, and left 0 links for a person.

    Page http://i.test/hr/
      "Q&A" leads to 2 places:
        the page http://i.test/hr/may
          link 1, "Q&A", under "Meetings" > "2026" > "May"
            Proposed label: "Q&A: 2026"
        the page http://i.test/hr/may-27
          link 2, "Q and A", under "Meetings" > "2027" > "May"
            Proposed label: "Q and A: 2027"
      "Step 2" leads to 2 places:
        the page http://i.test/hr/a
          link 3, "Step 2", under "Joining"
            Proposed label: "Step 2: Joining"
        the page http://i.test/hr/b
          link 4, "STEP TWO", under "Leaving"
            Proposed label: "STEP TWO: Leaving"

    """
  with_tool(() => {
    expect run_command("", input: input) == CommandResult { exit_code: 1, stdout: expected }
  })
}

test "the report shows each verdict once, by its link, place and page, and its totals agree" (
  rows: Rows,
) with scenarios {
  expected = report_model.sections(rows)
  with_tool(() => {
    result = run_command("", input: report_model.extract(rows))
    printed = result.stdout.split_text("\n\n").filter(section => not section.starts_with("Shared"))
    expect printed.join("\n\n") == expected.join("\n")
    expect result.stderr == "" and result.exit_code == if expected.size > 1 { 1 } else { 0 }
  })
}

test "a page's text can't control the terminal or forge a line" with scenarios {
  hostile = "\x1b[2J\nPage x"
  input = page("", [link(hostile, "a", [hostile]), link(hostile, "//[{hostile}")])
  with_tool(() => {
    report = run_command("", input: input).stdout
    expect report.contains("leads to") and not report.has(0x1b) and not report.contains("\nPage x")
  })
}

test "an invisible direction mark doesn't show up in a label" with scenarios {
  with_tool(() => expect_labels(["Den\u{200e}tal", "\u{202b}שכר\u{202c}"], ["Dental", "שכר"]))
}

test "bad input gives no report, and says where it is" with scenarios {
  with_tool(() => {
    expect run_command("x")
      == CommandResult { exit_code: 2, stderr: "links-heard: \"x\": no such file or folder\n" }
    expect run_command("", input: benefits() + `{"url":"hr","links":[]}`) == CommandResult {
      exit_code: 2,
      stderr: "links-heard: line 2: \"url\": must be a page's absolute address\n",
    }
  })
}

test "a reader that goes away ends the tool with 141" with scenarios {
  with_tool(() => {
    process = start_command("in")
    process.close_output()
    expect process.wait_for_exit(1m) == 141
  })
}
