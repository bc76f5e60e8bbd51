// Writes an audit for people to read. It has no tables, so that it reads well in a screen reader.
import printf
import unicode
import ./audit { Audit, Conflict, Finding }
import ./pages { Destination }
import ./sections { Section }
import ./shared { SharedProblem }
import ./trial { Clash, Outcome, Trial, Verdict }

pub fn write(audit: Audit) -> Text {
  var report = "{summary(audit)}\n"
  for at, problem in shared.ranked(audit) {
    if at == 0 {
      report.add("\nShared problems, by how many pages one fix would help\n")
    }

    report.add(shared_lines(at + 1, problem))
  }

  for page in audit.troubled_pages {
    report.add("\nPage {printable(page.address)}\n")
    for conflict in page.conflicts { report.add(conflict_lines(conflict)) }
  }

  report
}

pub fn write_section(section: Section) -> Text { "Section {printable(section.address)}\n" }

// This comes before the report on `left`, which is the audit with the accepted fixes made.
pub fn write_trial(trial: Trial, left: Audit) -> Text {
  tried = trial.outcomes.size.with_noun("fix", "fixes")
  tallies =
    Verdict.all.map(verdict => "{trial.fixes_that_are(verdict).size.with_commas()} {verdict.name}")
  change = "from {trial.conflicts_today.with_commas()} to {left.conflict_count().with_commas()}"
  var lines = "Tried {tried}: {tallies.join(", ")}. Conflicts go {change}.\n"
  for outcome in trial.outcomes {
    lines.add(outcome_line(outcome))
    for clash in outcome.clashes { lines.add(clash_line(clash)) }
  }

  lines + "\n"
}

fn outcome_line(outcome: Outcome) -> Text {
  reach = "{count(outcome.reach.links, "link")} on {count(outcome.reach.pages, "page")}"
  verdict = outcome.verdict()
  effect: Text = match verdict {
    :accepted => "{reach}, and helps {count(outcome.reach.helped_pages, "page")}."
    :refused => "{reach}, and clashes on {count(outcome.clashes.size, "page")}:"
    :unused => "no link."
  }

  "  Line {outcome.fix.line}, {quoted(outcome.fix.label)}: {verdict.name}. It reaches {effect}\n"
}

fn clash_line(clash: Clash) -> Text {
  rival = match clash.rival {
    :link(number, text) => "link {number}, {quoted(text)}"
    :label(line) => "the label on line {line}"
  }

  "    On {printable(clash.address)} it sounds like {rival}\n"
}

fn summary(audit: Audit) -> Text {
  checked = "Checked {count(audit.link_count, "link")} on {count(audit.page_count, "page")}."
  if audit.troubled_pages.is_empty() { return "{checked} Found no conflicts." }

  conflicts = count(audit.conflict_count(), "conflict")
  proposed = audit.count_findings(finding => finding.remedy is :relabel(_))
  referred = audit.count_findings(finding => finding.remedy is :ask_person(_))
  "{checked} Found {conflicts} on {count(audit.troubled_pages.size, "page")}.\n"
    + "Proposed {count(proposed, "label")}, and left {count(referred, "link")} for a person."
}

fn shared_lines(rank: Int, problem: SharedProblem) -> Text {
  link = "{quoted(problem.wording)}, which leads to {printable(place(problem.destination))}"
  "  {rank}. {count(problem.pages.size, "page")}: {link}\n" + match problem.favorite {
    none => "    Needs a person: no label was proposed.\n"
    some(favorite) if favorite.page_count == problem.pages.size =>
      "    Proposed on all of them: {quoted(favorite.label)}\n"
    some(favorite) => "    Proposed on {favorite.page_count} of them: {quoted(favorite.label)}. A person should check the rest.\n"
  }
}

fn conflict_lines(conflict: Conflict) -> Text {
  var lines = "  {quoted(conflict.wording)} leads to {conflict.places.size} places:\n"
  for destination, findings in conflict.places {
    lines.add("    {printable(place(destination))}\n")
    for finding in findings { lines.add(finding_lines(finding)) }
  }

  lines
}

fn finding_lines(finding: Finding) -> Text {
  headings = finding.link.headings.map(heading => quoted(heading))
  context = if headings.is_empty() { "no heading" } else { headings.join(" > ") }
  "      link {finding.number}, {quoted(finding.link.text)}, under {context}\n"
    + match finding.remedy {
      :relabel(label) => "        Proposed label: {quoted(label)}\n"
      :ask_person(reason) => "        Needs a person: {reason.explanation}.\n"
    }
}

fn place(destination: Destination) -> Text {
  match destination {
    :jump("") => "the top of the same page"
    :jump(fragment) => "#{fragment} within the same page"
    :page(url) => "the page {url}"
    :action(url) => "the action {url}"
    :invalid(href) => "the invalid address {href}"
  }
}

fn count(number: Int, noun: Str) -> Text { number.with_noun(noun, "{noun}s") }

// Direction marks are left out, since `printable` would make them visible, and split a word.
fn quoted(text: Str) -> Text {
  kept = text.char_list().filter(char => not is_direction_mark(char))
  "\"{printable(Text.from_chars(kept))}\""
}

fn is_direction_mark(char: Char) -> Bool {
  char.is_unsafe_to_print() and unicode.is_default_ignorable(char)
}

// The text comes from other people's pages, so it mustn't start a line or control the terminal.
fn printable(text: Str) -> Text { printf.replace_control_chars(unicode.words(text).join(" ")) }
