// A slow, plain version of the whole report. Like label_model, it calls none of the program's code.
import ./label_model { ModelLink, Place }
import ./samples

pub type PageName = news | jobs | hr

// One line of an extract, which has one link or none.
pub data Row { page: PageName, link: ModelLink? }
pub type Rows = List<Row> where it.size <= 30

// The pages' paths start with `folder`.
pub fn extract(rows: [Row], folder: Str = "") -> Text {
  rows.map(row => samples.page("{folder}{row.page}", row.links())).join("")
}

fn Row.links(self) -> List<Text> {
  link = @link else return []
  real = link.real()
  [samples.link(real.text, link.place.href, real.headings)]
}

// A link that's in a conflict.
data Verdict { page: PageName, number: Int, link: ModelLink, outcome: Text }

fn Verdict.heard(self) -> Text { @link.wording.phrase.heard }

fn Verdict.label(self) -> Text? {
  if @outcome.contains(":") { @outcome } else { none }
}

fn verdicts_of(rows: [Row]) -> List<Verdict> {
  var verdicts = List<Verdict>()
  for page in each_once(rows.map(row => row.page)) {
    links = rows.filter(row => row.page == page).filter_map(row => row.link)
    for at, link in links {
      outcome = link.outcome(links)
      if outcome != "" {
        verdicts.push(Verdict { page, number: at + 1, link, outcome })
      }
    }
  }

  verdicts
}

// Returns the parts of the report that blank lines separate, apart from the shared problems.
pub fn sections(rows: [Row]) -> List<Text> {
  verdicts = verdicts_of(rows)
  pages = each_once(verdicts.map(verdict => verdict.page))
  [summary(rows, verdicts)]
    + pages.map(page => page_section(verdicts.filter(verdict => verdict.page == page)))
}

fn summary(rows: [Row], verdicts: [Verdict]) -> Text {
  links = counted(rows.count(row => row.link is not none), "link")
  checked = "Checked {links} on {counted(each_once(rows.map(row => row.page)).size, "page")}."
  if verdicts.is_empty() { return "{checked} Found no conflicts.\n" }

  conflicts = each_once(verdicts.map(verdict => (verdict.page, verdict.heard()))).size
  pages = each_once(verdicts.map(verdict => verdict.page)).size
  labels = verdicts.count(verdict => verdict.label() is not none)
  left = counted(verdicts.size - labels, "link")
  "{checked} Found {counted(conflicts, "conflict")} on {counted(pages, "page")}.\n"
    + "Proposed {counted(labels, "label")}, and left {left} for a person.\n"
}

fn page_section(on_page: [Verdict]) -> Text {
  var lines = "Page http://i.test/{on_page[0].page}\n"
  for heard in each_once(on_page.map(verdict => verdict.heard())) {
    alike = on_page.filter(verdict => verdict.heard() == heard)
    places = each_once(alike.map(verdict => verdict.link.place))
    lines.add("  {quoted(alike[0].link.wording.phrase.text)} leads to {places.size} places:\n")
    for place in places {
      lines.add("    {place.shown}\n")
      for verdict in alike {
        if verdict.link.place == place { lines.add(verdict.lines()) }
      }
    }
  }

  lines
}

fn Verdict.lines(self) -> Text {
  headings = @link.headings.map(heading => quoted(heading.text)).join(" > ")
  under = if headings == "" { "no heading" } else { headings }
  advice = match @outcome {
    "no_wording" => "Needs a person: it has no words to build a label on."
    "invalid_address" => "Needs a person: its address isn't valid."
    "same_headings" => "Needs a person: its headings don't set it apart."
    "label_taken" => "Needs a person: the labels that its headings give could mean another link."
    else => "Proposed label: {quoted(@outcome)}"
  }

  "      link {@number}, {quoted(@link.wording.phrase.text)}, under {under}\n        {advice}\n"
}

pub fn each_once<T: Equal + Copy>(items: [T]) -> List<T> {
  var found = List<T>()
  for item in items { found.push_unique(item) }
  found
}

fn counted(count: Int, noun: Str) -> Text {
  if count == 1 { "1 {noun}" } else { "{count} {noun}s" }
}

fn quoted(text: Str) -> Text { "\"{text.words().list().join(" ")}\"" }
