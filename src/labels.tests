import tasks

// Makes a link for each path, such as "HR > Pay", each to a place of its own.
fn links_under(paths: [Str]) -> List<Link> {
  var links = List<Link>()
  for at, path in paths {
    headings = path.split_text(" > ").map(heading => Text(heading))
    links.push(Link { text: "Details", headings, destination: :jump("{at}") })
  }

  links
}

fn best_drafts(paths: [Str]) -> List<Text> {
  draft(links_under(paths)).map(drafts => drafts.first() else "none")
}

expect tidy(" » Read\n more… →") == "Read more" and tidy("More»") == "More"
expect tidy("Report (PDF).") == "Report (PDF)" and tidy("«Paie»") == "«Paie»" and tidy("…") == ""

test "the nearest heading is used if it's enough" {
  expect best_drafts(["HR > Dental", "Care > Vision"]) == ["Details: Dental", "Details: Vision"]
  expect best_drafts(["HR", "HR > Dental"]) == ["Details: HR", "Details: Dental"]
}

test "a heading that rules nothing out is left out" {
  expect best_drafts(["Staff > Forms", "Students > FORMS:"])
    == ["Details: Staff", "Details: Students"]
  expect best_drafts(["Dental > Details", "Vision > —", "Pay"])
    == ["Details: Dental", "Details: Vision", "Details: Pay"]
}

test "headings are combined if one isn't enough" {
  expect best_drafts(["Pay > 2026 > May", "Pay > 2027 > May", "Pay > 2027 > June"])
    == ["Details: 2026, May", "Details: 2027, May", "Details: June"]
}

test "links under the same headings get no draft" {
  expect best_drafts(["HR > Dental", "hr > Dental!", "HR > Vision", ""])
    == ["none", "none", "Details: Vision", "none"]
}

test "a link gets no draft if another has all of its headings in the same places" {
  expect best_drafts(["Forms", "Staff > Forms"]) == ["none", "Details: Staff"]
}

test "links to the same place aren't rivals" {
  var links = links_under(["Dental", "Dental", "Vision"])
  links[1].destination = links[0].destination
  expect draft(links) == [["Details: Dental"], ["Details: Dental"], ["Details: Vision"]]
}

test "a second draft adds the nearest unused heading" {
  expect draft(links_under(["Home > HR > Dental", "Vision"]))[0]
    == ["Details: Dental", "Details: HR, Dental"]
}

test "a long heading is tried short, and then whole" {
  expect draft(links_under(["How to apply for parental leave", "Pay"]))[0]
    == ["Details: parental leave", "Details: How to apply for parental leave"]
}

// Returns the best draft for a link whose only rival has no heading.
pub fn best_draft(text: Str, heading: Str) -> Text {
  rival = Link { text, headings: [], destination: :jump("other") }
  draft([Link { text, headings: [heading], destination: :jump("own") }, rival])[0][0]
}

test "a heading isn't cut to a phrase that only repeats the link" {
  expect best_draft("Annual report", "About the annual report for 2026")
    == "Annual report: About the annual report for 2026"
}

type Word = pay | rates | payrates | online | the
type Words = List<Word> where 1 <= it.size <= 4

test "a label adds something to its link if its heading does" (wording: Words, phrase: Words) {
  own = wording.map(word => word.name)
  text = own.join(" ")
  for middle in [
    text,
    text.replace("payrates", "pay rates"),
    own.reversed().join(" "),
    phrase.map(word => word.name).join(" "),
  ] {
    added = best_draft(text, "What to do about {middle} for 2026")[text.size + 2..]
    expect added.words().any(word => not own.has(word))
    expect not own.join("").contains(added.replace(" ", ""))
  }
}

test "tidying keeps every word" (text: Text) {
  expect speech.words(tidy(text)) == speech.words(text)
}

fn best_drafts_in_small_memory(paths: [Text]) -> List<Text> {
  tasks.isolated(
    limits: tasks.Limits { memory: 1 << 25 },
    () => best_drafts(paths.map(path => path[..])),
  )
}

fn long_path(name: Str, size: Size) -> Text {
  List.filled_by(size, at => "{name} {at}").join(" > ")
}

test "a link with thousands of headings takes little memory" {
  expect best_drafts_in_small_memory([long_path("Pay", 3000), "Leave"])
    == ["Details: Pay 2999", "Details: Leave"]
}

test "memory depends on the number of headings, however they're spread over the links" {
  link_count = each(2, 10, 100)
  common = long_path("Part", 10_000 / link_count)
  (outer, inner) = each((common, ""), ("", common))
  paths = List.filled_by(link_count, at => "{outer} > Team {at} > {inner}")
  expect best_drafts_in_small_memory(paths)
    == List.filled_by(link_count, at => "Details: Team {at}")
}
