import tasks
import ./audit { Audit }
import ./runs { benefits }
import ./sample_addresses { Address, Host, Name, Speller }
import ./samples { link, page_at, read_site }
import ./text_report

fn destinations(url: Str, hrefs: [Str], base: Str? = none) -> List<Destination> {
  site = read_site(page_at(url, hrefs.map(href => link("Go", href)), base))
  site.pages.values()[0].links.map(found => found.destination)
}

test "jumps are told apart from other pages, actions and invalid addresses" {
  hrefs = ["#pay", "/hr#pay", "", "/it#pay", "?page=2", "mailto:a@i.test", "http://["]
  expect destinations("http://I.test:80/hr#news", hrefs) == [
    :jump("pay"),
    :jump("pay"),
    :jump(""),
    :page(Url { address: "http://i.test/it", fragment: "pay" }),
    :page(Url { address: "http://i.test/hr?page=2", fragment: "" }),
    :action(Url { address: "mailto:a@i.test", fragment: "" }),
    :invalid("http://["),
  ]
}

test "under a base, a bare fragment leads to another page, as it does in a browser" {
  expect destinations("http://i.test/hr", ["#pay", "../hr#pay"], base: "/it/")
    == [:page(Url { address: "http://i.test/it/", fragment: "pay" }), :jump("pay")]
}

test "a .. cancels the gap between two slashes, in an href, a page's address or its base" {
  pay = Destination.page(Url { address: "http://i.test/hr/pay", fragment: "" })
  expect destinations("http://i.test/", ["/hr//../pay"]) == [pay]
  expect destinations("http://i.test/hr//leave", ["../pay"]) == [pay]
  expect destinations("http://i.test/", ["../pay"], base: "hr//") == [pay]
}

test "lines for one page are merged, and blank lines and unknown fields are skipped" {
  lines = [
    `{"url":"http://i.test","links":[{"text":"A","href":"a","headings":["H"],"id":7}]}`,
    " ",
    `{"url":"http://i.test/#b","links":[{"text":"B","href":"b","headings":[]}]}`,
  ]
  site = read_site(lines.join("\n"))
  expect site.pages.keys() == ["http://i.test/"]
  expect site.pages.values()[0].links.map(found => found.text) == ["A", "B"]
}

test "a line that doesn't describe a page is refused" {
  line = each(
    "not JSON",
    `{"url":"/hr","links":[]}`,
    `{"url":"intranet:8080/hr","links":[]}`,
    `{"url":"http://i.test","base":"http://[","links":[]}`,
    `{"url":"http://i.test","links":[{"text":"A","href":"a"}]}`,
  )
  expect read_site(line) fails InvalidLine { .. }
}

// Expects the hrefs to lead to one valid place, however the page's own address is spelled.
fn only_destination(edit speller: Speller, page: Address, hrefs: [Text]) -> Destination {
  url = speller.absolute(page)
  found = destinations(url, hrefs.map(href => href[..]))
  for at, href in hrefs { expect (url, href, found[at]) == (url, href, found[0]) }
  expect found[0] is not :invalid(_)
  found[0]
}

const spelling_count = 8

fn destination_of(edit speller: Speller, target: Address, page: Address) -> Destination {
  hrefs = List.filled_by(spelling_count, _ => speller.href(target, page))
  only_destination(edit speller, page, hrefs)
}

test "respelling an address keeps its destination, which is a jump only on its own page" (
  page: Address,
  other: Address,
  seed: u64,
) {
  var speller = Speller.new(seed)
  nearby = Address {
    ..other,
    scheme: page.scheme,
    host: page.host,
    has_other_port: page.has_other_port,
  }

  for target in [other, nearby, Address { ..page, fragment: other.fragment }] {
    destination = destination_of(edit speller, target, page)
    expect destination_of(edit speller, target, page) == destination
    expect if target.is_on(page) { destination is :jump(_) } else { destination is :page(_) }
  }
}

test "each difference that makes another place keeps two addresses apart" (
  page: Address,
  other: Address,
  is_own_page: Bool,
  seed: u64,
) {
  set_time_limit(120s)
  var speller = Speller.new(seed)
  rest = if is_own_page { page } else { other }
  in_root = Address { ..rest, folders: [], file: Name.lower }
  for (one, changed) in [
    (Address { ..rest, scheme: :http }, Address { ..rest, scheme: :https }),
    (Address { ..rest, host: :plain }, Address { ..rest, host: :accented }),
    (rest, Address { ..rest, has_other_port: not rest.has_other_port }),
    (Address { ..rest, file: Name.lower }, Address { ..rest, file: Name.upper }),
    (Address { ..rest, file: Name.lower }, Address { ..rest, file: Name.semicolon }),
    (Address { ..rest, folders: [:lower] }, Address { ..rest, folders: [:upper] }),
    (in_root, Address { ..rest, folders: [:lower], file: none }),
    (Address { ..rest, query: [:lower, :spaced] }, Address { ..rest, query: [:spaced, :lower] }),
    (Address { ..rest, query: [:lower] }, Address { ..rest, query: [] }),
    (Address { ..rest, fragment: Name.lower }, Address { ..rest, fragment: none }),
    (Address { ..rest, fragment: Name.lower }, Address { ..rest, fragment: Name.upper }),
  ] {
    expect destination_of(edit speller, one, page) != destination_of(edit speller, changed, page)
  }
}

test "each mailbox and phone number is one action, however it's spelled" (
  page: Address,
  seed: u64,
) {
  var speller = Speller.new(seed), spellings = List<List<Text>>()
  for user in ["hr", "h.r", "hr+pay", "rené"] {
    for host in Host.all {
      spellings.push(List.filled_by(spelling_count, _ => speller.mail(user, host)))
    }
  }

  for header in ["to", "cc", "bcc", "subject", "body"] {
    for value in ["hr+pay@i.test", "hr pay@i.test", "rené@i.test"] {
      spellings.push(List.filled_by(spelling_count, _ => speller.mail_with(header, value)))
    }
  }

  spellings.push([speller.mail_with("subject", "René@i.test")])

  // A comma is a pause, which comes before an extension.
  for number in ["+15550100", "15550100", "15550101", "155501,00", "155501;ext=00"] {
    spellings.push(List.filled_by(spelling_count, _ => speller.phone(number)))
  }

  var seen = Set<Destination>()
  for hrefs in spellings {
    destination = only_destination(edit speller, page, hrefs)
    expect destination is :action(_) and not seen.has(destination)
    seen.add(destination)
  }
}

table Segment | text: Str {
  hr          | "hr"
  pay         | "pay;"
  empty       | ""
  here        | "."
  up          | ".."
}

type Segments = List<Segment> where 1 <= it.size <= 5

// Walks a path as the URL Standard does, in which an empty segment is a folder like any other.
fn walk(from_page: [Segment], steps: [Segment]) -> List<Segment> {
  var path = copy from_page
  _ = path.pop()
  for step in steps {
    if step is :up { _ = path.pop() } else if step is not :here { path.push(step) }
  }

  if steps.last() is some(:here | :up) { path.push(:empty) }
  path
}

fn written(path: [Segment]) -> Text { path.map(segment => "/{segment.text}").join("") }

test "a path leads where a browser goes, from any page and base" (
  page: Segments,
  base: Segments,
  href: Segments,
) {
  url = "http://i.test{written(page)}"
  for start in [".", "/.", "//i.test", "http://i.test"] {
    from_page = if start == "." { walk(walk([], page), base) } else { [] }
    var path = written(walk(from_page, href))
    while path.contains("//") { path = path.replace("//", "/") }

    // The query keeps the link from being a jump.
    expect destinations(url, ["{start}{written(href)}?q"], base: ".{written(base)}")
      == [:page(Url { address: "http://i.test{path}?q", fragment: "" })]
  }
}

// Changes one byte of a valid input, or truncates the input there.
test "damaged input is refused or audited, with no panic or hang" (position: u16, new_byte: u8?) {
  var input = benefits().into_bytes()
  index = Int(position) % input.size
  if new_byte is some(byte) { input[index] = byte } else { input.truncate(index) }
  var site = Site.new()
  site.add_line(input) catch _ { return }
  _ = tasks.isolated(
    limits: tasks.Limits { cpu: :total(1s), memory: 1 << 28 },
    () => text_report.write(Audit.of(site)).size,
  )
}
