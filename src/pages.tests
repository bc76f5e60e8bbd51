fn site_of(lines: [Str]) -> Site {
  var site = Site.new()
  for line in lines { site.add_line(line) }
  site
}

// `members` is the page's JSON apart from its links.
fn destinations(members: Str, hrefs: [Str]) -> List<Destination> {
  links = hrefs.map(href => "\{\"text\":\"Go\",\"headings\":[],\"href\":{json.quote(href)}}")
  site = site_of(["\{{members},\"links\":[{links.join(",")}]}"])
  site.pages.values()[0].links.map(link => link.destination)
}

test "jumps are told apart from other pages, actions and invalid addresses" {
  hrefs = ["#pay", "/hr#pay", "", "/it#pay", "?page=2", "mailto:a@i.test", "http://["]
  expect destinations(`"url":"http://I.test:80/hr#news"`, hrefs) == [
    :jump("pay"),
    :jump("pay"),
    :jump(""),
    :page(Url { address: "http://i.test/it", fragment: "pay" }),
    :page(Url { address: "http://i.test/hr?page=2", fragment: "" }),
    :action(Url { address: "mailto:a@i.test", fragment: "" }),
    :invalid("http://["),
  ]
}

test "under a base, a bare fragment leads to another page, as it does in a browser" {
  expect destinations(`"url":"http://i.test/hr","base":"/it/"`, ["#pay", "../hr#pay"])
    == [:page(Url { address: "http://i.test/it/", fragment: "pay" }), :jump("pay")]
}

test "lines for one page are merged, and blank lines and unknown fields are skipped" {
  site = site_of([
    `{"url":"http://i.test","links":[{"text":"A","href":"a","headings":["H"],"id":7}]}`,
    " ",
    `{"url":"http://i.test/#b","links":[{"text":"B","href":"b","headings":[]}]}`,
  ])
  expect site.pages.keys() == ["http://i.test/"]
  expect site.pages.values()[0].links.map(link => link.text) == ["A", "B"]
}

test "a line that doesn't describe a page is refused" {
  line = each(
    "not JSON",
    `{"url":"/hr","links":[]}`,
    `{"url":"intranet:8080/hr","links":[]}`,
    `{"url":"http://i.test","base":"http://[","links":[]}`,
    `{"url":"http://i.test","links":[{"text":"A","href":"a"}]}`,
  )
  expect site_of([line]) fails InvalidLine { .. }
}
