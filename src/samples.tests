// Writes and reads lines of an extract, and of a file of fixes.
import json
import ./fixes { Fix }
import ./pages { Site }

pub fn link(text: Str, href: Str, headings: [Text] = []) -> Text {
  json.object().text("text", text).text("href", href).texts("headings", headings).finish()
}

pub fn page(path: Str, links: [Text], base: Str? = none) -> Text {
  page_at("http://i.test/{path}", links, base)
}

pub fn page_at(url: Str, links: [Text], base: Str? = none) -> Text {
  var line = json.object().text("url", url)
  if base is some(href) { line = line.text("base", href) }
  line.raw_list("links", links).finish() + "\n"
}

// A `to` that starts with a slash stands for that page of the site.
pub fn fix(text: Str, to: Str, label: Str, only_on: Str? = none) -> Text {
  address: Text = if to.starts_with("/") { "http://i.test{to}" } else { to }
  fix_as_written(text, address, label, only_on.map(path => "http://i.test/{path}"))
}

pub fn fix_as_written(text: Str, to: Str, label: Str, page_url: Text? = none) -> Text {
  var line = json.object().text("text", text).text("to", to).text("label", label)
  if page_url is some(url) { line = line.text("page", url) }
  line.finish() + "\n"
}

pub fn read_site(extract: Str) -> Site {
  var site = Site.new()
  for line in extract.lines() { site.add_line(line) }
  site
}

pub fn read_fixes(lines: [Text]) -> List<Fix> {
  List.filled_by(lines.size, at => fixes.parse(lines[at], at + 1) else panic("it isn't blank"))
}
