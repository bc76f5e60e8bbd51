// Reads the office's extract, which has a line of JSON for each page, and resolves its links.
import json { Json }
import ./urls { Url, Urls }

// On one page, two links go to the same place exactly if their Destinations are equal.
pub type Destination =
  | jump(fragment: Text)  // within the link's own page
  | page(Url)
  | action(Url)  // such as mailto:
  | invalid(href: Text)

pub data Link {
  text: Text,
  headings: List<Text>,  // outermost first
  destination: Destination,
}

pub data Page { address: Text, links: List<Link> }

// The pages that have been read so far, by address.
pub type Site { pub readonly pages: Map<Text, Page> = Map() }

pub data InvalidLine { reason: Text }

data ExtractedPage is Json { url: Text, base: Text?, links: List<ExtractedLink> }
data ExtractedLink is Json { text: Text, href: Text, headings: List<Text> }

pub fn Site.new() -> Site { Site {} }

// Lines for the same page are merged, so that a label is checked against all of that page's links.
pub fn Site.add_line(edit self, line: [u8]) {
  if line.trim().is_empty() { return }
  extracted = json.decode<ExtractedPage>(line) catch e { fail InvalidLine { reason: "{e}" } }
  address = page_address(extracted.url)
    else fail InvalidLine { reason: `"url": must be a page's absolute address` }
  base = Urls.resolve_base(extracted.url, extracted.base else "")
    else fail InvalidLine { reason: `"base": must be a page's address` }

  targets = Urls.resolve(base, extracted.links.map(link => link.href))
  edit page = @pages.get_or_insert(address, Page { address, links: [] })
  for at, link in extracted.links {
    destination = destination_from(address, link.href, targets[at])
    page.links.push(Link { text: link.text, headings: link.headings, destination })
  }
}

pub fn page_address(absolute: Str) -> Text? {
  url = try urls.resolve_one("", absolute)
  if url.is_page() { url.address } else { none }
}

fn destination_from(own_address: Str, href: Str, target: Url?) -> Destination {
  url = target else return :invalid(href.trim())
  Destination.at(url).seen_from(own_address)
}

pub fn Destination.at(take url: Url) -> Destination {
  if url.is_page() { :page(url) } else { :action(url) }
}

// A link to its own page is a jump.
pub fn Destination.seen_from(take self, address: Str) -> Destination {
  if self is :page(url) and url.address == address { :jump(url.fragment) } else { self }
}

// Undoes `seen_from`: gives the destination that other pages' links have for a jump within the page
// at `address`. Returns none for any other destination, since that's the same from every page.
pub fn Destination.seen_from_elsewhere(self, address: Str) -> Destination? {
  claim if result is some(outside) { outside.seen_from(address) == self }

  :jump(fragment) = self else return none
  Destination.page(Url { address, fragment })
}
