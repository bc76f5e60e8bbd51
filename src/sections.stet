// Decides which pages a report covers.
import ./pages

pub type Scope = whole_site | section(Section)

// `address` is in its standard spelling, with a final slash.
pub type Section { pub readonly address: Text, folder: Text }

// Returns none if the text isn't a page's absolute address, or if it has a query.
pub fn Section.parse(written: Str) -> Section? {
  address = try pages.page_address(written)
  if address.has('?') { return none }
  Section { address: with_final_slash(address), folder: folder_of(address) }
}

// A page's address has to be in its standard spelling, as it is in a Site.
pub fn Scope.has(self, address: Str) -> Bool {
  claim if self is :whole_site { result }

  match self {
    :whole_site => true
    :section(section) => folder_of(address).starts_with(section.folder)
  }
}

// Keeps just the scheme, host, port and path. The final slash keeps /hr-old out of /hr.
fn folder_of(address: Str) -> Text {
  (scheme, some(rest)) = address.cut('?').0.cut_text("://") else panic("a page's address has ://")
  authority = rest.cut('/').0
  host_start = if authority.find_last('@') is some(at) { at + 1 } else { 0 }
  with_final_slash("{scheme}://{rest[host_start..]}")
}

fn with_final_slash(address: Str) -> Text {
  if address.ends_with("/") { address } else { "{address}/" }
}
