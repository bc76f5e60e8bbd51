import ./sample_addresses { Address, Name, Names, Speller }

fn is_in(section: Str, url: Str) -> Bool {
  scope = Scope.section(Section.parse(section) else panic("it's a section's address"))
  scope.has(pages.page_address(url) else panic("it's a page's address"))
}

test "a section has its own path and those below it, whatever their query" {
  section = each("https://i.test/hr", "https://i.test/hr/")
  for path in ["/hr", "/hr/", "/hr?p=2", "/hr/?p=2", "/hr/pay/rates", "/it/../hr#x", "/hr/a@b"] {
    expect is_in(section, "https://i.test{path}")
  }

  for path in [
    "/", "/h", "/hr-old/", "/HR/", "/it/hr/", "/hr%2Fpay", "/hr%3Fp", "/?/hr/", "/hr/..",
  ] {
    expect not is_in(section, "https://i.test{path}")
  }
}

test "another scheme, host or port is outside even a section that's a whole host" {
  expect is_in("https://i.test", "HTTPS://I.test:443?p=2")
  for url in ["http://i.test/", "https://i.test.org/", "https://i.test./", "https://i.test:8443/"] {
    expect not is_in("https://i.test", url)
  }

  expect not is_in("https://[::1]:80", "https://[::1]:8080/")
  expect is_in("file:///", "file:///hr") and not is_in("file:///", "file://i.test/hr")
}

test "a user name makes no difference, and can't pass for a host" {
  expect is_in("https://i.test/hr", "https://ann:a%2Fb@c@i.test/hr/pay")
  expect is_in("https://ann@i.test/hr", "https://i.test/hr")
  for rest in ["i.test@x.test/hr", "x.test/@i.test/hr", "x.test?@i.test/hr"] {
    expect not is_in("https://i.test/hr", "https://{rest}")
  }
}

test "a section's address gets its standard spelling and a final slash" {
  for written in [
    "HTTPS://I.test:443/it/../%68r//#main",
    " https://i.test/hr?",
    `https://i.test\hr#?`,
  ] {
    expect Section.parse(written)?.address == "https://i.test/hr/"
  }

  expect Section.parse("https://i.test")?.address == "https://i.test/"
}

test "an address that isn't a page's, or that has a query, is no section" {
  written = each("", "/hr", "i.test/hr", "mailto:hr@i.test", "https://[", "https://i.test/hr?p=1")
  expect Section.parse(written) is none
}

fn path_of(address: Address) -> List<Name> {
  address.folders + [address.file].filter_map(name => name)
}

// The ticket's rule, on an address's parts.
fn is_in_by_model(section: Address, page: Address) -> Bool {
  path = path_of(section)
  page.scheme == section.scheme
    and page.host == section.host
    and page.has_other_port == section.has_other_port
    and path_of(page).first_items(path.size) == path
}

test "which pages are in a section matches a model, however they're spelled" (
  drawn: Address,
  other: Address,
  seed: u64,
) {
  var speller = Speller.new(seed)
  section = Address { ..drawn, query: [] }

  // Two drawn addresses are seldom close, so most of these differ in one part.
  below = Names.of(copy (path_of(drawn) + other.folders).first_items(3)) else panic("it's short")
  for page in [
    other,
    drawn,
    Address { ..drawn, scheme: other.scheme },
    Address { ..drawn, host: other.host },
    Address { ..drawn, has_other_port: other.has_other_port },
    Address { ..drawn, folders: other.folders },
    Address { ..drawn, file: other.file },
    Address { ..drawn, folders: below, file: other.file },
  ] {
    written = speller.absolute(section)
    url = speller.absolute(page)
    expect (written, url, is_in(written, url)) == (written, url, is_in_by_model(section, page))
  }
}
