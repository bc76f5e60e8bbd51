// Resolves addresses with Python's urllib.parse. urls.py answers the port.

// An absolute URL in its one standard spelling, so that `==` says whether two are the same place.
pub data Url {
  address: Text,   // everything before the #
  fragment: Text,  // empty for the top of a page
}

pub port Urls {
  // Resolves each href against `base`. An href that isn't a valid address gives none.
  resolve(base: Str, hrefs: [Text]) readonly -> List<Url?>
    guarded claim result.size == hrefs.size

  // Resolves a page's `<base href>`, or gives none if that isn't a page's address. Unlike a Url,
  // the result keeps repeated slashes, since a ".." in a link cancels just one of them.
  resolve_base(page: Str, href: Str) readonly -> Text?
}

pub fn resolve_one(base: Str, href: Str) -> Url? { Urls.resolve(base, [href])[0] }

pub Url is Shown {
  fn text(self) -> Text {
    if @fragment.is_empty() { @address } else { "{@address}#{@fragment}" }
  }
}

// False for an address such as mailto:… or javascript:…, which does something instead.
pub fn Url.is_page(self) -> Bool { @address.cut(':').0 is "http" | "https" | "ftp" | "file" }
