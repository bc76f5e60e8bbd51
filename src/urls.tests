// These tests call the real Python code, in its sandbox.
import ./sample_addresses { Speller }

const base = "https://intranet.test/hr/leave?year=2027"

fn resolved(href: Str) -> Text {
  if resolve_one(base, href) is some(url) { "{url}" } else { "none" }
}

fn expect_all(hrefs: [Str], expected: Str) {
  for href in hrefs { expect (href, resolved(href)) == (href, expected) }
}

test "every spelling of a page resolves to one address" {
  expect_all(
    [
      "pay",
      " ./pay\n",
      "p\nay",
      "../hr/pay",
      "/hr//pay",
      `\hr\pay`,
      "%70ay",
      "pay?",
      "pay#",
      "pay#Top",
      "//intranet.test/hr/pay",
      "HTTPS://Intranet.TEST:443/it/../hr/./pay",
      "https://intranet.test/it/%2e%2e/hr/pay",
    ],
    "https://intranet.test/hr/pay",
  )
  expect_all(["/", "..", "../../..", "https://intranet.test"], "https://intranet.test/")
}

test "it doesn't matter which characters are percent-encoded" {
  expect_all(["/café (1)", "/caf%c3%a9%20%281%29"], "https://intranet.test/caf%C3%A9%20(1)")
  expect_all(["/?q=a b", "/?q=a+b", "/?%71=a%20b"], "https://intranet.test/?q=a%20b")
  expect_all(["//café.test", "//xn--caf-dma.test"], "https://xn--caf-dma.test/")
}

test "a .. cancels the same segment in a relative href as in an absolute one" {
  for path in ["/hr/it//../../pay", "/hr/it/%2e/../pay", "/hr/a/b/%2E%2e/../pay"] {
    expect_all([path, "..{path}", "https://intranet.test{path}"], "https://intranet.test/hr/pay")
  }
}

test "a semicolon or a bracket in a path is just a character" {
  expect_all(["/pay;", "/pay%3b", "//intranet.test/pay;"], "https://intranet.test/pay;")
  expect_all(["/pay[1]", `//intranet.test\pay[1]`], "https://intranet.test/pay%5B1%5D")
}

test "a host or a user may be percent-encoded, but can't hide another host that way" {
  expect_all(["//%69ntranet.TEST", "//intranet%2Etest"], "https://intranet.test/")
  expect_all(["//caf%C3%89.test"], "https://xn--caf-dma.test/")
  expect_all(["//ann@i.test", "//%61nn@i.test"], "https://ann@i.test/")
  expect_all(
    ["//intranet.test%2Fhr", "//a%40intranet.test", "//a%3A80", "//%2561", "//%ff"],
    "none",
  )
}

test "a host with a sharp s or a final sigma keeps it" {
  expect_all(["//straße.test", "//xn--strae-oqa.test"], "https://xn--strae-oqa.test/")
  expect_all(["//βόλος.test"], "https://xn--nxasmm1c.test/")
  expect_all(["//i.βόλοσ", "//i.ΒΌΛΟΣ"], "https://i.xn--nxasmq6b/")
}

test "an IPv6 host has one spelling" {
  expect_all(["//[fd00::1]", "//[FD00:0:0:0:0:0:0:0001]"], "https://[fd00::1]/")
  expect_all(["//[v1.test]"], "none")
}

test "a link to a local file doesn't take its page's server" {
  for href in ["file:///C:/pay.xlsx", "///C:/pay.xlsx"] {
    expect resolve_one("file://server/hr/", href)?.address == "file:///C:/pay.xlsx"
  }
}

test "an href with no path stays on its page" {
  expect_all(["", "#", "#top", "leave?year=2027"], base)
  expect_all(["#sick", "#%73ick", "leave?year=2027#sick"], "{base}#sick")
  expect resolved("?") == "https://intranet.test/hr/leave"
}

test "addresses that may be different places are kept apart" {
  for address in [
    "https://intranet.test/pay/",
    "https://intranet.test/Pay",
    "https://intranet.test/a%2Fb",
    "https://intranet.test/pay?b=1&a=2",
    "https://intranet.test/pay?a=1%26b%2B",
    "https://intranet.test/pay#Rates",
    "https://intranet.test:8443/pay",
    "https://intranet.test./pay",
    "http://intranet.test/pay",
    "http://[::1]:81/",
    "file://server/share/pay.xlsx",
    "javascript:show('#A')",
  ] {
    expect resolved(address) == address
  }
}

test "mail addresses and phone numbers have a standard spelling too" {
  expect_all(["MAILTO:HR@Corp.test", "mailto:hr%40corp.test"], "mailto:hr@corp.test")
  expect_all(["tel:+1 (555) 010-0100", "tel:+15550100100"], "tel:+15550100100")
  expect_all(["mailto:RENÉ@corp.test", "mailto:rené@corp.test?"], "mailto:ren%c3%a9@corp.test")
  expect_all(["tel:%2B1%28555%290100", "tel:+1\u{a0}555/01–00"], "tel:+15550100")
}

test "in a mail link's headers, a plus is a plus, and an address has no case" {
  expect_all(["mailto:?subject=C++", "mailto:?Subject=C%2B%2B"], "mailto:?subject=C++")
  expect_all(["mailto:?cc=hr+pay@i.test", "mailto:?CC=HR+Pay@I.test"], "mailto:?cc=hr+pay@i.test")
}

test "an invalid address gives none" {
  expect_all(["http://[oops", "http://a:port/", "http://a:99999/", "https://", "//a b/"], "none")
  expect resolve_one("", "relative/path") is none
}

// Generated text rarely looks like a URL, so it's built from these.
table Piece | text: Str {
  scheme    | "http:"
  mail      | "mailto:"
  slash     | "/"
  slashes   | "//"
  backslash | `\`
  dot       | "."
  letter    | "A"
  accent    | "é"
  percent   | "%"
  digits    | "2e"
  query     | "?"
  equals    | "="
  hash      | "#"
  colon     | ":"
  at        | "@"
  bracket   | "["
  space     | " "
}

test "a resolved address resolves to itself" (pieces: List<Piece>) {
  url = resolve_one(base, pieces.map(piece => piece.text).join("")) else return
  expect resolve_one(base, "{url}") == url
}

test "an absolute address is the same place from every page" (pieces: List<Piece>) {
  schemes = ["http", "https", "ftp", "file"]
  for scheme in schemes {
    href = "{scheme}://{pieces.map(piece => piece.text).join("")}"
    for own in schemes {
      expect resolve_one("{own}://server/hr/leave?all", href) == resolve_one("", href)
    }
  }
}

test "a host's name is kept apart from its look-alikes, and not from its respellings" (seed: u64) {
  var speller = Speller.new(seed), seen = Set<Text>()
  for letters in ["ss", "ß", "ßß", "sß", "e", "é", "éß", "éss", "σ", "例"] {
    for name in ["{letters}.test", "ü.a{letters}"] {
      standard = resolved("//{name}")
      expect standard != "none" and standard.is_ascii() and not seen.has(standard)
      expect_all([standard, "//{speller.host(name)}"], standard)
      seen.add(standard)
    }
  }
}

test "an IPv6 host is the same with or without its zeros" (first: u16, last: u16) {
  (start, end) = (Int(first).hex(1), Int(last).hex(1))
  standard = resolved("//[{start}::{end}]")
  padded = "//[{Int(first).hex(4)}:0:0:0:0:0:0:{Int(last).hex(4)}]"
  expect_all([padded, padded.upper_ascii(), "//[{start}:0::0:{end}]"], standard)
  expect standard != resolved("//[{start}::1:{end}]")
}
