// Makes addresses, and respells them in the ways that NOTES.md lists, for other tests.
import random { Rng }
import unicode

pub table Scheme | default_port: Int {
  http           | 80
  https          | 443
}

pub table Host | text: Str {
  plain        | "intranet.test"
  accented     | "café.test"
}

// A part of a path, a query or a fragment. No two of them are spellings of the same thing.
pub table Name | text: Str {
  lower        | "pay"
  upper        | "Pay"
  spaced       | "café (1)"
  dotted       | "..pdf"
  semicolon    | "pay;"
  bracketed    | "pay[1]"
}

pub type Names = List<Name> where it.size <= 3

pub data Address {
  scheme: Scheme,
  host: Host,
  has_other_port: Bool,
  folders: Names,
  file: Name?,   // none if the path ends with a slash
  query: Names,  // each is both a parameter's name and its value
  fragment: Name?,
}

pub fn Address.is_on(self, page: Address) -> Bool {
  Address { ..self, fragment: page.fragment } == page
}

// Each call chooses another spelling.
pub type Speller { rng: Rng }

pub fn Speller.new(seed: u64) -> Speller { Speller { rng: random.new(seed) } }

pub fn Speller.absolute(edit self, address: Address) -> Text {
  @any_case(address.scheme.name) + ":" + @from_host(address)
}

// Leaves out some of what the target has in common with the page that the link is on.
pub fn Speller.href(edit self, target: Address, page: Address) -> Text {
  if target.scheme != page.scheme or @sometimes() { return @absolute(target) }
  is_same_server = target.host == page.host and target.has_other_port == page.has_other_port
  if not is_same_server or @sometimes() { return @from_host(target) }
  if target.is_on(page) and @sometimes() { return @fragment(target) }

  // Each slash in the page's path may have been doubled.
  start = if @sometimes() { @slash() } else { "./" + "../".repeat(2 * page.folders.size + 1) }
  start + @path(target) + @ending(target)
}

pub fn Speller.host(edit self, name: Str) -> Text { @any_encoding(@any_case(name)) }

pub fn Speller.mail(edit self, user: Str, host: Host) -> Text {
  recipient = @any_case("{user}@{host.text}")
  @any_case("mailto:") + @any_encoding(recipient) + @one_of(["", "?"])
}

pub fn Speller.mail_with(edit self, header: Str, value: Str) -> Text {
  cased = if header is "subject" | "body" { Text(value) } else { @any_case(value) }
  "mailto:?{@any_encoding(@any_case(header))}={@any_encoding(cased)}"
}

pub fn Speller.phone(edit self, number: Str) -> Text {
  var written = ""
  for char in number.chars {
    written.push_char(char)
    if @sometimes() {
      written.add(@one_of([" ", "-", ".", "(", ")", "/", "\u{a0}", "–"]))
    }
  }

  @any_case("tel:") + @any_encoding(written)
}

fn Speller.from_host(edit self, address: Address) -> Text {
  host = @host(address.host.text)
  port = if address.has_other_port {
    ":8080"
  } else {
    @one_of(["", ":{address.scheme.default_port}"])
  }

  is_root = address.folders.is_empty() and address.file is none
  path = if is_root and @sometimes() { "" } else { @separator() + @path(address) }
  @slash() + @slash() + host + port + path + @ending(address)
}

fn Speller.path(edit self, address: Address) -> Text {
  var path = ""
  for folder in address.folders { path.add(@any_encoding(folder.text) + @separator()) }
  path + @any_encoding(address.file?.text else "")
}

// A slash, and perhaps some segments that lead back to it.
fn Speller.separator(edit self) -> Text {
  var separator = @slash()
  if not @sometimes() { return separator }
  for segment in @one_of(["", ".", "x/..", "x//../..", "x/./..", "x/y/../.."]).split('/') {
    separator.add(@any_encoding(segment) + @slash())
  }

  separator
}

fn Speller.ending(edit self, address: Address) -> Text {
  var parameters = List<Text>()
  for name in address.query {
    parameters.push(@any_encoding(name.text) + "=" + @any_encoding(name.text))
  }

  mark = if parameters.is_empty() { @one_of(["", "?"]) } else { "?" }
  mark + parameters.join("&") + @fragment(address)
}

fn Speller.fragment(edit self, address: Address) -> Text {
  name = address.fragment else return @one_of(["", "", "#", "#top", "#T%6fp"])
  "#" + @any_encoding(name.text)
}

fn Speller.any_case(edit self, text: Str) -> Text {
  var cased = ""
  for char in text.chars {
    cased.push_char(if @sometimes() { unicode.upper_char(char) } else { char })
  }

  cased
}

fn Speller.any_encoding(edit self, text: Str) -> Text {
  var encoded = ""
  for char in text.chars {
    plain = "{char}"
    escape = plain.bytes.map(byte => "%{Int(byte).hex(2)}").join("")
    encoded.add(if @sometimes() { @any_case(escape) } else { plain })
  }

  encoded
}

fn Speller.slash(edit self) -> Text {
  if @sometimes() { `\` } else { "/" }
}

fn Speller.one_of(edit self, choices: [Str]) -> Text { choices[@rng.below(choices.size)] }

fn Speller.sometimes(edit self) -> Bool { @rng.below(4) == 0 }
