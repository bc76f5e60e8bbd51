// A slow, plain version of the rules for comparison signs and arrows in NOTES.md, and texts to try
// them on. It calls none of the program's code.

// The pieces that decide whether an angle is a sign, and some that let a heading be cut.
pub table Scrap | text: Str {
  less          | "<"
  greater       | ">"
  equals        | "="
  hyphen        | "-"
  space         | " "
  digit         | "5"
  currency      | "£"
  word          | "pay"
  comma         | ","
  invisible     | "\u{200e}"
  at_most       | "≤"
  at_least      | "≥"
  decoration    | "»"
  emoji         | "✅"
  wide_space    | "\u{a0}\n"
  filler        | " for the "
  number        | " 20 "
}

pub fn text_of(scraps: [Scrap]) -> Text { scraps.map(scrap => scrap.text).join("") }

pub table Sign | written: Str | heard: Str {
  at_most      | "≤"          | "≤"
  at_least     | "≥"          | "≥"
  less_equal   | "<="         | "≤"
  more_equal   | ">="         | "≥"
  less         | "<"          | "<"
  more         | ">"          | ">"
}

// Returns the text's signs, and the stretches before, between and after them.
pub fn cut_at_signs(text: Str) -> (List<Sign>, List<Text>) {
  chars = text.replace("\u{200e}", "").char_list()
  var signs = List<Sign>(), stretches: List<Text> = [""], at = 0
  while at < chars.size {
    if sign_between(Text.from_chars(chars[..at]), Text.from_chars(chars[at..])) is some(sign) {
      signs.push(sign)
      stretches.push("")
      at += sign.written.char_count()
    } else {
      stretches[signs.size].push_char(chars[at])
      at += 1
    }
  }

  (signs, stretches)
}

pub fn signs_in(text: Str) -> List<Sign> { cut_at_signs(text).0 }

fn sign_between(before: Str, after: Str) -> Sign? {
  sign = try Sign.all.first_where(sign => after.starts_with(sign.written))
  if sign is :at_most | :at_least { return sign }
  if ["<", ">", "-", "="].any(shaft => before.ends_with(shaft)) { return none }

  if starts_with_number(after[sign.written.size..]) { sign } else { none }
}

fn starts_with_number(text: Str) -> Bool {
  text.char_list().first_where(char => not char.is_space()) is some('0'..='9' | '£')
}

// Redraws each silent "=>" with hyphens, so that every "=" that's left is one to be heard.
pub fn with_hyphen_arrows(text: Str) -> Text {
  chars = text.replace("\u{200e}", "").char_list()
  var redrawn = ""
  for at, char in chars {
    after_shaft =
      Text.from_chars(chars[(chars[at..].find_where(next => next != '=') else 0) + at..])
    is_shaft =
      char == '=' and after_shaft.starts_with(">") and not starts_with_number(after_shaft[1..])
    redrawn.push_char(if is_shaft { '-' } else { char })
  }

  redrawn
}

pub table Arrow | text: Str                     | shaft: Char {
  equals        | "=>"                          | '='
  long_equals   | "===>"                        | '='
  hyphen        | "->"                          | '-'
  long_hyphen   | "-->"                         | '-'
  two_heads     | "=>>"                         | '='
  wide          | "＝＞"                        | '='
  half_wide     | "－>"                         | '-'
  marked        | "=\u{200e}=\u{200e}>\u{200e}" | '='
}
