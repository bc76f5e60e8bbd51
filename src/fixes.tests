import ./urls { Url }

fn read_to(to: Str) -> Destination? {
  line = json.object().text("text", "Help").text("to", to).text("label", "IT help").finish()
  parse(line, 1)?.target.to
}

test "a fix is read with its line, and blank lines and unknown fields are skipped" {
  line = `{"text":"» HELP","to":"#faq","label":"IT help","page":"HTTP://i.test:80/it#x","by":"Jo"}`
  target = Target { sound: speech.sound("Help"), to: :jump("faq"), page: "http://i.test/it" }
  expect parse(line, 7) == Fix { line: 7, target, label: "IT help" }
  expect parse(" \t", 8) is none
}

test "a fix may be for an icon, on every page" {
  line =
    each(`{"text":"","to":"#","label":"Top"}`, `{"text":"⬆️","to":"#","label":"Top","page":null}`)
  expect parse(line, 1)?.target == Target { sound: speech.sound(""), to: :jump(""), page: none }
}

test "a fix's address is spelled as a link's destination is" {
  expect read_to("HTTPS://I.test:443/a/../help#f%61q")
    == :page(Url { address: "https://i.test/help", fragment: "faq" })
  expect read_to("MAILTO:HR@i.test") == :action(Url { address: "mailto:hr@i.test", fragment: "" })
  expect read_to(" #m%61in menu;") == :jump("main%20menu;")
  expect read_to("#TOP") == :jump("")
}

test "an address that isn't absolute or a bare fragment is refused" {
  to = each("", "/pay", "pay#rates", "?page=2", "//i.test/pay", "http://[", "http:pay")
  expect read_to(to) fails InvalidLine {
    reason: `"to": must be an absolute address or a #fragment`,
  }
}

test "a line that doesn't describe a fix is refused" {
  line = each(
    "not JSON",
    "[]",
    `{"to":"#a","label":"Pay"}`,
    `{"text":"Go","label":"Pay"}`,
    `{"text":"Go","to":"#a"}`,
    `{"text":"Go","to":"#a","label":5}`,
    `{"text":"Go","to":"#a","label":""}`,
    `{"text":"Go","to":"#a","label":"» ✉️"}`,
    `{"text":"Go","to":"#a","label":"Pay","page":""}`,
    `{"text":"Go","to":"#a","label":"Pay","page":"/hr"}`,
    `{"text":"Go","to":"#a","label":"Pay","page":"mailto:hr@i.test"}`,
  )
  expect parse(line, 1) fails InvalidLine { .. }
}
