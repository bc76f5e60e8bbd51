// Tests that a label keeps a minus sign. The model in bands.tests also tries them beside joiners.
import server/scenarios { run_command }
import ./labels { tidy }
import ./runs { proposals, with_tool }
import ./samples { link, page }

test "a label keeps a minus sign, but not a bullet" with scenarios {
  input = page("hr/", [
    link("Details", "a", ["− 80 °C freezers"]),
    link("Details", "b", ["− 20 °C freezers in the wet lab"]),
    link("Details", "c", ["- 4 new fridges"]),
    link("− 5 °C", "d", ["Stores"]),
    link("− 5 °C", "e", ["Vans"]),
    link("5 °C", "f", ["Cellars"]),
  ])
  with_tool(() => {
    expect proposals(run_command("", input: input).stdout) == [
      `Proposed label: "Details: − 80 °C freezers"`,
      `Proposed label: "Details: − 20 °C freezers in the wet lab"`,
      `Proposed label: "Details: 4 new fridges"`,
      `Proposed label: "− 5 °C: Stores"`,
      `Proposed label: "− 5 °C: Vans"`,
      `Proposed label: "5 °C: Cellars"`,
    ]
  })
}

test "decoration in front of a minus sign is dropped, but not a bracket" {
  for decoration in ["", "» ", "- ", "− ", "•", "✅\u{fe0f}", "–"] {
    expect tidy("{decoration}− 80 °C") == "− 80 °C"
  }

  expect tidy("» (− 80 °C)") == "(− 80 °C)" and tidy("−\u{200e} 80") == "−\u{200e} 80"
  expect tidy("->− 80 °C") == "->− 80 °C" and tidy("=>− 80 °C") == "=>− 80 °C"
  expect tidy("•−80 °C") == "•−80 °C" and tidy("−) 80 °C") == "80 °C"
}
