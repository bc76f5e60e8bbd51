// Runs the real main, and the real Python, on a simulated machine, for other tests.
import server/scenarios { CommandResult, run_command, write_file }
import ./main
import ./samples { link, page }

pub fn benefits() -> Text {
  page("hr", [
    link("Details", "dental", ["Benefits", "Dental"]),
    link("Home", "/"),
    link("details »", "#vision", ["Benefits", "Vision"]),
    link("DETAILS", "./dental#"),
  ])
}

// The machine starts with `benefits()` in the file "in".
pub fn with_tool(scene: fn()) {
  scenarios.run(main.main, autostart: false, files: [("in", benefits())], scene)
}

pub fn run_with_fixes(lines: [Text], extract: Str, section: Str? = none) -> CommandResult {
  write_file("fixes", lines.join(""))
  option: Text = if section is some(path) { " --section http://i.test/{path}" } else { "" }
  run_command("--fixes fixes{option}", input: extract)
}

// Returns the report's lines that show a label, without their indentation.
pub fn proposals(report: Str) -> List<Text> {
  report.lines().filter(line => line.contains("  Proposed ")).map(line => Text(line.trim()))
}

// Expects these labels for a page that has a "Read more" link under each heading.
pub fn expect_labels(headings: [Text], endings: [Text]) {
  links = List.filled_by(headings.size, at => link("Read more", "n{at}", [headings[at]]))
  result = run_command("", input: page("news/", links))
  expect result.exit_code == 1
  expect proposals(result.stdout)
    == endings.map(ending => "Proposed label: \"Read more: {ending}\"")
}
