// links-heard [FILE]
//
// Reads an extract of an intranet's links, and reports those that sound alike in a screen reader's
// list but lead to different places.
import cli
import io
import system
import ./audit { Audit }
import ./pages { Site }
import ./text_report

// Finds links that sound alike but lead to different places. FILE, or else standard input, has a
// line of JSON for each page. Exits with 1 if there are conflicts.
data Options { file: cli.FileOrDash? }

Options is cli.Cli { file as "FILE" }

type BadExtract { message: Text }

fn read_site(file: cli.FileOrDash?) -> Site {
  var site = Site.new(), line_number = 0
  io.reader_or_stdin(file?.path()).each_line(line => {
    line_number += 1
    site.add_line(line)
  }) catch e {
    fail match e {
      pages.InvalidLine(invalid) => BadExtract { message: "line {line_number}: {invalid.reason}" }
      io.Error(reason) => BadExtract { message: "{reason}" }
    }
  }

  site
}

fn report_error(exit_code: u8, message: Str) -> u8 {
  io.report(exit_code, "links-heard: {system.unquoted_line(message)}")
}

fn main() -> u8 {
  options = cli.read<Options>("links-heard") catch e { return cli.report(e) }
  site = read_site(options.file) catch e { return report_error(2, e.message) }
  result = Audit.of(site)
  io.with_stdout(add => add(text_report.write(result))) catch e {
    return report_error(3, "the report is incomplete: {e}")
  }

  if result.troubled_pages.is_empty() { 0 } else { 1 }
}
