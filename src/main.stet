// links-heard [--section ADDRESS] [--fixes FILE] [FILE]
//
// Reads an extract of an intranet's links, and reports those that sound alike in a screen reader's
// list but lead to different places.
import cli
import io
import system
import ./audit { Audit }
import ./fixes { Fix }
import ./pages { Site }
import ./rewordings { Rewordings }
import ./sections { Scope }
import ./text_report
import ./trial { Trial }

// Finds links that sound alike but lead to different places. FILE, or else standard input, has a
// line of JSON for each page. Exits with 1 if there are conflicts, or if a fix is refused.
data Options {
  file: cli.FileOrDash?,
  fixes_file: cli.File?,  // first try the rewordings in FILE, which has a line of JSON for each
  section: Text?,         // report only on the pages at or below ADDRESS
}

Options is cli.Cli {
  file as "FILE", fixes_file as "--fixes FILE", section as "--section ADDRESS"
}

type BadInput { message: Text }

fn read_scope(address: Text?) -> Scope {
  written = address else return :whole_site
  section = sections.Section.parse(written)
    else fail BadInput { message: "--section: must be a page's absolute address, with no query" }
  :section(section)
}

fn read_site(file: cli.FileOrDash?) -> Site {
  var site = Site.new()
  read_lines(file?.path(), "line", (line, _) => site.add_line(line))
  site
}

fn read_fixes(file: cli.File?) -> List<Fix>? {
  var found = List<Fix>()
  read_lines((try file).path(), "fixes line", (line, number) => {
    if fixes.parse(line, number) is some(fix) { found.push(fix) }
  })

  found
}

// Reads standard input if there's no path. `line_name` starts the message about a bad line.
fn read_lines(path: Path?, line_name: Str, handle: fn([u8], Int) fails pages.InvalidLine) {
  var number = 0
  io.reader_or_stdin(path).each_line(line => {
    number += 1
    handle(line, number)
  }) catch e {
    fail match e {
      pages.InvalidLine(invalid) => BadInput { message: "{line_name} {number}: {invalid.reason}" }
      io.Error(reason) => BadInput { message: "{reason}" }
    }
  }
}

fn report_error(exit_code: u8, message: Str) -> u8 {
  io.report(exit_code, "links-heard: {system.unquoted_line(message)}")
}

pub fn main() -> u8 {
  options = cli.read<Options>("links-heard") catch e { return cli.report(e) }
  scope = read_scope(options.section) catch e { return report_error(2, e.message) }
  tried = read_fixes(options.fixes_file) catch e { return report_error(2, e.message) }
  site = read_site(options.file) catch e { return report_error(2, e.message) }
  trial = tried.map(all => Trial.of(site, all, scope))
  result = Audit.of(site, Rewordings.of(trial?.fixes_that_are(:accepted) else []), scope)
  if scope is :section(section) and result.page_count == 0 {
    return report_error(2, "the extract has no page in the section {section.address}")
  }

  io.with_stdout(add => {
    if scope is :section(section) { add(text_report.write_section(section)) }
    if trial is some(done) { add(text_report.write_trial(done, result)) }
    add(text_report.write(result))
  }) catch e {
    return report_error(3, "the report is incomplete: {e}")
  }

  is_any_refused = trial is some(done) and not done.fixes_that_are(:refused).is_empty()
  if result.troubled_pages.is_empty() and not is_any_refused { 0 } else { 1 }
}
