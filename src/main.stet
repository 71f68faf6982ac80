// greenbutton [--zone ZONE] [--prefer-later] FILE...
//
// Reads Green Button feeds, and prints their interval readings as one CSV table.
import cli
import io
import system
import ./clocks { Clocks }
import ./feed
import ./merge { merge }
import ./output
import ./report { Report }
import ./rows { Row }
import ./xml_reader

const exit_incomplete = 1  // The table was printed, but something is missing from it.
const exit_bad_input = 2   // No table was printed.
const exit_output_lost = 3

// Converts Green Button (ESPI) feeds to a CSV table, with a row for each measured interval.
data Options {
  files: Files,  // the feeds to read, or - for standard input
  // the time zone to use where a feed has no usable rules, such as America/Chicago or
  // CST6CDT,M3.2.0,M11.1.0
  zone: Text?,
  prefer_later: Bool,  // where files give the same interval, use the one that's named last
}

type Files = List<cli.FileOrDash> where it.size > 0

Options is cli.Cli { files as "FILE", zone as "--zone ZONE" }

fn name_of(file: cli.FileOrDash) -> Text {
  if file.file() is none { "stdin" } else { file.text() }
}

fn read_rows(
  file: cli.FileOrDash,
  download: Size,
  fallback: Clocks,
  edit report: Report,
) -> List<Row> {
  text = xml_reader.decode(io.reader_or_stdin(file.path()).read_all())
  rows.of_feed(feed.read(name_of(file), text, edit report), download, fallback, edit report)
}

// Messages quote the feed, so anything in them that could steer a terminal is escaped.
fn tell(message: Str) { Log.line("{system.unquoted_line(message)}") }

fn main() -> u8 {
  options = cli.read<Options>("greenbutton") catch e { return cli.report(e) }
  fallback: Clocks = match options.zone {
    none => :unknown
    some(name) => clocks.parse_zone(name) else return cli.report(
      cli.invalid(
        "greenbutton",
        "--zone takes a name such as America/Chicago, or a rule such as CST6CDT,M3.2.0,M11.1.0",
      )
    )
  }

  var report = Report.new(), found = List<Row>(), has_bad_file = false
  for download, file in options.files {
    found.append(read_rows(file, download, fallback, edit report) catch failure {
      tell(match failure {
        xml_reader.Malformed(e) => "{name_of(file)}:{e.line}: error: {e.message}"
        io.Error(e) => "greenbutton: {e.unquoted()}"
      })

      has_bad_file = true
      continue
    })
  }

  // A table without one of the downloads would be too easy to mistake for the whole.
  if has_bad_file { return exit_bad_input }

  merged = merge(found, options.prefer_later, edit report)
  for line in report.lines() { tell(line) }
  io.with_stdout(add => output.write(merged, add)) catch e {
    return io.report(exit_output_lost, "greenbutton: the table is incomplete: {e}")
  }

  if report.has_errors() { exit_incomplete } else { 0 }
}
