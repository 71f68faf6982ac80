// greenbutton [--zone ZONE] [--prefer-later] [--totals day|month] [--kilo] FILE...
//
// Reads Green Button feeds, and prints their interval readings, or their totals, as one CSV table.
import cli
import io
import system
import ./calendar
import ./chains { has_named_meter }
import ./clocks { Clocks }
import ./feed
import ./merge { counts_no_time_twice, is_sorted, is_taken_from, merge }
import ./output
import ./report { Report }
import ./rows { Download, Row, has_local_times }
import ./series
import ./settings_comparison { SettingsComparison }
import ./xml_reader

const exit_incomplete = 1  // The table was printed, but something is missing from it.
const exit_bad_input = 2   // No table was printed.
const exit_output_lost = 3

// Converts Green Button (ESPI) feeds to a CSV table, with a row for each measured interval.
data Options {
  files: Files,  // the feeds to read, or - for standard input
  // the time zone to use where a feed has no usable rules, such as America/Chicago or
  // CST6CDT,M3.2.0,M11.1.0
  zone: Text?,
  prefer_later: Bool,      // where files give the same interval, use the one that's named last
  totals: calendar.Span?,  // print totals by local day or month, in place of the intervals
  kilo: Bool,              // show Wh, VAh, VArh, W, VA and VAr in thousands, as kWh and so on
}

type Files = List<cli.FileOrDash> where it.size > 0

Options is cli.Cli {
  files as "FILE", zone as "--zone ZONE", totals as "--totals PERIOD"
}

fn name_of(file: cli.FileOrDash) -> Text {
  if file.file() is none { "stdin" } else { file.text() }
}

fn read_rows(
  file: cli.FileOrDash,
  download: Download,
  edit comparison: SettingsComparison,
  edit report: Report,
) -> List<Row> {
  claim if succeeds {
    report.follows(old report, feed.readings_seen() - result.size)
  }

  claim if succeeds {
    any rows.of_feed(_, _, _) returned made { made == result }
  }

  claim if succeeds { has_local_times(result) or report.has_error_note() }

  // Merging goes by names, so a meter that had none could be counted once for each file.
  claim if succeeds and download.has_others {
    any feed.read(_, _, _) returned parsed {
      every row in result { has_named_meter(parsed, row.source.block) }
    }
  }

  text = xml_reader.decode(io.reader_or_stdin(file.path()).read_all())
  parsed = feed.read(name_of(file), text, edit report)
  if download.has_others { comparison.add(parsed) }
  rows.of_feed(parsed, download, edit report)
}

// Messages quote the feed, so anything in them that could steer a terminal is escaped.
fn tell(message: Str) { Log.line("{system.unquoted_line(message)}") }

fn main() -> u8 {
  // There's only a table once every file has been read, and then `present` decides the exit code.
  claim never uses output.write except [present]
  claim never uses output.write_totals except [present]
  claim present.calls.size <= 1
  claim before present(_, _, _, _) {
    read_rows never failed and any cli.read<Options>(_, _, _, _, _) returned options {
      read_rows.calls.size == options.files.size
    }
  }

  claim if read_rows failed _ { result == 2 }
  claim read_rows never called or read_rows failed _ or present called
  claim every present(_, _, _, _) returned code { result == code }
  claim result != 0 or cli.read<Options> failed _ or present called  // It "fails" for --help.

  // Each IntervalReading tag in the files has a row, or is counted in a message.
  claim before present(merged, _, _, report) {
    merged.size + report.total() == feed.readings_seen()
  }

  // A local time that's missing is an error too.
  claim before present(merged, _, _, report) { has_local_times(merged) or report.has_error_note() }

  // The table counts no time twice, and only has rows that were made by following links.
  claim before present(merged, _, _, _) { counts_no_time_twice(merged) }
  claim before present(merged, _, _, _) {
    every row in merged {
      any rows.of_feed(_, _, _) returned made { is_taken_from(row, made) }
    }
  }

  // Values are only shown in thousands if that was asked for.
  claim before present(_, _, kilo, _) {
    any cli.read<Options>(_, _, _, _, _) returned options { kilo == options.kilo }
  }

  options = cli.read<Options>("greenbutton") catch e { return cli.report(e) }
  fallback: Clocks = match options.zone {
    none => :unknown
    some(name) => clocks.parse_zone(name) else return cli.report(
      cli.invalid(
        "greenbutton",
        "--zone takes a name such as America/Chicago, or a rule such as CST6CDT,M3.2.0,M11.1.0",
      )
    )
  }

  var report = Report.new(), found = List<Row>(), has_bad_file = false
  var comparison = SettingsComparison.new()
  for position, file in options.files {
    invariant read_rows.calls.size == position
    invariant has_bad_file == (read_rows failed _)
    invariant has_bad_file or found.size + report.total() == feed.readings_seen()
    invariant has_bad_file or has_local_times(found) or report.has_error_note()

    download = Download { position, has_others: options.files.size > 1, fallback }
    made = read_rows(file, download, edit comparison, edit report) catch failure {
      tell(match failure {
        xml_reader.Malformed(e) => "{name_of(file)}:{e.line}: error: {e.message}"
        io.Error(e) => "greenbutton: {e.unquoted()}"
      })

      has_bad_file = true
      continue
    }

    found.append(made)
  }

  // A table without one of the downloads would be too easy to mistake for the whole.
  if has_bad_file { return exit_bad_input }

  comparison.warn_of_differences(edit report)
  merged = merge(found, options.prefer_later, edit report)
  present(merged, options.totals, options.kilo, edit report)
}

// Prints the messages and the table, and returns the exit code.
fn present(merged: [Row], totals: calendar.Span?, kilo: Bool, edit report: Report) -> u8 {
  proved require is_sorted(merged) and counts_no_time_twice(merged)

  // Every message is told, and the whole table is written.
  claim every line in report.lines() { tell(line) called }
  claim before output.write(written, in_kilo, _) { written == merged and in_kilo == kilo }
  claim if totals is none { result == exit_output_lost or output.write returned _ }
  claim if totals is not none { result == exit_output_lost or output.write_totals returned _ }
  claim if totals is none { output.write_totals never called } else { output.write never called }

  // Totals are made from the same rows, and each row that's in no series is counted in an error.
  claim before output.write_totals(written, span, in_kilo, _) {
    totals == span
      and in_kilo == kilo
      and any series.gather(given, _) returned made { given == merged and made == written }
  }

  claim if totals is none { identical(report, old report) }
  claim every series.gather(_, _) returned made {
    report.follows(old report, merged.size - made.sum(each => each.rows.size))
  }

  // A reading that's left out makes the exit code 1, unless the table couldn't be written at all.
  claim result == exit_output_lost or result == Int(report.has_error_note())
  claim if report.count(:error) > 0 { result == 1 or result == 3 }
  claim if result == 3 { io.with_stdout failed _ }

  gathered = if totals is none { [] } else { series.gather(merged, edit report) }
  lines = report.lines()
  for line in lines { tell(line) }

  io.with_stdout(add => match totals {
    none => output.write(merged, kilo, add)
    some(span) => output.write_totals(gathered, span, kilo, add)
  }) catch e {
    return io.report(exit_output_lost, "greenbutton: the table is incomplete: {e}")
  }

  if report.has_errors() { exit_incomplete } else { 0 }
}
