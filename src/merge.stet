// Puts the rows of all the downloads into one table, and reports those that are left out.
import ./espi { Measure, Period }
import ./overlaps
import ./report { Report }
import ./rows { Row }
import ./short_days

// Returns the rows to print, by usage point, meter reading and time.
pub fn merge(take found: List<Row>, prefer_later: Bool, edit report: Report) -> List<Row> {
  var by_meter = Map<(Text, Text), List<Row>>()
  for row in take found {
    meter = (row.source.usage_point, row.source.meter_reading)
    by_meter.get_or_insert(meter, []).push(row)
  }

  var merged = List<Row>(), repeats = Map<Text, Int>(), replaced = Map<Text, Int>()
  for meter in by_meter.keys().sorted() {
    var readings = by_meter.swap_remove(meter) else panic("each key is visited once")

    // This comes first, since all that follows compares periods.
    for at in short_days.shorten(edit readings) { warn_of_short_day(readings[at], edit report) }
    if prefer_later { drop_replaced(edit readings, edit replaced) }

    settled = overlaps.settle(readings)
    for row in settled.repeats { repeats.increment(row.source.file) }
    for conflict in settled.conflicts {
      message = "this reading conflicts with the one at {conflict.other_file}:{conflict.other_line}"
      report.leave_out(1, conflict.row.source.file, conflict.row.line, message)
    }

    merged.append(take settled.kept)
  }

  warn_of_counts(repeats, "given again later, and written only once", edit report)
  warn_of_counts(replaced, "replaced from a later file", edit report)
  merged
}

// Only a reading of the very same period and measure replaces another, so no time is left
// uncovered.
fn drop_replaced(edit readings: List<Row>, edit count_by_file: Map<Text, Int>) {
  var latest = Map<(Period, Measure), Size>()
  for row in readings {
    edit download = latest.get_or_insert((row.period, row.source.measure), 0)
    download = max(download, row.source.download)
  }

  readings.retain(row => {
    is_latest = row.source.download == latest[(row.period, row.source.measure)]
    if not is_latest { count_by_file.increment(row.source.file) }
    is_latest
  })
}

fn warn_of_short_day(row: Row, edit report: Report) {
  message =
    "the clocks go forward, so this daily reading is shortened to {row.period.duration} seconds"
  report.add(row.source.file, row.line, :warning, message)
}

fn warn_of_counts(count_by_file: Map<Text, Int>, fate: Str, edit report: Report) {
  for file, count in count_by_file {
    report.add(file, none, :warning, "{count.with_noun("reading", "readings")} {fate}")
  }
}
