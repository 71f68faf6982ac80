// Puts the rows of all the downloads into one table, and reports those that are left out.
import ./espi { Measure, Period }
import ./overlaps
import ./report { Report }
import ./rows { Row }
import ./short_days

// Returns the rows to print, by usage point, meter reading and time.
pub fn merge(take found: List<Row>, prefer_later: Bool, edit report: Report) -> List<Row> {
  var by_meter = Map<(Text, Text), List<Row>>()
  for row in take found {
    meter = (row.source.usage_point, row.source.meter_reading)
    by_meter.get_or_insert(meter, []).push(row)
  }

  var merged = List<Row>()
  for meter in by_meter.keys().sorted() {
    var readings = by_meter.swap_remove(meter) else panic("each key is visited once")

    // This comes first, since all that follows compares periods.
    for at in short_days.shorten(edit readings) { warn_of_short_day(readings[at], edit report) }
    if prefer_later { drop_replaced(edit readings, edit report) }

    settled = overlaps.settle(readings)
    for row in settled.repeats {
      report.pass_over(1, row.source.file, "given again later, and written only once")
    }

    for conflict in settled.conflicts {
      message = "this reading conflicts with the one at {conflict.other_file}:{conflict.other_line}"
      report.leave_out(1, conflict.row.source.file, conflict.row.line, message)
    }

    merged.append(take settled.kept)
  }

  merged
}

// Only a reading of the very same period and measure replaces another, so no time is left
// uncovered.
fn drop_replaced(edit readings: List<Row>, edit report: Report) {
  var latest = Map<(Period, Measure), Size>()
  for row in readings {
    edit download = latest.get_or_insert((row.period, row.source.measure), 0)
    download = max(download, row.source.download)
  }

  readings.retain(row => {
    is_latest = row.source.download == latest[(row.period, row.source.measure)]
    if not is_latest {
      report.pass_over(1, row.source.file, "replaced from a later file")
    }

    is_latest
  })
}

fn warn_of_short_day(row: Row, edit report: Report) {
  message =
    "the clocks go forward, so this daily reading is shortened to {row.period.duration} seconds"
  report.add(row.source.file, row.line, :warning, message)
}
