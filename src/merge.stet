// Puts the rows of all the downloads into one table, and reports those that are left out.
import ./overlaps
import ./report { Report }
import ./rows { Row }

// Returns the rows to print, by usage point, meter reading and time.
pub fn merge(take found: List<Row>, edit report: Report) -> List<Row> {
  var by_meter = Map<(Text, Text), List<Row>>()
  for row in take found {
    meter = (row.source.usage_point, row.source.meter_reading)
    by_meter.get_or_insert(meter, []).push(row)
  }

  var merged = List<Row>(), repeats_by_file = Map<Text, Int>()
  for meter in by_meter.keys().sorted() {
    settled = overlaps.settle(by_meter.swap_remove(meter) else panic("each key is visited once"))
    for row in settled.repeats { repeats_by_file.increment(row.source.file) }
    for conflict in settled.conflicts {
      message = "this reading conflicts with the one at {conflict.other_file}:{conflict.other_line}"
      report.leave_out(1, conflict.row.source.file, conflict.row.line, message)
    }

    merged.append(take settled.kept)
  }

  for file, count in repeats_by_file {
    readings = count.with_noun("reading", "readings")
    report.add(file, none, :warning, "{readings} given again later, and written only once")
  }

  merged
}
