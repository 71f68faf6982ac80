// Puts the rows of all the downloads into one table, and reports those that are left out.
import ./espi { Measure, Period }
import ./overlaps { clash, is_in_order, is_undisputed, same_usage }
import ./report { Report }
import ./rows { Row }
import ./short_days { with_real_lengths }

// Whether a later file has a reading of the very same period and measure.
spec fn is_replaced(row: Row, readings: [Row]) -> Bool {
  any later in readings {
    later.period == row.period
      and later.source.measure == row.source.measure
      and later.source.download > row.source.download
  }
}

spec fn unreplaced(readings: [Row]) -> [Row] {
  readings.filter(row => not is_replaced(row, readings))
}

// The readings of one meter that compete for the table, at their real lengths.
spec fn candidates(readings: [Row], prefer_later: Bool) -> [Row] {
  if prefer_later { unreplaced(with_real_lengths(readings)) } else { with_real_lengths(readings) }
}

// Returns the rows to print, by usage point, meter reading and time.
pub fn merge(take found: List<Row>, prefer_later: Bool, edit report: Report) -> List<Row> {
  var by_meter = Map<(Text, Text), List<Row>>()
  for row in take found {
    meter = (row.source.usage_point, row.source.meter_reading)
    by_meter.get_or_insert(meter, []).push(row)
  }

  var merged = List<Row>()
  for meter in by_meter.keys().sorted() {
    readings = by_meter.swap_remove(meter) else panic("each key is visited once")
    merged.append(merge_meter(readings, prefer_later, edit report))
  }

  merged
}

fn merge_meter(take readings: List<Row>, prefer_later: Bool, edit report: Report) -> List<Row> {
  spec wanted = candidates(old readings, prefer_later)
  claim every i in 0..result.size {
    every j in 0..i {
      not clash(result[j].period, result[i].period)
        and is_in_order(result[j].period, result[i].period)
    }
  }

  claim every row in result { wanted.has(row) and is_undisputed(row.period, wanted) }
  claim every row in wanted {
    result.any(kept => same_usage(row, kept))
      or (not is_undisputed(row.period, wanted)
        and report.count(:error) > (old report).count(:error))
  }

  claim result.size + report.total() == old readings.size + (old report).total()
  claim report.count(:error) >= (old report).count(:error)
  claim report.has_error_note() or not (old report).has_error_note()

  // This comes first, since all that follows compares periods.
  for at in short_days.shorten(edit readings) {
    invariant report.follows(old report, 0)

    warn_of_short_day(readings[at], edit report)
  }

  if prefer_later { readings = without_replaced(readings, edit report) }

  prove identical(readings, wanted)
  settled = overlaps.settle(readings)
  spec settling = report
  for at, row in settled.repeats {
    invariant report.passes_over(settling, at)

    report.pass_over(1, row.source.file, "given again later, and written only once")
  }

  spec repeated = report
  for at, conflict in settled.conflicts {
    invariant report.follows(repeated, at)

    message = "this reading conflicts with the one at {conflict.other_file}:{conflict.other_line}"
    report.leave_out(1, conflict.row.source.file, conflict.row.line, message)
  }

  settled.kept
}

// Only a reading of the very same period and measure replaces another, so no time is left
// uncovered.
fn without_replaced(take readings: List<Row>, edit report: Report) -> List<Row> {
  claim identical(result, unreplaced(old readings))
  claim every row in old readings {
    result.any(kept => kept.period == row.period and kept.source.measure == row.source.measure)
  }

  claim report.passes_over(old report, old readings.size - result.size)

  latest = latest_downloads(readings)
  var kept = List<Row>()
  for at, row in take readings {
    invariant identical(
      kept,
      (old readings)[..at].filter(each => not is_replaced(each, old readings)),
    )
    invariant report.passes_over(old report, at - kept.size)

    is_latest = row.source.download == latest[(row.period, row.source.measure)]
    prove is_latest == not is_replaced(row, old readings)
    if is_latest {
      kept.push(row)
    } else {
      report.pass_over(1, row.source.file, "replaced from a later file")
    }
  }

  prove every row in old readings {
    any last in old readings {
      last.period == row.period
        and last.source.measure == row.source.measure
        and not is_replaced(last, old readings)
    }
  }

  kept
}

fn latest_downloads(readings: [Row]) -> Map<(Period, Measure), Size> {
  claim every row in readings {
    result.get((row.period, row.source.measure)) is some(download)
      and download >= row.source.download
  }

  claim every key, download in result {
    any row in readings {
      (row.period, row.source.measure) == key and row.source.download == download
    }
  }

  var latest = Map<(Period, Measure), Size>()
  for row in readings {
    edit download = latest.get_or_insert((row.period, row.source.measure), 0)
    download = max(download, row.source.download)
  }

  latest
}

fn warn_of_short_day(row: Row, edit report: Report) {
  message =
    "the clocks go forward, so this daily reading is shortened to {row.period.duration} seconds"
  report.add(row.source.file, row.line, :warning, message)
}
