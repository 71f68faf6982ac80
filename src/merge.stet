// Puts the rows of all the downloads into one table, and reports those that are left out.
part proofs/merge

import ./espi { Account, Measure, Period }
import ./overlaps { Conflict, clash, is_in_order, is_undisputed, same_usage }
import ./report { Report }
import ./rows { Row }
import ./short_days { with_real_lengths }
import ./time_text { utc_time }

// Whether a later file has a reading of the very same period, measure, title and service.
spec fn is_replaced(row: Row, readings: [Row]) -> Bool {
  any later in readings {
    later.period == row.period
      and later.source.measure == row.source.measure
      and later.source.account == row.source.account
      and later.source.download > row.source.download
  }
}

spec fn unreplaced(readings: [Row]) -> [Row] {
  readings.filter(row => not is_replaced(row, readings))
}

// The readings of one meter that compete for the table, at their real lengths.
spec fn candidates(readings: [Row], prefer_later: Bool) -> [Row] {
  if prefer_later { unreplaced(with_real_lengths(readings)) } else { with_real_lengths(readings) }
}

// The addresses of a usage point and a meter reading.
type MeterKey = (Text, Text)

spec fn meter_of(row: Row) -> MeterKey { (row.source.usage_point, row.source.meter_reading) }

spec fn readings_of(meter: MeterKey, found: [Row]) -> [Row] {
  found.filter(row => meter_of(row) == meter)
}

// No two rows of one meter share any time.
pub spec fn counts_no_time_twice(rows: [Row]) -> Bool {
  every i in 0..rows.size {
    every j in 0..i {
      meter_of(rows[j]) != meter_of(rows[i]) or not clash(rows[j].period, rows[i].period)
    }
  }
}

pub spec fn is_sorted(rows: [Row]) -> Bool {
  every i in 0..rows.size {
    every j in 0..i {
      meter_of(rows[j]) < meter_of(rows[i])
        or (meter_of(rows[j]) == meter_of(rows[i]) and is_in_order(rows[j].period, rows[i].period))
    }
  }
}

// It's a candidate of its own meter, and no other disputes it.
spec fn deserves_row(row: Row, found: [Row], prefer_later: Bool) -> Bool {
  rivals = candidates(readings_of(meter_of(row), found), prefer_later)
  rivals.has(row) and is_undisputed(row.period, rivals)
}

// The table has this reading's usage, under its own meter.
spec fn has_usage(rows: [Row], reading: Row) -> Bool {
  any row in rows {
    meter_of(row) == meter_of(reading) and same_usage(reading, row)
  }
}

// Each of a meter's candidates is in the table, unless it's disputed and `may_lose` any.
spec fn covers(rows: [Row], rivals: [Row], may_lose: Bool) -> Bool {
  every reading in rivals {
    has_usage(rows, reading) or (may_lose and not is_undisputed(reading.period, rivals))
  }
}

pub spec fn is_taken_from(row: Row, found: [Row]) -> Bool {
  any reading in found {
    identical(row, Row { ..reading, period: row.period })
      and row.period.start == reading.period.start
  }
}

// Some row has this reading's meter, title, service, start and measure, and its value too unless it
// `may_differ`.
spec fn stands_for(rows: [Row], reading: Row, may_differ: Bool) -> Bool {
  any row in rows {
    meter_of(row) == meter_of(reading)
      and row.source.account == reading.source.account
      and row.period.start == reading.period.start
      and row.source.measure == reading.source.measure
      and (may_differ or row.value == reading.value)
  }
}

// Returns the rows to print, by usage point, meter reading and time.
pub fn merge(take found: List<Row>, prefer_later: Bool, edit report: Report) -> List<Row> {
  claim counts_no_time_twice(result)
  claim is_sorted(result)

  // The table has just the usage that nothing of the same meter disputes or replaces.
  claim every row in result { deserves_row(row, old found, prefer_later) }
  claim every row in old found {
    covers(
      result,
      candidates(readings_of(meter_of(row), old found), prefer_later),
      may_lose: report.count(:error) > (old report).count(:error),
    )
  }

  // Merging makes nothing up, and changes nothing in a row but its length.
  claim every row in result { is_taken_from(row, old found) }

  // If no reading is reported as left out, then no usage is missing.
  claim if report.count(:error) == (old report).count(:error) {
    every reading in old found { stands_for(result, reading, prefer_later) }
  }

  // Readings that don't overlap in the first place are all written as they are.
  claim if counts_no_time_twice(old found) {
    every reading in old found { has_usage(result, reading) }
  }

  // Every reading is written or counted in the report.
  claim result.size + report.total() == old found.size + (old report).total()
  claim report.has_error_note() or not (old report).has_error_note()

  var by_meter = group_by_meter(found), merged = List<Row>()
  meters = by_meter.keys().sorted()
  spec groups = by_meter
  prove every i in 0..meters.size {
    every j in 0..i { meters[j] < meters[i] }
  }

  prove every meter in meters { groups.has(meter) }
  prove every meter, _ in groups { meters.has(meter) }
  for at, meter in meters {
    invariant every i in at..meters.size {
      identical(by_meter.get(meters[i]), groups.get(meters[i]))
    }

    invariant by_meter.size == meters.size - at
    invariant merged.size + report.total() + by_meter.entry_list().sum(entry => entry.value.size)
      == old found.size + (old report).total()
    invariant report.count(:error) >= (old report).count(:error)
    invariant report.has_error_note() or not (old report).has_error_note()
    invariant every row in merged {
      every i in at..meters.size { meter_of(row) < meters[i] }
    }

    invariant counts_no_time_twice(merged) and is_sorted(merged)
    invariant every row in merged { deserves_row(row, old found, prefer_later) }
    invariant every i in 0..at {
      covers(
        merged,
        candidates(readings_of(meters[i], old found), prefer_later),
        may_lose: report.count(:error) > (old report).count(:error),
      )
    }

    readings = by_meter.swap_remove(meter) else panic("each key is visited once")
    prove identical(readings, readings_of(meter, old found))
    spec rivals = candidates(readings, prefer_later)
    prove every row in rivals { meter_of(row) == meter }
    kept = merge_meter(readings, prefer_later, edit report)
    prove every row in kept { meter_of(row) == meter }
    prove every row in kept { deserves_row(row, old found, prefer_later) }
    merged.append(kept)
  }

  proof does_no_harm(
    merged,
    old found,
    prefer_later,
    report.count(:error) > (old report).count(:error),
  )
  merged
}

fn group_by_meter(take found: List<Row>) -> Map<MeterKey, List<Row>> {
  claim every row in old found { result.has(meter_of(row)) }
  claim every meter, rows in result { identical(rows, readings_of(meter, old found)) }
  claim result.entry_list().sum(entry => entry.value.size) == old found.size

  var by_meter = Map<MeterKey, List<Row>>()
  for at, row in take found {
    invariant every done in (old found)[..at] { by_meter.has(meter_of(done)) }
    invariant every meter, rows in by_meter {
      identical(rows, readings_of(meter, (old found)[..at]))
    }

    invariant by_meter.entry_list().sum(entry => entry.value.size) == at

    meter = (row.source.usage_point, row.source.meter_reading)
    by_meter.get_or_insert(meter, []).push(row)
  }

  by_meter
}

fn merge_meter(take readings: List<Row>, prefer_later: Bool, edit report: Report) -> List<Row> {
  spec wanted = candidates(old readings, prefer_later)
  claim every i in 0..result.size {
    every j in 0..i {
      not clash(result[j].period, result[i].period)
        and is_in_order(result[j].period, result[i].period)
    }
  }

  claim every row in result { wanted.has(row) and is_undisputed(row.period, wanted) }
  claim every row in wanted {
    result.any(kept => same_usage(row, kept))
      or (not is_undisputed(row.period, wanted)
        and report.count(:error) > (old report).count(:error))
  }

  claim result.size + report.total() == old readings.size + (old report).total()
  claim report.count(:error) >= (old report).count(:error)
  claim report.has_error_note() or not (old report).has_error_note()

  // This comes first, since all that follows compares periods.
  for at in short_days.shorten(edit readings) {
    invariant report.follows(old report, 0)

    warn_of_short_day(readings[at], edit report)
  }

  if prefer_later { readings = without_replaced(readings, edit report) }

  prove identical(readings, wanted)
  settled = overlaps.settle(readings)
  spec settling = report
  for at, row in settled.repeats {
    invariant report.passes_over(settling, at)

    report.pass_over(1, row.source.file, "given again later, and written only once")
  }

  spec repeated = report
  for at, conflict in settled.conflicts {
    invariant report.follows(repeated, at)

    report.leave_out(1, conflict.row.source.file, conflict.row.line, conflict_message(conflict))
  }

  settled.kept
}

// Only a reading with the very same slot replaces another, so no time is left uncovered, and no
// account loses its usage to another.
type Slot = (Period, Measure, Account)

fn slot_of(row: Row) -> Slot { (row.period, row.source.measure, row.source.account) }

fn without_replaced(take readings: List<Row>, edit report: Report) -> List<Row> {
  claim identical(result, unreplaced(old readings))
  claim every row in old readings {
    any kept in result {
      kept.period == row.period
        and kept.source.measure == row.source.measure
        and kept.source.account == row.source.account
    }
  }

  claim report.passes_over(old report, old readings.size - result.size)

  latest = latest_downloads(readings)
  var kept: Size = 0  // They're moved to the front, which is quicker than building a new list.
  for at in 0..readings.size {
    invariant every later in at..readings.size { identical(readings[later], (old readings)[later]) }
    invariant identical(
      readings[..kept],
      (old readings)[..at].filter(each => not is_replaced(each, old readings)),
    )
    invariant report.passes_over(old report, at - kept)

    row = readings[at]
    if row.source.download == latest[slot_of(row)] {
      readings.swap(kept, at)
      kept += 1
    } else {
      report.pass_over(1, row.source.file, "replaced from a later file")
    }
  }

  readings.truncate(kept)
  prove every row in old readings {
    any last in old readings {
      slot_of(last) == slot_of(row) and not is_replaced(last, old readings)
    }
  }

  readings
}

fn latest_downloads(readings: [Row]) -> Map<Slot, Size> {
  claim every row in readings {
    result.get(slot_of(row)) is some(download) and download >= row.source.download
  }

  claim every key, download in result {
    any row in readings { slot_of(row) == key and row.source.download == download }
  }

  var latest = Map<Slot, Size>()
  for row in readings {
    edit download = latest.get_or_insert(slot_of(row), 0)
    download = max(download, row.source.download)
  }

  latest
}

fn conflict_message(conflict: Conflict) -> Text {
  other = conflict.other
  is_same_account = other.source.account == conflict.row.source.account
  reason = if is_same_account { "" } else { ", and their titles or services differ" }
  problem = "this reading conflicts with the one at {other.source.file}:{other.line}{reason}"
  "{name_of(conflict.row)}: {problem}"
}

fn warn_of_short_day(row: Row, edit report: Report) {
  problem =
    "the clocks go forward, so this daily reading is shortened to {row.period.duration} seconds"
  report.add(row.source.file, row.line, :warning, "{name_of(row)}: {problem}")
}

// Names a reading in a message, by its cells. A line won't do, since a whole feed may be on one.
fn name_of(row: Row) -> Text {
  (point, meter) = (quoted(row.source.usage_point), quoted(row.source.meter_reading))
  "usage_point {point}, meter_reading {meter}, start_utc {utc_time(row.period.start)}"
}

// Quotes are doubled, as in the table, so that no address can pass for two.
fn quoted(address: Str) -> Text { `"` + address.replace(`"`, `""`) + `"` }
