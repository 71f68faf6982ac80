// Sorts the interval table's rows into series that can be added up, and reports the rest.
import ./clocks { Clocks }
import ./espi { Account, Measure }
import ./merge { counts_no_time_twice, is_sorted }
import ./report { Report }
import ./rows { Row, Source }

// Its rows are in time order, and the clocks of the first give them all their local times.
pub type Series { pub readonly rows: List<Row> }
  claim not @rows.is_empty() and have_one_clock(@rows)
  claim follow_one_another(@rows)
  claim every row in @rows { is_one_series(row.source, @rows[0].source) }

pub fn Series.clocks(self) -> Clocks { @rows[0].source.clocks }

// A usage point with its title and service, a meter reading, and a unit with its flow.
type SeriesKey = (Text, Account, Text, Measure)

fn key_of(row: Row) -> SeriesKey {
  source = row.source
  (source.usage_point, source.account, source.meter_reading, source.measure)
}

type Reason = accumulation(Text) | unit(Text) | both(Text, Text) | no_local_time | other_clocks

spec fn can_be_added(row: Row) -> Bool {
  opaque

  claim not result or row.offset is not none

  unit = row.source.measure.unit
  row.source.measure.accumulation == "deltaData"
    and row.offset is not none
    and (unit == "Wh"
      or unit == "VAh"
      or unit == "VArh"
      or unit == "Ah"
      or unit == "J"
      or unit == "Btu"
      or unit == "therm"
      or unit == "m3"
      or unit == "ft3"
      or unit == "L"
      or unit == "USgal"
      or unit == "impgal")
}

spec fn is_one_series(a: Source, b: Source) -> Bool {
  a.usage_point == b.usage_point
    and a.account == b.account
    and a.meter_reading == b.meter_reading
    and a.measure == b.measure
}

spec fn rows_under(key: SeriesKey, merged: [Row]) -> [Row] {
  merged.filter(row => can_be_added(row) and key_of(row) == key)
}

pub spec fn have_one_clock(rows: [Row]) -> Bool {
  every row in rows {
    row.offset is some(offset) and rows[0].source.clocks.offset_of(row.period.start) == offset
  }
}

pub spec fn follow_one_another(rows: [Row]) -> Bool {
  every i in 0..rows.size {
    every j in 0..i {
      rows[j].period.start + rows[j].period.duration <= rows[i].period.start
    }
  }
}

// Returns the series in the order of their first rows.
pub fn gather(merged: [Row], edit report: Report) -> List<Series> {
  proved require is_sorted(merged) and counts_no_time_twice(merged)

  // A series has just its own rows that can be added, and no two series are the same.
  claim every series in result {
    identical(series.rows, rows_under(key_of(series.rows[0]), merged))
  }

  claim every i in 0..result.size {
    every j in 0..i {
      not is_one_series(result[i].rows[0].source, result[j].rows[0].source)
    }
  }

  // A row that can be added is in a series, unless that's left out for its clocks.
  claim every row in merged {
    if can_be_added(row) and have_one_clock(rows_under(key_of(row), merged)) {
      any series in result { key_of(series.rows[0]) == key_of(row) }
    }
  }

  // Every other row is counted in an error.
  claim report.follows(old report, merged.size - result.sum(series => series.rows.size))

  var groups = Map<SeriesKey, List<Row>>(), left_out = LeftOut {}
  for at, row in merged {
    invariant every key, rows in groups {
      not rows.is_empty() and identical(rows, rows_under(key, merged[..at]))
    }

    invariant every done in merged[..at] { not can_be_added(done) or groups.has(key_of(done)) }
    invariant report.follows(old report, at - groups.entry_list().sum(entry => entry.value.size))

    match reason_to_leave_out(row) {
      some(reason) => left_out.add(row, reason, 1, edit report)
      none => groups.get_or_insert(key_of(row), []).push(row)
    }
  }

  var gathered = List<Series>()
  entries = groups.entry_list()
  for at, entry in entries {
    invariant every series in gathered {
      identical(series.rows, rows_under(key_of(series.rows[0]), merged))
    }

    invariant every series in gathered {
      every later in at..entries.size { key_of(series.rows[0]) != entries[later].key }
    }

    invariant every i in 0..gathered.size {
      every j in 0..i { key_of(gathered[i].rows[0]) != key_of(gathered[j].rows[0]) }
    }

    invariant every done in entries[..at] {
      not have_one_clock(done.value)
        or any series in gathered { key_of(series.rows[0]) == done.key }
    }

    invariant report.follows(
      old report,
      merged.size
        - gathered.sum(series => series.rows.size)
        - entries[at..].sum(later => later.value.size),
    )

    rows = entry.value
    prove identical(rows, rows_under(entry.key, merged)) and key_of(rows[0]) == entry.key
    proof keeps_order(entry.key, merged)
    clocks = rows[0].source.clocks
    if rows.all(row => clocks.offset_at(row.period.start) == row.offset) {
      gathered.push(Series { rows })
    } else {
      left_out.add(rows[0], :other_clocks, rows.size, edit report)
    }
  }

  gathered
}

proof fn keeps_order(key: SeriesKey, merged: [Row]) {
  require is_sorted(merged), counts_no_time_twice(merged)
  claim follow_one_another(rows_under(key, merged))
}

fn reason_to_leave_out(row: Row) -> Reason? {
  claim (result is none) == can_be_added(row)

  measure = row.source.measure
  match (measure.accumulation == "deltaData", is_quantity(measure.unit)) {
    (false, false) => :both(measure.accumulation, measure.unit)
    (false, true) => :accumulation(measure.accumulation)
    (true, false) => :unit(measure.unit)
    (true, true) => if row.offset is none { :no_local_time } else { none }
  }
}

// Rates and levels, such as W and V, mean nothing when they're added.
fn is_quantity(unit: Str) -> Bool {
  unit is "Wh" | "VAh" | "VArh" | "Ah" | "J" | "Btu" | "therm" | "m3" | "ft3" | "L" | "USgal"
    | "impgal"
}

// The file and line of the first row that was left out, for each meter and reason.
type LeftOut { firsts: Map<(Text, Text, Reason), (Text, Int)> = Map() }

// The report adds up the notes that have one location and message. So the message names the meter,
// as several may be on one line.
fn LeftOut.add(edit self, row: Row, reason: Reason, rows: Size, edit report: Report) {
  claim report.follows(old report, rows)

  source = row.source
  key = (source.usage_point, source.meter_reading, reason)
  (file, line) = @firsts.get_or_insert(key, (source.file, row.line))
  meter = "{source.meter_reading} of {source.usage_point}"
  report.leave_out(
    rows,
    file,
    line,
    "{meter} has readings that can't be totaled, since {why(reason)}",
  )
}

fn why(reason: Reason) -> Text {
  match reason {
    :accumulation("") => "their accumulation isn't stated"
    :accumulation(kind) => "their accumulation is {kind}"
    :unit(unit) => "their unit is {unit}"
    :both(kind, unit) => "{why(:accumulation(kind))} and {why(:unit(unit))}"
    :no_local_time => "they have no local time"
    :other_clocks => "the time settings of the earliest would change another's local time"
  }
}
