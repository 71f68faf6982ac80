// Sorts the interval table's rows into series that can be added up, and reports the rest.
import ./clocks { Clocks }
import ./espi { Measure, UsagePoint }
import ./report { Report }
import ./rows { Row }

// Its rows are in time order, and the clocks of the first give them all their local times.
pub type Series { pub readonly rows: List<Row> }

pub fn Series.clocks(self) -> Clocks { @rows[0].source.clocks }

// A usage point with its title and service, a meter reading, and a unit with its flow.
type SeriesKey = (Text, UsagePoint, Text, Measure)

fn key_of(row: Row) -> SeriesKey {
  source = row.source
  (source.usage_point, source.place, source.meter_reading, source.measure)
}

type Reason = accumulation(Text) | unit(Text) | both(Text, Text) | no_local_time | other_clocks

// Returns the series in the order of their first rows.
pub fn gather(merged: [Row], edit report: Report) -> List<Series> {
  var groups = Map<SeriesKey, List<Row>>(), left_out = LeftOut {}
  for row in merged {
    match reason_to_leave_out(row) {
      some(reason) => left_out.add(row, reason, 1, edit report)
      none => groups.get_or_insert(key_of(row), []).push(row)
    }
  }

  var gathered = List<Series>()
  for _, rows in take groups {
    clocks = rows[0].source.clocks
    if rows.all(row => clocks.offset_at(row.period.start) == row.offset) {
      gathered.push(Series { rows })
    } else {
      left_out.add(rows[0], :other_clocks, rows.size, edit report)
    }
  }

  gathered
}

fn reason_to_leave_out(row: Row) -> Reason? {
  measure = row.source.measure
  match (measure.accumulation == "deltaData", is_quantity(measure.unit)) {
    (false, false) => :both(measure.accumulation, measure.unit)
    (false, true) => :accumulation(measure.accumulation)
    (true, false) => :unit(measure.unit)
    (true, true) => if row.offset is none { :no_local_time } else { none }
  }
}

// Rates and levels, such as W and V, mean nothing when they're added.
fn is_quantity(unit: Str) -> Bool {
  unit is "Wh" | "VAh" | "VArh" | "Ah" | "J" | "Btu" | "therm" | "m3" | "ft3" | "L" | "USgal"
    | "impgal"
}

// The file and line of the first row that was left out, for each meter and reason.
type LeftOut { firsts: Map<(Text, Text, Reason), (Text, Int)> = Map() }

// The report adds up the notes that have one place and message. So the message names the meter, as
// several may be on one line.
fn LeftOut.add(edit self, row: Row, reason: Reason, rows: Size, edit report: Report) {
  source = row.source
  key = (source.usage_point, source.meter_reading, reason)
  (file, line) = @firsts.get_or_insert(key, (source.file, row.line))
  meter = "{source.meter_reading} of {source.usage_point}"
  report.leave_out(
    rows,
    file,
    line,
    "{meter} has readings that can't be totaled, since {why(reason)}",
  )
}

fn why(reason: Reason) -> Text {
  match reason {
    :accumulation("") => "their accumulation isn't stated"
    :accumulation(kind) => "their accumulation is {kind}"
    :unit(unit) => "their unit is {unit}"
    :both(kind, unit) => "{why(:accumulation(kind))} and {why(:unit(unit))}"
    :no_local_time => "they have no local time"
    :other_clocks => "the time settings of the earliest would change another's local time"
  }
}
