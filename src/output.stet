// Lays rows, or their totals, out as CSV.
import csv
import ./amount { Amount }
import ./calendar { Span }
import ./espi { Account, Measure }
import ./rows { Row, Source }
import ./series { Series }
import ./stamps { instant_in, offset_in }
import ./time_text { local_time, utc_time }
import ./totals { Total }
import ./units { shows_unit, shows_value }

type Column =
  | file
  | line
  | usage_point
  | title
  | service
  | meter_reading
  | start_utc
  | start_local
  | duration_seconds
  | value
  | unit
  | flow
  | accumulation

type TotalColumn =
  | usage_point
  | title
  | service
  | meter_reading
  | period
  | value
  | unit
  | flow
  | readings
  | period_seconds
  | missing_seconds
  | outside_seconds

// Titles and addresses come from the feed, so they mustn't run as formulas in a spreadsheet.
// Guarded quoting puts a ' before any that would. But it also quotes every cell of such a row, and
// of a row with a negative value. Plain quoting alters no cell, and only quotes what CSV requires.
type Quoting = guarded | plain

fn Quoting.writer(self) -> csv.Writer {
  match self {
    :guarded => csv.Writer.for_people(',', line_ending: :lf)
    :plain => csv.Writer.for_programs(',', line_ending: :lf)
  }
}

const chunk_bytes = 1 << 16

// Passes the table to `add` a piece at a time.
pub fn write<E>(rows: [Row], kilo: Bool, add: fn([u8]) fails E) {
  // The CSV writer gets the headings, and then each row's cells, once and in order.
  claim if succeeds { csv.Writer.write_row.calls.size == rows.size + 1 }
  claim before csv.Writer.write_row(_, cells) {
    at = csv.Writer.write_row.calls.size - 1
    cells.size == Column.all.size and every position, column in Column.all {
      if at < 0 {
        cells[position] == column.name
      } else {
        at < rows.size and cells[position] == cell(rows[at], column, kilo)
      }
    }
  }

  var writer = Quoting.guarded.writer()
  writer.write_row(Column.all.map(column => "{column.name}"))
  for at, row in rows {
    invariant csv.Writer.write_row.calls.size == at + 1

    writer.write_row(Column.all.map(column => cell(row, column, kilo)))
    if writer.pending_bytes() >= chunk_bytes { add(writer.take_text()) }
  }

  add(writer.take_text())
}

fn cell(row: Row, column: Column, kilo: Bool) -> Text {
  // Both starts name the reading's own instant, and the local one shows the row's offset.
  claim if column == :start_utc {
    instant_in(result) == row.period.start and result.ends_with("Z")
  }

  claim if column == :start_local {
    match row.offset {
      some(offset) => instant_in(result) == row.period.start and offset_in(result[19..]) == offset
      none => result.is_empty()
    }
  }

  // The value keeps every digit, and comes with the row's own meter, unit and length.
  claim if column == :value {
    shows_value(result, row.value, row.source.measure.unit, kilo)
  }

  claim if column == :unit { shows_unit(result, row.source.measure.unit, kilo) }
  claim if column == :usage_point { result == row.source.usage_point }
  claim if column == :meter_reading { result == row.source.meter_reading }
  claim if column == :duration_seconds { parsed_int(result) == Int(row.period.duration) }

  source = row.source
  match column {
    :file => source.file
    :line => "{row.line}"
    :usage_point => source.usage_point
    :title => source.account.title
    :service => source.account.service
    :meter_reading => source.meter_reading
    :start_utc => utc_time(row.period.start)
    :start_local => if row.offset is some(offset) {
      local_time(row.period.start, offset)
    } else {
      ""
    }
    :duration_seconds => "{row.period.duration}"
    :value => units.value_text(row.value, source.measure.unit, kilo)
    :unit => units.unit_text(source.measure.unit, kilo)
    :flow => source.measure.flow
    :accumulation => source.measure.accumulation
  }
}

// Like `write`. A series can have millions of periods, so only one's totals are held at a time.
pub fn write_totals<E>(gathered: [Series], span: Span, kilo: Bool, add: fn([u8]) fails E) {
  var writer = Quoting.plain.writer()
  writer.write_row(TotalColumn.all.map(column => "{column.name}"))
  for series in gathered {
    add(writer.take_text())
    source = series.rows[0].source
    writer = quoting_of_totals(source).writer()
    for total in totals.of_series(series, span) {
      writer.write_row(TotalColumn.all.map(column => total_cell(source, span, total, column, kilo)))
      if writer.pending_bytes() >= chunk_bytes { add(writer.take_text()) }
    }
  }

  add(writer.take_text())
}

// Totals are only guarded if their series' text needs it, so that negative ones stay unquoted. The
// csv library has no call that says whether it would guard some text. So the text is written both
// ways, as a trial row that's thrown away, and needs guarding just if the two differ.
fn quoting_of_totals(source: Source) -> Quoting {
  Account { title, service } = source.account
  Measure { unit, flow, .. } = source.measure
  texts = [source.usage_point, title, service, source.meter_reading, unit, flow]
  if trial_row(texts, :guarded) == trial_row(texts, :plain) { :plain } else { :guarded }
}

fn trial_row(cells: [Text], quoting: Quoting) -> Text {
  var writer = quoting.writer()
  writer.write_row(cells)
  writer.take_text()
}

fn total_cell(source: Source, span: Span, total: Total, column: TotalColumn, kilo: Bool) -> Text {
  // The sum keeps every digit, and a period with no readings is never shown as 0.
  claim if column == :value {
    if total.value is some(sum) {
      shows_value(result, sum, source.measure.unit, kilo)
    } else {
      result.is_empty()
    }
  }

  claim if column == :unit { shows_unit(result, source.measure.unit, kilo) }
  claim if column == :readings { parsed_int(result) == total.readings }
  claim if column == :period_seconds { parsed_int(result) == total.period_seconds }
  claim if column == :missing_seconds { parsed_int(result) == total.missing_seconds }
  claim if column == :outside_seconds { parsed_int(result) == total.outside_seconds }

  match column {
    :usage_point => source.usage_point
    :title => source.account.title
    :service => source.account.service
    :meter_reading => source.meter_reading
    :period => span.label(total.period)
    :value => if total.value is some(value) {
      units.value_text(value, source.measure.unit, kilo)
    } else {
      ""
    }
    :unit => units.unit_text(source.measure.unit, kilo)
    :flow => source.measure.flow
    :readings => "{total.readings}"
    :period_seconds => "{total.period_seconds}"
    :missing_seconds => "{total.missing_seconds}"
    :outside_seconds => "{total.outside_seconds}"
  }
}

// However the clocks change, two rows with different starts never show the same local time.
pub proof fn local_times_differ(a: Row, b: Row, kilo: Bool) {
  require a.offset is not none, a.period.start != b.period.start
  claim if cell(a, :start_local, kilo) returns first
      and cell(b, :start_local, kilo) returns second {
    first != second
  }
}

// Whichever units --kilo applies to, a value that's read with the unit beside it is never wrong.
pub proof fn value_goes_with_unit(row: Row, kilo: Bool) {
  claim if cell(row, :value, kilo) returns value and cell(row, :unit, kilo) returns unit {
    are_same_quantity(value, unit, row.value, row.source.measure.unit)
  }
}

pub proof fn total_goes_with_unit(source: Source, span: Span, total: Total, kilo: Bool) {
  claim if total.value is some(sum)
      and total_cell(source, span, total, :value, kilo) returns value
      and total_cell(source, span, total, :unit, kilo) returns unit {
    are_same_quantity(value, unit, sum, source.measure.unit)
  }
}

spec fn are_same_quantity(value: Str, unit: Str, amount: Amount, feed_unit: Str) -> Bool {
  (unit == feed_unit and amount.is_written_as(value))
    or (unit.starts_with("k")
      and unit[1..] == feed_unit
      and amount.is_written_in_thousands_as(value))
}

// In either table, --kilo changes no other cell.
pub proof fn other_cells_stay(row: Row) {
  claim every column: Column {
    if column is not :value | :unit
        and cell(row, column, false) returns usual
        and cell(row, column, true) returns with_kilo {
      with_kilo == usual
    }
  }
}

pub proof fn other_total_cells_stay(source: Source, span: Span, total: Total) {
  claim every column: TotalColumn {
    if column is not :value | :unit
        and total_cell(source, span, total, column, false) returns usual
        and total_cell(source, span, total, column, true) returns with_kilo {
      with_kilo == usual
    }
  }
}
