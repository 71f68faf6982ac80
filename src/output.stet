// Lays rows out as CSV.
import csv
import time
import ./rows { Row }

type Column =
  | file
  | line
  | usage_point
  | title
  | service
  | meter_reading
  | start_utc
  | start_local
  | duration_seconds
  | value
  | unit
  | flow
  | accumulation

const chunk_bytes = 1 << 16

// Passes the table to `add` a piece at a time.
pub fn write<E>(rows: [Row], add: fn([u8]) fails E) {
  // Titles and addresses come from the feed, so they mustn't run as formulas in a spreadsheet.
  var writer = csv.Writer.for_people(',', line_ending: :lf)
  writer.write_row(Column.all.map(column => "{column.name}"))
  for row in rows {
    writer.write_row(Column.all.map(column => cell(row, column)))
    if writer.pending_bytes() >= chunk_bytes { add(writer.take_text()) }
  }

  add(writer.take_text())
}

fn cell(row: Row, column: Column) -> Text {
  source = row.source
  match column {
    :file => source.file
    :line => "{row.line}"
    :usage_point => source.usage_point
    :title => source.place.title
    :service => source.place.service
    :meter_reading => source.meter_reading
    :start_utc => "{date_and_time(row.period.start)}Z"
    :start_local => if row.offset is some(offset) {
      local_time(row.period.start, offset)
    } else {
      ""
    }
    :duration_seconds => "{row.period.duration}"
    :value => row.value.written()
    :unit => source.measure.unit
    :flow => source.measure.flow
    :accumulation => source.measure.accumulation
  }
}

// The offset is what tells the two autumn hours apart.
fn local_time(instant: Int, offset: Int) -> Text {
  size = offset.abs()
  sign = if offset < 0 { "-" } else { "+" }
  hours_and_minutes = "{(size / 3600).zero_pad(2)}:{(size / 60 % 60).zero_pad(2)}"
  seconds = if size % 60 == 0 { "" } else { ":{(size % 60).zero_pad(2)}" }
  "{date_and_time(instant + offset)}{sign}{hours_and_minutes}{seconds}"
}

fn date_and_time(seconds: Int) -> Text {
  moment = Moment.from_seconds(seconds)
  clock = time.time_of_day(moment)
  "{time.date(moment)}T{clock.hour.zero_pad(2)}:{clock.minute.zero_pad(2)}:{clock.second.zero_pad(2)}"
}

test "a local time has its offset, to the second if need be" {
  expect local_time(0, 0) == "1970-01-01T00:00:00+00:00"
  expect local_time(0, 20_700) == "1970-01-01T05:45:00+05:45"
  expect local_time(0, -1830) == "1969-12-31T23:29:30-00:30:30"
}
