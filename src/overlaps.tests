import ./sample_rows { SampleRow, rows_of }

// Few values, so that generated readings often meet.
type Small = Int where 0 <= it <= 3
type Hour = Int where 0 <= it <= 8

// The parts of a SampleRow that matter here, in ranges that a test can draw from.
data Reading {
  start: Hour,
  hours: Small = 1,
  value: Small = 1,
  download: Small = 0,
  unit: Unit = :wh,
  title: Title = :home,
}

type Unit = wh | therm
type Title = home | shop

fn Reading.sample(self) -> SampleRow {
  SampleRow {
    download: @download,
    title: @title.name,
    unit: @unit.name,
    start_hour: @start,
    hours: @hours,
    value: @value,
  }
}

fn kept_lines(readings: [Reading]) -> List<Int> {
  settle(rows_of(readings.map(reading => reading.sample()))).kept.map(row => row.line)
}

test "neighbors are kept, in time order" {
  expect kept_lines([]) == []
  expect kept_lines([Reading { start: 1 }, Reading { start: 0 }, Reading { start: 1, hours: 0 }])
    == [1, 2, 0]
}

test "a repeat is kept once, unless its value, unit or title differs or it's in the same block" {
  first = Reading { start: 0 }
  again = Reading { start: 0, download: 1 }
  expect kept_lines([first, again]) == [1]
  expect kept_lines([first, Reading { ..again, value: 2 }]) == []
  expect kept_lines([first, Reading { ..again, unit: :therm }]) == []
  expect kept_lines([first, Reading { ..again, title: :shop }]) == []
  expect kept_lines([first, first]) == []
  expect kept_lines([first, first, again]) == []
  expect kept_lines([first, again, first]) == []
}

test "a long reading conflicts with every short one inside it" {
  expect kept_lines([
    Reading { start: 0, hours: 3 },
    Reading { start: 1 },
    Reading { start: 2 },
    Reading { start: 3 },
  ]) == [3]
}

// Compares every pair.
fn plain_kept_lines(readings: [Reading]) -> List<Int> {
  var kept = List<Int>()
  for at, one in readings {
    meeting = readings.filter(
      other => (other.start, other.hours) == (one.start, one.hours)
        or (other.start < one.start + one.hours and one.start < other.start + other.hours)
    )
    all_agree = meeting.all(other => Reading { ..other, download: one.download } == one)
    one_per_download = Set.of(meeting.map(other => other.download)).size == meeting.size
    is_last = meeting.all(other => other.download <= one.download)
    if all_agree and one_per_download and is_last { kept.push(at) }
  }

  kept
}

test "settling matches a comparison of every pair" (readings: List<Reading>) {
  expect kept_lines(readings).sorted() == plain_kept_lines(readings)
}
