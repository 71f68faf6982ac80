import ./amount { Amount }
import ./espi { Measure, UsagePoint }
import ./rows { Source }

// Few values, so that generated readings often meet.
type Small = Int where 0 <= it <= 3
type Hour = Int where 0 <= it <= 8

data Given {
  start: Hour,
  hours: Small = 1,
  value: Small = 1,
  download: Small = 0,
  unit: Unit = :wh,
  title: Title = :home,
}

type Unit = wh | therm
type Title = home | shop

// Each download has one block, and a row's line is its position in the list.
fn rows_of(given: [Given]) -> List<Row> {
  List.filled_by(given.size, line => {
    each = given[line]
    source = Source {
      file: "f",
      download: each.download,
      block: 0,
      usage_point: "P",
      place: UsagePoint { title: each.title.name, service: "" },
      meter_reading: "M",
      measure: Measure { unit: each.unit.name, flow: "", accumulation: "" },
      clocks: :unknown,
    }

    Row {
      source: Frozen.of(source),
      line,
      period: Period { start: each.start * 3600, duration: u32(each.hours * 3600) },
      offset: none,
      value: Amount.parse("{each.value}") else panic("a number"),
    }
  })
}

fn kept_lines(given: [Given]) -> List<Int> { settle(rows_of(given)).kept.map(row => row.line) }

test "neighbors are kept, in time order" {
  expect kept_lines([]) == []
  expect kept_lines([Given { start: 1 }, Given { start: 0 }, Given { start: 1, hours: 0 }])
    == [1, 2, 0]
}

test "a repeat is kept once, unless its value, unit or title differs or it's in the same block" {
  first = Given { start: 0 }
  again = Given { start: 0, download: 1 }
  expect kept_lines([first, again]) == [1]
  expect kept_lines([first, Given { ..again, value: 2 }]) == []
  expect kept_lines([first, Given { ..again, unit: :therm }]) == []
  expect kept_lines([first, Given { ..again, title: :shop }]) == []
  expect kept_lines([first, first]) == []
  expect kept_lines([first, first, again]) == []
  expect kept_lines([first, again, first]) == []
}

test "a long reading conflicts with every short one inside it" {
  expect kept_lines([
    Given { start: 0, hours: 3 },
    Given { start: 1 },
    Given { start: 2 },
    Given { start: 3 },
  ]) == [3]
}

// Compares every pair.
fn plain_kept_lines(given: [Given]) -> List<Int> {
  var kept = List<Int>()
  for at, one in given {
    meeting = given.filter(
      other => (other.start, other.hours) == (one.start, one.hours)
        or (other.start < one.start + one.hours and one.start < other.start + other.hours)
    )
    all_agree = meeting.all(other => Given { ..other, download: one.download } == one)
    one_per_download = Set.of(meeting.map(other => other.download)).size == meeting.size
    is_last = meeting.all(other => other.download <= one.download)
    if all_agree and one_per_download and is_last { kept.push(at) }
  }

  kept
}

test "settling matches a comparison of every pair" (given: List<Given>) {
  expect kept_lines(given).sorted() == plain_kept_lines(given)
}
