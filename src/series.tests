import ./amount { Amount }
import ./codes
import ./daylight { Offset }
import ./espi { Period }
import ./rows { Source }

data Given {
  point: Text = "P",
  title: Text = "Home",
  service: Text = "gas",
  meter: Text = "M",
  unit: Text = "Wh",
  flow: Text = "forward",
  accumulation: Text = "deltaData",
  offset: Offset? = 0,
}

// The rows are an hour apart, and each one's line is its position in the list.
fn rows_of(given: [Given]) -> List<Row> {
  List.filled_by(given.size, line => {
    each = given[line]
    source = Source {
      file: "f",
      download: 0,
      block: line,
      usage_point: each.point,
      place: UsagePoint { title: each.title, service: each.service },
      meter_reading: each.meter,
      measure: Measure { unit: each.unit, flow: each.flow, accumulation: each.accumulation },
      clocks: if each.offset is some(offset) { :steady(offset) } else { :unknown },
    }

    Row {
      source: Frozen.of(source),
      line,
      period: Period { start: line * 3600, duration: 3600 },
      offset: each.offset,
      value: Amount.parse("1") else panic("a number"),
    }
  })
}

// Returns each series' lines, and the messages.
fn outcome(merged: [Row]) -> (List<List<Int>>, List<Text>) {
  var report = Report.new()
  gathered = gather(merged, edit report)
  (gathered.map(series => series.rows.map(row => row.line)), report.lines())
}

fn error_at(line: Int, cause: Str, count: Str, meter: Str = "M") -> Text {
  "f:{line}: error: {meter} of P has readings that can't be totaled, since {cause} ({count} left out)"
}

test "a series has one usage point, title, service, meter reading, unit and flow" {
  other = each(
    Given { point: "A" },
    Given { title: "" },
    Given { service: "heat" },
    Given { meter: "A" },
    Given { unit: "J" },
    Given { flow: "" },
  )
  expect outcome(rows_of([Given {}, other, Given {}])) == ([[0, 2], [1]], [])
}

test "only deltaData in a unit of quantity is added" {
  units = List.filled_by(200, code => "{codes.unit_name(code) else "uom:{code}"}")
  expect units.filter(unit => outcome(rows_of([Given { unit }])).0.size == 1).sorted().join(" ")
    == "Ah Btu J L USgal VAh VArh Wh ft3 impgal m3 therm"

  kinds = List.filled_by(20, code => "{codes.accumulation_name(code) else ""}")
  expect kinds.filter(accumulation => outcome(rows_of([Given { accumulation }])).0.size == 1)
    == ["deltaData"]
}

test "a meter gets one message for each reason, at its first such row" {
  merged = rows_of([
    Given { accumulation: "bulkQuantity" },
    Given { offset: none },
    Given {},
    Given { accumulation: "bulkQuantity", title: "Shop", unit: "J", offset: none },
    Given { accumulation: "" },
    Given { unit: "W" },
    Given { unit: "W", accumulation: "instantaneous" },
    Given { offset: none, flow: "reverse" },
  ])
  expect outcome(merged)
    == (
      [[2]],
      [
        error_at(0, "their accumulation is bulkQuantity", "2 readings"),
        error_at(1, "they have no local time", "2 readings"),
        error_at(4, "their accumulation isn't stated", "1 reading"),
        error_at(5, "their unit is W", "1 reading"),
        error_at(6, "their accumulation is instantaneous and their unit is W", "1 reading"),
      ],
    )
}

test "meters that share a line each get their own message" {
  merged = rows_of([Given { unit: "W" }, Given { unit: "W", meter: "N" }])
  expect outcome(merged.map(row => Row { ..row, line: 1 })).1 == [
    error_at(1, "their unit is W", "1 reading"),
    error_at(1, "their unit is W", "1 reading", "N"),
  ]
}

test "a whole series is left out if its first row's clocks don't fit another row" {
  merged = rows_of([
    Given { title: "Cafe", offset: 3600 },
    Given {},
    Given { title: "Shop" },
    Given {},
    Given { title: "Shop", offset: 1 },
    Given { offset: 3600 },
  ])
  cause = "the time settings of the earliest would change another's local time"
  expect outcome(merged) == ([[0]], [error_at(1, cause, "5 readings")])
}
