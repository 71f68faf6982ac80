import ./codes
import ./sample_rows { SampleRow, rows_of }

// Returns each series' lines, and the messages.
fn outcome(merged: [Row]) -> (List<List<Int>>, List<Text>) {
  var report = Report.new()
  gathered = gather(merged, edit report)
  (gathered.map(series => series.rows.map(row => row.line)), report.lines())
}

fn error_at(line: Int, cause: Str, count: Str, meter: Str = "M") -> Text {
  "f:{line}: error: {meter} of P has readings that can't be totaled, since {cause} ({count} left out)"
}

test "a series has one usage point, title, service, meter reading, unit and flow" {
  other = each(
    SampleRow { point: "A" },
    SampleRow { title: "" },
    SampleRow { service: "heat" },
    SampleRow { meter: "A" },
    SampleRow { unit: "J" },
    SampleRow { flow: "" },
  )
  expect outcome(rows_of([SampleRow {}, other, SampleRow {}])) == ([[0, 2], [1]], [])
}

test "only deltaData in a unit of quantity is added" {
  units = List.filled_by(200, code => "{codes.unit_name(code) else "uom:{code}"}")
  expect units.filter(unit => outcome(rows_of([SampleRow { unit }])).0.size == 1).sorted().join(" ")
    == "Ah Btu J L USgal VAh VArh Wh ft3 impgal m3 therm"

  kinds = List.filled_by(20, code => "{codes.accumulation_name(code) else ""}")
  expect kinds.filter(accumulation => outcome(rows_of([SampleRow { accumulation }])).0.size == 1)
    == ["deltaData"]
}

test "a meter gets one message for each reason, at its first such row" {
  merged = rows_of([
    SampleRow { accumulation: "bulkQuantity" },
    SampleRow { offset: none },
    SampleRow {},
    SampleRow { accumulation: "bulkQuantity", title: "Shop", unit: "J", offset: none },
    SampleRow { accumulation: "" },
    SampleRow { unit: "W" },
    SampleRow { unit: "W", accumulation: "instantaneous" },
    SampleRow { offset: none, flow: "reverse" },
  ])
  expect outcome(merged)
    == (
      [[2]],
      [
        error_at(0, "their accumulation is bulkQuantity", "2 readings"),
        error_at(1, "they have no local time", "2 readings"),
        error_at(4, "their accumulation isn't stated", "1 reading"),
        error_at(5, "their unit is W", "1 reading"),
        error_at(6, "their accumulation is instantaneous and their unit is W", "1 reading"),
      ],
    )
}

test "meters that share a line each get their own message" {
  merged = rows_of([SampleRow { unit: "W" }, SampleRow { unit: "W", meter: "N" }])
  expect outcome(merged.map(row => Row { ..row, line: 1 })).1 == [
    error_at(1, "their unit is W", "1 reading"),
    error_at(1, "their unit is W", "1 reading", "N"),
  ]
}

test "a whole series is left out if its first row's clocks don't fit another row" {
  merged = rows_of([
    SampleRow { title: "Cafe", offset: 3600 },
    SampleRow {},
    SampleRow { title: "Shop" },
    SampleRow {},
    SampleRow { title: "Shop", offset: 1 },
    SampleRow { offset: 3600 },
  ])
  cause = "the time settings of the earliest would change another's local time"
  expect outcome(merged) == ([[0]], [error_at(1, cause, "5 readings")])
}
