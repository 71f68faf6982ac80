// --kilo shows six units in thousands, never rounds, and changes nothing else.
import csv
import server/scenarios { CommandResult, run_command, write_file }
import ../main { with_tool }
import ../samples { FewHours, SampleMeter, home, home_feed, june_1, meters_feed, readings_from }
import ./printed { column, columns, home_table, totals_table }

test "--kilo takes no value" with scenarios {
  with_tool(() => {
    result = run_command("home.xml --kilo={each("3", "kWh", "")}")
    expect result.exit_code == 2 and result.stdout == ""
  })
}

test "--kilo shows Wh as kWh, with three places" with scenarios {
  with_tool(() => {
    write_file("a.xml", home_feed(readings_from(june_1, [430, 5000, 1_234_567, 0, 7])))
    meter = "UsagePoint/1,Home,electricity,MeterReading/1"
    expect run_command("--kilo a.xml") == CommandResult {
      stdout: """
        {home_table.lines()[0]}
        a.xml,7,{meter},2024-06-01T04:00:00Z,2024-06-01T00:00:00-04:00,3600,0.430,kWh,forward,deltaData
        a.xml,8,{meter},2024-06-01T05:00:00Z,2024-06-01T01:00:00-04:00,3600,5.000,kWh,forward,deltaData
        a.xml,9,{meter},2024-06-01T06:00:00Z,2024-06-01T02:00:00-04:00,3600,1234.567,kWh,forward,deltaData
        a.xml,10,{meter},2024-06-01T07:00:00Z,2024-06-01T03:00:00-04:00,3600,0.000,kWh,forward,deltaData
        a.xml,11,{meter},2024-06-01T08:00:00Z,2024-06-01T04:00:00-04:00,3600,0.007,kWh,forward,deltaData

        """,
    }
  })
}

test "--kilo totals are in kWh, even for a day with no readings" with scenarios {
  readings = [(0, 600), (1, 400), (48, 250), (49, -257)].map(
    ((hour, value)) => samples.reading(june_1 + 3600 * hour, value)
  )
  with_tool(() => {
    write_file("a.xml", home_feed(readings, flow: 4))
    expect run_command("--kilo --totals day a.xml") == CommandResult {
      stdout: totals_table([
        "2024-06-01,1.000,kWh,net,2,86400,79200,0",
        "2024-06-02,,kWh,net,0,86400,86400,0",
        "2024-06-03,-0.007,kWh,net,2,86400,79200,0",
      ]),
    }
  })
}

test "--kilo never rounds a fraction of a Wh, in a row or in a total" with scenarios {
  with_tool(() => {
    expect column(run_command("--kilo home.xml"), "value")
      == ["0.51225", "0.430", "0.398001", "0.4015"]
    expect column(run_command("--kilo --totals day home.xml"), "value") == ["1.741751"]

    write_file("a.xml", home_feed(readings_from(june_1, [4, -4, -70, 9995, 5]), power: -1))
    expect column(run_command("--kilo a.xml"), "value")
      == ["0.0004", "-0.0004", "-0.007", "0.9995", "0.0005"]
    expect column(run_command("--kilo --totals day a.xml"), "value") == ["0.993"]
  })
}

test "--kilo comes after the feed's multiplier, and leaves therms alone" with scenarios {
  text = meters_feed([
    SampleMeter { uom: 72, power: 3, values: [5, 120] },
    SampleMeter { uom: 72, flow: 19, power: -3, values: [430_000, 1_500_000] },
    SampleMeter { uom: 169, power: -2, values: [150, 200] },
  ])
  with_tool(() => {
    result = run_command("--kilo -", input: text)
    expect columns(result, ["value", "unit", "flow"]) == [
      "5.000 kWh forward",
      "120.000 kWh forward",
      "0.430 kWh reverse",
      "1.500 kWh reverse",
      "1.5 therm forward",
      "2 therm forward",
    ]
    expect result.stderr == "" and result.exit_code == 0
  })
}

test "--kilo goes by the unit alone, whatever the accumulation" with scenarios {
  text = meters_feed([
    SampleMeter { uom: 71, values: [1200] },
    SampleMeter { uom: 73, values: [310] },
    SampleMeter { uom: 38, accumulation: 12, values: [0] },
    SampleMeter { uom: 61, accumulation: 12, values: [4500] },
    SampleMeter { uom: 63, accumulation: 12, power: 1, values: [25] },
    SampleMeter { uom: 29, accumulation: 12, values: [240] },
    SampleMeter { uom: 106, values: [2000] },
    SampleMeter { uom: 999, values: [3000] },
    SampleMeter { uom: 72, accumulation: 1, values: [48_211_000] },
  ])
  with_tool(() => {
    result = run_command("--kilo -", input: text)
    expect columns(result, ["value", "unit", "accumulation"]) == [
      "1.200 kVAh deltaData",
      "0.310 kVArh deltaData",
      "0.000 kW instantaneous",
      "4.500 kVA instantaneous",
      "0.250 kVAr instantaneous",
      "240 V instantaneous",
      "2000 Ah deltaData",
      "3000 uom:999 deltaData",
      "48211.000 kWh bulkQuantity",
    ]
    expect result.stderr == "" and result.exit_code == 0
  })
}

test "--kilo totals leave out the same rows, and the error names the feed's unit" with scenarios {
  meters = [
    SampleMeter { uom: 72, values: [21_500, 19_040, 22_000] },
    SampleMeter { uom: 38, values: [3200] },
    SampleMeter { uom: 169, power: -1, values: [12, 8, 15] },
  ]
  with_tool(() => {
    text = meters_feed(meters, june_1 - 2 * 86_400, 86_400)
    expect run_command("--kilo --totals month -", input: text) == CommandResult {
      exit_code: 1,
      stdout: totals_table(
        [
          "M0,2024-05,40.540,kWh,forward,2,2678400,2505600,0",
          "M0,2024-06,22.000,kWh,forward,1,2592000,2505600,0",
          "M2,2024-05,2,therm,forward,2,2678400,2505600,0",
          "M2,2024-06,1.5,therm,forward,1,2592000,2505600,0",
        ],
        "P,,",
      ),
      stderr: "stdin:8: error: M1 of P has readings that can't be totaled, since their unit is W (1 reading left out)\n",
    }
  })
}

test "--kilo divides a replaced reading once, whatever its file's multiplier" with scenarios {
  with_tool(() => {
    write_file("a.xml", home_feed(readings_from(june_1, [1000, 2000])))
    write_file("b.xml", home_feed(readings_from(june_1 + 3600, [3, 4]), power: 3))
    result = run_command("--kilo --prefer-later a.xml b.xml")
    expect columns(result, ["file", "line", "value", "unit"])
      == ["a.xml 7 1.000 kWh", "b.xml 7 3.000 kWh", "b.xml 8 4.000 kWh"]
    expect result.stderr == run_command("--prefer-later a.xml b.xml").stderr
    expect result.exit_code == 0
  })
}

// A model of --kilo's division, which moves the point in a value as it's written without --kilo.
fn plain_thousandth(value: Str) -> Text {
  if value.is_empty() { return "" }
  sign = if value.starts_with("-") { "-" } else { "" }
  (whole, fraction) = value.trim_prefix("-").cut('.')
  digits = whole.pad_start(4, '0')
  "{sign}{digits[..digits.size - 3]}.{digits[digits.size - 3..]}{fraction else ""}"
}

// Runs a command with and without --kilo, and compares all that the two runs print.
fn expect_only_kilo_differs(command: Str) {
  (usual, kilo) = (run_command(command), run_command("--kilo {command}"))
  var expected = csv.rows(usual.stdout, ',')
  value_at = expected[0].find("value") else panic("no such column")
  for edit row in expected {
    if row[value_at + 1] is "Wh" | "VAh" | "VArh" | "W" | "VA" | "VAr" {
      row[value_at] = plain_thousandth(row[value_at])
      row[value_at + 1] = "k{row[value_at + 1]}"
    }
  }

  expect csv.rows(kilo.stdout, ',') == expected
  expect kilo.stderr == usual.stderr and kilo.exit_code == usual.exit_code
}

test "--kilo changes six units and no other, even for a gas service" with scenarios {
  meters = List.filled_by(200, uom => SampleMeter { uom, values: [1500] })
  point = samples.field("UsagePoint", samples.field("ServiceCategory", samples.field("kind", "1")))
  with_tool(() => {
    write_file("a.xml", meters_feed(meters).replace(samples.field("UsagePoint", ""), point))
    expect Set.of(column(run_command("a.xml"), "service")).keys() == ["gas"]
    expect_only_kilo_differs("a.xml")
    expect_only_kilo_differs("--totals day a.xml")
  })
}

test "--kilo keeps every digit at the largest and the smallest multiplier" with scenarios {
  with_tool(() => {
    write_file("a.xml", home_feed(readings_from(june_1, [-12, 0, 7]), power: each(-32_768, 32_767)))
    expect_only_kilo_differs("a.xml")
    expect_only_kilo_differs("--totals day a.xml")
  })
}

table DrawnUnit | uom: Int {
  wh            | 72
  varh          | 73
  watt          | 38
  therm         | 169
}

type DrawnPower = Int where -7 <= it <= 7
type DrawnValues = List<i32> where it.size <= 4

data DrawnMeter { unit: DrawnUnit, is_dial: Bool, power: DrawnPower, values: DrawnValues }

type DrawnMeters = List<DrawnMeter> where it.size <= 3

fn DrawnMeter.meter(self) -> SampleMeter {
  accumulation = if @is_dial { 1 } else { 4 }
  SampleMeter {
    uom: @unit.uom,
    accumulation,
    power: @power,
    values: @values.map(value => Int(value)),
  }
}

// Each reading lasts two days, so there are days with none. The downloads may overlap.
test "--kilo only changes values and units, whatever repeats, conflicts or is left out" (
  a: DrawnMeters,
  b: DrawnMeters,
  lag: FewHours,
) with scenarios {
  options = each("", "--prefer-later", "--totals day", "--totals month --prefer-later")
  with_tool(() => {
    write_file("a.xml", meters_feed(a.map(drawn => drawn.meter()), june_1, 172_800))
    write_file("b.xml", meters_feed(b.map(drawn => drawn.meter()), june_1 + lag * 172_800, 172_800))
    expect_only_kilo_differs("{options} a.xml b.xml a.xml")
  })
}
