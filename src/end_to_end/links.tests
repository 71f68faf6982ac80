// A broken or ambiguous link costs its own readings. ../rows.tests tries each kind of link.
import server/scenarios { CommandResult, run_command, write_file }
import ../main { with_tool }
import ../samples { home, new_year }
import ./printed { columns, home_table }

test "a broken link exits with 1, and isn't mended from another file" with scenarios {
  with_tool(() => {
    write_file("broken.xml", home.replace(`"self" href="ReadingType/1"`, `"self" href="Other/1"`))
    expect run_command("home.xml broken.xml") == CommandResult {
      exit_code: 1,
      stdout: home_table,
      stderr: "broken.xml:27: error: this MeterReading links to ReadingType/1, which isn't in the feed (4 readings left out)\n",
    }
  })
}

test "a block whose ReadingType is in doubt is left out, and the others are written"
    with scenarios {
  blocks = [1, 2].map(id => {
    content = samples.field("IntervalBlock", samples.reading(new_year + 3600 * (id - 1), id + 1))
    samples.entry(["up M/IntervalBlock", "related ReadingType/{id}"], content)
  })

  text = samples.feed_of(
    blocks + [
      samples.block("N", [samples.reading(new_year, 4)]),
      samples.reading_type("ReadingType/2", 72, 0),
      samples.reading_type("ReadingType/1", 72, 3),
      samples.meter_reading("N", "P", ["ReadingType/1", "ReadingType/2"]),
      samples.meter_reading("M", "P", ["ReadingType/1"]),
      samples.usage_point("P"),
    ]
  )
  with_tool(() => {
    result = run_command("-", input: text)
    expect columns(result, ["meter_reading", "value", "unit"]) == ["M 2000 Wh"]
    expect result.stderr.lines() == [
      "stdin:3: error: this IntervalBlock links to a ReadingType that isn't its MeterReading's (1 reading left out)",
      "stdin:7: error: this MeterReading is linked to more than one ReadingType, on lines 5 and 6 (1 reading left out)",
    ]
    expect result.exit_code == 1
  })
}
