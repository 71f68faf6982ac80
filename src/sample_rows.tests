// Builds rows for the tests of the steps that come after a feed is read.
import ./amount { Amount }
import ./daylight { Offset }
import ./espi { Account, Measure, Period }
import ./rows { Row, Source }

pub data SampleRow {
  download: Size = 0,
  point: Text = "P",
  title: Text = "Home",
  service: Text = "gas",
  meter: Text = "M",
  unit: Text = "Wh",
  flow: Text = "forward",
  accumulation: Text = "deltaData",
  start_hour: Int? = none,  // With none, it's the row's position in the list.
  hours: Int = 1,
  offset: Offset? = 0,
  value: Int = 1,
}

// Each download has one block, and a row's line is its position in the list.
pub fn rows_of(samples: [SampleRow]) -> List<Row> {
  List.filled_by(samples.size, line => {
    sample = samples[line]
    source = Source {
      file: "f",
      download: sample.download,
      block: 0,
      usage_point: sample.point,
      account: Account { title: sample.title, service: sample.service },
      meter_reading: sample.meter,
      measure: Measure { unit: sample.unit, flow: sample.flow, accumulation: sample.accumulation },
      clocks: if sample.offset is some(offset) { :steady(offset) } else { :unknown },
    }

    start_hour = sample.start_hour else line
    Row {
      source: Frozen.of(source),
      line,
      period: Period { start: start_hour * 3600, duration: u32(sample.hours * 3600) },
      offset: sample.offset,
      value: Amount.parse("{sample.value}") else panic("a number"),
    }
  })
}
