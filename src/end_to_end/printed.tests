// Reads what a run has printed, and words the tables and messages that several files expect.
import csv
import server/scenarios { CommandResult }

// Returns the cells under one heading.
pub fn column(result: CommandResult, heading: Str) -> List<Text> {
  table_rows = csv.rows(result.stdout, ',')
  at = table_rows[0].find_where(each => each == heading) else panic("no such column")
  table_rows[1..].map(row => row[at])
}

// Returns each row's cells under some headings.
pub fn columns(result: CommandResult, headings: [Text]) -> List<Text> {
  shown = headings.map(heading => column(result, heading))
  List.filled_by(shown[0].size, at => shown.map(cells => cells[at]).join(" "))
}

// Adds up the numbers in the messages that have words such as "2 readings left out".
pub fn readings_told(result: CommandResult, fate: Str) -> Int {
  result.stderr.lines().filter(line => line.contains(fate)).sum(line => {
    words = line.cut_text(fate).0.words().list()
    words[words.size - 2].trim_prefix("(").to_int() else panic("a count")
  })
}

pub const home_table = """
  file,line,usage_point,title,service,meter_reading,start_utc,start_local,duration_seconds,value,unit,flow,accumulation
  home.xml,40,UsagePoint/1,12 Elm St,electricity,MeterReading/1,2024-11-03T04:00:00Z,2024-11-03T00:00:00-04:00,3600,512.25,Wh,forward,deltaData
  home.xml,44,UsagePoint/1,12 Elm St,electricity,MeterReading/1,2024-11-03T05:00:00Z,2024-11-03T01:00:00-04:00,3600,430,Wh,forward,deltaData
  home.xml,48,UsagePoint/1,12 Elm St,electricity,MeterReading/1,2024-11-03T06:00:00Z,2024-11-03T01:00:00-05:00,3600,398.001,Wh,forward,deltaData
  home.xml,52,UsagePoint/1,12 Elm St,electricity,MeterReading/1,2024-11-03T07:00:00Z,2024-11-03T02:00:00-05:00,3600,401.5,Wh,forward,deltaData

  """

pub const totals_heading = "usage_point,title,service,meter_reading,period,value,unit,flow,readings,period_seconds,missing_seconds,outside_seconds"

// Each row is given from its period on.
pub fn totals_table(
  table_rows: [Text],
  series_cells: Str = "UsagePoint/1,Home,electricity,MeterReading/1",
) -> Text {
  "{totals_heading}\n{table_rows.map(cells => "{series_cells},{cells}\n").join("")}"
}

// How a message names a reading.
pub fn named(start: Str, point: Str = "UsagePoint/1", meter: Str = "MeterReading/1") -> Text {
  "usage_point \"{point}\", meter_reading \"{meter}\", start_utc {start}"
}

pub fn shortened_at(location: Str, name: Str = named("2024-03-10T05:00:00Z")) -> Text {
  "{location}: warning: {name}: the clocks go forward, so this daily reading is shortened to 82800 seconds\n"
}
