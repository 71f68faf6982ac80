// Writes an instant as a timestamp, in UTC or in local time.
import time
import zone { OffsetSeconds }
import ./daylight { Instant }
import ./stamps { instant_in, offset_in, wall_time_in }

pub fn utc_time(instant: Instant) -> Text {
  claim instant_in(result) == instant and result.ends_with("Z")

  "{date_and_time(instant)}Z"
}

// The offset is what tells the two autumn hours apart.
pub fn local_time(instant: Instant, offset: OffsetSeconds) -> Text {
  claim instant_in(result) == instant and offset_in(result[19..]) == offset

  "{date_and_time(instant + offset)}{offset_text(offset)}"
}

fn offset_text(offset: OffsetSeconds) -> Text {
  claim offset_in(result) == offset

  size = offset.abs()
  sign = if offset < 0 { "-" } else { "+" }
  proof number_reads_back(size / 3600, 2)
  proof number_reads_back(size / 60 % 60, 2)
  proof number_reads_back(size % 60, 2)
  hours_and_minutes = "{(size / 3600).zero_pad(2)}:{(size / 60 % 60).zero_pad(2)}"
  seconds = if size % 60 == 0 { "" } else { ":{(size % 60).zero_pad(2)}" }
  "{sign}{hours_and_minutes}{seconds}"
}

fn date_and_time(seconds: Int) -> Text {
  proved require time.min_millis <= seconds * 1000 <= time.max_millis
  claim result.size == 19 and wall_time_in(result) == seconds

  moment = Moment.from_seconds(seconds)
  clock = time.time_of_day(moment)
  proof number_reads_back(clock.hour, 2)
  proof number_reads_back(clock.minute, 2)
  proof number_reads_back(clock.second, 2)
  "{time.date(moment)}T{clock.hour.zero_pad(2)}:{clock.minute.zero_pad(2)}:{clock.second.zero_pad(2)}"
}

test "a local time has its offset, to the second if need be" {
  expect local_time(0, 0) == "1970-01-01T00:00:00+00:00"
  expect local_time(0, 20_700) == "1970-01-01T05:45:00+05:45"
  expect local_time(0, -1830) == "1969-12-31T23:29:30-00:30:30"
}
