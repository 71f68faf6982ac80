// Says when one daily reading follows another: both are stated as 86400 seconds, and the second
// starts at the same clock time on the next date. A change of the clocks can make the real time
// between them shorter or longer.
import ./rows { Row }

const day = 86_400

// Returns what the local clocks show at the row's start, in seconds since 1970. It's none unless
// the reading is daily and has a local time.
pub fn local_start(row: Row) -> Int? {
  if row.period.duration == day { row.period.start + (try row.offset) } else { none }
}

// Returns the `local_start` of any reading that follows this one.
pub fn next_local_start(row: Row) -> Int? { (try local_start(row)) + day }

pub fn is_followed_by(row: Row, next: Row) -> Bool {
  next_local_start(row) is some(expected) and local_start(next) == expected
}
