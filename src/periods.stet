// Finds the period of each reading in a block, whether it's stated or only implied.
import ./chains { is_period_of }
import ./daylight { Instant }
import ./espi { IntervalReading, Period }
import ./feed { Block }

// Returns the readings whose periods are known.
pub fn with_periods(block: Block, interval_length: Int?) -> List<(IntervalReading, Period)> {
  claim result.size <= block.readings.size
  claim every (reading, period) in result {
    any at in 0..block.readings.size {
      block.readings[at] == reading and is_period_of(period, block, at, interval_length)
    }
  }

  claim every reading in block.readings {
    if reading.period is some(period) { result.has((reading, period)) }
  }

  implied = implied_periods(block, interval_length)
  var timed = List<(IntervalReading, Period)>()
  for at, reading in block.readings {
    period = reading.period else implied?.get(at) else continue
    timed.push((reading, period))
  }

  timed
}

// Readings with no timePeriod follow one another from the block's start. That's only trusted if
// they fill the block exactly, since a gap or a 25-hour day would shift all the rest.
fn implied_periods(block: Block, interval_length: Int?) -> List<Period>? {
  claim if result is some(periods) {
    every at, period in periods { is_period_of(period, block, at, interval_length) }
  }

  if not block.is_whole or block.readings.any(reading => reading.period is not none) { return none }

  whole = try block.interval
  duration = try u32.of(try interval_length)
  if duration == 0 or block.readings.size.checked_mul(duration) != Int(whole.duration) {
    return none
  }

  var periods = List<Period>()
  for at in 0..block.readings.size {
    periods.push(Period { start: try Instant.of(whole.start + at * duration), duration })
  }

  periods
}
