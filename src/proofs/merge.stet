// Shows that the rule for merging does none of the harm that `merge` rules out.
part of merge

// Every list in a program does. Saying so spares the prover a long search for larger ones.
spec fn fits_in_memory(rows: [Row]) -> Bool { rows.size <= 1 << 48 }

proof fn does_no_harm(rows: [Row], found: [Row], prefer_later: Bool, may_lose: Bool) {
  require fits_in_memory(found)
  require every row in rows { deserves_row(row, found, prefer_later) }
  require every row in found {
    covers(rows, candidates(readings_of(meter_of(row), found), prefer_later), may_lose)
  }

  claim every row in rows { is_taken_from(row, found) }
  claim every reading in found { may_lose or stands_for(rows, reading, prefer_later) }
  claim every reading in found { not counts_no_time_twice(found) or has_usage(rows, reading) }

  prove every row in rows { is_taken_from(row, found) } by {
    candidates_are_readings(row, found, prefer_later)
  }

  prove every reading in found { may_lose or stands_for(rows, reading, prefer_later) } by {
    readings_have_candidates(reading, found, prefer_later)

    // The row that stands for that candidate stands for the reading too.
    if not may_lose {
      stands_in(
        rows,
        candidates(readings_of(meter_of(reading), found), prefer_later),
        reading,
        prefer_later,
      )
    }
  }

  prove every reading in found { not counts_no_time_twice(found) or has_usage(rows, reading) } by {
    if counts_no_time_twice(found) { lone_readings_deserve_rows(reading, found, prefer_later) }
  }
}

proof fn candidates_are_readings(row: Row, found: [Row], prefer_later: Bool) {
  require fits_in_memory(found)
  require deserves_row(row, found, prefer_later)
  claim is_taken_from(row, found)

  own = readings_of(meter_of(row), found)
  prove with_real_lengths(own).has(row)
  if with_real_lengths(own).find_where(each => each == row) is some(at) {
    // Naming the reading that it was made from saves a long search.
    prove identical(row, short_days.with_real_length(own[at], own))
    prove found.has(own[at])
  }
}

proof fn stands_in(rows: [Row], rivals: [Row], reading: Row, may_differ: Bool) {
  require covers(rows, rivals, may_lose: false), stands_for(rivals, reading, may_differ)
  claim stands_for(rows, reading, may_differ)
}

proof fn readings_have_candidates(reading: Row, found: [Row], prefer_later: Bool) {
  require fits_in_memory(found)
  require found.has(reading)
  claim stands_for(
    candidates(readings_of(meter_of(reading), found), prefer_later),
    reading,
    prefer_later,
  )

  own = readings_of(meter_of(reading), found)
  real = short_days.with_real_length(reading, own)
  one_is_not_replaced(real, with_real_lengths(own))
}

proof fn one_is_not_replaced(row: Row, readings: [Row]) {
  require fits_in_memory(readings), readings.has(row)
  claim any last in unreplaced(readings) { slot_of(last) == slot_of(row) }

  rivals = readings.filter(each => slot_of(each) == slot_of(row))
  if rivals.max_by(each => each.source.download) is some(last) {
    prove not is_replaced(last, readings)
  }
}

proof fn lone_readings_deserve_rows(reading: Row, found: [Row], prefer_later: Bool) {
  require fits_in_memory(found)
  require found.has(reading), counts_no_time_twice(found)
  claim deserves_row(reading, found, prefer_later)

  own = readings_of(meter_of(reading), found)
  prove every j in 0..own.size {
    every i in 0..j { not clash(own[i].period, own[j].period) }
  }

  prove every row in own { identical(short_days.with_real_length(row, own), row) }
  prove identical(unreplaced(own), own)
}
