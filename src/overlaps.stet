// Decides what to do when one meter's readings cover the same time more than once.
import ./espi { Period }
import ./rows { Row }

// A row that's left out, and the place of one that it disagrees with.
pub data Conflict { row: Row, other_file: Text, other_line: Int }

pub data Settled { kept: List<Row>, repeats: List<Row>, conflicts: List<Conflict> }

// Two periods clash if they share some time. One of no length also clashes with its twin.
pub spec fn clash(a: Period, b: Period) -> Bool {
  a == b or (a.start < b.start + b.duration and b.start < a.start + a.duration)
}

spec fn same_usage(a: Row, b: Row) -> Bool {
  a.period == b.period and a.value == b.value and a.source.measure == b.source.measure
}

spec fn is_in_order(a: Period, b: Period) -> Bool {
  a.start < b.start or (a.start == b.start and a.duration <= b.duration)
}

spec fn are_in_order(rows: [Row]) -> Bool {
  every i in 0..rows.size {
    every j in 0..i { is_in_order(rows[j].period, rows[i].period) }
  }
}

// Whether `found` is the position of another period that clashes with this one, or none has.
spec fn is_clash_of(periods: [Period], at: Int, found: Size?) -> Bool {
  match found {
    some(other) => other < periods.size and other != at and clash(periods[at], periods[other])
    none => every other in 0..periods.size { other == at or not clash(periods[at], periods[other]) }
  }
}

// Takes the rows of one meter, in the order they were read. Those that are kept are in time order.
pub fn settle(take readings: List<Row>) -> Settled {
  // No time is counted twice.
  claim every i in 0..result.kept.size {
    every j in 0..i { not clash(result.kept[j].period, result.kept[i].period) }
  }

  // Every row is accounted for.
  claim result.kept.size + result.repeats.size + result.conflicts.size == old readings.size

  // No usage vanishes as a repeat: it's in the table, or it's reported as a conflict.
  claim every row in old readings {
    result.kept.any(kept => same_usage(row, kept))
      or result.conflicts.any(conflict => same_usage(row, conflict.row))
  }

  readings.sort_by(row => (row.period.start, row.period.duration))
  (distinct, repeats) = split_repeats(readings)
  clashes = find_clashes(distinct.map(row => row.period))

  var kept = List<Row>(), conflicts = List<Conflict>()
  for at, row in distinct {
    invariant kept.size + conflicts.size == at
    invariant every done in distinct[..at] {
      kept.any(other => same_usage(done, other))
        or conflicts.any(conflict => same_usage(done, conflict.row))
    }

    invariant every earlier in kept {
      every later in at..distinct.size { not clash(earlier.period, distinct[later].period) }
    }

    if clashes[at] is some(other_at) {
      other = distinct[other_at]
      conflicts.push(Conflict { row, other_file: other.source.file, other_line: other.line })
    } else {
      kept.push(row)
    }
  }

  Settled { kept, repeats, conflicts }
}

// Separates the rows that the next one repeats, so the last of each run stands for it.
fn split_repeats(sorted: [Row]) -> (List<Row>, List<Row>) {
  proved require are_in_order(sorted)
  claim are_in_order(result.0)
  claim every row in sorted { result.0.any(other => same_usage(row, other)) }
  claim result.0.size + result.1.size == sorted.size

  var distinct = List<Row>(), repeats = List<Row>()
  for at, row in sorted {
    invariant every done in sorted[..at] {
      distinct.any(other => same_usage(done, other))
        or (at < sorted.size and same_usage(done, sorted[at]))
    }

    invariant every earlier in distinct {
      every later in at..sorted.size { is_in_order(earlier.period, sorted[later].period) }
    }

    if sorted.get(at + 1) is some(next) and is_repeat(row, next) {
      repeats.push(row)
    } else {
      distinct.push(row)
    }
  }

  (distinct, repeats)
}

// Twins in one block aren't repeats. They may be the two autumn hours, stamped with the same time
// by mistake, and merging them would quietly lose one.
fn is_repeat(a: Row, b: Row) -> Bool {
  a.period == b.period
    and a.value == b.value
    and a.source.measure == b.source.measure
    and (a.source.download, a.source.block) != (b.source.download, b.source.block)
}

// Returns, for each period, the position of another that clashes with it.
fn find_clashes(periods: [Period]) -> List<Size?> {
  proved require every i in 0..periods.size {
    every j in 0..i { is_in_order(periods[j], periods[i]) }
  }

  claim result.size == periods.size
  claim every at in 0..periods.size { is_clash_of(periods, at, result[at]) }

  var found = List<Size?>(), last_to_end: Size = 0  // Of the periods before this one.
  for at, period in periods {
    invariant found.size == at and (last_to_end < at or last_to_end == 0)
    invariant every i in 0..at { end_of(periods[i]) <= end_of(periods[last_to_end]) }

    found.push(
      if at + 1 < periods.size and runs_into(period, periods[at + 1]) {
        some(at + 1)
      } else if at > 0 and periods[at - 1] == period {
        some(at - 1)
      } else if at > 0 and runs_into(periods[last_to_end], period) {
        some(last_to_end)
      } else {
        none
      }
    )
    if end_of(period) > end_of(periods[last_to_end]) { last_to_end = at }
  }

  found
}

fn runs_into(earlier: Period, later: Period) -> Bool {
  earlier == later or later.start < end_of(earlier)
}

fn end_of(period: Period) -> Int { period.start + period.duration }
