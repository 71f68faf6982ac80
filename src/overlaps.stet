// Decides what to do when one meter's readings cover the same time more than once.
part proofs/overlaps

import ./espi { Period }
import ./rivals { find_rivals }
import ./rows { Row }

// A row that's left out, and one that it disagrees with.
pub data Conflict { row: Row, other: Row }

pub data Settled { kept: List<Row>, repeats: List<Row>, conflicts: List<Conflict> }

// A row that's given again, and the position among the distinct rows of the one that stands for it.
data Repeat { row: Row, stand_in: Size }

// Two periods clash if they share some time. One of no length also clashes with its twin.
pub spec fn clash(a: Period, b: Period) -> Bool {
  a == b or (a.start < b.start + b.duration and b.start < a.start + a.duration)
}

pub spec fn same_usage(a: Row, b: Row) -> Bool {
  a.period == b.period
    and a.value == b.value
    and a.source.measure == b.source.measure
    and a.source.account == b.source.account
}

// They share time, but not their title and service.
pub spec fn mixes_accounts(a: Row, b: Row) -> Bool {
  clash(a.period, b.period) and a.source.account != b.source.account
}

spec fn are_copies(a: Row, b: Row) -> Bool {
  same_usage(a, b) and (a.source.download != b.source.download or a.source.block != b.source.block)
}

// All the readings that touch this period say the same, and no block says it twice.
pub spec fn is_undisputed(period: Period, readings: [Row]) -> Bool {
  every j in 0..readings.size {
    every i in 0..j { agree_on(period, readings[i], readings[j]) }
  }
}

spec fn agree_on(period: Period, a: Row, b: Row) -> Bool {
  not clash(period, a.period) or not clash(period, b.period) or are_copies(a, b)
}

pub spec fn is_in_order(a: Period, b: Period) -> Bool {
  a.start < b.start or (a.start == b.start and a.duration <= b.duration)
}

spec fn is_read_before(a: Row, b: Row) -> Bool {
  a.source.download < b.source.download
    or (a.source.download == b.source.download and a.source.block < b.source.block)
}

// They're in time order, and those of one period are in the order they were read.
pub spec fn are_in_order(rows: [Row]) -> Bool {
  every i in 0..rows.size {
    every j in 0..i {
      is_in_order(rows[j].period, rows[i].period)
        and not (rows[j].period == rows[i].period and is_read_before(rows[i], rows[j]))
    }
  }
}

pub spec fn is_alone(at: Int, rows: [Row]) -> Bool {
  require 0 <= at < rows.size

  every other in 0..rows.size {
    other == at or not clash(rows[at].period, rows[other].period)
  }
}

spec fn Conflict.shows_any_mix_up(self, readings: [Row]) -> Bool {
  every reading in readings {
    if mixes_accounts(@row, reading) { mixes_accounts(@row, @other) }
  }
}

// Takes the rows of one meter, in any order.
pub fn settle(take readings: List<Row>) -> Settled {
  // No time is counted twice, and the rows that are kept are in time order.
  claim every i in 0..result.kept.size {
    every j in 0..i {
      not clash(result.kept[j].period, result.kept[i].period)
        and is_in_order(result.kept[j].period, result.kept[i].period)
    }
  }

  // Every row is accounted for, and none is made up.
  claim result.kept.size + result.repeats.size + result.conflicts.size == old readings.size
  claim every row in result.kept { (old readings).has(row) }

  // No usage vanishes as a repeat: it's in the table, or it's reported as a conflict.
  claim every row in old readings {
    result.kept.any(kept => same_usage(row, kept))
      or result.conflicts.any(conflict => same_usage(row, conflict.row))
  }

  // A row only counts as a repeat if its usage really is written.
  claim every row in result.repeats { result.kept.any(kept => same_usage(row, kept)) }

  // A row is kept only if nothing disputes it, and is a conflict only if something does.
  claim every row in result.kept { is_undisputed(row.period, old readings) }
  claim every conflict in result.conflicts { not is_undisputed(conflict.row.period, old readings) }

  // A row that shares time with another title or service is told of such a one.
  claim every conflict in result.conflicts { conflict.shows_any_mix_up(old readings) }

  // Twins have to end up side by side, even if another block's copy was passed in between them.
  readings.sort_by(
    row => (row.period.start, row.period.duration, row.source.download, row.source.block)
  )
  (distinct, copies) = split_repeats(readings)
  prove every row in distinct {
    is_undisputed(row.period, readings) == is_undisputed(row.period, old readings)
  }

  rival_of = find_rivals(distinct)
  prove every at in 0..distinct.size { (rival_of[at] is none) == is_alone(at, distinct) }

  // A repeat has the period and account of the row that stands for it, so it adds no mix-up.
  prove every at, row in distinct {
    if rival_of[at] is some(rival) {
      Conflict { row, other: distinct[rival] }.shows_any_mix_up(old readings)
    }
  }

  var kept = List<Row>(), conflicts = List<Conflict>()
  for at, row in distinct {
    invariant kept.size + conflicts.size == at
    invariant every done in 0..at { rival_of[done] is not none or kept.has(distinct[done]) }
    invariant every done in distinct[..at] {
      kept.any(other => same_usage(done, other))
        or conflicts.any(conflict => same_usage(done, conflict.row))
    }

    if rival_of[at] is some(rival) {
      conflicts.push(Conflict { row, other: distinct[rival] })
    } else {
      kept.push(row)
    }
  }

  // A copy shares the fate of the row that stands for it.
  var repeats = List<Row>()
  spec disputed = conflicts
  for at, repeat in copies {
    invariant repeats.size + conflicts.size == disputed.size + at
    invariant disputed.is_prefix_of(conflicts)
    invariant every conflict in conflicts { conflict.shows_any_mix_up(old readings) }

    if rival_of[repeat.stand_in] is some(rival) {
      conflicts.push(Conflict { row: repeat.row, other: distinct[rival] })
    } else {
      repeats.push(repeat.row)
    }
  }

  Settled { kept, repeats, conflicts }
}

// Separates the rows that the next one repeats, so the last of each run stands for it.
fn split_repeats(sorted: [Row]) -> (List<Row>, List<Repeat>) {
  proved require are_in_order(sorted)
  claim are_in_order(result.0)
  claim every row in sorted { result.0.any(other => same_usage(row, other)) }
  claim every row in result.0 { sorted.has(row) }
  claim every repeat in result.1 {
    result.0.get(repeat.stand_in) is some(row) and same_usage(repeat.row, row)
  }

  claim result.0.size + result.1.size == sorted.size
  claim every at, row in result.0 { is_undisputed(row.period, sorted) == is_alone(at, result.0) }

  var distinct = List<Row>(), repeats = List<Repeat>()
  spec var runs = List<Int>()  // Which run each row is in.
  spec var ends = List<Int>()  // Where each run's last row is.
  for at, row in sorted {
    // This is what the two lists above are for.
    invariant are_runs(sorted, runs, ends, distinct)
    invariant runs.size == at and ends.size == distinct.size
    invariant every repeat in repeats {
      if repeat.stand_in < distinct.size {
        same_usage(repeat.row, distinct[repeat.stand_in])
      } else {
        repeat.stand_in == distinct.size and at < sorted.size and same_usage(repeat.row, sorted[at])
      }
    }

    spec runs = runs + [distinct.size]
    if sorted.get(at + 1) is some(next) and is_repeat(row, next) {
      repeats.push(Repeat { row, stand_in: distinct.size })
    } else {
      distinct.push(row)
      spec ends = ends + [at]
    }
  }

  prove every at, row in distinct {
    is_undisputed(row.period, sorted) == is_alone(at, distinct)
  } by {
    a_run_is_alone(sorted, runs, ends, distinct, at)
  }

  (distinct, repeats)
}

// Twins in one block aren't repeats. They may be the two autumn hours, stamped with the same time
// by mistake, and merging them would quietly lose one.
fn is_repeat(a: Row, b: Row) -> Bool {
  a.period == b.period
    and a.value == b.value
    and a.source.measure == b.source.measure
    and a.source.account == b.source.account
    and (a.source.download, a.source.block) != (b.source.download, b.source.block)
}
