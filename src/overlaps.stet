// Decides what to do when one meter's readings cover the same time more than once.
part proofs/overlaps

import ./espi { Period }
import ./rows { Row }

// A row that's left out, and one that it disagrees with.
pub data Conflict { row: Row, other: Row }

pub data Settled { kept: List<Row>, repeats: List<Row>, conflicts: List<Conflict> }

// A row that's given again, and the position among the distinct rows of the one that stands for it.
data Repeat { row: Row, stand_in: Size }

// Two periods clash if they share some time. One of no length also clashes with its twin.
pub spec fn clash(a: Period, b: Period) -> Bool {
  a == b or (a.start < b.start + b.duration and b.start < a.start + a.duration)
}

pub spec fn same_usage(a: Row, b: Row) -> Bool {
  a.period == b.period
    and a.value == b.value
    and a.source.measure == b.source.measure
    and a.source.account == b.source.account
}

// They share time, but not their title and service.
spec fn mixes_accounts(a: Row, b: Row) -> Bool {
  clash(a.period, b.period) and a.source.account != b.source.account
}

spec fn are_copies(a: Row, b: Row) -> Bool {
  same_usage(a, b) and (a.source.download != b.source.download or a.source.block != b.source.block)
}

// All the readings that touch this period say the same, and no block says it twice.
pub spec fn is_undisputed(period: Period, readings: [Row]) -> Bool {
  every j in 0..readings.size {
    every i in 0..j { agree_on(period, readings[i], readings[j]) }
  }
}

spec fn agree_on(period: Period, a: Row, b: Row) -> Bool {
  not clash(period, a.period) or not clash(period, b.period) or are_copies(a, b)
}

pub spec fn is_in_order(a: Period, b: Period) -> Bool {
  a.start < b.start or (a.start == b.start and a.duration <= b.duration)
}

spec fn is_read_before(a: Row, b: Row) -> Bool {
  a.source.download < b.source.download
    or (a.source.download == b.source.download and a.source.block < b.source.block)
}

// They're in time order, and those of one period are in the order they were read.
spec fn are_in_order(rows: [Row]) -> Bool {
  every i in 0..rows.size {
    every j in 0..i {
      is_in_order(rows[j].period, rows[i].period)
        and not (rows[j].period == rows[i].period and is_read_before(rows[i], rows[j]))
    }
  }
}

spec fn is_alone(at: Int, rows: [Row]) -> Bool {
  require 0 <= at < rows.size

  every other in 0..rows.size {
    other == at or not clash(rows[at].period, rows[other].period)
  }
}

// Whether `found` is the position of another period that clashes with this one, or none has.
spec fn is_clash_of(periods: [Period], at: Int, found: Size?) -> Bool {
  match found {
    some(other) => other < periods.size and other != at and clash(periods[at], periods[other])
    none => every other in 0..periods.size { other == at or not clash(periods[at], periods[other]) }
  }
}

// The same, for a row with another title or service.
spec fn is_other_account_of(rows: [Row], at: Int, found: Size?) -> Bool {
  match found {
    some(other) => other < rows.size and mixes_accounts(rows[at], rows[other])
    none => every other in rows { not mixes_accounts(rows[at], other) }
  }
}

// The first ends no later than the second, and doesn't come after it if they end together.
spec fn ends_by(rows: [Row], first: Int, second: Int) -> Bool {
  require 0 <= first < rows.size, 0 <= second < rows.size

  (end_of(rows[first].period), first) <= (end_of(rows[second].period), second)
}

// Takes the rows of one meter, in any order.
pub fn settle(take readings: List<Row>) -> Settled {
  // No time is counted twice, and the rows that are kept are in time order.
  claim every i in 0..result.kept.size {
    every j in 0..i {
      not clash(result.kept[j].period, result.kept[i].period)
        and is_in_order(result.kept[j].period, result.kept[i].period)
    }
  }

  // Every row is accounted for, and none is made up.
  claim result.kept.size + result.repeats.size + result.conflicts.size == old readings.size
  claim every row in result.kept { (old readings).has(row) }

  // No usage vanishes as a repeat: it's in the table, or it's reported as a conflict.
  claim every row in old readings {
    result.kept.any(kept => same_usage(row, kept))
      or result.conflicts.any(conflict => same_usage(row, conflict.row))
  }

  // A row only counts as a repeat if its usage really is written.
  claim every row in result.repeats { result.kept.any(kept => same_usage(row, kept)) }

  // A row is kept only if nothing disputes it, and is a conflict only if something does.
  claim every row in result.kept { is_undisputed(row.period, old readings) }
  claim every conflict in result.conflicts { not is_undisputed(conflict.row.period, old readings) }

  // A row that shares time with another title or service is told of such a one.
  claim every conflict in result.conflicts {
    every reading in old readings {
      if mixes_accounts(conflict.row, reading) { mixes_accounts(conflict.row, conflict.other) }
    }
  }

  // Twins have to end up side by side, even if another block's copy was passed in between them.
  readings.sort_by(
    row => (row.period.start, row.period.duration, row.source.download, row.source.block)
  )
  (distinct, copies) = split_repeats(readings)
  prove every row in distinct {
    is_undisputed(row.period, readings) == is_undisputed(row.period, old readings)
  }

  clashes = find_clashes(distinct.map(row => row.period))
  prove every at in 0..distinct.size { (clashes[at] is none) == is_alone(at, distinct) }

  other_accounts = find_other_accounts(distinct)
  var kept = List<Row>(), conflicts = List<Conflict>()
  for at, row in distinct {
    invariant kept.size + conflicts.size == at
    invariant every done in 0..at { clashes[done] is not none or kept.has(distinct[done]) }
    invariant every done in distinct[..at] {
      kept.any(other => same_usage(done, other))
        or conflicts.any(conflict => same_usage(done, conflict.row))
    }

    if clashes[at] is some(other_at) {
      conflicts.push(Conflict { row, other: distinct[other_accounts[at] else other_at] })
    } else {
      kept.push(row)
    }
  }

  // A copy shares the fate of the row that stands for it.
  var repeats = List<Row>()
  spec disputed = conflicts
  for at, repeat in copies {
    invariant repeats.size + conflicts.size == disputed.size + at
    invariant disputed.is_prefix_of(conflicts)

    if clashes[repeat.stand_in] is some(other_at) {
      other = distinct[other_accounts[repeat.stand_in] else other_at]
      conflicts.push(Conflict { row: repeat.row, other })
    } else {
      repeats.push(repeat.row)
    }
  }

  Settled { kept, repeats, conflicts }
}

// Separates the rows that the next one repeats, so the last of each run stands for it.
fn split_repeats(sorted: [Row]) -> (List<Row>, List<Repeat>) {
  proved require are_in_order(sorted)
  claim are_in_order(result.0)
  claim every row in sorted { result.0.any(other => same_usage(row, other)) }
  claim every row in result.0 { sorted.has(row) }
  claim every repeat in result.1 {
    result.0.get(repeat.stand_in) is some(row) and same_usage(repeat.row, row)
  }

  claim result.0.size + result.1.size == sorted.size
  claim every at, row in result.0 { is_undisputed(row.period, sorted) == is_alone(at, result.0) }

  var distinct = List<Row>(), repeats = List<Repeat>()
  spec var runs = List<Int>()  // Which run each row is in.
  spec var ends = List<Int>()  // Where each run's last row is.
  for at, row in sorted {
    // This is what the two lists above are for.
    invariant are_runs(sorted, runs, ends, distinct)
    invariant runs.size == at and ends.size == distinct.size
    invariant every repeat in repeats {
      if repeat.stand_in < distinct.size {
        same_usage(repeat.row, distinct[repeat.stand_in])
      } else {
        repeat.stand_in == distinct.size and at < sorted.size and same_usage(repeat.row, sorted[at])
      }
    }

    spec runs = runs + [distinct.size]
    if sorted.get(at + 1) is some(next) and is_repeat(row, next) {
      repeats.push(Repeat { row, stand_in: distinct.size })
    } else {
      distinct.push(row)
      spec ends = ends + [at]
    }
  }

  prove every at, row in distinct {
    is_undisputed(row.period, sorted) == is_alone(at, distinct)
  } by {
    a_run_is_alone(sorted, runs, ends, distinct, at)
  }

  (distinct, repeats)
}

// Twins in one block aren't repeats. They may be the two autumn hours, stamped with the same time
// by mistake, and merging them would quietly lose one.
fn is_repeat(a: Row, b: Row) -> Bool {
  a.period == b.period
    and a.value == b.value
    and a.source.measure == b.source.measure
    and a.source.account == b.source.account
    and (a.source.download, a.source.block) != (b.source.download, b.source.block)
}

// Returns, for each period, the position of another that clashes with it.
fn find_clashes(periods: [Period]) -> List<Size?> {
  proved require every i in 0..periods.size {
    every j in 0..i { is_in_order(periods[j], periods[i]) }
  }

  claim result.size == periods.size
  claim every at in 0..periods.size { is_clash_of(periods, at, result[at]) }

  var found = List<Size?>(), last_to_end: Size = 0  // Of the periods before this one.
  for at, period in periods {
    invariant found.size == at and (last_to_end < at or last_to_end == 0)
    invariant every i in 0..at { end_of(periods[i]) <= end_of(periods[last_to_end]) }

    found.push(
      if at + 1 < periods.size and runs_into(period, periods[at + 1]) {
        some(at + 1)
      } else if at > 0 and periods[at - 1] == period {
        some(at - 1)
      } else if at > 0 and runs_into(periods[last_to_end], period) {
        some(last_to_end)
      } else {
        none
      }
    )
    if end_of(period) > end_of(periods[last_to_end]) { last_to_end = at }
  }

  found
}

// Returns, for each row, the position of one with another title or service that clashes with it.
// The one that `find_clashes` picks may be of its own account, and hide that two are mixed up.
fn find_other_accounts(rows: [Row]) -> List<Size?> {
  proved require are_in_order(rows)
  claim result.size == rows.size
  claim every at in 0..rows.size { is_other_account_of(rows, at, result[at]) }

  var found = List<Size?>()
  var last_to_end: Size = 0    // Of the rows before this one.
  var runner_up: Size? = none  // The same, leaving out that row's account.
  var run_end: Size = 0        // Where the rows of this one's account are next interrupted.
  for at, row in rows {
    invariant found.size == at and (last_to_end < at or last_to_end == 0)
    invariant every i in 0..at { is_other_account_of(rows, i, found[i]) }
    invariant at <= run_end <= rows.size
    invariant every i in at..run_end { rows[i].source.account == rows[at].source.account }
    invariant run_end == at
      or run_end == rows.size
      or rows[run_end].source.account != rows[at].source.account
    invariant every i in 0..at { ends_by(rows, i, last_to_end) }
    invariant if runner_up is some(other) {
      other < at and rows[other].source.account != rows[last_to_end].source.account
    }

    invariant every i in 0..at {
      rows[i].source.account == rows[last_to_end].source.account
        or (runner_up is some(other) and ends_by(rows, i, other))
    }

    account = row.source.account
    if run_end == at {
      run_end =
        at + (rows[at..].find_where(next => next.source.account != account) else rows.size - at)
    }

    earlier = if rows[last_to_end].source.account != account {
      some(last_to_end)
    } else {
      runner_up
    }

    found.push(
      if run_end < rows.size and runs_into(row.period, rows[run_end].period) {
        some(run_end)
      } else if earlier is some(other) and runs_into(rows[other].period, row.period) {
        earlier
      } else {
        none
      }
    )

    end = end_of(row.period)
    if end >= end_of(rows[last_to_end].period) {
      runner_up = earlier
      last_to_end = at
    } else if account != rows[last_to_end].source.account
        and not (runner_up is some(other) and end < end_of(rows[other].period)) {
      runner_up = at
    }
  }

  found
}

fn runs_into(earlier: Period, later: Period) -> Bool {
  earlier == later or later.start < end_of(earlier)
}

fn end_of(period: Period) -> Int { period.start + period.duration }
