// Finds each row's rival: another row that shares time with it, which its error then names.
//
// The rows are in order of their starts, so only a few of them need trying, in one sweep:
// - If a row runs into any later one, it runs into the one that starts first.
// - If any earlier one runs into it, so does the one that ends last.
// Both facts still hold if only the rows of other accounts are looked at.
import ./espi { Period }
import ./overlaps { are_in_order, clash, is_alone, mixes_accounts }
import ./rows { Row }

// The row has a rival just if some row shares time with it, and one of another account if any does.
pub spec fn is_rival_of(rows: [Row], at: Int, found: Size?) -> Bool {
  require 0 <= at < rows.size

  rival = found else return is_alone(at, rows)
  rival < rows.size
    and rival != at
    and clash(rows[at].period, rows[rival].period)
    and (mixes_accounts(rows[at], rows[rival])
      or every other in rows { not mixes_accounts(rows[at], other) })
}

// Returns the position of each row's rival.
pub fn find_rivals(rows: [Row]) -> List<Size?> {
  proved require are_in_order(rows)
  claim result.size == rows.size
  claim every at in 0..rows.size { is_rival_of(rows, at, result[at]) }

  var found = List<Size?>(), earlier = LatestEnds {}
  var run_end: Size = 0  // Where the rows of this one's account are next interrupted.
  for at, row in rows {
    // `earlier` has the only rows before this one that need trying.
    invariant earlier.describes(rows, at)

    // A run's end is found once, at its first row, so the sweep takes linear time.
    invariant run_end == at or is_end_of_run(rows, at, run_end)

    if run_end == at {
      length = rows[at..].find_where(next => next.source.account != row.source.account)
      run_end = at + (length else rows.size - at)
    }

    // Naming a row of its own account could hide that two accounts are mixed up.
    found.push(rival_of_other_account(rows, at, run_end, earlier) else any_rival(rows, at, earlier))
    earlier.add(rows, at)
  }

  found
}

spec fn is_end_of_run(rows: [Row], at: Int, end: Int) -> Bool {
  0 <= at < end <= rows.size
    and (every i in at..end { rows[i].source.account == rows[at].source.account })
    and (end == rows.size or rows[end].source.account != rows[at].source.account)
}

fn rival_of_other_account(rows: [Row], at: Size, run_end: Size, earlier: LatestEnds) -> Size? {
  proved require are_in_order(rows), is_end_of_run(rows, at, run_end), earlier.describes(rows, at)
  claim match result {
    some(other) => other < rows.size and mixes_accounts(rows[at], rows[other])
    none => every other in rows { not mixes_accounts(rows[at], other) }
  }

  period = rows[at].period
  if run_end < rows.size and runs_into(period, rows[run_end].period) { return run_end }

  other = try earlier.outside_account_of(rows, at)
  if runs_into(rows[other].period, period) { other } else { none }
}

fn any_rival(rows: [Row], at: Size, earlier: LatestEnds) -> Size? {
  proved require at < rows.size, are_in_order(rows), earlier.describes(rows, at)
  claim match result {
    some(other) => other < rows.size and other != at and clash(rows[at].period, rows[other].period)
    none => is_alone(at, rows)
  }

  period = rows[at].period
  if at + 1 < rows.size and runs_into(period, rows[at + 1].period) { return at + 1 }
  if at == 0 { return none }

  // A twin of no length clashes without ending any later, but it's always next to this row.
  if rows[at - 1].period == period { return at - 1 }
  if runs_into(rows[earlier.first].period, period) { earlier.first } else { none }
}

// The positions of the rows that end latest, of those that the sweep has passed. If several end
// together, an error names the first of them, or the last if it's about another account.
data LatestEnds {
  first: Size = 0,
  last: Size = 0,
  runner_up: Size? = none,  // It's what `last` would be without the rows of that one's account.
}

spec fn LatestEnds.describes(self, rows: [Row], passed: Int) -> Bool {
  0 <= passed <= rows.size
    and @first < max(passed, 1)
    and @last < max(passed, 1)
    and (every i in 0..passed { end_of(rows[i].period) <= end_of(rows[@first].period) })
    and (every i in 0..passed { ends_by(rows, i, @last) })
    and (@runner_up is none
      or (@runner_up is some(other)
        and other < passed
        and rows[other].source.account != rows[@last].source.account))
    and every i in 0..passed {
      rows[i].source.account == rows[@last].source.account
        or (@runner_up is some(other) and ends_by(rows, i, other))
    }
}

// The first ends no later than the second, and doesn't come after it if they end together.
spec fn ends_by(rows: [Row], first: Int, second: Int) -> Bool {
  require 0 <= first < rows.size, 0 <= second < rows.size

  (end_of(rows[first].period), first) <= (end_of(rows[second].period), second)
}

// Returns the row that ends latest, of those whose account isn't that of the row at `at`.
fn LatestEnds.outside_account_of(self, rows: [Row], at: Size) -> Size? {
  if rows[@last].source.account != rows[at].source.account { @last } else { @runner_up }
}

fn LatestEnds.add(edit self, rows: [Row], at: Size) {
  proved require at < rows.size, @describes(rows, at)
  claim @describes(rows, at + 1)

  end = end_of(rows[at].period)
  if end > end_of(rows[@first].period) { @first = at }
  if end >= end_of(rows[@last].period) {
    @runner_up = @outside_account_of(rows, at)
    @last = at
  } else if rows[at].source.account != rows[@last].source.account
      and not (@runner_up is some(other) and end < end_of(rows[other].period)) {
    @runner_up = at
  }
}

fn runs_into(earlier: Period, later: Period) -> Bool {
  earlier == later or later.start < end_of(earlier)
}

fn end_of(period: Period) -> Int { period.start + period.duration }
