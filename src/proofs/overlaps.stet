// Shows that dropping repeats neither hides a dispute nor makes one.
part of overlaps

// Describes the runs among the first `runs.size` rows. The last run may not have ended yet.
spec fn are_runs(sorted: [Row], runs: [Int], ends: [Int], distinct: [Row]) -> Bool {
  runs.size <= sorted.size
    and ends.size == distinct.size
    and (every run, end in ends {
      0 <= end < runs.size
        and identical(distinct[run], sorted[end])
        and (end + 1 == sorted.size or not are_copies(sorted[end], sorted[end + 1]))
        and every earlier in 0..run { ends[earlier] < end }
    })
    and (every at, run in runs {
      if run == ends.size {
        runs.size < sorted.size
          and same_usage(sorted[at], sorted[runs.size])
          and is_read_before(sorted[at], sorted[runs.size])
      } else {
        0 <= run < ends.size and same_usage(sorted[at], distinct[run])
      }
    })
    and (every j in 0..runs.size {
      every i in 0..j { runs[i] != runs[j] or are_copies(sorted[i], sorted[j]) }
    })
}

// If no other run clashes with this one, all that touch its period are copies. If another does and
// nothing were disputed, each row between the two would repeat the next, and they'd be one run.
proof fn a_run_is_alone(sorted: [Row], runs: [Int], ends: [Int], distinct: [Row], at: Int) {
  require are_in_order(sorted), runs.size == sorted.size, are_runs(sorted, runs, ends, distinct)
  require 0 <= at < distinct.size
  claim is_undisputed(distinct[at].period, sorted) == is_alone(at, distinct)
}
