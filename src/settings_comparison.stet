// Compares the time settings that the files give each usage point. Every row keeps its own file's
// local time, so the column can jump where they differ.
import ./espi { LocalTimeParameters }
import ./feed { Feed }
import ./report { Report }
import ./time_settings { follow_settings }

// Usable settings, and where they are.
data Given { file: Text, line: Int, parameters: LocalTimeParameters }

pub type SettingsComparison { by_usage_point: Map<Text, List<Given>> }

pub fn SettingsComparison.new() -> SettingsComparison {
  SettingsComparison { by_usage_point: Map() }
}

pub fn SettingsComparison.add(edit self, feed: Feed) {
  for point in feed.usage_points.entries {
    :linked(parameters, line) = follow_settings(feed, point.header) else continue
    if parameters.daylight is :unknown(_, _) { continue }
    given = Given { file: feed.file, line, parameters }
    @by_usage_point.get_or_insert(point.header.name, []).push(given)
  }
}

pub fn SettingsComparison.warn_of_differences(self, edit report: Report) {
  // These are only warnings, so the exit code doesn't change.
  claim report.passes_over(old report, 0)

  for address, given in @by_usage_point {
    (earlier, later) = find_disagreement(given) else continue
    problem = "the time settings of {address} differ from those at {earlier.file}:{earlier.line}"
    report.add(later.file, later.line, :warning, "{problem}, so its local times may jump")
  }
}

spec fn disagree(a: Given, b: Given) -> Bool { a.file != b.file and a.parameters != b.parameters }

// One file may give an address several settings, so comparing each with the first isn't enough.
fn find_disagreement(given: [Given]) -> (Given, Given)? {
  claim match result {
    some((a, b)) => given.has(a) and given.has(b) and disagree(a, b)
    none => every a in given {
      every b in given { not disagree(a, b) }
    }
  }

  first = try given.first()
  other_file = try given.first_where(each => each.file != first.file)
  other_settings = try given.first_where(each => each.parameters != first.parameters)
  if other_file.parameters != first.parameters {
    (first, other_file)
  } else if other_settings.file != first.file {
    (first, other_settings)
  } else {
    (other_settings, other_file)
  }
}
