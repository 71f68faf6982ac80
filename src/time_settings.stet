// Finds a usage point's time settings, and chooses between them and --zone.
import time
import ./chains { clocks_under, only_child }
import ./clocks { Clocks }
import ./daylight { Instant, Offset }
import ./espi { LocalTimeParameters }
import ./feed { Feed, Header }
import ./lookup { DeadEnd, child_in, content_of }
import ./report { Report }

// The time settings that a UsagePoint's links lead to, and their line.
pub type LinkedSettings = linked(LocalTimeParameters, Int) | unusable(DeadEnd)

pub spec fn LinkedSettings.is_end_of(self, feed: Feed, point: Header) -> Bool {
  entry = only_child(feed.time_parameters, point.links) else return self is :unusable(_)
  match self {
    :linked(parameters, _) => entry.content == :valid(parameters)
    :unusable(_) => entry.content is :invalid(_)
  }
}

// Each usage point's are at its own position.
pub spec fn are_settings_of(settings: [LinkedSettings], feed: Feed) -> Bool {
  settings.size == feed.usage_points.entries.size
    and every at, point in feed.usage_points.entries { settings[at].is_end_of(feed, point.header) }
}

pub fn follow_settings(feed: Feed, point: Header) -> LinkedSettings {
  claim result.is_end_of(feed, point)

  at = child_in(feed.time_parameters, point, "UsagePoint") catch dead_end {
    return :unusable(dead_end)
  }

  entry = feed.time_parameters.entries[at]
  LinkedSettings.linked(content_of(entry), entry.header.line) catch dead_end { :unusable(dead_end) }
}

// The feed's own settings come first. The analyst hears of any doubt, whichever is used.
pub fn choose_clocks(
  file: Str,
  settings: LinkedSettings,
  starts: [Instant],
  fallback: Clocks,
  edit report: Report,
) -> Clocks {
  claim identical(result, match settings {
    :linked(parameters, _) => clocks_under(parameters, fallback)
    :unusable(_) => fallback
  })

  claim result is not :unknown or report.has_error_note()
  claim report.follows(old report, 0)

  (parameters, line) = match settings {
    :linked(found, found_at) => (found, found_at)
    :unusable(dead_end) => return fall_back(file, dead_end, fallback, edit report)
  }

  is_supplied = fallback is not :unknown
  own: Clocks = match parameters.daylight {
    :unused => :steady(parameters.standard)
    :yearly(summer) => :seasonal(parameters.standard, summer)
    :unknown(invalid, summer) => {
      years = Set.of(starts.map(start => time.date(Moment.from_seconds(start)).year))
      if is_supplied and years.any(year => not fallback.fit(parameters.standard, summer, year)) {
        report.add(file, line, :warning, misfit_message(parameters.standard, summer))
      }

      return fall_back(file, DeadEnd { line, message: invalid.reason }, fallback, edit report)
    }
  }

  if is_supplied and starts.any(start => own.offset_at(start) != fallback.offset_at(start)) {
    report.add(file, line, :warning, "these settings are used, though --zone disagrees")
  }

  own
}

fn misfit_message(standard: Offset, summer: Offset?) -> Text {
  shift = if summer is some(offset) { " with dstOffset {offset - standard}" } else { "" }
  "tzOffset {standard}{shift} doesn't fit --zone"
}

fn fall_back(file: Str, cause: DeadEnd, fallback: Clocks, edit report: Report) -> Clocks {
  if fallback is :unknown {
    report.add(file, cause.line, :error, "{cause.message}, so local times need --zone")
  } else {
    report.add(file, cause.line, :warning, "{cause.message}, so --zone is used")
  }

  fallback
}
