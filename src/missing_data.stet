// A link down to readings that aren't there costs no row, but may mean that a download is partial.
import ./feed { Feed, Header }
import ./links { Index }
import ./lookup { broken_link_message, unlinked_message }
import ./report { Report }

// Warns of each usage point and meter reading that lacks data, and of a feed that has none at all.
pub fn warn_of_missing_data(feed: Feed, edit report: Report) {
  claim report.follows(old report, 0)

  var blocks = Index.new()
  for block in feed.blocks { blocks.add(block.header.links) }

  for point in feed.usage_points.entries {
    message = missing_child(feed.meter_readings.index, "MeterReading", point.header, "UsagePoint")
      else continue
    report.add(feed.file, point.header.line, :warning, message)
  }

  for meter in feed.meter_readings.entries {
    message = missing_child(blocks, "IntervalBlock", meter.header, "MeterReading") else continue
    report.add(feed.file, meter.header.line, :warning, message)
  }

  if feed.blocks.all(block => block.readings.is_empty()) {
    report.add(feed.file, none, :warning, "this feed has no interval readings that can be used")
  }
}

fn missing_child(children: Index, child_kind: Str, parent: Header, kind: Str) -> Text? {
  if children.broken_link(parent.links, child_kind) is some(href) {
    return broken_link_message(kind, href)
  }

  if children.child_of(parent.links) is :missing {
    unlinked_message(kind, child_kind)
  } else {
    none
  }
}
