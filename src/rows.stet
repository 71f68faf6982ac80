// Makes a row for each reading of a feed, or counts the reading as left out and says why.
import zone { OffsetSeconds }
import ./amount { Amount }
import ./chains { chain_of_block, follows_links, has_named_meter, has_rows_for, only_parent }
import ./clocks { Clocks }
import ./espi { Account, Measure, Period }
import ./feed { Block, Feed, Header }
import ./lookup { DeadEnd, parent_in }
import ./meters { Meter, follow_meter }
import ./missing_data { warn_of_missing_data }
import ./periods { with_periods }
import ./report { Report }
import ./time_settings { choose_clocks, follow_settings }

// What the command line says about one file.
pub data Download {
  position: Size,
  has_others: Bool,  // Whether several files are named.
  fallback: Clocks,  // It sets the clocks wherever the feed doesn't.
}

// What all the rows of one block share.
pub data Source {
  file: Text,
  download: Size,  // The file's position on the command line.
  block: Size,     // The block's position in the file.
  usage_point: Text,
  account: Account,
  meter_reading: Text,
  measure: Measure,
  clocks: Clocks,
}

pub data Row {
  source: Frozen<Source>,
  line: Int,
  period: Period,
  offset: OffsetSeconds?,  // How far local time is ahead of UTC at the start, if that's known.
  value: Amount,
}

pub fn of_feed(feed: Feed, download: Download, edit report: Report) -> List<Row> {
  // No link is guessed at, and each reading gets what its own links lead to.
  claim every row in result { follows_links(row, feed, download) }

  // A meter with no name gets no rows unless its file is alone.
  claim can_be_merged(result, feed, download)

  // Apart from that, a block has its rows if its links can be followed. If not, there's an error.
  claim every at in 0..feed.blocks.size { is_dealt_with(at, feed, download, result, report) }

  // A row can't lack a local time without an error.
  claim has_local_times(result) or report.has_error_note()

  // Every reading becomes a row, or is counted as left out.
  claim report.follows(old report, feed.reading_count() - result.size)

  // A usage point may have a link for each meter reading, so its links are followed once for all.
  settings = feed.usage_points.entries.map(point => follow_settings(feed, point.header))

  var rows = List<Row>()
  groups = blocks_by_meter(feed, edit report).entry_list()
  for done, group in groups {
    invariant has_local_times(rows) or report.has_error_note()
    invariant every at in 0..feed.blocks.size {
      is_dealt_with(at, feed, download, rows, report)
        or any later in done..groups.size { groups[later].value.has(at) }
    }

    invariant report.follows(
      old report,
      feed.reading_count()
        - rows.size
        - groups[done..].sum(entry => readings_at(entry.value, feed)),
    )

    header = feed.meter_readings.entries[group.key].header
    meter = follow_meter(feed, settings, header) catch dead_end {
      leave_out_all(feed, group.value, dead_end, edit report)
      continue
    }

    add_rows(edit rows, feed, download, meter, group.value, edit report)
  }

  warn_of_missing_data(feed, edit report)
  rows
}

pub spec fn has_local_times(rows: [Row]) -> Bool {
  every row in rows { row.offset is not none }
}

spec fn can_be_merged(rows: [Row], feed: Feed, download: Download) -> Bool {
  not download.has_others or every row in rows { has_named_meter(feed, row.source.block) }
}

spec fn is_dealt_with(
  at: Size,
  feed: Feed,
  download: Download,
  rows: [Row],
  report: Report,
) -> Bool {
  has_rows_for(rows, feed, at)
    or (feed.blocks.get(at) is some(block)
      and (chain_of_block(feed, block) is none
        or (download.has_others and not has_named_meter(feed, at)))
      and report.has_error_note())
}

spec fn readings_at(positions: [Size], feed: Feed) -> Int {
  positions.sum(at => if feed.blocks.get(at) is some(block) { block.readings.size } else { 0 })
}

spec fn readings_under(by_meter: Map<Size, List<Size>>, feed: Feed) -> Int {
  by_meter.entry_list().sum(entry => readings_at(entry.value, feed))
}

spec fn is_block_of(at: Size, meter: Header, feed: Feed) -> Bool {
  feed.blocks.get(at) is some(block)
    and only_parent(feed.meter_readings, block.header.links) is some(entry)
    and entry.header == meter
}

// A meter reading may have a link for each of its blocks, so its links are followed once for all.
fn blocks_by_meter(feed: Feed, edit report: Report) -> Map<Size, List<Size>> {
  claim every meter_at, positions in result {
    feed.meter_readings.entries.get(meter_at) is some(meter)
      and every at in positions { is_block_of(at, meter.header, feed) }
  }

  claim every at, block in feed.blocks {
    (any _, positions in result { positions.has(at) })
      or (only_parent(feed.meter_readings, block.header.links) is none and report.has_error_note())
  }

  claim report.follows(old report, feed.reading_count() - readings_under(result, feed))

  var positions = Map<Size, List<Size>>()
  for at, block in feed.blocks {
    invariant every done in 0..at {
      match only_parent(feed.meter_readings, feed.blocks[done].header.links) {
        some(_) => any _, listed in positions { listed.has(done) }
        none => report.has_error_note()
      }
    }

    invariant report.follows(
      old report,
      feed.blocks[..at].sum(done => done.readings.size) - readings_under(positions, feed),
    )

    meter_at = parent_in(feed.meter_readings, block.header, "IntervalBlock") catch dead_end {
      leave_out(feed, block, dead_end, edit report)
      continue
    }

    positions.get_or_insert(meter_at, []).push(at)
  }

  positions
}

// Adds the rows of one meter reading's blocks, which are at `positions`.
fn add_rows(
  edit rows: List<Row>,
  feed: Feed,
  download: Download,
  meter: Meter,
  positions: [Size],
  edit report: Report,
) {
  proved require every at in positions {
    feed.blocks.get(at) is some(block) and meter.is_meter_of(feed, block)
  }

  proved require every row in rows { follows_links(row, feed, download) }
  claim every row in rows { follows_links(row, feed, download) }
  claim can_be_merged(rows, feed, download) or not can_be_merged(old rows, feed, download)
  claim (old rows).is_prefix_of(rows)
  claim has_local_times(rows) or report.has_error_note() or not has_local_times(old rows)
  claim every at in positions { is_dealt_with(at, feed, download, rows, report) }
  claim report.follows(old report, readings_at(positions, feed) - (rows.size - old rows.size))

  // Downloads are matched by name, so an overlap under an entry with none would go unnoticed.
  if download.has_others and meter.unnamed.first() is some(first) {
    for cause in meter.unnamed { report.add(feed.file, cause.line, :error, cause.message) }
    return leave_out_all(feed, positions, first, edit report)
  }

  for done, at in positions {
    invariant every earlier in positions[..done] {
      is_dealt_with(earlier, feed, download, rows, report)
    }

    rows.append(of_block(feed, download, meter, at, edit report) catch dead_end {
      leave_out(feed, feed.blocks[at], dead_end, edit report)
      continue
    })
  }
}

fn leave_out_all(feed: Feed, positions: [Size], cause: DeadEnd, edit report: Report) {
  proved require every at in positions { at < feed.blocks.size }
  claim report.follows(old report, readings_at(positions, feed))
  claim positions.is_empty() or report.has_error_note()

  for done, at in positions {
    invariant report.follows(old report, readings_at(positions[..done], feed))

    leave_out(feed, feed.blocks[at], cause, edit report)
  }
}

fn leave_out(feed: Feed, block: Block, cause: DeadEnd, edit report: Report) {
  report.leave_out(block.readings.size, feed.file, cause.line, cause.message)
}

fn of_block(
  feed: Feed,
  download: Download,
  meter: Meter,
  at: Size,
  edit report: Report,
) -> List<Row> {
  proved require feed.blocks.get(at) is some(own) and meter.is_meter_of(feed, own)
  claim fails == (chain_of_block(feed, feed.blocks[at]) is none)
  claim if succeeds {
    every row in result { follows_links(row, feed, download) }
  }

  claim if succeeds { has_rows_for(result, feed, at) }
  claim if succeeds { has_local_times(result) or report.has_error_note() }
  claim report.follows(
    old report,
    if succeeds { feed.blocks[at].readings.size - result.size } else { 0 },
  )

  block = feed.blocks[at]
  meter.check_links_of(feed, block)

  timed = with_periods(block, meter.reading_type.interval_length)
  if timed.size < block.readings.size {
    message = "a timePeriod is missing, and the block's interval and intervalLength don't settle it"
    report.leave_out(block.readings.size - timed.size, feed.file, block.header.line, message)
  }

  starts = timed.map(((_, period)) => period.start)
  local = choose_clocks(feed.file, meter.settings, starts, download.fallback, edit report)
  source = Frozen.of(Source {
    file: feed.file,
    download: download.position,
    block: at,
    usage_point: meter.point_name,
    account: meter.account,
    meter_reading: meter.name,
    measure: meter.reading_type.measure,
    clocks: local,
  })

  timed.map(((reading, period)) => Row {
    source,
    line: reading.line,
    period,
    offset: local.offset_at(period.start),
    value: reading.value.scaled(meter.reading_type.power),
  })
}
