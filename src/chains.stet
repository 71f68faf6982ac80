// Says where a reading's links lead, for the claims about the code that follows them. It looks at
// every entry, uses no index and no position, and is never run.
import ./clocks { Clocks }
import ./espi { Account, LocalTimeParameters, Period, ReadingType }
import ./feed { Block, Catalog, Entry, Feed, Header }
import ./links { Links, belongs_to, has_form_of, owner_in }
import ./rows { Download, Row }

// What a MeterReading's links lead to.
pub spec data Chain { meter: Header, point: Header, account: Account, reading_type: ReadingType }

// The row is made from a reading of its own block, and from what that block's links lead to.
pub spec fn follows_links(row: Row, feed: Feed, download: Download) -> Bool {
  source = row.source
  block = feed.blocks.get(source.block) else return false
  chain = chain_of_block(feed, block) else return false
  source.file == feed.file
    and source.download == download.position
    and source.usage_point == chain.point.name
    and source.account == chain.account
    and source.meter_reading == chain.meter.name
    and source.measure == chain.reading_type.measure
    and identical(source.clocks, clocks_of(feed, chain.point, download.fallback))
    and row.offset == clocks_of(feed, chain.point, download.fallback).offset_at(row.period.start)
    and any at, reading in block.readings {
      row.line == reading.line
        and row.value.is_scaling_of(reading.value, chain.reading_type.power)
        and is_period_of(row.period, block, at, chain.reading_type.interval_length)
    }
}

// The feed itself names both the meter reading and the usage point, so downloads can be matched.
pub spec fn has_named_meter(feed: Feed, at: Size) -> Bool {
  block = feed.blocks.get(at) else return false
  chain = chain_of_block(feed, block) else return false
  not chain.meter.is_unnamed and not chain.point.is_unnamed
}

// Each reading that states its period has a row, if the block's links can be followed.
pub spec fn has_rows_for(rows: [Row], feed: Feed, at: Size) -> Bool {
  block = feed.blocks.get(at) else return false
  chain = chain_of_block(feed, block) else return false
  every reading in block.readings {
    reading.period is none or any row in rows {
      row.source.block == at
        and row.line == reading.line
        and reading.period == row.period
        and row.value.is_scaling_of(reading.value, chain.reading_type.power)
    }
  }
}

// It's the period that the reading states, or else its share of a block that leaves no doubt.
pub spec fn is_period_of(period: Period, block: Block, at: Int, interval_length: Int?) -> Bool {
  reading = block.readings.get(at) else return false
  if reading.period is some(stated) { return period == stated }

  whole = block.interval else return false
  block.is_whole
    and (every each in block.readings { each.period is none })
    and interval_length == Int(period.duration)
    and whole.duration == block.readings.size * period.duration
    and period.start == whole.start + at * period.duration
}

// It's none if any link on the way is missing, broken or ambiguous, or leads to an invalid entry.
pub spec fn chain_of_block(feed: Feed, block: Block) -> Chain? {
  meter = try only_parent(feed.meter_readings, block.header.links)
  chain = try chain_of_meter(feed, meter.header)
  if any href in block.header.links.up {
    is_broken_collection(feed, href, meter.header.links.own)
  } {
    return none
  }

  if contradicts(feed.reading_types, block.header.links, meter.header.links) { none } else { chain }
}

pub spec fn chain_of_meter(feed: Feed, meter: Header) -> Chain? {
  point = try only_parent(feed.usage_points, meter.links)
  if any href in meter.links.own { leads_to_several_meters(feed, href) } { return none }
  typed = try only_child(feed.reading_types, meter.links)
  :valid(account) = point.content else return none
  :valid(reading_type) = typed.content else return none
  Chain { meter, point: point.header, account, reading_type }
}

// It names the blocks of a meter reading that has none of these addresses, and leads nowhere.
pub spec fn is_broken_collection(feed: Feed, href: Text, addresses: [Text]) -> Bool {
  owner_in("MeterReading", "IntervalBlock", href) is some(owner)
    and not addresses.has(owner)
    and every meter in feed.meter_readings.entries {
      not belongs_to(Links { up: [href] }, meter.header.links)
    }
}

// A usage point links to this address, and it's the own address of more than one meter reading.
pub spec fn leads_to_several_meters(feed: Feed, href: Text) -> Bool {
  (any point in feed.usage_points.entries { point.header.links.related.has(href) })
    and feed.meter_readings.entries.filter(meter => meter.header.links.own.has(href)).size > 1
}

// They're the usage point's own, if it has one set of settings and all of that is usable.
pub spec fn clocks_of(feed: Feed, point: Header, fallback: Clocks) -> Clocks {
  entry = only_child(feed.time_parameters, point.links) else return fallback
  :valid(parameters) = entry.content else return fallback
  clocks_under(parameters, fallback)
}

pub spec fn clocks_under(parameters: LocalTimeParameters, fallback: Clocks) -> Clocks {
  match parameters.daylight {
    :unused => :steady(parameters.standard)
    :yearly(summer) => :seasonal(parameters.standard, summer)
    :unknown(_, _) => fallback
  }
}

// The block links to a ReadingType that its meter reading doesn't.
pub spec fn contradicts(types: Catalog<ReadingType>, block: Links, meter: Links) -> Bool {
  has_broken_link(types, block) or any entry in types.entries {
    belongs_to(entry.header.links, block) and not belongs_to(entry.header.links, meter)
  }
}

pub spec fn only_parent<T: Key>(catalog: Catalog<T>, child: Links) -> Entry<T>? {
  if has_broken_link_up(catalog, child) { return none }
  only(catalog.entries.filter(entry => belongs_to(child, entry.header.links)))
}

pub spec fn only_child<T: Key>(catalog: Catalog<T>, parent: Links) -> Entry<T>? {
  if has_broken_link(catalog, parent) { return none }
  only(catalog.entries.filter(entry => belongs_to(entry.header.links, parent)))
}

spec fn only<T: Exact>(matches: [T]) -> T? {
  if matches.size == 1 { matches[0] } else { none }
}

pub spec fn has_broken_link<T: Key>(catalog: Catalog<T>, parent: Links) -> Bool {
  any href in parent.related {
    has_form_of(catalog.kind, href) and every entry in catalog.entries {
      not entry.header.links.own.has(href) and not entry.header.links.up.has(href)
    }
  }
}

// One of its links has the form of a parent's address, but wouldn't tie it to any entry by itself.
pub spec fn has_broken_link_up<T: Key>(catalog: Catalog<T>, child: Links) -> Bool {
  (any href in child.up { leads_nowhere(catalog, href, Links { up: [href] }) })
    or (any href in child.related { leads_nowhere(catalog, href, Links { related: [href] }) })
}

spec fn leads_nowhere<T: Key>(catalog: Catalog<T>, href: Text, alone: Links) -> Bool {
  has_form_of(catalog.kind, href)
    and every entry in catalog.entries { not belongs_to(alone, entry.header.links) }
}

// The order of a feed's entries makes no difference to where a block's links lead.
pub proof fn entry_order_is_ignored(a: Feed, b: Feed, block: Block) {
  require is_shuffle(a.meter_readings, b.meter_readings)
  require is_shuffle(a.usage_points, b.usage_points)
  require is_shuffle(a.reading_types, b.reading_types)
  claim chain_of_block(a, block) == chain_of_block(b, block)

  same_targets(a.meter_readings, b.meter_readings, block.header.links)
  if only_parent(a.meter_readings, block.header.links) is some(meter) {
    same_targets(a.usage_points, b.usage_points, meter.header.links)
    same_targets(a.reading_types, b.reading_types, meter.header.links)
    same_targets(a.reading_types, b.reading_types, block.header.links)
    permutation_has_same_items(a.reading_types.entries, b.reading_types.entries)
    prove every href in meter.header.links.own {
      leads_to_several_meters(a, href) == leads_to_several_meters(b, href)
    } by {
      permutation_has_same_items(a.usage_points.entries, b.usage_points.entries)
      permutation_filter(
        a.meter_readings.entries,
        b.meter_readings.entries,
        other => other.header.links.own.has(href),
      )
    }
  }
}

// Nor does it to a usage point's clocks.
pub proof fn settings_order_is_ignored(a: Feed, b: Feed, point: Header, fallback: Clocks) {
  require is_shuffle(a.time_parameters, b.time_parameters)
  claim identical(clocks_of(a, point, fallback), clocks_of(b, point, fallback))

  same_targets(a.time_parameters, b.time_parameters, point.links)
}

pub spec fn is_shuffle<T: Key>(a: Catalog<T>, b: Catalog<T>) -> Bool {
  a.kind == b.kind and is_permutation(a.entries, b.entries)
}

proof fn same_targets<T: Key>(a: Catalog<T>, b: Catalog<T>, links: Links) {
  require is_shuffle(a, b)
  claim has_broken_link(a, links) == has_broken_link(b, links)
  claim has_broken_link_up(a, links) == has_broken_link_up(b, links)
  claim identical(only_parent(a, links), only_parent(b, links))
  claim identical(only_child(a, links), only_child(b, links))

  permutation_filter(a.entries, b.entries, entry => belongs_to(links, entry.header.links))
  permutation_filter(a.entries, b.entries, entry => belongs_to(entry.header.links, links))
}
