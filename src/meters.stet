// Follows a MeterReading's links to its usage point and its ReadingType, and checks that no other
// link puts those, or one of its blocks, in doubt.
import ./chains { Chain, chain_of_block, chain_of_meter, leads_to_several_meters, only_parent }
import ./espi { Account, ReadingType }
import ./feed { Block, Catalog, Feed, Header }
import ./links { Links, belongs_to, owner_in }
import ./lookup { DeadEnd, broken_link_message, child_in, content_of, more_than_one, parent_in }
import ./time_settings { LinkedSettings, are_settings_of }

// What a MeterReading's links lead to.
pub data Meter {
  name: Text,
  addresses: List<Text>,
  point_name: Text,
  account: Account,
  settings: LinkedSettings,
  reading_type: ReadingType,
  type_at: Size,
  unnamed: List<DeadEnd>,  // One for each of the two entries that the feed gives no name.
}

pub spec fn Meter.is_end_of(self, feed: Feed, chain: Chain) -> Bool {
  @name == chain.meter.name
    and @addresses == chain.meter.links.own
    and @point_name == chain.point.name
    and @unnamed.is_empty() == not (chain.meter.is_unnamed or chain.point.is_unnamed)
    and @account == chain.account
    and @settings.is_end_of(feed, chain.point)
    and @reading_type == chain.reading_type
    and @type_at < feed.reading_types.entries.size
    and every at, entry in feed.reading_types.entries {
      belongs_to(entry.header.links, chain.meter.links) == (at == @type_at)
    }
}

// It's what the links of the block's one meter reading lead to.
pub spec fn Meter.is_meter_of(self, feed: Feed, block: Block) -> Bool {
  only_parent(feed.meter_readings, block.header.links) is some(entry)
    and chain_of_meter(feed, entry.header) is some(chain)
    and @is_end_of(feed, chain)
}

pub fn follow_meter(feed: Feed, settings: [LinkedSettings], meter: Header) -> Meter {
  proved require are_settings_of(settings, feed)
  claim match chain_of_meter(feed, meter) {
    some(chain) => succeeds and result.is_end_of(feed, chain)
    none => fails
  }

  point_at = usage_point_of(feed, meter)
  point = feed.usage_points.entries[point_at]
  type_at = child_in(feed.reading_types, meter, "MeterReading")
  Meter {
    name: meter.name,
    addresses: meter.links.own,
    point_name: point.header.name,
    account: content_of(point),
    settings: settings[point_at],
    reading_type: content_of(feed.reading_types.entries[type_at]),
    type_at,
    unnamed: if_unnamed(point.header, "UsagePoint") + if_unnamed(meter, "MeterReading"),
  }
}

// Returns the position of a meter reading's usage point. The link has to be clear from both ends: a
// usage point's link to a collection may lead to many meter readings, but not its link to one.
fn usage_point_of(feed: Feed, meter: Header) -> Size {
  claim fails
    == (only_parent(feed.usage_points, meter.links) is none
      or any href in meter.links.own { leads_to_several_meters(feed, href) })
  claim if succeeds {
    feed.usage_points.entries.get(result) == only_parent(feed.usage_points, meter.links)
  }

  at = parent_in(feed.usage_points, meter, "MeterReading")
  point = feed.usage_points.entries[at].header
  for href in meter.links.own {
    (first, second) = meters_sharing_link(feed, href) else continue

    // Any usage point that links to this meter's address is its parent, and it has only one. So the
    // link is this usage point's, with no need to search what may be thousands of links.
    prove point.links.related.has(href)
    several = more_than_one(feed.meter_readings, first, second)
    fail DeadEnd {
      line: point.line,
      message: "this UsagePoint links to {href}, which is {several}",
    }
  }

  at
}

// Returns the positions of two meter readings at one address, if a usage point links to it.
fn meters_sharing_link(feed: Feed, href: Text) -> (Size, Size)? {
  claim (result is not none) == leads_to_several_meters(feed, href)

  proof lookup.only_match(feed.meter_readings.entries, meter => meter.header.links.own.has(href))
  :several(first, second) = feed.meter_readings.index.at_address(href) else return none
  if feed.usage_points.index.has_related_link(href) { (first, second) } else { none }
}

fn if_unnamed(entry: Header, kind: Str) -> List<DeadEnd> {
  if not entry.is_unnamed { return [] }
  problem = "this {kind} has no self link or id, so it can't be matched with other files"
  [DeadEnd { line: entry.line, message: "{problem}, but its file can be converted alone" }]
}

// Fails if another link of one of its blocks casts doubt on the block's meter or unit.
pub fn Meter.check_links_of(self, feed: Feed, block: Block) {
  proved require @is_meter_of(feed, block)
  claim fails == (chain_of_block(feed, block) is none)

  Header { line, links, .. } = block.header
  if broken_collection(feed, links, @addresses) is some(href) {
    fail DeadEnd { line, message: broken_link_message("IntervalBlock", href) }
  }

  if names_other_type(feed.reading_types, links, @type_at) {
    message = "this IntervalBlock links to a ReadingType that isn't its MeterReading's"
    fail DeadEnd { line, message }
  }
}

// A meter reading needn't link to the collection under its own address. But a block's link up to
// any other that leads nowhere may be the one that was meant.
fn broken_collection(feed: Feed, block: Links, addresses: [Text]) -> Text? {
  claim (result is not none)
    == any href in block.up { chains.is_broken_collection(feed, href, addresses) }

  block.up.first_where(href => {
    owner_in("MeterReading", "IntervalBlock", href) is some(owner)
      and not addresses.has(owner)
      and feed.meter_readings.index.parent_of(Links { up: [href] }) is :missing
  })
}

// A block needn't link to a ReadingType, but one that does mustn't contradict its meter reading.
fn names_other_type(types: Catalog<ReadingType>, block: Links, expected: Size) -> Bool {
  claim result
    == (chains.has_broken_link(types, block) or any at, entry in types.entries {
      at != expected and belongs_to(entry.header.links, block)
    })

  target = types.index.child_of(block)
  (target != :missing and target != :one(expected))
    or types.index.broken_link(block, types.kind) is not none
}
