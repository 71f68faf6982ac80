// Says where a reading's links lead, for the claims in rows.stet. It looks at every entry, uses no
// index and no position, and is never run.
import ./espi { ReadingType, UsagePoint }
import ./feed { Catalog, Entry, Feed, Header }
import ./links { Links, belongs_to, has_form_of }

// What a MeterReading's links lead to.
pub spec data Chain { meter: Header, point: Header, place: UsagePoint, reading_type: ReadingType }

// It's none if any link on the way is missing, broken or ambiguous, or leads to an invalid entry.
pub spec fn chain_of_meter(feed: Feed, meter: Header) -> Chain? {
  point = try only_parent(feed.usage_points, meter.links)
  typed = try only_child(feed.reading_types, meter.links)
  :valid(place) = point.content else return none
  :valid(reading_type) = typed.content else return none
  Chain { meter, point: point.header, place, reading_type }
}

pub spec fn only_parent<T: Key>(catalog: Catalog<T>, child: Links) -> Entry<T>? {
  only(catalog.entries.filter(entry => belongs_to(child, entry.header.links)))
}

pub spec fn only_child<T: Key>(catalog: Catalog<T>, parent: Links) -> Entry<T>? {
  if has_broken_link(catalog, parent) { return none }
  only(catalog.entries.filter(entry => belongs_to(entry.header.links, parent)))
}

spec fn only<T: Exact>(matches: [T]) -> T? {
  if matches.size == 1 { matches[0] } else { none }
}

pub spec fn has_broken_link<T: Key>(catalog: Catalog<T>, parent: Links) -> Bool {
  any href in parent.related {
    has_form_of(catalog.kind, href) and every entry in catalog.entries {
      not entry.header.links.own.has(href) and not entry.header.links.up.has(href)
    }
  }
}
