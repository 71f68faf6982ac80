// Sorts the entries of an Atom feed by what they hold. No link is followed until all have been
// read.
import url
import ./espi { Account, IntervalReading, Invalid, LocalTimeParameters, Period, ReadingType }
import ./links { Index, Links }
import ./report { Report }
import ./xml_reader { Element, Malformed }

pub type Content<T> = valid(T) | invalid(Invalid)

// An entry, apart from what it holds. Its name is its own address, or else its id. With neither
// it's unnamed, and its location stands in.
pub data Header { line: Int, name: Text, links: Links, is_unnamed: Bool = false }

// The name that the feed itself gives it.
fn Header.given_name(self) -> Text? {
  if @is_unnamed { none } else { @name }
}

pub data Entry<T> { header: Header, content: Content<T> }

// All the entries of one kind. An invalid one is kept, so a link to it can't slip to another.
pub type Catalog<T: Key> {
  pub readonly kind: Text,
  pub readonly entries: List<Entry<T>> = [],
  pub readonly index: Index = Index.new(),
  seen: Set<(Text?, Links, Content<T>)> = Set(),
}
  claim @index.entries.size == @entries.size
  claim every at, entry in @entries { @index.entries[at] == entry.header.links }
  claim every key in @seen {
    any entry in @entries {
      (entry.header.given_name(), entry.header.links, entry.content) == key
    }
  }

// A MeterReading holds nothing. It only ties blocks to a ReadingType and a UsagePoint.
pub data MeterReading {}

pub data Block {
  header: Header,
  interval: Period?,
  readings: List<IntervalReading>,
  is_whole: Bool,  // It's false if a damaged reading has been left out.
}

pub data Feed {
  file: Text,
  usage_points: Catalog<Account>,
  meter_readings: Catalog<MeterReading>,
  reading_types: Catalog<ReadingType>,
  time_parameters: Catalog<LocalTimeParameters>,
  blocks: List<Block> = [],
}

// Where an entry starts. A line alone won't do, since a whole feed may be on one.
data Location { line: Int, nth: Int }

fn Location.name_in(self, file: Str) -> Text {
  if @nth == 1 { "{file}:{@line}" } else { "{file}:{@line}#{@nth}" }
}

pub spec fn Feed.reading_count(self) -> Int { @blocks.sum(block => block.readings.size) }

spec fn readings_in(element: Element) -> Int { element.count_named("IntervalReading") }

// The IntervalReading tags that have been read, during the call that a claim is about.
pub spec fn readings_seen() -> Int { xml_reader.tags_read("IntervalReading") }

// Fails if the file as a whole can't be read. A damaged reading is reported and left out.
pub fn read(file: Str, text: Str, edit report: Report) -> Feed {
  // Every IntervalReading element, wherever it is, is in a block or is counted as left out.
  claim if succeeds {
    report.follows(old report, readings_seen() - result.reading_count())
  }

  var reader = xml_reader.Reader.new(text)
  root = reader.root()
  if not is_atom(root, "feed") {
    fail Malformed { line: root.line, message: "the root element isn't an Atom feed" }
  }

  base = base_of(root, "")
  var feed = Feed {
    file,
    usage_points: Catalog { kind: "UsagePoint" },
    meter_readings: Catalog { kind: "MeterReading" },
    reading_types: Catalog { kind: "ReadingType" },
    time_parameters: Catalog { kind: "LocalTimeParameters" },
  }

  var location = Location { line: 0, nth: 0 }
  while reader.next_child() is some(child) {
    invariant report.follows(old report, readings_seen() - feed.reading_count())

    if is_atom(child, "entry") {
      location = Location {
        line: child.line,
        nth: if child.line == location.line { location.nth + 1 } else { 1 },
      }

      feed.add_entry(child, location, base_of(child, base), edit report)
    } else {
      feed.report_strays(child, edit report)
    }
  }

  feed
}

// So many more readings are in its blocks, or have been left out.
spec fn Feed.accounts_for(
  self,
  readings: Int,
  before: Feed,
  report: Report,
  earlier: Report,
) -> Bool {
  report.follows(earlier, readings - (@reading_count() - before.reading_count()))
}

fn Feed.add_entry(edit self, entry: Element, location: Location, base: Str, edit report: Report) {
  proved require entry.name != "IntervalReading"
  claim if succeeds {
    @accounts_for(readings_in(entry), old self, report, old report)
  }

  links = read_links(entry, base)
  given = links.own.first() else id_of(entry)
  name = given else location.name_in(@file)
  header = Header { line: entry.line, name, links, is_unnamed: given is none }
  title = title_of(entry)
  @report_readings_in_text(entry, location, edit report)

  for at, child in entry.children {
    invariant @accounts_for(
      entry.children[..at].sum(done => readings_in(done)),
      old self,
      report,
      old report,
    )

    if is_atom(child, "content") {
      spec (feed_before, report_before) = (self, report)
      for inner_at, resource in child.children {
        invariant @accounts_for(
          child.children[..inner_at].sum(done => readings_in(done)),
          feed_before,
          report,
          report_before,
        )

        @add_resource(header, title, resource, edit report)
      }
    } else {
      @report_strays(child, edit report)
    }
  }
}

fn Feed.add_resource(
  edit self,
  header: Header,
  title: Str,
  resource: Element,
  edit report: Report,
) {
  claim @accounts_for(readings_in(resource), old self, report, old report)

  if not espi.is_espi(resource) { return @report_strays(resource, edit report) }
  if resource.name == "IntervalBlock" { return @add_block(header, resource, edit report) }

  @report_strays(resource, edit report)
  match resource.name {
    "UsagePoint" => @usage_points.add(header, () => espi.read_usage_point(resource, title))
    "MeterReading" => @meter_readings.add(header, () => MeterReading {})
    "ReadingType" => @reading_types.add(header, () => espi.read_reading_type(resource))
    "LocalTimeParameters" => {
      @time_parameters.add(header, () => espi.read_local_time_parameters(resource))
    }
    else => {}
  }
}

fn Feed.add_block(edit self, header: Header, block: Element, edit report: Report) {
  proved require block.name != "IntervalReading"
  claim @accounts_for(readings_in(block), old self, report, old report)

  var readings = List<IntervalReading>()
  for at, child in block.children {
    invariant report.follows(
      old report,
      block.children[..at].sum(done => readings_in(done)) - readings.size,
    )

    if child.name == "IntervalReading" and espi.is_espi(child) {
      spec before = report
      for field_at, field in child.children {
        invariant report.follows(before, child.children[..field_at].sum(done => readings_in(done)))

        @report_strays(field, edit report)
      }

      readings.push(espi.read_interval_reading(child) catch invalid {
        report.leave_out(1, @file, child.line, invalid.reason)
        continue
      })
    } else {
      @report_strays(child, edit report)
    }
  }

  is_whole = readings.size == count_readings(block)
  @blocks.push(Block { header, interval: espi.read_block_interval(block), readings, is_whole })
}

// An element that isn't understood is skipped, but never silently if there's usage in it.
fn Feed.report_strays(self, skipped: Element, edit report: Report) {
  claim report.follows(old report, readings_in(skipped))

  count = count_readings(skipped)
  if count > 0 {
    message = "this {skipped.name} is out of place, or isn't in ESPI's namespace"
    report.leave_out(count, @file, skipped.line, message)
  }
}

// Markup that's escaped or in CDATA isn't read, so there's no count of what's lost with it.
fn Feed.report_readings_in_text(self, entry: Element, location: Location, edit report: Report) {
  claim report.follows(old report, 0)

  if entry.children.any(
    child => is_atom(child, "content") and child.has_tag_as_text("IntervalReading")
  ) {
    which = if location.nth == 1 { "this entry" } else { "entry {location.nth} on this line" }
    message = "{which} has IntervalReading tags written as text, which aren't read"
    report.add(@file, entry.line, :error, message)
  }
}

fn count_readings(element: Element) -> Size {
  claim result == readings_in(element)

  Int(element.name == "IntervalReading") + element.children.sum(count_readings)
}

// Feeds often repeat an entry word for word. That leaves nothing in doubt, so it's kept once.
fn Catalog.add<T: Key + Copy + Owned>(
  edit self,
  header: Header,
  read_content: fn() -> T fails Invalid,
) {
  @add_content(header, Content.valid(read_content()) catch invalid { :invalid(invalid) })
}

fn Catalog.add_content<T: Key + Copy + Owned>(edit self, header: Header, content: Content<T>) {
  // An entry that differs from all the others is never dropped, so it can make a link ambiguous.
  claim @entries == old @entries + [Entry { header, content }]
    or (@entries == old @entries and any entry in @entries {
      entry.header.given_name() == header.given_name()
        and entry.header.links == header.links
        and entry.content == content
    })

  identity = (header.given_name(), copy header.links, content)
  if @seen.has(identity) { return }

  @seen.add(identity)
  @index.add(header.links)
  @entries.push(Entry { header, content })
}

fn read_links(entry: Element, base: Str) -> Links {
  Links {
    own: addresses(entry, "self", base),
    up: addresses(entry, "up", base),
    related: addresses(entry, "related", base),
  }
}

// Returns the addresses of an entry's links with one `rel`, sorted, since their order means
// nothing.
fn addresses(entry: Element, rel: Str, base: Str) -> List<Text> {
  var found = Set<Text>()
  for link in entry.children {
    if not is_atom(link, "link") or link.attribute("rel") != rel { continue }
    href = (link.attribute("href") else "").trim()
    if href.is_empty() { continue }

    link_base = base_of(link, base)
    found.add(if link_base.is_empty() { href } else { resolve(link_base, href, link.line) })
  }

  found.keys().sorted()
}

// Returns the xml:base that applies inside an element, or "" if there's none.
fn base_of(element: Element, outer: Str) -> Text {
  base = (element.attribute("xml:base") else "").trim()
  if base.is_empty() { outer } else { resolve(outer, base, element.line) }
}

fn resolve(base: Str, reference: Str, line: Int) -> Text {
  url.resolve_as_written(base, reference)
    else fail Malformed { line, message: "xml:base doesn't make {reference} a full address" }
}

fn is_atom(element: Element, name: Str) -> Bool {
  element.name == name
    and (element.namespace[..] == espi.atom_namespace or element.namespace.is_empty())
}

fn id_of(entry: Element) -> Text? {
  found =
    try entry.children.first_where(child => is_atom(child, "id") and not child.text().is_empty())
  found.text()
}

// A title may have markup inside, such as XHTML.
fn title_of(entry: Element) -> Text {
  for child in entry.children {
    if not is_atom(child, "title") { continue }
    title = child.all_text()
    if not title.is_empty() { return title }
  }

  ""
}
