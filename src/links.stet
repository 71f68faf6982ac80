// Follows Atom links between entries. Where a link leads depends only on which addresses are equal,
// and never on the order of the entries. An address's form, such as …/KIND/ID, only decides whether
// a link that leads nowhere counts as broken.

// An entry's addresses, by their `rel`. Atom calls the first kind "self".
pub data Links { own: List<Text> = [], up: List<Text> = [], related: List<Text> = [] }

// Either the parent names the child or its collection, or the child names the parent.
pub spec fn belongs_to(child: Links, parent: Links) -> Bool {
  (any href in parent.related { child.own.has(href) or child.up.has(href) })
    or (any href in parent.own { child.up.has(href) or child.related.has(href) })
}

// Where a link leads, as positions in an Index.
pub type Target = missing | one(Size) | several(Size, Size)

// The entries that have each address, for one `rel`.
type Holders = Map<Text, List<Size>>

// The links of all the entries of one kind, such as every ReadingType in a feed.
pub type Index {
  pub readonly entries: List<Links> = [],
  own: Holders = Map(),
  up: Holders = Map(),
  related: Holders = Map(),
}
  claim every href: Text {
    every at: Size {
      holds(@own, href, at) == (at < @entries.size and @entries[at].own.has(href))
    }
  }
  claim every href: Text {
    every at: Size {
      holds(@up, href, at) == (at < @entries.size and @entries[at].up.has(href))
    }
  }
  claim every href: Text {
    every at: Size {
      holds(@related, href, at) == (at < @entries.size and @entries[at].related.has(href))
    }
  }
  claim has_no_empty_list(@own) and has_no_empty_list(@up) and has_no_empty_list(@related)

spec fn has_no_empty_list(holders: Holders) -> Bool {
  every _, positions in holders { positions.size > 0 }
}

spec fn holds(holders: Holders, href: Str, at: Size) -> Bool {
  holders.get(href) is some(positions) and positions.has(at)
}

pub fn Index.new() -> Index {
  claim result.entries.is_empty()

  Index {}
}

pub fn Index.add(edit self, take links: Links) {
  claim @entries == old @entries + [old links]

  at = @entries.size
  record(edit @own, links.own, at)
  record(edit @up, links.up, at)
  record(edit @related, links.related, at)
  @entries.push(links)
}

// Finds the entry that `child` belongs to.
pub fn Index.parent_of(self, child: Links) -> Target {
  claim match result {
    :missing => every parent in @entries { not belongs_to(child, parent) }
    :one(found) => found < @entries.size
      and every at, parent in @entries { belongs_to(child, parent) == (at == found) }
    :several(first, second) => first != second
      and first < @entries.size
      and second < @entries.size
      and belongs_to(child, @entries[first])
      and belongs_to(child, @entries[second])
  }

  var found = List<Size>()
  collect(edit found, @related, child.own)
  collect(edit found, @related, child.up)
  collect(edit found, @own, child.up)
  collect(edit found, @own, child.related)
  prove every at: Size {
    found.has(at) == (at < @entries.size and belongs_to(child, @entries[at]))
  }

  target_among(found)
}

// Finds the entry that belongs to `parent`.
pub fn Index.child_of(self, parent: Links) -> Target {
  claim match result {
    :missing => every child in @entries { not belongs_to(child, parent) }
    :one(found) => found < @entries.size
      and every at, child in @entries { belongs_to(child, parent) == (at == found) }
    :several(first, second) => first != second
      and first < @entries.size
      and second < @entries.size
      and belongs_to(@entries[first], parent)
      and belongs_to(@entries[second], parent)
  }

  var found = List<Size>()
  collect(edit found, @own, parent.related)
  collect(edit found, @up, parent.related)
  collect(edit found, @up, parent.own)
  collect(edit found, @related, parent.own)
  prove every at: Size {
    found.has(at) == (at < @entries.size and belongs_to(@entries[at], parent))
  }

  target_among(found)
}

// Finds the entry whose own address this is.
pub fn Index.at_address(self, href: Str) -> Target {
  claim match result {
    :missing => every entry in @entries { not entry.own.has(href) }
    :one(found) => found < @entries.size
      and every at, entry in @entries { entry.own.has(href) == (at == found) }
    :several(first, second) => first != second
      and first < @entries.size
      and second < @entries.size
      and @entries[first].own.has(href)
      and @entries[second].own.has(href)
  }

  target_among(@own.get(href) else return :missing)
}

pub fn Index.has_related_link(self, href: Str) -> Bool {
  claim result == any entry in @entries { entry.related.has(href) }

  @related.has(href)
}

// Finds a link of `parent` that has the form …/KIND/ID, but leads to no entry. It may be the one
// that was meant, even if another link does lead somewhere. The form is only a reason to refuse.
pub fn Index.broken_link(self, parent: Links, kind: Str) -> Text? {
  claim (result is not none) == any href in parent.related {
    has_form_of(kind, href)
      and every entry in @entries { not entry.own.has(href) and not entry.up.has(href) }
  }

  parent.related.first_where(
    href => has_form_of(kind, href) and not @own.has(href) and not @up.has(href)
  )
}

// The same, for a link from `child` up to its parent.
pub fn Index.broken_link_up(self, child: Links, kind: Str) -> Text? {
  claim (result is not none)
    == ((any href in child.up {
      has_form_of(kind, href)
        and every entry in @entries { not entry.own.has(href) and not entry.related.has(href) }
    })
      or (any href in child.related {
        has_form_of(kind, href) and every entry in @entries { not entry.own.has(href) }
      }))

  child.up.first_where(
    href => has_form_of(kind, href) and not @own.has(href) and not @related.has(href)
  ) else child.related.first_where(href => has_form_of(kind, href) and not @own.has(href))
}

pub fn has_form_of(kind: Str, href: Str) -> Bool {
  (folder, id) = href.cut_last('/')
  (outer, inner) = folder.cut_last('/')
  id is some(name) and not name.is_empty() and (inner else outer) == kind
}

// Returns …/KIND/ID, if an address has the form …/KIND/ID/COLLECTION.
pub fn owner_in(kind: Str, collection: Str, href: Str) -> Str? {
  (owner, name) = href.cut_last('/')
  if name == collection and has_form_of(kind, owner) { owner } else { none }
}

fn record(edit holders: Holders, hrefs: [Text], position: Size) {
  claim every href: Text {
    every at: Size {
      holds(holders, href, at)
        == (holds(old holders, href, at) or (at == position and hrefs.has(href)))
    }
  }

  claim if has_no_empty_list(old holders) { has_no_empty_list(holders) }

  for href in hrefs { holders.get_or_insert(href, []).push(position) }
}

fn collect(edit found: List<Size>, holders: Holders, hrefs: [Text]) {
  claim every at: Size {
    found.has(at) == ((old found).has(at) or any href in hrefs { holds(holders, href, at) })
  }

  for href in hrefs {
    if holders.get(href) is some(positions) { found.extend(positions) }
  }
}

fn target_among(found: [Size]) -> Target {
  first = found.first() else return :missing
  other = found.first_where(at => at != first) else return :one(first)
  :several(first, other)
}
