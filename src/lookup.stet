// Follows a link to the one entry that it leads to, or fails with the reason that it can't.
part proofs/lookup

import ./chains { only_child, only_parent }
import ./feed { Catalog, Entry, Header }
import ./links { Target, belongs_to }

// Why a link can't be followed to something usable, and the line that needs mending.
pub data DeadEnd { line: Int, message: Text }

// Returns the position of the one entry that `child` belongs to. `kind` is what `child` holds.
pub fn parent_in<T: Key>(catalog: Catalog<T>, child: Header, kind: Str) -> Size {
  claim match only_parent(catalog, child.links) {
    some(entry) => succeeds and catalog.entries.get(result) == entry
    none => fails
  }

  proof only_match(catalog.entries, entry => belongs_to(child.links, entry.header.links))
  if catalog.index.broken_link_up(child.links, catalog.kind) is some(href) {
    fail DeadEnd { line: child.line, message: broken_link_message(kind, href) }
  }

  position_of(catalog, catalog.index.parent_of(child.links), child, kind)
}

// Returns the position of the one entry that belongs to `parent`. `kind` is what `parent` holds.
pub fn child_in<T: Key>(catalog: Catalog<T>, parent: Header, kind: Str) -> Size {
  claim match only_child(catalog, parent.links) {
    some(entry) => succeeds and catalog.entries.get(result) == entry
    none => fails
  }

  claim if succeeds {
    every at, entry in catalog.entries {
      belongs_to(entry.header.links, parent.links) == (at == result)
    }
  }

  proof only_match(catalog.entries, entry => belongs_to(entry.header.links, parent.links))
  if catalog.index.broken_link(parent.links, catalog.kind) is some(href) {
    fail DeadEnd { line: parent.line, message: broken_link_message(kind, href) }
  }

  position_of(catalog, catalog.index.child_of(parent.links), parent, kind)
}

// `from` is the entry whose link is being followed, and `kind` is what it holds.
fn position_of<T: Key>(catalog: Catalog<T>, target: Target, from: Header, kind: Str) -> Size {
  message = match target {
    :one(at) => return at
    :missing => unlinked_message(kind, catalog.kind)
    :several(first, second) => "this {kind} is linked to {more_than_one(catalog, first, second)}"
  }

  fail DeadEnd { line: from.line, message }
}

pub fn more_than_one<T: Key>(catalog: Catalog<T>, first: Size, second: Size) -> Text {
  lines = [first, second].map(at => catalog.entries[at].header.line).sorted()
  "more than one {catalog.kind}, on lines {lines[0]} and {lines[1]}"
}

pub fn content_of<T: Copy>(entry: Entry<T>) -> T {
  match entry.content {
    :valid(content) => content
    :invalid(invalid) => fail DeadEnd { line: entry.header.line, message: invalid.reason }
  }
}

pub fn broken_link_message(kind: Str, href: Str) -> Text {
  "this {kind} links to {href}, which isn't in the feed"
}

pub fn unlinked_message(kind: Str, other_kind: Str) -> Text {
  "this {kind} isn't linked to any {other_kind}"
}
