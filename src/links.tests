fn index_of(entries: [Links]) -> Index {
  var index = Index.new()
  for links in entries { index.add(links) }
  index
}

test "a child is found by its own address, by its collection, or by its link back" {
  parent = Links { own: ["Meter/1"], related: ["Type/1", "Meter/1/Block"] }
  child = each(
    Links { own: ["Type/1"] },
    Links { up: ["Meter/1/Block"] },
    Links { up: ["Meter/1"] },
    Links { own: ["Type/1"], related: ["Meter/1"] },
  )
  expect index_of([Links {}, child]).child_of(parent) == :one(1)
  expect index_of([parent, Links {}]).parent_of(child) == :one(0)
}

test "an address that's only similar leads nowhere" {
  parent = Links { own: ["Meter/1"], related: ["Meter/1/Block", "Type/1"] }
  child = Links { own: [each("Meter/1/Block/7", "Type/10", "Type/01", "type/1", "/Type/1")] }
  expect index_of([child]).child_of(parent) == :missing
}

test "two entries at one address are ambiguous" {
  index = index_of([Links { own: ["Type/1"] }, Links { own: ["Type/1"] }])
  expect index.child_of(Links { related: ["Type/1"] }) == :several(0, 1)
}

test "a link to a missing entry is noticed beside one that works" {
  index = index_of([Links { own: ["a/Type/1"] }])
  expect index.broken_link(Links { related: ["a/Type/1", "a/Type/2"] }, "Type") == "a/Type/2"
  expect index.broken_link(Links { related: ["a/Type/1", "b/Type", "Type/2/Other"] }, "Type")
    is none
}

test "a link up isn't broken if it names a parent, or a collection that a parent links to" {
  index = index_of([Links { own: ["Meter/1"], related: ["Meter/Block"] }])
  expect index.broken_link_up(Links { up: ["Meter/1", "Meter/Block"] }, "Meter") is none
  expect index.broken_link_up(Links { related: ["Meter/1", "Type/2"] }, "Meter") is none
  expect index.broken_link_up(Links { up: ["Meter/1", "Meter/2"] }, "Meter") == "Meter/2"
}

test has_form_of {
  "Type", "Type/1"                     => true
  "Type", "https://u.example/a/Type/1" => true
  "Type", "/Type/1"                    => true
  "Type", "OtherType/1"                => false
  "Type", "Type/"                      => false
  "Type", "Type"                       => false
  "Type", "Type/1/Other"               => false
}

test owner_in {
  "Meter", "Block", "Meter/9/Block"                     => "Meter/9"
  "Meter", "Block", "https://u.example/a/Meter/9/Block" => "https://u.example/a/Meter/9"
  "Meter", "Block", "OtherMeter/9/Block"                => none
  "Meter", "Block", "Meter/9/OtherBlock"                => none
  "Meter", "Block", "Meter/9/Block/1"                   => none
  "Meter", "Block", "Meter/9/Block/"                    => none
  "Meter", "Block", "Meter//Block"                      => none
  "Meter", "Block", "Block"                             => none
}
