import inherited { Entry, PathMap }

import ./helpers { check_tidying }
import ./model { Edit, small_worlds }

test "tidying removes a repeated value, and a barrier with nothing to block" {
  var map = PathMap<Int>.new()
  map.block("/")
  map.set("/a", 1)
  map.set("/a/b", 1)
  map.block("/a/c")
  map.block("/a/c/d")
  map.set("/a/c/d/e", 1)
  expect map.tidy() == [
    Entry { path: "/", setting: :barrier },
    Entry { path: "/a/b", setting: :value(1) },
    Entry { path: "/a/c/d", setting: :barrier },
  ]
}

test "tidying removes what a pin overrules, and the pin stays a pin" {
  var map = PathMap<Int>.new()
  map.pin("/a", 1)
  map.set("/a/b", 2)
  expect map.tidy() == [Entry { path: "/a/b", setting: :value(2) }]
  expect map.entries() == [Entry { path: "/a", setting: :pin(1) }]
}

test "removing a needless pin doesn't bring back what it overruled" {
  var map = PathMap<Int>.new()
  map.set("/", 1)
  map.pin("/a", 1)
  map.set("/a/b", 2)
  expect map.tidy().size == 2
  expect map.get("/a/b") == 1
}

test "tidying may change which path a lookup names" {
  var levels = PathMap<Text>.new()
  levels.apply([:set("/", "info"), :set("/a", "info")])
  expect levels.lookup("/a/b") == Entry { path: "/a", setting: :value("info") }
  levels.tidy()
  expect levels.lookup("/a/b") == Entry { path: "/", setting: :value("info") }
}

test "an empty map is tidy" {
  var map = PathMap<Int>.new()
  expect map.tidy().is_empty()
}

test "tidying agrees with the model" (edits: [Edit]) { check_tidying(edits) }

test "tidying every small map agrees with the model" {
  for edits in small_worlds() { check_tidying(edits) }
}
