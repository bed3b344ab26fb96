import inherited { Entry, PathMap }

import ./helpers { build, path_of }
import ./model { Edit, probes, small_worlds }

test "tidying removes a repeated value, and a barrier with nothing to block" {
  var map = PathMap<Int>.new()
  map.block("/")
  map.set("/a", 1)
  map.set("/a/b", 1)
  map.block("/a/c")
  map.block("/a/c/d")
  map.set("/a/c/d/e", 1)
  expect map.tidy() == [
    Entry { path: "/", setting: :barrier },
    Entry { path: "/a/b", setting: :value(1) },
    Entry { path: "/a/c/d", setting: :barrier },
  ]
}

test "tidying removes what a pin overrules, and the pin stays a pin" {
  var map = PathMap<Int>.new()
  map.pin("/a", 1)
  map.set("/a/b", 2)
  expect map.tidy() == [Entry { path: "/a/b", setting: :value(2) }]
  expect map.entries() == [Entry { path: "/a", setting: :pin(1) }]
}

test "removing a needless pin doesn't bring back what it overruled" {
  var map = PathMap<Int>.new()
  map.set("/", 1)
  map.pin("/a", 1)
  map.set("/a/b", 2)
  expect map.tidy().size == 2
  expect map.get("/a/b") == 1
}

test "tidying may change which path a lookup names" {
  var levels = PathMap<Text>.new()
  levels.apply([:set("/", "info"), :set("/a", "info")])
  expect levels.lookup("/a/b") == Entry { path: "/a", setting: :value("info") }
  levels.tidy()
  expect levels.lookup("/a/b") == Entry { path: "/", setting: :value("info") }
}

test "an empty map is tidy" {
  var map = PathMap<Int>.new()
  expect map.tidy().is_empty()
}

test "tidying agrees with the model" (edits: [Edit]) { check_tidying(edits) }

test "tidying every small map agrees with the model" {
  for edits in small_worlds() { check_tidying(edits) }
}

fn check_tidying(edits: [Edit]) {
  (original, plain) = build(edits)
  var map = copy original
  removed = map.tidy()
  for names in probes(edits) { expect map.get(path_of(names)) == plain.value(names) }

  // What was removed is returned once, in the order of `entries`.
  expect removed == original.entries().filter(entry => map.setting_at(entry.path) is none)

  // Each setting that's left is needed.
  for entry in map.entries() {
    var without = copy map
    without.clear(entry.path)
    expect without.get(entry.path) != map.get(entry.path)
  }

  expect map.tidy().is_empty()

  // What was returned is enough to undo it.
  for entry in removed { map.put(entry.path, entry.setting) }
  expect map.entries() == original.entries()
}
