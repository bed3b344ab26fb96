import sim

import inherited { Entry, PathMap, Step, Subtree, TreePath }

test "a path may be a hundred thousand levels deep" {
  deep = TreePath.parse("/a".repeat(100_000))
  var map = PathMap<Int>.new()
  map.set("/a/a", 1)
  expect map.get(deep) == 1
  expect map.set("/a/a", 2).covers(deep)
}

// Searching at each of these levels took five minutes, so the test's time limit would catch it.
test "a setting may be a million levels deep" {
  deep = TreePath.parse("/a".repeat(1_000_000))
  var map = PathMap<Int>.new()
  map.set("/a", 1)
  expect map.set(deep, 2).subtrees == [Subtree { root: deep, exceptions: [], before: 1, after: 2 }]
  expect map.lookup(deep.child("b")) == Entry { path: deep, setting: :value(2) }
  expect map.get(deep.parent() else panic("it isn't the root")) == 1
  expect map.pin(deep, 1).covers(deep)
  expect map.tidy() == [Entry { path: deep, setting: :pin(1) }]
}

test "a deep path may branch off before or after a deep setting" {
  trunk = "/a".repeat(300_000)
  var map = PathMap<Int>.new()
  map.set("/a", 1)
  map.set(TreePath.parse("{trunk}/m{trunk}"), 2)
  map.set("/b", 3)
  expect map.get(TreePath.parse("{trunk}/{each("b", "m-", "z")}{trunk}")) == 1
}

test "a long chain of settings alternates between changed and unchanged" {
  var map = PathMap<Int>.new()
  for depth in 1..=200 { map.set(TreePath.parse("/a".repeat(depth)), depth % 2) }
  expect map.pin("/", 0).subtrees.size == 101
}

test "an edit among thousands of settings finds just its own" {
  var map = PathMap<Int>.new()
  for n in 0..6000 { map.set(TreePath.parse("/{n % 3}/{n}"), n % 2) }
  expect map.set("/1", 0).subtrees.map(subtree => subtree.exceptions.size) == [2000]
  expect map.tidy().size == 1000
}

test "a large value isn't copied for each setting that it overrules" {
  large = "v".repeat(100_000)
  var map = PathMap<Text>.new()
  map.pin("/", large)
  for n in 0..200 { map.set(TreePath.parse("/users/{n}"), "small") }
  expect sim.bytes_allocated(() => { map.block("/users") }) < large.size
  expect sim.bytes_allocated(() => { map.tidy() }) < large.size
}

// Comparing it with itself for each of them would run out of time.
test "a large value isn't compared for each setting that it overrules" {
  large = List.filled(100_000, "v").map(text => "{text}")
  var map = PathMap<List<Text>>.new()
  for n in 0..20_000 { map.set(TreePath.parse("/users/{n}"), []) }
  map.pin("/", [])
  expect map.pin("/", large).subtrees.size == 1
  expect map.pin("/", large).is_empty()
  expect map.block("/users").is_empty()
  expect map.tidy().size == 20_001
}

test "a batch doesn't compare a large value for each setting that it overrules" {
  large = List.filled(100_000, "v").map(text => "{text}")
  users = List.filled_by(20_000, n => TreePath.parse("/users/{n}"))
  var map = PathMap<List<Text>>.new()
  map.pin("/", large)
  expect map.apply(users.map(user => Step<List<Text>>.set(user, []))).is_empty()
  expect map.apply([:move("/users", "/people"), :pin("/", large)]).is_empty()
}

test "a batch may move a setting that's a million levels deep" {
  trunk = "/a".repeat(1_000_000)
  (deep, moved) = (TreePath.parse("/from{trunk}"), TreePath.parse("/to{trunk}"))
  var map = PathMap<Int>.new()
  map.apply([:set("/from", 1), :set(deep, 2)])
  expect map.apply([:move("/from", "/to")]).subtrees.size == 4
  expect map.apply([:clear(moved)]).subtrees
    == [Subtree { root: moved, exceptions: [], before: 2, after: 1 }]
}
