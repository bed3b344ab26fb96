import inherited { PathMap, TreePath }

test "a path may be a hundred thousand levels deep" {
  deep = TreePath.parse("/a".repeat(100_000))
  var map = PathMap<Int>.new()
  map.set("/a/a", 1)
  expect map.get(deep) == 1
  expect map.set("/a/a", 2).covers(deep)
}

test "a long chain of settings alternates between changed and unchanged" {
  var map = PathMap<Int>.new()
  for depth in 1..=200 { map.set(TreePath.parse("/a".repeat(depth)), depth % 2) }
  expect map.pin("/", 0).subtrees.size == 101
}

test "an edit among thousands of settings finds just its own" {
  var map = PathMap<Int>.new()
  for n in 0..6000 { map.set(TreePath.parse("/{n % 3}/{n}"), n % 2) }
  expect map.set("/1", 0).subtrees.map(subtree => subtree.exceptions.size) == [2000]
  expect map.tidy().size == 1000
}

test "a NaN never equals itself, so it counts as changed and is never tidied away" {
  var map = PathMap<F64>.new()
  map.set("/a", 0.0 / 0.0)
  map.set("/a/b", 0.0 / 0.0)
  expect map.set("/", 1.5).covers("/a")
  expect map.tidy().is_empty()
}
