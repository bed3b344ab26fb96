// Values for which `==` or none needs care.

import inherited { Entry, PathMap, Subtree }

test "a value of none is a value, and a barrier leaves none at all" {
  var limits = PathMap<Int?>.new()
  limits.set("/", none)
  limits.block("/a")
  expect limits.get("/b") is some(none) and limits.get("/a/b") is none
  expect limits.lookup("/b") == Entry { path: "/", setting: :value(none) }
  expect limits.lookup("/a/b") == Entry { path: "/a", setting: :barrier }
}

test "going between no value and a value of none is a change" {
  var limits = PathMap<Int?>.new()
  expect limits.set("/a", none).subtrees
    == [Subtree { root: "/a", exceptions: [], before: none, after: some(none) }]
  expect limits.pin("/a", none).is_empty()
  expect limits.block("/a").subtrees
    == [Subtree { root: "/a", exceptions: [], before: some(none), after: none }]
}

test "tidying tells a value of none from a barrier" {
  var limits = PathMap<Int?>.new()
  limits.set("/", none)
  limits.block("/a")
  limits.set("/a/b", none)
  limits.set("/a/b/c", none)
  expect limits.tidy() == [Entry { path: "/a/b/c", setting: :value(none) }]
  expect limits.get("/a") is none and limits.get("/a/b/c") is some(none)
}

test "a pin of none stays above a spared barrier, which would leave no value" {
  var limits = PathMap<Int?>.new()
  limits.apply([:set("/", none), :pin("/a", none), :block("/a/b")])
  expect limits.tidy(sparing: ["/a/b"]).is_empty()
  expect limits.get("/a/b") is some(none)
}

test "a NaN that an edit doesn't touch isn't reported" {
  var map = PathMap<F64>.new()
  map.set("/a", 0.0 / 0.0)
  expect map.clear(each("/", "/a/b")).is_empty()
  expect map.set("/", 1.5).subtrees
    == [Subtree { root: "/", exceptions: ["/a"], before: none, after: 1.5 }]
}

test "tidying keeps a pin of NaN, and removes what it overrules" {
  var map = PathMap<F64>.new()
  map.pin("/a", 0.0 / 0.0)
  map.set("/a/b", 2.0)
  expect map.tidy() == [Entry { path: "/a/b", setting: :value(2.0) }]
  expect map.get("/a/b")?.is_nan() == true
}

test "one setting's NaN doesn't equal another's, so it's a change, and isn't tidied away" {
  var map = PathMap<F64>.new()
  map.set("/a", 0.0 / 0.0)
  expect map.set("/a/b", 0.0 / 0.0).covers("/a/b")
  expect map.tidy().is_empty()
}

const negative_zero: F64 = -0.0

test "the two zeros are equal, so tidying swaps one for the other, and an edit isn't reported" {
  var map = PathMap<F64>.new()
  map.set("/", 0.0)
  expect map.set("/a", negative_zero).is_empty()
  expect map.get("/a")?.bits() == negative_zero.bits()
  expect map.tidy().size == 1
  expect map.get("/a")?.bits() == 0
}

test "Sets in different orders are equal, so tidying swaps those too" {
  var map = PathMap<Set<Int>>.new()
  map.set("/", Set.of([1, 2]))
  expect map.set("/a", Set.of([2, 1])).is_empty()
  expect map.tidy().size == 1
  expect map.get("/a")?.keys() == [1, 2]
}

test "differences go by ==, so they leave out the two zeros, and always have a NaN" {
  var mine = PathMap<F64>.new(), other = PathMap<F64>.new()
  mine.apply([:set("/a", 0.0), :set("/b", 0.0 / 0.0)])
  other.apply([:set("/a", negative_zero), :set("/b", 0.0 / 0.0)])
  expect mine.differences(other) is [:set(path, value)] and path == "/b" and value.is_nan()
}

// This is README.md's way to keep such values apart.
type ExactFloat { number: F64 }

ExactFloat is Equal {
  fn equals(self, other: Self) -> Bool { @number.bits() == other.number.bits() }
}

test "a type's own equality tells the zeros apart, and makes a NaN equal itself" {
  var map = PathMap<ExactFloat>.new()
  map.set("/", ExactFloat { number: 0.0 })
  expect map.set("/a", ExactFloat { number: negative_zero }).covers("/a")
  map.set("/b", ExactFloat { number: 0.0 / 0.0 })
  expect map.set("/b/c", ExactFloat { number: 0.0 / 0.0 }).is_empty()
  expect map.tidy().map(entry => "{entry.path}") == ["/b/c"]
  expect map.get("/a")?.number.bits() == negative_zero.bits()
}

test "a batch doesn't report a NaN that the same setting gives before and after" {
  var map = PathMap<F64>.new()
  map.apply([:set("/", 0.0 / 0.0), :set("/a/b", 0.0 / 0.0)])
  expect map.apply([:pin("/a", 1.5), :set("/c", 2.0), :clear("/a"), :remove("/c")]).is_empty()
  expect map.apply([:move("/a", "/c"), :move("/c", "/a"), :move("/", "/")]).is_empty()
  expect map.apply([:set("/a", 1.5)]).subtrees.map(subtree => "{subtree.exceptions}") == ["[/a/b]"]
  expect map.apply([:set("/a/b", 0.0 / 0.0)]).covers("/a/b")
}

test "a NaN that's moved up isn't reported where it still decides" {
  var map = PathMap<F64>.new()
  map.set("/a/b", 0.0 / 0.0)
  report = map.apply([:move("/a/b", "/a")])
  expect report.subtrees is [subtree]
    and subtree.root == "/a"
    and subtree.exceptions == ["/a/b"]
    and subtree.before is none
    and subtree.after?.is_nan() == true
  expect report.covers_each(["/a", "/a/b", "/a/c"]) == [true, false, true]
}

test "a batch beneath a pin of NaN reports nothing" {
  var map = PathMap<F64>.new()
  map.apply([:pin("/", 0.0 / 0.0), :set("/a/b", 1.5)])
  expect map.apply([:move("/a", "/c"), :pin("/d", 2.0), :block("/e/f")]).is_empty()
}

test "a batch tells a value of none from no value" {
  var limits = PathMap<Int?>.new()
  limits.set("/a", none)
  expect limits.apply([:move("/a", "/b")]).subtrees == [
    Subtree { root: "/a", exceptions: [], before: some(none), after: none },
    Subtree { root: "/b", exceptions: [], before: none, after: some(none) },
  ]
}
