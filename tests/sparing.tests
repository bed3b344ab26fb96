import inherited { Entry, PathMap, Subtree, TreePath }

import ./helpers { check_tidying }
import ./model { Edit, Place, worlds_on }

fn printed_paths<V>(entries: [Entry<V>]) -> List<Text> { entries.map(entry => "{entry.path}") }

fn five_ones() -> PathMap<Int> {
  var map = PathMap<Int>.new()
  places: List<TreePath> = ["/", "/a", "/a/b", "/a/b/c", "/a/d"]
  for path in places { map.set(path, 1) }
  map
}

test "a spared setting carries on when the root changes" {
  var levels = PathMap<Text>.new()
  levels.apply([:set("/", "info"), :set("/audit", "info"), :set("/web", "info")])
  expect levels.tidy(sparing: ["/audit"]) == [Entry { path: "/web", setting: :value("info") }]
  expect levels.set("/", "error").subtrees
    == [Subtree { root: "/", exceptions: ["/audit"], before: "info", after: "error" }]
}

test "sparing a path doesn't keep the setting that it inherits from" {
  var levels = PathMap<Text>.new()
  levels.apply([:set("/", "info"), :set("/audit", "info")])
  expect levels.tidy(sparing: ["/audit/pay"]) == [Entry { path: "/audit", setting: :value("info") }]
  expect levels.set("/", "error").subtrees
    == [Subtree { root: "/", exceptions: [], before: "info", after: "error" }]
  expect levels.get("/audit/pay") == "error"
}

test "a barrier with nothing to block yet is removed, unless it's spared" {
  var access = PathMap<Text>.new()
  access.block("/secret")
  var unspared = copy access
  expect unspared.tidy() == [Entry { path: "/secret", setting: :barrier }]

  expect access.tidy(sparing: ["/secret"]).is_empty()
  access.set("/", "open")
  expect access.get("/secret") is none
}

test "sparing goes by whole names, and isn't remembered" {
  var views = PathMap<Text>.new()
  views.apply([:set("/", "list"), :set("/docs", "grid"), :set("/docs/a", "grid")])
  views.apply([:block("/docs/b"), :block("/docs/b/c"), :set("/docs-old", "list")])
  expect printed_paths(views.tidy(sparing: ["/docs"])) == ["/docs-old"]
  expect printed_paths(views.tidy()) == ["/docs/a", "/docs/b/c"]
}

test "a spared setting that's overruled applies again when the pin is cleared" {
  var levels = PathMap<Text>.new()
  levels.apply([:set("/", "warn"), :pin("/app", "error")])
  levels.apply([:set("/app/db", "debug"), :set("/app/web", "info")])
  expect printed_paths(levels.tidy(sparing: ["/app/db"])) == ["/app/web"]
  levels.clear("/app")
  expect levels.get("/app/db") == "debug" and levels.get("/app/web") == "warn"
}

test "the list may be unsorted, with repeats, nested paths and paths that have no settings" {
  var map = five_ones()
  sparing: List<TreePath> = ["/x", "/a/b/c", "/a/b", "/a/d/e", "/a/b"]
  removed = map.tidy(sparing)
  expect printed_paths(removed) == ["/a", "/a/d"]
  expect map.tidy(sparing).is_empty()
  for entry in removed { map.put(entry.path, entry.setting) }
  expect map.entries() == five_ones().entries()
}

test "sparing the root removes nothing, and an empty list spares nothing" {
  var map = five_ones()
  expect map.tidy(sparing: ["/"]).is_empty()
  expect printed_paths(map.tidy(sparing: [])) == ["/a", "/a/b", "/a/b/c", "/a/d"]
}

test "a pin that repeats the value above it stays if a spared setting would change a value" {
  var map = PathMap<Int>.new()
  map.apply([:set("/", 1), :pin("/a", 1), :set("/a/c", 3)])
  map.put("/a/b/c", each(:value(2), :barrier, :pin(2)))
  expect printed_paths(map.tidy(sparing: ["/a/b"])) == ["/a/c"]
  expect map.get("/a/b/c") == 1
}

test "that pin goes if the spared settings would give the same values without it" {
  var map = PathMap<Int>.new()
  map.apply([:set("/", 1), :pin("/a", 1), :set("/a/b", 1), :pin("/a/c", 1), :set("/a/c/d", 2)])
  expect printed_paths(map.tidy(sparing: ["/a/b", "/a/c", "/a/e"])) == ["/a"]
  expect map.get("/a/c/d") == 1
}

test "that pin goes, with what it overrules, if the spared path has no setting" {
  var map = PathMap<Text>.new()
  map.apply([:set("/", "x"), :pin("/a", "x"), :set("/a/b", "y")])
  expect map.tidy(sparing: ["/a/b/c"])
    == [Entry { path: "/a", setting: :pin("x") }, Entry { path: "/a/b", setting: :value("y") }]
  expect map.get("/a/b/c") == "x"
}

test "of two pins above a spared setting, the shallowest stays" {
  var map = PathMap<Int>.new()
  map.apply([:set("/", 1), :pin("/a", 1), :pin("/a/b", each(1, 2)), :set("/a/b/c", 2)])
  expect printed_paths(map.tidy(sparing: ["/a/b/c"])) == ["/a/b"]
  expect map.lookup("/a/b/c") == Entry { path: "/a", setting: :pin(1) }
}

test "sparing agrees with the model" (edits: [Edit], sparing: [Place]) {
  check_tidying(edits, sparing)
}

// It takes a chain of four to have a value, a pin that repeats it, another pin and a spared
// setting.
test "sparing any part of a chain of four paths agrees with the model" {
  chain: List<Place> = [[], [:short], [:short, :short], [:short, :short, :short]]
  spared = chain[each(0..4)]
  for edits in worlds_on(chain) { check_tidying(edits, [spared]) }
}
