import inherited { Entry, PathMap, Setting, TreePath }

import ./helpers { build, entries_of, path_of }
import ./model { Edit, probes, small_worlds }

test "a path inherits the nearest value" {
  var levels = PathMap<Text>.new()
  expect levels.lookup("/app") is none
  levels.set("/", "warn")
  levels.set("/app/db", "debug")
  expect levels.lookup("/app/db/pool") == Entry { path: "/app/db", setting: :value("debug") }
  expect levels.get("/app/db") == "debug"
  expect levels.get("/app") == "warn"
  expect levels.get("/app/dbx") == "warn"
}

test "a barrier leaves no value until a deeper setting" {
  var levels = PathMap<Text>.new()
  levels.set("/", "warn")
  levels.block("/vendor")
  levels.set("/vendor/tls", "error")
  expect levels.get("/vendor/zip") is none
  expect levels.lookup("/vendor/zip") == Entry { path: "/vendor", setting: :barrier }
  expect levels.get("/vendor/tls/handshake") == "error"
}

test "the shallowest pin overrules values, barriers and pins, until it's cleared" {
  deeper: Setting<Text> = each(:value("debug"), :barrier, :pin("debug"))
  var levels = PathMap<Text>.new()
  levels.block("/")
  levels.pin("/app", "error")
  levels.put("/app/db", deeper)
  expect levels.lookup("/app/db/pool") == Entry { path: "/app", setting: :pin("error") }
  levels.clear("/app")
  expect levels.lookup("/app/db/pool") == Entry { path: "/app/db", setting: deeper }
}

test "entries lists each setting just before those beneath it" {
  var map = PathMap<Int>.new()
  for text in ["/b", "/a/x", "/ab", "/a", "/", "/b", "/a-"] { map.set(TreePath.parse(text), 1) }
  expect map.entries().map(entry => "{entry.path}") == ["/", "/a-", "/a", "/a/x", "/ab", "/b"]
}

test "entries agrees with the model" (edits: [Edit]) {
  (map, plain) = build(edits)
  expect map.entries() == entries_of(plain)
}

test "lookups agree with the model" (edits: [Edit]) { check_lookups(edits) }

test "lookups in every small map agree with the model" {
  for edits in small_worlds() { check_lookups(edits) }
}

fn check_lookups(edits: [Edit]) {
  (map, plain) = build(edits)
  for names in probes(edits) {
    expect map.get(path_of(names)) == plain.value(names)
    expect map.lookup(path_of(names))?.path == plain.decider(names).map(decider => path_of(decider))
  }
}
