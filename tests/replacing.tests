// Follows README.md's advice for a move that's refused as `:occupied`.

import inherited { Entry, PathMap, Refusal }

import /demo/replacing { steps_to_replace }
import ./helpers { build, entries_of, path_of }
import ./model { Edit, Model, Place, names_of, small_worlds }

test "a folder replaces its parent, and keeps its own settings" {
  var views = PathMap<Text>.new()
  views.apply([:set("/", "list"), :set("/docs", "grid"), :set("/docs/old", "icons")])
  views.apply([:set("/docs/new", "tiles"), :block("/docs/new/tax")])
  expect views.apply([:move("/docs/new", "/docs")]) fails Refusal { reason: :occupied, .. }

  views.apply(steps_to_replace(views, "/docs/new", "/docs"))
  expect views.entries() == [
    Entry { path: "/", setting: :value("list") },
    Entry { path: "/docs", setting: :value("tiles") },
    Entry { path: "/docs/tax", setting: :barrier },
  ]
}

fn docs_and_pics() -> PathMap<Text> {
  var views = PathMap<Text>.new()
  views.apply([
    :set("/", "list"),
    :set("/docs", "grid"),
    :block("/docs/tax"),
    :set("/pics", "tiles"),
  ])
  views
}

test "a folder replaces the root" {
  var views = docs_and_pics()
  views.apply(steps_to_replace(views, "/docs", "/"))
  expect views.entries()
    == [Entry { path: "/", setting: :value("grid") }, Entry { path: "/tax", setting: :barrier }]
}

test "a folder replaces one beside it" {
  var views = docs_and_pics()
  views.apply(steps_to_replace(views, "/pics", "/docs"))
  expect views.entries() == [
    Entry { path: "/", setting: :value("list") },
    Entry { path: "/docs", setting: :value("tiles") },
  ]
}

test "only what's in the way is replaced" (edits: [Edit], source: Place, destination: Place) {
  check_replacing(edits, names_of(source), names_of(destination))
}

test "only what's in the way is replaced, in every small map" {
  source: List<Text> = each([], ["a"], ["a", "a"], ["ab"])
  destination: List<Text> = each([], ["a"], ["a", "a"], ["ab"])
  for edits in small_worlds() { check_replacing(edits, source, destination) }
}

fn check_replacing(edits: [Edit], source: [Text], destination: [Text]) {
  (original, plain) = build(edits)
  var map = copy original, expected = Model {}
  steps = steps_to_replace(map, path_of(source), path_of(destination))
  if destination.starts_with(source) and destination != source {
    expect map.apply(steps) fails Refusal { reason: :beneath_source, .. }
    expect map.entries() == original.entries()
    return
  }

  for names, action in plain.actions {
    if names.starts_with(source) {
      expected.actions[destination + names[source.size..]] = action
    } else if not names.starts_with(destination) {
      expected.actions[names] = action
    }
  }

  map.apply(steps)
  expect map.entries() == entries_of(expected)
}
