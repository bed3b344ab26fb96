// Follows README.md's advice for a move that's refused as `:occupied`.

import inherited { Entry, PathMap, Refusal }

import /demo/replacing { steps_to_replace }

test "a folder replaces its parent, and keeps its own settings" {
  var views = PathMap<Text>.new()
  views.apply([:set("/", "list"), :set("/docs", "grid"), :set("/docs/old", "icons")])
  views.apply([:set("/docs/new", "tiles"), :block("/docs/new/tax")])
  expect views.apply([:move("/docs/new", "/docs")]) fails Refusal { reason: :occupied, .. }

  views.apply(steps_to_replace(views, "/docs/new", "/docs"))
  expect views.entries() == [
    Entry { path: "/", setting: :value("list") },
    Entry { path: "/docs", setting: :value("tiles") },
    Entry { path: "/docs/tax", setting: :barrier },
  ]
}

fn docs_and_pics() -> PathMap<Text> {
  var views = PathMap<Text>.new()
  views.apply([
    :set("/", "list"),
    :set("/docs", "grid"),
    :block("/docs/tax"),
    :set("/pics", "tiles"),
  ])
  views
}

test "a folder replaces the root" {
  var views = docs_and_pics()
  views.apply(steps_to_replace(views, "/docs", "/"))
  expect views.entries()
    == [Entry { path: "/", setting: :value("grid") }, Entry { path: "/tax", setting: :barrier }]
}

test "a folder replaces one beside it" {
  var views = docs_and_pics()
  views.apply(steps_to_replace(views, "/pics", "/docs"))
  expect views.entries() == [
    Entry { path: "/", setting: :value("list") },
    Entry { path: "/docs", setting: :value("tiles") },
  ]
}
