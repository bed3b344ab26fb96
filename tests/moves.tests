import inherited { Entry, PathMap, Refusal, Step, Subtree, TreePath }

test "a move takes each setting to the same place beneath the destination" {
  var views = PathMap<Text>.new()
  views.apply([:set("/", "list"), :set("/docs", "grid"), :block("/docs/tax")])
  views.set("/docs-old", "tiles")
  expect views.apply([:move("/docs", "/home/papers")]).subtrees == [
    Subtree { root: "/docs", exceptions: ["/docs/tax"], before: "grid", after: "list" },
    Subtree { root: "/docs/tax", exceptions: [], before: none, after: "list" },
    Subtree {
      root: "/home/papers",
      exceptions: ["/home/papers/tax"],
      before: "list",
      after: "grid",
    },
    Subtree { root: "/home/papers/tax", exceptions: [], before: "list", after: none },
  ]

  expect views.entries() == [
    Entry { path: "/", setting: :value("list") },
    Entry { path: "/docs-old", setting: :value("tiles") },
    Entry { path: "/home/papers", setting: :value("grid") },
    Entry { path: "/home/papers/tax", setting: :barrier },
  ]
}

test "settings that move beneath a pin are overruled, and kept" {
  var map = PathMap<Text>.new()
  map.apply([:pin("/vault", "locked"), :set("/a", "open"), :pin("/a/b", "shared")])
  expect map.apply([:move("/a", "/vault/a")]).subtrees == [
    Subtree { root: "/a", exceptions: ["/a/b"], before: "open", after: none },
    Subtree { root: "/a/b", exceptions: [], before: "shared", after: none },
  ]

  expect map.get("/vault/a/b") == "locked"
  map.clear("/vault")
  expect map.get("/vault/a") == "open"
  expect map.lookup("/vault/a/b") == Entry { path: "/vault/a/b", setting: :pin("shared") }
}

test "a move may go up, onto the paths that it leaves, but not down into itself" {
  var map = PathMap<Int>.new()
  map.apply([:set("/a/b", 1), :set("/a/b/b", 2)])
  expect map.apply([:move("/a/b", "/a")]).subtrees == [
    Subtree { root: "/a", exceptions: ["/a/b"], before: none, after: 1 },
    Subtree { root: "/a/b", exceptions: ["/a/b/b"], before: 1, after: 2 },
  ]

  expect map.entries()
    == [Entry { path: "/a", setting: :value(1) }, Entry { path: "/a/b", setting: :value(2) }]
  expect map.apply([:move("/a", "/a/b")]) fails Refusal { reason: :beneath_source, .. }
  expect map.apply([:move("/", "/x")]) fails Refusal { reason: :beneath_source, .. }
}

test "a refused step refuses the whole batch" {
  var map = PathMap<Int>.new()
  map.apply([:set("/a", 1), :set("/b/c", 2)])
  steps: List<Step<Int>> = [:set("/z", 9), :move("/a", "/b")]
  refusal = Refusal { position: 1, source: "/a", destination: "/b", reason: :occupied }
  expect map.apply(steps) fails applied and applied == refusal
  expect map.setting_at("/z") is none
  expect map.preview(steps) fails previewed and previewed == refusal
  expect "{refusal}"
    == "the step at index 1 can't move /a to /b: there's a setting on the destination or beneath it"
}

fn two_folders() -> PathMap<Text> {
  var map = PathMap<Text>.new()
  map.apply([:set("/a", "x"), :set("/b", "y"), :block("/b/c")])
  map
}

test "two folders swap by way of a third, which isn't reported" {
  var map = two_folders()
  report = map.apply([:move("/a", "/t"), :move("/b", "/a"), :move("/t", "/b")])
  expect map.entries() == [
    Entry { path: "/a", setting: :value("y") },
    Entry { path: "/a/c", setting: :barrier },
    Entry { path: "/b", setting: :value("x") },
  ]

  expect report.subtrees == [
    Subtree { root: "/a", exceptions: ["/a/c"], before: "x", after: "y" },
    Subtree { root: "/a/c", exceptions: [], before: "x", after: none },
    Subtree { root: "/b", exceptions: ["/b/c"], before: "y", after: "x" },
    Subtree { root: "/b/c", exceptions: [], before: none, after: "x" },
  ]

  expect not report.covers("/t")
}

test "an earlier move can occupy a destination, and the first refusal is the one that's given" {
  var map = two_folders()
  expect map.apply([:move("/a", "/t"), :move("/b", "/t"), :move("/b", "/b/x")]) fails refusal
    and refusal == Refusal { position: 1, source: "/b", destination: "/t", reason: :occupied }
  expect map.entries() == two_folders().entries()
}

test "a removal makes room for a move" {
  var map = PathMap<Int>.new()
  map.apply([:set("/a", 1), :set("/b/c", 2)])
  expect map.apply([:remove("/b"), :move("/a", "/b")]).subtrees == [
    Subtree { root: "/a", exceptions: [], before: 1, after: none },
    Subtree { root: "/b", exceptions: ["/b/c"], before: none, after: 1 },
    Subtree { root: "/b/c", exceptions: [], before: 2, after: 1 },
  ]

  expect map.entries() == [Entry { path: "/b", setting: :value(1) }]
}

test "a move of nothing is refused for the same reasons" {
  var map = PathMap<Int>.new()
  map.apply([:pin("/", 1), :block("/b/c")])
  expect map.apply([:move("/a", "/b")]) fails Refusal { reason: :occupied, .. }
  expect map.apply([:move("/a", "/a/b")]) fails refusal
    and "{refusal}"
      == "the step at index 0 can't move /a to /a/b: the destination is beneath the source"
}

test "a move goes by whole names" {
  var map = PathMap<Int>.new()
  map.apply([:set("/é/ü", 1), :set("/éa", 2), :set("/bc", 3), :move("/é", "/b")])
  expect map.entries().map(entry => "{entry.path}") == ["/b/ü", "/bc", "/éa"]
}
