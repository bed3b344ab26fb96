import inherited { Entry, PathMap, Refusal, RefusalReason, Step, Subtree }

import ./helpers { build, check_report, entries_of, step_of }
import ./model { Change, Color, Edit, Model, Place, probes_around, small_worlds }

test "a preview gives the report that applying does, and changes nothing" {
  var levels = PathMap<Text>.new()
  levels.set("/", "warn")
  levels.set("/app/db", "debug")
  steps: List<Step<Text>> = [:clear("/app/db"), :set("/app", "debug")]
  report = levels.preview(steps)
  expect report.subtrees
    == [Subtree { root: "/app", exceptions: ["/app/db"], before: "warn", after: "debug" }]
  expect levels.get("/app") == "warn"
  expect levels.apply(steps) == report
  expect levels.get("/app") == "debug"
}

test "what changes and changes back isn't reported" {
  var levels = PathMap<Text>.new()
  levels.set("/", "warn")
  report = levels.apply([
    :pin("/", "error"),
    :set("/a", "debug"),
    :set("/", "warn"),
    :clear("/a"),
    :remove("/b"),
    :move("/c", "/d"),
    :move("/", "/"),
  ])

  expect report.is_empty() and levels.apply([]).is_empty()
  expect levels.entries() == [Entry { path: "/", setting: :value("warn") }]
}

test "removing a path takes all that's beneath it, even what's overruled" {
  var map = PathMap<Int>.new()
  map.apply([:pin("/a", 1), :set("/a/b", 2), :block("/a/b/c"), :set("/a-", 3), :set("/ab", 4)])
  expect map.apply([:remove("/a")]).subtrees
    == [Subtree { root: "/a", exceptions: [], before: 1, after: none }]
  expect map.entries().map(entry => "{entry.path}") == ["/a-", "/ab"]
}

test "a removal takes what earlier steps set, and not what later ones do" {
  var map = PathMap<Int>.new()
  map.apply([:set("/a/b", 1), :remove("/a"), :set("/a/c", 2), :remove("/nothing")])
  expect map.entries() == [Entry { path: "/a/c", setting: :value(2) }]
}

test "a batch agrees with the model" (edits: [Edit], batch: [Change]) {
  (map, plain) = build(edits)
  check_batch(map, plain, batch)
}

// Most long batches have a move that's refused, so this leaves those out.
test "a batch that isn't refused agrees with the model" (edits: [Edit], changes: [Change]) {
  (map, was) = build(edits)
  var plain = copy was, batch = List<Change>()
  for change in changes {
    plain.change(change) catch _ { continue }
    batch.push(change)
  }

  check_batch(map, was, batch)
}

test "every move and removal in every small map agrees with the model" {
  set_time_limit(120s)
  source: Place = each([], [:short], [:short, :short], [:longer])
  destinations: List<Place> = [[], [:short], [:short, :short], [:longer, :dashed]]
  for edits in small_worlds() {
    (map, plain) = build(edits)
    check_batch(map, plain, [:remove(source)])
    for destination in destinations { check_batch(map, plain, [:move(source, destination)]) }
  }
}

fn check_batch(original: PathMap<Color>, was: Model, batch: [Change]) {
  steps = batch.map(change => step_of(change, color => color))
  var map = copy original, plain = copy was
  for position, change in batch {
    plain.change(change) catch refused {
      :move(source, destination) = steps[position] else panic("only a move is refused")
      reason = RefusalReason.from_name(refused.name) else panic("the reasons have the same names")
      expected = Refusal { position, source, destination, reason }
      expect map.preview(steps) fails previewed and previewed == expected
      expect map.apply(steps) fails applied and applied == expected
      expect map.entries() == original.entries()
      return
    }
  }

  report = map.apply(steps)
  expect original.preview(steps) == report
  expect map.entries() == entries_of(plain)
  check_report(report, was, plain, probes_around(was.actions.keys() + plain.actions.keys()))
}
