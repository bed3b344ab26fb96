import inherited { Entry, PathMap, Step, Subtree }

import ./helpers { build, check_report, entries_of, path_of }
import ./model { Color, Edit, probes_around }

test "a preview gives the report that applying does, and changes nothing" {
  var levels = PathMap<Text>.new()
  levels.set("/", "warn")
  levels.set("/app/db", "debug")
  steps: List<Step<Text>> = [:clear("/app/db"), :set("/app", "debug")]
  report = levels.preview(steps)
  expect report.subtrees
    == [Subtree { root: "/app", exceptions: ["/app/db"], before: "warn", after: "debug" }]
  expect levels.get("/app") == "warn"
  expect levels.apply(steps) == report
  expect levels.get("/app") == "debug"
}

test "what changes and changes back isn't reported" {
  var levels = PathMap<Text>.new()
  levels.set("/", "warn")
  report = levels.apply([:pin("/", "error"), :set("/a", "debug"), :set("/", "warn"), :clear("/a")])
  expect report.is_empty() and levels.apply([]).is_empty()
  expect levels.entries() == [Entry { path: "/", setting: :value("warn") }]
}

test "a batch agrees with the model" (edits: [Edit], batch: [Edit]) {
  (original, was) = build(edits)
  var map = copy original, plain = copy was
  for step in batch { plain.apply(step) }

  steps = batch.map(step => step_of(step))
  report = map.apply(steps)
  expect original.preview(steps) == report
  expect map.entries() == entries_of(plain)
  check_report(report, was, plain, probes_around(was.actions.keys() + plain.actions.keys()))
}

fn step_of(step: Edit) -> Step<Color> {
  path = path_of(step.names())
  match step.action {
    :set(color) => :set(path, color)
    :block => :block(path)
    :pin(color) => :pin(path, color)
    :clear => :clear(path)
  }
}
