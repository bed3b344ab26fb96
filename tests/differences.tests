import inherited { PathMap, Subtree }

import ./helpers { build, path_at, step_of }
import ./model { Edit, names_of }

test "the differences go by each path's own setting, and applying them leaves none" {
  var mine = PathMap<Text>.new(), other = PathMap<Text>.new()
  mine.apply([:set("/", "warn"), :pin("/app", "error"), :set("/app/db", "debug"), :block("/tmp")])
  other.apply([:set("/", "warn"), :set("/app", "error"), :set("/app/db", "debug")])
  other.set("/web", "info")

  steps = mine.differences(other)
  expect steps == [:set("/app", "error"), :clear("/tmp"), :set("/web", "info")]
  expect mine.apply(steps).subtrees == [
    Subtree { root: "/app/db", exceptions: [], before: "error", after: "debug" },
    Subtree { root: "/tmp", exceptions: [], before: none, after: "warn" },
    Subtree { root: "/web", exceptions: [], before: "warn", after: "info" },
  ]

  expect mine.differences(other).is_empty()
}

test "a setting that's overruled differs too, though applying that reports nothing" {
  var mine = PathMap<Int>.new(), other = PathMap<Int>.new()
  mine.apply([:pin("/", 1), :set("/a", 2), :set("/a-", 2)])
  other.apply([:pin("/", 1), :pin("/a", 2), :block("/a/b")])
  steps = mine.differences(other)
  expect steps == [:clear("/a-"), :pin("/a", 2), :block("/a/b")]
  expect mine.preview(steps).is_empty()
}

test "the differences agree with the model" (my_edits: [Edit], other_edits: [Edit]) {
  set_time_limit(120s)
  (original, was) = build(my_edits)
  (other, wanted) = build(each(other_edits, my_edits + other_edits))
  edited = Set.of((my_edits + other_edits).map(an_edit => an_edit.place)).keys()
  expected = edited
    .map(place => Edit { place, action: wanted.action_at(names_of(place)) })
    .filter(an_edit => an_edit.action != was.action_at(an_edit.names()))
    .sorted_by(an_edit => path_at(an_edit.place))

  steps = original.differences(other)
  expect steps == expected.map(an_edit => step_of(:plain(an_edit), color => color))

  var mine = copy original
  mine.apply(steps)
  expect mine.entries() == other.entries()
}
