import inherited { PathMap, Subtree }

import ./helpers { apply, build, check_report }
import ./model { Color, Edit, Model, actions, probes, small_worlds }

test "a report leaves out the subtrees that have their own settings" {
  var map = PathMap<Int>.new()
  map.set("/a/b", 2)
  map.set("/a/b/c", 3)
  map.block("/a/d/e")
  map.set("/ab", 4)
  expect map.set("/a", 1).subtrees
    == [Subtree { root: "/a", exceptions: ["/a/b", "/a/d/e"], before: none, after: 1 }]
}

test "an edit that changes no value has an empty report" {
  var map = PathMap<Int>.new()
  expect map.block("/a").is_empty()
  expect map.clear("/b").is_empty()
  map.set("/", 1)
  expect map.set("/b", 1).is_empty()
  expect map.pin("/b", 1).is_empty()
  expect map.pin("/b/c", 2).is_empty()
}

test "a pin's report can start again inside an exception" {
  var map = PathMap<Int>.new()
  map.set("/a/b", 1)
  map.set("/a/b/c", 2)
  map.set("/a/b/c/d", 2)
  expect map.pin("/a", 1).subtrees == [
    Subtree { root: "/a", exceptions: ["/a/b"], before: none, after: 1 },
    Subtree { root: "/a/b/c", exceptions: [], before: 2, after: 1 },
  ]
}

test "lifting a pin hands over to the next one down" {
  var map = PathMap<Int>.new()
  map.pin("/", 1)
  map.pin("/a", 2)
  map.set("/a/b", 1)
  expect map.set("/", 1).subtrees == [Subtree { root: "/a", exceptions: [], before: 1, after: 2 }]
}

test "each edit's report agrees with the model" (edits: [Edit]) {
  var map = PathMap<Color>.new(), plain = Model {}
  places = probes(edits)
  for an_edit in edits { check_edit(edit map, edit plain, an_edit, places) }
}

test "every edit of every small map agrees with the model" {
  for edits in small_worlds() {
    (map, plain) = build(edits)
    places = probes(edits)
    for earlier in edits {
      for action in actions {
        var edited = copy map, edited_plain = copy plain
        check_edit(edit edited, edit edited_plain, Edit { ..earlier, action }, places)
      }
    }
  }
}

fn check_edit(edit map: PathMap<Color>, edit plain: Model, an_edit: Edit, places: [List<Text>]) {
  was = copy plain
  plain.apply(an_edit)
  check_report(apply(edit map, an_edit), was, plain, places)
}
