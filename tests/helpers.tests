// Makes the model's edits on a real map, and compares the two.

import inherited { Entry, PathMap, Report, Setting, Step, TreePath }

import ./model { Action, Change, Color, Edit, Model, Place, is_spared, names_of, probes }

pub fn path_of(names: [Text]) -> TreePath {
  TreePath.parse(names.join("/")) catch _ { panic("the model's names are valid") }
}

pub fn path_at(place: Place) -> TreePath { path_of(names_of(place)) }

// `value_of` gives the value that stands for each of the model's colors.
pub fn setting_of<V>(action: Action, value_of: fn(Color) -> V) -> Setting<V>? {
  match action {
    :set(color) => :value(value_of(color))
    :block => :barrier
    :pin(color) => :pin(value_of(color))
    :clear => none
  }
}

pub fn step_of<V>(change: Change, value_of: fn(Color) -> V) -> Step<V> {
  match change {
    :plain(Edit { place, action }) => match action {
      :set(color) => :set(path_at(place), value_of(color))
      :block => :block(path_at(place))
      :pin(color) => :pin(path_at(place), value_of(color))
      :clear => :clear(path_at(place))
    }
    :remove(place) => :remove(path_at(place))
    :move(source, destination) => :move(path_at(source), path_at(destination))
  }
}

pub fn apply(edit map: PathMap<Color>, an_edit: Edit) -> Report<Color> {
  path = path_at(an_edit.place)
  match an_edit.action {
    :set(color) => map.set(path, color)
    :block => map.block(path)
    :pin(color) => map.pin(path, color)
    :clear => map.clear(path)
  }
}

pub fn build(edits: [Edit]) -> (PathMap<Color>, Model) {
  var map = PathMap<Color>.new(), plain = Model {}
  for an_edit in edits {
    _ = apply(edit map, an_edit)
    plain.apply(an_edit)
  }

  (map, plain)
}

pub fn entries_of(plain: Model) -> List<Entry<Color>> {
  entries = plain.actions.filter_map((names, action) => {
    Entry { path: path_of(names), setting: try setting_of(action, color => color) }
  })

  entries.sorted_by(entry => copy entry.path)
}

pub fn check_tidying(edits: [Edit], sparing: [Place] = []) {
  (original, plain) = build(edits)
  var map = copy original, tidied = copy plain
  spared = sparing.map(place => path_at(place))
  removed = map.tidy(sparing: spared)
  tidied.tidy(sparing)
  expect map.entries() == entries_of(tidied)

  var spared_probes = List<TreePath>()
  for names in probes(edits) {
    path = path_of(names)
    expect map.get(path) == plain.value(names)
    if is_spared(names, sparing) {
      expect map.setting_at(path) == original.setting_at(path)
      spared_probes.push(path)
    }
  }

  // What was removed is returned once, in the order of `entries`.
  expect removed == original.entries().filter(entry => map.setting_at(entry.path) is none)

  // Each setting that's left is spared, or is needed by its own path or a spared one.
  for entry in map.entries() {
    if spared_probes.has(entry.path) { continue }
    var without = copy map
    without.clear(entry.path)
    expect without.get(entry.path) != map.get(entry.path)
      or spared_probes.any(path => without.get(path) != map.get(path))
  }

  expect map.tidy(sparing: spared).is_empty()

  // What was returned is enough to undo it.
  for entry in removed { map.put(entry.path, entry.setting) }
  expect map.entries() == original.entries()
}

pub fn check_report(report: Report<Color>, was: Model, plain: Model, places: [List<Text>]) {
  for names in places {
    path = path_of(names)
    (before, after) = (was.value(names), plain.value(names))
    expect report.covers(path) == (before != after)

    covering = report.subtrees.filter(subtree => subtree.covers(path))
    expect covering.size <= 1
    expect covering.all(subtree => subtree.before == before and subtree.after == after)
  }

  expect report.covers_each(places.map(names => path_of(names)))
    == places.map(names => was.value(names) != plain.value(names))

  check_is_concise(report)
}

// No subtree is empty, no exception is needless, and no two subtrees could be joined.
fn check_is_concise(report: Report<Color>) {
  expect report.subtrees.map(subtree => subtree.root).is_sorted()
  for subtree in report.subtrees {
    expect subtree.covers(subtree.root) and subtree.exceptions.is_sorted()
    for exception in subtree.exceptions {
      expect subtree.covers(exception.parent() else panic("the root is an exception"))
      expect subtree.exceptions.count(other => other == exception) == 1
      expect not report.subtrees.any(inner => {
        inner.root == exception and inner.before == subtree.before and inner.after == subtree.after
      })
    }
  }
}
