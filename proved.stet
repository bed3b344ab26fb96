// Rules about several calls, and about particular types of value. This file is only here for its
// proofs, and users can't import it.

// This covers the whole package, without asking users to prove it for their own types.
must only panic explicitly

import ./demo/replacing { steps_to_replace }
import ./inherited { PathMap, Step, TreePath }
import ./paths

// A map that's saved by `entries`, with its paths as text, and is loaded by `put`, has the settings
// that it had.
fn save_and_load<V: Equal + Copy + Owned>(map: PathMap<V>) -> PathMap<V> {
  claim succeeds
    and every path: TreePath { identical(result.setting_at(path), map.setting_at(path)) }

  saved = map.entries()
  var loaded = PathMap<V>.new()
  for at, entry in saved {
    invariant every path: TreePath {
      loaded.setting_at(path) is none or identical(loaded.setting_at(path), map.setting_at(path))
    }

    invariant every done in saved[..at] { loaded.setting_at(done.path) is not none }

    path = TreePath.parse("{entry.path}")
    proof paths.paths_go_by_names(path, entry.path)
    loaded.put(path, entry.setting)
  }

  loaded
}

// Putting back what `tidy` returned undoes it.
fn tidy_and_undo<V: Equal + Copy + Owned>(edit map: PathMap<V>, sparing: [TreePath]) {
  claim every path: TreePath { identical(map.setting_at(path), (old map).setting_at(path)) }

  removed = map.tidy(sparing)
  for at, entry in removed {
    invariant every path: TreePath {
      identical(map.setting_at(path), (old map).setting_at(path))
        or any later in at..removed.size { removed[later].path == path }
    }

    map.put(entry.path, entry.setting)
  }
}

// Sparing is no excuse to leave other settings: clearing any one of them would change some value.
fn tidy_and_clear<V: Equal + Copy + Owned>(
  edit map: PathMap<V>,
  sparing: [TreePath],
  path: TreePath,
) -> PathMap<V> {
  claim if map.setting_at(path) is not none and not sparing.any(top => top.contains(path)) {
    any other: TreePath { result.get(other) != map.get(other) }
  }

  map.tidy(sparing)
  var cleared = copy map
  cleared.clear(path)
  proof cleared.clearing_shows(map, path)
  cleared
}

// The differences are never refused, and applying them gives a map the other's settings.
fn reload<V: Equal + Copy + Owned>(edit map: PathMap<V>, other: PathMap<V>) {
  claim succeeds and every path: TreePath {
    identical(map.setting_at(path), other.setting_at(path))
      or map.setting_at(path) == other.setting_at(path)
  }

  steps = map.differences(other)
  spec listed = steps
  map.apply(steps)
  prove every path: TreePath {
    identical(map.setting_at(path), other.setting_at(path))
      or map.setting_at(path) == other.setting_at(path)
  } by {
    (old map).differences_take_effect(other, listed, path)
  }
}

// Each path on or beneath the destination has the setting, or lack of one, that was in the same
// place relative to the source. This goes by names, and not by the rule for a step.
spec fn has_landed<V: Equal + Copy + Owned>(
  map: PathMap<V>,
  was: PathMap<V>,
  source: TreePath,
  destination: TreePath,
) -> Bool {
  every path: TreePath {
    every moved: TreePath {
      if paths.is_moved(path, source, destination, moved) {
        identical(map.setting_at(moved), was.setting_at(path))
      }
    }
  }
}

// A move never loses or overwrites a setting.
fn move<V: Equal + Copy + Owned>(edit map: PathMap<V>, source: TreePath, destination: TreePath) {
  // One that's outside the source stays where it is,
  claim every path: TreePath {
    if (old map).setting_at(path) is not none and not source.contains(path) {
      identical(map.setting_at(path), (old map).setting_at(path))
    }
  }

  // and each of the others is in the same place relative to the destination.
  claim if succeeds { has_landed(map, old map, source, destination) }

  steps: List<Step<V>> = [:move(source, destination)]
  spec listed = steps
  map.apply(steps)
  prove listed[..0].is_empty() and (old map).accepts(listed, end: 1)
  proof paths.moving_goes_by_names(source, destination)
}

// README.md's advice for an occupied move replaces the destination, and loses nothing else.
fn replace_by_move<V: Equal + Copy + Owned>(
  edit map: PathMap<V>,
  source: TreePath,
  destination: TreePath,
) {
  claim fails == (source.contains(destination) and source != destination)

  // A setting that's outside both stays where it is,
  claim every path: TreePath {
    if fails or not (source.contains(path) or destination.contains(path)) {
      identical(map.setting_at(path), (old map).setting_at(path))
    }
  }

  // and the destination has just the settings that the source had.
  claim if succeeds { has_landed(map, old map, source, destination) }

  steps = steps_to_replace(map, source, destination)
  proof map.replacement_takes_effect(steps, source, destination)
  map.apply(steps)
  proof paths.moving_goes_by_names(source, destination)
}

// A generic function is proved for the types that it's called with, so this calls them all.
fn use_every_method<V: Equal + Copy + Owned>(take start: PathMap<V>, path: TreePath, value: V) {
  var map = start
  _ = (map.get(path), map.lookup(path), map.setting_at(path), map.entries())
  _ = save_and_load(map)
  tidy_and_undo(edit map, [path])
  _ = tidy_and_clear(edit map, [path], TreePath.root())

  report = map.set(path, value)
  _ = (report.covers(path), report.covers_each([path]), report.is_empty())
  map.pin(path, value)
  map.block(path)
  map.clear(path)
  move(edit map, path, TreePath.root()) catch refusal { _ = "{refusal}" }
  replace_by_move(edit map, path, TreePath.root()) catch _ {}
  reload(edit map, PathMap<V>.new())
}

pub fn prove_for_each_type(
  path: TreePath,
  counts: (PathMap<Int>, Int),
  texts: (PathMap<Text>, Text),
  limits: (PathMap<Int?>, Int?),
  numbers: (PathMap<F64>, F64),
) {
  claim terminates

  use_every_method(counts.0, path, counts.1)
  use_every_method(texts.0, path, texts.1)
  use_every_method(limits.0, path, limits.1)
  use_every_method(numbers.0, path, numbers.1)
}

pub fn use_every_path_method(text: Str, separator: Ascii, other: TreePath) {
  claim terminates

  path = TreePath.parse(text, separator)
  _ = (path.parent(), path.names(), path.contains(other), "{path}", path.child(text))
}

// `==` is exact for these, so tidying leaves each path with the very value that it had.
pub fn tidy_exactly(edit texts: PathMap<Text>, edit limits: PathMap<Int?>, sparing: [TreePath]) {
  claim every path: TreePath { identical(texts.get(path), (old texts).get(path)) }
  claim every path: TreePath { identical(limits.get(path), (old limits).get(path)) }

  texts.tidy(sparing)
  limits.tidy(sparing)
}

// The sign of a zero is all that tidying can change about a float.
pub fn tidy_floats(edit map: PathMap<F64>, sparing: [TreePath]) {
  claim every path: TreePath {
    identical(map.get(path), (old map).get(path))
      or map.get(path) == 0.0 and (old map).get(path) == 0.0
  }

  map.tidy(sparing)
}
