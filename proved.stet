// Rules about several calls, and about particular types of value. This file is only here for its
// proofs, and users can't import it.

// This covers the whole package, without asking users to prove it for their own types.
must only panic explicitly

import ./inherited { PathMap, TreePath }
import ./paths

// A map that's saved by `entries`, with its paths as text, and is loaded by `put`, has the settings
// that it had.
pub fn save_and_load(map: PathMap<Int>) -> PathMap<Int> {
  claim succeeds and every path: TreePath { result.setting_at(path) == map.setting_at(path) }

  saved = map.entries()
  var loaded = PathMap<Int>.new()
  for at, entry in saved {
    invariant every path: TreePath {
      loaded.setting_at(path) is none or loaded.setting_at(path) == map.setting_at(path)
    }

    invariant every done in saved[..at] { loaded.setting_at(done.path) is not none }

    path = TreePath.parse("{entry.path}")
    proof paths.paths_go_by_names(path, entry.path)
    loaded.put(path, entry.setting)
  }

  loaded
}

// Putting back what `tidy` returned undoes it.
pub fn tidy_and_undo(edit map: PathMap<Int>) {
  claim every path: TreePath { map.setting_at(path) == (old map).setting_at(path) }

  removed = map.tidy()
  for at, entry in removed {
    invariant every path: TreePath {
      map.setting_at(path) == (old map).setting_at(path)
        or any later in at..removed.size { removed[later].path == path }
    }

    map.put(entry.path, entry.setting)
  }
}

// A generic function is proved for the types that it's called with, so this calls them all.
fn use_every_method<V: Equal + Copy + Owned>(path: TreePath, value: V) {
  var map = PathMap<V>.new()
  map.set(path, value)
  map.pin(path, value)
  map.block(path)
  map.clear(path)
  map.tidy()
  _ = (map.get(path), map.lookup(path), map.setting_at(path), map.entries())
}

pub fn prove_for_other_types(path: TreePath, text: Text, limit: Int?, number: F64) {
  use_every_method(path, text)
  use_every_method(path, limit)
  use_every_method(path, number)
}

// `==` is exact for these, so tidying leaves each path with the very value that it had.
pub fn tidy_exactly(edit texts: PathMap<Text>, edit limits: PathMap<Int?>) {
  claim every path: TreePath { identical(texts.get(path), (old texts).get(path)) }
  claim every path: TreePath { identical(limits.get(path), (old limits).get(path)) }

  texts.tidy()
  limits.tidy()
}

// The sign of a zero is all that tidying can change about a float.
pub fn tidy_floats(edit map: PathMap<F64>) {
  claim every path: TreePath {
    identical(map.get(path), (old map).get(path))
      or map.get(path) == 0.0 and (old map).get(path) == 0.0
  }

  map.tidy()
}
