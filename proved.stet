// Rules about several calls. This file is only here for its proofs, and users can't import it.

import ./inherited { PathMap, TreePath }
import ./paths

// A map that's saved by `entries`, with its paths as text, and is loaded by `put`, has the settings
// that it had.
pub fn save_and_load(map: PathMap<Int>) -> PathMap<Int> {
  claim succeeds and every path: TreePath { result.setting_at(path) == map.setting_at(path) }

  saved = map.entries()
  var loaded = PathMap<Int>.new()
  for at, entry in saved {
    invariant every path: TreePath {
      loaded.setting_at(path) is none or loaded.setting_at(path) == map.setting_at(path)
    }

    invariant every done in saved[..at] { loaded.setting_at(done.path) is not none }

    path = TreePath.parse("{entry.path}")
    proof paths.paths_go_by_names(path, entry.path)
    loaded.put(path, entry.setting)
  }

  loaded
}

// Putting back what `tidy` returned undoes it.
pub fn tidy_and_undo(edit map: PathMap<Int>) {
  claim every path: TreePath { map.setting_at(path) == (old map).setting_at(path) }

  removed = map.tidy()
  for at, entry in removed {
    invariant every path: TreePath {
      map.setting_at(path) == (old map).setting_at(path)
        or any later in at..removed.size { removed[later].path == path }
    }

    map.put(entry.path, entry.setting)
  }
}
