// A map over hierarchical paths, in which a path inherits the nearest value from above.
//
// The shallowest pin on a path or above it wins. Otherwise the nearest value or barrier decides.

// There's no `must only panic explicitly` here on purpose. It would have each user prove the claims
// for their own type of value, and they may not be true of one that defines its own `==`.
// proved.stet has that line instead.
pub module

part map/batches
part map/differences
part map/edits
part map/lookups
part map/outlining
part map/sketches
part map/steps
part map/tidying
part proofs/comparisons
part proofs/differences
part proofs/edits
part proofs/lookups
part proofs/outlining
part proofs/replacing
part proofs/reports
part proofs/sketches
part proofs/steps
part proofs/storage
part proofs/tidying
part specs/batches
part specs/differences
part specs/edits
part specs/keys
part specs/lookups
part specs/reports
part specs/tidying

import sorted { SortedMap }

import ./outlines { Outline }
import ./paths
import ./reports { is_same }

pub type TreePath = paths.TreePath
pub type InvalidName = paths.InvalidName
pub type Report<V> = reports.Report<V>
pub type Subtree<V> = reports.Subtree<V>

// What's set on one path.
pub type Setting<V> =
  | value(V)  // Inherited until a deeper setting takes over.
  | barrier   // Leaves no value until a deeper setting takes over.
  | pin(V)    // Overrules every deeper setting.

// The value that a path gets if this setting decides it.
pub fn Setting.given(self) -> read V? {
  claim match self {
    :value(value) | :pin(value) => identical(result, some(value))
    :barrier => result is none
  }

  match self {
    :value(value) | :pin(value) => value
    :barrier => none
  }
}

// A setting, and the path that it's on.
pub data Entry<V> { path: TreePath, setting: Setting<V> }

pub type PathMap<V: Equal + Copy + Owned> { settings: SortedMap<Text, Setting<V>> }
  claim @settings.is_valid()
  claim every entry in @settings.entries() { paths.is_key(entry.key) }

pub fn PathMap.new() -> PathMap<V> {
  claim every path: TreePath { result.setting_at(path) is none }

  PathMap { settings: SortedMap.new() }
}

// What's set on this very path, even if a pin overrules it.
pub fn PathMap.setting_at(self, path: TreePath) -> read Setting<V>? {
  from self
  claim identical(result, @stored(path.key))

  @settings.get(path.key)
}

// A copy of all the settings, each followed by those beneath it.
pub fn PathMap.entries(self) -> List<Entry<V>> {
  claim every entry in result { identical(@setting_at(entry.path), some(entry.setting)) }
  claim every path: TreePath {
    if @setting_at(path) is not none { result.any(entry => entry.path == path) }
  }

  claim paths.is_in_tree_order(result.map(entry => entry.path))

  listed = @settings.iter().map((key, setting) => Entry { path: TreePath.of_key(key), setting })
  proof @lists_every_setting(listed)
  listed
}

// Replaces the path's own setting with no report, and returns the one that it had.
fn PathMap.store(edit self, path: TreePath, take setting: Setting<V>?) -> ignorable Setting<V>? {
  claim @differs_only_at(old self, path.key) and identical(@stored(path.key), old setting)
  claim identical(result, (old self).stored(path.key))

  match take setting {
    some(given) => @settings.put(path.key, given)
    none => @settings.remove(path.key)
  }
}
