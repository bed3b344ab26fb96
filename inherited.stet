// A map over hierarchical paths, in which a path inherits the nearest value from above.
//
// The shallowest pin on a path or above it wins. Otherwise the nearest value or barrier decides.

// There's no `must only panic explicitly` here on purpose. It would have each user prove the claims
// for their own type of value, and they may not be true of one that defines its own `==`.
// proved.stet has that line instead.
pub module

part batches
part map/edits
part map/lookups
part proofs/comparisons
part proofs/edits
part proofs/lookups
part proofs/sketches
part proofs/steps
part proofs/tidying

import sorted { SortedMap }

import ./outlines { Outline }
import ./paths
import ./reports { is_same }

pub type TreePath = paths.TreePath
pub type InvalidName = paths.InvalidName
pub type Report<V> = reports.Report<V>
pub type Subtree<V> = reports.Subtree<V>

// What's set on one path.
pub type Setting<V> =
  | value(V)  // Inherited until a deeper setting takes over.
  | barrier   // Leaves no value until a deeper setting takes over.
  | pin(V)    // Overrules every deeper setting.

// The value that a path gets if this setting decides it.
pub fn Setting.given(self) -> read V? {
  claim match self {
    :value(value) | :pin(value) => identical(result, some(value))
    :barrier => result is none
  }

  match self {
    :value(value) | :pin(value) => value
    :barrier => none
  }
}

// A setting, and the path that it's on.
pub data Entry<V> { path: TreePath, setting: Setting<V> }

pub type PathMap<V: Equal + Copy + Owned> { settings: SortedMap<Text, Setting<V>> }
  claim @settings.is_valid()
  claim every entry in @settings.entries() { paths.is_key(entry.key) }

pub fn PathMap.new() -> PathMap<V> {
  claim every path: TreePath { result.setting_at(path) is none }

  PathMap { settings: SortedMap.new() }
}

// What's set on this very path, even if a pin overrules it.
pub fn PathMap.setting_at(self, path: TreePath) -> read Setting<V>? {
  from self
  claim identical(result, @stored(path.key))

  @settings.get(path.key)
}

// A copy of all the settings, each followed by those beneath it.
pub fn PathMap.entries(self) -> List<Entry<V>> {
  claim every entry in result { identical(@setting_at(entry.path), some(entry.setting)) }
  claim every path: TreePath {
    if @setting_at(path) is not none { result.any(entry => entry.path == path) }
  }

  claim paths.is_in_tree_order(result.map(entry => entry.path))

  listed = @settings.iter().map((key, setting) => Entry { path: TreePath.of_key(key), setting })
  proof @lists_every_setting(listed)
  listed
}

// Replaces the path's own setting with no report, and returns the one that it had.
fn PathMap.store(edit self, path: TreePath, take setting: Setting<V>?) -> ignorable Setting<V>? {
  claim @differs_only_at(old self, path.key) and identical(@stored(path.key), old setting)
  claim identical(result, (old self).stored(path.key))

  match take setting {
    some(given) => @settings.put(path.key, given)
    none => @settings.remove(path.key)
  }
}

// Removes the settings that make no difference to any path's value now, and returns them in the
// order of `entries`. That includes a barrier with no value above it to block, a pin that repeats
// the value from above it, and what a pin overrules, though each could have mattered to a later
// edit. To keep one, spare its path.
//
// The settings on or beneath a path in `sparing` stay as they are. So does a pin above one of them,
// if that setting would give its path another value once the pin was gone.
pub fn PathMap.tidy(edit self, sparing: [TreePath] = []) -> ignorable List<Entry<V>> {
  // No path's value changes.
  claim every path: TreePath { is_same(@get(path), (old self).get(path)) }

  // A spared setting stays as it is.
  claim every path: TreePath {
    if is_spared(path, sparing) { identical(@setting_at(path), (old self).setting_at(path)) }
  }

  // Each other one that's left gives its path a value that it wouldn't inherit, or is a pin that
  // keeps a spared setting from changing a value.
  claim every path: TreePath {
    if @setting_at(path) is not none and not is_spared(path, sparing) {
      match path.parent() {
        some(parent) => @get(path) != @get(parent)
          or any below: TreePath { is_spared(below, sparing) and @holds_back(path, below) }
        none => @get(path) is not none
      }
    }
  }

  // None of those is overruled, or was before.
  claim every path: TreePath {
    if @setting_at(path) is not none and not is_spared(path, sparing) {
      @decides(path, path) and (old self).decides(path, path)
    }
  }

  // A setting is either left as it was, or removed and returned.
  claim every entry in result {
    @setting_at(entry.path) is none
      and identical((old self).setting_at(entry.path), some(entry.setting))
  }

  claim every path: TreePath {
    identical(@setting_at(path), (old self).setting_at(path))
      or result.any(entry => entry.path == path)
  }

  claim paths.is_in_tree_order(result.map(entry => entry.path))

  outline = @outline(TreePath.root())
  removable = @find_removable(outline, sparing)
  var removed = List<Entry<V>>()
  for at, path in outline.paths {
    invariant @settings.is_valid()
      and every entry in @settings.entries() { paths.is_key(entry.key) }
    invariant every key: Text {
      if removed.any(entry => entry.path.key == key) {
        @settings.value_of(key) is none
      } else {
        identical(@settings.value_of(key), (old self).stored(key))
      }
    }

    invariant every entry in removed {
      (old self).is_removable(entry.path.key, sparing)
        and identical((old self).stored(entry.path.key), some(entry.setting))
    }

    invariant every done in outline.paths[..at] {
      if (old self).is_removable(done.key, sparing) { @settings.value_of(done.key) is none }
    }

    invariant outlines.is_ascending(removed.map(entry => entry.path))
    invariant every entry in removed {
      every later in at..outline.paths.size { entry.path < outline.paths[later] }
    }

    if not removable[at] { continue }
    if @settings.remove(path.key) is some(setting) { removed.push(Entry { path, setting }) }
  }

  proof @tidying_is_right(old self, sparing)
  proof outlines.sorting_gives_tree_order(removed.map(entry => entry.path))
  removed
}

pub spec fn is_spared(path: TreePath, sparing: [TreePath]) -> Bool {
  any top in sparing { top.contains(path) }
}

// The pin is the only one above the setting that's below it, which gives a different value.
pub spec fn PathMap.holds_back(self, pin: TreePath, below: TreePath) -> Bool {
  @setting_at(pin) is some(:pin(value))
    and @setting_at(below) is some(setting)
    and setting.given() != some(value)
    and every above: TreePath {
      (above.contains(below) and above != below and @setting_at(above) is some(:pin(_)))
        == (above == pin)
    }
}

// Whether tidying should leave each path in an outline of the whole map without a setting.
fn PathMap.find_removable(self, outline: Outline, sparing: [TreePath]) -> List<Bool> {
  proved require @is_outlined_by(outline) and outline.paths[0] == TreePath.root()
  claim result.size == outline.paths.size
  claim every at in 0..result.size { result[at] == @is_removable(outline.paths[at].key, sparing) }

  var removable = @find_needless(outline)
  if sparing.is_empty() { return removable }

  spared = outline.within(sparing)
  candidates = @candidates(outline)
  found = deciders(outline, candidates, top: 0)
  var pinned = List<Bool>()  // Whether there's a spared pin on each path or above it.
  for at, parent in outline.parents {
    invariant pinned.size == at and every done in 0..at {
      pinned[done] == @has_spared_pin(outline.paths[done].key, sparing)
    }

    invariant @is_removable_so_far(outline, sparing, removable, at)

    proof {
      @spared_pin_follows_parent(outline, sparing, at)
      @decider_is_overruling_pin(outline, candidates, found, at)
    }

    is_shielded = parent is some(above) and pinned[above]
    pinned.push(is_shielded or spared[at] and candidates[at] is some(:pin(_)))
    if not spared[at] { continue }
    removable[at] = false

    // If a pin overrules this setting, removing the pin mustn't bring back a different value.
    decider = found[at]
    if is_shielded or decider >= at or not removable[decider] { continue }
    if candidates[at]?.given() != candidates[decider]?.given() { removable[decider] = false }
  }

  removable
}

// Whether each path in an outline of the whole map could do without a setting.
fn PathMap.find_needless(self, outline: Outline) -> List<Bool> {
  proved require @is_outlined_by(outline) and outline.paths[0] == TreePath.root()
  claim result.size == outline.paths.size
  claim every at in 0..result.size { result[at] == @is_needless(outline.paths[at].key) }

  candidates = @candidates(outline)
  found = deciders(outline, candidates, top: 0)
  var needless = List<Bool>()
  for at, parent in outline.parents {
    proof {
      @decider_is_right(outline, candidates, 0, found, at)
      @decider_is_right(outline, candidates, 0, found, parent else 0)
      @follows_parent(outline, at)
    }

    from_above = if parent is some(above) { candidates[found[above]] } else { none }
    is_overruled = from_above is some(:pin(_))
    needless.push(is_overruled or candidates[found[at]]?.given() == from_above?.given())
  }

  needless
}

// The top path, and each one beneath it that has a setting.
fn PathMap.outline(self, top: TreePath) -> Outline {
  claim result.paths[0] == top and @is_outlined_by(result)

  // This shows that each key is a path's. Without it, the search for that takes half a minute.
  proof {
    @settings.is_ascending_when_valid()
    prefix_selects(@settings.entries(), top.key)
  }

  within = sorted.with_prefix(@settings.iter(), top.key)
  var listed = within.map((key, _) => TreePath.of_key(key))
  proof @prefix_finds_subtree(top, listed)
  spec found = listed
  if listed.first() != top { listed.insert(0, top) }
  proof @top_comes_first(top, found, listed)
  Outline.new(listed)
}

// The settings that could decide the outline's paths: each one's own, and then the one that the top
// would inherit. They're borrowed, since a pin's value may be large and decide many paths.
fn PathMap.candidates(self, outline: Outline) -> List<read Setting<V>?> {
  from self
  claim result.size == outline.paths.size + 1 and @has_candidates(outline, result, top: 0)

  top = outline.paths[0]
  proof @inherits_from_parent(top)
  var found = outline.paths.map(path => @setting_at(path))
  found.push(if top.parent() is some(parent) { @decision(parent)?.setting } else { none })
  found
}

// The position of the candidate that decides each of the outline's paths, if the top's own setting
// is the one at `top`. This doesn't start from the root each time, as `get` would.
fn deciders<V>(outline: Outline, candidates: [read Setting<V>?], top: Size) -> List<Size> {
  proved require outline.paths.size < candidates.size and top < candidates.size
  claim result.size == outline.paths.size and are_deciders(outline, candidates, top, result)

  var found = List<Size>()
  for at, parent in outline.parents {
    invariant found.size == at and are_deciders(outline, candidates, top, found)

    (above, own) = match parent {
      some(position) => (found[position], at)
      none => (outline.paths.size, top)
    }

    is_inherited = candidates[above] is some(:pin(_)) or candidates[own] is none
    found.push(if is_inherited { above } else { own })
  }

  found
}
