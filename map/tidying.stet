// Removes the settings that make no difference.

part of inherited

// Removes the settings that make no difference to any path's value now, and returns them in the
// order of `entries`. That includes a barrier with no value above it to block, a pin that repeats
// the value from above it, and what a pin overrules, though each could have mattered to a later
// edit. To keep one, spare its path.
//
// The settings on or beneath a path in `sparing` stay as they are. So does a pin above one of them,
// if that setting would give its path another value once the pin was gone.
pub fn PathMap.tidy(edit self, sparing: [TreePath] = []) -> ignorable List<Entry<V>> {
  // No path's value changes.
  claim every path: TreePath { is_same(@get(path), (old self).get(path)) }

  // A spared setting stays as it is.
  claim every path: TreePath {
    if is_spared(path, sparing) { identical(@setting_at(path), (old self).setting_at(path)) }
  }

  // Each other one that's left gives its path a value that it wouldn't inherit, or is a pin that
  // keeps a spared setting from changing a value.
  claim every path: TreePath {
    if @setting_at(path) is not none and not is_spared(path, sparing) {
      match path.parent() {
        some(parent) => @get(path) != @get(parent)
          or any below: TreePath { is_spared(below, sparing) and @holds_back(path, below) }
        none => @get(path) is not none
      }
    }
  }

  // None of those is overruled, or was before.
  claim every path: TreePath {
    if @setting_at(path) is not none and not is_spared(path, sparing) {
      @decides(path, path) and (old self).decides(path, path)
    }
  }

  // A setting is either left as it was, or removed and returned.
  claim every entry in result {
    @setting_at(entry.path) is none
      and identical((old self).setting_at(entry.path), some(entry.setting))
  }

  claim every path: TreePath {
    identical(@setting_at(path), (old self).setting_at(path))
      or result.any(entry => entry.path == path)
  }

  claim paths.is_in_tree_order(result.map(entry => entry.path))

  outline = @outline(TreePath.root())
  removable = @find_removable(outline, sparing)
  var removed = List<Entry<V>>()
  for at, path in outline.paths {
    invariant @settings.is_valid()
      and every entry in @settings.entries() { paths.is_key(entry.key) }
    invariant every key: Text {
      if removed.any(entry => entry.path.key == key) {
        @settings.value_of(key) is none
      } else {
        identical(@settings.value_of(key), (old self).stored(key))
      }
    }

    invariant every entry in removed {
      (old self).is_removable(entry.path.key, sparing)
        and identical((old self).stored(entry.path.key), some(entry.setting))
    }

    invariant every done in outline.paths[..at] {
      if (old self).is_removable(done.key, sparing) { @settings.value_of(done.key) is none }
    }

    invariant outlines.is_ascending(removed.map(entry => entry.path))
    invariant every entry in removed {
      every later in at..outline.paths.size { entry.path < outline.paths[later] }
    }

    if not removable[at] { continue }
    if @settings.remove(path.key) is some(setting) { removed.push(Entry { path, setting }) }
  }

  proof @tidying_is_right(old self, sparing)
  proof outlines.sorting_gives_tree_order(removed.map(entry => entry.path))
  removed
}

// Whether tidying should leave each path in an outline of the whole map without a setting.
fn PathMap.find_removable(self, outline: Outline, sparing: [TreePath]) -> List<Bool> {
  proved require @is_outlined_by(outline) and outline.paths[0] == TreePath.root()
  claim result.size == outline.paths.size
  claim every at in 0..result.size { result[at] == @is_removable(outline.paths[at].key, sparing) }

  var removable = @find_needless(outline)
  if sparing.is_empty() { return removable }

  spared = outline.within(sparing)
  candidates = @candidates(outline)
  found = deciders(outline, candidates, top: 0)
  var pinned = List<Bool>()  // Whether there's a spared pin on each path or above it.
  for at, parent in outline.parents {
    invariant pinned.size == at and every done in 0..at {
      pinned[done] == @has_spared_pin(outline.paths[done].key, sparing)
    }

    invariant @is_removable_so_far(outline, sparing, removable, at)

    proof {
      @spared_pin_follows_parent(outline, sparing, at)
      @decider_is_overruling_pin(outline, candidates, found, at)
    }

    is_shielded = parent is some(above) and pinned[above]
    pinned.push(is_shielded or spared[at] and candidates[at] is some(:pin(_)))
    if not spared[at] { continue }
    removable[at] = false

    // If a pin overrules this setting, removing the pin mustn't bring back a different value.
    decider = found[at]
    if is_shielded or decider >= at or not removable[decider] { continue }
    if candidates[at]?.given() != candidates[decider]?.given() { removable[decider] = false }
  }

  removable
}

// Whether each path in an outline of the whole map could do without a setting.
fn PathMap.find_needless(self, outline: Outline) -> List<Bool> {
  proved require @is_outlined_by(outline) and outline.paths[0] == TreePath.root()
  claim result.size == outline.paths.size
  claim every at in 0..result.size { result[at] == @is_needless(outline.paths[at].key) }

  candidates = @candidates(outline)
  found = deciders(outline, candidates, top: 0)
  var needless = List<Bool>()
  for at, parent in outline.parents {
    proof {
      @decider_is_right(outline, candidates, 0, found, at)
      @decider_is_right(outline, candidates, 0, found, parent else 0)
      @follows_parent(outline, at)
    }

    from_above = if parent is some(above) { candidates[found[above]] } else { none }
    is_overruled = from_above is some(:pin(_))
    needless.push(is_overruled or candidates[found[at]]?.given() == from_above?.given())
  }

  needless
}
