// Removes the settings that make no difference.

part of inherited

// Removes the settings that make no difference to any path's value now, and returns them in the
// order of `entries`. That includes a barrier with no value above it to block, a pin that repeats
// the value from above it, and what a pin overrules, though each could have mattered to a later
// edit. To keep one, spare its path.
//
// The settings on or beneath a path in `sparing` stay as they are. So does a pin above one of them,
// if that setting would give its path another value once the pin was gone.
pub fn PathMap.tidy(edit self, sparing: [TreePath] = []) -> ignorable List<Entry<V>> {
  // No path's value changes.
  claim every path: TreePath { is_same(@get(path), (old self).get(path)) }

  // A spared setting stays as it is.
  claim every path: TreePath {
    if is_spared(path, sparing) { identical(@setting_at(path), (old self).setting_at(path)) }
  }

  // Each other one that's left gives its path a value that it wouldn't inherit, or is a pin that
  // keeps a spared setting from changing a value.
  claim every path: TreePath {
    if @setting_at(path) is not none and not is_spared(path, sparing) {
      match path.parent() {
        some(parent) => @get(path) != @get(parent)
          or any below: TreePath { is_spared(below, sparing) and @holds_back(path, below) }
        none => @get(path) is not none
      }
    }
  }

  // None of those is overruled, or was before.
  claim every path: TreePath {
    if @setting_at(path) is not none and not is_spared(path, sparing) {
      @decides(path, path) and (old self).decides(path, path)
    }
  }

  // A setting is either left as it was, or removed and returned.
  claim every entry in result {
    @setting_at(entry.path) is none
      and identical((old self).setting_at(entry.path), some(entry.setting))
  }

  claim every path: TreePath {
    identical(@setting_at(path), (old self).setting_at(path))
      or result.any(entry => entry.path == path)
  }

  claim paths.is_in_tree_order(result.map(entry => entry.path))

  outline = @outline(TreePath.root())
  removable = @find_removable(outline, sparing)
  var removed = List<Entry<V>>()
  for at, path in outline.paths {
    invariant @settings.is_valid()
      and every entry in @settings.entries() { paths.is_key(entry.key) }
    invariant every key: Text {
      if removed.any(entry => entry.path.key == key) {
        @settings.value_of(key) is none
      } else {
        identical(@settings.value_of(key), (old self).stored(key))
      }
    }

    invariant every entry in removed {
      (old self).is_removable(entry.path.key, sparing)
        and identical((old self).stored(entry.path.key), some(entry.setting))
    }

    invariant every done in outline.paths[..at] {
      if (old self).is_removable(done.key, sparing) { @settings.value_of(done.key) is none }
    }

    invariant outlines.is_ascending(removed.map(entry => entry.path))
    invariant every entry in removed {
      every later in at..outline.paths.size { entry.path < outline.paths[later] }
    }

    if not removable[at] { continue }
    if @settings.remove(path.key) is some(setting) { removed.push(Entry { path, setting }) }
  }

  proof @tidying_is_right(old self, sparing)
  proof outlines.sorting_gives_tree_order(removed.map(entry => entry.path))
  removed
}

// Whether tidying should leave each path in an outline of the whole map without a setting. A
// setting that isn't spared goes if a pin overrules it. Otherwise it goes if it repeats the value
// from above, unless it's a pin that holds back a spared setting.
fn PathMap.find_removable(self, outline: Outline, sparing: [TreePath]) -> List<Bool> {
  proved require @is_outlined_by(outline) and outline.paths[0] == TreePath.root()
  claim result.size == outline.paths.size
  claim every at in 0..result.size { result[at] == @is_removable(outline.paths[at].key, sparing) }

  candidates = @candidates(outline)
  found = deciders(outline, candidates, top: 0)
  spared = outline.within(sparing)
  exposed = find_exposed(outline, candidates, spared)

  var removable = List<Bool>()
  for at, parent in outline.parents {
    invariant removable.size == at and every done in 0..at {
      removable[done] == @is_removable(outline.paths[done].key, sparing)
    }

    proof {
      @decider_is_right(outline, candidates, 0, found, at)
      @decider_is_right(outline, candidates, 0, found, parent else 0)
      @follows_parent(outline, at)
      @outline_shows_reliance(outline, candidates, spared, exposed, sparing, at)
    }

    from_above = if parent is some(above) { candidates[found[above]] } else { none }
    is_overruled = from_above is some(:pin(_))
    removable.push(
      if spared[at] {
        false
      } else if is_overruled {
        true
      } else {
        candidates[found[at]]?.given() == from_above?.given()
          and not is_holding_back(outline, candidates, exposed, at)
      }
    )
  }

  removable
}

// Whether each path is spared, and has no spared pin above it. Its setting is then exposed: it
// would decide its own path if every pin that isn't spared were removed.
fn find_exposed<V>(outline: Outline, candidates: [read Setting<V>?], spared: [Bool]) -> List<Bool> {
  proved require spared.size == outline.paths.size < candidates.size
  proved require every top in 0..spared.size {
    every at in 0..spared.size {
      if spared[top] and outline.paths[top].contains(outline.paths[at]) { spared[at] }
    }
  }

  claim result.size == spared.size and are_exposed(outline, candidates, spared, result)

  var exposed = List<Bool>()
  for at, parent in outline.parents {
    invariant exposed.size == at and are_exposed(outline, candidates, spared, exposed)

    // Whatever is beneath a spared path is spared, so one that's spared and not exposed has a
    // spared pin above it.
    is_shielded = parent is some(above)
      and spared[above]
      and (candidates[above] is some(:pin(_)) or not exposed[above])
    exposed.push(spared[at] and not is_shielded)
  }

  exposed
}

// Whether the setting at this position is a pin, and an exposed setting beneath it gives a
// different value. It's only asked of pins that aren't overruled, so no path is visited for two of
// them.
fn is_holding_back<V: Equal>(
  outline: Outline,
  candidates: [read Setting<V>?],
  exposed: [Bool],
  at: Size,
) -> Bool {
  proved require at < exposed.size == outline.paths.size and exposed.size < candidates.size
  claim result == (candidates[at] is some(:pin(_)) and has_rival(outline, candidates, exposed, at))

  candidates[at] is some(:pin(_)) and any below in at + 1..outline.end_of_subtree(at) {
    exposed[below] and candidates[below]?.given() != candidates[at]?.given()
  }
}
