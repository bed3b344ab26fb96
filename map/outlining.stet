// Lists the settings on and beneath a path as an outline, and finds what decides each of its paths
// in one pass. Edits, tidying, batches and differences all start from this.

part of inherited

// The top path, and each one beneath it that has a setting.
fn PathMap.outline(self, top: TreePath) -> Outline {
  claim result.paths[0] == top and @is_outlined_by(result)

  // This shows that each key is a path's. Without it, the search for that takes half a minute.
  proof {
    @settings.is_ascending_when_valid()
    prefix_selects(@settings.entries(), top.key)
  }

  within = sorted.with_prefix(@settings.iter(), top.key)
  var listed = within.map((key, _) => TreePath.of_key(key))
  proof @prefix_finds_subtree(top, listed)
  spec found = listed
  if listed.first() != top { listed.insert(0, top) }
  proof @top_comes_first(top, found, listed)
  Outline.new(listed)
}

// The root, and each path that has a setting in either map.
fn PathMap.joint_outline(self, other: PathMap<V>) -> Outline {
  claim result.paths[0] == TreePath.root() and @is_listed_in(result) and other.is_listed_in(result)

  @outline(TreePath.root()).union(other.outline(TreePath.root()))
}

// The settings that could decide the outline's paths: each one's own, and then the one that the top
// would inherit. They're borrowed, since a pin's value may be large and decide many paths.
fn PathMap.candidates(self, outline: Outline) -> List<read Setting<V>?> {
  from self
  claim result.size == outline.paths.size + 1 and @has_candidates(outline, result, top: 0)

  top = outline.paths[0]
  proof @inherits_from_parent(top)
  var found = outline.paths.map(path => @setting_at(path))
  found.push(if top.parent() is some(parent) { @decider(parent)?.setting } else { none })
  found
}

// The position of the candidate that decides each of the outline's paths, if the top's own setting
// is the one at `top`. This doesn't start from the root each time, as `get` would.
fn deciders<V>(outline: Outline, candidates: [read Setting<V>?], top: Size) -> List<Size> {
  proved require outline.paths.size < candidates.size and top < candidates.size
  claim result.size == outline.paths.size and are_deciders(outline, candidates, top, result)

  var found = List<Size>()
  for at, parent in outline.parents {
    invariant found.size == at and are_deciders(outline, candidates, top, found)

    (above, own) = match parent {
      some(position) => (found[position], at)
      none => (outline.paths.size, top)
    }

    is_inherited = candidates[above] is some(:pin(_)) or candidates[own] is none
    found.push(if is_inherited { above } else { own })
  }

  found
}
