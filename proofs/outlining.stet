// Why the deciders of an outline's paths tell us the deciders of all the paths beneath its top.

part of inherited

// Beneath its top, the outline lists exactly the paths that have settings.
spec fn PathMap.is_outlined_by(self, outline: Outline) -> Bool {
  @is_listed_in(outline)
    and every at in 1..outline.paths.size { @stored(outline.paths[at].key) is not none }
}

spec fn PathMap.is_listed_in(self, outline: Outline) -> Bool {
  every key: List<u8> {
    if outline.paths[0].key.bytes.is_prefix_of(key) and @stored(key) is not none {
      any path in outline.paths { path.key.bytes == key }
    }
  }
}

// These are the paths at or beneath the top that have settings, in order.
spec fn PathMap.has_subtree(self, top: TreePath, found: [TreePath]) -> Bool {
  opaque
  outlines.is_ascending(found)
    and (every path in found { top.contains(path) and @stored(path.key) is not none })
    and every key: List<u8> {
      if top.key.bytes.is_prefix_of(key) and @stored(key) is not none {
        any path in found { path.key.bytes == key }
      }
    }
}

proof fn PathMap.prefix_finds_subtree(self, top: TreePath, found: [TreePath]) {
  spec selected = sorted.entries_with_prefix(@settings.entries(), top.key)

  require found.size == selected.size
  require every at in 0..found.size { found[at].key == selected[at].key }

  claim @has_subtree(top, found)

  prefix_selects(@settings.entries(), top.key)
  keys_sort_paths(selected, found)
}

proof fn PathMap.top_comes_first(self, top: TreePath, found: [TreePath], listed: [TreePath]) {
  require @has_subtree(top, found)
  require listed == if found.first() == top { found } else { [top] + found }
  claim listed.size > 0 and listed[0] == top and outlines.is_ascending(listed)
  claim every path in listed { top.contains(path) }
  claim every at in 1..listed.size { @stored(listed[at].key) is not none }
  claim every key: List<u8> {
    if top.key.bytes.is_prefix_of(key) and @stored(key) is not none {
      any path in listed { path.key.bytes == key }
    }
  }

  prove every path in found {
    not path.key < top.key and (path == top or top.key < path.key)
  }
}

// What a listed path would inherit is what decides its parent in the outline.
proof fn PathMap.follows_parent(self, outline: Outline, at: Int) {
  require @is_listed_in(outline), 0 <= at < outline.paths.size

  spec key = outline.paths[at].key.bytes
  claim if outline.parents[at] is some(parent) {
    identical(@decider_of(just_above(key)), @decider_of(outline.paths[parent].key))
      and @decider_key_size(just_above(key)) == @decider_key_size(outline.paths[parent].key)
  }

  if outline.parents[at] is some(parent) {
    above = outline.paths[parent].key.bytes
    @inherits(above, just_above(key))
  }
}

// A path beneath the top is decided as the nearest listed one is.
proof fn PathMap.follows_nearest(self, outline: Outline, path: TreePath) {
  require @is_listed_in(outline)
  claim if outline.nearest(path) is some(at) {
    identical(@decider_of(path.key), @decider_of(outline.paths[at].key))
      and @decider_key_size(path.key) == @decider_key_size(outline.paths[at].key)
  }

  if outline.nearest(path) is some(at) { @inherits(outline.paths[at].key, path.key) }
}

// These are the candidates for the outline's paths, with the top's own setting at `top`.
spec fn PathMap.has_candidates(
  self,
  outline: Outline,
  candidates: [read Setting<V>?],
  top: Int,
) -> Bool {
  key = outline.paths[0].key.bytes
  0 <= top < candidates.size
    and outline.paths.size < candidates.size
    and identical(candidates[top], @stored(key))
    and identical(candidates[outline.paths.size], @decider_of(just_above(key)))
    and every at in 1..outline.paths.size {
      identical(candidates[at], @stored(outline.paths[at].key))
    }
}

// Each is the path's own candidate, unless it has none or the one from above is a pin.
spec fn are_deciders<V>(
  outline: Outline,
  candidates: [read Setting<V>?],
  top: Int,
  found: [Size],
) -> Bool {
  found.size <= outline.paths.size < candidates.size
    and 0 <= top < candidates.size
    and (every decider in found { decider < candidates.size })
    and every at in 0..found.size {
      above = if outline.parents[at] is some(parent) { found[parent] } else { outline.paths.size }
      own = if at == 0 { top } else { at }
      found[at]
        == if candidates[above] is some(:pin(_)) or candidates[own] is none { above } else { own }
    }
}

proof fn PathMap.decider_is_right(
  self,
  outline: Outline,
  candidates: [read Setting<V>?],
  top: Int,
  found: [Size],
  at: Int,
) {
  require @is_listed_in(outline), @has_candidates(outline, candidates, top)
  require are_deciders(outline, candidates, top, found), 0 <= at < found.size
  require top == 0 or top > outline.paths.size
  claim identical(candidates[found[at]], @decider_of(outline.paths[at].key))
  claim if found[at] == top {
    @decider_key_size(outline.paths[at].key) == outline.paths[0].key.size
  }

  decreases at

  @follows_parent(outline, at)
  if outline.parents[at] is some(parent) {
    @decider_is_right(outline, candidates, top, found, parent)
  }
}
