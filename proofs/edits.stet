// Why the values of an outline's paths tell us the values of all the paths beneath its top.

part of inherited

// Beneath its top, the outline lists exactly the paths that have settings.
spec fn PathMap.is_outlined_by(self, outline: Outline) -> Bool {
  @is_listed_in(outline)
    and every at in 1..outline.paths.size { @stored(outline.paths[at].key) is not none }
}

spec fn PathMap.is_listed_in(self, outline: Outline) -> Bool {
  every key: List<u8> {
    if outline.paths[0].key.bytes.is_prefix_of(key) and @stored(key) is not none {
      any path in outline.paths { path.key.bytes == key }
    }
  }
}

proof fn prefix_selects<T: Any>(all: [sorted.Entry<Text, T>], prefix: Str) {
  spec selected = sorted.entries_with_prefix(all, prefix)

  require sorted.is_ascending(all)

  claim every entry in selected {
    entry.key.starts_with(prefix) and any other in all { other.key == entry.key }
  }

  claim every entry in all {
    if entry.key.starts_with(prefix) {
      any other in selected { other.key == entry.key }
    }
  }

  claim sorted.is_ascending(selected)

  if not all.is_empty() { prefix_selects(all[1..], prefix) }
}

// These are the paths at or beneath the top that have settings, in order.
spec fn PathMap.has_subtree(self, top: TreePath, found: [TreePath]) -> Bool {
  opaque
  outlines.is_ascending(found)
    and (every path in found { top.contains(path) and @stored(path.key) is not none })
    and every key: List<u8> {
      if top.key.bytes.is_prefix_of(key) and @stored(key) is not none {
        any path in found { path.key.bytes == key }
      }
    }
}

proof fn PathMap.prefix_finds_subtree(self, top: TreePath, found: [TreePath]) {
  spec selected = sorted.entries_with_prefix(@settings.entries(), top.key)

  require found.size == selected.size
  require every at in 0..found.size { found[at].key == selected[at].key }

  claim @has_subtree(top, found)

  prefix_selects(@settings.entries(), top.key)
  keys_sort_paths(selected, found)
}

proof fn PathMap.top_comes_first(self, top: TreePath, found: [TreePath], listed: [TreePath]) {
  require @has_subtree(top, found)
  require listed == if found.first() == top { found } else { [top] + found }
  claim listed.size > 0 and listed[0] == top and outlines.is_ascending(listed)
  claim every path in listed { top.contains(path) }
  claim every at in 1..listed.size { @stored(listed[at].key) is not none }
  claim every key: List<u8> {
    if top.key.bytes.is_prefix_of(key) and @stored(key) is not none {
      any path in listed { path.key.bytes == key }
    }
  }

  prove every path in found {
    not path.key < top.key and (path == top or top.key < path.key)
  }
}

// With no setting in between, a key is decided as the one above it is.
proof fn PathMap.inherits(self, above: [u8], key: [u8]) {
  require above.is_prefix_of(key)
  require every size in above.size + 1..=key.size { @stored(key[..size]) is none }
  claim identical(@ruling(key), @ruling(above)) and @source_size(key) == @source_size(above)

  if above.size < key.size { @inherits(above, key[..key.size - 1]) }
}

// What a listed path would inherit is what decides its parent in the outline.
proof fn PathMap.follows_parent(self, outline: Outline, at: Int) {
  require @is_listed_in(outline), 0 <= at < outline.paths.size

  spec key = outline.paths[at].key.bytes
  claim if outline.parents[at] is some(parent) {
    identical(@ruling(key[..key.size - 1]), @ruling(outline.paths[parent].key))
      and @source_size(key[..key.size - 1]) == @source_size(outline.paths[parent].key)
  }

  if outline.parents[at] is some(parent) {
    above = outline.paths[parent].key.bytes
    @inherits(above, key[..key.size - 1])
  }
}

// These are the candidates for the outline's paths, with the top's own setting at `top`.
spec fn PathMap.has_candidates(
  self,
  outline: Outline,
  candidates: [read Setting<V>?],
  top: Int,
) -> Bool {
  key = outline.paths[0].key.bytes
  0 <= top < candidates.size
    and outline.paths.size < candidates.size
    and identical(candidates[top], @stored(key))
    and identical(candidates[outline.paths.size], @ruling(key[..key.size - 1]))
    and every at in 1..outline.paths.size {
      identical(candidates[at], @stored(outline.paths[at].key))
    }
}

// Each is the path's own candidate, unless it has none or the one from above is a pin.
spec fn are_deciders<V>(
  outline: Outline,
  candidates: [read Setting<V>?],
  top: Int,
  found: [Size],
) -> Bool {
  found.size <= outline.paths.size < candidates.size
    and 0 <= top < candidates.size
    and (every decider in found { decider < candidates.size })
    and every at in 0..found.size {
      above = if outline.parents[at] is some(parent) { found[parent] } else { outline.paths.size }
      own = if at == 0 { top } else { at }
      found[at]
        == if candidates[above] is some(:pin(_)) or candidates[own] is none { above } else { own }
    }
}

proof fn PathMap.decider_is_right(
  self,
  outline: Outline,
  candidates: [read Setting<V>?],
  top: Int,
  found: [Size],
  at: Int,
) {
  require @is_listed_in(outline), @has_candidates(outline, candidates, top)
  require are_deciders(outline, candidates, top, found), 0 <= at < found.size
  require top == 0 or top > outline.paths.size
  claim identical(candidates[found[at]], @ruling(outline.paths[at].key))
  claim if found[at] == top {
    @source_size(outline.paths[at].key) == outline.paths[0].key.size
  }

  decreases at

  @follows_parent(outline, at)
  if outline.parents[at] is some(parent) {
    @decider_is_right(outline, candidates, top, found, parent)
  }
}

// `before` and `after` are the deciders on either side of an edit of the outline's top. They share
// one list of candidates, which ends with the setting that was replaced.
spec fn PathMap.has_deciders(
  self,
  was: PathMap<V>,
  outline: Outline,
  candidates: [read Setting<V>?],
  before: [Size],
  after: [Size],
) -> Bool {
  last = outline.paths.size + 1
  @is_outlined_by(outline)
    and was.is_outlined_by(outline)
    and @has_candidates(outline, candidates, 0)
    and was.has_candidates(outline, candidates, last)
    and before.size == outline.paths.size == after.size
    and are_deciders(outline, candidates, last, before)
    and are_deciders(outline, candidates, 0, after)
}

proof fn PathMap.deciders_show_edit(
  self,
  was: PathMap<V>,
  outline: Outline,
  candidates: [read Setting<V>?],
  before: [Size],
  after: [Size],
) {
  require @has_deciders(was, outline, candidates, before, after)
  claim every at in 0..outline.paths.size {
    identical(candidates[before[at]], was.ruling(outline.paths[at].key))
      and identical(candidates[after[at]], @ruling(outline.paths[at].key))
  } by {
    was.decider_is_right(outline, candidates, outline.paths.size + 1, before, at)
    @decider_is_right(outline, candidates, 0, after, at)
  }
}

// A path keeps its decider unless that's the top's old setting or its new one. Those only decide
// another listed path if they're pins.
proof fn PathMap.decider_is_kept(
  self,
  was: PathMap<V>,
  outline: Outline,
  candidates: [read Setting<V>?],
  before: [Size],
  after: [Size],
  at: Int,
) {
  spec last = outline.paths.size + 1

  require @has_deciders(was, outline, candidates, before, after), 0 <= at < before.size

  claim before[at] == after[at]
    or before[at] == last and (at == 0 or candidates[last] is some(:pin(_)))
    or after[at] == 0 and (at == 0 or candidates[0] is some(:pin(_)))

  decreases at

  if outline.parents[at] is some(parent) {
    @decider_is_kept(was, outline, candidates, before, after, parent)
  }
}

proof fn PathMap.report_is_limited(
  self,
  was: PathMap<V>,
  outline: Outline,
  candidates: [read Setting<V>?],
  before: [Size],
  after: [Size],
  report: Report<V>,
) {
  spec top = outline.paths[0]

  require @has_deciders(was, outline, candidates, before, after)
  require every path: TreePath {
    if report.covers(path) {
      outline.nearest(path) is some(at) and before[at] != after[at]
    }
  }

  claim @is_limited_to(report, was, top)

  prove every path: TreePath {
    if report.covers(path) { @decides(top, path) or was.decides(top, path) }
  } by {
    at = outline.nearest(path) else 0
    @decider_is_kept(was, outline, candidates, before, after, at)

    // Either the new setting decides the path now,
    @decider_is_right(outline, candidates, 0, after, at)
    @follows_nearest(outline, path)
    @decides_by_size(top, path)

    // or the old one used to.
    was.decider_is_right(outline, candidates, outline.paths.size + 1, before, at)
    was.follows_nearest(outline, path)
    was.decides_by_size(top, path)  // As above, the decider is known by its key's size.
  }
}

// A path beneath the top is decided as the nearest listed one is.
proof fn PathMap.follows_nearest(self, outline: Outline, path: TreePath) {
  require @is_listed_in(outline)
  claim if outline.nearest(path) is some(at) {
    identical(@ruling(path.key), @ruling(outline.paths[at].key))
      and @source_size(path.key) == @source_size(outline.paths[at].key)
  }

  if outline.nearest(path) is some(at) { @inherits(outline.paths[at].key, path.key) }
}

proof fn PathMap.edit_stays_beneath(self, was: PathMap<V>, edited: [u8], key: [u8]) {
  require @differs_only_at(was, edited), key.size <= 1 << 48
  claim edited.is_prefix_of(key) or identical(@ruling(key), was.ruling(key))

  if not key.is_empty() { @edit_stays_beneath(was, edited, key[..key.size - 1]) }
}

// After an edit of its top, an outline's paths stand for all those that could have changed.
proof fn PathMap.outline_shows_edit(self, was: PathMap<V>, outline: Outline) {
  require was.is_outlined_by(outline), @differs_only_at(was, outline.paths[0].key)

  spec top = outline.paths[0].key.bytes
  claim @is_outlined_by(outline)
  claim identical(@ruling(top[..top.size - 1]), was.ruling(top[..top.size - 1]))

  claim every path: TreePath {
    match outline.nearest(path) {
      none => identical(@value_of(path.key), was.value_of(path.key))
      some(at) => identical(@value_of(path.key), @value_of(outline.paths[at].key))
        and identical(was.value_of(path.key), was.value_of(outline.paths[at].key))
    }
  } by {
    // A path outside the top isn't affected.
    @edit_stays_beneath(was, outline.paths[0].key, path.key)

    // One inside it follows the nearest listed path now,
    @follows_nearest(outline, path)

    // and followed that same path before.
    was.follows_nearest(outline, path)
  }
}

// Each subtree covers its root, so a report that covers no path has no subtrees.
proof fn PathMap.covering_is_enough(self, was: PathMap<V>, report: Report<V>) {
  require report.is_well_formed(), report.is_concise(), report.has_no_overlap()
  require every path: TreePath {
    if report.covers(path) {
      @value_of(path.key) != was.value_of(path.key)
    } else {
      is_same(@value_of(path.key), was.value_of(path.key))
    }
  }

  require every path: TreePath {
    every subtree in report.subtrees {
      if subtree.covers(path) {
        is_same(subtree.before, was.value_of(path.key))
          and is_same(subtree.after, @value_of(path.key))
      }
    }
  }

  claim @is_reported_by(report, was)
}
