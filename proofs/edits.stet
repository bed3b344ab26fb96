// Why comparing an outline's deciders before and after an edit of its top gives the edit's report.

part of inherited

// `before` and `after` are the deciders on either side of an edit of the outline's top. They share
// one list of candidates, which ends with the setting that was replaced.
spec fn PathMap.has_deciders(
  self,
  was: PathMap<V>,
  outline: Outline,
  candidates: [read Setting<V>?],
  before: [Size],
  after: [Size],
) -> Bool {
  last = outline.paths.size + 1
  @is_outlined_by(outline)
    and was.is_outlined_by(outline)
    and @has_candidates(outline, candidates, 0)
    and was.has_candidates(outline, candidates, last)
    and before.size == outline.paths.size == after.size
    and are_deciders(outline, candidates, last, before)
    and are_deciders(outline, candidates, 0, after)
}

proof fn PathMap.deciders_show_edit(
  self,
  was: PathMap<V>,
  outline: Outline,
  candidates: [read Setting<V>?],
  before: [Size],
  after: [Size],
) {
  require @has_deciders(was, outline, candidates, before, after)
  claim every at in 0..outline.paths.size {
    identical(candidates[before[at]], was.decider_of(outline.paths[at].key))
      and identical(candidates[after[at]], @decider_of(outline.paths[at].key))
  } by {
    was.decider_is_right(outline, candidates, outline.paths.size + 1, before, at)
    @decider_is_right(outline, candidates, 0, after, at)
  }
}

// A path keeps its decider unless that's the top's old setting or its new one. Those only decide
// another listed path if they're pins.
proof fn PathMap.decider_is_kept(
  self,
  was: PathMap<V>,
  outline: Outline,
  candidates: [read Setting<V>?],
  before: [Size],
  after: [Size],
  at: Int,
) {
  spec last = outline.paths.size + 1

  require @has_deciders(was, outline, candidates, before, after), 0 <= at < before.size

  claim before[at] == after[at]
    or before[at] == last and (at == 0 or candidates[last] is some(:pin(_)))
    or after[at] == 0 and (at == 0 or candidates[0] is some(:pin(_)))

  decreases at

  if outline.parents[at] is some(parent) {
    @decider_is_kept(was, outline, candidates, before, after, parent)
  }
}

proof fn PathMap.report_is_limited(
  self,
  was: PathMap<V>,
  outline: Outline,
  candidates: [read Setting<V>?],
  before: [Size],
  after: [Size],
  report: Report<V>,
) {
  spec top = outline.paths[0]

  require @has_deciders(was, outline, candidates, before, after)
  require every path: TreePath {
    if report.covers(path) {
      outline.nearest(path) is some(at) and before[at] != after[at]
    }
  }

  claim @is_limited_to(report, was, top)

  prove every path: TreePath {
    if report.covers(path) { @decides(top, path) or was.decides(top, path) }
  } by {
    at = outline.nearest(path) else 0
    @decider_is_kept(was, outline, candidates, before, after, at)

    // Either the new setting decides the path now,
    @decider_is_right(outline, candidates, 0, after, at)
    @follows_nearest(outline, path)
    @decides_by_size(top, path)

    // or the old one used to.
    was.decider_is_right(outline, candidates, outline.paths.size + 1, before, at)
    was.follows_nearest(outline, path)
    was.decides_by_size(top, path)  // As above, the decider is known by its key's size.
  }
}

proof fn PathMap.edit_stays_beneath(self, was: PathMap<V>, edited: [u8], key: [u8]) {
  require @differs_only_at(was, edited), key.size <= max_key_size
  claim edited.is_prefix_of(key) or identical(@decider_of(key), was.decider_of(key))

  if not key.is_empty() { @edit_stays_beneath(was, edited, just_above(key)) }
}

// After an edit of its top, an outline's paths stand for all those that could have changed.
proof fn PathMap.outline_shows_edit(self, was: PathMap<V>, outline: Outline) {
  require was.is_outlined_by(outline), @differs_only_at(was, outline.paths[0].key)

  spec top = outline.paths[0].key.bytes
  claim @is_outlined_by(outline)
  claim identical(@decider_of(just_above(top)), was.decider_of(just_above(top)))

  claim every path: TreePath {
    match outline.nearest(path) {
      none => identical(@value_of(path.key), was.value_of(path.key))
      some(at) => identical(@value_of(path.key), @value_of(outline.paths[at].key))
        and identical(was.value_of(path.key), was.value_of(outline.paths[at].key))
    }
  } by {
    // A path outside the top isn't affected.
    @edit_stays_beneath(was, outline.paths[0].key, path.key)

    // One inside it follows the nearest listed path now,
    @follows_nearest(outline, path)

    // and followed that same path before.
    was.follows_nearest(outline, path)
  }
}
