// Arranges a sorted list of paths as a tree, so that one pass can work from the top down.

import ./paths { TreePath, is_in_tree_order }

// A top path, followed by some of the paths beneath it. `parents` has the position of the nearest
// listed path above each one. The top has none.
internal type Outline {
  internal readonly paths: List<TreePath>,
  internal readonly parents: List<Size?>,
}
  claim @parents.size == @paths.size > 0
  claim is_ascending(@paths) and every path in @paths { @paths[0].contains(path) }
  claim every later in 0..@paths.size {
    every at in 0..later { not @paths[later].contains(@paths[at]) }
  }
  claim every at in 0..@paths.size { is_parent(@paths, at, @parents[at]) }

internal fn Outline.new(take paths: List<TreePath>) -> Outline {
  proved require paths.size > 0 and every path in paths { paths[0].contains(path) }
  proved require is_ascending(paths)
  claim result.paths == old paths
  claim terminates

  proof subtrees_are_adjacent(paths)
  var parents = List<Size?>()
  for at, path in paths {
    invariant parents.size == at and every done in 0..at { is_parent(paths, done, parents[done]) }

    // Whatever contains this path also contains the one before it, so climb from there.
    var parent = Size.of(at - 1)
    while parent is some(above) and not paths[above].contains(path) {
      invariant parent is none or (parent else 0) < at
      invariant every skipped in (parent else -1) + 1..at { not paths[skipped].contains(path) }
      decreases (parent else -1) + 1

      parent = parents[above]
    }

    parents.push(parent)
  }

  Outline { paths, parents }
}

// The paths that are in either of two outlines with the same top.
internal fn Outline.union(self, other: Outline) -> Outline {
  proved require @paths[0] == other.paths[0]
  claim result.paths[0] == @paths[0]
  claim every path in @paths { result.paths.has(path) }
  claim every path in other.paths { result.paths.has(path) }
  claim terminates

  var merged = List<TreePath>(), next = 0
  for at, path in @paths {
    invariant is_merged(merged, @paths, at, other.paths, next)
    invariant if at == 0 {
      next == 0 and merged.size == 0
    } else {
      next > 0 and merged.size > 0 and merged[0] == @paths[0]
    }

    while next < other.paths.size and other.paths[next] < path {
      invariant is_merged(merged, @paths, at, other.paths, next)

      merged.push(other.paths[next])
      next += 1
    }

    if next < other.paths.size and other.paths[next] == path { next += 1 }
    merged.push(path)
  }

  merged.extend(other.paths[next..])
  Outline.new(merged)
}

// The paths before each position have been merged, and they all sort before the rest.
spec fn is_merged(
  merged: [TreePath],
  one: [TreePath],
  at: Int,
  other: [TreePath],
  next: Int,
) -> Bool {
  one.size > 0
    and 0 <= at <= one.size
    and 0 <= next <= other.size
    and is_ascending(merged)
    and (every done in 0..at { merged.has(one[done]) })
    and (every done in 0..next { merged.has(other[done]) })
    and every path in merged {
      one[0].contains(path)
        and (at == one.size or path.key < one[at].key)
        and (next == other.size or path.key < other[next].key)
    }
}

// Whether each listed path is on or beneath one of the tops, which may be in any order.
internal fn Outline.within(self, tops: [TreePath]) -> List<Bool> {
  claim result.size == @paths.size
  claim every at in 0..result.size {
    result[at] == any top in tops { top.contains(@paths[at]) }
  }

  claim terminates

  sorted = tops.sorted()
  prove every later in 0..sorted.size {
    every at in 0..later { not sorted[later].key < sorted[at].key }
  }

  var found = List<Bool>(), next = 0
  for at, path in @paths {
    invariant found.size == at and 0 <= next <= sorted.size
    invariant every done in 0..at {
      found[done] == any top in sorted { top.contains(@paths[done]) }
    }

    invariant every passed in 0..next {
      every later in at..@paths.size { not sorted[passed].contains(@paths[later]) }
    }

    // A top that sorts before this path and doesn't contain it can't contain a later one.
    while next < sorted.size and sorted[next] < path and not sorted[next].contains(path) {
      invariant 0 <= next <= sorted.size
      invariant every passed in 0..next {
        every later in at..@paths.size { not sorted[passed].contains(@paths[later]) }
      }

      prove every later in at..@paths.size { not sorted[next].contains(@paths[later]) } by {
        prefix_is_shared(sorted[next].key, path.key, @paths[later].key)
      }

      next += 1
    }

    found.push(next < sorted.size and sorted[next].contains(path))
  }

  found
}

// The position after the last listed path that's on or beneath the one at `top`.
internal fn Outline.end_of_subtree(self, top: Size) -> Size {
  proved require top < @paths.size
  claim top < result <= @paths.size
  claim every at in 0..@paths.size { @paths[top].contains(@paths[at]) == (top <= at < result) }
  claim terminates

  proof subtrees_are_adjacent(@paths)
  for at in top + 1..@paths.size {
    if not @paths[top].contains(@paths[at]) { return at }
  }

  @paths.size
}

// The position of the nearest listed path that contains this one.
internal spec fn Outline.nearest(self, path: TreePath) -> Int? {
  @nearest_before(@paths.size, path)
}

internal spec fn Outline.nearest_before(self, end: Int, path: TreePath) -> Int? {
  claim if result is some(at) { 0 <= at < end <= @paths.size and @paths[at].contains(path) }
  claim if end <= @paths.size {
    every later in (result else -1) + 1..end { not @paths[later].contains(path) }
  }

  last = try @paths.get(end - 1)
  if last.contains(path) { end - 1 } else { @nearest_before(end - 1, path) }
}

// Until a pass reaches a listed path, all that's beneath it is nearest to that path's parent.
internal proof fn Outline.parent_is_nearest(self, at: Int) {
  require 0 <= at < @paths.size
  claim every path: TreePath {
    if @paths[at].contains(path) {
      (@nearest_before(at, path) else -1) == (@parents[at] else -1)
    }
  }
}

spec fn is_parent(paths: [TreePath], at: Int, parent: Size?) -> Bool {
  0 <= at < paths.size and match parent {
    none => at == 0
    some(above) => above < at
      and paths[above].contains(paths[at])
      and every between in above + 1..at { not paths[between].contains(paths[at]) }
  }
}

internal spec fn is_ascending(paths: [TreePath]) -> Bool {
  every later in 0..paths.size {
    every at in 0..later { paths[at].key < paths[later].key }
  }
}

internal proof fn sorting_gives_tree_order(paths: [TreePath]) {
  require is_ascending(paths)
  claim is_in_tree_order(paths)
}

proof fn subtrees_are_adjacent(paths: [TreePath]) {
  require is_ascending(paths)
  claim every later in 0..paths.size {
    every at in 0..later { not paths[later].contains(paths[at]) }
  }

  claim every last in 0..paths.size {
    every between in 0..last {
      every first in 0..between {
        if paths[first].contains(paths[last]) { paths[first].contains(paths[between]) }
      }
    }
  } by {
    // A key that sorts between a prefix and a key with that prefix has it too.
    prefix_is_shared(paths[first].key, paths[between].key, paths[last].key)
  }
}

proof fn prefix_is_shared(first: [u8], between: [u8], last: [u8]) {
  claim if first.less(between) and between.less(last) and first.is_prefix_of(last) {
    first.is_prefix_of(between)
  }

  if first.size > 0 and between.size > 0 and last.size > 0 {
    prefix_is_shared(first[1..], between[1..], last[1..])
  }
}

test "a path's parent is the nearest listed one above it" {
  outline = Outline.new(["/", "/a", "/a/b/c", "/a/b/c/d", "/a/e", "/ab"])
  expect outline.parents == [none, 0, 1, 2, 1, 0]
}

test "a union has each path once, in order" {
  one = Outline.new(["/", "/a", "/c", "/c/d"])
  other = Outline.new(["/", "/a/b", "/c", "/e"])
  expect one.union(other).paths == ["/", "/a", "/a/b", "/c", "/c/d", "/e"]
  expect other.union(one).paths == one.union(other).paths
}

test "the tops may repeat, be beneath one another or be unlisted" {
  outline = Outline.new(["/", "/a-", "/a", "/a/b", "/a/c", "/ab", "/d/e"])
  expect outline.within(["/x", "/d", "/a/b", "/a", "/ab/c", "/a"])
    == [false, false, true, true, true, false, true]
  expect not outline.within([]).has(true) and not outline.within(["/a", "/"]).has(false)
}

test "a subtree ends at the first path that isn't beneath its top" {
  outline = Outline.new(["/", "/a-", "/a", "/a/b", "/a/b/c", "/ab"])
  expect List.filled_by(6, at => outline.end_of_subtree(at)) == [6, 2, 5, 5, 5, 6]
}
