// Describes the paths whose values an edit changed, as subtrees with exceptions.

import ./outlines { Outline }
import ./paths { TreePath }

// `root` and all that's beneath it, apart from the exceptions and all that's beneath those. Each of
// these paths had the value `before`, and now has `after`.
pub data Subtree<V> { root: TreePath, exceptions: List<TreePath>, before: V?, after: V? }

pub fn Subtree.covers(self, path: TreePath) -> Bool {
  @root.contains(path) and not @exceptions.any(exception => exception.contains(path))
}

// The subtrees don't overlap, though one may be inside another's exception. They're sorted by root.
pub data Report<V> { subtrees: List<Subtree<V>> }

// Whether the edit changed this path's value.
pub fn Report.covers(self, path: TreePath) -> Bool {
  @subtrees.any(subtree => subtree.covers(path))
}

// Whether the edit left every path's value as it was.
pub fn Report.is_empty(self) -> Bool { @subtrees.is_empty() }

// Compares the values that the outline's paths had before an edit and after it. A path that isn't
// listed is taken to have the values of the nearest listed one above it.
internal fn compare<V: Equal + Copy + Owned>(
  outline: Outline,
  before: [V?],
  after: [V?],
) -> Report<V> {
  var subtrees = List<Subtree<V>>()
  var owners = List<Size?>()  // The subtree that covers each path, if its value changed.
  for at, path in outline.paths {
    var owner = if outline.parents[at] is some(parent) { owners[parent] } else { none }
    if owner is some(outer)
        and (subtrees[outer].before != before[at] or subtrees[outer].after != after[at]) {
      subtrees[outer].exceptions.push(path)
      owner = none
    }

    if owner is none and before[at] != after[at] {
      owner = subtrees.size
      subtrees.push(Subtree { root: path, exceptions: [], before: before[at], after: after[at] })
    }

    owners.push(owner)
  }

  Report { subtrees }
}
