// Describes the paths whose values an edit or a batch changed, as subtrees with exceptions.

import ./outlines { Outline }
import ./paths { TreePath }

// `root` and all that's beneath it, apart from the exceptions and all that's beneath those. Each of
// these paths had the value `before`, and now has `after`.
pub data Subtree<V> { root: TreePath, exceptions: List<TreePath>, before: V?, after: V? }

pub fn Subtree.covers(self, path: TreePath) -> Bool {
  @root.contains(path) and not @exceptions.any(exception => exception.contains(path))
}

// In a report that a map returns, the subtrees are sorted by root and don't overlap, though one may
// be inside another's exception. A caller can also build a report by hand, with any subtrees in any
// order, so the methods here rely on neither.
pub data Report<V> { subtrees: List<Subtree<V>> }

// Whether this path's value changed. This reads the whole report, so use `covers_each` to ask about
// many paths.
pub fn Report.covers(self, path: TreePath) -> Bool {
  @subtrees.any(subtree => subtree.covers(path))
}

// Whether there are no subtrees. For a report that a map returns, that means that no value changed.
pub fn Report.is_empty(self) -> Bool { @subtrees.is_empty() }

// What `covers` says of each path. They may be in any order, and may repeat. They're sorted once,
// and then each root and exception is found among them by binary search.
pub fn Report.covers_each(self, paths: [TreePath]) -> List<Bool> {
  claim result.size == paths.size and every at, path in paths { result[at] == @covers(path) }

  sorted = paths.sorted()
  var covered = List.filled(sorted.size, false)
  for done, subtree in @subtrees {
    invariant covered.size == sorted.size and every at, path in sorted {
      covered[at] == @subtrees[..done].any(earlier => earlier.covers(path))
    }

    subtree.mark(sorted, edit covered)
  }

  var answers = List<Bool>()
  for at, path in paths {
    invariant answers.size == at and every done in 0..at { answers[done] == @covers(paths[done]) }

    prove sorted.has(path)
    answers.push(covered[position_of(sorted, path)])
  }

  answers
}

// Marks the paths that this subtree covers, and jumps over those in its exceptions. So if a
// report's subtrees don't overlap, each path is only visited once, however they're nested.
fn Subtree.mark(self, sorted: [TreePath], edit covered: List<Bool>) {
  proved require is_sorted(sorted) and covered.size == sorted.size
  claim covered.size == sorted.size
    and every at, path in sorted { covered[at] == ((old covered)[at] or @covers(path)) }

  whole = span(sorted, @root)
  gaps = @exceptions.map(exception => span(sorted, exception)).sorted_by(gap => gap.start)
  var next = whole.start
  prove every at, path in sorted {
    @exceptions.any(exception => exception.contains(path))
      == gaps.any(gap => gap.start <= at < gap.end)
  }

  for done, gap in gaps {
    invariant covered.size == sorted.size and whole.start <= next <= sorted.size
    invariant every passed in gaps[..done] { passed.end <= next }
    invariant every at, path in sorted {
      covered[at] == ((old covered)[at] or at < next and @covers(path))
    }

    end = min(gap.start, whole.end)
    if next < end { covered[next..end].fill(true) }
    next = max(next, gap.end)
  }

  if next < whole.end { covered[next..whole.end].fill(true) }
}

// The positions from `start` up to `end`, which is left out.
data Span { start: Size, end: Size }

// Where the paths that are on or beneath the top are, in a sorted list.
fn span(sorted: [TreePath], top: TreePath) -> Span {
  proved require is_sorted(sorted)
  claim result.start <= result.end <= sorted.size
  claim every at, path in sorted { top.contains(path) == (result.start <= at < result.end) }

  Span {
    start: position_of(sorted, top),
    end: sorted.partition_point(path => path < top or top.contains(path)),
  }
}

// Where the path first comes in a sorted list, or would.
fn position_of(sorted: [TreePath], path: TreePath) -> Size {
  proved require is_sorted(sorted)
  claim result <= sorted.size and every at, other in sorted { (other < path) == (at < result) }
  claim if sorted.has(path) { result < sorted.size and sorted[result] == path }

  sorted.partition_point(other => other < path)
}

// Unlike `outlines.is_ascending`, this allows repeats.
spec fn is_sorted(paths: [TreePath]) -> Bool {
  every later in 0..paths.size {
    every at in 0..later { not paths[later].key < paths[at].key }
  }
}

pub spec fn Report.has_no_overlap(self) -> Bool {
  every path: TreePath {
    every later in 0..@subtrees.size {
      every at in 0..later {
        not (@subtrees[at].covers(path) and @subtrees[later].covers(path))
      }
    }
  }
}

// No subtree is empty, since each covers its own root, and they're sorted by root.
pub spec fn Report.is_well_formed(self) -> Bool {
  (every subtree in @subtrees { subtree.covers(subtree.root) })
    and every later in 0..@subtrees.size {
      every at in 0..later { @subtrees[at].root < @subtrees[later].root }
    }
}

// Every exception is needed, and no subtree could be joined to the one that it's cut out of.
pub spec fn Report.is_concise(self) -> Bool {
  opaque
  every outer in @subtrees {
    outer.needs_its_exceptions() and every inner in @subtrees { not outer.could_join(inner) }
  }
}

// The exceptions are sorted. Each is beneath the root, and none is inside another.
pub spec fn Subtree.needs_its_exceptions(self) -> Bool {
  every later, exception in @exceptions {
    @root.contains(exception) and every earlier in @exceptions[..later] {
      earlier < exception and not earlier.contains(exception)
    }
  }
}

pub spec fn Subtree.could_join(self, inner: Subtree<V>) -> Bool {
  @exceptions.has(inner.root) and @before == inner.before and @after == inner.after
}

// This is `==`, except that a NaN is also the same as itself.
pub spec fn is_same<V: Exact + Equal>(a: V?, b: V?) -> Bool { a == b or identical(a, b) }

// Compares the values that the outline's paths had before an edit or a batch and after it, which
// are given as positions in `values`. A path that isn't listed is taken to have the values of the
// nearest listed one above it.
internal fn compare<V: Equal + Copy + Owned>(
  outline: Outline,
  values: [read V?],
  before: [Size],
  after: [Size],
) -> Report<V> {
  proved require before.size == outline.paths.size == after.size
  proved require every position in before { position < values.size }
  proved require every position in after { position < values.size }

  spec had = before.map(position => values[position])
  spec has = after.map(position => values[position])
  claim every path: TreePath {
    result.covers(path)
      == (outline.nearest(path) is some(at) and before[at] != after[at] and had[at] != has[at])
  }

  claim every path: TreePath {
    every subtree in result.subtrees {
      if subtree.covers(path) {
        outline.nearest(path) is some(at)
          and is_same(subtree.before, had[at])
          and is_same(subtree.after, has[at])
      }
    }
  }

  claim result.has_no_overlap() and result.is_well_formed() and result.is_concise()

  var subtrees = List<Subtree<V>>()
  var owners = List<Size?>()  // The subtree that covers each path, if its value changed.
  for at, path in outline.paths {
    invariant owners.size == at
    invariant every done in 0..at {
      match owners[done] {
        none => before[done] == after[done] or had[done] == has[done]
        some(owner) => before[done] != after[done]
          and had[done] != has[done]
          and owner < subtrees.size
          and is_same(subtrees[owner].before, had[done])
          and is_same(subtrees[owner].after, has[done])
      }
    }

    invariant every other: TreePath {
      every index in 0..subtrees.size {
        subtrees[index].covers(other)
          == (outline.nearest_before(at, other) is some(done)
            and owners[done] is some(owner)
            and owner == index)
      }
    }

    invariant every subtree in subtrees {
      every later in at..outline.paths.size {
        subtree.root < outline.paths[later] and not outline.paths[later].contains(subtree.root)
      }
    }

    invariant every subtree in subtrees {
      every exception in subtree.exceptions {
        every later in at..outline.paths.size { exception < outline.paths[later] }
      }
    }

    // What's been built so far is sorted,
    invariant every later in 0..subtrees.size {
      every index in 0..later { subtrees[index].root < subtrees[later].root }
    }

    // and concise.
    invariant every subtree in subtrees { subtree.needs_its_exceptions() }
    invariant every outer in subtrees {
      every inner in subtrees { not outer.could_join(inner) }
    }

    // So far, all that's beneath this path has its parent's owner.
    proof outline.parent_is_nearest(at)
    if outline.parents[at] is some(parent) {
      if agree(values, before[at], before[parent]) and agree(values, after[at], after[parent]) {
        owners.push(owners[parent])
        continue
      }

      if owners[parent] is some(outer) { subtrees[outer].exceptions.push(path) }
    }

    if agree(values, before[at], after[at]) {
      owners.push(none)
    } else {
      owners.push(subtrees.size)
      subtrees.push(Subtree {
        root: path,
        exceptions: [],
        before: values[before[at]],
        after: values[after[at]],
      })
    }
  }

  Report { subtrees }
}

// Whether the values at two positions are the same. One is never compared with itself, which would
// be slow if it's large, and false if it's a NaN.
fn agree<V: Equal>(values: [read V?], one: Size, other: Size) -> Bool {
  proved require one < values.size and other < values.size

  one == other or values[one] == values[other]
}
