// The last step in showing that the report of an edit or a batch is right.

part of inherited

// Each subtree covers its root, so a report that covers no path has no subtrees.
proof fn PathMap.covering_is_enough(self, was: PathMap<V>, report: Report<V>) {
  require report.is_well_formed(), report.is_concise(), report.has_no_overlap()
  require every path: TreePath {
    if report.covers(path) {
      @value_of(path.key) != was.value_of(path.key)
    } else {
      is_same(@value_of(path.key), was.value_of(path.key))
    }
  }

  require every path: TreePath {
    every subtree in report.subtrees {
      if subtree.covers(path) {
        is_same(subtree.before, was.value_of(path.key))
          and is_same(subtree.after, @value_of(path.key))
      }
    }
  }

  claim @is_reported_by(report, was)
}
