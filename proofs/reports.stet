// The last step in showing that the report of an edit or a batch is right.

part of inherited

// Each subtree covers its root, so a report that covers no path has no subtrees.
proof fn PathMap.covering_is_enough(self, was: PathMap<V>, report: Report<V>) {
  require report.is_well_formed(), report.is_concise(), report.has_no_overlap()
  require every path: TreePath { @is_reported_at(path, report, was) }

  claim @is_reported_by(report, was)
}
