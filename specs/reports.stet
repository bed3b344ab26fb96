// What the report of an edit or a batch should say.

part of inherited

// The report covers exactly the paths whose values changed, once each, and says what each change
// was. It's empty just when none did.
pub spec fn PathMap.is_reported_by(self, report: Report<V>, was: PathMap<V>) -> Bool {
  opaque
  report.is_empty() == (every path: TreePath { not report.covers(path) })
    and report.is_well_formed()
    and report.is_concise()
    and report.has_no_overlap()
    and every path: TreePath { @is_reported_at(path, report, was) }
}

// The report covers the path just if its value changed, and then gives its old and new values.
pub spec fn PathMap.is_reported_at(
  self,
  path: TreePath,
  report: Report<V>,
  was: PathMap<V>,
) -> Bool {
  (if report.covers(path) {
    @get(path) != was.get(path)
  } else {
    is_same(@get(path), was.get(path))
  })
    and every subtree in report.subtrees {
      if subtree.covers(path) {
        is_same(subtree.before, was.get(path)) and is_same(subtree.after, @get(path))
      }
    }
}
