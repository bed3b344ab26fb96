// What a single edit should change, and which paths it may report.

part of inherited

// The path has the given setting, and every other path has the one that it had.
pub spec fn PathMap.is_edit_of(
  self,
  was: PathMap<V>,
  path: TreePath,
  setting: Setting<V>?,
) -> Bool {
  identical(@setting_at(path), setting) and every other: TreePath {
    other == path or identical(@setting_at(other), was.setting_at(other))
  }
}

// The report only covers paths that the edited setting decides, or used to. That doesn't go by
// `==`, so it's also true of a value that doesn't equal itself.
pub spec fn PathMap.is_limited_to(
  self,
  report: Report<V>,
  was: PathMap<V>,
  edited: TreePath,
) -> Bool {
  opaque
  every path: TreePath {
    if report.covers(path) { @decides(edited, path) or was.decides(edited, path) }
  }
}
