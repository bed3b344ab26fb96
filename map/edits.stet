// Changes one path's setting, and reports the paths whose values that changed.

part of inherited

// Gives the path a value, which the paths beneath it inherit.
pub fn PathMap.set(edit self, path: TreePath, take value: V) -> ignorable Report<V> {
  claim @is_edit_of(old self, path, :value(old value)) and @is_reported_by(result, old self)
  claim @is_limited_to(result, old self, path)

  @put(path, :value(value))
}

// Stops the path, and those beneath it, from inheriting anything but a pin from above.
pub fn PathMap.block(edit self, path: TreePath) -> ignorable Report<V> {
  claim @is_edit_of(old self, path, :barrier) and @is_reported_by(result, old self)
  claim @is_limited_to(result, old self, path)

  @put(path, :barrier)
}

// Gives the path a value that overrules the settings beneath it. They're kept, and apply again once
// the pin is cleared or replaced.
pub fn PathMap.pin(edit self, path: TreePath, take value: V) -> ignorable Report<V> {
  claim @is_edit_of(old self, path, :pin(old value)) and @is_reported_by(result, old self)
  claim @is_limited_to(result, old self, path)

  @put(path, :pin(value))
}

// Removes the path's own setting, if it has one.
pub fn PathMap.clear(edit self, path: TreePath) -> ignorable Report<V> {
  claim @is_edit_of(old self, path, none) and @is_reported_by(result, old self)
  claim @is_limited_to(result, old self, path)

  @put(path, none)
}

// Replaces the path's own setting, or removes it if given none, and reports the paths whose values
// changed. It visits each setting beneath the path.
pub fn PathMap.put(edit self, path: TreePath, take setting: Setting<V>?) -> ignorable Report<V> {
  claim @is_edit_of(old self, path, old setting) and @is_reported_by(result, old self)
  claim @is_limited_to(result, old self, path)

  outline = @outline(path)
  replaced = @store(path, setting)
  proof @outline_shows_edit(old self, outline)

  // The path's new setting is the first candidate, and its old one is the last.
  var candidates = @candidates(outline)
  candidates.push(replaced)
  before = deciders(outline, candidates, top: candidates.size - 1)
  after = deciders(outline, candidates, top: 0)
  proof @deciders_show_edit(old self, outline, candidates, before, after)

  report = reports.compare(outline, candidates.map(candidate => candidate?.given()), before, after)
  proof @covering_is_enough(old self, report)
  proof @report_is_limited(old self, outline, candidates, before, after, report)
  report
}

// The path has the given setting, and every other path has the one that it had.
pub spec fn PathMap.is_edit_of(
  self,
  was: PathMap<V>,
  path: TreePath,
  setting: Setting<V>?,
) -> Bool {
  identical(@setting_at(path), setting) and every other: TreePath {
    other == path or identical(@setting_at(other), was.setting_at(other))
  }
}

// The report covers exactly the paths whose values changed, once each, and says what each change
// was. It's empty just when none did.
pub spec fn PathMap.is_reported_by(self, report: Report<V>, was: PathMap<V>) -> Bool {
  opaque
  report.is_empty() == (every path: TreePath { not report.covers(path) })
    and report.is_well_formed()
    and report.is_concise()
    and report.has_no_overlap()
    and every path: TreePath {
      (if report.covers(path) {
        @get(path) != was.get(path)
      } else {
        is_same(@get(path), was.get(path))
      })
        and every subtree in report.subtrees {
          if subtree.covers(path) {
            is_same(subtree.before, was.get(path)) and is_same(subtree.after, @get(path))
          }
        }
    }
}

// The report only covers paths that the edited setting decides, or used to. That doesn't go by
// `==`, so it's also true of a value that doesn't equal itself.
pub spec fn PathMap.is_limited_to(
  self,
  report: Report<V>,
  was: PathMap<V>,
  edited: TreePath,
) -> Bool {
  opaque
  every path: TreePath {
    if report.covers(path) { @decides(edited, path) or was.decides(edited, path) }
  }
}
