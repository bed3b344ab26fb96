// Changes one path's setting, and reports the paths whose values that changed.

part of inherited

// Gives the path a value, which the paths beneath it inherit.
pub fn PathMap.set(edit self, path: TreePath, take value: V) -> ignorable Report<V> {
  claim @is_edit_of(old self, path, :value(old value)) and @is_reported_by(result, old self)
  claim @is_limited_to(result, old self, path)

  @put(path, :value(value))
}

// Stops the path, and those beneath it, from inheriting anything but a pin from above.
pub fn PathMap.block(edit self, path: TreePath) -> ignorable Report<V> {
  claim @is_edit_of(old self, path, :barrier) and @is_reported_by(result, old self)
  claim @is_limited_to(result, old self, path)

  @put(path, :barrier)
}

// Gives the path a value that overrules the settings beneath it. They're kept, and apply again once
// the pin is cleared or replaced.
pub fn PathMap.pin(edit self, path: TreePath, take value: V) -> ignorable Report<V> {
  claim @is_edit_of(old self, path, :pin(old value)) and @is_reported_by(result, old self)
  claim @is_limited_to(result, old self, path)

  @put(path, :pin(value))
}

// Removes the path's own setting, if it has one.
pub fn PathMap.clear(edit self, path: TreePath) -> ignorable Report<V> {
  claim @is_edit_of(old self, path, none) and @is_reported_by(result, old self)
  claim @is_limited_to(result, old self, path)

  @put(path, none)
}

// Replaces the path's own setting, or removes it if given none, and reports the paths whose values
// changed. It visits each setting beneath the path.
pub fn PathMap.put(edit self, path: TreePath, take setting: Setting<V>?) -> ignorable Report<V> {
  claim @is_edit_of(old self, path, old setting) and @is_reported_by(result, old self)
  claim @is_limited_to(result, old self, path)

  outline = @outline(path)
  replaced = @store(path, setting)
  proof @outline_shows_edit(old self, outline)

  // The path's new setting is the first candidate, and its old one is the last.
  var candidates = @candidates(outline)
  candidates.push(replaced)
  before = deciders(outline, candidates, top: candidates.size - 1)
  after = deciders(outline, candidates, top: 0)
  proof @deciders_show_edit(old self, outline, candidates, before, after)

  report = reports.compare(outline, candidates.map(candidate => candidate?.given()), before, after)
  proof @covering_is_enough(old self, report)
  proof @report_is_limited(old self, outline, candidates, before, after, report)
  report
}
