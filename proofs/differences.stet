// Why applying the differences gives a map the other's settings.

part of inherited

// After some of the differences, a path has the other's setting if it's been named, or else its
// own.
internal proof fn PathMap.differences_take_effect(
  self,
  other: PathMap<V>,
  steps: [Step<V>],
  path: TreePath,
) {
  require every step in steps { @is_difference(step, other) }
  claim identical(
    @setting_after(steps, path.key),
    if any step in steps { step.path() == path } {
      other.setting_at(path)
    } else {
      @setting_at(path)
    },
  )

  if steps.size > 0 {
    @differences_take_effect(other, steps[..steps.size - 1], path)
  }
}
