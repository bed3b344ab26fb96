// What each of the differences between two maps should be.

part of inherited

// The step is a set, block, pin or clear that gives its path the other's setting, which differs.
pub spec fn PathMap.is_difference(self, step: Step<V>, other: PathMap<V>) -> Bool {
  step is not :remove(_) | :move(_, _)
    and identical(step.written(), other.setting_at(step.path()))
    and @setting_at(step.path()) != other.setting_at(step.path())
}
