// Why each step leaves the settings that `setting_after` says.

part of inherited

// This map is the other one after the step.
spec fn PathMap.is_step_from(self, was: PathMap<V>, step: Step<V>) -> Bool {
  every key: List<u8> {
    match step.origin(key) {
      some(origin) => identical(@stored(key), was.stored(origin))
      none => identical(@stored(key), step.written())
    }
  }
}

spec fn PathMap.is_occupied(self, source: TreePath, destination: TreePath) -> Bool {
  any key: List<u8> {
    destination.key.bytes.is_prefix_of(key)
      and not source.key.bytes.is_prefix_of(key)
      and @stored(key) is not none
  }
}

proof fn PathMap.prefix_finds_occupants(
  self,
  source: TreePath,
  destination: TreePath,
  are_moving: [Bool],
) {
  spec selected = sorted.entries_with_prefix(@settings.entries(), destination.key)

  require are_moving.size == selected.size
  require every at in 0..selected.size {
    are_moving[at] == selected[at].key.starts_with(source.key)
  }

  claim @is_occupied(source, destination) == are_moving.has(false)

  prefix_selects(@settings.entries(), destination.key)
}

proof fn PathMap.untouched_is_kept(self, steps: [Step<V>], key: [u8]) {
  require leaves_alone(steps, key)
  claim identical(@setting_after(steps, key), @stored(key))

  if steps.size > 0 { @untouched_is_kept(steps[..steps.size - 1], key) }
}
