// Why each step leaves the settings that `setting_after` says.

part of inherited

// This map is the other one after the step.
spec fn PathMap.is_step_from(self, was: PathMap<V>, step: Step<V>) -> Bool {
  every key: List<u8> {
    match step.origin(key) {
      some(origin) => identical(@stored(key), was.stored(origin))
      none => identical(@stored(key), step.written())
    }
  }
}

spec fn PathMap.is_occupied(self, source: TreePath, destination: TreePath) -> Bool {
  any key: List<u8> {
    destination.key.bytes.is_prefix_of(key)
      and not source.key.bytes.is_prefix_of(key)
      and @stored(key) is not none
  }
}

proof fn PathMap.prefix_finds_occupants(
  self,
  source: TreePath,
  destination: TreePath,
  are_moving: [Bool],
) {
  spec selected = sorted.entries_with_prefix(@settings.entries(), destination.key)

  require are_moving.size == selected.size
  require every at in 0..selected.size {
    are_moving[at] == selected[at].key.starts_with(source.key)
  }

  claim @is_occupied(source, destination) == are_moving.has(false)

  prefix_selects(@settings.entries(), destination.key)
}

// After some of the differences, a path has the other's setting if it's been named, or else its
// own.
internal proof fn PathMap.differences_take_effect(
  self,
  other: PathMap<V>,
  steps: [Step<V>],
  path: TreePath,
) {
  require every step in steps { @is_difference(step, other) }
  claim identical(
    @setting_after(steps, path.key),
    if any step in steps { step.path() == path } {
      other.setting_at(path)
    } else {
      @setting_at(path)
    },
  )

  if steps.size > 0 {
    @differences_take_effect(other, steps[..steps.size - 1], path)
  }
}

// The steps clear the settings that would refuse a move, and no others, and then make the move.
internal spec fn PathMap.is_replacement(
  self,
  steps: [Step<V>],
  source: TreePath,
  destination: TreePath,
) -> Bool {
  steps.last() is some(:move(from, to))
    and (from == source and to == destination)
    and (every step in steps[..steps.size - 1] {
      step is :clear(path) and destination.contains(path) and not source.contains(path)
    })
    and every path: TreePath {
      if destination.contains(path)
          and not source.contains(path)
          and @setting_at(path) is not none {
        any step in steps[..steps.size - 1] { step.path() == path }
      }
    }
}

internal proof fn PathMap.replacement_takes_effect(
  self,
  steps: [Step<V>],
  source: TreePath,
  destination: TreePath,
) {
  require @is_replacement(steps, source, destination)
  claim @accepts(steps, end: steps.size)
    == (source == destination or not source.contains(destination))
  claim every key: List<u8> {
    if source.key.bytes.is_prefix_of(key) or not destination.key.bytes.is_prefix_of(key) {
      identical(@setting_after(steps[..steps.size - 1], key), @stored(key))
    }
  } by {
    @clears_take_effect(steps[..steps.size - 1], key)
  }

  prove every key: List<u8> {
    if destination.key.bytes.is_prefix_of(key) and not source.key.bytes.is_prefix_of(key) {
      @setting_after(steps[..steps.size - 1], key) is none
    }
  } by {
    if @stored(key) is not none { prove @setting_at(TreePath.of_key(key)) is not none }
  }
}

proof fn PathMap.clears_take_effect(self, steps: [Step<V>], key: [u8]) {
  require every step in steps { step is :clear(_) }
  claim if any step in steps { step.path().key.bytes == key } {
    @setting_after(steps, key) is none
  } else {
    identical(@setting_after(steps, key), @stored(key))
  }

  if steps.size > 0 { @clears_take_effect(steps[..steps.size - 1], key) }
}
