// Why README.md's advice for an occupied move, which is in demo/replacing.stet, works.

part of inherited

// The steps clear the settings that would refuse a move, and no others, and then make the move.
internal spec fn PathMap.is_replacement(
  self,
  steps: [Step<V>],
  source: TreePath,
  destination: TreePath,
) -> Bool {
  steps.last() is some(:move(from, to))
    and (from == source and to == destination)
    and (every step in steps[..steps.size - 1] {
      step is :clear(path) and destination.contains(path) and not source.contains(path)
    })
    and every path: TreePath {
      if destination.contains(path)
          and not source.contains(path)
          and @setting_at(path) is not none {
        any step in steps[..steps.size - 1] { step.path() == path }
      }
    }
}

internal proof fn PathMap.replacement_takes_effect(
  self,
  steps: [Step<V>],
  source: TreePath,
  destination: TreePath,
) {
  require @is_replacement(steps, source, destination)
  claim @accepts(steps, end: steps.size)
    == (source == destination or not source.contains(destination))
  claim every key: List<u8> {
    if source.key.bytes.is_prefix_of(key) or not destination.key.bytes.is_prefix_of(key) {
      identical(@setting_after(steps[..steps.size - 1], key), @stored(key))
    }
  } by {
    @clears_take_effect(steps[..steps.size - 1], key)
  }

  prove every key: List<u8> {
    if destination.key.bytes.is_prefix_of(key) and not source.key.bytes.is_prefix_of(key) {
      @setting_after(steps[..steps.size - 1], key) is none
    }
  } by {
    if @stored(key) is not none { prove @setting_at(TreePath.of_key(key)) is not none }
  }
}

proof fn PathMap.clears_take_effect(self, steps: [Step<V>], key: [u8]) {
  require every step in steps { step is :clear(_) }
  claim if any step in steps { step.path().key.bytes == key } {
    @setting_after(steps, key) is none
  } else {
    identical(@setting_after(steps, key), @stored(key))
  }

  if steps.size > 0 { @clears_take_effect(steps[..steps.size - 1], key) }
}
