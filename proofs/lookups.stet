// Facts about the setting that decides a key, which the proofs of every job use.

part of inherited

// With no setting in between, a key is decided as the one above it is.
proof fn PathMap.inherits(self, above: [u8], key: [u8]) {
  require above.is_prefix_of(key)
  require every size in above.size + 1..=key.size { @stored(key[..size]) is none }
  claim identical(@decider_of(key), @decider_of(above))
    and @decider_key_size(key) == @decider_key_size(above)

  if above.size < key.size { @inherits(above, just_above(key)) }
}

proof fn PathMap.inherits_from_parent(self, path: TreePath) {
  spec above = just_above(path.key)
  claim match path.parent() {
    some(parent) => identical(@decider_of(above), @decider_of(parent.key))
      and @decider_key_size(above) == @decider_key_size(parent.key)
    none => @decider_of(above) is none and @decider_key_size(above) == 0
  }

  // The root has an empty run of bytes above it, and no other key ends after the parent's.
  @inherits(if path.parent() is some(parent) { parent.key.bytes } else { [] }, above)
}

proof fn PathMap.pin_reaches(self, above: [u8], key: [u8]) {
  require above.is_prefix_of(key), @decider_of(above) is some(:pin(_))
  claim identical(@decider_of(key), @decider_of(above))
    and @decider_key_size(key) == @decider_key_size(above)

  if above.size < key.size { @pin_reaches(above, just_above(key)) }
}

// There's no pin above the decider, and unless it's a pin, there's no setting between it and the
// key.
proof fn PathMap.decider_wins(self, key: [u8]) {
  spec end = @decider_key_size(key)
  claim identical(@decider_of(key), @stored(key[..end]))
    and (@decider_of(key) is none) == (end == 0)
  claim every size in 0..end { @stored(key[..size]) is not some(:pin(_)) }
  claim @decider_of(key) is some(:pin(_))
    or every size in end + 1..=key.size { @stored(key[..size]) is none }

  if not key.is_empty() { @decider_wins(just_above(key)) }
}

proof fn PathMap.decider_is_not_overruled(self, key: [u8]) {
  spec end = @decider_key_size(key)
  claim end == 0 or @decider_of(just_above(key[..end])) is not some(:pin(_))

  if not key.is_empty() { @decider_is_not_overruled(just_above(key)) }
}

proof fn PathMap.decides_by_size(self, decider: TreePath, path: TreePath) {
  claim if decider.contains(path) and @decider_key_size(path.key) == decider.key.size {
    @decides(decider, path)
  }

  @decider_wins(path.key)
}

proof fn PathMap.decider_has_size(self, decider: TreePath, path: TreePath) {
  require @decides(decider, path)
  claim @decider_key_size(path.key) == decider.key.size

  @decider_wins(path.key)
  size = @decider_key_size(path.key)
  found = TreePath.of_key(path.key[..size])
  prove found.contains(path) and @setting_at(found) is not none
}
