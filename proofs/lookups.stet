// Facts about the setting that decides a key, which the proofs of every job use.

part of inherited

// With no setting in between, a key is decided as the one above it is.
proof fn PathMap.inherits(self, above: [u8], key: [u8]) {
  require above.is_prefix_of(key)
  require every size in above.size + 1..=key.size { @stored(key[..size]) is none }
  claim identical(@ruling(key), @ruling(above)) and @source_size(key) == @source_size(above)

  if above.size < key.size { @inherits(above, key[..key.size - 1]) }
}

proof fn PathMap.inherits_from_parent(self, path: TreePath) {
  spec above = path.key.bytes[..path.key.size - 1]
  claim match path.parent() {
    some(parent) => identical(@ruling(above), @ruling(parent.key))
      and @source_size(above) == @source_size(parent.key)
    none => @ruling(above) is none and @source_size(above) == 0
  }
}

proof fn PathMap.pin_reaches(self, above: [u8], key: [u8]) {
  require above.is_prefix_of(key), @ruling(above) is some(:pin(_))
  claim identical(@ruling(key), @ruling(above)) and @source_size(key) == @source_size(above)

  if above.size < key.size { @pin_reaches(above, key[..key.size - 1]) }
}

// There's no pin above the source, and unless it's a pin, there's no setting between it and the
// key.
proof fn PathMap.source_decides(self, key: [u8]) {
  spec source = @source_size(key)
  claim identical(@ruling(key), @stored(key[..source])) and (@ruling(key) is none) == (source == 0)
  claim every size in 0..source { @stored(key[..size]) is not some(:pin(_)) }
  claim @ruling(key) is some(:pin(_))
    or every size in source + 1..=key.size { @stored(key[..size]) is none }

  if not key.is_empty() { @source_decides(key[..key.size - 1]) }
}

proof fn PathMap.source_is_not_overruled(self, key: [u8]) {
  spec source = @source_size(key)
  claim source == 0 or @ruling(key[..source - 1]) is not some(:pin(_))

  if not key.is_empty() { @source_is_not_overruled(key[..key.size - 1]) }
}

proof fn PathMap.decides_by_size(self, source: TreePath, path: TreePath) {
  claim if source.contains(path) and @source_size(path.key) == source.key.size {
    @decides(source, path)
  }

  @source_decides(path.key)
}

proof fn PathMap.decider_has_size(self, source: TreePath, path: TreePath) {
  require @decides(source, path)
  claim @source_size(path.key) == source.key.size

  @source_decides(path.key)
  size = @source_size(path.key)
  decider = TreePath.of_key(path.key[..size])
  prove decider.contains(path) and @setting_at(decider) is not none
}
