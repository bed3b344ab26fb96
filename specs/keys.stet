// Terms for keys, which the specs and proofs of every job share.

part of inherited

// The setting that has this key. Most runs of bytes aren't a key at all.
spec fn PathMap.stored(self, key: [u8]) -> Setting<V>? {
  claim if result is not none { paths.is_key(key) }

  if key.size <= 1 << 48 and is_utf8(key) { @settings.value_of(key) } else { none }
}

spec fn PathMap.differs_only_at(self, was: PathMap<V>, edited: [u8]) -> Bool {
  every key: List<u8> { key == edited or identical(@stored(key), was.stored(key)) }
}

spec fn is_within(tops: [TreePath], key: [u8]) -> Bool {
  any top in tops { top.key.bytes.is_prefix_of(key) }
}

spec fn has_key(listed: [TreePath], key: [u8]) -> Bool {
  any path in listed { path.key.bytes == key }
}
