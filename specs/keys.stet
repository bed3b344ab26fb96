// Terms for keys, which the specs and proofs of every job share.

part of inherited

// No text is longer than this, so no real key is. A proof's lists have no such limit, so a lemma
// that's given any run of bytes has to require it.
const max_key_size = 1 << 48

// Stands for all that's above a key, so its decider is the one that the key would inherit. Without
// its last slash, a path's key isn't a key, and so has no setting, but it still starts with the key
// of each path above. Unlike `parent`, this works for the root, and for any other run of bytes.
spec fn just_above(key: [u8]) -> [u8] {
  require not key.is_empty()

  key[..key.size - 1]
}

// The setting that has this key. Most runs of bytes aren't a key at all.
spec fn PathMap.stored(self, key: [u8]) -> Setting<V>? {
  claim if result is not none { paths.is_key(key) }

  if key.size <= max_key_size and is_utf8(key) { @settings.value_of(key) } else { none }
}

spec fn PathMap.differs_only_at(self, was: PathMap<V>, edited: [u8]) -> Bool {
  every key: List<u8> { key == edited or identical(@stored(key), was.stored(key)) }
}

spec fn is_within(tops: [TreePath], key: [u8]) -> Bool {
  any top in tops { top.key.bytes.is_prefix_of(key) }
}

spec fn has_key(listed: [TreePath], key: [u8]) -> Bool {
  any path in listed { path.key.bytes == key }
}
