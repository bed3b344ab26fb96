// Facts about the setting that decides a key, which the proofs of every job use.

part of inherited

proof fn PathMap.pin_reaches(self, above: [u8], key: [u8]) {
  require above.is_prefix_of(key), @ruling(above) is some(:pin(_))
  claim identical(@ruling(key), @ruling(above)) and @source_size(key) == @source_size(above)

  if above.size < key.size { @pin_reaches(above, key[..key.size - 1]) }
}

// There's no pin above the source, and unless it's a pin, there's no setting between it and the
// key.
proof fn PathMap.source_decides(self, key: [u8]) {
  spec source = @source_size(key)
  claim identical(@ruling(key), @stored(key[..source])) and (@ruling(key) is none) == (source == 0)
  claim every size in 0..source { @stored(key[..size]) is not some(:pin(_)) }
  claim @ruling(key) is some(:pin(_))
    or every size in source + 1..=key.size { @stored(key[..size]) is none }

  if not key.is_empty() { @source_decides(key[..key.size - 1]) }
}

proof fn PathMap.decides_by_size(self, source: TreePath, path: TreePath) {
  claim if source.contains(path) and @source_size(path.key) == source.key.size {
    @decides(source, path)
  }

  @source_decides(path.key)
}

spec fn PathMap.is_first_from(self, key: [u8], first: sorted.Entry<Text, Setting<V>>?) -> Bool {
  (if first is some(entry) {
    not entry.key.bytes.less(key) and identical(@stored(entry.key), some(entry.value))
  })
    and every other in @settings.entries() {
      other.key.bytes.less(key) or first is some(entry) and not other.key.bytes.less(entry.key)
    }
}

// A copy of the sorted map's entries has each setting once, in the tree's order.
proof fn PathMap.lists_every_setting(self, listed: [Entry<V>]) {
  spec all = @settings.entries()

  require listed.size == all.size
  require every at in 0..all.size {
    listed[at].path.key == all[at].key and identical(listed[at].setting, all[at].value)
  }

  claim every entry in listed { identical(@stored(entry.path.key), some(entry.setting)) }
  claim every path: TreePath {
    if @stored(path.key) is not none { listed.any(entry => entry.path == path) }
  }

  claim paths.is_in_tree_order(listed.map(entry => entry.path))

  keys_sort_paths(all, listed.map(entry => entry.path))
}

proof fn keys_sort_paths<T: Any>(all: [sorted.Entry<Text, T>], listed: [TreePath]) {
  require sorted.is_ascending(all), listed.size == all.size
  require every at in 0..all.size { listed[at].key == all[at].key }
  claim outlines.is_ascending(listed)
}
