// What the sorted map that holds the settings gives when it's searched or listed.

part of inherited

spec fn PathMap.is_first_from(self, key: [u8], first: sorted.Entry<Text, Setting<V>>?) -> Bool {
  (if first is some(entry) {
    not entry.key.bytes.less(key) and identical(@stored(entry.key), some(entry.value))
  })
    and every other in @settings.entries() {
      other.key.bytes.less(key) or first is some(entry) and not other.key.bytes.less(entry.key)
    }
}

// A copy of the sorted map's entries has each setting once, in the tree's order.
proof fn PathMap.lists_every_setting(self, listed: [Entry<V>]) {
  spec all = @settings.entries()

  require listed.size == all.size
  require every at in 0..all.size {
    listed[at].path.key == all[at].key and identical(listed[at].setting, all[at].value)
  }

  claim every entry in listed { identical(@stored(entry.path.key), some(entry.setting)) }
  claim every path: TreePath {
    if @stored(path.key) is not none { listed.any(entry => entry.path == path) }
  }

  claim paths.is_in_tree_order(listed.map(entry => entry.path))

  keys_sort_paths(all, listed.map(entry => entry.path))
}

proof fn keys_sort_paths<T: Any>(all: [sorted.Entry<Text, T>], listed: [TreePath]) {
  require sorted.is_ascending(all), listed.size == all.size
  require every at in 0..all.size { listed[at].key == all[at].key }
  claim outlines.is_ascending(listed)
}

proof fn prefix_selects<T: Any>(all: [sorted.Entry<Text, T>], prefix: Str) {
  spec selected = sorted.entries_with_prefix(all, prefix)

  require sorted.is_ascending(all)

  claim every entry in selected {
    entry.key.starts_with(prefix) and any other in all { other.key == entry.key }
  }

  claim every entry in all {
    if entry.key.starts_with(prefix) {
      any other in selected { other.key == entry.key }
    }
  }

  claim sorted.is_ascending(selected)

  if not all.is_empty() { prefix_selects(all[1..], prefix) }
}
