// Finds one path's decider, which is the setting that decides its value.

part of inherited

// The path's effective value.
pub fn PathMap.get(self, path: TreePath) -> read V? {
  from self
  claim identical(result, @value_of(path.key))

  (try @decider(path)).setting.given()
}

// The setting that decides the path's value, and where it is. It's none if nothing is set on the
// path or above it. Unlike `get`, this copies the value.
pub fn PathMap.lookup(self, path: TreePath) -> Entry<V>? {
  claim if result is some(found) {
    @decides(found.path, path) and identical(@setting_at(found.path), some(found.setting))
  } else {
    every other: TreePath {
      if other.contains(path) { @setting_at(other) is none }
    }
  }

  claim match result?.setting {
    some(:value(value) | :pin(value)) => identical(@get(path), some(value))
    some(:barrier) | none => @get(path) is none
  }

  proof @decider_wins(path.key)
  found = try @decider(path)
  Entry { path: TreePath.of_key(path.key[..found.key_size]), setting: found.setting }
}

// The setting that decides a path. Its key is the first `key_size` bytes of the key that was looked
// up.
data Decider<V> { key_size: Size, setting: read Setting<V> }

// A search takes time in proportion to its key's size, so searching at every level of a deep path
// would take quadratic time. This skips the levels that the last search showed to have no setting.
fn PathMap.decider(self, path: TreePath) -> Decider<V>? {
  from self
  claim identical(result?.setting, @decider_of(path.key))
  claim (result?.key_size else 0) == @decider_key_size(path.key)

  var nearest: Decider<V>? = none
  var key = ""       // This grows in place, since a search by a slice would copy it at every level.
  var next_size = 0  // There's no other setting on the way down until the key has this size.
  for at, byte in path.key.bytes {
    invariant key.size <= at and key.bytes == path.key.bytes[..key.size]
    invariant identical(nearest?.setting, @decider_of(path.key.bytes[..at]))
      and nearest?.setting is not some(:pin(_))
    invariant next_size <= path.key.size
      and every size in at + 1..next_size { @stored(path.key.bytes[..size]) is none }

    if byte != '/' or at + 1 < next_size { continue }
    key.add(path.key[key.size..at + 1])
    first = @first_within(key) else {
      proof @inherits(path.key.bytes[..at], path.key)
      break
    }

    if first.key.size > key.size {
      next_size = first.key.bytes.common_prefix(path.key).size
      continue
    }

    nearest = Decider { key_size: key.size, setting: first.value }
    if first.value is :pin(_) {
      proof @pin_reaches(key, path.key)
      break
    }
  }

  nearest
}

// The first setting that's on the key's path or beneath it. So there's none in between the two.
fn PathMap.first_within(self, key: Text) -> read sorted.Entry<Text, Setting<V>>? {
  from self
  claim if result is some(first) {
    first.key.starts_with(key) and identical(@stored(first.key), some(first.value))
  }

  claim every other: List<u8> {
    if key.bytes.is_prefix_of(other) and @stored(other) is not none {
      result is some(first) and not (other.is_prefix_of(first.key) and other.size < first.key.size)
    }
  }

  first = @first_from(key)
  if first is some(entry) and entry.key.starts_with(key) { entry } else { none }
}

// The first setting whose key doesn't sort before this one.
fn PathMap.first_from(self, key: Text) -> read sorted.Entry<Text, Setting<V>>? {
  from self
  claim @is_first_from(key, result)

  @settings.iter().at_least(key).first()
}
