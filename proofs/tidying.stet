// Why all the needless settings can be removed at once, even though some of them are pins.

part of inherited

// The key is beneath a pin, or has the same value as the path above it.
spec fn PathMap.is_needless(self, key: [u8]) -> Bool {
  key.is_empty()
    or @ruling(key[..key.size - 1]) is some(:pin(_))
    or @value_of(key) == @value_of(key[..key.size - 1])
}

spec fn PathMap.is_tidied_from(self, was: PathMap<V>) -> Bool {
  every key: List<u8> {
    if was.is_needless(key) {
      @stored(key) is none
    } else {
      identical(@stored(key), was.stored(key))
    }
  }
}

// A setting that's kept wasn't beneath a pin, and no pin is added, so it still decides its own key.
proof fn PathMap.value_is_kept(self, was: PathMap<V>, key: [u8]) {
  require @is_tidied_from(was), key.size <= 1 << 48
  claim is_same(@value_of(key), was.value_of(key))
  claim if @ruling(key) is some(:pin(_)) { was.ruling(key) is some(:pin(_)) }

  if not key.is_empty() { @value_is_kept(was, key[..key.size - 1]) }
}

proof fn PathMap.inherits_from_parent(self, path: TreePath) {
  spec above = path.key.bytes[..path.key.size - 1]
  claim match path.parent() {
    some(parent) => identical(@ruling(above), @ruling(parent.key))
      and @source_size(above) == @source_size(parent.key)
    none => @ruling(above) is none and @source_size(above) == 0
  }
}

proof fn PathMap.tidying_is_right(self, was: PathMap<V>) {
  require @is_tidied_from(was)
  claim every path: TreePath { is_same(@value_of(path.key), was.value_of(path.key)) } by {
    @value_is_kept(was, path.key)
  }

  claim every path: TreePath {
    if @stored(path.key) is not none {
      match path.parent() {
        some(parent) => @value_of(path.key) != @value_of(parent.key)
        none => @value_of(path.key) is not none
      }
    }
  } by {
    @value_is_kept(was, path.key.bytes[..path.key.size - 1])
    @inherits_from_parent(path)
  }

  claim every path: TreePath {
    if @stored(path.key) is not none { @decides(path, path) }
  } by {
    @decides_by_size(path, path)
  }
}
