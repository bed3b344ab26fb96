// Which setting should decide a path's value. That setting is the path's decider. `decides` gives
// the rule in terms of paths, as SPEC.md does. The rest give it one byte of the key at a time,
// which suits proofs by induction.

part of inherited

// The shallowest pin wins, and otherwise the nearest setting decides.
pub spec fn PathMap.decides(self, decider: TreePath, path: TreePath) -> Bool {
  decider.contains(path) and @setting_at(decider) is some(setting) and every other: TreePath {
    if other.contains(path) and @setting_at(other) is some(rival) {
      if rival is :pin(_) {
        setting is :pin(_) and decider.contains(other)
      } else {
        setting is :pin(_) or other.contains(decider)
      }
    }
  }
}

// The setting that decides a key's value.
spec fn PathMap.decider_of(self, key: [u8]) -> Setting<V>? {
  if key.is_empty() { return none }
  above = @decider_of(just_above(key))
  if above is some(:pin(_)) or @stored(key) is none { above } else { @stored(key) }
}

// The size of that setting's key, or 0 if there's none.
spec fn PathMap.decider_key_size(self, key: [u8]) -> Int {
  claim 0 <= result <= key.size

  if key.is_empty() { return 0 }
  above = just_above(key)
  if @decider_of(above) is some(:pin(_)) or @stored(key) is none {
    @decider_key_size(above)
  } else {
    key.size
  }
}

spec fn PathMap.value_of(self, key: [u8]) -> V? {
  match @decider_of(key) {
    some(:value(value) | :pin(value)) => value
    some(:barrier) | none => none
  }
}
