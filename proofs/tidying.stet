// Why the needless settings can be removed at once, even though some are pins and some are spared.

part of inherited

// The key is beneath a pin, or has the same value as the path above it.
spec fn PathMap.is_needless(self, key: [u8]) -> Bool {
  key.is_empty()
    or @decider_of(just_above(key)) is some(:pin(_))
    or @value_of(key) == @value_of(just_above(key))
}

// There's a spared pin on the key or above it.
spec fn PathMap.has_spared_pin(self, key: [u8], sparing: [TreePath]) -> Bool {
  any size in 0..=key.size {
    is_within(sparing, key[..size]) and @stored(key[..size]) is some(:pin(_))
  }
}

// The key has a spared setting, which would change its value if only spared pins were left.
spec fn PathMap.would_resurface(self, key: [u8], sparing: [TreePath]) -> Bool {
  @stored(key) is some(setting)
    and is_within(sparing, key)
    and @decider_of(just_above(key)) is some(:pin(_))
    and not @has_spared_pin(just_above(key), sparing)
    and setting.given() != @value_of(key)
}

// The key has the pin that decides such a setting's path.
spec fn PathMap.is_relied_on(self, key: [u8], below: [u8], sparing: [TreePath]) -> Bool {
  @would_resurface(below, sparing) and key == below[..@decider_key_size(below)]
}

spec fn PathMap.is_removable(self, key: [u8], sparing: [TreePath]) -> Bool {
  @is_needless(key)
    and not is_within(sparing, key)
    and not any below: TreePath { @is_relied_on(key, below.key, sparing) }
}

// Each is true just if its path is spared, and no path above it has a spared pin.
spec fn are_exposed<V>(
  outline: Outline,
  candidates: [read Setting<V>?],
  spared: [Bool],
  exposed: [Bool],
) -> Bool {
  exposed.size <= spared.size == outline.paths.size
    and outline.paths.size < candidates.size
    and every at in 0..exposed.size {
      exposed[at]
        == (spared[at] and not any above in 0..at {
          outline.paths[above].contains(outline.paths[at])
            and spared[above]
            and candidates[above] is some(:pin(_))
        })
    }
}

// An exposed setting beneath the one at this position gives a different value.
spec fn has_rival<V: Equal>(
  outline: Outline,
  candidates: [read Setting<V>?],
  exposed: [Bool],
  at: Int,
) -> Bool {
  0 <= at < exposed.size == outline.paths.size
    and outline.paths.size < candidates.size
    and any below in at + 1..exposed.size {
      outline.paths[at].contains(outline.paths[below])
        and exposed[below]
        and candidates[below]?.given() != candidates[at]?.given()
    }
}

// A spared pin that's above a listed path is listed before it.
proof fn PathMap.spared_pin_is_listed(self, outline: Outline, sparing: [TreePath], at: Int) {
  require @is_listed_in(outline), outline.paths[0] == TreePath.root(), 0 <= at < outline.paths.size

  spec path = outline.paths[at]
  claim @has_spared_pin(just_above(path.key), sparing) == any above in 0..at {
    outline.paths[above].contains(path)
      and is_within(sparing, outline.paths[above].key)
      and @stored(outline.paths[above].key) is some(:pin(_))
  }

  prove every above in 0..at {
    if outline.paths[above].contains(path) {
      key = outline.paths[above].key.bytes
      key.size < path.key.size and just_above(path.key)[..key.size] == key
    }
  }
}

// Only a pin that isn't overruled is relied on, and only by a setting that's beneath it.
proof fn PathMap.reliance_goes_by_paths(self, pin: TreePath, below: TreePath, sparing: [TreePath]) {
  claim @is_relied_on(pin.key, below.key, sparing)
    == (@stored(pin.key) is some(:pin(_))
      and @decider_of(just_above(pin.key)) is not some(:pin(_))
      and pin.contains(below)
      and pin != below
      and @stored(below.key) is not none
      and is_within(sparing, below.key)
      and not @has_spared_pin(just_above(below.key), sparing)
      and @stored(below.key)?.given() != @stored(pin.key)?.given())

  @decider_wins(below.key)
  if pin.contains(below) and pin != below and @decider_of(pin.key) is some(:pin(_)) {
    @pin_reaches(pin.key, just_above(below.key))
  }
}

// The outline has every setting that could rely on one of its pins.
proof fn PathMap.outline_shows_reliance(
  self,
  outline: Outline,
  candidates: [read Setting<V>?],
  spared: [Bool],
  exposed: [Bool],
  sparing: [TreePath],
  at: Int,
) {
  require @is_outlined_by(outline), outline.paths[0] == TreePath.root()
  require @has_candidates(outline, candidates, 0), are_exposed(outline, candidates, spared, exposed)
  require 0 <= at < exposed.size == outline.paths.size
  require every other in 0..spared.size {
    spared[other] == is_within(sparing, outline.paths[other].key)
  }

  spec pin = outline.paths[at]
  spec is_deciding_pin =
    candidates[at] is some(:pin(_)) and @decider_of(just_above(pin.key)) is not some(:pin(_))
  claim (any below: TreePath { @is_relied_on(pin.key, below.key, sparing) })
    == (is_deciding_pin and has_rival(outline, candidates, exposed, at))

  prove every below in 0..exposed.size {
    @is_relied_on(pin.key, outline.paths[below].key, sparing)
      == (is_deciding_pin
        and at < below
        and pin.contains(outline.paths[below])
        and exposed[below]
        and candidates[below]?.given() != candidates[at]?.given())
  } by {
    @spared_pin_is_listed(outline, sparing, below)
    @reliance_goes_by_paths(pin, outline.paths[below], sparing)
  }
}

spec fn PathMap.is_tidied_from(self, was: PathMap<V>, sparing: [TreePath]) -> Bool {
  every key: List<u8> {
    if was.is_removable(key, sparing) {
      @stored(key) is none
    } else {
      identical(@stored(key), was.stored(key))
    }
  }
}

proof fn PathMap.no_pin_is_added(self, was: PathMap<V>, sparing: [TreePath], key: [u8]) {
  require @is_tidied_from(was, sparing), key.size <= max_key_size
  claim if @decider_of(key) is some(:pin(_)) { was.decider_of(key) is some(:pin(_)) }

  if not key.is_empty() { @no_pin_is_added(was, sparing, just_above(key)) }
}

// No pin is added, so a setting that's kept still decides its own key if it did before. One that
// only does now is spared, and gives the value that the key had, or its pin would have been kept.
proof fn PathMap.value_is_kept(self, was: PathMap<V>, sparing: [TreePath], key: [u8]) {
  require @is_tidied_from(was, sparing), key.size <= max_key_size
  claim is_same(@value_of(key), was.value_of(key))

  if not key.is_empty() {
    @value_is_kept(was, sparing, just_above(key))
    @no_pin_is_added(was, sparing, just_above(key))
    if @stored(key) is not none {
      @kept_setting_decides(was, sparing, TreePath.of_key(key))
      @spared_setting_agrees(was, sparing, TreePath.of_key(key))
    }
  }
}

// A spared setting that's no longer overruled gives the value that its path had.
proof fn PathMap.spared_setting_agrees(self, was: PathMap<V>, sparing: [TreePath], path: TreePath) {
  spec above = just_above(path.key)

  require @is_tidied_from(was, sparing)

  claim if is_spared(path, sparing)
      and was.decider_of(above) is some(:pin(_))
      and @decider_of(above) is not some(:pin(_)) {
    @stored(path.key) is none or @value_of(path.key) == was.value_of(path.key)
  }

  @decider_wins(above)
  if was.would_resurface(path.key, sparing) {
    pin = above[..was.decider_key_size(above)]
    was.decider_wins(above)
    prove was.is_relied_on(pin, path.key, sparing)
  }
}

proof fn PathMap.tidying_is_right(self, was: PathMap<V>, sparing: [TreePath]) {
  require @is_tidied_from(was, sparing)
  claim every path: TreePath { is_same(@value_of(path.key), was.value_of(path.key)) } by {
    @value_is_kept(was, sparing, path.key)  // This goes down the key, a byte at a time.
  }

  claim every path: TreePath {
    if @stored(path.key) is not none and not is_spared(path, sparing) {
      match path.parent() {
        some(parent) => @value_of(path.key) != @value_of(parent.key)
          or any below: TreePath { is_spared(below, sparing) and @holds_back(path, below) }
        none => @value_of(path.key) is not none
      }
    }
  } by {
    @kept_setting_matters(was, sparing, path)
    @inherits_from_parent(path)
  }

  claim every path: TreePath {
    if @stored(path.key) is not none and not is_spared(path, sparing) {
      @decides(path, path) and was.decides(path, path)
    }
  } by {
    @kept_setting_decides(was, sparing, path)  // There's no pin above it in either map.
    was.decides_by_size(path, path)
  }
}

// A setting that's kept and isn't spared changes its path's value, or holds back a spared one.
proof fn PathMap.kept_setting_matters(self, was: PathMap<V>, sparing: [TreePath], path: TreePath) {
  spec above = just_above(path.key)

  require @is_tidied_from(was, sparing)

  claim if @stored(path.key) is not none and not is_spared(path, sparing) {
    @value_of(path.key) != @value_of(above)
      or any below: TreePath { is_spared(below, sparing) and @holds_back(path, below) }
  }

  @value_is_kept(was, sparing, above)
  prove every below: TreePath {
    if was.is_relied_on(path.key, below.key, sparing) {
      is_spared(below, sparing) and @holds_back(path, below)
    }
  } by {
    @relied_on_pin_holds_back(was, sparing, path, below)
  }
}

// A setting that's kept and isn't spared has no pin above it, and had none before.
proof fn PathMap.kept_setting_decides(self, was: PathMap<V>, sparing: [TreePath], path: TreePath) {
  spec above = just_above(path.key)

  require @is_tidied_from(was, sparing)

  claim if @stored(path.key) is not none and not is_spared(path, sparing) {
    @decider_of(above) is not some(:pin(_)) and was.decider_of(above) is not some(:pin(_))
  }

  @no_pin_is_added(was, sparing, above)
  prove every below: TreePath {
    if was.is_relied_on(path.key, below.key, sparing) { was.decider_of(above) is not some(:pin(_)) }
  } by {
    was.decider_is_not_overruled(below.key)
  }
}

proof fn PathMap.relied_on_pin_holds_back(
  self,
  was: PathMap<V>,
  sparing: [TreePath],
  pin: TreePath,
  below: TreePath,
) {
  require @is_tidied_from(was, sparing), was.is_relied_on(pin.key, below.key, sparing)
  claim @holds_back(pin, below)

  was.decider_wins(below.key)
  prove every above: TreePath {
    if above.contains(below) and above != below and @stored(above.key) is some(:pin(_)) {
      above == pin
    }
  } by {
    prove above.key.size < below.key.size
    prove just_above(below.key)[..above.key.size] == above.key.bytes
    prove not is_spared(above, sparing)  // Or else it would shield the setting below.
    @kept_setting_decides(was, sparing, above)
    if above.contains(below) and pin.key.size < above.key.size {
      was.pin_reaches(pin.key, just_above(above.key))
    }
  }
}

// A path that's cleared gets the value from above, and a setting that it held back takes over.
internal proof fn PathMap.clearing_shows(self, was: PathMap<V>, path: TreePath) {
  require @is_edit_of(was, path, none)
  claim match path.parent() {
    some(parent) => identical(@get(path), was.get(parent))
    none => @get(path) is none
  }

  claim every below: TreePath {
    if was.holds_back(path, below) { @get(below) != was.get(below) }
  } by {
    if was.holds_back(path, below) { @held_back_takes_over(was, path, below) }
  }

  prove @differs_only_at(was, path.key) by {
    prove every key: List<u8> {
      key == path.key.bytes or identical(@stored(key), was.stored(key))
    } by {
      if @stored(key) is not none or was.stored(key) is not none {
        other = TreePath.of_key(key)
        prove other == path or identical(@setting_at(other), was.setting_at(other))
      }
    }
  }

  @edit_stays_beneath(was, path.key, just_above(path.key))
  was.inherits_from_parent(path)
}

proof fn PathMap.held_back_takes_over(self, was: PathMap<V>, pin: TreePath, below: TreePath) {
  spec above = just_above(below.key)

  require @differs_only_at(was, pin.key), @stored(pin.key) is none, was.holds_back(pin, below)

  claim identical(@decider_of(below.key), was.stored(below.key))
  claim identical(was.decider_of(below.key), was.stored(pin.key))

  was.pin_reaches(pin.key, below.key)
  @decider_wins(above)

  // Any pin that's still above it would have been a second one.
  if @decider_of(above) is some(:pin(_)) {
    other = TreePath.of_key(above[..@decider_key_size(above)])
    prove other.contains(below) and other != below and was.setting_at(other) is some(:pin(_))
  }
}
