// Why trying a batch on a sketch tells us what it would do to the whole map.

part of inherited

// The step can't read or change a setting that's outside the tops.
spec fn Step.stays_within(self, tops: [TreePath]) -> Bool {
  match self {
    :set(path, _) | :block(path) | :pin(path, _) | :clear(path) | :remove(path) =>
      is_within(tops, path.key)
    :move(source, destination) =>
      source == destination or is_within(tops, source.key) and is_within(tops, destination.key)
  }
}

// The scope has each setting within the top, and the one that the top would inherit.
spec fn PathMap.is_in_scope(self, top: TreePath, scope: [TreePath]) -> Bool {
  size = @decider_key_size(just_above(top.key))
  (size == 0 or has_key(scope, top.key.bytes[..size])) and every key: List<u8> {
    if top.key.bytes.is_prefix_of(key) and @stored(key) is not none { has_key(scope, key) }
  }
}

// The sketch has just the settings of the scope's paths, numbered by their positions.
spec fn is_drawn_from<V>(
  drawn: PathMap<Size>,
  scope: [TreePath],
  settings: [read Setting<V>?],
) -> Bool {
  scope.size <= settings.size and every key: List<u8> {
    drawn.stored(key) is none and not has_key(scope, key) or any at in 0..scope.size {
      scope[at].key.bytes == key and drawn.stored(key) == settings[at]?.numbered(at)
    }
  }
}

// The two settings are of one kind, and the sketch's number is the position of the real value.
spec fn stands_for<V>(drawn: Setting<Size>?, real: Setting<V>?, values: [read V?]) -> Bool {
  match drawn {
    none => real is none
    some(:barrier) => real is some(:barrier)
    some(:value(at)) =>
      real is some(:value(value)) and at < values.size and identical(values[at], some(value))
    some(:pin(at)) =>
      real is some(:pin(value)) and at < values.size and identical(values[at], some(value))
  }
}

spec fn PathMap.is_decided_like(self, drawn: PathMap<Size>, values: [read V?], key: [u8]) -> Bool {
  stands_for(drawn.decider_of(key), @decider_of(key), values)
    and drawn.decider_key_size(key) == @decider_key_size(key)
}

// Each of the sketch's settings stands for the map's.
spec fn PathMap.has_part(self, drawn: PathMap<Size>, values: [read V?]) -> Bool {
  every key: List<u8> {
    drawn.stored(key) is none or stands_for(drawn.stored(key), @stored(key), values)
  }
}

// A key is decided alike in any part of a map that has its deciding setting.
proof fn PathMap.decider_is_enough(self, drawn: PathMap<Size>, values: [read V?], key: [u8]) {
  require @has_part(drawn, values), key.size <= max_key_size
  claim if drawn.decider_of(key) is some(:pin(_)) { @decider_of(key) is some(:pin(_)) }
  claim if @decider_key_size(key) == 0 or drawn.stored(key[..@decider_key_size(key)]) is not none {
    @is_decided_like(drawn, values, key)
  }

  if not key.is_empty() {
    above = just_above(key)
    @decider_is_enough(drawn, values, above)
  }
}

// The sketch has all the settings within the tops, and the tops inherit alike.
spec fn PathMap.is_sketched_by(
  self,
  drawn: PathMap<Size>,
  tops: [TreePath],
  values: [read V?],
) -> Bool {
  (every key: List<u8> {
    if is_within(tops, key) { stands_for(drawn.stored(key), @stored(key), values) }
  })
    and every top in tops {
      above = just_above(top.key)
      is_within(tops, above) or @is_decided_like(drawn, values, above)
    }
}

proof fn PathMap.scope_gives_sketch(
  self,
  drawn: PathMap<Size>,
  tops: [TreePath],
  scope: [TreePath],
  settings: [read Setting<V>?],
  values: [read V?],
) {
  require (every top in tops { @is_in_scope(top, scope) }), is_drawn_from(drawn, scope, settings)
  require scope.size <= values.size
  require every at in 0..scope.size {
    identical(settings[at], @stored(scope[at].key)) and identical(values[at], settings[at]?.given())
  }

  claim @is_sketched_by(drawn, tops, values) and has_numbers_below(drawn, values.size)

  prove every top in tops { @is_decided_like(drawn, values, just_above(top.key)) } by {
    above = just_above(top.key)
    @decider_wins(above)
    @decider_is_enough(drawn, values, above)
  }
}

proof fn PathMap.sketch_decides_alike(
  self,
  drawn: PathMap<Size>,
  tops: [TreePath],
  values: [read V?],
  key: [u8],
) {
  require @is_sketched_by(drawn, tops, values), key.size <= max_key_size
  claim if is_within(tops, key) { @is_decided_like(drawn, values, key) }

  if not key.is_empty() {
    above = just_above(key)
    @sketch_decides_alike(drawn, tops, values, above)
  }
}

// The numbered step is the sketch's version of the real one.
spec fn Step.is_mirrored_by(self, numbered: Step<Size>, values: [read V?]) -> Bool {
  stands_for(numbered.written(), @written(), values) and match self {
    :set(path, _) => numbered is :set(same, _) and same == path
    :block(path) => numbered is :block(same) and same == path
    :pin(path, _) => numbered is :pin(same, _) and same == path
    :clear(path) => numbered is :clear(same) and same == path
    :remove(top) => numbered is :remove(same) and same == top
    :move(source, destination) =>
      numbered is :move(start, end) and start == source and end == destination
  }
}

spec fn are_mirrored<V>(
  steps: [Step<V>],
  numbered: [Step<Size>],
  tops: [TreePath],
  values: [read V?],
) -> Bool {
  numbered.size == steps.size and every at in 0..steps.size {
    steps[at].stays_within(tops) and steps[at].is_mirrored_by(numbered[at], values)
  }
}

// Within the tops, each step does to the sketch what it does to the map.
proof fn PathMap.sketch_follows_steps(
  self,
  drawn: PathMap<Size>,
  tops: [TreePath],
  values: [read V?],
  steps: [Step<V>],
  numbered: [Step<Size>],
  key: [u8],
) {
  require @is_sketched_by(drawn, tops, values), are_mirrored(steps, numbered, tops, values)
  require is_within(tops, key)
  claim stands_for(drawn.setting_after(numbered, key), @setting_after(steps, key), values)
  decreases steps.size

  if steps.size > 0 {
    last = steps.size - 1
    if steps[last].origin(key) is some(origin) {
      @sketch_follows_steps(drawn, tops, values, steps[..last], numbered[..last], origin)
    }
  }
}

proof fn PathMap.sketch_refuses_alike(
  self,
  drawn: PathMap<Size>,
  tops: [TreePath],
  values: [read V?],
  steps: [Step<V>],
  numbered: [Step<Size>],
) {
  require @is_sketched_by(drawn, tops, values), are_mirrored(steps, numbered, tops, values)
  claim every at in 0..steps.size {
    drawn.reason_to_refuse(numbered, at) == @reason_to_refuse(steps, at)
  } by {
    if steps[at] is :move(source, destination) and source != destination {
      prove every key: List<u8> {
        if destination.key.bytes.is_prefix_of(key) {
          (drawn.setting_after(numbered[..at], key) is none)
            == (@setting_after(steps[..at], key) is none)
        }
      } by {
        @sketch_follows_steps(drawn, tops, values, steps[..at], numbered[..at], key)
      }
    }
  }
}

// Outside the tops, a key is decided as it was.
proof fn PathMap.batch_stays_within(
  self,
  was: PathMap<V>,
  steps: [Step<V>],
  tops: [TreePath],
  key: [u8],
) {
  require @is_result_of(was, steps),
    (every step in steps { step.stays_within(tops) }),
    key.size <= max_key_size
  require not is_within(tops, key)
  claim identical(@decider_of(key), was.decider_of(key))
    and @decider_key_size(key) == was.decider_key_size(key)

  was.untouched_is_kept(steps, key)
  if not key.is_empty() { @batch_stays_within(was, steps, tops, just_above(key)) }
}

// Outside the tops, nothing has changed in the map or in its sketch.
spec fn PathMap.is_same_outside(
  self,
  was: PathMap<V>,
  before: PathMap<Size>,
  after: PathMap<Size>,
  tops: [TreePath],
) -> Bool {
  every key: List<u8> {
    is_within(tops, key)
      or identical(@decider_of(key), was.decider_of(key))
        and after.decider_of(key) == before.decider_of(key)
  }
}

// After the batch, the sketch is still one of the map.
proof fn PathMap.sketch_is_kept(
  self,
  was: PathMap<V>,
  before: PathMap<Size>,
  after: PathMap<Size>,
  tops: [TreePath],
  values: [read V?],
  steps: [Step<V>],
  numbered: [Step<Size>],
) {
  require was.is_sketched_by(before, tops, values), are_mirrored(steps, numbered, tops, values)
  require @is_result_of(was, steps), after.is_result_of(before, numbered)
  claim @is_sketched_by(after, tops, values) and @is_same_outside(was, before, after, tops)

  prove every key: List<u8> {
    if is_within(tops, key) { stands_for(after.stored(key), @stored(key), values) }
  } by {
    was.sketch_follows_steps(before, tops, values, steps, numbered, key)
  }

  prove every key: List<u8> {
    is_within(tops, key)
      or identical(@decider_of(key), was.decider_of(key))
        and after.decider_of(key) == before.decider_of(key)
  } by {
    if not is_within(tops, key) {
      @batch_stays_within(was, steps, tops, key)
      after.batch_stays_within(before, numbered, tops, key)
    }
  }

  prove every top in tops {
    above = just_above(top.key)
    is_within(tops, above) or @is_decided_like(after, values, above)
  } by {
    outside = just_above(top.key)
    if not is_within(tops, outside) {
      @batch_stays_within(was, steps, tops, outside)
      after.batch_stays_within(before, numbered, tops, outside)
    }
  }
}
