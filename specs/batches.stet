// What a batch should do, in terms of its steps taken one at a time.

part of inherited

// This map has the settings that the other would have after the steps.
pub spec fn PathMap.is_result_of(self, was: PathMap<V>, steps: [Step<V>]) -> Bool {
  every key: List<u8> { identical(@stored(key), was.setting_after(steps, key)) }
}

// The setting that a key would have if the steps were taken one at a time.
spec fn PathMap.setting_after(self, steps: [Step<V>], key: [u8]) -> Setting<V>? {
  if key.size > max_key_size { return none }
  last = steps.last() else return @stored(key)
  match last.origin(key) {
    some(origin) => @setting_after(steps[..steps.size - 1], origin)
    none => last.written()
  }
}

// The key whose setting this one has after the step. It's none if the step replaces or removes it.
spec fn Step.origin(self, key: [u8]) -> [u8]? {
  match self {
    :set(path, _) | :block(path) | :pin(path, _) | :clear(path) => if key == path.key.bytes {
      none
    } else {
      key
    }
    :remove(top) => if top.key.bytes.is_prefix_of(key) { none } else { key }
    :move(source, destination) => if source == destination {
      key
    } else if destination.key.bytes.is_prefix_of(key) {
      source.key.bytes + key[destination.key.size..]
    } else if source.key.bytes.is_prefix_of(key) {
      none
    } else {
      key
    }
  }
}

// The setting that the step puts on a key that has no origin.
spec fn Step.written(self) -> Setting<V>? {
  match self {
    :set(_, value) => :value(value)
    :block(_) => :barrier
    :pin(_, value) => :pin(value)
    :clear(_) | :remove(_) | :move(_, _) => none
  }
}

// The first path that the step names.
pub spec fn Step.path(self) -> TreePath {
  match self {
    :set(path, _) | :block(path) | :pin(path, _) | :clear(path) | :remove(path) | :move(path, _) =>
      path
  }
}

// None of the steps before `end` is refused.
pub spec fn PathMap.accepts(self, steps: [Step<V>], end: Int) -> Bool {
  every at in 0..end { @reason_to_refuse(steps, at) is none }
}

// The refusal is of the first step that's refused, and gives that step's paths and reason.
pub spec fn PathMap.is_refused_by(self, refusal: Refusal, steps: [Step<V>]) -> Bool {
  refusal.position < steps.size
    and @accepts(steps, end: refusal.position)
    and steps[refusal.position] is :move(source, destination)
    and (source == refusal.source and destination == refusal.destination)
    and @reason_to_refuse(steps, refusal.position) == refusal.reason
}

// Why the step at this position is refused, if it is, once the earlier ones have been taken.
spec fn PathMap.reason_to_refuse(self, steps: [Step<V>], at: Int) -> RefusalReason? {
  some(:move(source, destination)) = steps.get(at) else return none
  if source == destination { return none }
  if source.contains(destination) { return :beneath_source }
  is_occupied = any key: List<u8> {
    destination.key.bytes.is_prefix_of(key)
      and not source.key.bytes.is_prefix_of(key)
      and @setting_after(steps[..at], key) is not none
  }

  if is_occupied { :occupied } else { none }
}

// The report leaves out each path that the same untouched setting decides before and after. That
// doesn't go by `==`, so it's also true of a value that doesn't equal itself.
pub spec fn PathMap.omits_untouched(
  self,
  report: Report<V>,
  was: PathMap<V>,
  steps: [Step<V>],
) -> Bool {
  opaque
  every decider: TreePath {
    every path: TreePath {
      if leaves_alone(steps, decider.key)
          and was.decides(decider, path)
          and @decides(decider, path) {
        not report.covers(path)
      }
    }
  }
}

// None of the steps replaces, removes or moves the key's setting.
spec fn leaves_alone<V>(steps: [Step<V>], key: [u8]) -> Bool {
  every step in steps { step.origin(key) is some(origin) and origin == key }
}
