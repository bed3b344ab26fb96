// Changes many paths at once, with one report. A batch is first tried on a sketch (sketches.stet),
// and only then are its steps taken on the map itself (steps.stet).

part of inherited

// One of the changes in a batch.
pub type Step<V> =
  | set(TreePath, V)
  | block(TreePath)
  | pin(TreePath, V)
  | clear(TreePath)
  | remove(TreePath)          // Clears the path, and all those beneath it.
  | move(TreePath, TreePath)  // Takes the settings on and beneath the first path to the second.

// A move that refused its batch. `position` is its index among the steps, so the first is 0.
pub data Refusal { position: Size, source: TreePath, destination: TreePath, reason: RefusalReason }

pub type RefusalReason =
  | beneath_source  // The destination is beneath the source.
  | occupied        // A setting that isn't being moved is on the destination or beneath it.

pub Refusal is Shown {
  fn text(self) -> Text {
    why = match @reason {
      :beneath_source => "the destination is beneath the source"
      :occupied => "there's a setting on the destination or beneath it"
    }

    "the step at index {@position} can't move {@source} to {@destination}: {why}"
  }
}

// Takes the steps in order, and reports the paths whose values differ before the first and after
// the last. If one is refused, nothing changes.
pub fn PathMap.apply(edit self, take steps: List<Step<V>>) -> ignorable Report<V> fails Refusal {
  claim succeeds == (old self).accepts(old steps, end: (old steps).size)
  claim if fails refusal { (old self).is_refused_by(refusal, old steps) }
  claim if fails { identical(self, old self) }
  claim if succeeds {
    @is_result_of(old self, old steps) and @is_reported_by(result, old self)
  }

  claim if succeeds { @spares_untouched(result, old self, old steps) }
  claim if succeeds { identical(result, (old self).preview(old steps)) }

  report = @preview(steps)  // This finds any refusal before the first change.
  @run(steps)
  report
}

// Returns what `apply` would, and changes nothing.
pub fn PathMap.preview(self, steps: [Step<V>]) -> Report<V> fails Refusal {
  claim succeeds == @accepts(steps, end: steps.size)
  claim if fails refusal { @is_refused_by(refusal, steps) }
  claim if succeeds {
    every applied: PathMap<V> {
      if applied.is_result_of(self, steps) {
        applied.is_reported_by(result, self) and applied.spares_untouched(result, self, steps)
      }
    }
  }

  tops = tops_of(steps)
  scope = @scope(tops)
  settings = scope.map(path => @setting_at(path))

  // A sketch's numbers are positions in this list. The last one stands for no value.
  var values = settings.map(setting => setting?.given())
  values.append(steps.map(step => step.given()))
  values.push(none)

  before = sketch(scope, settings)
  numbered = List.filled_by(steps.size, at => steps[at].numbered(scope.size + at))
  proof {
    @scope_gives_sketch(before, tops, scope, settings, values)
    @sketch_refuses_alike(before, tops, values, steps, numbered)
  }

  spec trial = numbered
  var after = copy before
  after.run(numbered)

  proof numbers_stay_in_range(before, after, tops, values, steps, trial)
  report = compare_sketches(before, after, values)
  prove every applied: PathMap<V> {
    if applied.is_result_of(self, steps) {
      applied.is_reported_by(report, self) and applied.spares_untouched(report, self, steps)
    }
  } by {
    applied.sketch_is_kept(self, before, after, tops, values, steps, trial)
    applied.sketches_give_report(self, before, after, tops, values, report)
    applied.sketches_spare_untouched(self, before, after, tops, values, steps, trial, report)
  }

  report
}

// The report leaves out each path that the same untouched setting decides before and after. That
// doesn't go by `==`, so it's also true of a value that doesn't equal itself.
pub spec fn PathMap.spares_untouched(
  self,
  report: Report<V>,
  was: PathMap<V>,
  steps: [Step<V>],
) -> Bool {
  opaque
  every source: TreePath {
    every path: TreePath {
      if leaves_alone(steps, source.key) and was.decides(source, path) and @decides(source, path) {
        not report.covers(path)
      }
    }
  }
}

// This map has the settings that the other would have after the steps.
pub spec fn PathMap.is_result_of(self, was: PathMap<V>, steps: [Step<V>]) -> Bool {
  every key: List<u8> { identical(@stored(key), was.setting_after(steps, key)) }
}

// The setting that a key would have if the steps were taken one at a time.
spec fn PathMap.setting_after(self, steps: [Step<V>], key: [u8]) -> Setting<V>? {
  if key.size > 1 << 48 { return none }  // No text is this long.
  last = steps.last() else return @stored(key)
  match last.origin(key) {
    some(origin) => @setting_after(steps[..steps.size - 1], origin)
    none => last.written()
  }
}

// The key whose setting this one has after the step. It's none if the step replaces or removes it.
spec fn Step.origin(self, key: [u8]) -> [u8]? {
  match self {
    :set(path, _) | :block(path) | :pin(path, _) | :clear(path) => if key == path.key.bytes {
      none
    } else {
      key
    }
    :remove(top) => if top.key.bytes.is_prefix_of(key) { none } else { key }
    :move(source, destination) => if source == destination {
      key
    } else if destination.key.bytes.is_prefix_of(key) {
      source.key.bytes + key[destination.key.size..]
    } else if source.key.bytes.is_prefix_of(key) {
      none
    } else {
      key
    }
  }
}

// The setting that the step puts on a key that has no origin.
spec fn Step.written(self) -> Setting<V>? {
  match self {
    :set(_, value) => :value(value)
    :block(_) => :barrier
    :pin(_, value) => :pin(value)
    :clear(_) | :remove(_) | :move(_, _) => none
  }
}

// None of the steps replaces, removes or moves the key's setting.
spec fn leaves_alone<V>(steps: [Step<V>], key: [u8]) -> Bool {
  every step in steps { step.origin(key) is some(origin) and origin == key }
}

// None of the steps before `end` is refused.
pub spec fn PathMap.accepts(self, steps: [Step<V>], end: Int) -> Bool {
  every at in 0..end { @reason_to_refuse(steps, at) is none }
}

// The refusal is of the first step that's refused, and gives that step's paths and reason.
pub spec fn PathMap.is_refused_by(self, refusal: Refusal, steps: [Step<V>]) -> Bool {
  refusal.position < steps.size
    and @accepts(steps, end: refusal.position)
    and steps[refusal.position] is :move(source, destination)
    and (source == refusal.source and destination == refusal.destination)
    and @reason_to_refuse(steps, refusal.position) == refusal.reason
}

// Why the step at this position is refused, if it is, once the earlier ones have been taken.
spec fn PathMap.reason_to_refuse(self, steps: [Step<V>], at: Int) -> RefusalReason? {
  some(:move(source, destination)) = steps.get(at) else return none
  if source == destination { return none }
  if source.contains(destination) { return :beneath_source }
  is_occupied = any key: List<u8> {
    destination.key.bytes.is_prefix_of(key)
      and not source.key.bytes.is_prefix_of(key)
      and @setting_after(steps[..at], key) is not none
  }

  if is_occupied { :occupied } else { none }
}

// The first path that the step names.
pub spec fn Step.path(self) -> TreePath {
  match self {
    :set(path, _) | :block(path) | :pin(path, _) | :clear(path) | :remove(path) | :move(path, _) =>
      path
  }
}
