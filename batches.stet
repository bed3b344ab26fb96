// Changes many paths at once, with one report.
//
// A batch is first tried on a sketch, which is a small map of just the settings that could matter.
// A sketch has a number in place of each value, so that no value is copied, and a setting that's
// the same before and after is recognized without comparing its value.

part of inherited

// One of the changes in a batch.
pub type Step<V> =
  | set(TreePath, V)
  | block(TreePath)
  | pin(TreePath, V)
  | clear(TreePath)
  | remove(TreePath)          // Clears the path, and all those beneath it.
  | move(TreePath, TreePath)  // Takes the settings on and beneath the first path to the second.

// A move that refused its batch. `position` is its index among the steps, so the first is 0.
pub data Refusal { position: Size, source: TreePath, destination: TreePath, reason: RefusalReason }

pub type RefusalReason =
  | beneath_source  // The destination is beneath the source.
  | occupied        // A setting that isn't being moved is on the destination or beneath it.

pub Refusal is Shown {
  fn text(self) -> Text {
    why = match @reason {
      :beneath_source => "the destination is beneath the source"
      :occupied => "there's a setting on the destination or beneath it"
    }

    "the step at index {@position} can't move {@source} to {@destination}: {why}"
  }
}

// Takes the steps in order, and reports the paths whose values differ before the first and after
// the last. If one is refused, nothing changes.
pub fn PathMap.apply(edit self, take steps: List<Step<V>>) -> ignorable Report<V> fails Refusal {
  claim succeeds == (old self).accepts(old steps, end: (old steps).size)
  claim if fails refusal { (old self).is_refused_by(refusal, old steps) }
  claim if fails { identical(self, old self) }
  claim if succeeds {
    @is_result_of(old self, old steps) and @is_reported_by(result, old self)
  }

  claim if succeeds { @spares_untouched(result, old self, old steps) }
  claim if succeeds { identical(result, (old self).preview(old steps)) }

  report = @preview(steps)  // This finds any refusal before the first change.
  @run(steps)
  report
}

// Returns what `apply` would, and changes nothing.
pub fn PathMap.preview(self, steps: [Step<V>]) -> Report<V> fails Refusal {
  claim succeeds == @accepts(steps, end: steps.size)
  claim if fails refusal { @is_refused_by(refusal, steps) }
  claim if succeeds {
    every applied: PathMap<V> {
      if applied.is_result_of(self, steps) {
        applied.is_reported_by(result, self) and applied.spares_untouched(result, self, steps)
      }
    }
  }

  tops = tops_of(steps)
  scope = @scope(tops)
  settings = scope.map(path => @setting_at(path))

  // A sketch's numbers are positions in this list. The last one stands for no value.
  var values = settings.map(setting => setting?.given())
  values.append(steps.map(step => step.given()))
  values.push(none)

  before = sketch(scope, settings)
  numbered = List.filled_by(steps.size, at => steps[at].numbered(scope.size + at))
  proof {
    @scope_gives_sketch(before, tops, scope, settings, values)
    @sketch_refuses_alike(before, tops, values, steps, numbered)
  }

  spec trial = numbered
  var after = copy before
  after.run(numbered)

  proof numbers_stay_in_range(before, after, tops, values, steps, trial)
  report = compare_sketches(before, after, values)
  prove every applied: PathMap<V> {
    if applied.is_result_of(self, steps) {
      applied.is_reported_by(report, self) and applied.spares_untouched(report, self, steps)
    }
  } by {
    applied.sketch_is_kept(self, before, after, tops, values, steps, trial)
    applied.sketches_give_report(self, before, after, tops, values, report)
    applied.sketches_spare_untouched(self, before, after, tops, values, steps, trial, report)
  }

  report
}

// The report leaves out each path that the same untouched setting decides before and after. That
// doesn't go by `==`, so it's also true of a value that doesn't equal itself.
pub spec fn PathMap.spares_untouched(
  self,
  report: Report<V>,
  was: PathMap<V>,
  steps: [Step<V>],
) -> Bool {
  opaque
  every source: TreePath {
    every path: TreePath {
      if leaves_alone(steps, source.key) and was.decides(source, path) and @decides(source, path) {
        not report.covers(path)
      }
    }
  }
}

// This map has the settings that the other would have after the steps.
pub spec fn PathMap.is_result_of(self, was: PathMap<V>, steps: [Step<V>]) -> Bool {
  every key: List<u8> { identical(@stored(key), was.setting_after(steps, key)) }
}

// The setting that a key would have if the steps were taken one at a time.
spec fn PathMap.setting_after(self, steps: [Step<V>], key: [u8]) -> Setting<V>? {
  if key.size > 1 << 48 { return none }  // No text is this long.
  last = steps.last() else return @stored(key)
  match last.origin(key) {
    some(origin) => @setting_after(steps[..steps.size - 1], origin)
    none => last.written()
  }
}

// The key whose setting this one has after the step. It's none if the step replaces or removes it.
spec fn Step.origin(self, key: [u8]) -> [u8]? {
  match self {
    :set(path, _) | :block(path) | :pin(path, _) | :clear(path) => if key == path.key.bytes {
      none
    } else {
      key
    }
    :remove(top) => if top.key.bytes.is_prefix_of(key) { none } else { key }
    :move(source, destination) => if source == destination {
      key
    } else if destination.key.bytes.is_prefix_of(key) {
      source.key.bytes + key[destination.key.size..]
    } else if source.key.bytes.is_prefix_of(key) {
      none
    } else {
      key
    }
  }
}

// The setting that the step puts on a key that has no origin.
spec fn Step.written(self) -> Setting<V>? {
  match self {
    :set(_, value) => :value(value)
    :block(_) => :barrier
    :pin(_, value) => :pin(value)
    :clear(_) | :remove(_) | :move(_, _) => none
  }
}

// None of the steps replaces, removes or moves the key's setting.
spec fn leaves_alone<V>(steps: [Step<V>], key: [u8]) -> Bool {
  every step in steps { step.origin(key) is some(origin) and origin == key }
}

// None of the steps before `end` is refused.
pub spec fn PathMap.accepts(self, steps: [Step<V>], end: Int) -> Bool {
  every at in 0..end { @reason_to_refuse(steps, at) is none }
}

// The refusal is of the first step that's refused, and gives that step's paths and reason.
pub spec fn PathMap.is_refused_by(self, refusal: Refusal, steps: [Step<V>]) -> Bool {
  refusal.position < steps.size
    and @accepts(steps, end: refusal.position)
    and steps[refusal.position] is :move(source, destination)
    and (source == refusal.source and destination == refusal.destination)
    and @reason_to_refuse(steps, refusal.position) == refusal.reason
}

// Why the step at this position is refused, if it is, once the earlier ones have been taken.
spec fn PathMap.reason_to_refuse(self, steps: [Step<V>], at: Int) -> RefusalReason? {
  some(:move(source, destination)) = steps.get(at) else return none
  if source == destination { return none }
  if source.contains(destination) { return :beneath_source }
  is_occupied = any key: List<u8> {
    destination.key.bytes.is_prefix_of(key)
      and not source.key.bytes.is_prefix_of(key)
      and @setting_after(steps[..at], key) is not none
  }

  if is_occupied { :occupied } else { none }
}

// The steps that would give this map the other's settings. There's one for each path whose own
// setting differs, in the order of `entries`.
pub fn PathMap.differences(self, other: PathMap<V>) -> List<Step<V>> {
  claim every step in result { @is_difference(step, other) }
  claim every path: TreePath {
    @setting_at(path) == other.setting_at(path) or any step in result { step.path() == path }
  }

  claim paths.is_in_tree_order(result.map(step => step.path()))

  outline = @joint_outline(other)
  var steps = List<Step<V>>()
  for at, path in outline.paths {
    invariant every done in outline.paths[..at] {
      @setting_at(done) == other.setting_at(done) or any step in steps { step.path() == done }
    }

    invariant outlines.is_ascending(steps.map(step => step.path()))
    invariant every step in steps {
      every later in at..outline.paths.size { step.path() < outline.paths[later] }
    }

    wanted = other.setting_at(path)
    if @setting_at(path) == wanted { continue }
    steps.push(match wanted {
      some(:value(value)) => :set(path, value)
      some(:barrier) => :block(path)
      some(:pin(value)) => :pin(path, value)
      none => :clear(path)
    })
  }

  proof outlines.sorting_gives_tree_order(steps.map(step => step.path()))
  steps
}

// The step is a set, block, pin or clear that gives its path the other's setting, which differs.
pub spec fn PathMap.is_difference(self, step: Step<V>, other: PathMap<V>) -> Bool {
  step is not :remove(_) | :move(_, _)
    and identical(step.written(), other.setting_at(step.path()))
    and @setting_at(step.path()) != other.setting_at(step.path())
}

// The first path that the step names.
pub spec fn Step.path(self) -> TreePath {
  match self {
    :set(path, _) | :block(path) | :pin(path, _) | :clear(path) | :remove(path) | :move(path, _) =>
      path
  }
}

// Takes the steps until one is refused, with no report.
fn PathMap.run(edit self, take steps: List<Step<V>>) fails Refusal {
  claim if succeeds { (old self).accepts(old steps, end: (old steps).size) }
  claim if succeeds { @is_result_of(old self, old steps) }
  claim if fails refusal { (old self).is_refused_by(refusal, old steps) }

  for position, step in take steps {
    invariant @is_result_of(old self, (old steps)[..position])

    if step is :move(source, destination) and @objection(source, destination) is some(reason) {
      fail Refusal { position, source, destination, reason }
    }

    @perform(step)
  }
}

// Why this move would be refused, if it would be.
fn PathMap.objection(self, source: TreePath, destination: TreePath) -> RefusalReason? {
  claim if source == destination {
    result is none
  } else if source.contains(destination) {
    result == :beneath_source
  } else if @is_occupied(source, destination) {
    result == :occupied
  } else {
    result is none
  }

  if source == destination { return none }
  if source.contains(destination) { return :beneath_source }

  within = sorted.with_prefix(@settings.iter(), destination.key)
  are_moving = within.map((key, _) => key.starts_with(source.key))
  proof @prefix_finds_occupants(source, destination, are_moving)
  if are_moving.has(false) { :occupied } else { none }
}

fn PathMap.perform(edit self, take step: Step<V>) {
  proved require if step is :move(source, destination) { not @is_occupied(source, destination) }
  claim @is_step_from(old self, old step)

  match take step {
    :set(path, value) => @store(path, :value(value))
    :block(path) => @store(path, :barrier)
    :pin(path, value) => @store(path, :pin(value))
    :clear(path) => @store(path, none)
    :remove(top) => _ = @take_subtree(top)
    :move(source, destination) => if source != destination { @move_subtree(source, destination) }
  }
}

// All the settings are taken out first, since one may be going to where another is now.
fn PathMap.move_subtree(edit self, source: TreePath, destination: TreePath) {
  proved require source != destination and not @is_occupied(source, destination)
  claim @is_step_from(old self, :move(source, destination))

  taken = @take_subtree(source)
  spec all = taken
  spec emptied = self
  for at, entry in take taken {
    invariant every key: List<u8> {
      if destination.key.bytes.is_prefix_of(key) and any done in 0..at {
        all[done].path.key.bytes == source.key.bytes + key[destination.key.size..]
      } {
        identical(@stored(key), (old self).stored(source.key.bytes + key[destination.key.size..]))
      } else {
        identical(@stored(key), emptied.stored(key))
      }
    }

    Entry { path, setting } = take entry
    @store(path.moved(source, destination), setting)
  }
}

// Removes the settings on the top and beneath it, and returns them.
fn PathMap.take_subtree(edit self, top: TreePath) -> List<Entry<V>> {
  claim @is_step_from(old self, :remove(top))
  claim every entry in result {
    top.contains(entry.path) and identical((old self).stored(entry.path.key), some(entry.setting))
  }

  claim every key: List<u8> {
    identical(@stored(key), (old self).stored(key))
      or any entry in result { entry.path.key.bytes == key }
  }

  outline = @outline(top)
  var taken = List<Entry<V>>()
  for at, path in outline.paths {
    invariant every done in outline.paths[..at] { @stored(done.key) is none }
    invariant every entry in taken {
      top.contains(entry.path) and identical((old self).stored(entry.path.key), some(entry.setting))
    }

    invariant every key: List<u8> {
      identical(@stored(key), (old self).stored(key))
        or @stored(key) is none and any entry in taken { entry.path.key.bytes == key }
    }

    if @store(path, none) is some(setting) { taken.push(Entry { path, setting }) }
  }

  taken
}

// The paths that the steps name, apart from those that repeat another or are beneath it.
fn tops_of<V>(steps: [Step<V>]) -> List<TreePath> {
  claim every step in steps { step.stays_within(result) }

  var named = List<TreePath>()
  for at, step in steps {
    invariant every done in steps[..at] { done.stays_within(named) }

    match step {
      :set(path, _) | :block(path) | :pin(path, _) | :clear(path) | :remove(path) =>
        named.push(path)
      :move(source, destination) => if source != destination { named.extend([source, destination]) }
    }
  }

  outermost(named)
}

// Sorting puts each path just before those beneath it, so only the last top could contain it.
fn outermost(take named: List<TreePath>) -> List<TreePath> {
  claim every path in old named { is_within(result, path.key) }

  named.sort()
  spec all = named
  var tops = List<TreePath>()
  for at, path in take named {
    invariant every done in all[..at] { is_within(tops, done.key) }

    if not (tops.last() is some(top) and top.contains(path)) { tops.push(path) }
  }

  tops
}

// The paths whose settings could decide a value on or beneath these tops: all of those there, and
// the one that each top would inherit from.
fn PathMap.scope(self, tops: [TreePath]) -> List<TreePath> {
  claim every top in tops { @is_in_scope(top, result) }

  var found = List<TreePath>()
  for top in tops {
    if @source_above(top) is some(source) { found.push(source) }
    found.extend(@outline(top).paths)
  }

  found
}

// The path whose setting this one would inherit. Unlike `lookup`, this doesn't copy its value.
fn PathMap.source_above(self, path: TreePath) -> TreePath? {
  spec size = @source_size(path.key.bytes[..path.key.size - 1])
  claim if result is some(source) { source.key.bytes == path.key.bytes[..size] } else { size == 0 }

  proof @inherits_from_parent(path)
  parent = try path.parent()
  proof @source_decides(parent.key)
  TreePath.of_key(parent.key[..(try @decision(parent)).key_size])
}

// A map of these paths' settings, with each one's position in place of its value.
fn sketch<V>(scope: [TreePath], settings: [read Setting<V>?]) -> PathMap<Size> {
  proved require settings.size == scope.size
  claim is_drawn_from(result, scope, settings)

  var drawn = PathMap<Size>.new()
  for at, path in scope {
    invariant is_drawn_from(drawn, scope[..at], settings)

    drawn.store(path, settings[at]?.numbered(at))
  }

  drawn
}

// The report on two sketches, whose numbers are positions in `values`.
fn compare_sketches<V: Equal + Copy + Owned>(
  before: PathMap<Size>,
  after: PathMap<Size>,
  values: [read V?],
) -> Report<V> {
  proved require values.size > 0
  proved require has_numbers_below(before, values.size) and has_numbers_below(after, values.size)
  claim is_comparison(result, before, after, values)

  outline = before.joint_outline(after)
  had = numbers_along(outline, before, no_value: values.size - 1)
  has = numbers_along(outline, after, no_value: values.size - 1)
  proof {
    outline_gives_numbers(before, outline, had, values.size)
    outline_gives_numbers(after, outline, has, values.size)
  }

  reports.compare(outline, values, had, has)
}

// The number that a sketch gives each of the outline's paths.
fn numbers_along(outline: Outline, drawn: PathMap<Size>, no_value: Size) -> List<Size> {
  proved require drawn.is_listed_in(outline)
  claim result.size == outline.paths.size
  claim every at in 0..result.size {
    result[at] == (drawn.value_of(outline.paths[at].key) else no_value)
  }

  candidates = drawn.candidates(outline)
  found = deciders(outline, candidates, top: 0)
  prove every at in 0..found.size {
    candidates[found[at]] == drawn.ruling(outline.paths[at].key)
  } by {
    drawn.decider_is_right(outline, candidates, 0, found, at)
  }

  found.map(decider => candidates[decider]?.given() else no_value)
}

fn Step.given(self) -> read V? {
  match self {
    :set(_, value) | :pin(_, value) => value
    :block(_) | :clear(_) | :remove(_) | :move(_, _) => none
  }
}

fn Step.numbered(self, number: Size) -> Step<Size> {
  match self {
    :set(path, _) => :set(path, number)
    :block(path) => :block(path)
    :pin(path, _) => :pin(path, number)
    :clear(path) => :clear(path)
    :remove(top) => :remove(top)
    :move(source, destination) => :move(source, destination)
  }
}

fn Setting.numbered(self, number: Size) -> Setting<Size> {
  match self {
    :value(_) => :value(number)
    :barrier => :barrier
    :pin(_) => :pin(number)
  }
}
