// A batch is first tried on a sketch, which is a small map of just the settings that could matter.
// A sketch has a number in place of each value, so that no value is copied, and a setting that's
// the same before and after is recognized without comparing its value.

part of inherited

// The paths that the steps name, apart from those that repeat another or are beneath it.
fn tops_of<V>(steps: [Step<V>]) -> List<TreePath> {
  claim every step in steps { step.stays_within(result) }

  var named = List<TreePath>()
  for at, step in steps {
    invariant every done in steps[..at] { done.stays_within(named) }

    match step {
      :set(path, _) | :block(path) | :pin(path, _) | :clear(path) | :remove(path) =>
        named.push(path)
      :move(source, destination) => if source != destination { named.extend([source, destination]) }
    }
  }

  outermost(named)
}

// Sorting puts each path just before those beneath it, so only the last top could contain it.
fn outermost(take named: List<TreePath>) -> List<TreePath> {
  claim every path in old named { is_within(result, path.key) }

  named.sort()
  spec all = named
  var tops = List<TreePath>()
  for at, path in take named {
    invariant every done in all[..at] { is_within(tops, done.key) }

    if not (tops.last() is some(top) and top.contains(path)) { tops.push(path) }
  }

  tops
}

// The paths whose settings could decide a value on or beneath these tops: all of those there, and
// the one that each top would inherit from.
fn PathMap.scope(self, tops: [TreePath]) -> List<TreePath> {
  claim every top in tops { @is_in_scope(top, result) }

  var found = List<TreePath>()
  for top in tops {
    if @decider_path_above(top) is some(decider) { found.push(decider) }
    found.extend(@outline(top).paths)
  }

  found
}

// The path whose setting this one would inherit. Unlike `lookup`, this doesn't copy its value.
fn PathMap.decider_path_above(self, path: TreePath) -> TreePath? {
  spec size = @decider_key_size(just_above(path.key))
  claim if result is some(decider) {
    decider.key.bytes == path.key.bytes[..size]
  } else {
    size == 0
  }

  proof @inherits_from_parent(path)
  parent = try path.parent()
  proof @decider_wins(parent.key)
  TreePath.of_key(parent.key[..(try @decider(parent)).key_size])
}

// A map of these paths' settings, with each one's position in place of its value.
fn sketch<V>(scope: [TreePath], settings: [read Setting<V>?]) -> PathMap<Size> {
  proved require settings.size == scope.size
  claim is_drawn_from(result, scope, settings)

  var drawn = PathMap<Size>.new()
  for at, path in scope {
    invariant is_drawn_from(drawn, scope[..at], settings)

    drawn.store(path, settings[at]?.numbered(at))
  }

  drawn
}

// The report on two sketches, whose numbers are positions in `values`.
fn compare_sketches<V: Equal + Copy + Owned>(
  before: PathMap<Size>,
  after: PathMap<Size>,
  values: [read V?],
) -> Report<V> {
  proved require values.size > 0
  proved require has_numbers_below(before, values.size) and has_numbers_below(after, values.size)
  claim is_comparison(result, before, after, values)

  outline = before.joint_outline(after)
  had = numbers_along(outline, before, no_value: values.size - 1)
  has = numbers_along(outline, after, no_value: values.size - 1)
  proof {
    outline_gives_numbers(before, outline, had, values.size)
    outline_gives_numbers(after, outline, has, values.size)
  }

  reports.compare(outline, values, had, has)
}

// The number that a sketch gives each of the outline's paths.
fn numbers_along(outline: Outline, drawn: PathMap<Size>, no_value: Size) -> List<Size> {
  proved require drawn.is_listed_in(outline)
  claim result.size == outline.paths.size
  claim every at in 0..result.size {
    result[at] == (drawn.value_of(outline.paths[at].key) else no_value)
  }

  candidates = drawn.candidates(outline)
  found = deciders(outline, candidates, top: 0)
  prove every at in 0..found.size {
    candidates[found[at]] == drawn.decider_of(outline.paths[at].key)
  } by {
    drawn.decider_is_right(outline, candidates, 0, found, at)
  }

  found.map(decider => candidates[decider]?.given() else no_value)
}

fn Step.given(self) -> read V? {
  match self {
    :set(_, value) | :pin(_, value) => value
    :block(_) | :clear(_) | :remove(_) | :move(_, _) => none
  }
}

fn Step.numbered(self, number: Size) -> Step<Size> {
  match self {
    :set(path, _) => :set(path, number)
    :block(path) => :block(path)
    :pin(path, _) => :pin(path, number)
    :clear(path) => :clear(path)
    :remove(top) => :remove(top)
    :move(source, destination) => :move(source, destination)
  }
}

fn Setting.numbered(self, number: Size) -> Setting<Size> {
  match self {
    :value(_) => :value(number)
    :barrier => :barrier
    :pin(_) => :pin(number)
  }
}
