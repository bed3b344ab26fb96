// Why the report on two sketches is right for the maps that they stand for.

part of inherited

spec fn is_below(setting: Setting<Size>?, end: Int) -> Bool {
  if setting is some(:value(number) | :pin(number)) { number < end } else { true }
}

spec fn has_numbers_below(drawn: PathMap<Size>, end: Int) -> Bool {
  every key: List<u8> { is_below(drawn.stored(key), end) }
}

proof fn steps_keep_numbers_below(
  drawn: PathMap<Size>,
  numbered: [Step<Size>],
  end: Int,
  key: [u8],
) {
  require has_numbers_below(drawn, end), every step in numbered { is_below(step.written(), end) }
  claim is_below(drawn.setting_after(numbered, key), end)
  decreases numbered.size

  if numbered.last() is some(last) and last.origin(key) is some(origin) {
    steps_keep_numbers_below(drawn, numbered[..numbered.size - 1], end, origin)
  }
}

proof fn numbers_stay_in_range<V>(
  before: PathMap<Size>,
  after: PathMap<Size>,
  tops: [TreePath],
  values: [read V?],
  steps: [Step<V>],
  numbered: [Step<Size>],
) {
  require has_numbers_below(before, values.size), are_mirrored(steps, numbered, tops, values)
  require after.is_result_of(before, numbered)
  claim has_numbers_below(after, values.size)

  prove every key: List<u8> { is_below(after.stored(key), values.size) } by {
    steps_keep_numbers_below(before, numbered, values.size, key)
  }
}

// The position of the path's value among `count` of them, the last of which is no value.
spec fn number_of(drawn: PathMap<Size>, path: TreePath, count: Int) -> Int {
  if drawn.value_of(path.key) is some(number) { number } else { count - 1 }
}

// Every path has the number of the nearest listed one.
proof fn outline_gives_numbers(
  drawn: PathMap<Size>,
  outline: Outline,
  numbers: [Size],
  count: Int,
) {
  require drawn.is_listed_in(outline), outline.paths[0] == TreePath.root()
  require count > 0, has_numbers_below(drawn, count), numbers.size == outline.paths.size
  require every at in 0..numbers.size { numbers[at] == number_of(drawn, outline.paths[at], count) }

  claim every at in 0..numbers.size { numbers[at] < count } by {
    drawn.decider_wins(outline.paths[at].key)
  }

  claim every path: TreePath {
    outline.nearest(path) is some(at) and numbers[at] == number_of(drawn, path, count)
  } by {
    drawn.follows_nearest(outline, path)
  }
}

// The report covers the paths whose numbers differ and stand for different values.
spec fn is_comparison<V: Equal + Copy + Owned>(
  report: Report<V>,
  before: PathMap<Size>,
  after: PathMap<Size>,
  values: [read V?],
) -> Bool {
  report.has_no_overlap()
    and report.is_well_formed()
    and report.is_concise()
    and every path: TreePath {
      had = number_of(before, path, values.size)
      has = number_of(after, path, values.size)
      0 <= had < values.size
        and 0 <= has < values.size
        and report.covers(path) == (had != has and values[had] != values[has])
        and every subtree in report.subtrees {
          if subtree.covers(path) {
            is_same(subtree.before, values[had]) and is_same(subtree.after, values[has])
          }
        }
    }
}

proof fn PathMap.number_gives_value(
  self,
  drawn: PathMap<Size>,
  tops: [TreePath],
  values: [read V?],
  path: TreePath,
) {
  require @is_sketched_by(drawn, tops, values), values.size > 0, values[values.size - 1] is none

  spec number = number_of(drawn, path, values.size)
  claim if is_within(tops, path.key) {
    0 <= number < values.size and identical(values[number], @value_of(path.key))
  }

  @sketch_decides_alike(drawn, tops, values, path.key)
}

proof fn PathMap.sketches_give_report(
  self,
  was: PathMap<V>,
  before: PathMap<Size>,
  after: PathMap<Size>,
  tops: [TreePath],
  values: [read V?],
  report: Report<V>,
) {
  require was.is_sketched_by(before, tops, values), @is_sketched_by(after, tops, values)
  require @is_same_outside(was, before, after, tops), is_comparison(report, before, after, values)
  require values.size > 0, values[values.size - 1] is none
  claim @is_reported_by(report, was)

  prove every path: TreePath { @is_reported_at(path, report, was) } by {
    // Within the tops, a path's number stands for its value before the batch,
    was.number_gives_value(before, tops, values, path)

    // and after it.
    @number_gives_value(after, tops, values, path)
  }

  // From here it's the same as for a single edit.
  @covering_is_enough(was, report)
}

// An untouched setting keeps its number, so the paths that it decides keep theirs.
proof fn PathMap.sketches_omit_untouched(
  self,
  was: PathMap<V>,
  before: PathMap<Size>,
  after: PathMap<Size>,
  tops: [TreePath],
  values: [read V?],
  steps: [Step<V>],
  numbered: [Step<Size>],
  report: Report<V>,
) {
  require was.is_sketched_by(before, tops, values), @is_sketched_by(after, tops, values)
  require @is_same_outside(was, before, after, tops), is_comparison(report, before, after, values)
  require are_mirrored(steps, numbered, tops, values), after.is_result_of(before, numbered)
  claim @omits_untouched(report, was, steps)

  prove every decider: TreePath {
    every path: TreePath {
      if leaves_alone(steps, decider.key)
          and was.decides(decider, path)
          and @decides(decider, path) {
        not report.covers(path)
      }
    }
  } by {
    before.untouched_is_kept(numbered, decider.key)
    was.decider_has_size(decider, path)
    @decider_has_size(decider, path)
    was.sketch_decides_alike(before, tops, values, path.key)
    @sketch_decides_alike(after, tops, values, path.key)
    before.decider_wins(path.key)
    after.decider_wins(path.key)
  }
}
