// Changes many paths at once, with one report. A batch is first tried on a sketch (sketches.stet),
// and only then are its steps taken on the map itself (steps.stet).

part of inherited

// A move that refused its batch. `position` is its index among the steps, so the first is 0.
pub data Refusal { position: Size, source: TreePath, destination: TreePath, reason: RefusalReason }

pub type RefusalReason =
  | beneath_source  // The destination is beneath the source.
  | occupied        // A setting that isn't being moved is on the destination or beneath it.

pub Refusal is Shown {
  fn text(self) -> Text {
    why = match @reason {
      :beneath_source => "the destination is beneath the source"
      :occupied => "there's a setting on the destination or beneath it"
    }

    "the step at index {@position} can't move {@source} to {@destination}: {why}"
  }
}

// Takes the steps in order, and reports the paths whose values differ before the first and after
// the last. If one is refused, nothing changes.
pub fn PathMap.apply(edit self, take steps: List<Step<V>>) -> ignorable Report<V> fails Refusal {
  claim succeeds == (old self).accepts(old steps, end: (old steps).size)
  claim if fails refusal { (old self).is_refused_by(refusal, old steps) }
  claim if fails { identical(self, old self) }
  claim if succeeds {
    @is_result_of(old self, old steps) and @is_reported_by(result, old self)
  }

  claim if succeeds { @omits_untouched(result, old self, old steps) }
  claim if succeeds { identical(result, (old self).preview(old steps)) }

  report = @preview(steps)  // This finds any refusal before the first change.
  @run(steps)
  report
}

// Returns what `apply` would, and changes nothing.
pub fn PathMap.preview(self, steps: [Step<V>]) -> Report<V> fails Refusal {
  claim succeeds == @accepts(steps, end: steps.size)
  claim if fails refusal { @is_refused_by(refusal, steps) }
  claim if succeeds {
    every applied: PathMap<V> {
      if applied.is_result_of(self, steps) {
        applied.is_reported_by(result, self) and applied.omits_untouched(result, self, steps)
      }
    }
  }

  tops = tops_of(steps)
  scope = @scope(tops)
  settings = scope.map(path => @setting_at(path))

  // A sketch's numbers are positions in this list. The last one stands for no value.
  var values = settings.map(setting => setting?.given())
  values.append(steps.map(step => step.given()))
  values.push(none)

  before = sketch(scope, settings)
  numbered = List.filled_by(steps.size, at => steps[at].numbered(scope.size + at))
  proof {
    @scope_gives_sketch(before, tops, scope, settings, values)
    @sketch_refuses_alike(before, tops, values, steps, numbered)
  }

  spec trial = numbered
  var after = copy before
  after.run(numbered)

  proof numbers_stay_in_range(before, after, tops, values, steps, trial)
  report = compare_sketches(before, after, values)
  prove every applied: PathMap<V> {
    if applied.is_result_of(self, steps) {
      applied.is_reported_by(report, self) and applied.omits_untouched(report, self, steps)
    }
  } by {
    applied.sketch_is_kept(self, before, after, tops, values, steps, trial)
    applied.sketches_give_report(self, before, after, tops, values, report)
    applied.sketches_omit_untouched(self, before, after, tops, values, steps, trial, report)
  }

  report
}
