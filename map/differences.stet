// Lists the steps that would turn one map into another.

part of inherited

// The steps that would give this map the other's settings. There's one for each path whose own
// setting differs, in the order of `entries`.
pub fn PathMap.differences(self, other: PathMap<V>) -> List<Step<V>> {
  claim every step in result { @is_difference(step, other) }
  claim every path: TreePath {
    @setting_at(path) == other.setting_at(path) or any step in result { step.path() == path }
  }

  claim paths.is_in_tree_order(result.map(step => step.path()))

  outline = @joint_outline(other)
  var steps = List<Step<V>>()
  for at, path in outline.paths {
    invariant every done in outline.paths[..at] {
      @setting_at(done) == other.setting_at(done) or any step in steps { step.path() == done }
    }

    invariant outlines.is_ascending(steps.map(step => step.path()))
    invariant every step in steps {
      every later in at..outline.paths.size { step.path() < outline.paths[later] }
    }

    wanted = other.setting_at(path)
    if @setting_at(path) == wanted { continue }
    steps.push(match wanted {
      some(:value(value)) => :set(path, value)
      some(:barrier) => :block(path)
      some(:pin(value)) => :pin(path, value)
      none => :clear(path)
    })
  }

  proof outlines.sorting_gives_tree_order(steps.map(step => step.path()))
  steps
}
