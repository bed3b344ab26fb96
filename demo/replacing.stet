// README.md's advice for a move that's refused as `:occupied`. It's tested and proved here, and
// test/readme.sh checks that README.md has the same function.

import inherited { PathMap, Step, TreePath }

pub fn steps_to_replace<V: Equal + Copy + Owned>(
  map: PathMap<V>,
  source: TreePath,
  destination: TreePath,
) -> List<Step<V>> {
  claim every path: TreePath {
    if destination.contains(path)
        and not source.contains(path)
        and map.setting_at(path) is not none {
      any step in result[..result.size - 1] { step.path() == path }
    }
  }

  paths = map.entries().map(entry => entry.path)
  in_the_way = paths.filter(path => destination.contains(path) and not source.contains(path))
  clears = in_the_way.map(path => Step<V>.clear(path))
  prove every path in in_the_way { clears.any(step => step.path() == path) }
  clears + [:move(source, destination)]
}
