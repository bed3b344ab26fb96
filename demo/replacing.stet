// README.md's advice for a move that's refused as `:occupied`.

import inherited { PathMap, Step, TreePath }

pub fn steps_to_replace<V: Equal + Copy + Owned>(
  _map: PathMap<V>,
  source: TreePath,
  destination: TreePath,
) -> List<Step<V>> {
  [:remove(destination), :move(source, destination)]
}
