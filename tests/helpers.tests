// Makes the model's edits on a real map.

import inherited { PathMap, Report, TreePath }

import ./model { Color, Edit, Model }

pub fn path_of(names: [Text]) -> TreePath {
  TreePath.parse(names.join("/")) catch _ { panic("the model's names are valid") }
}

pub fn apply(edit map: PathMap<Color>, step: Edit) -> Report<Color> {
  path = path_of(step.names())
  match step.action {
    :set(color) => map.set(path, color)
    :block => map.block(path)
    :pin(color) => map.pin(path, color)
    :clear => map.clear(path)
  }
}

pub fn build(edits: [Edit]) -> (PathMap<Color>, Model) {
  var map = PathMap<Color>.new(), plain = Model {}
  for step in edits {
    _ = apply(edit map, step)
    plain.apply(step)
  }

  (map, plain)
}
