// Arranges a sorted list of paths as a tree, so that one pass can work from the top down.

import ./paths { TreePath }

// A top path, followed by some of the paths beneath it. `parents` has the position of the nearest
// listed path above each one. The top has none.
internal type Outline {
  internal readonly paths: List<TreePath>,
  internal readonly parents: List<Size?>,
}

// The paths have to be in ascending order.
internal fn Outline.new(take paths: List<TreePath>) -> Outline {
  var parents = List<Size?>()
  for at, path in paths {
    // Whatever contains this path also contains the one before it, so climb from there.
    var parent = Size.of(at - 1)
    while parent is some(above) and not paths[above].contains(path) { parent = parents[above] }
    parents.push(parent)
  }

  Outline { paths, parents }
}

test "a path's parent is the nearest listed one above it" {
  outline = Outline.new(["/", "/a", "/a/b/c", "/a/b/c/d", "/a/e", "/ab"])
  expect outline.parents == [none, 0, 1, 2, 1, 0]
}
