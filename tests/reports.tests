import inherited { Report, Subtree, TreePath }

import ./helpers { path_at }
import ./model { Place }

fn subtree(root: TreePath, exceptions: [TreePath]) -> Subtree<Int> {
  Subtree { root, exceptions, before: 1, after: 2 }
}

fn paths_at(places: [Place]) -> List<TreePath> { places.map(place => path_at(place)) }

test "a report that's built by hand may be in any order" {
  report = Report { subtrees: [subtree("/b", ["/b/y", "/b/x"]), subtree("/a", [])] }
  asked: List<TreePath> = ["/b/x/1", "/a", "/b/z", "/ab", "/a", "/"]
  expect report.covers_each(asked) == [false, true, true, false, true, false]
  expect asked.map(path => report.covers(path)) == report.covers_each(asked)
  expect report.covers_each([]).is_empty()
}

test "its subtrees may overlap, and its exceptions may be nested or outside their subtree" {
  report = Report {
    subtrees: [
      subtree("/a", ["/a/b/c", "/a/b", "/a/b", "/z"]),
      subtree("/a", ["/a/d", "/a/b/e"]),
      subtree("/m/n", ["/m"]),
    ],
  }

  expect report.covers_each(["/a/b/c", "/a/b/e", "/a/d", "/m/n", "/y", "/z"])
    == [true, false, true, false, false, false]
}

test "any report says the same of many paths as of each alone" (
  regions: [(Place, List<Place>)],
  places: [Place],
) {
  subtrees = regions.map(((root, cut)) => subtree(path_at(root), paths_at(cut)))
  asked = paths_at(places)

  // Many subtrees tend to cover everything, so this tries fewer of them too.
  for size in 0..=subtrees.size {
    report = Report { subtrees: subtrees[..size] }
    expect report.covers_each(asked) == asked.map(path => report.covers(path))
  }
}
