// With 200,000 settings and 100,000 spared paths, each of these takes under ten seconds.

import inherited { Setting, TreePath }

import ./helpers { check, numbered, ones }

const size = 200_000

// Tidies a map that has 1 on the root and on each numbered path, and one more setting or none.
fn check_tidying(
  title: Str,
  extra: (TreePath, Setting<Int>)?,
  sparing: [TreePath],
  expected: [TreePath],
) {
  var map = ones(size)
  map.set("/", 1)
  if extra is some((path, setting)) { map.put(path, setting) }
  check(title, expected.sorted(), () => map.tidy(sparing).map(entry => entry.path))
}

fn main() {
  even = List.filled_by(size / 2, n => numbered(2 * n))
  odd = List.filled_by(size / 2, n => numbered(2 * n + 1))
  above: TreePath = "/d"

  check_tidying("the even paths", extra: none, sparing: even, expected: odd)
  check_tidying(
    "the even paths, beneath a needless pin",
    (above, :pin(1)),
    even,
    expected: odd + [above],
  )
  check_tidying("one subtree, again and again", none, List.filled(size / 2, above), expected: [])
  check_tidying(
    "paths with no settings",
    none,
    even.map(path => path.child("x")),
    expected: even + odd,
  )
}
