// With 200,000 settings and 100,000 spared paths, each of these takes under ten seconds.

import inherited { PathMap, Setting, TreePath }

const size = 200_000

fn path_of(n: Int) -> TreePath {
  TreePath.parse("/d/{n}") catch _ { panic("it's a valid path") }
}

// Tidies a map that has 1 on the root and on each numbered path, and one more setting or none.
fn check(title: Str, extra: (TreePath, Setting<Int>)?, sparing: [TreePath], expected: [TreePath]) {
  var map = PathMap<Int>.new()
  map.set("/", 1)
  for n in 0..size { map.set(path_of(n), 1) }
  if extra is some((path, setting)) { map.put(path, setting) }

  start = Clock.monotonic()
  removed = map.tidy(sparing)
  time = Clock.monotonic() - start
  Console.print("{title}: {time.ms()} ms")
  if removed.map(entry => entry.path) != expected.sorted() { panic("{title}: the answer is wrong") }
  if time >= 10s { panic("{title}: it's too slow") }
}

fn main() {
  even = List.filled_by(size / 2, n => path_of(2 * n))
  odd = List.filled_by(size / 2, n => path_of(2 * n + 1))
  above: TreePath = "/d"

  check("the even paths", extra: none, sparing: even, expected: odd)
  check("the even paths, beneath a needless pin", (above, :pin(1)), even, expected: odd + [above])
  check("one subtree, again and again", none, List.filled(size / 2, above), expected: [])
  check("paths with no settings", none, even.map(path => path.child("x")), expected: even + odd)
}
