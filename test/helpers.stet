// What the scripts on large inputs share. It has no main, so it isn't a script itself.

import inherited { PathMap, TreePath }

const time_limit = 10s

pub fn path_of(text: Str) -> TreePath {
  TreePath.parse(text) catch _ { panic("it's a valid path") }
}

pub fn numbered(n: Int) -> TreePath { path_of("/d/{n}") }

// A map that has 1 on each of the first `size` numbered paths.
pub fn ones(size: Int) -> PathMap<Int> {
  var map = PathMap<Int>.new()
  for n in 0..size { map.set(numbered(n), 1) }
  map
}

// Prints how long the work took, and panics if that's too long or its answer is wrong.
pub fn check<T: Equal, E>(title: Str, expected: T, work: fn() -> T fails E) fails E {
  start = Clock.monotonic()
  answer = work()
  time = Clock.monotonic() - start
  Console.print("{title}: {time.ms()} ms")
  if answer != expected { panic("{title}: the answer is wrong") }
  if time >= time_limit { panic("{title}: it's too slow") }
}
