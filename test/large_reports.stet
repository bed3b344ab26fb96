// Asking a report of 200,000 subtrees or exceptions about as many paths takes under ten seconds.

import inherited { PathMap, Report, TreePath }

const size = 200_000

fn path_of(text: Str) -> TreePath {
  TreePath.parse(text) catch _ { panic("it's a valid path") }
}

fn check(title: Str, report: Report<Int>, asked: [TreePath], expected: [Bool]) {
  start = Clock.monotonic()
  answers = asked.map(path => report.covers(path))
  time = Clock.monotonic() - start
  Console.print("{title}: {time.ms()} ms")
  if answers != expected { panic("{title}: the answer is wrong") }
  if time >= 10s { panic("{title}: it's too slow") }
}

fn many_exceptions() {
  var map = PathMap<Int>.new()
  for n in 0..size { map.set(path_of("/d/{n}"), 1) }
  report = map.set("/", 0)
  if report.subtrees.map(subtree => subtree.exceptions.size) != [size] { panic("a wrong report") }

  asked = List.filled_by(2 * size, n => path_of("/d/{n}"))
  check("many exceptions", report, asked, List.filled_by(2 * size, n => n >= size))
}

fn many_subtrees() {
  var map = PathMap<Int>.new()
  for n in 0..size { map.set(path_of("/d/{n}"), n) }
  report = map.pin("/", 0)
  if report.subtrees.size != size { panic("a wrong report") }

  asked = List.filled_by(size, n => path_of("/d/{size - 1 - n}/x"))
  check("many subtrees", report, asked, List.filled_by(size, n => n < size - 1))
}

fn main() {
  many_exceptions()
  many_subtrees()
}
