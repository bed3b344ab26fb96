// On a map of 200,000 settings, each of these takes under ten seconds.

import inherited { PathMap, Step, Subtree, TreePath }

const size = 200_000

fn path_of(n: Int) -> TreePath {
  TreePath.parse("/d/{n}") catch _ { panic("it's a valid path") }
}

fn timed<E>(title: Str, work: fn(edit PathMap<Int>) -> Bool fails E) fails E {
  var map = PathMap<Int>.new()
  for n in 0..size { map.set(path_of(n), 1) }

  start = Clock.monotonic()
  is_right = work(edit map)
  time = Clock.monotonic() - start
  Console.print("{title}: {time.ms()} ms")
  if not is_right { panic("{title}: the answer is wrong") }
  if time >= 10s { panic("{title}: it's too slow") }
}

fn main() {
  timed("2,000 batches of ten edits", (edit map) => {
    for batch in 0..2000 {
      steps = List.filled_by(10, n => Step<Int>.set(path_of(batch * 100 + n), 2))
      previewed = map.preview(steps)
      if previewed.subtrees.size != 10 or map.apply(steps) != previewed { return false }
    }

    true
  })

  timed("20,000 edits of the root", (edit map) => {
    report = map.apply(List.filled_by(20_000, n => Step<Int>.set("/", n + 1)))
    exceptions = List.filled_by(size, n => path_of(n)).sorted()
    report.subtrees == [Subtree { root: "/", exceptions, before: none, after: 20_000 }]
  })

  timed("20,000 removals of everything", (edit map) => {
    report = map.apply(List.filled(20_000, Step<Int>.remove("/d")))
    report.subtrees.size == size and map.entries().is_empty()
  })

  timed("20,000 small moves and refusals", (edit map) => {
    for n in 0..20_000 {
      moved = path_of(size + n)
      if map.apply([:move(path_of(n), moved)]).subtrees.size != 2 { return false }
      _ = map.preview([:move(moved, path_of(n + 1))]) catch _ { continue }
      return false
    }

    true
  })

  timed("a move of everything, and the differences that undo it", (edit map) => {
    original = copy map
    map.apply([:move("/d", "/e")])
    map.apply(map.differences(original)).subtrees.size == 2 * size
      and map.entries() == original.entries()
  })
}
