// Times the package on a map of a million settings, and on very deep ones.

import inherited { PathMap, Step, TreePath }

fn timed<E>(title: Str, work: fn() -> Int fails E) fails E {
  start = Clock.monotonic()
  count = work()
  Console.print("{title}: {count.with_commas()} in {(Clock.monotonic() - start).ms()} ms")
}

fn exercise(paths: [TreePath]) {
  var map = PathMap<Int>.new()
  timed("  edits", () => {
    for at, path in paths { map.set(path, at % 3) }
    paths.size
  })

  timed("  lookups", () => paths.count(path => map.get(path) is not none))
  timed("  exceptions to an edit of the root", () => map.set("/", 0).subtrees[0].exceptions.size)
  timed("  subtrees in a preview of a pin", () => map.preview([:pin("/", 0)]).subtrees.size)
  timed("  differences from an empty map", () => PathMap<Int>.new().differences(map).size)
  timed("  edits in one batch", () => {
    var loaded = PathMap<Int>.new()
    loaded.apply(List.filled_by(paths.size, at => Step<Int>.set(paths[at], at % 3)))
    paths.size
  })

  timed("  subtrees changed by a pin", () => map.pin("/", 0).subtrees.size)
  var spared = copy map
  timed("  settings tidied away, sparing half", () => spared.tidy(paths[paths.size / 2..]).size)
  timed("  settings tidied away", () => map.tidy().size)
}

fn main() {
  Console.print("Wide")
  exercise(List.filled_by(1_000_000, n => TreePath.parse("/srv/{n % 100}/{n / 100 % 100}/{n}")))

  Console.print("Deep")
  exercise(List.filled_by(2000, depth => TreePath.parse("/a".repeat(depth + 1))))

  Console.print("A million levels")
  exercise([TreePath.parse("/a".repeat(1_000_000))])
}
