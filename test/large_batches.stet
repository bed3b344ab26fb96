// On a map of 200,000 settings, each of these takes under ten seconds.

import inherited { PathMap, Step, Subtree }

import ./helpers { check, numbered, ones }

const size = 200_000

// The work is given a new map, and returns whether its answers were right.
fn check_batches<E>(title: Str, work: fn(edit PathMap<Int>) -> Bool fails E) fails E {
  var map = ones(size)
  check(title, expected: true, () => work(edit map))
}

fn main() {
  check_batches("2,000 batches of ten edits", (edit map) => {
    for batch in 0..2000 {
      steps = List.filled_by(10, n => Step<Int>.set(numbered(batch * 100 + n), 2))
      previewed = map.preview(steps)
      if previewed.subtrees.size != 10 or map.apply(steps) != previewed { return false }
    }

    true
  })

  check_batches("20,000 edits of the root", (edit map) => {
    report = map.apply(List.filled_by(20_000, n => Step<Int>.set("/", n + 1)))
    exceptions = List.filled_by(size, n => numbered(n)).sorted()
    report.subtrees == [Subtree { root: "/", exceptions, before: none, after: 20_000 }]
  })

  check_batches("20,000 removals of everything", (edit map) => {
    report = map.apply(List.filled(20_000, Step<Int>.remove("/d")))
    report.subtrees.size == size and map.entries().is_empty()
  })

  check_batches("20,000 small moves and refusals", (edit map) => {
    for n in 0..20_000 {
      moved = numbered(size + n)
      if map.apply([:move(numbered(n), moved)]).subtrees.size != 2 { return false }
      _ = map.preview([:move(moved, numbered(n + 1))]) catch _ { continue }
      return false
    }

    true
  })

  check_batches("a move of everything, and the differences that undo it", (edit map) => {
    original = copy map
    map.apply([:move("/d", "/e")])
    map.apply(map.differences(original)).subtrees.size == 2 * size
      and map.entries() == original.entries()
  })
}
