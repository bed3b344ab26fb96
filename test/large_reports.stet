// Asking a report of 200,000 subtrees or exceptions about as many paths takes under ten seconds.

import random

import inherited { PathMap, Step }

import ./helpers { check, numbered, ones, path_of }

const size = 200_000

fn many_exceptions() {
  var map = ones(size)
  report = map.set("/", 0)
  if report.subtrees.map(subtree => subtree.exceptions.size) != [size] { panic("a wrong report") }

  asked = List.filled_by(2 * size, n => numbered(n))
  check(
    "many exceptions",
    List.filled_by(2 * size, n => n >= size),
    () => report.covers_each(asked),
  )
}

fn many_subtrees() {
  var map = PathMap<Int>.new()
  for n in 0..size { map.set(numbered(n), n) }
  report = map.pin("/", 0)
  if report.subtrees.size != size { panic("a wrong report") }

  asked = List.filled_by(size, n => path_of("/d/{size - 1 - n}/x"))
  check("many subtrees", List.filled_by(size, n => n < size - 1), () => report.covers_each(asked))
}

// Settings that are drawn at random give subtrees inside exceptions, to any depth. The paths that
// are asked about are in no order, and a third of them are the same one.
fn drawn(width: Int, depth: Int) {
  var rng = random.new(1), map = PathMap<Int>.new()
  places = List.filled_by(size, _ => {
    names = List.filled_by(depth - rng.below(depth / 2 + 1), _ => "{rng.below(width)}")
    path_of("/d/{names.join("/")}")
  })

  map.apply(places.map(path => Step<Int>.set(path, rng.below(3))))
  var asked = places + places.map(path => path_of("{path}/x")) + List.filled(size, places[0])
  rng.shuffle(edit asked)

  steps: List<Step<Int>> = [:set("/", 0), :pin("/", 0), :move("/d", "/e")]
  for step in steps {
    var edited = copy map
    report = edited.apply([step])
    expected = asked.map(path => edited.get(path) != map.get(path))
    check("{depth} levels of {width}, {step}", expected, () => report.covers_each(asked))
  }
}

fn main() {
  many_exceptions()
  many_subtrees()
  drawn(width: size, depth: 1)
  drawn(width: 300, depth: 2)
  drawn(width: 2, depth: 18)
}
