// Values may be large, so a call should only copy those that it hands to its caller.

import sim

import inherited { PathMap, Setting }

import ./helpers { path_of }
import ./model { Action, Color, Edit }

// This is far more than a call needs for anything else, so allocated bytes count a value's copies.
const value_size = 100_000

type Edits = List<Edit> where it.size <= 32

fn large_value(color: Color) -> Text { color.name.pad_end(value_size) }

fn large_setting(action: Action) -> Setting<Text>? {
  match action {
    :set(color) => :value(large_value(color))
    :block => :barrier
    :pin(color) => :pin(large_value(color))
    :clear => none
  }
}

test "an edit copies only the values in its report, and tidying copies none" (edits: Edits) {
  var map = PathMap<Text>.new()
  for step in edits {
    path = path_of(step.names())
    var setting = large_setting(step.action), reported = 0
    allocated = sim.bytes_allocated(() => {
      for subtree in map.put(path, setting.take()).subtrees {
        if subtree.before is not none { reported += 1 }
        if subtree.after is not none { reported += 1 }
      }
    })

    expect allocated / value_size == reported
    expect sim.bytes_allocated(() => { _ = map.get(path) }) / value_size == 0
  }

  expect sim.bytes_allocated(() => { map.tidy() }) / value_size == 0
}

test "a report shares a value that's Frozen, however many subtrees have it" {
  var map = PathMap<Frozen<Text>>.new()
  for n in 0..20 { map.set(path_of(["{n}"]), Frozen.of("small")) }
  large = Frozen.of(large_value(:red))
  allocated = sim.bytes_allocated(() => { expect map.pin("/", large).subtrees.size == 21 })
  expect allocated / value_size == 0
}
