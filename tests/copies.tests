// Values may be large, so a call should only copy those that it hands to its caller.

import sim

import inherited { PathMap, Report, Setting }

import ./helpers { path_at, path_of, setting_of, step_of }
import ./model { Change, Color, Edit }

// This is far more than a call needs for anything else, so allocated bytes count a value's copies.
const value_size = 100_000

type Edits = List<Edit> where it.size <= 32
type Changes = List<Change> where it.size <= 8

fn large_value(color: Color) -> Text { color.name.pad_end(value_size) }

fn count_values(report: Report<Text>) -> Int {
  report.subtrees.count(subtree => subtree.before is not none)
    + report.subtrees.count(subtree => subtree.after is not none)
}

test "an edit copies only the values in its report, and tidying copies none" (edits: Edits) {
  var map = PathMap<Text>.new()
  for an_edit in edits {
    path = path_at(an_edit.place)
    var setting = setting_of(an_edit.action, large_value), reported = 0
    allocated =
      sim.bytes_allocated(() => { reported = count_values(map.put(path, setting.take())) })
    expect allocated / value_size == reported
    expect sim.bytes_allocated(() => { _ = map.get(path) }) / value_size == 0
  }

  expect sim.bytes_allocated(() => { map.tidy() }) / value_size == 0
}

test "tidying with a list of paths to spare copies no value" {
  var map = PathMap<Text>.new()
  map.apply([:set("/", large_value(:red)), :pin("/a", large_value(:red))])
  map.apply([:set("/a/b", large_value(:blue)), :set("/a/c", large_value(:blue))])
  allocated = sim.bytes_allocated(() => { expect map.tidy(sparing: ["/a/b"]).size == 1 })
  expect allocated / value_size == 0
}

test "a batch copies only the values in its report" (edits: Edits, batch: Changes) {
  var map = PathMap<Text>.new()
  for an_edit in edits {
    map.put(path_at(an_edit.place), setting_of(an_edit.action, large_value))
  }

  var steps = batch.map(change => step_of(change, large_value)), reported = 0

  previewing = sim.bytes_allocated(() => {
    reported = count_values(map.preview(steps)) catch _ { 0 }
  })

  applying = sim.bytes_allocated(() => {
    _ = map.apply(replace(edit steps, [])) catch _ {}
  })

  expect previewing / value_size == reported and applying / value_size == reported
}

test "the differences copy only the values in their steps" {
  var mine = PathMap<Text>.new()
  for n in 0..20 { mine.set(path_of(["{n}"]), large_value(:red)) }
  var other = copy mine
  other.apply([:pin("/", large_value(:blue)), :clear("/7")])
  allocated = sim.bytes_allocated(() => { expect mine.differences(other).size == 2 })
  expect allocated / value_size == 1
}

test "a report shares a value that's Frozen, however many subtrees have it" {
  var map = PathMap<Frozen<Text>>.new()
  for n in 0..20 { map.set(path_of(["{n}"]), Frozen.of("small")) }
  large = Frozen.of(large_value(:red))
  allocated = sim.bytes_allocated(() => { expect map.pin("/", large).subtrees.size == 21 })
  expect allocated / value_size == 0
}

const readme: [u8] = embed "../README.md"
const inherited_source: [u8] = embed "../inherited.stet"
const reports_source: [u8] = embed "../reports.stet"
const map_sources = embed "../map/"

// The name of each public method of a type that holds values.
fn public_calls() -> List<Text> {
  var source = concat([inherited_source, reports_source])
  for (_, part) in map_sources { source.extend(part) }
  source.utf8_lossy().lines().filter_map(line => {
    signature = try (try line.strip_prefix("pub fn ")).cut('.').1
    "{signature.cut('(').0}"
  })
}

// Whether the call is in the first column of README.md's table of what's copied.
fn is_listed(call: Str) -> Bool {
  text = readme.utf8_lossy()
  section = text.cut_text("### What's copied\n").1 else return false
  section.cut_text("\n#").0.lines().any(line => {
    line.strip_prefix("| ") is some(row) and row.cut('|').0.contains("`{call}`")
  })
}

// Makes the call where it has large values to find, replace, remove or report.
fn copies_a_value(call: Str) -> Bool {
  var map = PathMap<Text>.new()
  report = map.set("/", large_value(:red))
  map.apply([:set("/a", large_value(:blue)), :set("/a/b", large_value(:blue))])
  setting = Setting<Text>.value(large_value(:red))
  allocated = sim.bytes_allocated(() => {
    match call {
      "new" => _ = PathMap<Text>.new()
      "get" => _ = map.get("/a")
      "lookup" => _ = map.lookup("/a")
      "setting_at" => _ = map.setting_at("/a")
      "given" => _ = setting.given()
      "entries" => _ = map.entries()
      "set" => map.set("/a", "small")
      "block" => map.block("/a")
      "pin" => map.pin("/a", "small")
      "clear" => map.clear("/a")
      "put" => map.put("/a", none)
      "tidy" => map.tidy()
      "apply" => map.apply([:move("/a", "/b")])
      "preview" => _ = map.preview([:move("/a", "/b")])
      "differences" => _ = PathMap<Text>.new().differences(map)
      "covers" => _ = report.covers("/a")
      "covers_each" => _ = report.covers_each(["/a", "/b"])
      "is_empty" => _ = report.is_empty()
      else => panic("add a case for `{call}`")
    }
  })

  allocated >= value_size
}

test "README.md lists just the calls that copy a value" {
  calls = public_calls()
  expect calls.has("get") and calls.has("apply") and calls.has("covers")
  expect calls.size == 19  // There would be fewer if one moved to a file that isn't read.
  expect calls.filter(call => copies_a_value(call)) == calls.filter(call => is_listed(call))
}

test "a lookup copies one value, and a list of the settings copies each once" {
  var map = PathMap<Text>.new()
  map.apply([:set("/", large_value(:red)), :pin("/a", large_value(:red)), :block("/b")])
  expect sim.bytes_allocated(() => { _ = map.lookup("/a/b") }) / value_size == 1
  expect sim.bytes_allocated(() => { _ = map.entries() }) / value_size == 2
}
