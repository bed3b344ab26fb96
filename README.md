# inherited
This package is a map over hierarchical paths. It's for things like logging levels and folder preferences, which are set on a few paths and inherited by all that's beneath them.

You can set a value on a path, block inheritance there with a barrier, or pin a value so that it overrules deeper settings. The shallowest pin on a path or above it wins. Otherwise the nearest value or barrier decides. Each edit, or batch of edits, reports the paths whose values it really changed, so you know what to refresh.

## Getting started
Add the package to a program with `stet add PATH/TO/THIS/FOLDER local/inherited`. Then save this example in one of the program's .stet files, and run it with `stet test`.

```stet
import local/inherited { PathMap, Subtree, TreePath }

test "logging levels" {
  var levels = PathMap<Text>.new()
  levels.set("/app/db", "debug")
  levels.block("/vendor")

  // An edit reports the paths whose values it changed.
  report = levels.set("/", "warn")
  expect report.covers("/app/web") and not report.covers("/app/db/pool")
  expect report.subtrees
    == [Subtree { root: "/", exceptions: ["/app/db", "/vendor"], before: none, after: "warn" }]

  // A path inherits the nearest value above it, unless a barrier is nearer.
  logger = TreePath.parse("app.db.pool", separator: '.')
  expect levels.get(logger) == "debug"
  expect levels.get("/vendor/zip") is none

  // A pin overrules deeper settings, and a lookup says where the value came from.
  levels.pin("/app", "error")
  found = try levels.lookup(logger)
  expect found.setting.given() == "error" and "{found.path}" == "/app"

  // Tidying removes the settings that make no difference now.
  expect levels.tidy().map(removed => "{removed.path}") == ["/app/db"]
}
```

demo/main.stet is a whole program that uses the package.

## Paths
A `TreePath` is a list of names, such as "/app/db". The root, "/", has no names, and every other path is beneath it.

A string literal can stand for a `TreePath`, and is checked when the program is built. For other text, use `TreePath.parse(text)`, or `path.child(name)` to go exactly one level down. A path also has `parent()`, `names()` and `contains(other)`.

**A literal is only ever split at slashes,** so "docs/notes.txt" has two names. One that has a dot and no slash, such as "app.audit", stops the build: write "/app/audit" for two names, or "/app.audit" for one. Text that's read at run time is split at the separator that you give, so `TreePath.parse("app.audit")` has one name, and `TreePath.parse("app.audit", separator: '.')` has two.

Extra separators are ignored, so "a/b" and "/a//b/" are the same path, and "" is the root. Names are compared byte for byte. One that's empty, "." or "..", or has a slash in it, fails with `InvalidName`. Paths sort as their text would with a slash on the end, so "/app-old" comes before "/app".

## Setting and looking up values
`PathMap<V>.new()` makes an empty map. A path has at most one setting, which is `:value(v)`, `:barrier` or `:pin(v)`. These five edits replace or remove it, and each returns a report.

| Edit | What it does |
|-|-|
| `set(path, value)` | Sets a value, which is inherited until a deeper setting takes over. |
| `block(path)` | Sets a barrier, which leaves no value until a deeper setting takes over. It doesn't stop a pin from above. |
| `pin(path, value)` | Overrules all deeper settings. They're kept, and apply again when the pin goes. |
| `clear(path)` | Removes the path's own setting. |
| `put(path, setting)` | Does any of those four, given a setting or none. |

These calls read the map.

| Call | What it does |
|-|-|
| `get(path)` | Returns the effective value, or none. |
| `lookup(path)` | Returns the deciding `setting` and its `path`, or none if nothing applies. `setting.given()` is the value. |
| `setting_at(path)` | Returns the path's own setting, even if it's overruled. |
| `entries()` | Lists all the settings, each followed by those beneath it. To load a saved map, `put` each of them in a new one. |

## Reports
A `Report` describes the paths whose values changed. Its `subtrees` each have a `root`, the `exceptions` that are cut out of it, and the value that all its paths had `before` and have `after`. In a report that a map returns, they're sorted by root and don't overlap, though one may be inside another's exception. A report is plain data, so you can also compare two, or build one by hand.

`report.is_empty()` says whether nothing changed, and `report.covers(path)` says whether one path did. **`covers` reads the whole report each time, so don't call it in a loop.** `report.covers_each(paths)` returns a Bool for each path that you give it, in the same order. The paths may be in any order, and may repeat. It gives the same answers as `covers`, even for a report that you built by hand.

```stet
import local/inherited { PathMap, TreePath }

test "finding which loggers to refresh" {
  var levels = PathMap<Text>.new()
  levels.set("/app/db", "debug")
  loggers: List<TreePath> = ["/web", "/app/db/pool", "/app", "/web"]

  report = levels.set("/", "warn")
  expect report.covers_each(loggers) == [true, false, true, true]
}
```

## Batches
`apply(steps)` makes many changes at once, with one report. It takes the `Step`s in order, and each sees what the earlier ones left. The report compares the values before the first step with those after the last, so it leaves out a path that changes and changes back. `preview(steps)` returns the report or the refusal that `apply` would, and changes nothing.

| Step | What it does |
|-|-|
| `:set(path, value)`, `:block(path)`, `:pin(path, value)`, `:clear(path)` | Does the same as the call of that name. |
| `:remove(path)` | Removes the path's setting and all those beneath it, overruled or not. |
| `:move(source, destination)` | Takes each setting on the source or beneath it, overruled or not, to the same place relative to the destination. Only settings move, so the paths inherit from their new place. |

A move to the same path does nothing. Any other move is refused, even if the source has no settings, for the first of these reasons that applies:
- `:beneath_source`: the destination is beneath the source.
- `:occupied`: a setting that isn't being moved is on the destination or beneath it. To replace those, `:clear` each of them first, as Replacing a folder shows below.

The first refused step refuses the whole batch, and the map is left as it was. The call fails with a `Refusal`, which has the step's `position` (the first is 0), its `source` and `destination`, and the `reason`.

### Renaming a folder
A rename is a batch with one move in it.

```stet
import local/inherited { PathMap, Refusal }

test "renaming a folder" {
  var views = PathMap<Text>.new()
  views.apply([:set("/", "list"), :set("/docs", "grid"), :block("/docs/tax"), :set("/pics", "tiles")])

  report = views.apply([:move("/docs", "/home/papers")])
  expect report.covers("/docs/letters") and report.covers("/home/papers/letters")
  expect views.get("/home/papers/letters") == "grid" and views.get("/home/papers/tax") is none
  expect views.get("/docs") == "list"

  expect views.apply([:move("/pics", "/home")]) fails Refusal { position: 0, reason: :occupied, .. }
  expect views.get("/pics") == "tiles"
}
```

### Replacing a folder
To move onto a destination that's occupied, clear each setting that's on or beneath the destination and isn't on or beneath the source, and then move, all in one batch. That works wherever the destination is, including above the source and at the root. **Don't `:remove` the destination:** if it's above the source, that removes the settings that you meant to move.

```stet
import local/inherited { PathMap, Refusal, Step, TreePath }

fn steps_to_replace<V: Equal + Copy + Owned>(
  map: PathMap<V>,
  source: TreePath,
  destination: TreePath,
) -> List<Step<V>> {
  paths = map.entries().map(entry => entry.path)
  in_the_way = paths.filter(path => destination.contains(path) and not source.contains(path))
  clears = in_the_way.map(path => Step<V>.clear(path))
  clears + [:move(source, destination)]
}

test "replacing a folder with one that's inside it" {
  var views = PathMap<Text>.new()
  views.apply([:set("/", "list"), :set("/docs", "grid"), :set("/docs/old", "icons")])
  views.apply([:set("/docs/new", "tiles"), :block("/docs/new/tax")])
  expect views.apply([:move("/docs/new", "/docs")]) fails Refusal { reason: :occupied, .. }

  views.apply(steps_to_replace(views, "/docs/new", "/docs"))
  expect views.entries().map(entry => "{entry.path}") == ["/", "/docs", "/docs/tax"]
  expect views.get("/") == "list" and views.get("/docs") == "tiles"
  expect views.get("/docs/tax") is none
}
```

This calls `entries`, so it visits the whole map and copies its values. If the move comes after other steps in its batch, give `steps_to_replace` a copy of the map that has had those steps.

### Reloading a config
Load the new config into a map of its own, and apply the `differences`. `map.differences(other)` lists the steps that would give the map the other's settings. There's one set, block, pin or clear for each path whose own setting differs in kind or value, overruled or not, in the order of `entries`. Those steps are never refused.

```stet
import local/inherited { PathMap, Subtree }

test "reloading a config" {
  var levels = PathMap<Text>.new(), loaded = PathMap<Text>.new()
  levels.apply([:set("/", "warn"), :set("/app/db", "debug"), :block("/tmp")])
  loaded.apply([:set("/", "warn"), :set("/app/db", "info"), :block("/tmp")])

  steps = levels.differences(loaded)
  expect steps == [:set("/app/db", "info")]
  expect levels.preview(steps).subtrees
    == [Subtree { root: "/app/db", exceptions: [], before: "debug", after: "info" }]

  levels.apply(steps)
  expect levels.entries() == loaded.entries()
}
```

## Tidying
`tidy()` removes the settings that make no difference to any path's value, and returns them. It removes a barrier that has no value above it to block, a value or a pin that repeats the value above it, and whatever a pin overrules.

**Tidying goes by the values that paths have now, so it can remove a barrier or a pin that would have mattered to a later edit.** If you block "/secret" before anything is set above it, tidy, and then set "/", that value reaches "/secret". To keep such a setting, spare its path every time that you tidy, which also keeps those beneath it.

```stet
import local/inherited { PathMap }

test "a barrier that blocks nothing yet is only kept if it's spared" {
  var access = PathMap<Text>.new()
  access.block("/secret")

  var careless = copy access
  expect careless.tidy().map(removed => "{removed.path}") == ["/secret"]
  careless.set("/", "open")
  expect careless.get("/secret") == "open"

  expect access.tidy(sparing: ["/secret"]).is_empty()
  access.set("/", "open")
  expect access.get("/secret") is none
}
```

### Sparing subtrees
Some settings make no difference today, and are there on purpose. `tidy(sparing: paths)` leaves each setting on one of those paths or beneath it as it is. The list may be in any order, and may have repeats, paths beneath one another and paths with no settings. It's for that one call, so pass it each time.

```stet
import local/inherited { PathMap }

test "auditing carries on whatever becomes of the root" {
  var levels = PathMap<Text>.new()
  levels.apply([:set("/", "info"), :set("/audit", "info"), :set("/web", "info")])

  expect levels.tidy(sparing: ["/audit"]).map(removed => "{removed.path}") == ["/web"]

  levels.set("/", "error")
  expect levels.get("/audit") == "info" and levels.get("/web") == "error"
}
```

The rest of the map is tidied as usual. So **sparing a path doesn't keep a setting above it that it inherits from.** To keep that, spare the setting's own path. In the example, sparing "/audit/pay" in place of "/audit" would remove the setting on "/audit", and setting "/" to "error" would then reach "/audit/pay".

Tidying never changes a value, so a pin that repeats the value above it stays just when a spared setting would otherwise take over with a different one. Of several such pins, the shallowest stays. With 1 on "/", a pin of 1 on "/a" and 2 on "/a/b", sparing "/a/b" keeps the pin too.

## Values
Values can be of any type that can be copied and compared with `==`, and **it's `==` that says whether a value changed.**
- Some values are equal and yet can be told apart, such as 0.0 and -0.0, or two Maps or Sets in different orders. An edit from one to the other takes effect but isn't reported, and tidying may swap them: with 0.0 on "/" and -0.0 on "/a", it leaves "/a" with 0.0. `differences` doesn't list them either.
- A float's NaN doesn't equal itself. So going from one setting's NaN to another's is reported as a change, tidying keeps a NaN that repeats the one above it, and `differences` lists a path where both maps have one, so a config with a NaN is reported as changed on every reload. A path that's still decided by the same setting is never reported.
- A value may itself be optional. Then `get` returns `some(none)` for a value of none, and `none` beneath a barrier. Reports and tidying tell the two apart.

If either of the first two matters to you, give the value a type with its own equality:

```stet
type ExactFloat { number: F64 }

ExactFloat is Equal {
  fn equals(self, other: Self) -> Bool { @number.bits() == other.number.bits() }
}
```

Such an equality has to be transitive, so don't give it a tolerance. If 1 equals 2 and 2 equals 3, tidying may turn a 3 into a 1, and a report may miss a change.

## Speed
These habits keep a large map fast.
- **Use `get` unless you need the deciding path,** since `lookup` copies the value.
- **Use `covers_each` to ask a report about many paths.**
- **Put many edits of paths near the root in one batch.** Each single edit visits every setting beneath its path, and a batch's edits share one visit.
- **Make large values `Frozen`,** as in `PathMap<Frozen<Text>>`, so that they're shared. Otherwise each subtree of a report has its own `before` and `after`, even if you ignore the report, and pinning 100 KB over 10,000 different settings takes 1 GB.
- **Keep values cheap to compare, since a shared `Frozen` value may still be compared in full.** Tidying 200,000 settings that share one Map of 10,000 entries took about ten seconds.

### What each call visits
- A lookup searches a sorted map at most once for each level of the path, and skips the levels where no setting ends or branches off. So its time grows with the size of the path plus the sizes of the settings' paths that it meets, and not with the square of its depth.
- An edit also visits each setting beneath its path.
- `covers` goes through the whole report. `covers_each` sorts a copy of the paths, and then makes a few binary searches for each subtree and exception, and one for each path. So its time grows with the number of paths plus the size of the report, times a logarithm. If you build a report whose subtrees overlap, a path is visited once for each that covers it.
- A batch or a preview only visits the settings on or beneath the paths that it names, and looks up what those paths inherit. Its sets, blocks, pins and clears share one visit, however many there are, and each move or removal also visits the settings that it takes.
- `differences` visits all of both maps.
- Tidying visits every setting. A list of paths to spare is sorted once, and then read alongside them.

### What's copied
These calls copy values, which matters if yours are large.

| Call | The values that it copies |
|-|-|
| `lookup` | The deciding setting's, on every call. If you don't need its path, use `get`. |
| `entries` | Every setting's. |
| `set`, `pin`, `put` | Those in the report, and the one that you pass if you use it afterward. |
| `block`, `clear`, `preview` | Those in the report. |
| `apply` | Those in the report, and those in the steps if you use them afterward. |
| `differences` | Those in its steps. |

No other call copies a value. `get`, `setting_at` and `given` lend theirs, which is only copied if you store it. `tidy` hands over those that it removes. A copy of a map or a report has a copy of each of its values.

### Measurements
bench/main.stet and the scripts in test/ time most of these.

| Work | Size | Time |
|-|-|-|
| A lookup | A million settings, four levels deep | About 2 µs |
| An edit of a leaf | The same map | About 3 µs |
| An edit of the root, or tidying | The same map | Under a second |
| A lookup | One setting a million levels deep, or a chain of 2,000 nested settings | About 2 ms |
| `covers` | 50,000 exceptions | About 35 µs |
| `covers_each` | 400,000 paths and 200,000 exceptions | 0.2 s |
| `covers_each` | 600,000 shuffled paths | About a second |
| One batch that sets the root 20,000 times | 200,000 settings | 0.3 s |
| Previewing and applying 2,000 batches of ten edits | 200,000 settings | 0.1 s |
| Tidying with 100,000 paths spared | 200,000 settings | 0.1 s |

## What's proved
These rules are proved for maps of Int, Text, `Int?` and F64, of any size, and for every path, including paths that were never mentioned. Maps of other types, such as a variant of your own, run the same code but are only tested.

**Paths**
- A path is its list of names, each of which is valid, and `contains` goes by whole names. `child` adds exactly one name, and fails just when it's invalid. `parent` drops exactly one.
- `parse` gives just the names that were written, and fails just when one is invalid. A path that's printed reads back the same.
- The check of a literal gives just the names between its slashes. It refuses the literal just when one is invalid, or there's a dot and no slash.

**Lookups and saving**
- A lookup finds the shallowest pin, or else the nearest value or barrier, and names its path. `get` returns that setting's value.
- `entries` lists every setting once, and nothing else. They're sorted, so each is followed at once by those beneath it.
- Putting a map's `entries` in a new map gives it the same settings, even if their paths were saved as text.

**Edits and reports**
- An edit changes the setting on its own path, and no other. It only reports paths that this setting decides, or used to.
- A report covers exactly the paths whose values changed, once each, with their old and new values. `is_empty` is true just when no value changed.
- A report is sorted. It has no empty subtree, no needless exception, and no subtree that could be joined to the one that it's cut out of.
- `covers_each` answers as `covers` does for each path, in order, for any report and any list of paths.

**Tidying**
- Tidying changes no path's present value, whatever is spared.
- It never removes a setting on or beneath a spared path, and never alters a setting that it leaves.
- Every other setting that it leaves is needed: clearing it would change some path's value. None of those is overruled by a pin, or was before tidying.
- It returns exactly the settings that it removed, in the order of `entries`. Putting them back undoes it.

**Batches**
- A batch leaves the settings that its steps would leave one at a time. It's refused just when a step is, with the first such step's position, paths and reason, and then the map is as it was.
- Its report follows the two rules for reports above, for the values before the first step and after the last. A path isn't reported if the same untouched setting decides it before and after.
- A preview gives the same report or refusal as `apply`.
- A move loses no setting. Each one on or beneath the source ends up in the same place relative to the destination, and every other one stays where it was.
- Applying the example's `steps_to_replace` gives the destination just the settings that the source had, each in the same place, and keeps every setting that's outside both. It's refused just when the destination is beneath the source, and then no setting changes.
- `differences` has one set, block, pin or clear for each path whose own setting differs, in the order of `entries`, and nothing else. Applying them is never refused, and gives the map the other's settings.

No index or slice is ever out of range either, though your build still checks some at run time, and no call loops forever.

### Where the proofs stop
- With F64, the rules go by `==`, as Values above describes. With the other three types, an unchanged value is the very same value.
  - 0.0 and -0.0 count as the same. A change from one to the other isn't reported or listed by `differences`, and it's the only change that tidying can make.
  - NaNs from two different settings count as different. An edit between them may be reported, a report may be split at them, and tidying may keep both.
- The proofs rely on the claims of Stet's own sorted map and text functions.
- They say nothing of how much time or memory a call takes.

## What's only tested
Tests check these things, and no proof does.
- A string literal stands for the path that its check gives, and a refused one stops the build with a message that says why.
- Deep paths are fast. A test with a setting a million levels deep would run out of time otherwise.
- Only the calls that are listed above copy a value, and a large one isn't copied or compared for each setting that it overrules.
- Tidying is fast with a long list of paths to spare, `covers_each` is fast with many paths and a large report, and batches are fast on a large map.
- A NaN that's moved away and back isn't reported.
- A refusal's message gives its step, its paths and its reason.
- The rules hold for values of other types, including Sets and a type with its own equality. The tests compare lookups, reports and tidying with a plain model, on generated edits and on all 1,296 ways to set up four paths. They do the same for generated batches, differences and lists of paths to spare.
