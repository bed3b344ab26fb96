# Reviews

## 2027-01-07, at e93bfbf: no bug found
All of this was tried from a separate program that adds the package.
- Batches, previews, refusals, differences, pins, and tidying with spared paths and then undoing it all agreed with a new plain model. That was 18,000 random batches for each of 16 types of value, including optionals, variants, records, Frozen values and paths.
- Odd names worked: NUL, newline, U+10FFFF, "...", braces, backslashes, and names that sort on either side of a slash. A literal with an interpolation in it stops the build.
- On 200,000 settings, each of these took two seconds or less: sparing a sorted, reversed or shuffled list, a million repeats or one path a million levels deep; a batch of 200,000 moves or removals; and edits and lookups after a mass removal or beside a very deep setting.
- README.md's examples pass, and a program with floats and an equality of its own can be released.
- In a scratch copy, `stet prove proved.stet` caught an added endless loop and an added bad index.

### Known gaps, for the owner to decide
Each is what the ticket, README.md or NOTES.md says, but could hurt a user. The owner has already settled the rules behind 2 to 5.
1. **Sparing a path doesn't protect what it inherits.** With info on / and /audit, `tidy(sparing: ["/audit/pay"])` removes /audit. Setting / to error then takes /audit/pay to error, which is the ticket's complaint one level down. The caller has to spare /audit itself.
2. **Tidying removes a barrier or a pin that only matters later.** With just a barrier on /secret, `tidy()` removes it, and a value that's then set on / reaches /secret. A pin that repeats the value above it goes too, so deeper settings that are made later take effect. Sparing is the only way to keep one, and that also keeps all that's beneath it. README.md warns of the pin, and doesn't mention the barrier.
3. **A Map's or a Set's order can be lost silently.** With columns {name, date} on / and {date, name} on /pics, setting /pics reports nothing, `differences` misses a reordering, and tidying leaves /pics with {name, date}. Likewise -0.0 becomes 0.0. With an equality that has a tolerance of 1, tidying 1, 2 and 3 on nested paths turned the 3 into a 1.
4. **A config with a NaN never settles.** A map's `differences` from itself list the NaN's path, and applying them reports it as changed, on every reload.
5. **Large reports are costly.** After an edit of the root above 200,000 settings, which took 0.07 s, asking `report.covers` about each of them took 44 s, where `get` took 0.13 s. Pinning 100 KB over 10,000 different settings took 1 GB, with the report ignored.

The open question in NOTES.md, on a pin above a spared setting, behaves as it says there.

## 2027-01-07, at 4e8e16a: one bug, in README.md's advice
This looked where the review above didn't, again from a separate program that adds the package.
- One map of up to 7,256 settings went through 1,500 random edits, batches, moves, lookups, reloads and tidyings with spared paths, and every whole answer matched a model in Python. That held for 12 types of value, including nested optionals, a recursive variant, boxes and 3 KB arrays, in native, JavaScript and WebAssembly builds.
- Against the package as it was before sparing (9723e36), `tidy()` removed the same 401,518 settings in about the same time, and a caller's three claims about it are still proved.
- A million rounds of edits, refusals, moves and tidying took no more memory than a thousand. On a million settings, moving them all up a level, removing them all and a refused move each took under two seconds.
- Maps and paths as constants, paths as keys, other separators, and passing a map its own entries or differences all worked. A caller can't forge a path, or edit a value through `get` or `setting_at`.

### Bugs
1. **README.md's remedy for `:occupied` deletes the settings that are being moved, if the move is upward.** It says "To replace those, `:remove` the destination first", where "those" are the settings that aren't being moved.
   - Input: list on /, grid on /docs, tiles on /docs/new and a barrier on /docs/new/tax. `apply([:move("/docs/new", "/docs")])` is refused as `:occupied`. Following README.md, `apply([:remove("/docs"), :move("/docs/new", "/docs")])`.
   - Right answer: what README.md advises should replace only the grid, and leave list on /, tiles on /docs and a barrier on /docs/tax, or else it should warn of this case. Moving a folder up over its parent is allowed, and the advice makes no exception for it.
   - What happened: the batch succeeded, and only the setting on / was left. /docs and /docs/tax both get list, so the barrier is lost too. The report is accurate, and each step did what its own rule says, so no claim is broken.

### More known gaps, for the owner to decide
6. **A spared path that's misspelled spares nothing, silently.** README.md reads logger names with `separator: '.'`, but a literal is always split at slashes. With info on / and on the logger app.audit, `tidy(sparing: ["app.audit"])` builds, and removes /app/audit. The ticket does allow paths with no settings.
7. **A shared `Frozen` value is still compared in full.** README.md advises `Frozen` for large values. With one Frozen Map of 10,000 entries on / and on 200,000 other paths, tidying took 23 s. With 20,000 paths, `differences` took 2 s and a move took 4 s. A Frozen Text of 1 MB had no such cost.
8. **`lookup` copies the value, and README.md's list of what's copied leaves it out.** With 1 MB of Text on /, 50,000 lookups took 2.2 s, where `get` took 9 ms.
