# Reviews

## 2027-01-07, at e93bfbf: no bug found
All of this was tried from a separate program that adds the package.
- Batches, previews, refusals, differences, pins, and tidying with spared paths and then undoing it all agreed with a new plain model. That was 18,000 random batches for each of 16 types of value, including optionals, variants, records, Frozen values and paths.
- Odd names worked: NUL, newline, U+10FFFF, "...", braces, backslashes, and names that sort on either side of a slash. A literal with an interpolation in it stops the build.
- On 200,000 settings, each of these took two seconds or less: sparing a sorted, reversed or shuffled list, a million repeats or one path a million levels deep; a batch of 200,000 moves or removals; and edits and lookups after a mass removal or beside a very deep setting.
- README.md's examples pass, and a program with floats and an equality of its own can be released.
- In a scratch copy, `stet prove proved.stet` caught an added endless loop and an added bad index.

### Known gaps, for the owner to decide
Each is what the ticket, README.md or NOTES.md says, but could hurt a user. The owner has already settled the rules behind 2 to 5.
1. **Sparing a path doesn't protect what it inherits.** With info on / and /audit, `tidy(sparing: ["/audit/pay"])` removes /audit. Setting / to error then takes /audit/pay to error, which is the ticket's complaint one level down. The caller has to spare /audit itself.
2. **Tidying removes a barrier or a pin that only matters later.** With just a barrier on /secret, `tidy()` removes it, and a value that's then set on / reaches /secret. A pin that repeats the value above it goes too, so deeper settings that are made later take effect. Sparing is the only way to keep one, and that also keeps all that's beneath it. README.md warns of the pin, and doesn't mention the barrier.
3. **A Map's or a Set's order can be lost silently.** With columns {name, date} on / and {date, name} on /pics, setting /pics reports nothing, `differences` misses a reordering, and tidying leaves /pics with {name, date}. Likewise -0.0 becomes 0.0. With an equality that has a tolerance of 1, tidying 1, 2 and 3 on nested paths turned the 3 into a 1.
4. **A config with a NaN never settles.** A map's `differences` from itself list the NaN's path, and applying them reports it as changed, on every reload.
5. **Large reports are costly.** After an edit of the root above 200,000 settings, which took 0.07 s, asking `report.covers` about each of them took 44 s, where `get` took 0.13 s. Pinning 100 KB over 10,000 different settings took 1 GB, with the report ignored.

The open question in NOTES.md, on a pin above a spared setting, behaves as it says there.
