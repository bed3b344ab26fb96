# Notes

## Open questions
- **Should tidying keep a setting that only matters to later edits?** "Makes no difference" is read
  as "no path's value depends on it now". So tidying removes the settings that a pin overrules, and
  they don't come back when the pin is lifted. It also removes a pin that repeats the value from
  above it, and a later setting beneath that path is then not overruled. `tidy` returns all that it
  removed, so a caller can put any of it back.
- **Does a barrier stop a pin from above?** No. "The shallowest pin wins" is read as having no
  exceptions.
- **Has a path changed if it gets the same value from a different place?** No. Reports and tidying
  go by values alone, so tidying may change which path a lookup names.
- **Are two values the same if they're `==`?** Yes. So tidying may swap 0.0 for -0.0, or a Set for
  one in another order, and an edit between such values isn't reported. NaNs from two different
  settings count as different. A caller who cares gives the values a type with its own equality,
  which has to be transitive. The alternative is to ask every caller for a comparison of their own.
- **Should a report be cheaper when it's very large?** It's plain data that a caller can build and
  compare. So `covers` reads all of it, and each subtree has its own copy of its values. A sorted
  report with private fields and shared values would avoid both, but would change the interface.

## Rules that must always hold
1. If there's a pin on my path or above it, I get the shallowest one's value, whatever else is set.
2. Otherwise the nearest setting on my path or above it decides, and a barrier leaves me no value.
   A lookup names the path that decided.
3. An edit changes the setting on its own path, and no other setting.
4. An edit's report covers every path whose value changed, and no path whose value didn't.
5. Tidying changes no path's value, even for a path that I never mentioned.
6. After tidying, every setting that's left makes a difference.
7. One path is beneath another only if it starts with all of that one's whole names.
8. A report is empty exactly when no path's value changed.
9. `entries` lists each of my settings once, so that I can save a map and load it again.
10. An edit only reports paths that the edited setting decides, or used to.
