# Notes

## Open questions
- **Is a setting that's been moved still the same setting?** Yes. It only matters for a value that
  doesn't equal itself. If a NaN is moved from /a/b to /a, or away and back, /a/b isn't reported.
  If a step sets it again, that's another setting, and it's reported as it is by a single edit.
- **Do two maps differ where both have a NaN?** Yes, since equality says which values are the same.
  So the differences list that path every time, even just after they've been applied.

## Rules that must always hold
1. If there's a pin on my path or above it, I get the shallowest one's value, whatever else is set.
2. Otherwise the nearest setting on my path or above it decides, and a barrier leaves me no value.
   A lookup names the path that decided.
3. Setting, blocking, pinning or clearing a path changes its setting, and no other setting.
4. An edit's report covers every path whose value changed, and no path whose value didn't.
5. Tidying changes no path's value, even for a path that I never mentioned.
6. After tidying, every setting that's left makes a difference.
7. One path is beneath another only if it starts with all of that one's whole names.
8. A report is empty exactly when no path's value changed.
9. `entries` lists each of my settings once, so that I can save a map and load it again.
10. A single edit only reports paths that the edited setting decides, or used to.
11. A batch's report covers exactly the paths whose values differ before and after it, including
    paths that I never mentioned, and its preview says the same.
12. A batch never reports a path that the same untouched setting decides before and after it.
13. A batch leaves the settings that its steps would leave one at a time, or is refused and changes
    nothing.
14. A move never loses or overwrites a setting.
15. After I apply the differences, my map has the same settings as the other one.

## Other rules
- A barrier doesn't stop a pin from above.
- A path that gets the same value from a different place hasn't changed. So tidying may change which
  path a lookup names.
- A report is plain data, which a caller can build and compare.
- A refusal counts a step's position from 0, so that it's an index into the batch.
