# Notes

## Open questions
None.

## Rules that must always hold
1. If there's a pin on my path or above it, I get the shallowest one's value, whatever else is set.
2. Otherwise the nearest setting on my path or above it decides, and a barrier leaves me no value.
   A lookup names the path that decided.
3. Setting, blocking, pinning or clearing a path changes its setting, and no other setting.
4. An edit's report covers every path whose value changed, and no path whose value didn't.
5. Tidying changes no path's value, even for a path that I never mentioned.
6. After tidying, every setting that's left makes a difference, unless I spared it in that call.
7. One path is beneath another only if it starts with all of that one's whole names.
8. A report is empty exactly when no path's value changed.
9. `entries` lists each of my settings once, so that I can save a map and load it again.
10. A single edit only reports paths that the edited setting decides, or used to.
11. A batch's report covers exactly the paths whose values differ before and after it, including
    paths that I never mentioned, and its preview says the same.
12. A batch never reports a path that the same untouched setting decides before and after it.
13. A batch leaves the settings that its steps would leave one at a time, or is refused and changes
    nothing.
14. A move never loses or overwrites a setting.
15. After I apply the differences, my map has the same settings as the other one.
16. Tidying never removes or alters a setting on or beneath a path that I spared.
17. Tidying returns exactly the settings that it removed, so putting them back undoes it.
18. Following README.md's advice for an occupied move keeps every setting that's being moved, and
    every one outside the destination.
19. Asking a report about many paths gives the same answers as asking about each alone.

## Other rules
- A barrier doesn't stop a pin from above.
- A path that gets the same value from a different place hasn't changed. So tidying may change which
  path a lookup names.
- A report is plain data, which a caller can build and compare.
- A refusal counts a step's position from 0, so that it's an index into the batch.
- A setting that's been moved is still the same setting. So if a NaN is moved from /a/b to /a, or
  away and back, /a/b isn't reported. If a step sets it again, that's another setting.
