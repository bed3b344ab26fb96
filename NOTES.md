# Notes

## Open questions
None.

## Rules that must always hold
1. If there's a pin on my path or above it, I get the shallowest one's value, whatever values or
   barriers are set. Otherwise the nearest setting on my path or above it decides, and a barrier
   leaves me no value. A lookup names the path that decided.
2. One path is beneath another only if it starts with all of that one's whole names.
3. `entries` lists each of my settings once, so that I can save a map and load it again.
4. Setting, blocking, pinning or clearing a path changes its setting, and no other setting.
5. The report of an edit or a batch covers exactly the paths whose values differ before and after
   it, including paths that I never mentioned. So it's empty exactly when no value changed.
6. A path is never reported if the same untouched setting decides it before and after. So a single
   edit only reports paths that the edited setting decides, or used to.
7. Asking a report about many paths gives the same answers as asking about each alone.
8. A batch leaves the settings that its steps would leave one at a time, or is refused and changes
   nothing. Its preview gives the same report or refusal.
9. A move never loses or overwrites a setting. If I follow README.md's advice for an occupied move,
   I keep every setting that's being moved, and every one outside the destination.
10. After I apply the differences, my map has the same settings as the other one.
11. Tidying changes no path's value, even for a path that I never mentioned.
12. Tidying never removes or alters a setting on or beneath a path that I spared in that call. Every
    other setting that it leaves makes a difference.
13. Tidying returns exactly the settings that it removed, so putting them back undoes it.

## Other rules
- A path that gets the same value from a different place hasn't changed. So tidying may change which
  path a lookup names.
- A setting that's been moved is still the same setting. So if a NaN is moved from /a/b to /a, or
  away and back, /a/b isn't reported. If a step sets it again, that's another setting.
