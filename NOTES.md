# Notes

## Rules that must always hold
1. A key shows the value with the highest priority among the owners that aren't suspended, and the
   latest registration breaks a tie. Every other value that is registered on it is listed as hidden.
2. After an owner is withdrawn, everything that can be read from the registry, the order of its keys
   included, is as if only the other owners' accepted changes had been made.
3. Resuming an owner puts it back where it would be if it had never been suspended. Neither
   suspending nor resuming changes the order of two keys that are visible both before and after.
4. Nobody shares a key that is claimed as exclusive.
5. A change is made whole, or else it fails and nothing in the registry has changed. So the old
   bundle still stands after a failed replacement, and an unknown owner anywhere in a list leaves
   all the others as they were.
6. A change returns every key whose visible value differs, by `==`, from before the call to after
   it, and no other. README.md says how a NaN counts.
7. After a replacement, the contenders and the visible keys, each in their order, are those of a
   fresh registry where the same owners registered their present bundles in the same order, and the
   same ones were suspended.
8. Reading an owner's bundle, replacing it, and at once putting back what was read succeeds, and
   everything then reads as it did before.
9. After `suspend_all` or `resume_all` succeeds, everything reads as if those owners had been
   suspended or resumed one by one.
10. Memory doesn't grow with owners that have left, or with replacements, whichever keys they used.
    It may follow the most that was registered at one time.

## Other rules
- A refused bundle doesn't come back when the owner in its way leaves.
- Suspending a suspended owner, or resuming an active one, succeeds and changes nothing. One resume
  undoes any number of suspensions.
- An owner that is withdrawn and registers again starts out active.
- Where a safe mode orders keys by the listed owners' bundles, every listed owner's bundle counts,
  even if the owner is hidden or already had the status.
