# Notes

## Open questions about the spec
None.

## Rules that must always hold
1. A key shows the value with the highest priority among the owners that aren't suspended, and the
   latest registration breaks a tie.
2. After an owner is withdrawn, everything that can be read from the registry, the order of its keys
   included, is as if only the other owners' accepted changes had been made.
3. Resuming an owner puts it back where it would be if it had never been suspended.
4. Nobody shares a key that is claimed as exclusive.
5. A bundle is accepted whole, or else refused with nothing in the registry changed. If it was a
   replacement, the old bundle still stands.
6. A change returns every key whose visible value differs, by `==`, from before the call to after
   it, and no other. NaNs have their own rule below.
7. Every value that is registered on a key is either its winner or listed among its hidden
   contenders.
8. Suspending or resuming an owner never changes the order of two keys that are visible both before
   and after.
9. After a replacement, the contenders and the visible keys, each in their order, are those of a
   fresh registry where the same owners registered their present bundles in the same order, and the
   same ones were suspended.
10. Reading an owner's bundle, replacing it, and at once putting back what was read succeeds, and
    everything then reads as it did before.
11. After `suspend_all` or `resume_all` succeeds, everything reads as if those owners had been
    suspended or resumed one by one.
12. If `suspend_all` or `resume_all` fails, nothing has changed, wherever the unknown owner stands
    in the list.
13. Memory doesn't grow with owners that have left, or with replacements, whichever keys they used.
    It may follow the most that was registered at one time.

## Other rules
- A claim on a key that another owner offers is refused.
- A suspended owner keeps its claims, and its entries stand in the way of a new claim.
- A refused bundle doesn't come back when the owner in its way leaves.
- A change is judged by `==`. A new winner with an equal value isn't reported, and nor is -0.0
  taking over from 0.0. A NaN, or a record that holds one, is reported whenever its owner starts or
  stops winning the key, even against another NaN. While its owner stays the winner, it's reported
  only when that owner's bundle is replaced.
- `hidden` and `bundle` need values that can be copied. The other calls, `visible_keys`, `replace`
  and `owners` among them, don't.
- A replacement isn't a registration. The owner keeps its status, and its place for ties and for the
  order of keys, even on a key that is new to it or whose priority changes.
- A replacement is judged against the other owners alone. Its claims hold at once, even if the owner
  is suspended, and those that it drops are freed at once.
- Suspending a suspended owner, or resuming an active one, succeeds and changes nothing. One resume
  undoes any number of suspensions.
- A call of `suspend_all` or `resume_all` is one change, so a key that ends with the value that it
  began with is left out, as the owner has decided. Its keys stand where they're first met in the
  lists that its owners would return one by one, which isn't always their bundles' order.
- A key that changed over such a call, though it's in none of those lists, comes after the others,
  where it's first met in the listed owners' bundles. Every listed owner's bundle counts for that,
  even if the owner is hidden or already had the status.
- An owner that is withdrawn and registers again counts as the latest, and starts out active.
- A bundle may be empty, and its owner is registered all the same.
- A priority is any Int, and is 0 if it's left out.
- `:in_use` names the key's strongest contender.
