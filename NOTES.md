# Notes

## Open questions about the spec
- **Does the order of `visible_keys()` count as a trace of a withdrawn owner?** Here it doesn't. If
  one owner offers `x` and a second `open`, `save` and `quit`, withdrawing the first leaves `quit`,
  `open`, `save`, so a menu that's built in that order is shuffled. The alternative is to list keys
  in the order of the standing bundles, which the registry would then have to record.

## Rules that must always hold
1. A key shows the value with the highest priority among the owners that aren't suspended, and the
   latest registration breaks a tie.
2. Withdrawing an owner leaves exactly what would have been there without it, and the other
   accepted bundles as they were.
3. Resuming an owner puts it back where it would be if it had never been suspended.
4. Nobody shares a key that is claimed as exclusive.
5. A bundle is accepted whole, or else refused with nothing changed.
6. A change reports every key whose visible value changed, and no other.
7. Every value that is registered on a key is either its winner or listed among its hidden
   contenders.

## Other rules
- A claim on a key that another owner offers is refused.
- A suspended owner keeps its claims, and its entries stand in the way of a new claim.
- A refused bundle doesn't come back when the owner in its way leaves.
- A change is judged by `==`. A new winner with an equal value isn't reported, and nor is -0.0
  taking over from 0.0. A NaN, or a record that holds one, is reported whenever its owner starts or
  stops winning the key, even against another NaN, and never while it stays the winner.
- `hidden` needs values that can be copied. The other calls, `visible_keys` among them, don't.
- Suspending a suspended owner, or resuming an active one, succeeds and changes nothing. One resume
  undoes any number of suspensions.
- An owner that is withdrawn and registers again counts as the latest, and starts out active.
- A bundle may be empty, and its owner is registered all the same.
- A priority is any Int, and is 0 if it's left out.
- `:in_use` names the key's strongest contender.
