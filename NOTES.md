# Notes

## Open questions about the spec
None.

## Rules that must always hold
1. A key shows the value with the highest priority among the owners that aren't suspended, and the
   latest registration breaks a tie.
2. After an owner is withdrawn, everything that can be read from the registry, the order of its keys
   included, is as if only the other owners' accepted changes had been made.
3. Resuming an owner puts it back where it would be if it had never been suspended.
4. Nobody shares a key that is claimed as exclusive.
5. A bundle is accepted whole, or else refused with nothing changed.
6. A change reports every key whose visible value changed, and no other.
7. Every value that is registered on a key is either its winner or listed among its hidden
   contenders.
8. Suspending or resuming an owner never changes the order of two keys that are visible both before
   and after.

## Other rules
- A claim on a key that another owner offers is refused.
- A suspended owner keeps its claims, and its entries stand in the way of a new claim.
- A refused bundle doesn't come back when the owner in its way leaves.
- A change is judged by `==`. A new winner with an equal value isn't reported, and nor is -0.0
  taking over from 0.0. A NaN, or a record that holds one, is reported whenever its owner starts or
  stops winning the key, even against another NaN, and never while it stays the winner.
- `hidden` needs values that can be copied. The other calls, `visible_keys` among them, don't.
- Suspending a suspended owner, or resuming an active one, succeeds and changes nothing. One resume
  undoes any number of suspensions.
- An owner that is withdrawn and registers again counts as the latest, and starts out active.
- A bundle may be empty, and its owner is registered all the same.
- A priority is any Int, and is 0 if it's left out.
- `:in_use` names the key's strongest contender.
