# Reviews

## 2027-01-07, after the safe mode ticket
No bug was found.

### What was tried
All of it ran in a separate program that imports the package, built with `stet build`.
- 1.9 million random changes of all seven kinds, against a newly written model. Every returned list,
  refusal and reading call agreed. The changes had many ties, the extreme priorities, exclusive
  claims, and repeated or unknown owners. The types included odd texts, optionals, `()`, variants,
  records, lists and stored functions. A copy of the registry never changed with the original.
- Values that can't be copied, and passing a call an owner that was just read from the registry.
- 300,000 owners and keys in patterns that might collide in a hash, and then a registry that had
  shrunk from that size to one owner. Neither was slow, and nor was `get` on a 50 MB value.
- Two million rounds of registering, replacing, being refused, suspending and withdrawing. Memory
  stayed at 14 MB.

### Gaps for the owner to decide
1. **A safe mode can take much longer than the loop, where the ticket asks for about as long.**
   Twelve owners have 30 keys each, and some later owners, all suspended, offer all 360 keys.
   `suspend_all` and `resume_all` of the twelve were timed against a loop that joins the keys in a
   Set. With no suspended owners they take about 1.3 times as long. With 30 it's 3 to 4 times, and
   with 3,000 it's 10 to 19 times, or 40 to 60 ms a call against 4. The higher figures are for
   owners' names of 70 bytes. README.md said "nearer three" for thousands.
2. **A value type whose `equals` has a tolerance can miss a redraw.** Let two levels be equal if
   they're within 0.1. `o0`, `o1` and `o2` register 1.0, 1.06 and 1.12 for `gain`, in that order.
   `suspend_all(["o2", "o1"])` returns no keys, though `gain` goes from 1.12 to 1.0, which are
   unequal. Rule 6 would have it reported, but the ticket's joined list is empty, since neither step
   is a change by itself. Stet advises against such an `equals`, and the proofs leave it out.
3. **Some programs that say `must not panic` can't be released.** With a variant's cases as owners
   and u8 keys, the release still fails, because the proof search gives up. That's so for Text
   values as well as Bool ones. Six other choices of types passed, including each of those two
   without the other. The failing program passes with `must only panic explicitly`.
4. **Very many owners on one key are slow,** as README.md's costs imply. With 100,000 on one key,
   registering them all takes 10 seconds, and one `suspend_all` of them takes over 20. With 10,000,
   each takes under 0.1 seconds.

The open question in NOTES.md still needs an answer. The program does what is written there.
