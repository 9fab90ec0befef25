# Reviews

## 2027-01-07, after the safe mode ticket
No bug was found.

### What was tried
All of it ran in a separate program that imports the package, built with `stet build`.
- 1.9 million random changes of all seven kinds, against a newly written model. Every returned list,
  refusal and reading call agreed. The changes had many ties, the extreme priorities, exclusive
  claims, and repeated or unknown owners. The types included odd texts, optionals, `()`, variants,
  records, lists and stored functions. A copy of the registry never changed with the original.
- Values that can't be copied, and passing a call an owner that was just read from the registry.
- 300,000 owners and keys in patterns that might collide in a hash, and then a registry that had
  shrunk from that size to one owner. Neither was slow, and nor was `get` on a 50 MB value.
- Two million rounds of registering, replacing, being refused, suspending and withdrawing. Memory
  stayed at 14 MB.

### Gaps for the owner to decide
1. **A safe mode can take much longer than the loop, where the ticket asks for about as long.**
   Twelve owners have 30 keys each, and some later owners, all suspended, offer all 360 keys.
   `suspend_all` and `resume_all` of the twelve were timed against a loop that joins the keys in a
   Set. With no suspended owners they take about 1.3 times as long. With 30 it's 3 to 4 times, and
   with 3,000 it's 10 to 19 times, or 40 to 60 ms a call against 4. The higher figures are for
   owners' names of 70 bytes. README.md said "nearer three" for thousands.
2. **A value type whose `equals` has a tolerance can miss a redraw.** Let two levels be equal if
   they're within 0.1. `o0`, `o1` and `o2` register 1.0, 1.06 and 1.12 for `gain`, in that order.
   `suspend_all(["o2", "o1"])` returns no keys, though `gain` goes from 1.12 to 1.0, which are
   unequal. Rule 6 would have it reported, but the ticket's joined list is empty, since neither step
   is a change by itself. Stet advises against such an `equals`, and the proofs leave it out.
3. **Some programs that say `must not panic` can't be released.** With a variant's cases as owners
   and u8 keys, the release still fails, because the proof search gives up. That's so for Text
   values as well as Bool ones. Six other choices of types passed, including each of those two
   without the other. The failing program passes with `must only panic explicitly`.
4. **Very many owners on one key are slow,** as README.md's costs imply. With 100,000 on one key,
   registering them all takes 10 seconds, and one `suspend_all` of them takes over 20. With 10,000,
   each takes under 0.1 seconds.

The open question in NOTES.md still needs an answer. The program does what is written there.

## 2027-01-07, a second look
One bug was found, in how much memory is kept. No call gave a wrong answer.

### Bugs
1. **Memory grows with owners that have left, and with replacements, if they move from key to key.**
   - **Input.** In a `Registry<Text, Text, Text>`, `core` registers `k0` to `k9999`. Then for each
     of those keys in turn, the owners `o0` to `o99` each register one entry for it, and all 100 are
     withdrawn. There are never more than 10,100 entries, and at the end only `core` is left.
   - **The right answer** is about 4 MB throughout, which is what the same calls take if they all
     name `k0`. The ticket on the menu's order (f787c71) says that "memory doesn't grow with owners
     that have left". The one on upgrades (d3015c7) says that it "doesn't grow with the number of
     replacements", and README.md says that it stays level.
   - **What it did.** A released program's peak was 12 MB after 1,000 keys, 45 MB after 5,000 and
     83 MB after all 10,000. With 1,000 such owners it was 633 MB, and with 12 it was 13 MB.
   - **By replacements.** If the 100 owners stay registered, and each moves its one entry to the
     next key by `replace`, the peaks are 11, 44 and 84 MB. Moving between two keys stays at 4 MB.
   - **Its limit.** Going over the same keys again adds nothing. So it matters to a program with
     many lasting keys that are each crowded for a while, and hardly to one with a dozen plug-ins.

### What was tried
All of it ran in separate programs that import the package.
- 350,000 random changes against a newly written model, in each of five builds: plain, development,
  release, JavaScript and Wasm. Every returned list, refusal and reading call agreed.
- Those changes used values that are equal but can be told apart, to see that the right one is
  shown: the two zeros, texts whose `equals` ignores case, reordered Maps and stored functions.
  They also used NaNs, Frozen and boxed values, and priorities on both sides of 2^53. The owners and
  keys included `__proto__`, nested optionals, bytes, trees, Decimals and Durations.
- Values with a cleanup. Each was closed once, when it was replaced, withdrawn or refused, or when
  the registry was dropped, and none was closed by a suspension.
- Eight tasks that share a registry through a port, for 160,000 calls. A menu that was redrawn from
  the returned keys alone always matched the registry.
- Values of 1 MB, ten owners on 100,000 keys, and 1,000 owners on each of 1,000 keys with tied,
  rising and falling priorities. The last takes 11 to 13 s to reload every bundle, and about 5 s for
  a `suspend_all` of everyone, as README.md's costs imply.
- `stet release` of the package, and `stet prove deps` in an importer. Both passed.

### A gap for the owner to decide
1. **A refused bundle's values are lost if they can't be copied.** `core` claims `x`, and `spy`
   offers `d` and `x`, with values that each hold a handle. The call fails with `:claimed(x, core)`
   and closes both handles, so `spy` can't offer `d` alone, or try again once `core` has left,
   without opening them again. A failed `replace` does the same to the new bundle. The registry
   itself is unchanged, as promised, but README.md doesn't mention the loss.

The first review's four gaps, and the open question in NOTES.md, are still the owner's to decide.
