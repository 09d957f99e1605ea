# Notes

## Open questions
None.

## Rules that must always hold
1. A parcel stays locked in until all of it is sorted, and either its count matches exactly and its
   weight is within tolerance, or a supervisor has recorded the exact difference.
2. Two parcels never share the machine.
3. Every stone is counted once, in one tray, even if two are fed together or the power fails.
4. A stone whose measurement could belong to two grades goes to hand review, and no other does.
5. Boundaries with a gap or an overlap are never accepted.
6. What's on record about a stone, a signature or a released parcel never changes.
7. No reply, log line or saved record gives away a supervisor's token. No new reason goes on record
   with one in it.
8. The server never runs with a token under 16 bytes, and every token that it starts with can log in.
9. No new signature is recorded without a letter or a digit in its reason.
10. A blank line changes nothing, not even who is logged in.
11. Only a released parcel's review stones are graded by hand, by a named supervisor, and only to a
    grade that takes some weight and color within the stone's recorded uncertainty, ends included.
12. An account's grades and pending stones always add up to the report's total exactly, in count and
    weight.
13. No decision is ever erased. A stone is assigned once, and corrected once at most.
14. A closed account has nothing pending, and never changes.
15. Only a named supervisor corrects a label, with a reason, and once at most. The figures as first
    typed stay in the report for good.
16. Correcting a label moves no stone, and changes no measurement.
17. The choice of boundaries never makes a parcel weigh light or heavy on average.
18. A report has at most one `signed` line, and that's for the difference that the report shows. No
    signature ever drops out of it.

## Other rules
- The tolerance is 0.01 ct, plus 0.002 ct times the rounded-down square root of the label's count, as
  corrected if it has been. No caller can widen it.
- Only supervisors log in, and the port is for a trusted network. There's no quota on boundaries.
- A parcel that's opened is sorted to its end, however long that takes.
- Stones are compared by number, so `3 03` repeats one. Zero or a negative number gets `ERR stone`,
  and a word that isn't a 64-bit whole number gets `ERR invalid`.
- The name after `UNCLOSED` has to have a name's form, or it gets `ERR invalid`.
- Names are 1 to 32 letters, digits and `- _ . /`, and case matters. No grade can be named `review`.
- The name of a parcel or of a set of boundaries is never reused. To change boundaries, load them
  under a new name.
- Carats have up to four decimals, and a number with more is refused, not rounded. A color is a whole
  number, from 0 for colorless.
- A stone that could be borderline gets one more pass, which is slower to settle and more exact, and
  which replaces the first. The load cell's rough weight is within 0.002 ct, and is never recorded.
- Two stones are told from one by a shadow that's too long for their weight. They go back to the
  hopper uncounted, and the next feed takes only one. So does a load on which the balance won't settle.
- Even a parcel that reconciles stays inside until it's released.
- A difference is recorded once, only for a held parcel, and with a reason of up to 500 bytes. A
  corrected label makes a new difference.
- A reason is saved with one space between its words, so a token of several words is refused however
  they're spaced. Only the tokens that the server was started with are looked for.
- A signature that's already saved stays good, whatever its reason.
- A request can be up to 16,390 bytes long, which is room for the longest token.
- The server won't start with a token that's one word and then an HTTP version, as in `… HTTP/1.1`,
  because a connection that begins like a browser's is closed.
- An address, even a local or private one, gets 30 wrong tokens and then one more every two seconds.
  A token of 16 bytes or more is never throttled, so a guesser can't lock its supervisor out.
- If a stone can't be recorded, sorting pauses and is tried again every five seconds.
- Records are never removed.
