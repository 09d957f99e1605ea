# Notes

## Open questions
None.

## Rules that must always hold
1. Boundaries with a gap or an overlap are never accepted.
2. Two parcels never share the machine.
3. Every stone is counted once, in one tray, even if two are fed together or the power fails.
4. A stone whose measurement could belong to two grades goes to hand review, and no other does.
5. The choice of boundaries never makes a parcel weigh light or heavy on average.
6. A parcel stays locked in until all of it is sorted, and either its count matches exactly and its
   weight is within tolerance, or a supervisor has recorded the exact difference.
7. A report has at most one `signed` line, and that's for the difference that the report shows.
8. Only a named supervisor relabels a parcel, with a reason, and once at most. That moves no stone.
9. Only a released parcel's review stones are graded by hand, by a named supervisor, and only to a
   grade that takes some weight and color within the stone's recorded uncertainty, ends included. A
   stone is assigned once, and regraded once at most.
10. An account's grades and pending stones always add up to the report's total exactly, in count and
    weight. A closed account has nothing pending.
11. No record is ever removed, and these never change: a stone's measurement and tray, a label's
    figures as first typed, a signature, a released parcel, a decision about a stone and a closed
    account. The first figures and every signature stay in the parcel's report for good.
12. Every new reason has a letter or a digit in it.
13. No reply, log line or saved record gives away a supervisor's token. No new reason goes on record
    with one in it.
14. The server never runs with a token under 16 bytes, and every token that it starts with can log in.
15. A blank line changes nothing, not even who is logged in.

## Other rules
- Names are 1 to 32 letters, digits and `- _ . /`, and case matters. Any other name gets `ERR invalid`,
  even after `UNCLOSED`.
- Carats have up to four decimals, and a number with more is refused, not rounded. A color is a whole
  number, from 0 for colorless.
- Stones are compared by number, so `3 03` repeats one. Zero or a negative number gets `ERR stone`,
  and a word that isn't a 64-bit whole number gets `ERR invalid`.
- A request can be up to 16,390 bytes long, which is room for the longest token.
- A stone's second pass is slower to settle than its first. The load cell's rough weight is within
  0.002 ct, and is never recorded.
- Two stones are told from one by a shadow that's too long for their weight. They go back to the
  hopper uncounted, and the next feed takes only one. So does a load on which the balance won't settle.
- If a stone can't be recorded, sorting pauses and is tried again every five seconds.
- A reason has up to 500 bytes. It's saved with one space between its words, so a token of several
  words is refused however they're spaced. Only the tokens that the server was started with are looked
  for.
- A signature that's already saved stays good, whatever its reason.
- A second login on a connection replaces the first.
- The server won't start with a token that's one word and then an HTTP version, as in `… HTTP/1.1`,
  because a connection that begins like a browser's is closed.
- An address, even a local or private one, gets 30 wrong tokens and then one more every two seconds.
