# Reviews

## 2027-01-07, at f001489

One bug, and some gaps for the owner to decide on. Each was seen in the built server, with `--pace 0s`
unless a pace is named.

### Bug: with some boundaries, the weight drifts one way, so the wrong parcels are held and released

    LOAD melee fine:0-0.021:0-1000 coarse:0.021-100:0-1000
    OPEN A melee 5000 125 seed=1
    REPORT A                                                  (once it's sorted)

**The right answer** is `reconciled`. The parcel holds exactly what its label says, and README.md says
that the balance's errors are random, so that an honest parcel is very likely to reconcile.

**The program** holds it, with `difference stones=0 carats=-0.1750 tolerance=0.1500`, so a supervisor
has to sign for a loss that never happened. It isn't bad luck: nine of the seeds 1 to 10 are held, and
all ten weigh light. With one grade for everything, the same ten parcels reconcile, within 0.07 ct.

The same drift lets out parcels that should be held. Each row has two grades, which meet at the
boundary and take every color.

| Boundary | `OPEN`'s figures, with `seed=1` | True difference | Reported | Tolerance | Status |
|-|-|-|-|-|-|
| 0.021 | `100000 3000` | 0 | -2.1907 | 0.6420 | held |
| 0.0215 | `500 10` | 0 | -0.0657 | 0.0540 | held, as are seeds 2 to 20 |
| 0.021 | `100000 3000 inside=100000,3002` | 2 | -0.1755 | 0.6420 | reconciled, and released |
| 39.999 | `5000 175000 inside=5000,174999.6` | -0.4 | -0.0496 | 0.1500 | reconciled, and released |

I only saw it with a boundary just above 0.02 ct or just under 40 ct, which are the lightest and heaviest
stones that the machine takes, and with many stones near it. Parcels reconciled with boundaries at
exactly 0.02, 0.025, 0.03, 0.5 and 40 ct.

### For the owner to decide

README.md or NOTES.md names each of these but the last, and each could hurt a user.

1. **A stranger can end the chance to correct a label.** A caller who hadn't logged in released a
   reconciled parcel, and a supervisor's `RELABEL` then got `ERR released`. The ticket says "whenever
   the slip is noticed". Nothing records who released it.
2. **One slip or one stranger can take the machine for six hours.** After `OPEN H standard 100000 5000`
   at the usual pace, neither a restart nor `RELABEL H 100 50 x` frees it. Other parcels get `ERR busy`.
3. **No guess that could be right is throttled.** Tokens have 16 bytes or more, and only shorter guesses
   are slowed. 5,000 long guesses from one address took 0.4 s, and none was logged. That's harmless
   with random tokens, but the server also accepts a phrase.
4. **A large parcel hides a swap.** `OPEN S standard 100000 50000 inside=100000,49999.5 seed=1` is half
   a carat short, which is its average stone, and is released with no signature.
5. **A mistyped correction is final.** For a packet of 4 stones and 2.4 ct, after `RELABEL T 4 24 slip`
   a second try gets `ERR label`. The only way out is to sign for 21.5989 ct that were never lost.
6. **A reversed pair shows its token.** With `SUPERVISORS=TOKEN:kgomotso.mogapi.s` the server starts,
   and `LOGIN kgomotso.mogapi.s` answers with the token as the supervisor's name.
7. **After a crash, a journal that's been cut short opens without the records that it lost.** I killed
   the server and cut state.1 to half its length, as a bad copy might. It started, and the last parcel
   got `ERR missing`. The log spoke only of 35 incomplete bytes. After a clean stop, such a cut is
   refused with exit code 4. This is the library's way of starting, so I haven't counted it as a bug.

### What else I tried, and found right

- 1,615 random parcels (1.5 million stones, up to 64 grades) against a separate model, with 790 kills:
  trays, reports, `RELABEL` before and after sorting and signing, hand grades, accounts and `UNCLOSED`.
- Most of the ticket's requests, extreme and oddly written numbers, control characters in reasons, a
  request that's cut off, several sent at once, and 21 odd settings of `SUPERVISORS`.
- Two `RELABEL`s, a `SIGN` and a `RELEASE` at the same time, 400 times.
- 400,000 stones in data from the builds before `RELABEL` and before hand grading, opened partway
  through a parcel, and going back to those builds.
- Writes that fail during sorting, two servers on one folder, a folder reached through a link or
  replaced while in use, and data files that were emptied or removed.
