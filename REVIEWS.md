# Reviews

## 2027-01-07, at f001489

One bug, and some gaps for the owner to decide on. Each was seen in the built server, with `--pace 0s`
unless a pace is named.

### Bug: with some boundaries, the weight drifts one way, so the wrong parcels are held and released

    LOAD melee fine:0-0.021:0-1000 coarse:0.021-100:0-1000
    OPEN A melee 5000 125 seed=1
    REPORT A                                                  (once it's sorted)

**The right answer** is `reconciled`. The parcel holds exactly what its label says, and README.md says
that the balance's errors are random, so that an honest parcel is very likely to reconcile.

**The program** holds it, with `difference stones=0 carats=-0.1750 tolerance=0.1500`, so a supervisor
has to sign for a loss that never happened. It isn't bad luck: nine of the seeds 1 to 10 are held, and
all ten weigh light. With one grade for everything, the same ten parcels reconcile, within 0.07 ct.

The same drift lets out parcels that should be held. Each row has two grades, which meet at the
boundary and take every color.

| Boundary | `OPEN`'s figures, with `seed=1` | True difference | Reported | Tolerance | Status |
|-|-|-|-|-|-|
| 0.021 | `100000 3000` | 0 | -2.1907 | 0.6420 | held |
| 0.0215 | `500 10` | 0 | -0.0657 | 0.0540 | held, as are seeds 2 to 20 |
| 0.021 | `100000 3000 inside=100000,3002` | 2 | -0.1755 | 0.6420 | reconciled, and released |
| 39.999 | `5000 175000 inside=5000,174999.6` | -0.4 | -0.0496 | 0.1500 | reconciled, and released |

I only saw it with a boundary just above 0.02 ct or just under 40 ct, which are the lightest and heaviest
stones that the machine takes, and with many stones near it. Parcels reconciled with boundaries at
exactly 0.02, 0.025, 0.03, 0.5 and 40 ct.

### For the owner to decide

README.md or NOTES.md names each of these but the last, and each could hurt a user.

1. **A stranger can end the chance to correct a label.** A caller who hadn't logged in released a
   reconciled parcel, and a supervisor's `RELABEL` then got `ERR released`. The ticket says "whenever
   the slip is noticed". Nothing records who released it.
2. **One slip or one stranger can take the machine for six hours.** After `OPEN H standard 100000 5000`
   at the usual pace, neither a restart nor `RELABEL H 100 50 x` frees it. Other parcels get `ERR busy`.
3. **No guess that could be right is throttled.** Tokens have 16 bytes or more, and only shorter guesses
   are slowed. 5,000 long guesses from one address took 0.4 s, and none was logged. That's harmless
   with random tokens, but the server also accepts a phrase.
4. **A large parcel hides a swap.** `OPEN S standard 100000 50000 inside=100000,49999.5 seed=1` is half
   a carat short, which is its average stone, and is released with no signature.
5. **A mistyped correction is final.** For a packet of 4 stones and 2.4 ct, after `RELABEL T 4 24 slip`
   a second try gets `ERR label`. The only way out is to sign for 21.5989 ct that were never lost.
6. **A reversed pair shows its token.** With `SUPERVISORS=TOKEN:kgomotso.mogapi.s` the server starts,
   and `LOGIN kgomotso.mogapi.s` answers with the token as the supervisor's name.
7. **After a crash, a journal that's been cut short opens without the records that it lost.** I killed
   the server and cut state.1 to half its length, as a bad copy might. It started, and the last parcel
   got `ERR missing`. The log spoke only of 35 incomplete bytes. After a clean stop, such a cut is
   refused with exit code 4. This is the library's way of starting, so I haven't counted it as a bug.

### What else I tried, and found right

- 1,615 random parcels (1.5 million stones, up to 64 grades) against a separate model, with 790 kills:
  trays, reports, `RELABEL` before and after sorting and signing, hand grades, accounts and `UNCLOSED`.
- Most of the ticket's requests, extreme and oddly written numbers, control characters in reasons, a
  request that's cut off, several sent at once, and 21 odd settings of `SUPERVISORS`.
- Two `RELABEL`s, a `SIGN` and a `RELEASE` at the same time, 400 times.
- 400,000 stones in data from the builds before `RELABEL` and before hand grading, opened partway
  through a parcel, and going back to those builds.
- Writes that fail during sorting, two servers on one folder, a folder reached through a link or
  replaced while in use, and data files that were emptied or removed.

## 2027-01-08, at 6bfd213

No new bug, but the one above is still open, and reaches further than was known. Each case was seen in
the built server, with `--pace 0s` unless a pace is named.

### The same bug: the weight also drifts with a boundary that no stone can reach

    LOAD low fine:0-0.019:0-1000 coarse:0.019-100:0-1000
    OPEN S low 5000 125 inside=5000,124.75 seed=1
    RELEASE S                                                 (once it's sorted)

**The right answer** is `ERR locked`. The parcel is 0.25 ct short, and its tolerance is 0.15 ct. With
one grade for everything, it's held at `carats=-0.2399`.

**The program** reports it as `carats=0.0782` over, and releases it with no signature. All 5,000 stones
are in `coarse` and none is in review, so the trays give no warning. Honest parcels with that label are
held for each of the seeds 1 to 10, at 0.22 to 0.33 ct over.

So a fix has to cover both sides of both limits. These are honest parcels of 20,000 stones, with seeds
1 to 3 and a tolerance of 0.2920 ct. They weigh 500 ct for the light boundaries, and 700,000 ct for
the heavy ones.

| Boundary | Reported difference | Status |
|-|-|-|
| 0.018 | 0.28 to 0.41 | two of three held |
| 0.0185, 0.019 | 1.11 to 1.33 | held |
| 0.022 | -0.50 to -0.58 | held |
| 40.001, 40.002 | -0.59 to -1.00 | held |
| 0.0195, 0.0199, 0.0201, 0.023, 39.99, 40.0001, 40.01 | within 0.16 | reconciled |

### For the owner to decide

These are in addition to the seven above.

1. **A signature that no longer counts reads like one that does.** After
   `OPEN Q standard 5 3 inside=4,2.4 seed=228`, `SIGN Q -1 -0.5989 one short`, `RELABEL Q 4 2.4 x` and
   `RELEASE Q`, the report ends with `relabeled`, `signed … stones=-1` and `released`, in that order. So
   does that of a parcel with a real loss after its correction. Only the times and the `difference` line
   tell them apart, so anyone who adds up `signed` lines counts a stone that was never lost.
2. **The wrong boundaries in `OPEN` are final.** After `OPEN GB-001 all 4 2.4` and its release,
   `OPEN GB-001 standard 4 2.4` gets `ERR exists`. Sorting it again takes another name, which puts its
   stones in two accounts. A caller who hasn't logged in can use up a real parcel's name this way.
3. **A token that's pasted into a reason is public for good.** With `LOGIN TOKEN` run on to the end of
   a `SIGN` line, any caller's `REPORT` shows the token. NOTES.md's rule 7 has no exception for that,
   but I haven't counted it as a bug, since the supervisor typed it.
4. **A stranger can fill the disk quickly.** One connection loaded 60,500 sets of boundaries in ten
   seconds, and the data folder grew by 350 MB. They can't be removed.
5. **Half a line ends the connection after 30 seconds,** with no reply, even if it's just a space.
   README.md only mentions ten silent minutes. This would log out someone who pauses over a reason, in
   a client that sends each key as it's typed.
6. **With little memory, a burst of polls is dropped with no reply.** With `STET_MEMORY=64M`, 1,000
   callers each sent one `POLL` of a large parcel at once, and about 880 were reset. With 256M, all were
   answered. Sorting went on and nothing was lost. This is the library's way of holding off callers.

### What else I tried, and found right

- 6 million stones sorted and graded by hand in one run, with 64 MB of memory. It used 42 MB at most,
  and the slowest `ASSIGN` took 0.3 s.
- `UNCLOSED` over as many as 540,000 parcels with random names, before and after kills. It was always
  right, but slower than README.md's 0.4 s for each 100,000: 1 s at 83,000 parcels of 64 grades, and
  3.3 s at worst, on a busy machine. Twenty at once didn't hold up `STATUS`.
- Four supervisors' connections grading 396,000 stones through 240 stops by SIGKILL, SIGTERM, SIGINT and
  SIGHUP, each sending its unanswered request again. No decision was lost or made twice.
- 96 damaged copies of the data, with a bit flipped, a block zeroed, or a file cut or removed, including
  the tables' files. Each gave the right answers or `ERR down`, or refused to start.
- More callers than there are file descriptors, and hundreds who never read their replies, during sorting.
- Ten minutes at the usual pace. Silent connections kept their logins at 590 s, and closed at 600 s.
- 1,200 random tokens in both forms. The 239 that started the server all logged in.
- Names that look like paths or HTTP in a connection's first line, a half-closed connection, odd values
  of `--pace`, `DATA_THERE=1` on an empty folder, and recorded times against the clock.
- Honest parcels of 100,000 stones, with 63 boundaries that are 0.01 or 0.003 ct apart, or 64 bands of color.
