# Reviews

## 2027-01-07, of 816ca84
**No bug was found.**

### What I tried
All of it ran in built programs that add the package.
- Every conversion, totals and moves, against a separate model in Python. That was on 599 real regions and about 14,000 generated tables, shared among a plain build, one without AVX-512 and a release. It included changes a microsecond apart, jumps of 52 hours, offsets in odd seconds, both ends of Moment's range, spans that end inside a repeated hour, night shifts, and lists on each side of 64 and 131,072. It also had damaged markers, sums that overflow, and refused batches and moves among good ones. Every answer and error matched.
- A million changes, 720 openings a day, two million equal timestamps, a million rows, and a move across all of Moment's range. The slowest call took 3.3 s, for two million shuffled events.
- 730 nightly moves by hour, with 126 million events. That took 1.3 s and under 15 MB, and the sum was right.
- 34 odd texts for `LocalTime.parse`, and README.md's three examples, which print what they show.

### For the owner to decide
None of these breaks a stated rule, but each could hurt a user. The worst is first. The table is README.md's, for New York in 2026.

1. **One event at or after the end stops a growing report for good.** Total by month from 03-01T05:00Z to 03-11T04:00Z, and add a night's batch that has a sale at exactly 03-11T04:00Z. `add` succeeds. Every later end, even by a microsecond, then fails with `passes_event`, and the only way on is to set up new totals and add the whole month again. README.md warns of it, and it's the open question in NOTES.md, but the ticket lists no such refusal. Is it acceptable?
2. **Totals last only as long as the program runs.** No call saves or loads them, and the compiler refuses to encode them as Json or Bytes. So a nightly job that starts afresh, or a service that restarts, still has to add all of the month's events again. Should they be savable?
3. **`restore` can't tell that times came from another table.** New York turns 07-01T13:30Z into 09:30, `once`. Chicago's table restores that as 14:30Z, with no error. The same risk comes with correcting a table after times were saved. Is it enough that README.md now says so?
4. **A change that the table lacks still gives wrong answers silently.** With no span, 2027-07-01T13:30Z is 08:30 and closed, and 2027-03-14 gets a row of 24 hours, not 23. A move can now take totals past the table's last year too. With a span that ends at 11-01T06:00Z and that change left out, 01:30 is `once` and `ordinary`, even under `reject`. You settled both with the ticket for spans, before totals could move. Do they stand?
5. **A batch that's added twice counts twice.** Adding one sale of 250 twice gives 2 sales and 500, as the ticket's "equal timestamps each count" asks. No call takes a batch back, so a night that's run again by mistake means new totals. Is that acceptable?
