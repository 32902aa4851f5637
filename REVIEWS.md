# Reviews
The owner has settled every question below. Totals of rounded timestamps were tuned, and the rest stay as the package stood.

## 2027-01-07, of 816ca84
**No bug was found.**

### What I tried
All of it ran in built programs that add the package.
- Every conversion, totals and moves, against a separate model in Python. That was on 599 real regions and about 14,000 generated tables, shared among a plain build, one without AVX-512 and a release. It included changes a microsecond apart, jumps of 52 hours, offsets in odd seconds, both ends of Moment's range, spans that end inside a repeated hour, night shifts, and lists on each side of 64 and 131,072. It also had damaged markers, sums that overflow, and refused batches and moves among good ones. Every answer and error matched.
- A million changes, 720 openings a day, two million equal timestamps, a million rows, and a move across all of Moment's range. The slowest call took 3.3 s, for two million shuffled events.
- 730 nightly moves by hour, with 126 million events. That took 1.3 s and under 15 MB, and the sum was right.
- 34 odd texts for `LocalTime.parse`, and README.md's three examples, which print what they show.

### For the owner to decide
None of these breaks a stated rule, but each could hurt a user. The worst is first. The table is README.md's, for New York in 2026.

1. **One event at or after the end stops a growing report for good.** Total by month from 03-01T05:00Z to 03-11T04:00Z, and add a night's batch that has a sale at exactly 03-11T04:00Z. `add` succeeds. Every later end, even by a microsecond, then fails with `passes_event`, and the only way on is to set up new totals and add the whole month again. README.md warns of it, and it's the open question in NOTES.md, but the ticket lists no such refusal. Is it acceptable?
2. **Totals last only as long as the program runs.** No call saves or loads them, and the compiler refuses to encode them as Json or Bytes. So a nightly job that starts afresh, or a service that restarts, still has to add all of the month's events again. Should they be savable?
3. **`restore` can't tell that times came from another table.** New York turns 07-01T13:30Z into 09:30, `once`. Chicago's table restores that as 14:30Z, with no error. The same risk comes with correcting a table after times were saved. Is it enough that README.md now says so?
4. **A change that the table lacks still gives wrong answers silently.** With no span, 2027-07-01T13:30Z is 08:30 and closed, and 2027-03-14 gets a row of 24 hours, not 23. A move can now take totals past the table's last year too. With a span that ends at 11-01T06:00Z and that change left out, 01:30 is `once` and `ordinary`, even under `reject`. You settled both with the ticket for spans, before totals could move. Do they stand?
5. **A batch that's added twice counts twice.** Adding one sale of 250 twice gives 2 sales and 500, as the ticket's "equal timestamps each count" asks. No call takes a batch back, so a night that's run again by mistake means new totals. Is that acceptable?

## 2027-01-07, of 5959e37
**No wrong answer, lost data or panic was found, but totals miss their ticket's speed on rounded timestamps.** That's the first item for the owner. I haven't called it a bug, since it costs at most 0.3 s for ten million events.

### What I tried
I looked where the review above didn't.
- Other builds: Wasm, JavaScript, `--dev`, `--min` and a plain one, which also ran on one core. Each matched a brute-force model on 2,000 generated tables, and valgrind found nothing in 100 of them. That included slices that start inside a list, `_into` lists of unequal sizes that held rubbish, and copies of totals made before a batch or a move. ARM, Mac and Windows weren't tried, since their runtimes aren't installed.
- Several callers at once: calls inside a parallel loop, on four cores, and in isolated tasks, one of which was stopped in the middle of a batch. A server shared one set of totals among eight clients, through 400 moves, 400 refused batches and 200 readings, and counted all 80 million events.
- What's only tested. Of 300,000 small, crowded tables, just those that NOTES.md rules out were refused, also when shuffled with every change listed twice. 500,000 mutated texts matched a Python model of `parse`, `date` and `time_of_day`. Ten odd openings got the right hours or error.
- 598 real regions up to the year 9999, each with an extra change at the earliest Moment. They gave the `zone` library's offsets on both sides of three million changes, and were restored exactly.
- Times and markers saved as JSON and restored, and read from CSV. A time or an offset that's out of range in the JSON is refused, with no panic.
- Speed and memory: ten million batches of one event (0.2 s), 2,000 moves of a second each (1.2 s by hour), and totals of up to 100,000 rows. Conversions and totals are about as fast as they were before moves were added.

### For the owner to decide
The five items above are still open. These are new, and the worst is first.

1. **Totals are slower than a loop by hand when timestamps are rounded, as meter readings and bookings are.** The ticket for totals (7711446) says that ten million events by hour over a year "should be faster than converting them and looping over the results". With quarter hours in batches they take over 3 times as long, and with whole hours 9 to 12 times. The answers are right. README.md lists slow inputs, but not this one, and it was as slow before moves. Should it be tuned, or just listed there?

   To see it, add `.map(moment => moment.round_down(15m))` to the `log` in bench/totals.stet's `main`. These are nanoseconds an event, with amounts. The loop by hand takes about the same time for every rounding.

   | Totals, of timestamps rounded to | Sorted, whole | Sorted, batches | Shuffled, whole | Shuffled, batches |
   |-|-:|-:|-:|-:|
   | A second | 0.6 | 1.2 | 1.2 | 2.7 |
   | A minute | 0.7 | 1.6 | 1.3 | 3.9 |
   | 5 minutes | 1.2 | 3.5 | 2.2 | 6.3 |
   | 15 minutes | 2.7 | 8.3 | 3.4 | 11.9 |
   | An hour | 7.0 | 26.7 | 9.1 | 32.3 |
   | *The loop by hand* | 2.3 | 2.3 | 3.2 | 3.5 |

2. **Holidays count as open time.** In New York, open Monday to Friday from 09:00 to 17:00, the week from 2026-12-21 is open for 40 hours, and 10:00 on Christmas Day is in business hours. For a business that shut that day, sales per open hour come out a fifth too low. You settled on a weekly pattern before totals gave open time. Does it stand?
3. **"Nine to five" written as `opens: 9h, closes: 5h` is accepted.** It's a night shift of 20 hours, as NOTES.md allows, so Monday to Friday is open for 100 hours and not 40. README.md mentions night shifts, but not that an earlier `closes` is what makes one. Should it?
