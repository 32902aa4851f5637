# Speed and memory
Every time on this page is from one machine, which has four cores of an AMD EPYC with AVX-512. Times vary from run to run, by up to a third for work that waits on memory.

Each section names the program that measures it. To time your own machine, build that program and run it:

```sh
stet build bench/conversions.stet -o tmp/conversions && tmp/conversions
```

Add `--no-avx512` to the build to time a processor that only has AVX2.

## Conversions
A list is cut into blocks of 64, and the table is narrowed to the changes that each block could meet.
- A sorted block nearly always lies between two changes. Vector comparisons confirm that, and one offset is applied. In a busy log, the same goes for its hour and business-hours status.
- In a shuffled block, each time reads a small bucket that has its nearest change, and is compared with that.
- Times within an hour or two of a change are compared with its exact microseconds.

bench/conversions.stet gives these nanoseconds for each of ten million timestamps in New York. The business has a lunch break and a short Saturday. The ordinary loop does a binary search for each timestamp, on one core.

| Input | Converted as | `to_local` | `restore` | `to_universal` |
|-|-|-:|-:|-:|
| 2 years, nearly sorted | One list | 0.5 | 0.5 | 0.4 |
| 2 years, nearly sorted | Batches of 4,000 | 0.5 | 0.2 | 0.2 |
| 2 years, nearly sorted | The ordinary loop | 26 | | 23 |
| 30 years, shuffled | One list | 0.5 | 0.5 | 0.5 |
| 30 years, shuffled | Batches of 4,000 | 1.0 | 0.7 | 0.7 |
| 30 years, shuffled | The ordinary loop | 26 | | 23 |

- A list of more than 131,072 is shared among all cores, except inside a server's request. Some of its time goes on fresh memory, so the `_into` calls save a quarter to a third of it. They make little difference to a batch.
- A span adds up to about 0.1 ns a timestamp. Give the program the argument `span` to see that.
- With only AVX2, batches take up to about twice as long.

## Totals
Totals look most events up in a small table, without converting them. These tables give nanoseconds for each of ten million events, by hour over 2026 in New York, including setting up and reading. Each cell has the time of totals, and then the time by hand. That's `to_local_into` and a tight loop over its results, which doesn't even tell the two 01:00s apart.

bench/totals.stet times the same business as above.

| Events | Sorted, one list | Sorted, batches | Shuffled, one list | Shuffled, batches |
|-|-:|-:|-:|-:|
| With amounts | 0.4 / 2.1 | 1.0 / 2.3 | 0.9 / 3.1 | 2.6 / 3.6 |
| Without amounts | 0.4 / 1.8 | 0.8 / 1.7 | 0.6 / 2.3 | 1.6 / 2.7 |

Rounded timestamps, such as meter readings and bookings, are as quick as any others, wherever the range starts. slow/rounded.stet checks that in 104 races, and fails if the loop wins any. Totals won them all, also with only AVX2. These are some of its races, with amounts, for a business that's open from 09:00 to 17:00 on weekdays.

| Rounded to | Sorted, one list | Sorted, batches | Shuffled, one list | Shuffled, batches |
|-|-:|-:|-:|-:|
| A second | 0.6 / 2.3 | 1.0 / 2.3 | 0.8 / 2.9 | 2.4 / 3.4 |
| 15 minutes | 0.6 / 2.3 | 1.0 / 2.3 | 0.9 / 3.0 | 2.5 / 3.5 |
| An hour | 0.5 / 2.3 | 1.0 / 2.3 | 0.9 / 3.1 | 2.5 / 3.4 |
| An hour, plus 59:59 | 0.7 / 2.5 | 1.0 / 2.4 | 1.0 / 3.3 | 2.5 / 3.5 |
| An hour, if it's open from 09:05 to 16:55 | 0.5 / 2.3 | 1.1 / 2.5 | 1.1 / 3.1 | 3.4 / 3.8 |

## Slow inputs
Some inputs miss the shortcuts. bench/slow_inputs.stet gives these nanoseconds for each timestamp, shuffled and in batches of 4,000. Its events have no amounts.

| Call | Input | Time |
|-|-|-:|
| `to_local` | The night of a change | 2 |
| `to_local` | 30 years whose offsets aren't whole quarter hours | 6 |
| `to_local` | 30 years with a change every day | 6 |
| `add` | 30 years by day | 2.5 |
| `add` | 30 years by hour | 9 |
| `add` | A million rows by hour | 14 |
| `add` | 200 years by month, with a lunch break | 21 |
| `add` | A year by hour, for a business that closes every other minute | 32 |

A table of changes that covers thousands of years is slower to convert by too. In the last two rows, the business opens and closes too often for the table of totals, so events need a search, whether or not they're rounded. [README.md](README.md#warnings-and-limits) says when that can happen in a year by hour.

## Setting up, moves and memory
A move works out all of the rows again, so it takes about as long as setting up the longer range, however many events were added. It holds both the old rows and the new while it runs. bench/setup.stet gives these times, and `/usr/bin/time -v` gives its peak memory, as in `/usr/bin/time -v tmp/setup 8760 move`.

| Rows | Setting up | A move | Peak memory of setting up | With a move |
|-|-:|-:|-:|-:|
| 8,760, a year by hour | 1 ms | 1 ms | 2 MB | 3 MB |
| 1,000,000 | 75 ms | 80 ms | 110 MB | 230 MB |

The other sizes follow from the types.
- A conversion's results take 12 bytes a timestamp from `to_local`, and 9 from the others. A list of fewer than 64 still gets room for 64. A call needs no other buffers, apart from a few bytes for each part of a long list.
- Totals hold a copy of the Zone. Their counts and sums take 48 bytes a row, which the system only supplies once they're written to, so setting up doesn't show them. A reading takes 72 bytes a row.
- While the cores share a batch, which needs over 64 events a row, they take another 384 bytes a row.
