# Notes

## Open questions
- Does rule 17 have to hold for a business that opens or closes four or more times in 18 minutes, counting an hour's start as one? Its events there still need a search, rounded or not, and a loop by hand can be quicker. For now, the rule is taken to be about the timestamps, and README.md lists that case as slow.

## Rules that must always hold
1. Each timestamp gets the offset that my table gives for that moment.
2. A repeated or skipped local time is always flagged, whichever policy resolves it, and no other time is.
3. Converting to local time and back, with the repeat marker kept, restores every timestamp exactly, under any span.
4. A repeated or skipped time is resolved as I asked. If I asked to reject it, I never get a guess.
5. The weekday, the hour and the business-hours status are those of the local clock.
6. A timestamp's answer doesn't depend on the rest of the list. Sorted and shuffled inputs both match a plain version.
7. A caller's valid input never causes a panic.
8. I never get an answer for a moment outside the span that I gave. Inside it, I get the answer that I'd get with no span.
9. Saved times and markers that don't fit each other give an error, never a panic or a guess.
10. The rows of my totals cover my range exactly, with no gap, no overlap and no row of zero length.
11. Each event in an accepted batch is counted exactly once: before the range, after it, or in the row that holds its moment, with the business-hours status that converting it gives.
12. The totals don't depend on the events' order, or on how I cut them into batches. A batch that fails changes nothing.
13. After any moves of their end, the rows of my totals begin and end just where they would if I'd set up the longer range at first.
14. A move that's refused changes nothing, and I can go on using the totals.
15. The end never moves past an event that was counted after the range, and totals keep no events. Their memory grows with the rows, and not with the events.
16. An event exactly at a row's start, or at an opening or closing time, is counted on the later side of it. One that's a microsecond earlier is counted on the earlier side.
17. Totalling a year by hour beats converting and looping, however my timestamps are rounded, and wherever the range starts.

## Other rules
- A timestamp is a `Moment`, which counts microseconds and ignores leap seconds.
- A policy is earlier, later or reject, chosen separately for repeated and for skipped times. There is no default.
- A table may be in any order, may list a change twice, and may have changes that keep the offset. Two different offsets for one moment are refused.
- A table is refused as `too_close` if the repeated or skipped hours of two changes overlap, since a local time could then happen three times. That also refuses a few tables where none does, such as an hour forward that's undone 30 minutes later.
- Offsets are whole seconds.
- A span includes its start and not its end, and either may be left out. A start that isn't before the end is refused. If the changes are at fault too, their error comes first.
- Converting back, it's the moment that the policy or the marker picks that has to be in the span. A time that would also fail without the span keeps that error.
- Changes outside the span are allowed, and still count for offsets, markers and flags.
- Both passes through a repeated hour are marked. A repeated or skipped stretch includes its first microsecond, and ends just before the clock reaches its end.
- A conversion that fails gives no results, and names the first time at fault for any reason. An `_into` call then leaves its lists empty.
- If `restore` gets more or fewer markers than times, it fails with both counts, ahead of any fault in a single time.
- A local time whose moment would be outside Moment's range fails with `out_of_range`. A repeated time is still flagged if only one of its two moments is in that range.
- A business is open at its opening time, and closed at its closing time. A night shift belongs to the day on which it opens.
- An opening that closes as it opens is refused, since it could mean no time or a whole day.
- A LocalTime prints like a Moment without the Z. Within 26 hours of the ends of its range, it prints as microseconds. `LocalTime.parse` reads back whatever it prints, and gives none for any text whose second is 60.
- A row of totals is a longest unbroken stretch of the range in which the local clock stays in one hour, day, week from Monday or Gregorian month. An hour's row also ends whenever the clocks move, and a change that keeps the offset doesn't move them.
- A row's open time is real time, so both passes through a repeated time count, and skipped time doesn't.
- Sums are exact. One that doesn't fit in 64 bits only fails a reading of the rows, and a later batch may bring it back. The counts before and after the range can still be read.
- Setting up totals fails for an empty range, then for one that's partly outside the span, and then for more than 1,000,000 rows.
- A batch fails if it has a list of amounts of another size, even an empty one, and otherwise at its first timestamp that's outside the span.
- Counts are signed 64-bit numbers. To keep rule 7, a batch that would take one set of totals past 2^63 - 1 events fails with `too_many_events`, if nothing else is wrong with it.
- Moving the end of totals gives the rows, local starts, markers and open times of the longer range. The old rows keep their counts and exact sums, even one that doesn't fit in 64 bits, and new rows start at zero. Moving it to where it is changes nothing.
- A move fails for an earlier end, then for a longer range that setting up would refuse, and then if the longer range holds an event that was counted after the range. That error gives the earliest such event's moment, which is as far as the end can go. Events at or after the new end don't stop a move, and stay counted after the range.
