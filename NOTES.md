# Notes

## Rules that must always hold
1. Each timestamp gets the offset that my table gives for that moment.
2. A repeated or skipped local time is always flagged, whichever policy resolves it, and no other time is.
3. Converting to local time and back, with the repeat marker kept, restores every timestamp exactly, under any span.
4. A repeated or skipped time is resolved as I asked. If I asked to reject it, I never get a guess.
5. The weekday, the hour and the business-hours status are those of the local clock.
6. A timestamp's answer doesn't depend on the rest of the list. Sorted and shuffled inputs both match a plain version.
7. A caller's valid input never causes a panic.
8. I never get an answer for a moment outside the span that I gave. Inside it, I get the answer that I'd get with no span.
9. Saved times and markers that don't fit each other give an error, never a panic or a guess.
10. The rows of my totals cover my range exactly, with no gap, no overlap and no row of zero length.
11. Each event in an accepted batch is counted exactly once: before the range, after it, or in the row that holds its moment, with the business-hours status that converting it gives. One that's exactly at a row's start, an opening or a closing is on the later side of it, and one that's a microsecond earlier is on the earlier side.
12. The totals don't depend on the events' order, or on how I cut them into batches.
13. After any moves of their end, the rows of my totals begin and end just where they would if I'd set up the longer range at first.
14. A batch or a move that's refused changes nothing, and I can go on using the totals.
15. The end never moves past an event that was counted after the range.
16. Totals keep no events. Their memory grows with the rows, and not with the events.
17. Totalling a year by hour beats converting and looping, however my timestamps are rounded, and wherever the range starts. This is about the timestamps, and not about edges that crowd together, which README.md lists as slow.

## Other rules
- Leap seconds are ignored, and offsets are whole seconds.
- There is no default policy.
- A table may be in any order, may list a change twice, and may have changes that keep the offset.
- A table is refused as `too_close` if the repeated or skipped hours of two changes overlap, since a local time could then happen three times. That also refuses a few tables where none does, such as an hour forward that's undone 30 minutes later.
- If both a table's changes and its span are at fault, the changes' error comes first.
- A repeated or skipped stretch includes its first microsecond, and ends just before the clock reaches its end.
- A local time whose moment would be outside Moment's range fails with `out_of_range`. A repeated time is still flagged if only one of its two moments is in that range.
- A LocalTime prints like a Moment without the Z. Within 26 hours of the ends of its range, it prints as microseconds.
- An empty list of amounts isn't the same as none, so it fails with `counts_differ` if the batch has any timestamps.
