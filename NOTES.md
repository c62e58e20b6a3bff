# Notes

## Rules that must always hold
1. Each second in the window is credited exactly once, to one group or to the rest, and in `surge`
   to just one period. So the groups and the rest add up to the total, and `surge`'s two periods add
   up to `why`'s totals.
2. Whatever is blamed, whether a group or a part of one, has the minimum audience and is doing worse
   than everyone else. That holds on every look, and in `surge` for the period in which the group
   was found. An audience is different viewers, however many reports each of them sends.
3. A part's counts are exact, and hold only time that was credited to its group. Blaming a part
   sets no time aside, and changes no other line of the answer.
4. Time spent deliberately paused counts as neither watching nor stalling.
5. A report that the network delivers twice counts once, and one with different times is never taken
   for a repeat.
6. When a report leaves the window, it drops out of the answer, and its memory is freed. The
   collector stays within its memory limit.
7. No datagram, however broken, stops the collector or puts control characters on a staff screen.
8. An answer warns of dropped reports exactly when one was dropped for lack of room within the
   window, and of malformed ones exactly when one whose first word is `report` arrived within it.
9. Apart from its note, the answer is just what it would be if the viewers who are left out for
   impossible times had sent nothing. That's about the reports that were accepted, so a left-out
   viewer's dropped or malformed report still brings rule 8's warning.
10. Nothing is called worse, better or steady without the minimum audience in both periods. No line
    is called better unless the viewers with any recent time in it have at least half of its earlier
    stalled time.

## Other rules that a user would notice
- A collector serves one lecture. Reports don't name one, so all of its viewers are one audience.
- `why` compares groups within the window only. So a group that has always been bad is listed too,
  and an outage that hits everyone alike is blamed on no group, except by rare luck.
- A report counts whole, for one window from when it arrives. Parts of a millisecond are dropped.
  In `surge` it's wholly in one period, and one that arrived exactly N seconds ago is earlier.
- Reports that arrive in the same tick of the clock still have an order, which settles a viewer's
  starting quality. Their sequence numbers play no part in that.
- `surge`'s N may have leading zeros, and any spaces or tabs before it. A bad N is refused at once,
  without waiting for a turn.
- A viewer who changed an attribute is in several groups, with the time spent in each. So the
  answer's seconds add up, but its viewers may not.
- Percentages are rounded to a tenth, so 28.75% is shown as 28.8%. Seconds are shown exactly.
- Groups of equal strength are listed in the alphabetical order of their descriptions, with capitals
  first.
- A new stream is dropped while there are 200,000, and a report is dropped if its stream has 4,000
  in the window or half of the memory limit is in use. Old reports are swept out every 5 s.
- Staff take turns at `why` and `surge`, in one queue, and one who has waited 20 s is told to try
  again.
- `why` and `surge` answer with one line of error if there's no memory for the search, or if the
  search fails.
- A staff connection is closed after a line that isn't a command, one with more than 256 bytes
  before its line feed, or a minute of silence.
