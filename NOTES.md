# Notes
README.md explains the words that these rules use.

## Rules that always hold
1. A sum is answered only while the band widths behind it fit the allowance that it has now, so no
   answer is wider than the user asked for.
2. Width is given away only after its previous holder acknowledges the narrower band, or leaves the
   sum.
3. Once sent updates have arrived, the true sum of the sources now listed lies within the range
   reported.
4. A source stays silent while its value is within its band, and reports as soon as it leaves.
5. Messages that are late, repeated or out of order break none of these rules, and nor does a
   source that restarts with a later `started` than any before. After an earlier one, its sums are
   stale until it recovers. If its clock never gives the same time twice, they have the true sum
   once the network works. Another coordinator can't break rule 3, or make an answer too wide.
6. A report from an earlier run never changes an answer or frees any width. If that run is alive
   and the coordinator's messages reach it, it's told that it's superseded, unless its source has
   gone over to a later coordinator.
7. Once the network works and its sources are alive, every sum is answered.
8. A sum that's in force stays so until the user changes that sum. While it isn't, none of its
   sources is given more width than it holds, and its group's period doesn't end.
9. A group gets the same Resizes, at the same ticks, and the same answers, as it would from a
   coordinator of its own. A change that leaves it as it was alters none of those.
10. A retired source is sent nothing more, and nothing is kept for it.
11. Freed width goes to the sources whose updates cost the most, after newcomers and those that are
    being raised to their floors. The end of a period never shares out free width that they're owed.
12. The floors of a sum's sources never total more than its allowance, and neither the end of a
    period, a change nor another's floor narrows a source below its floor.
13. Newcomers aside, two sources with the same sums and floor, and planned widths within a unit of
    each other, are still within a unit after a change or a floor narrows them.
14. A list of sums or a floor that's refused changes nothing.

## Other rules that a user would notice

### Bands and periods
- Every new band is centered on the value at that time, with an odd width's extra unit above. A sum
  with no sources is exactly 0.
- Only a report that the value left an assigned band counts as an update. Each counts once, even if
  it's repeated, overtaken or lost, as soon as it or a later one arrives. The exception is one that
  goes missing before a coordinator first hears that this run of the source has its band.
- A group of only newcomers, as each is at the start, begins its first period at the next tick. A
  long gap between ticks counts as one period.
- A shrink is a part of the whole band, rounded up, so with no floor a band can reach no width at
  all. Shrinking and growing make one Resize. Width that no costly source can use stays with its
  holder, so a period with no updates changes nothing.
- Freed width is shared in proportion to each source's cost times its updates in the last period.
  Each share is rounded down. Odd units go first to those that lost half a unit or more by that,
  then to the costliest, and then to the source that was named first. Width that rounding leaves
  over where sums overlap is shared again in the same way.
- A source that has yet to acknowledge a Resize keeps its width, gets no new one and sits out that
  period. Its last band stays in the answers.

### Narrowing for a change or a floor
- Where a sum's plan would pass its allowance, each source first keeps its floor, or its planned
  width if that's less. Newcomers come next, and the others last. Those for whom there's too little
  share what's left in proportion to what they were planned above their floors.
- Newcomers come before the others only at the change that adds them, and at the end of a period
  while they're still owed width, even if a floor is first planned at that tick.
- Odd units go first to those that lost the most by rounding down, then to the largest amount, and
  then to the first named in the whole new list. So putting a group's sums or sources in another
  order changes only how its later ties are broken.
- Each sum is worked out separately, and a source gets the narrowest of its results.

### Owed width
- A newcomer is owed its planned width, and a source that was raised to its floor is owed that
  width, or just its new floor if that's lowered. This lasts until the width has been put in a
  Resize, acknowledged or not, however many periods end and even if the source is dead. A floor that
  the plan already covered raises nothing, so it isn't owed until a period's end plans less.
- Those sources are at the front for freed width, in the order that they're named, until a period
  ends with nothing owed to them. The rest follow by what they cost in their last period, even if
  they were in different groups then. While a source can't take free width, even width that it's
  owed, those behind it may use that to reach their own planned widths sooner.
- A newcomer holds nothing until its first Resize, and nor do a new coordinator's sources. That
  Resize has as much of its planned width as is free at the next tick, even none, less what those
  ahead of it are owed and can take at that tick. It goes by the floors that were set before it,
  unless that tick ends the period. Then it comes before both the period's end and the floors.
- When a period ends, each sum sets aside the free width that's owed, even to a source that's held
  up in another sum. Such a source isn't shrunk, and its share goes on top of what it holds and the
  owed width that's free in all of its sums. While one behind it is owed too, it gets what it's owed
  in one Resize, and the rest in a later one. Where too little is free, the others are narrowed, in
  one step for floors and newcomers.

### Restarts and other coordinators
- A source that recovers, or restarts with a later `started`, stays in its sums' answers, unless it
  then obeys another coordinator, and is sent its width again at the next tick.
- A source that recovers begins a new run, with the `started` of the run that superseded it, one
  more recovery than that had, and its own clock's time. Runs are ordered by those three in turn.
  Messages carry the last two in an optional field. Those from a build without it still read, but
  such a build can't read today's bytes or follow a recovery, so upgrade both sides together.
- A report from an earlier run is accepted, and isn't counted. The repeat that it prompts is sent at
  the first tick that's at least `retry` after the source was last sent a Resize. Any Resize serves
  all the prompts before it. A late or repeated report of the latest run prompts nothing.
- Rules 1 and 2 cover only the bands that a coordinator gave itself. While a new one takes over, old
  and new bands may total more than an allowance, such as 300, 100 and 100 of 300. It gives no
  answer for that sum until all of its sources have acknowledged their new ones.
- A source obeys the latest coordinator that it has heard from, but forgets which that was when it
  restarts. So an old one may give it a band, even one that's too wide for the new one's allowance.
- A coordinator that hears of another's band has no answer for that source's sums until it wins the
  source back. A report of an earlier coordinator's band, or of one from before the source was
  retired, is accepted, and the source is sent Resizes until it's won back. One of a later
  coordinator's band fails with `not_assigned`, and the source is sent no more until it restarts
  with a later `started`.
