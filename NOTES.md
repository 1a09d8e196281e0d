# Notes

## Open questions about the spec
- **Does a newcomer's first Resize wait its turn?** It's meant to have as much as is free, but also
  to get freed width in the order of naming. I let the order win, so it leaves what earlier sources
  at the front are owed and can take at that tick.
- **Does a floor that's first planned as a period ends narrow a newcomer that's still waiting?** At
  other ticks it narrows newcomers like the rest. I took "keep that plan" to mean that here the
  others pay first, and the newcomer only if the floors leave too little.

## Rules that always hold
1. A sum is answered only while the band widths behind it fit the allowance that it has now, so no
   answer is wider than I asked for. A sum is *in force* as soon as the widths that its sources hold
   fit, and stays so until I change that sum.
2. Width is given away only after its previous holder acknowledges the narrower band, or leaves the
   sum.
3. Once sent updates have arrived, the true sum of the sources now listed lies within the range
   reported.
4. A source stays silent while its value is within its band, and reports as soon as it leaves.
5. Messages that are late, repeated or out of order break none of these rules, and nor does a
   source that restarts with a later `started` than any before. After an earlier one, its sums are
   stale until it recovers. If its clock never gives the same time twice, they have the true sum
   once the network works. Another coordinator can't break rule 3, or make an answer too wide.
6. Freed width goes to the sources whose updates cost the most, after newcomers and those that are
   being raised to their floors.
7. A report from an earlier run never changes an answer or frees any width. If that run is alive
   and the coordinator's messages reach it, it's told that it's superseded, unless its source has
   gone over to a later coordinator.
8. A group gets the same Resizes, at the same ticks, and the same answers, as it would from a
   coordinator of its own. Sums are in one group if they share a source, directly or through others.
9. A group that a change leaves as it was gets the same widths, at the same ticks, and the same
   answers, as without that change. A list that's refused changes nothing.
10. While a sum isn't in force, none of its sources is given more width than it holds, and its
    group's period doesn't end.
11. Once the network works and its sources are alive, every sum is answered.
12. A source that's left in no sum is retired. It's sent nothing more, and nothing is kept for it.
13. Neither the end of a period, a change nor another's floor narrows a source below its floor.
14. The floors of a sum's sources never total more than its allowance. A setting that's refused
    changes nothing.
15. Newcomers aside, two sources with the same sums and floor, and planned widths within a unit of
    each other, are still within a unit after a change or a floor narrows them.
16. The end of a period never shares out free width that a newcomer, or a source already raised to
    its floor, is still owed.

## Other rules that a user would notice
- Values are whole numbers in a unit that the user picks, so that rounding can never put the true
  sum outside its range.
- By default a group's period is stretched until its average source has sent four updates in it,
  since an adjustment costs about two messages for each source. So quiet sources still hold up the
  rest of their own group. `min_updates_per_source: 0` adjusts strictly by the clock.
- No period is skipped because the costs look alike. So sources that are all alike are adjusted on
  noise, which has taken up to 40% more messages than even bands.
- Freed width is shared in proportion to each source's cost times its updates in the last period.
  Each share is rounded down. Odd units go first to those that lost half a unit or more by that,
  then to the costliest, and then to the source that was named first. Width that rounding leaves
  over where sums overlap is shared again in the same way.
- Only a report that the value left an assigned band counts as an update. Each counts once, even if
  it's repeated, overtaken or lost, as soon as it or a later one arrives. The exception is one that
  goes missing before a coordinator first hears that this run of the source has its band.
- A shrink is a part of the whole band, rounded up, and stops at the source's floor. With no floor,
  a quiet source's band can reach no width at all. Only what's really taken is shared out, and a
  source at its floor still gets its share.
- Shrinking and growing make one Resize. Width that no costly source can use stays with its holder,
  so a period with no updates changes nothing.
- When only some of the width has been freed, the costliest source gets its part first. While it
  owes an acknowledgment of that, width that comes free goes to the next costliest.
- A source that owes an acknowledgment keeps its width, gets no new one and sits out that period.
  Its last band stays in the answers.
- Every new band is centered on the value at that time. An odd width has its extra unit above.
- A group of only newcomers, as each is at the start, begins its first period at the next tick.
  After a change, any other's is due when the earliest of its sources' periods was. A long gap
  between ticks counts as one period.
- A source that recovers, or restarts with a later `started`, stays in its sums' answers, unless it
  then obeys another coordinator, and is sent its width again at the next tick.
- A source that recovers begins a new run, with the `started` of the run that superseded it, one
  more recovery than that had, and its own clock's time. Runs are ordered by those three in turn.
  Messages carry the last two in an optional field. Those from a build without it still read, but
  such a build can't read today's bytes or follow a recovery, so upgrade both sides together.
- A report from an earlier run than the latest heard from its source is accepted, and changes no
  band, width, count or answer. It prompts one repeat of that source's newest Resize, at the first
  tick that's at least `retry` after the source was last sent one. Any Resize that it's sent serves
  all the prompts before it. A late or repeated report of the latest run prompts nothing.
- Nothing is saved, at a source or at a coordinator. One that restarts gives a later `started`, and
  the two sides catch up by messages.
- A new coordinator starts from even shares, and rules 1 and 2 cover only the bands that it gave.
  While it takes over, old and new bands may total more than an allowance, such as 300, 100 and 100
  of 300. It gives no answer for that sum until all of its sources have acknowledged their new ones.
- A source obeys the latest coordinator that it has heard from, but forgets which that was when it
  restarts. So an old one may give it a band, even one that's too wide for the new one's allowance,
  until the new one wins it back. A coordinator that hears of another's band has no answer for that
  source's sums until then.
- A report of an earlier coordinator's band is accepted, and the source is sent Resizes until it's
  won back. One of a later coordinator's band fails with `not_assigned`, and the source is sent no
  more until it restarts with a later `started`.
- Spare width, as from a raised allowance, a source that left or a late acknowledgment, is shared
  out when the period ends. That replaces any unfinished plan, apart from width that's owed.
- Two sums with one name are refused, and so is a source that's listed twice in a sum. A sum with no
  sources is exactly 0.
- A change matches sums and sources by name. A source that stays keeps its band, cost, floor, count
  of updates and planned width, which is the one that it has or is still to be given.
- A newcomer, which was in no sum, has a cost of 1, and is planned the width that a new coordinator
  would start it with. Its first Resize has as much of that as is free at the next tick, even none,
  and even if that tick ends the period. It holds nothing until then, and nor do a new coordinator's
  sources. Width that goes to a source ahead of it at that tick doesn't count as free.
- Newcomers, and sources that were raised to their floors, get freed width first until their period
  ends, in the order that they're named. The rest follow by what they cost in their last period,
  even if they were in different groups then.
- Where a sum's plan would pass its allowance, each source keeps its floor, or its planned width if
  that's less. Its newcomers keep their widths, or else share what's left in proportion to them. The
  others share the rest in proportion to what they were planned above their floors. In both, odd
  units go first to those that lost the most by rounding down, then to the largest amount, and then
  to the first named in the whole new list. Each sum is worked out separately, and a source gets the
  narrowest of its results.
- At a later change, or when another is raised to its floor at a tick that doesn't end the period, a
  newcomer is narrowed like any other.
- Putting a group's sums or sources in another order changes only how its later ties are broken.
- A sum that isn't in force waits for the sources that hold more than their planned width, as well
  as for those with no band.
- A retired source is unknown, as a dropped sum is. It may return as a newcomer, restarted or not,
  and reports of its old bands are then treated like those of an earlier coordinator's.
- A floor is 0 until it's set, and a new setting replaces the old. It lasts through restarts of its
  source and through changes, until the source is retired. Setting one changes no count of updates
  and no period's due time, and lowering one moves no width by itself.
- A source that's planned less than its floor is planned its floor at the next tick, just after any
  period that ends then. It uses spare width first, and for the rest, the others in its sums are
  narrowed as at a change. So it may wait for width that a dead source holds, until that's dropped.
- Where floors leave a sum's newcomers nothing, they report every change until a floor is lowered or
  the allowance is raised, and a period ends.
- A width counts as given once it has been put in a Resize, even if that's never acknowledged.
- First Resizes go by the floors that were set before them, except at a tick that also ends the
  group's period.
- A source that was raised to its floor is owed that width until it has been given it, or just its
  new floor if that's lowered. A floor that its plan already covered raises nothing, so it isn't
  owed until a period's end plans less.
- A newcomer is owed its planned width until it has been given it, however many periods end, and
  even if it's dead. Where a period's end leaves too little, the others are narrowed as at a change,
  in one step for floors and newcomers. Floors come first, even those first planned at that tick,
  and then what newcomers are owed.
- When a period ends, each sum sets aside the free width that's owed, even to a source that's held
  up in another sum. Such a source isn't shrunk, and stays at the front. Its share goes on top of
  what it holds and the owed width that's free in all of its sums. While one behind it is owed too,
  it gets what it's owed in one Resize, and the rest in a later one.
- While a source can't take the free width that it's owed, others may use that to reach their own
  planned widths sooner. It comes free again as the rest acknowledge theirs.
