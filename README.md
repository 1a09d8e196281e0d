# tolerances

Shares an error allowance among many remote values, giving restless ones more slack so that totals
stay accurate with fewer updates sent.

A `Source` sits next to each value, and stays silent while the value is within its band. A
`Coordinator` answers each sum as a range no wider than the allowance that you gave it. Each period
it shrinks the bands, and gives the freed width to the sources whose updates cost the most. The
package does no input or output: you pass in the time, and carry the messages.

## Start here
Add the package with `stet add PATH/TO/THIS/FOLDER acme/tolerances`, where `acme` is a scope of your
choice. This program runs both sides in one process:

```stet
import acme/tolerances { Coordinator, Source, Sum }

fn main() {
  sum = Sum { name: "load", sources: ["pump", "lamp"], allowance: 100 }
  var coordinator = Coordinator.new([sum], Clock.now())

  var meters = Map<Text, Source>()
  for name in sum.sources {
    meters[name] = Source.new(name, 500, Clock.now())
    coordinator.receive(meters[name].latest_report)
  }

  start = Clock.monotonic()
  for second in 0..600 {
    // The pump is restless, and the lamp never changes.
    if meters["pump"].observe(500 + 40 * (second % 2)) is some(report) {
      coordinator.receive(report)
    }

    for resize in coordinator.tick(start + 1s * second) {
      coordinator.receive(meters[resize.source].receive(resize))
    }
  }

  if coordinator.range("load") is some(range) { Console.print("load: {range.low} to {range.high}") }
  for name, meter in meters { Console.print("{name}: a band of {meter.band().width()}") }
}
```
```text
load: 991 to 1091
pump: a band of 81
lamp: a band of 19
```

The demo counts every message for 2,000 simulated meters over two hours. Build and run it with
`stet build demo/main.stet -o tmp/demo && tmp/demo`. It takes about a second, or a minute if you ask
for 100,000 meters.

```text
Messages for 2,000 meters in two hours:
every change       9,829,053
even bands           381,569  (6,000 of them to set bands)
adaptive bands       135,771  (45,370 of them to set bands)
```

## The calls
Values and allowances are whole numbers, so pick a unit that's fine enough, such as milliwatts. An
allowance is the whole width of the answer, so 100 means 50 either way. Sums may overlap. A `Range`
includes its `low` and its `high`, which are `i128`s so that no sum overflows.

| At a source | What it does |
|-|-|
| `Source.new(name, value, started)` | Starts with a band of no width. |
| `latest_report` | The `Report` to send when it starts, and again if one may have been lost. |
| `observe(value)` | Returns a `Report` to send if the value has left its band. |
| `receive(resize)` | Takes a `Resize`, and returns the `Report` to send back. It fails if that's meant for another source, or if this one is `superseded`. |
| `recover(resize)` | Starts again after the run that superseded it, and returns the `Report` to send. |
| `band()` | The range that it's silent in. |

| At the coordinator | What it does |
|-|-|
| `Coordinator.new(sums, started, options)` | Starts with each allowance shared evenly. |
| `set_sums(sums)` | Replaces the whole list of sums. It fails if a name is repeated, as `new` does, or if a sum's floors wouldn't fit, and then changes nothing. |
| `receive(report)` | Takes a `Report`. It fails for an unknown source, a band that it can't have given, or one from a later coordinator. |
| `tick(now)` | Returns the `Resize`s to send. Call it many times a period, such as once a second. |
| `range(sum)` | Answers a sum, or returns none while any of its sources has no band from this coordinator, or a change to it isn't yet in force. |
| `waiting_for(sum)` | Names the sources that it's waiting for, in the sum's order. |
| `band(source)` | The band that a source last reported, or none while it has none from this coordinator. |
| `set_cost(source, cost)` | Says what one of its updates costs, compared with the default of 1. |
| `set_floor(source, floor)` | Sets the least width that it should have, which is 0 until set. It fails for an unknown source, or if a sum's floors wouldn't fit, and then changes nothing. |

Sums are in one *group* if they share a source, directly or through other sums. Each group has its
own period, and gets the same `Resize`s and answers as it would from a coordinator of its own. The
options are common to all groups.

| Option | Default | What it sets |
|-|-|-|
| `period` | `1m` | How often a group's bands are adjusted, which takes about two messages for each source. |
| `min_updates_per_source` | `4` | Stretches a group's period until its average source, weighed by cost, has sent this many updates. |
| `shrink_percent` | `10` | How much of each band is shared out again. |
| `retry` | `5s` | How long to wait for an acknowledgment before repeating a `Resize`. |

## What's up to you
- **Carry the messages.** Both kinds work with `json.encode` and `bytes.encode`. They may be late,
  repeated or out of order. The package doesn't check who sent them.
- **Make up for lost reports.** The coordinator repeats a lost `Resize`, but it can't tell a lost
  update or a dead source from a quiet one. Send `latest_report` again after reconnecting, or on a
  timer if your network loses messages.
- **Give a later `started` at each restart,** of a source or of the coordinator, and have a source
  `recover` if it's `superseded`, as shown below. If a clock can't be trusted, you can count restarts
  and pass `Moment.from_ms(count)`. Different machines' clocks needn't agree, unless one takes over
  from another.
- **Set `shrink_percent: 0` if your sources are all alike.** Adjusting them only adds messages.
- **To move to another coordinator,** just start it. The old one may run on for a while, but once a
  source has gone over to the new one, the old one's answers are stale until it hears of that. Then
  it has none for that source's sums.

## Changing the sums
Give `set_sums` the whole new list. Sums and sources are matched by name, and a source that stays
keeps its band, cost, floor and count of updates. Put this at the end of the program above, to add
a fan and lower the allowance:

```stet
coordinator.set_sums([Sum { name: "load", sources: ["pump", "lamp", "fan"], allowance: 90 }])
meters["fan"] = Source.new("fan", 200, Clock.now())
coordinator.receive(meters["fan"].latest_report)
Console.print("waiting for {coordinator.waiting_for("load").join(", ")}")

for second in 600..602 {
  for resize in coordinator.tick(start + 1s * second) {
    coordinator.receive(meters[resize.source].receive(resize))
    Console.print("{second} s: {resize.source} gets {resize.width}")
  }
}
```
```text
waiting for pump, lamp, fan
600 s: pump gets 49
600 s: lamp gets 11
600 s: fan gets 0
601 s: fan gets 30
```

- **A change only plans widths,** and ticks give them out. A newcomer is planned what a new
  coordinator would start it with, and gets freed width first. The others keep their planned widths,
  or are narrowed in proportion where a sum would pass its allowance. Spare width is shared when the
  period ends, which replaces any unfinished plan but a newcomer's.
- **A newcomer keeps its plan** until it has been given that width, and free width that it's owed
  isn't spare. So drop one that's never going to start.
- **A new or changed sum is *in force*** as soon as the widths that its sources hold fit its
  allowance. Until then it has no answer, none of its sources is widened, and its group's period
  doesn't end. `waiting_for` then also names those that hold more than their planned width. If one
  is dead, drop it, which frees its width at once.
- **A source that's left in no sum is retired.** It's sent nothing more, nothing is kept for it, and
  its reports fail with `unknown_source`. It may return as a newcomer, restarted or not.
- **Groups merge and split** to match, and each one's period is due when the earliest of its
  sources' was. A group that's left as it was isn't affected.
- **It takes up to about twice as long as `new`,** which is under 0.1 s for 100,000 sources.

## Giving a source a floor
A meter that jitters is silent until its band shrinks below its noise, and then it floods. A *floor*
is the least width that it should have. You can set one at any time, about as cheaply as a cost. Put
this after the change above, for a lamp that jitters by 5 either way:

```stet
coordinator.set_floor("lamp", 20)
for second in 602..604 {
  for resize in coordinator.tick(start + 1s * second) {
    coordinator.receive(meters[resize.source].receive(resize))
    Console.print("{second} s: {resize.source} gets {resize.width}")
  }
}
```
```text
602 s: pump gets 43
602 s: fan gets 27
603 s: lamp gets 20
```

**For noise of n either way, pick a floor of 4n.** A band is centered on one reading, and not on the
middle of the noise. That reading may be n too low and the next n too high, so the band has to reach
2n each way. Any narrower band can be left by noise alone. For noise with no hard limit, take an n
that it seldom passes.

- **A shrink stops at the floor,** and only what's really taken is shared out. A source at its floor
  still gets its share.
- **A source that's planned less than its floor** is planned its floor at the next tick, just after
  any period that ends then. It uses spare width first, and the others in its sums are narrowed for
  the rest. It gets freed width first, and free width that it's owed isn't spare, as for a newcomer.
- **Where sources are narrowed,** for that or by a change, each keeps its floor. They share the rest
  in proportion to what they were planned above their floors. Newcomers get no more than the floors
  leave, which may be nothing.
- **A sum's floors have to fit its allowance.** Otherwise `set_floor` or `set_sums` fails with
  `floors_too_wide`, which names the sum. So lower the floors before you lower an allowance past
  them.
- **Lowering a floor** moves no width by itself.
- **A floor lasts** through its source's restarts and through changes, until the source is retired.
  Like a cost, it has to be set again on a new coordinator.

## If a source's clock is set back
A source that restarts with an earlier `started` has its reports taken for late ones. They change no
answer, but they prompt the coordinator to repeat its newest `Resize`, at most once in each `retry`.
That fails at the source with `superseded`, which carries the `started` that the coordinator has
heard. Pass that `Resize` to `recover`, and send the report that it returns:

```stet
fn answer(edit meter: Source, resize: Resize) -> Report {
  meter.receive(resize) catch :superseded(_) { meter.recover(resize) }
}
```

- The source's sums are stale, with no sign of it, until that report arrives. If the repeat is lost,
  it takes another report to prompt the next, such as `latest_report` on a timer.
- **The clock mustn't give the same `started` twice.** That can go unnoticed, and leave the source's
  sums wrong with no warning. So don't make up a `started` from the one in `superseded` either.
- If you carry the messages in a format of your own, include `recovery` and `source_recovery`.
- Two live sources with one name would keep superseding each other.

## What's proved
A source *holds* the widest band that it may still be using, of those that this coordinator sent it.
Its *planned* width is the one that it's heading for. It isn't proved that a source ever gets that
width. It may have to wait for a dead source, and the end of a period may replace its plan.

**End to end.** proved.stet joins real `Source`s to a real `Coordinator`, by the calls above and the
names that you gave. These hold however messages are delayed, repeated, reordered, lost or sent to
the wrong source, however often sources restart, are retired or return, however the sums change, and
whatever other coordinators send. They assume that every report came from a real source, that no
source is given the same `started` twice, and that no two coordinators have the same `started`.
- A sum is answered only while the band widths that its sources are using fit the allowance that it
  has now. That leaves out any band that another coordinator gave.
- Those widths fit for as long as a sum is in force, even with no answer. That also leaves out a
  band from before a source was last retired. Every sum is in force until the first change.
- A source's width counts against the sums that list it until it acknowledges the narrower band, or
  is retired.
- Once the latest report of each of a sum's sources has been passed to `receive`, any answer has the
  true sum in it. That's so even if a report was refused because its source was retired then. If a
  clock has been set back, it's so unless the coordinator has heard from a run that supersedes one
  of them, which then has yet to recover.
- The sum does have an answer then, if it's in force and each of those reports acknowledges its
  source's newest `Resize`.
- A source's latest report is refused exactly when it's in no sum, or its band came from a later
  coordinator.
- No tick cuts the width that this coordinator last gave a source to below its floor, whether for
  the end of a period, a change or another's floor. A source can still be sent less than its floor.
  A `Resize` from before the floor was set may be repeated, and a newcomer starts from no width,
  even if it's a retired source that returns with its old band.

**Of any call,** whatever reports were received:
- `Coordinator.new` and `set_sums` fail exactly when two sums have one name, a sum lists a source
  twice, or a sum's floors total more than its allowance. A list that's refused changes nothing.
- `set_floor` fails exactly when the source is unknown, or the floors in one of its sums would total
  more than its allowance, and then changes nothing. Otherwise it sets that one floor, and changes
  no band, planned width, count of updates or period.
- A floor lasts until you set it again or its source is retired.
- After a tick, every source is planned at least its floor.
- A change keeps the band and held width of each source that stays, gives a newcomer neither, and
  makes every other source unknown.
- A sum that's in force stays so, until you change that sum.
- Every source is in a group, along with all of its sums and all of their sources.
- A group's period ends only while all of its sums are in force.
- `range` adds up the bands of just the sources that you named for that sum, once each, and no
  answer is wider than its allowance.
- `waiting_for` names just the sum's sources that have no band, and until the sum is in force, those
  that hold more than their planned width.
- A report changes the band and width of no source but the one that it names.
- A report from an earlier run than the latest heard changes no answer, and frees no width.
- A source fails with `superseded` exactly when it's given a `Resize` for a later run of itself, and
  the failure has that run's `started`. After `recover`, that `Resize` no longer supersedes it,
  unless it was forged with the largest count of recoveries.
- A tick gives a source at most one new width, and only if it has acknowledged the last, or has
  joined since the last tick.
- A source is silent exactly when its value is within its band.

**Of the widths that are planned for a group's period,** given what each source's updates cost, and
what it's still owed as a newcomer or for its floor. These don't cover planning those widths, which
comes afterwards. That may take more than `shrink_percent` from the others, even from one that owes
an acknowledgment.
- A source that owes an acknowledgment is neither shrunk nor widened.
- No band loses more than `shrink_percent` of its width, rounded up, and only a source whose updates
  cost something grows.
- No band is shrunk below its floor.
- Of two sources that owe no acknowledgment and are in exactly the same sums, the costlier gets at
  least as much of the freed width.
- The plan fits every allowance, and shares out none of the free width that's owed.
- It wastes no other width. Each source that's shrunk, or that has a cost and owes no
  acknowledgment, is in a sum whose whole allowance is planned or owed.

**Of the widths that are planned at a change,** given those that were planned before:
- The plan fits every allowance.
- A source that stays is planned no more than before, and isn't narrowed below its floor.
- A newcomer is planned its starting width. It's planned less only if the floors in one of its sums
  leave too little for that sum's newcomers.
- Two sources that stay, with the same sums and floor, are planned within a unit of each other if
  they were before.

**Of the widths that are planned when a source is raised to its floor,** or to what it's owed just
after a period ends:
- The plan fits every allowance in its group, and no other group's plan changes.
- No source is planned more than before, except to reach its floor or what it's owed.
- After a period, each is planned what it's owed, unless that and the floors total more than one of
  its sums allows.
- Two sources with the same sums and floor are planned within a unit of each other if they were
  before, unless one is a newcomer that's owed width just after a period.

## What's only tested
- That a change narrows sources in proportion and no further than the rules say, that it keeps their
  planned widths, costs, counts and periods, and that newcomers get freed width first.
- Keeping track of what each source is owed from one period to the next, and that those who are owed
  get freed width in the order that they're named.
- That a source really gets its floor once the network works, that it uses spare width first and
  gets freed width first, and that the others are narrowed in proportion and no further than the
  rules say.
- That floors are planned after a period that ends at the same tick, that no width moves at the tick
  after one is lowered, and that a floor of 4n silences noise of n.
- That starting widths are even, and that a newcomer's is what a new coordinator would give it.
- That a sum comes into force, and that none of its sources is widened until it does.
- That a change doesn't affect the groups that it leaves alone, and isn't much slower than `new`.
- Counting each source's updates and their cost, even those that are lost or overtaken.
- Ending a period on time, planning it with your options, and carrying out the plan, costliest
  source first. The proofs would allow a `tick` that never sent anything, or a source that never
  obeyed a `Resize`.
- That sums with nothing in common are in different groups, and that a group gets the same `Resize`s
  and answers as it would alone.
- That shares are in proportion to cost, and that rounding costs no source more than a unit of its
  share, however the sums overlap.
- That adapting saves messages, when a few sources are much more restless than the rest.
- That a call about one source or one sum is no slower when there are many others, and that many
  groups don't make a tick slow.
- That lost resizes are repeated, that every sum is answered once the network works, and that the
  newest coordinator then has every source.
- That an earlier run's report prompts one repeat, on time, so that a source whose clock was set
  back does recover once the network works.
- That messages read back from JSON and bytes.

The proofs cover calls that return. Indexes and overflow are checked at run time wherever the
compiler couldn't rule out a fault.
