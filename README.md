# tolerances

This package keeps sums of many remote values accurate, while sending few updates. Use it when a
monitor adds up thousands of readings, and can't afford to hear about every change.

You give each sum an *allowance*, which is the widest range that you'll accept as its answer. A
`Source` sits next to each value, and stays silent while the value is within a range called its
*band*. A `Coordinator` divides each allowance among the bands, and adds them up to answer the sum.
From time to time it shrinks the bands, and gives the freed width to the sources whose updates cost
the most. The package does no input or output, so you pass in the time and carry the messages.

## Start here
Make a project with `stet new monitor tool empty`. In its folder, add this package with
`stet add PATH/TO/THIS/FOLDER acme/tolerances`, where `acme` is a scope of your choice. The program
below runs both sides in one process. Save it as src/main.stet, and run `stet run src/main.stet`.

```stet
import acme/tolerances { Coordinator, Source, Sum }

fn main() {
  sum = Sum { name: "load", sources: ["pump", "lamp"], allowance: 100 }
  var coordinator = Coordinator.new([sum], Clock.now())

  var meters = Map<Text, Source>()
  for name in sum.sources {
    meters[name] = Source.new(name, 500, Clock.now())
    coordinator.receive(meters[name].latest_report)
  }

  start = Clock.monotonic()
  for second in 0..600 {
    // The pump is restless, and the lamp never changes.
    if meters["pump"].observe(500 + 40 * (second % 2)) is some(report) {
      coordinator.receive(report)
    }

    for resize in coordinator.tick(start + 1s * second) {
      coordinator.receive(meters[resize.source].receive(resize))
    }
  }

  if coordinator.range("load") is some(range) { Console.print("load: {range.low} to {range.high}") }
  for name, meter in meters { Console.print("{name}: a band of {meter.band().width()}") }
}
```
```text
load: 991 to 1091
pump: a band of 81
lamp: a band of 19
```

The demo counts every message for 2,000 simulated meters over two hours. In this package's folder,
run `stet build demo/main.stet -o tmp/demo && tmp/demo`. It takes about a second, or a minute if you
ask for 100,000 meters.

```text
Messages for 2,000 meters in two hours:
every change       9,829,053
even bands           381,569  (6,000 of them to set bands)
adaptive bands       135,771  (45,370 of them to set bands)
```

## The words used here
- A source sends a `Report` to say where its band is. That's an *update* if it's sent because the
  value left the band.
- The coordinator sends a `Resize` to give a source a new width, and the source's next report
  *acknowledges* it.
- A source *holds* the widest band that it may still be using, of those that this coordinator sent
  it. Its *planned* width is the one that it's heading for.
- Width that no source holds is *free*. It's *spare* if it's in no plan either, as after an
  allowance is raised, a source leaves or an acknowledgment comes late.
- Sums are in one *group* if they share a source, directly or through other sums. A *period* is the
  time between two adjustments of a group's bands.
- A *change* replaces the list of sums. A source that it lists, and that was in no sum before, is a
  *newcomer*. One that it leaves in no sum is *retired*.
- A sum is *in force* once the widths that its sources hold fit its allowance.
- A *floor* is the least width that you want a source to have.
- A newcomer is *owed* its planned width until that has been sent to it, and so is a source whose
  plan was raised to its floor.
- A *run* of a source lasts until it starts again, and is known by the time that it `started`. A run
  is *superseded* if the coordinator has heard from one that seems later, as when a clock is set
  back.

## The calls
Values and allowances are whole numbers, so that rounding can't put a true sum outside its range.
Pick a unit that's fine enough, such as milliwatts. An allowance is the whole width of the answer,
so 100 means 50 either way. Sums may overlap. A `Range` includes its `low` and its `high`, which are
`i128`s so that no sum overflows.

| At a source | What it does |
|-|-|
| `Source.new(name, value, started)` | Starts with a band of no width. |
| `latest_report` | The `Report` to send when it starts, and again if one may have been lost. |
| `observe(value)` | Returns a `Report` to send if the value has left its band. |
| `receive(resize)` | Takes a `Resize`, and returns the `Report` to send back. It fails if that's meant for another source, or if this one is `superseded`. |
| `recover(resize)` | Starts again after the run that superseded it, and returns the `Report` to send. |
| `band()` | The range that it's silent in. |

| At the coordinator | What it does |
|-|-|
| `Coordinator.new(sums, started, options)` | Starts with each allowance shared evenly. It fails if two sums have one name, or a sum lists a source twice. |
| `set_sums(sums)` | Replaces the whole list of sums. It fails as `new` does, or if a sum's floors wouldn't fit, and then changes nothing. |
| `receive(report)` | Takes a `Report`. It fails for a band that it can't have given, or one from a later coordinator. |
| `tick(now)` | Returns the `Resize`s to send. Call it many times a period, such as once a second. |
| `range(sum)` | Answers a sum, or returns none while any of its sources has no band from this coordinator, or a change to it isn't yet in force. |
| `waiting_for(sum)` | Names the sources that it's waiting for, in the sum's order. |
| `band(source)` | The band that a source last reported, or none while it has none from this coordinator. |
| `set_cost(source, cost)` | Says what one of its updates costs, compared with the default of 1. |
| `set_floor(source, floor)` | Replaces its floor, which is 0 until set. It fails if a sum's floors wouldn't fit, and then changes nothing. |

A call fails with `unknown_sum` or `unknown_source` if it names one that isn't in the list now.

Each group has its own period, and gets the same `Resize`s and answers as it would from a
coordinator of its own. The options are common to all groups.

| Option | Default | What it sets |
|-|-|-|
| `period` | `1m` | How often a group's bands are adjusted, which takes about two messages for each source. |
| `min_updates_per_source` | `4` | Stretches a group's period until its average source, weighed by cost, has sent this many updates. At 0, periods go strictly by the clock. |
| `shrink_percent` | `10` | How much of each band is shared out again. At 0, only spare width is. |
| `retry` | `5s` | How long to wait for an acknowledgment before repeating a `Resize`. |

## What's up to you
- **Carry the messages.** Both kinds work with `json.encode` and `bytes.encode`. They may be late,
  repeated or out of order. The package doesn't check who sent them.
- **Make up for lost reports.** The coordinator repeats a lost `Resize`, but it can't tell a lost
  update or a dead source from a quiet one. Send `latest_report` again after reconnecting, or on a
  timer if your network loses messages.
- **Give a later `started` at each restart,** of a source or of the coordinator. Neither saves
  anything, and they catch up by messages. Have a source `recover` if it's `superseded`, as shown
  below. If a clock can't be trusted, you can count restarts and pass `Moment.from_ms(count)`.
  Different machines' clocks needn't agree, unless one takes over from another.
- **To move to another coordinator,** just start it. The old one may run on for a while, but once a
  source has gone over to the new one, the old one's answers are stale until it hears of that. Then
  it has none for that source's sums.

## Limits
- **Adapting doesn't help sources that are all alike.** They're adjusted on noise, which has taken
  up to 40% more messages than even bands. Set `shrink_percent: 0` for them.
- **With bands of only a few units, adapting can cost more than even bands.** It has taken up to 1.7
  times the messages.
- **`retry` should be longer than the round trip.** With 45 s each way, one trial took 43,813
  messages with the default, and 12,157 with a `retry` of 2 minutes.
- **A high cost on a quiet source can all but stop its group from adapting,** since quiet sources
  stretch their group's period. If one of two sources costs 1,000 and never moves, the other has to
  send 4,004 updates to end a period, and not 8.
- **`waiting_for` doesn't name a dead source that holds up a floor,** since the sum is still
  answered. The sign is that the dead source's `Resize` keeps being repeated. Drop it to free its
  width.

## Changing the sums
Give `set_sums` the whole new list. Sums and sources are matched by name, and a source that stays
keeps its band, cost, floor and count of updates. Put this at the end of the program above, to add
a fan and lower the allowance:

```stet
coordinator.set_sums([Sum { name: "load", sources: ["pump", "lamp", "fan"], allowance: 90 }])
meters["fan"] = Source.new("fan", 200, Clock.now())
coordinator.receive(meters["fan"].latest_report)
Console.print("waiting for {coordinator.waiting_for("load").join(", ")}")

for second in 600..602 {
  for resize in coordinator.tick(start + 1s * second) {
    coordinator.receive(meters[resize.source].receive(resize))
    Console.print("{second} s: {resize.source} gets {resize.width}")
  }
}
```
```text
waiting for pump, lamp, fan
600 s: pump gets 49
600 s: lamp gets 11
600 s: fan gets 0
601 s: fan gets 30
```

- **A change only plans widths,** and ticks give them out. A newcomer is planned what a new
  coordinator would start it with, and gets freed width first. The others keep their planned widths,
  or are narrowed in proportion where a sum would pass its allowance. Spare width is shared when the
  period ends, which replaces any unfinished plan but a newcomer's.
- **A newcomer keeps its plan** for as long as it's owed that width, and the others can't have a
  share of it. So drop one that's never going to start.
- **A new or changed sum has no answer until it's in force.** Until then none of its sources is
  widened, and its group's period doesn't end. `waiting_for` names those that hold more than their
  planned width, as well as those with no band. If one is dead, drop it, which frees its width at
  once.
- **A retired source is forgotten.** It's sent nothing more, and its reports fail with
  `unknown_source`. It may return as a newcomer, restarted or not, and then has a cost of 1.
- **Groups merge and split** to match, and each one's period is due when the earliest of its
  sources' was. A group that's left as it was isn't affected.
- **A change takes up to about twice as long as `new`,** which is under 0.1 s for 100,000 sources.

## Giving a source a floor
A meter that jitters is silent until its band shrinks below its noise, and then it floods. A floor
prevents that. You can set one at any time, about as cheaply as a cost. Put this after the change
above, for a lamp that jitters by 5 either way:

```stet
coordinator.set_floor("lamp", 20)
for second in 602..604 {
  for resize in coordinator.tick(start + 1s * second) {
    coordinator.receive(meters[resize.source].receive(resize))
    Console.print("{second} s: {resize.source} gets {resize.width}")
  }
}
```
```text
602 s: pump gets 43
602 s: fan gets 27
603 s: lamp gets 20
```

**For noise of n either way, pick a floor of 4n.** A band is centered on one reading, and not on the
middle of the noise. That reading may be n too low and the next n too high, so the band has to reach
2n each way. Any narrower band can be left by noise alone. For noise with no hard limit, take an n
that it seldom passes.

- **A shrink stops at the floor,** and only what's really taken is shared out. A source at its floor
  still gets its share.
- **A source that's planned less than its floor** is planned its floor at the next tick, just after
  any period that ends then. It uses spare width first, and the others in its sums are narrowed for
  the rest. It's then owed that width, and gets freed width first, as a newcomer does.
- **Where sources are narrowed,** for that or by a change, each keeps its floor. They share the rest
  in proportion to what they were planned above their floors. Newcomers get no more than the floors
  leave. If that's nothing, they report every change until you lower a floor or raise the allowance,
  and a period ends.
- **A sum's floors have to fit its allowance.** Otherwise `set_floor` or `set_sums` fails with
  `floors_too_wide`, which names the sum. So lower the floors before you lower an allowance past
  them.
- **Setting a floor** changes no count of updates and no period's due time, and lowering one moves
  no width by itself.
- **A floor lasts** through its source's restarts and through changes, until the source is retired.
  Like a cost, it has to be set again on a new coordinator.

## If a source's clock is set back
A source that restarts with an earlier `started` has its reports taken for late ones. They change no
answer, but they prompt the coordinator to repeat its newest `Resize`, at most once in each `retry`.
That fails at the source with `superseded`, which carries the `started` that the coordinator has
heard. Pass that `Resize` to `recover`, and send the report that it returns:

```stet
fn answer(edit meter: Source, resize: Resize) -> Report {
  meter.receive(resize) catch :superseded(_) { meter.recover(resize) }
}
```

- The source's sums are stale, with no sign of it, until that report arrives. If the repeat is lost,
  it takes another report to prompt the next, such as `latest_report` on a timer.
- **The clock mustn't give the same `started` twice.** That can go unnoticed, and leave the source's
  sums wrong with no warning. So don't make up a `started` from the one in `superseded` either.
- If you carry the messages in a format of your own, include `recovery` and `source_recovery`.
- Two live sources with one name would keep superseding each other.

## What's proved
The package makes three promises, and proved.stet proves them of real `Source`s and a real
`Coordinator`.

1. **The band widths behind a sum never total more than its allowance.** This holds whenever the sum
   is answered. It also holds while the sum is in force with no answer, apart from any band that a
   source had before it was retired. Only a change to a sum can put it out of force. Bands that
   another coordinator gave aren't counted.
2. **Width is given away only after its previous holder acknowledges the narrower band,** or leaves
   the sum.
3. **Once sent updates have arrived, the true sum lies within the range reported.** It's enough that
   each source's latest report has been passed to `receive`. A source that's superseded has to
   recover first.

These hold however messages are delayed, repeated, reordered, lost or misdirected, however often
sources restart, however the sums change, and whatever other coordinators send. They assume that
every report came from a real source, that no source is given the same `started` twice, and that no
two coordinators have the same `started`.

These smaller rules are proved too:
- **Silence.** A source is silent exactly when its value is within its band.
- **Answers.** An answer adds up the bands of just the sources that you named, and is no wider than
  the allowance. A sum that's in force has one once each source's latest report has arrived and
  acknowledges its newest `Resize`, if none is superseded. `waiting_for` names just the sources
  described above.
- **Refusals.** `new`, `set_sums` and `set_floor` fail for just the reasons above, and then change
  nothing. A source fails with `superseded` exactly when it's given a `Resize` for a later run of
  itself.
- **Reports.** A report changes no other source's band or width, and one from an earlier run changes
  no answer.
- **Changes.** A source that stays keeps its band and its floor. The widths that a change plans fit
  every allowance.
- **Floors.** After a tick, every source is planned at least its floor. No tick cuts the width that
  this coordinator last gave a source to below its floor. But an older `Resize` may be repeated, and
  a newcomer starts from no width, even if it returns with its old band.
- **Sharing.** When a period ends, no band is shrunk by more than `shrink_percent`, rounded up, and
  none of the free width that's owed is shared out. Of two sources in the same sums that have both
  acknowledged their widths, the costlier gets at least as large a share. Each source is then
  planned what it's owed, if that and the floors fit its sums, which may take more from the others.
  These proofs take the options, the costs and what's owed as given.

The proofs cover calls that return. Indexes and overflow are checked at run time wherever the
compiler couldn't rule out a fault. `stet prove --list-claims` lists the claims, with finer points
that are left out here.

## What's only tested
- **Things get done once the network works.** Periods end on time, plans are carried out, lost
  `Resize`s are repeated, sums come into force and are answered, sources get their floors, a
  superseded source is told so, and the newest coordinator wins every source. The proofs would allow
  a `tick` that never sent anything.
- **Width is divided as this page and NOTES.md say.** That covers even starting widths, sharing and
  narrowing in proportion, the use of spare width, and the order in which sources get freed width.
- **The coordinator keeps track of each source.** It counts updates and their cost, even if some are
  lost, and remembers what's owed. A change keeps costs, counts, plans and periods, and no source is
  widened until its sums are in force.
- **Groups don't affect each other,** and a change doesn't affect those that it leaves alone.
- **Adapting saves messages** when a few sources are much more restless than the rest, and a floor
  of 4n silences noise of n.
- **Calls stay fast** with 100,000 sources, in one group or in many.
- **Messages read back** from JSON and bytes.
