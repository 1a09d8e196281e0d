# Reviews

## 2027-01-07, at fb75b39
One small bug, in who gets freed width first. I found no wrong answer, panic or slow call.

In the cases below, the options are the defaults unless one is given. Every source starts at 0, and
its first report arrives before a tick at 0 s, or just after the change that first lists it. Every
Resize is acknowledged at once, unless the case says otherwise.

### Bugs
**1. Newcomers and sources raised to their floors don't get freed width in the order that they're
named.**
- *Input:* A sum has a, b, c and d, and an allowance of 400. b sends 16 updates, and ticks at 60 s
  and 61 s leave them with 90, 130, 90 and 90. The floors of a and b are set to 150. A tick at 70 s
  returns 50 for c and 50 for d. Only c acknowledges, which frees 40.
- *Right answer:* A tick at 71 s returns just 130 for a. NOTES.md says that these sources get freed
  width first, "in the order that they're named".
- *What it did:* It returned 110 for a and 150 for b. If c sends the updates instead of b, a does go
  first.
- *With a newcomer:* A sum has b, c and d, and 300. b sends 12 updates, and ticks at 60 s and 61 s
  leave 120, 90 and 90. A change lists a, b, c and d, and b's floor is then set to 180. A tick at
  70 s returns 0 for a, 39 for c and 38 for d, and d doesn't acknowledge. A tick at 71 s should
  return 43 for a and 128 for b. It returned just 171 for b, so a still had no width.

### For the owner to decide
Each of these follows from the rules as they're written, and each could hurt a user. I saw them all.
1. **A source that dies before it gets its floor has the others narrowed again in every period,**
   though the width for it is already free. A sum has a, b and c, and 300. c restarts, reports once
   and dies, and its floor is set to 150, so a and b get 75 each. a sends 12 updates a minute, with
   a tick each second. b then falls to 50, 34, 22 and, after ten periods, 0. With c alive it falls
   to 67, 60, 54 and 24. Even with `shrink_percent: 0`, b falls to 56, 42, 31 and 4, where with c
   alive it stays at 75. With every source alive this can happen once: a floor set before the tick
   at 59 s leaves b with 50, and one set a second earlier or later leaves it with 67.
2. **With `shrink_percent: 0`, which README.md advises for sources that are alike, a newcomer can be
   left with no width for good.** A sum has a and b, and 100, and each sends 6 updates. c is added
   just before the tick at 60 s, which ends the period and so replaces c's plan. c moves by 1 each
   second. Two hours later the widths are 50, 50 and 0, and c has sent 7,139 updates. Added a second
   later, it gets 33 and sends one.
3. **Nothing names the dead source that's holding up a floor.** A sum has a, b and c, and 300. a
   dies, and c's floor is set to 150. With no updates, c still has 125 after two hours. NOTES.md
   says to drop a, but `waiting_for` is empty, since the sum is in force. The only sign is that a's
   Resize keeps being repeated.
4. **Floors can leave a newcomer nothing, without warning.** A sum has a and b, with floors of 50,
   and 100. A change that adds c is accepted. c gets 0 and stays there, and a floor of 1 for it is
   refused. This is the second open question in NOTES.md.
5. **A tick can take a band below its floor for a while.** A sum has a and b, and 100.
   - b is dropped, and runs on with its band of 50. a sends 8 updates, and gets 100 at 60 s. b is
     put back, and its floor is set to 40. A tick at 70 s returns 0 for b, and the next returns 50.
     README.md called it proved that no tick does this, even to a source that returns.
   - Or a sends 8 updates, the 45 for b at 60 s is lost, and b's floor is then set to 50. A tick at
     65 s repeats 45, and the next returns 50.
6. **A restart with an equal `started` gives a wrong answer, without warning,** as README.md says.
   A sum has a and b, and 100. a restarts at 9,000, and its report arrives. The answer stays -50 to
   50, and no Resize is sent. A device whose clock always starts at the same time would do this.

### What I tried
All of it was through callers that aren't committed.
- 100,000 random runs of 400 steps, with up to nine sources in up to five overlapping sums. They had
  lost, late and repeated messages, changes, floors, restarts of both sides, allowances from 0 to
  the largest Int, the largest and smallest values and costs, and shrinks from 0% to 100%. No Resize
  went below both the last one and the floor. Whenever the network was mended, every sum had an
  answer that held the true sum and fitted its allowance, and every source had its floor.
- Ten shapes of sums, such as chains, a star, nested sums, random overlaps and many ties, with
  10,000 and 100,000 sources. The slowest tick or change took 0.6 s. `set_floor` took two or three
  times as long as `set_cost`.
- A floor or a newcomer in each second around a period's end, and dead sources on both sides of a
  raise.
- Reports through JSON and bytes, with odd names, extreme values, and times in microseconds or
  16,000 years away. An empty name, the largest floor, and an endless period and retry.

## 2027-01-07, at f84ed4b
One bug: README.md's recovery from a clock that's set back can leave a sum wrong, without warning. I
found no panic or slow call. I looked where the review above didn't, and set cases up as it does.

### Bugs
**1. A repeated Resize can defeat README.md's recovery from a clock that's set back, and the sum
stays wrong.**
- *Input:* A sum has a and b, and an allowance of 100. Both have a `started` of 5,000 ms, and take
  every Resize through README.md's `answer`, copied as it stands.
  1. a restarts with a `started` of 1,000 ms, and its report arrives.
  2. A tick at 10 s returns 50 for a, and `answer` starts it again. One at 11 s gives it its band.
  3. a restarts with a `started` of 2,000 ms and a value of 9,000, and its report arrives.
  4. A second copy of the Resize from 10 s reaches a. `answer` starts it again, and that report
     arrives.
  5. For two hours nothing is lost, and each second there's a tick and a sends `latest_report`.
- *Right answer:* 8,950 to 9,050. The true sum is 9,000, and every report has arrived. README.md
  says that messages "may be late, repeated or out of order", and that "sums come right after a
  clock is set back, if the source starts again when it's superseded". It warns of an equal
  `started`, but a's clock never gave the same time twice. It was `answer` that picked 5,001 ms for
  two runs.
- *What it did:* It answered -50 to 50 for the whole two hours. No report was refused, and
  `waiting_for` was empty. If a also sends 1,000 updates before step 3, the answer ends at -47 to
  48, and over 1,400 Resizes are sent.
- *With no late or repeated message:* Restarts are counted, as README.md suggests, and a's count is
  set back from 5 to 4. It recovers through `answer`, and gets its band. Then it restarts twice
  between two ticks, with counts of 5 and 6 and a value of 9,000. Two hours later the answer is
  still -50 to 50.
- *The tests miss it,* since tests/network.tests moves each start on until no run has had it, which
  a source that saves nothing can't do. With just `heard + 1ms` for a superseded source, three of
  eight batches of 250 seeds failed its check of the answers after the network heals.

### For the owner to decide
Each of these follows from the rules as they're written, and each could hurt a user. I saw them all.
1. **Many small changes take all of their width from the same few sources,** though README.md says
   that sources are "narrowed in proportion". Each change is rounded as NOTES.md says, with odd
   units to the widest, so whoever lost the last unit loses the next too.
   - Four sources share 100. Lowering that to 76 leaves 19 each. Lowering it by 1, 24 times, leaves
     25, 25, 25 and 1.
   - 1,000 sources share 40,000. Adding 100 at once leaves each with 36 or 37. Adding one a second
     leaves 961 with 40, and 76 with no width. If they all then jitter by 2 either way each second,
     two hours take 6,691 messages, or 438,082 with `shrink_percent: 0`. Added at once, they send
     none.
   - Giving 100 of those 1,000 a floor of 60 at once leaves the rest with 37 or 38. Setting one a
     second leaves 840 with 40, and 40 with no width.
2. **With narrow bands, adapting costs more than even bands, even when a few sources are much more
   restless.** 100 sources take a random step each second, five of them of up to 40 and the rest of
   up to 1, as in the demo. With an allowance of 200, two hours took 249,134 messages, against
   148,544 with even bands. It lost at 100 and 400 too, and won at 1,000. README.md warns only of
   sources that are alike.
3. **It also costs more on a slow link, unless `retry` is raised.** Those sources have 4,000, and
   every message takes 45 s. Two hours took 33,550 messages, against 18,632 with even bands, and
   5,434 with `retry: 2m`. README.md doesn't say to keep `retry` above the round trip.
4. **A high cost on a quiet source all but stops its group from adapting.** A sum has a and b, and
   100. a goes between 0 and 40 each second, and b never moves. a sends 481 updates in two hours. If
   b's cost is 1,000, a sends all 7,200, and its band only reaches 55.
5. **A coordinator that restarts with an equal `started` may never answer.** A sum has a and b, and
   100. a sends 8 updates, a period ends, and the coordinator restarts. Two hours later it has no
   answer, and has refused 2,880 reports. README.md does ask for a later `started`.

### What I tried
All of it was through callers that aren't committed.
- README.md's three examples, from a new project that added the package, and the demo. Each printed
  what README.md shows. The demo also took 0, 1 and 2 meters, and refused bad arguments.
- 2,000 runs of the network test with clocks set back, changes and floors all together, half of them
  with three coordinators. All passed, with no two runs given the same `started`.
- One large change against many small ones, for allowances, newcomers and floors.
- Links that take up to 150 s each way, with every Report and Resize sent as JSON. A floor was
  always reached, within three trips and a tick.
- 100,000 sources in up to 100,000 overlapping sums, with costs from 1 to 2^31, a shrink of 100% and
  0.3 to 3.5 units of width each. Every answer was right, and the slowest period's end took 0.5 s.
- A million changes, each of which retired a source and added one with a floor. Memory stayed at
  14 MB, as it was for 10,000.
