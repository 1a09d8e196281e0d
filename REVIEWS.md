# Reviews

## 2027-01-07, at fb75b39
One small bug, in who gets freed width first. I found no wrong answer, panic or slow call.

In the cases below, the options are the defaults unless one is given. Every source starts at 0, and
its first report arrives before a tick at 0 s, or just after the change that first lists it. Every
Resize is acknowledged at once, unless the case says otherwise.

### Bugs
**1. Newcomers and sources raised to their floors don't get freed width in the order that they're
named.**
- *Input:* A sum has a, b, c and d, and an allowance of 400. b sends 16 updates, and ticks at 60 s
  and 61 s leave them with 90, 130, 90 and 90. The floors of a and b are set to 150. A tick at 70 s
  returns 50 for c and 50 for d. Only c acknowledges, which frees 40.
- *Right answer:* A tick at 71 s returns just 130 for a. NOTES.md says that these sources get freed
  width first, "in the order that they're named".
- *What it did:* It returned 110 for a and 150 for b. If c sends the updates instead of b, a does go
  first.
- *With a newcomer:* A sum has b, c and d, and 300. b sends 12 updates, and ticks at 60 s and 61 s
  leave 120, 90 and 90. A change lists a, b, c and d, and b's floor is then set to 180. A tick at
  70 s returns 0 for a, 39 for c and 38 for d, and d doesn't acknowledge. A tick at 71 s should
  return 43 for a and 128 for b. It returned just 171 for b, so a still had no width.

### For the owner to decide
Each of these follows from the rules as they're written, and each could hurt a user. I saw them all.
1. **A source that dies before it gets its floor has the others narrowed again in every period,**
   though the width for it is already free. A sum has a, b and c, and 300. c restarts, reports once
   and dies, and its floor is set to 150, so a and b get 75 each. a sends 12 updates a minute, with
   a tick each second. b then falls to 50, 34, 22 and, after ten periods, 0. With c alive it falls
   to 67, 60, 54 and 24. Even with `shrink_percent: 0`, b falls to 56, 42, 31 and 4, where with c
   alive it stays at 75. With every source alive this can happen once: a floor set before the tick
   at 59 s leaves b with 50, and one set a second earlier or later leaves it with 67.
2. **With `shrink_percent: 0`, which README.md advises for sources that are alike, a newcomer can be
   left with no width for good.** A sum has a and b, and 100, and each sends 6 updates. c is added
   just before the tick at 60 s, which ends the period and so replaces c's plan. c moves by 1 each
   second. Two hours later the widths are 50, 50 and 0, and c has sent 7,139 updates. Added a second
   later, it gets 33 and sends one.
3. **Nothing names the dead source that's holding up a floor.** A sum has a, b and c, and 300. a
   dies, and c's floor is set to 150. With no updates, c still has 125 after two hours. NOTES.md
   says to drop a, but `waiting_for` is empty, since the sum is in force. The only sign is that a's
   Resize keeps being repeated.
4. **Floors can leave a newcomer nothing, without warning.** A sum has a and b, with floors of 50,
   and 100. A change that adds c is accepted. c gets 0 and stays there, and a floor of 1 for it is
   refused. This is the second open question in NOTES.md.
5. **A tick can take a band below its floor for a while.** A sum has a and b, and 100.
   - b is dropped, and runs on with its band of 50. a sends 8 updates, and gets 100 at 60 s. b is
     put back, and its floor is set to 40. A tick at 70 s returns 0 for b, and the next returns 50.
     README.md called it proved that no tick does this, even to a source that returns.
   - Or a sends 8 updates, the 45 for b at 60 s is lost, and b's floor is then set to 50. A tick at
     65 s repeats 45, and the next returns 50.
6. **A restart with an equal `started` gives a wrong answer, without warning,** as README.md says.
   A sum has a and b, and 100. a restarts at 9,000, and its report arrives. The answer stays -50 to
   50, and no Resize is sent. A device whose clock always starts at the same time would do this.

### What I tried
All of it was through callers that aren't committed.
- 100,000 random runs of 400 steps, with up to nine sources in up to five overlapping sums. They had
  lost, late and repeated messages, changes, floors, restarts of both sides, allowances from 0 to
  the largest Int, the largest and smallest values and costs, and shrinks from 0% to 100%. No Resize
  went below both the last one and the floor. Whenever the network was mended, every sum had an
  answer that held the true sum and fitted its allowance, and every source had its floor.
- Ten shapes of sums, such as chains, a star, nested sums, random overlaps and many ties, with
  10,000 and 100,000 sources. The slowest tick or change took 0.6 s. `set_floor` took two or three
  times as long as `set_cost`.
- A floor or a newcomer in each second around a period's end, and dead sources on both sides of a
  raise.
- Reports through JSON and bytes, with odd names, extreme values, and times in microseconds or
  16,000 years away. An empty name, the largest floor, and an endless period and retry.
