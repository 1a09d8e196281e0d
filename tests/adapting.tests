import random
import tolerances { Coordinator, Options, Percent, Report, Source, Stamp, Sum }
import ./site { Site, jolt, leave_b_owing, orders, pair, punctual, started, swing, trio }

// Makes a source leave its band, and returns the reports without delivering them.
fn jolt_unheard(edit site: Site, name: Str, times: Int) -> List<Report> {
  edit source = site.sources[name]
  var sent = List<Report>()
  for _ in 0..times {
    sent.push(source.observe(source.value + 10_000) else panic("a jolt leaves any band"))
  }

  sent
}

test "bands shrink when the period ends, and the freed width goes by the number of updates" {
  var site = Site.connected([trio], punctual)
  jolt(edit site, "a", 5)
  jolt(edit site, "b", 1)
  expect site.tick_after(59s).is_empty()
  site.settle(1s)
  expect site.widths() == [115, 95, 90]
}

test "a few costly updates outweigh many cheap ones" {
  var site = Site.connected([trio], punctual)
  site.coordinator.set_cost("b", 25)
  jolt(edit site, "a", 5)
  jolt(edit site, "b", 1)
  site.settle(1m)
  expect site.widths() == [95, 115, 90]
  expect site.coordinator.set_cost("x", 1) fails :unknown_source("x")
}

test "width is handed over as each holder acknowledges, and no sooner" {
  var site = Site.connected([trio], punctual)
  jolt(edit site, "a")
  narrowings = site.tick_after(1m)
  expect orders(narrowings) == ["b=90", "c=90"]

  // The source has obeyed, but its answer is still on the way.
  answer = site.sources["b"].receive(narrowings[0])
  expect site.tick_after(1s).is_empty()
  site.coordinator.receive(answer)
  grants = site.tick_after(1s)
  expect orders(grants) == ["a=110"]

  site.deliver(grants[0])
  site.deliver(narrowings[1])
  expect orders(site.tick_after(1s)) == ["a=120"]
}

test "when only some width has been freed, the costliest source gets it first" {
  var site =
    Site.connected([Sum { name: "four", sources: ["a", "b", "c", "d"], allowance: 400 }], punctual)
  jolt(edit site, "a", 2)
  jolt(edit site, "b", 3)
  site.deliver(site.tick_after(1m)[0])
  expect orders(site.tick_after(1s)) == ["b=110"]
}

test "a source isn't given another width until it has acknowledged the last" {
  var site = Site.connected([trio], punctual)
  jolt(edit site, "a")
  narrowings = site.tick_after(1m)
  site.deliver(narrowings[0])
  grants = site.tick_after(1s)
  site.deliver(narrowings[1])
  expect site.tick_after(1s).is_empty()
  expect site.tick_after(4s) == grants
  site.deliver(grants[0])
  expect orders(site.tick_after(1s)) == ["a=120"]
}

test "nobody is shrunk for a source that owes an acknowledgment, however costly it is" {
  var site = Site.connected([trio], punctual)
  late = leave_b_owing(edit site)
  expect late.width == 90 and site.widths() == [110, 100, 90]
  jolt(edit site, "b", 50)
  expect site.tick_after(1m) == [late]
  site.deliver(late)
  site.settle()
  expect site.widths() == [110, 90, 90]
}

test "a source that owes an acknowledgment isn't shrunk again" {
  var site = Site.connected([trio], punctual)
  late = leave_b_owing(edit site)
  jolt(edit site, "a")
  expect orders(site.tick_after(1m)) == ["b=90", "c=81"]
  site.deliver(late)
  site.settle(5s)
  expect site.widths() == [119, 90, 81]
}

test "width that was freed too late for its period is shared out in the next" {
  var site = Site.connected([trio], punctual)
  late = leave_b_owing(edit site)
  _ = site.tick_after(1m)
  site.deliver(late)
  site.settle()
  expect site.widths() == [110, 90, 90]

  jolt(edit site, "c")
  site.settle(1m)
  expect site.widths() == [99, 81, 120]
}

test "nothing is sent in a period with no updates, or with equal ones" {
  var site = Site.connected([trio], punctual)
  times = each(0, 3)
  for name in trio.sources { jolt(edit site, name, times) }
  expect site.tick_after(1m).is_empty()
}

test "narrow bands aren't traded over a slight difference in cost" {
  var site = Site.connected([Sum { ..trio, allowance: 12 }], punctual)
  for at, name in trio.sources { jolt(edit site, name, 9 + at) }
  expect site.tick_after(1m).is_empty()
}

test "acknowledgments, repeats and earlier periods don't count as updates" {
  var site = Site.connected([trio], punctual)
  jolt(edit site, "a")
  site.settle(1m)
  site.coordinator.receive(site.sources["a"].latest_report)
  expect site.tick_after(1m).is_empty()
}

test "updates that were overtaken still count" {
  var site = Site.connected([trio], punctual)
  sent = jolt_unheard(edit site, "a", 5)
  for report in reverse sent { site.coordinator.receive(report) }
  jolt(edit site, "b", 2)
  site.settle(1m)
  expect site.widths() == [111, 99, 90]
}

test "what a restarted source sends before it has a band doesn't count" {
  var site = Site.connected([trio], punctual)
  site.sources["a"] = Source.new("a", 0, started + 1s)
  jolt(edit site, "a", 9)
  site.settle()
  expect site.tick_after(1m).is_empty()
}

test "a new coordinator doesn't count what was sent under the old one" {
  var site = Site.connected([trio], punctual)
  late = site.sources["a"].latest_report
  jolt(edit site, "a", 9)
  site.coordinator = Coordinator.new([trio], started + 1s, punctual)
  site.coordinator.receive(late)
  site.settle()
  expect site.tick_after(1m).is_empty()
}

test "reports with the largest numbers can be counted" {
  var site = Site.connected([trio], punctual)
  site.coordinator.set_cost("a", 0xffff_ffff)
  var report = copy site.sources["a"].latest_report
  for run in 1..=3 {
    for number in [1, Size.largest()] {
      report.stamp = Stamp { started: started + 1s * run, number }
      site.coordinator.receive(report)
    }
  }

  expect orders(site.tick_after(1m)) == ["b=90", "c=90"]
}

test "a source that stops answering keeps its width, and the rest go on adapting" {
  var site = Site.connected([trio], punctual)
  for _ in 0..60 {
    jolt(edit site, "a")
    for wait in [1m, 1s] { _ = site.exchange_after(wait, dead: ["c"]) }
  }

  expect site.widths() == [200, 0, 100]
}

test "a source whose band has shrunk to nothing gets width again when it stirs" {
  var site = Site.connected([trio], Options { ..punctual, shrink_percent: 100 })
  jolt(edit site, "a")
  site.settle(1m)
  expect site.widths() == [300, 0, 0]
  site.observe("c", 1)
  site.settle(1m)
  expect site.widths() == [0, 0, 300]
}

test "a source grows only as far as its tightest sum allows, and takes no more from the others" {
  var site = Site.connected([trio, Sum { name: "tight", sources: ["a"], allowance: 20 }], punctual)
  jolt(edit site, "a")
  expect site.tick_after(1m).is_empty()
  jolt(edit site, "a", 50)
  jolt(edit site, "b")
  site.settle(1m)
  expect site.widths() == [20, 154, 126]
}

test "by default, a period is stretched until adjusting is worth its messages" {
  var site = Site.connected([trio])
  jolt(edit site, "a", 11)
  expect site.tick_after(1h).is_empty()
  jolt(edit site, "a")
  site.settle(1s)
  expect site.widths() == [120, 90, 90]

  // Plenty of updates don't cut the next period short.
  jolt(edit site, "a", 100)
  expect site.tick_after(59s).is_empty() and not site.tick_after(1s).is_empty()
}

test "a costly source's updates end a stretched period sooner" {
  var site = Site.connected([trio])
  site.coordinator.set_cost("a", 10)
  jolt(edit site, "a", 4)
  expect site.tick_after(1m).is_empty()
  jolt(edit site, "a")
  expect not site.tick_after(1s).is_empty()
}

test "a high cost on a quiet source stretches its group's period" {
  var site = Site.connected([pair])
  site.coordinator.set_cost("b", 1000)
  swing(edit site, "a", 4003)
  expect site.exchange_after(1m).is_empty()
  site.observe("a", 0)
  expect site.exchange_after(1s) == ["b=45"] and site.exchange_after(1s) == ["a=55"]
}

test "with no shrink, spare width is still shared out when the period ends" {
  var site = Site.connected([pair], Options { shrink_percent: 0 })
  swing(edit site, "a", 6)
  swing(edit site, "b", 2)
  site.change([Sum { ..pair, allowance: 140 }])
  expect site.exchange_after(59s).is_empty() and site.exchange_after(1s) == ["a=80", "b=60"]
}

test "a long gap between ticks counts as one period" {
  var site = Site.connected([trio], punctual)
  jolt(edit site, "a")
  site.settle(24h)
  jolt(edit site, "a")
  site.settle(59s)
  expect site.widths() == [120, 90, 90]
}

test "the largest allowance and cost can be shared" {
  most = Int.max_value()
  sum = Sum { name: "huge", sources: ["a", "b"], allowance: most }
  var site = Site.connected([sum], Options { ..punctual, shrink_percent: 100 })
  site.coordinator.set_cost("a", 0xffff_ffff)
  for value in [most, Int.min_value(), most] { site.observe("a", value) }
  site.settle(1m)
  expect site.widths() == [i128(most), 0]
  expect site.coordinator.range("huge") is some(range) and range.has(most) and range.width() == most
}

// Every band has to be narrow enough for a jolt to leave it.
type Allowance = Int where 0 <= it <= 10_000
type Few = Int where 0 <= it <= 5

// The floor is a part of the width that the source has.
data Activity { cost: u8, updates: Few, floor: Percent }

// Works out one sum's next widths from README.md and NOTES.md alone.
fn expected_widths(widths: [i128], floors: [Int], spent: [Int], shrink: Percent) -> List<i128> {
  if spent.sum() == 0 { return widths }
  var next =
    List<i128>.filled_by(widths.size, at => max(widths[at] * (100 - shrink) / 100, floors[at]))
  freed = widths.sum() - next.sum()
  for at, cost in spent { next[at] += freed * cost / spent.sum() }
  fractions = spent.map(cost => freed * cost % spent.sum())
  in_turn = List<Int>
    .filled_by(spent.size, at => at)
    .sorted_by(at => (2 * fractions[at] < spent.sum(), -spent[at]))
  for at in in_turn {
    if fractions[at] > 0 and next.sum() < widths.sum() { next[at] += 1 }
  }

  next
}

test "period after period, one sum's widths follow each source's cost times its updates" (
  allowance: Allowance,
  shrink: Percent,
  periods: List<[Activity; 3]>,
) {
  sum = Sum { ..trio, allowance }
  var site = Site.connected([sum], Options { ..punctual, shrink_percent: shrink })
  has_floors = each(false, true)
  for period in periods {
    var floors = [0; 3]
    for at, name in trio.sources {
      if has_floors {
        floors[at] = Int(site.widths()[at]) * period[at].floor / 100
        site.coordinator.set_floor(name, floors[at])
      }

      site.coordinator.set_cost(name, period[at].cost)
      jolt(edit site, name, period[at].updates)
    }

    expected = expected_widths(
      site.widths(),
      floors,
      period.map(each => Int(each.cost) * each.updates),
      shrink,
    )
    site.settle(1m)
    expect site.widths() == expected and expected.sum() == sum.allowance
  }
}

// How many updates a source sends before it obeys any Resize that it's been sent, and after.
data Burst { before: Few, after: Few }

// Begins a period, and returns each source's reports in it, in the order that they were sent.
fn reports_in_period(edit site: Site, bursts: [Burst; 3]) -> List<List<Report>> {
  resizes = site.tick_after(1m)
  var reports = List<List<Report>>()
  for at, name in trio.sources {
    var sent = jolt_unheard(edit site, name, bursts[at].before)
    for resize in resizes {
      if resize.source == name { sent.push(site.sources[name].receive(resize)) }
    }

    reports.push(sent + jolt_unheard(edit site, name, bursts[at].after))
  }

  reports
}

// Loses, repeats and reorders reports, though the newest always arrives.
fn garbled(sent: [Report], edit rng: random.Rng) -> List<Report> {
  var arriving = copy sent.last_items(1)
  for report in sent {
    for _ in 0..rng.below(3) { arriving.push(report) }
  }

  rng.shuffle(edit arriving)
  arriving
}

test "widths follow the updates that were sent, however the network delivers them" (
  seed: Int,
  periods: List<[Burst; 3]>,
) {
  var tidy = Site.connected([trio], punctual), messy = Site.connected([trio], punctual)
  var rng = random.new(seed)
  for bursts in periods {
    for sent in reports_in_period(edit tidy, bursts) {
      for report in sent { tidy.coordinator.receive(report) }
    }

    for sent in reports_in_period(edit messy, bursts) {
      for report in garbled(sent, edit rng) { messy.coordinator.receive(report) }
    }

    tidy.settle()
    messy.settle()
    expect messy.widths() == tidy.widths()
  }
}
