// A report arrives from an earlier run of its source. It may be late, or from a run that's alive,
// and whose clock was set back.

import random
import tolerances { Coordinator, Range, Report, Resize, Source, Sum }
import ./site { Site, answer, jolt, orders, pair, started, trio }

test "a source whose clock was set back is told so, and mends its sum by recovering" {
  var site = Site.connected([trio])
  site.start("a", 9000, Moment.from_ms(2000))
  expect site.coordinator.range("load") == Range { low: -150, high: 150 }

  repeats = site.tick_after(10s)
  expect orders(repeats) == ["a=100"]
  expect site.deliver(repeats[0]) fails :superseded(heard) and heard == Moment.from_ms(5000)

  site.coordinator.receive(site.sources["a"].recover(repeats[0]))
  expect site.coordinator.range("load") == Range { low: 8900, high: 9100 }
  _ = site.exchange_after(1s)
  expect site.coordinator.range("load") == Range { low: 8850, high: 9150 }
}

test "a sum comes right when a source that has recovered restarts, whatever its clock then says" {
  var site = Site.connected([pair])
  site.can_recover = true
  site.start("a", 0, Moment.from_ms(1000))
  repeat = site.tick_after(10s)[0]
  site.deliver(repeat)
  _ = site.exchange_after(1s)

  (clock, is_repeated) = each((2000, true), (500, true), (5001, false))
  site.start("a", 9000, Moment.from_ms(clock))
  if is_repeated { site.deliver(repeat) }

  for _ in 12..=40 {
    site.coordinator.receive(site.sources["a"].latest_report)
    _ = site.exchange_after(1s)
  }

  expect site.coordinator.range("load") == Range { low: 8950, high: 9050 }
}

test "a later coordinator takes over a source that has recovered, and has none of the old floors" {
  var site = Site.connected([pair])
  site.can_recover = true
  site.coordinator.set_floor("b", 50)
  site.start("a", 9000, Moment.from_ms(1000))
  for wait in [10s, 1s] { expect site.exchange_after(wait) == ["a=50"] }
  expect site.coordinator.range("load") == Range { low: 8950, high: 9050 }

  site.coordinator = Coordinator.new([Sum { ..pair, allowance: 60 }], started + 1s)
  for _, source in site.sources { site.coordinator.receive(source.latest_report) }
  expect site.coordinator.range("load") is none
  expect site.exchange_after(1s) == ["a=30", "b=30"]
  expect site.coordinator.range("load") == Range { low: 8970, high: 9030 }
}

// The times are as close as counted restarts are, so that any time that a recovery picks is likely
// to be one that the clock gives too.
test "it comes right after any restarts and late messages, if the clock never repeats" (seed: Int) {
  var rng = random.new(seed), site = Site.connected([trio])
  site.can_recover = true
  var clocks = List.filled_by(9, at => started + 1ms * (at - 4)).filter(clock => clock != started)
  rng.shuffle(edit clocks)

  var reports = List<Report>(), resizes = List<Resize>()
  for count, clock in clocks {
    value = 1000 * (count + 1)
    site.sources["a"] = Source.new("a", value, clock)
    reports.push(site.sources["a"].latest_report)
    for _ in 0..rng.below(12) {
      if rng.choice(reports) is some(report) { site.coordinator.receive(report) }
      resizes.append(site.tick_after(3s))
      if rng.choice(resizes) is some(resize) {
        reports.push(answer(edit site.sources["a"], resize))
      }
    }

    var mended = copy site
    for _ in 0..2 {
      mended.coordinator.receive(mended.sources["a"].latest_report)
      _ = mended.exchange_after(5s)
    }

    expect mended.coordinator.range("load") == Range { low: value - 150, high: value + 150 }
  }
}

test "it recovers from one power cut after another, though its clock always starts at 0" {
  var site = Site.connected([trio])
  site.can_recover = true
  for value in [9000, -400, 7] {
    site.start("a", value, Moment.from_ms(0))
    for _ in 0..2 { _ = site.exchange_after(5s) }
    expect site.coordinator.range("load") == Range { low: value - 150, high: value + 150 }
  }
}

test "it recovers after its clock has given the last time that there is" {
  var site = Site.connected([trio])
  site.can_recover = true
  site.start("a", 0, started + Duration.from_ms(Int.max_value()))
  site.start("a", 9000, started + 1s)
  for _ in 0..2 { _ = site.exchange_after(5s) }
  expect site.coordinator.range("load") == Range { low: 8850, high: 9150 }
}

test "one that doesn't recover is told once in each retry, for as long as it reports" {
  var site = Site.connected([trio]), sent = List<Text>()
  site.start("a", 9000, Moment.from_ms(2000))
  site.now += 9s
  for second in 10..=99 {
    if second <= 17 { site.observe("a", 9000 + second) }
    for order in orders(site.tick_after(1s)) { sent.push("{order} at {second}") }
  }

  expect sent == ["a=100 at 10", "a=100 at 15", "a=100 at 20"]
}

test "a late report of an earlier run prompts one repeat, and one of the latest run prompts none" {
  var site = Site.connected([trio])
  of_first_run = site.sources["a"].latest_report
  site.start("a", 40, Moment.from_ms(6000))
  of_latest_run = site.sources["a"].latest_report
  _ = site.exchange_after(1s)
  expect site.coordinator.range("load") == Range { low: -110, high: 190 }

  site.coordinator.receive(of_first_run)
  expect orders(site.tick_after(9s)) == ["a=100"]
  expect site.tick_after(10s).is_empty()
  site.coordinator.receive(each(of_latest_run, site.sources["a"].latest_report))
  expect site.tick_after(1h).is_empty()
  expect site.coordinator.range("load") == Range { low: -110, high: 190 }
}

test "an earlier run's updates aren't counted" {
  var site = Site.connected([trio]), earlier = copy site.sources["a"]
  site.start("a", 0, Moment.from_ms(6000))
  site.settle()
  for step in 1..=20 {
    site.coordinator.receive(earlier.observe(1000 * step) else panic("it has left its band"))
  }

  expect site.exchange_after(1m) == ["a=100"]
}

test "a new width serves a prompt, and doesn't wait for it" {
  var site = Site.connected([trio])
  late = Source.new("a", 0, Moment.from_ms(2000)).latest_report
  site.coordinator.receive(late)
  expect site.exchange_after(59s) == ["a=100"]

  site.coordinator.receive(late)
  jolt(edit site, "b", 12)
  expect site.exchange_after(1s) == ["a=90", "c=90"]
  expect site.exchange_after(1m) == ["b=120"]
}

test "a source that has gone over to a later coordinator is sent no repeat" {
  var site = Site.connected([trio])
  var predecessor = replace(edit site.coordinator, Coordinator.new([trio], started + 1s))
  site.settle()
  expect predecessor.receive(site.sources["a"].latest_report) fails :not_assigned("a")

  predecessor.receive(Source.new("a", 0, Moment.from_ms(2000)).latest_report)
  expect predecessor.tick(site.now + 1h).is_empty()
}

test "nor is an earlier run that has gone over, whose report is refused" {
  var site = Site.connected([trio])
  var predecessor = replace(edit site.coordinator, Coordinator.new([trio], started + 1s))
  site.start("a", 9000, Moment.from_ms(2000))
  site.settle()
  expect predecessor.receive(site.sources["a"].latest_report) fails :not_assigned("a")
  expect predecessor.tick(site.now + 1h).is_empty()
}
