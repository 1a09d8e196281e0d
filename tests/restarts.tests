// A report arrives from an earlier run of its source. It may be late, or from a run that's alive,
// and whose clock was set back.

import random
import tolerances { Coordinator, Range, Report, Resize, Source, Sum }
import ./site { Site, answer, jolt, orders, started }

const trio = Sum { name: "trio", sources: ["a", "b", "c"], allowance: 300 }

fn restart_a(edit site: Site, value: Int, clock: Moment) {
  site.sources["a"] = Source.new("a", value, clock)
  site.coordinator.receive(site.sources["a"].latest_report)
}

test "a source whose clock was set back is told so, and mends its sum by starting again" {
  var site = Site.connected([trio])
  restart_a(edit site, 9000, Moment.from_ms(2000))
  expect site.coordinator.range("trio") == Range { low: -150, high: 150 }

  repeats = site.tick_after(10s)
  expect orders(repeats) == ["a=100"]
  expect site.deliver(repeats[0]) fails :superseded(heard) and heard == Moment.from_ms(5000)

  restart_a(edit site, 9000, Moment.from_ms(5001))
  expect site.coordinator.range("trio") == Range { low: 8900, high: 9100 }
  _ = site.exchange_after(1s)
  expect site.coordinator.range("trio") == Range { low: 8850, high: 9150 }
}

// Ticks once after a while, and returns the Resizes, which their sources have answered.
fn recover_after(edit site: Site, wait: Duration) -> List<Resize> {
  resizes = site.tick_after(wait)
  for resize in resizes {
    site.coordinator.receive(answer(edit site.sources[resize.source], resize))
  }

  resizes
}

test "a sum comes right when a source that has recovered restarts, whatever its clock then says" {
  var site = Site.connected([Sum { name: "pair", sources: ["a", "b"], allowance: 100 }])
  restart_a(edit site, 0, Moment.from_ms(1000))
  repeat = recover_after(edit site, 10s)[0]
  _ = recover_after(edit site, 1s)

  (clock, is_repeated) = each((2000, true), (500, true), (5001, false))
  restart_a(edit site, 9000, Moment.from_ms(clock))
  if is_repeated {
    site.coordinator.receive(answer(edit site.sources["a"], repeat))
  }

  for _ in 12..=40 {
    site.coordinator.receive(site.sources["a"].latest_report)
    _ = recover_after(edit site, 1s)
  }

  expect site.coordinator.range("pair") == Range { low: 8950, high: 9050 }
}

test "a later coordinator takes over a source that has recovered, and has none of the old floors" {
  pair = Sum { name: "load", sources: ["a", "b"], allowance: 100 }
  var site = Site.connected([pair])
  site.coordinator.set_floor("b", 50)
  restart_a(edit site, 9000, Moment.from_ms(1000))
  for wait in [10s, 1s] { expect orders(recover_after(edit site, wait)) == ["a=50"] }
  expect site.coordinator.range("load") == Range { low: 8950, high: 9050 }

  site.coordinator = Coordinator.new([Sum { ..pair, allowance: 60 }], started + 1s)
  for _, source in site.sources { site.coordinator.receive(source.latest_report) }
  expect site.coordinator.range("load") is none
  expect site.exchange_after(1s) == ["a=30", "b=30"]
  expect site.coordinator.range("load") == Range { low: 8970, high: 9030 }
}

// The times are as close as counted restarts are, so that any time that a recovery picks is likely
// to be one that the clock gives too.
test "it comes right after any restarts and late messages, if the clock never repeats" (seed: Int) {
  var rng = random.new(seed), site = Site.connected([trio])
  var clocks = List.filled_by(9, at => started + 1ms * (at - 4)).filter(clock => clock != started)
  rng.shuffle(edit clocks)

  var reports = List<Report>(), resizes = List<Resize>()
  for count, clock in clocks {
    value = 1000 * (count + 1)
    site.sources["a"] = Source.new("a", value, clock)
    reports.push(site.sources["a"].latest_report)
    for _ in 0..rng.below(12) {
      if rng.choice(reports) is some(report) { site.coordinator.receive(report) }
      resizes.append(site.tick_after(3s))
      if rng.choice(resizes) is some(resize) {
        reports.push(answer(edit site.sources["a"], resize))
      }
    }

    var mended = copy site
    for _ in 0..2 {
      mended.coordinator.receive(mended.sources["a"].latest_report)
      _ = recover_after(edit mended, 5s)
    }

    expect mended.coordinator.range("trio") == Range { low: value - 150, high: value + 150 }
  }
}

test "it recovers from one power cut after another, though its clock always starts at 0" {
  var site = Site.connected([trio])
  for value in [9000, -400, 7] {
    restart_a(edit site, value, Moment.from_ms(0))
    for _ in 0..2 { _ = recover_after(edit site, 5s) }
    expect site.coordinator.range("trio") == Range { low: value - 150, high: value + 150 }
  }
}

test "it recovers after its clock has given the last time that there is" {
  var site = Site.connected([trio])
  restart_a(edit site, 0, started + Duration.from_ms(Int.max_value()))
  restart_a(edit site, 9000, started + 1s)
  for _ in 0..2 { _ = recover_after(edit site, 5s) }
  expect site.coordinator.range("trio") == Range { low: 8850, high: 9150 }
}

test "one that doesn't start again is told once in each retry, for as long as it reports" {
  var site = Site.connected([trio]), sent = List<Text>()
  restart_a(edit site, 9000, Moment.from_ms(2000))
  site.now += 9s
  for second in 10..=99 {
    if second <= 17 { site.observe("a", 9000 + second) }
    for order in orders(site.tick_after(1s)) { sent.push("{order} at {second}") }
  }

  expect sent == ["a=100 at 10", "a=100 at 15", "a=100 at 20"]
}

test "a late report of an earlier run prompts one repeat, and one of the latest run prompts none" {
  var site = Site.connected([trio])
  of_first_run = site.sources["a"].latest_report
  restart_a(edit site, 40, Moment.from_ms(6000))
  of_latest_run = site.sources["a"].latest_report
  _ = site.exchange_after(1s)
  expect site.coordinator.range("trio") == Range { low: -110, high: 190 }

  site.coordinator.receive(of_first_run)
  expect orders(site.tick_after(9s)) == ["a=100"]
  expect site.tick_after(10s).is_empty()
  site.coordinator.receive(each(of_latest_run, site.sources["a"].latest_report))
  expect site.tick_after(1h).is_empty()
  expect site.coordinator.range("trio") == Range { low: -110, high: 190 }
}

test "an earlier run's updates aren't counted" {
  var site = Site.connected([trio]), earlier = copy site.sources["a"]
  restart_a(edit site, 0, Moment.from_ms(6000))
  site.settle()
  for step in 1..=20 {
    site.coordinator.receive(earlier.observe(1000 * step) else panic("it has left its band"))
  }

  expect site.exchange_after(1m) == ["a=100"]
}

test "a new width serves a prompt, and doesn't wait for it" {
  var site = Site.connected([trio])
  late = Source.new("a", 0, Moment.from_ms(2000)).latest_report
  site.coordinator.receive(late)
  expect site.exchange_after(59s) == ["a=100"]

  site.coordinator.receive(late)
  jolt(edit site, "b", 12)
  expect site.exchange_after(1s) == ["a=90", "c=90"]
  expect site.exchange_after(1m) == ["b=120"]
}

test "a source that has gone over to a later coordinator is sent no repeat" {
  var site = Site.connected([trio])
  var predecessor = replace(edit site.coordinator, Coordinator.new([trio], started + 1s))
  site.settle()
  expect predecessor.receive(site.sources["a"].latest_report) fails :not_assigned("a")

  predecessor.receive(Source.new("a", 0, Moment.from_ms(2000)).latest_report)
  expect predecessor.tick(site.now + 1h).is_empty()
}

test "nor is an earlier run that has gone over, whose report is refused" {
  var site = Site.connected([trio])
  var predecessor = replace(edit site.coordinator, Coordinator.new([trio], started + 1s))
  restart_a(edit site, 9000, Moment.from_ms(2000))
  site.settle()
  expect predecessor.receive(site.sources["a"].latest_report) fails :not_assigned("a")
  expect predecessor.tick(site.now + 1h).is_empty()
}
