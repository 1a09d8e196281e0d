// A period ends while a source is still owed width.

import random
import tolerances { Options, Percent, Range, Sum }
import ./site { Site, jolt, pair, punctual, started, swing, trio, width_of }

test "a source that dies before it gets its floor has the others narrowed only once" {
  var site = Site.connected([trio])
  site.start("c", 0, started + 1s)
  site.coordinator.set_floor("c", 150)
  expect site.exchange_after(10s, dead: ["c"]) == ["a=75", "b=75", "c=100"]
  for (wait, a, b) in [(50s, 83, 67), (1m, 90, 60), (1m, 96, 54)] {
    swing(edit site, "a", 12)
    expect site.exchange_after(wait, dead: ["c"]) == ["a={a}", "b={b}", "c=100"]
  }
}

test "a dead source holds up a floor until it's dropped, though the sum is waiting for nobody" {
  var site = Site.connected([trio])
  site.coordinator.set_floor("c", 150)
  expect site.exchange_after(10s, dead: ["a"]) == ["a=75", "b=75"]
  expect site.exchange_after(1s, dead: ["a"]) == ["c=125"]
  expect site.coordinator.range("load") == Range { low: -149, high: 151 }
  expect site.coordinator.waiting_for("load").is_empty()

  site.change([Sum { ..trio, sources: ["b", "c"] }])
  expect site.exchange_after(1s) == ["c=150"]
  expect site.coordinator.range("load") == Range { low: -112, high: 113 }
}

// The width for c's floor of 150 is freed a second before the period ends.
fn freed_for_c(restless: Str) -> Site {
  var site = Site.connected([trio])
  swing(edit site, restless, 12)
  site.coordinator.set_floor("c", 150)
  expect site.exchange_after(59s) == ["a=75", "b=75"]
  site
}

test "width that's freed for a floor just before the period ends isn't shared out" {
  var site = freed_for_c("a")
  expect site.exchange_after(1s) == ["b=67", "c=150"] and site.exchange_after(1s) == ["a=83"]
}

test "a source that's owed its floor gets its share on top, in the same Resize" {
  var site = freed_for_c("c")
  site.change([Sum { ..trio, allowance: 310 }])
  expect site.exchange_after(1s) == ["a=67", "b=67", "c=160"]
    and site.exchange_after(1s) == ["c=176"]
}

test "a floor that's set again before the period ends is owed only the lower of the two" {
  var site = freed_for_c("a")
  (floor, widths) = each((0, [143, 67, 90]), (120, [113, 67, 120]), (180, [66, 54, 180]))
  site.coordinator.set_floor("c", floor)
  site.settle(1s)
  expect site.widths() == widths.map(width => i128(width))
}

test "one source's share doesn't use up the free width that another is owed" {
  var site = Site.connected([trio])
  swing(edit site, "a", 12)
  for name in ["a", "b"] { site.coordinator.set_floor(name, 120) }
  expect site.exchange_after(59s) == ["c=60"]
  expect site.exchange_after(1s) == ["a=120", "b=120", "c=54"]
    and site.exchange_after(1s) == ["a=126"]
}

test "what's owed in one sum is kept while a dead source holds up another" {
  left = Sum { name: "left", sources: ["a", "b", "c"], allowance: 300 }
  var site = Site.connected([left, Sum { name: "right", sources: ["c", "d"], allowance: 200 }])
  site.coordinator.set_floor("c", 150)
  expect site.exchange_after(10s, dead: ["d"]) == ["a=75", "b=75", "d=50"]
  swing(edit site, "a", 16)
  expect site.exchange_after(50s, dead: ["d"]) == ["a=83", "b=67", "d=50"]
}

// The sources are alike, and c joins when the period is ready to end.
fn joined_by_c(shrink_percent: Percent) -> Site {
  var site = Site.connected([pair], Options { shrink_percent })
  for name in ["a", "b"] { swing(edit site, name, 6) }
  site.change([Sum { ..trio, allowance: 100 }])
  site
}

test "a newcomer keeps its plan when its first tick ends the period" {
  var site = joined_by_c(0)
  expect site.exchange_after(1m) == ["a=34", "b=33", "c=0"] and site.exchange_after(1s) == ["c=33"]
}

test "width that's freed for a newcomer just before the period ends isn't shared out" {
  var site = joined_by_c(0)
  expect site.exchange_after(59s) == ["a=34", "b=33", "c=0"]
  expect site.exchange_after(1s) == ["c=33"] and site.exchange_after(1s).is_empty()
}

test "floors come before a newcomer's plan, and the others' widths after it" {
  var site = joined_by_c(0)
  (floor, widths) = each((60, [7, 60, 33]), (80, [0, 80, 20]))
  site.coordinator.set_floor("b", floor)
  site.settle(1m)
  expect site.widths() == widths.map(width => i128(width))
}

test "a newcomer stays ahead of the costliest when a period ends" {
  var site = joined_by_c(50)
  swing(edit site, "a", 96)
  expect site.exchange_after(59s) == ["a=34", "b=33", "c=0"]
  expect site.exchange_after(1s) == ["b=18", "c=33"] and site.exchange_after(1s) == ["a=49"]
}

test "a restless newcomer that's held up by a dead source still gets its share" {
  var site = joined_by_c(10)
  for _ in 0..2 { _ = site.exchange_after(1s, dead: ["a"]) }
  expect site.widths() == [50, 33, 17]
  swing(edit site, "c", 6)
  for wait in [1m, 1s] { _ = site.exchange_after(wait, dead: ["a"]) }
  expect site.widths() == [50, 31, 19]
  site.settle(5s)
  expect site.widths() == [34, 31, 33]
}

const names: List<Text> = ["a", "b", "c", "d", "e", "f"]

// The sums overlap, and each has room for two floors of 100.
fn roomy_sums(edit rng: random.Rng) -> List<Sum> {
  List<Sum>.filled_by(rng.between(1, 3), at => Sum {
    name: "sum {at}",
    sources: names.filter(_ => at == 0 or rng.chance(0.5)),
    allowance: rng.between(200, 400),
  })
}

fn any_shrink(edit rng: random.Rng) -> Options {
  Options { ..punctual, shrink_percent: Percent(10 * rng.below(11)) }
}

// Ends a period with the updates that the seed gives, and carries out its plan.
fn run_period(edit site: Site, dead: [Text], seed: Int) {
  var rng = random.new(seed)
  for name in names {
    if not dead.has(name) { jolt(edit site, name, rng.below(3)) }
  }

  for wait in [1m, 0s, 0s] { _ = site.exchange_after(wait, dead) }
}

fn compare_periods(edit late: Site, edit early: Site, dead: [Text], edit rng: random.Rng) {
  for _ in 0..3 {
    updates = rng.below(1_000_000)
    run_period(edit early, dead, updates)
    run_period(edit late, dead, updates)
    expect late.widths() == early.widths()
  }
}

test "once the width for floors is free, periods go as if it had been handed over" (seed: Int) {
  var rng = random.new(seed)
  sums = roomy_sums(edit rng)
  var late = Site.connected(sums, any_shrink(edit rng))
  for name in ["b", "d"] { late.coordinator.set_floor(name, rng.between(50, 100)) }

  var early = copy late
  early.settle()
  dead = names.filter(name => name is "b" | "d" and width_of(late, name) < 50 and rng.chance(0.5))
  for name in dead {
    early.start(name, 0, started + 1s)
    late.start(name, 0, started + 1s)
  }

  _ = late.exchange_after(0s, dead)
  compare_periods(edit late, edit early, dead, edit rng)
}

// A period has made the widths uneven, and then b and d have been added, with no tick since.
fn with_newcomers(edit rng: random.Rng) -> Site {
  sums = roomy_sums(edit rng)
  earlier =
    sums.map(sum => Sum { ..sum, sources: sum.sources.filter(name => name is not "b" | "d") })
  var site = Site.connected(earlier, any_shrink(edit rng))
  run_period(edit site, ["b", "d"], rng.below(1_000_000))
  site.change(sums)
  site
}

test "a newcomer only widens until it has its planned width, however many periods end first" (
  seed: Int,
) {
  var rng = random.new(seed)
  var site = with_newcomers(edit rng), unhindered = copy site
  unhindered.settle()

  newcomer = each("b", "d")
  for turn in 0..20 {
    // The network works for the last few turns.
    unreachable = names.filter(_ => turn < 14 and rng.chance(0.5))
    before = width_of(site, newcomer)
    for name in names { jolt(edit site, name, rng.below(2)) }
    _ = site.exchange_after(if turn < 14 and rng.chance(0.5) { 1m } else { 5s }, unreachable)
    if width_of(site, newcomer) >= width_of(unhindered, newcomer) { break }
    expect width_of(site, newcomer) >= before
  }

  expect width_of(site, newcomer) >= width_of(unhindered, newcomer)
}

test "newcomers that never answer cost the others no more than if they had taken their widths" (
  seed: Int,
) {
  var rng = random.new(seed)
  var late = with_newcomers(edit rng), early = copy late
  early.settle()
  dead: List<Text> = ["b", "d"]
  for name in dead { early.start(name, 0, started + 1s) }
  _ = late.exchange_after(0s, dead)
  compare_periods(edit late, edit early, dead, edit rng)
}
