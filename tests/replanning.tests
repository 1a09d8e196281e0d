// Checks the widths after random changes against a slow model.

import random
import tolerances { Options, Sum }
import ./site { Site, jolt }

fn random_sums(edit rng: random.Rng) -> List<Sum> {
  var sums = List<Sum>()
  for at in 0..rng.below(5) {
    var names = List<Text>.filled_by(8, each => "meter {each}")
    rng.shuffle(edit names)
    names.truncate(rng.below(8))
    sums.push(Sum { name: "sum {at}", sources: names, allowance: rng.below(400) })
  }

  rng.shuffle(edit sums)
  sums
}

// The widths of the sources that are listed, in the order that they're first named.
fn listed_widths(site: Site) -> Map<Text, Int> {
  var widths = Map<Text, Int>()
  for sum in site.coordinator.sums {
    for name in sum.sources { widths[name] = site.sources[name].latest_report.width }
  }

  widths
}

// Works out the widths after a change from NOTES.md alone.
fn expected_widths(before: Map<Text, Int>, sums: [Sum]) -> Map<Text, Int> {
  starting = listed_widths(Site.connected(sums))
  var after = Map.of(starting.keys(), name => (name, before.get(name) else starting[name]))
  for sum in sums {
    stayers = starting.keys().filter(name => sum.sources.has(name) and before.has(name))
    rest =
      sum.allowance - sum.sources.sum(name => if before.has(name) { 0 } else { starting[name] })
    total = stayers.sum(name => before[name])
    if total <= rest { continue }

    odd_units = rest - stayers.sum(name => rest * before[name] / total)
    in_turn = stayers.sorted_by(name => (2 * (rest * before[name] % total) < total, -before[name]))
    var given = 0
    for name in in_turn {
      extra = if given < odd_units and rest * before[name] % total > 0 { 1 } else { 0 }
      given += extra
      after[name] = min(after[name], rest * before[name] / total + extra)
    }
  }

  after
}

test "widths come to what the changes planned, however many there were between ticks" (seed: Int) {
  var rng = random.new(seed), planned = Map<Text, Int>()
  var site = Site.new([], Options { min_updates_per_source: 0, shrink_percent: 40 })
  for _ in 0..8 {
    for _ in 0..rng.between(1, 3) {
      sums = random_sums(edit rng)
      site.change(sums)
      planned = expected_widths(planned, sums)

      // The plan is left part done.
      for _ in 0..rng.below(3) {
        for resize in site.tick_after(0s) {
          if rng.chance(0.7) { site.deliver(resize) }
        }
      }
    }

    site.settle(5s)
    expect listed_widths(site) == planned
    for sum in site.coordinator.sums { expect site.coordinator.range(sum.name) is not none }

    // A period makes the widths uneven.
    for name, _ in planned { jolt(edit site, name, rng.below(4)) }
    site.settle(1m)
    planned = listed_widths(site)
  }
}
