// Checks the widths after random changes and floors against a slow model.

import random
import tolerances { Options, Sum }
import ./site { Site, jolt, punctual }

// From one list to the next, sources join and leave, and an allowance may be as low as 0.
fn sums_of_any_sources(edit rng: random.Rng) -> List<Sum> {
  var sums = List<Sum>()
  for at in 0..rng.below(5) {
    var names = List<Text>.filled_by(8, each => "meter {each}")
    rng.shuffle(edit names)
    names.truncate(rng.below(8))
    sums.push(Sum { name: "sum {at}", sources: names, allowance: rng.below(400) })
  }

  rng.shuffle(edit sums)
  sums
}

// The widths of the sources that are listed, in the order that they're first named.
fn listed_widths(site: Site) -> Map<Text, Int> {
  var widths = Map<Text, Int>()
  for sum in site.coordinator.sums {
    for name in sum.sources { widths[name] = site.sources[name].latest_report.width }
  }

  widths
}

// Shares `room` in proportion to the amounts, if they total more. Ties go by their order.
fn scaled(amounts: Map<Text, Int>, room: Int) -> Map<Text, Int> {
  total = amounts.values().sum()
  if total <= room { return amounts }

  names = amounts.keys()
  var shares = Map.of(names, name => (name, room * amounts[name] / total))
  in_turn = names.sorted_by(name => (-(room * amounts[name] % total), -amounts[name]))
  for name in in_turn {
    if shares.values().sum() < room and room * amounts[name] % total > 0 { shares[name] += 1 }
  }

  shares
}

// Works out from README.md and NOTES.md alone how the wanted widths are made to fit.
fn fitted(
  wanted: Map<Text, Int>,
  newcomers: [Text],
  floors: Map<Text, Int>,
  sums: [Sum],
) -> Map<Text, Int> {
  var after = copy wanted
  for sum in sums {
    names = wanted.keys().filter(name => sum.sources.has(name))
    kept = Map.of(names, name => (name, min(wanted[name], floors.get(name) else 0)))
    var rest = sum.allowance - kept.values().sum()
    for is_new in [true, false] {
      served = names.filter(name => newcomers.has(name) == is_new)
      for name, share in scaled(Map.of(served, each => (each, wanted[each] - kept[each])), rest) {
        after[name] = min(after[name], kept[name] + share)
        rest -= share
      }
    }
  }

  after
}

// The widths that are planned by a change.
fn expected_widths(before: Map<Text, Int>, floors: Map<Text, Int>, sums: [Sum]) -> Map<Text, Int> {
  starting = listed_widths(Site.connected(sums))
  wanted = Map.of(starting.keys(), name => (name, before.get(name) else starting[name]))
  fitted(wanted, starting.keys().filter(name => not before.has(name)), floors, sums)
}

// The widths that are planned by a tick that ends no period.
fn raised_widths(before: Map<Text, Int>, floors: Map<Text, Int>, sums: [Sum]) -> Map<Text, Int> {
  wanted = Map.of(before.keys(), name => (name, max(before[name], floors.get(name) else 0)))
  fitted(wanted, [], floors, sums)
}

fn do_floors_fit(floors: Map<Text, Int>, sums: [Sum]) -> Bool {
  sums.all(sum => sum.sources.sum(name => floors.get(name) else 0) <= sum.allowance)
}

data Model { site: Site, planned: Map<Text, Int> = Map(), floors: Map<Text, Int> = Map() }

fn Model.new() -> Model {
  Model { site: Site.new([], Options { ..punctual, shrink_percent: 40 }) }
}

fn Model.change(edit self, sums: [Sum]) {
  if not do_floors_fit(@floors, sums) {
    expect @site.coordinator.set_sums(sums) fails :floors_too_wide(_)
    return
  }

  @site.change(sums)
  @planned = expected_widths(@planned, @floors, sums)
  @floors.retain((name, _) => @planned.has(name))
}

fn Model.set_floor(edit self, name: Str, floor: Int) {
  var floors = copy @floors
  floors[name] = floor
  if not do_floors_fit(floors, @site.coordinator.sums) {
    expect @site.coordinator.set_floor(name, floor) fails :floors_too_wide(_)
    return
  }

  @site.coordinator.set_floor(name, floor)
  @floors = floors
}

// Some Resizes are lost, which leaves the plan part done.
fn Model.tick(edit self, edit rng: random.Rng) {
  @planned = raised_widths(@planned, @floors, @site.coordinator.sums)
  _ = @site.exchange_losing(0s, _ => not rng.chance(0.7))
}

fn Model.check_settled(edit self) {
  @site.settle(5s)
  expect listed_widths(@site) == @planned
  for sum in @site.coordinator.sums { expect @site.coordinator.range(sum.name) is not none }
}

// A period makes the widths uneven, but leaves each source its floor.
fn Model.end_period(edit self, edit rng: random.Rng) {
  for name, _ in @planned { jolt(edit @site, name, rng.below(4)) }
  @site.settle(1m)
  @planned = listed_widths(@site)
  for name, floor in @floors { expect @planned[name] >= floor }
}

test "widths come to what the changes planned, however many there were between ticks" (seed: Int) {
  var rng = random.new(seed), model = Model.new()
  for _ in 0..8 {
    for _ in 0..rng.between(1, 3) {
      model.change(sums_of_any_sources(edit rng))
      for _ in 0..rng.below(3) { model.tick(edit rng) }
    }

    model.check_settled()
    model.end_period(edit rng)
  }
}

test "widths come to what was planned, in whatever order floors, changes and ticks come" (
  seed: Int,
) {
  var rng = random.new(seed), model = Model.new()
  for _ in 0..8 {
    for _ in 0..rng.below(12) {
      match rng.below(4) {
        0 => model.change(sums_of_any_sources(edit rng))
        1 => model.tick(edit rng)
        else => if rng.choice(model.planned.keys()) is some(name) {
          model.set_floor(name, rng.below(100))
        }
      }
    }

    model.tick(edit rng)
    model.check_settled()
    model.end_period(edit rng)
  }
}
