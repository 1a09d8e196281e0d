// Checks one coordinator for many groups against a coordinator for each, over a network that
// delays, repeats, reorders and loses their messages.

import random
import tolerances { Coordinator, Options, Percent, Report, Resize, Source, Sum, Width }
import ./site { Site, started }

// The site's coordinator has all of the sums.
data Trial {
  site: Site,
  alone: List<Coordinator>,
  reports: List<Report> = [],
  resizes: List<Resize> = [],
  has_floors: Bool = false,
}

fn has_source(sums: [Sum], name: Str) -> Bool {
  sums.any(sum => sum.sources.any(each => each == name))
}

// Finds the groups slowly, with each one's sums in their first order.
fn plain_groups(sums: [Sum]) -> List<List<Sum>> {
  var groups = List<List<Sum>>()
  for first in sums {
    if groups.any(group => group.has(first)) { continue }
    var joined: List<Sum> = [first]
    for _ in sums {
      joined = sums.filter(sum => sum == first or sum.sources.any(name => has_source(joined, name)))
    }

    groups.push(joined)
  }

  groups
}

// The sums are about equally tight, and at times too wide for a float to tell apart, since other
// groups mustn't affect how a tie is broken.
fn nearly_tied_sums(edit rng: random.Rng) -> List<Sum> {
  share = if rng.chance(0.7) { 30 } else { 1 << 60 }
  var sums = List<Sum>()
  for at in 0..rng.between(1, 12) {
    district = rng.below(3)
    var names = List<Text>.filled_by(7, each => "meter {district}.{each}")
    rng.shuffle(edit names)
    names.truncate(rng.below(7))
    allowance = share * names.size + rng.below(20)
    sums.push(Sum { name: "sum {at}", sources: names, allowance })
  }

  sums
}

fn random_options(edit rng: random.Rng) -> Options {
  Options {
    period: 6s,
    min_updates_per_source: u32(rng.below(4)),
    shrink_percent: Percent(rng.between(0, 100)),
    retry: 3s,
  }
}

fn Trial.new(sums: [Sum], options: Options) -> Trial {
  alone = plain_groups(sums).map(group => Coordinator.new(group, started, options))
  Trial { site: Site.new(sums, options), alone }
}

fn Trial.own_coordinator(self, source: Str) -> edit Coordinator {
  @alone.first_where(each => has_source(each.sums, source)) else panic("a known source")
}

fn Trial.tick(edit self, wait: Duration) {
  sent = @site.tick_after(wait)
  for edit own in @alone {
    expected = own.tick(@site.now)
    expect sent.filter(resize => has_source(own.sums, resize.source)) == expected
    for sum in own.sums {
      expect @site.coordinator.range(sum.name) == own.range(sum.name)
    }
  }

  @resizes.append(sent)
}

fn Trial.set_floor(edit self, name: Str, floor: Width) {
  @own_coordinator(name).set_floor(name, floor) catch :floors_too_wide(_) {
    expect @site.coordinator.set_floor(name, floor) fails :floors_too_wide(_)
    return
  }

  @site.coordinator.set_floor(name, floor)
}

fn Trial.stir(edit self, name: Str, edit rng: random.Rng) {
  edit source = @site.sources[name]
  match rng.below(100) {
    0 => {
      source = Source.new(name, 0, source.latest_report.stamp.started + 1s)
      @reports.push(source.latest_report)
    }
    1..=2 => {
      cost = u32(rng.below(4))
      @site.coordinator.set_cost(name, cost)
      @own_coordinator(name).set_cost(name, cost)
    }
    3..=6 if @has_floors => @set_floor(name, rng.below(50))
    else => if source.observe(rng.below(300)) is some(report) { @reports.push(report) }
  }
}

// Returns the messages that arrive now. Each may also arrive later, whether it does so now or not.
fn arrivals<T: Copy + Owned>(edit in_flight: List<T>, edit rng: random.Rng) -> List<T> {
  rng.shuffle(edit in_flight)
  arriving = in_flight.filter(_ => rng.chance(0.7))
  in_flight.retain(_ => rng.chance(0.3))
  arriving
}

fn Trial.carry_messages(edit self, edit rng: random.Rng) {
  for resize in arrivals(edit @resizes, edit rng) {
    @reports.push(@site.sources[resize.source].receive(resize))
  }

  for report in arrivals(edit @reports, edit rng) {
    if not has_source(@site.coordinator.sums, report.source) {
      expect @site.coordinator.receive(report) fails :unknown_source(_)
      continue
    }

    @site.coordinator.receive(report)
    @own_coordinator(report.source).receive(report)
  }
}

test "a group starts with the same widths as it would alone" (seed: Int) {
  var rng = random.new(seed)
  for _ in 0..10 {
    var trial = Trial.new(nearly_tied_sums(edit rng), Options {})
    trial.tick(0s)
  }
}

test "a group gets the same Resizes and answers as it would from a coordinator of its own" (
  seed: Int,
) {
  set_time_limit(120s)
  var rng = random.new(seed)
  sums = nearly_tied_sums(edit rng)
  var trial = Trial.new(sums, random_options(edit rng))
  trial.has_floors = each(false, true)
  restlessness = trial.site.sources.map((name, _) => (name, rng.float().powi(2)))
  for _ in 0..60 {
    for (name, chance) in restlessness {
      if rng.chance(chance) { trial.stir(name, edit rng) }
    }

    trial.tick(1s * rng.below(4))
    trial.carry_messages(edit rng)
  }
}

// Gives one district new sums. Each has a coordinator of its own, and the others' aren't told.
fn Trial.change_district(edit self, district: Int, edit rng: random.Rng) {
  sums = nearly_tied_sums(edit rng)
    .filter(sum => sum.sources.any(name => name.starts_with("meter {district}.")))
    .map(sum => Sum { ..sum, name: "{sum.name} of {district}" })
  @alone[district].set_sums(sums) catch :floors_too_wide(_) {
    expect @site.coordinator.set_sums(sums) fails :floors_too_wide(_)
    return
  }

  var order: List<Int> = [0, 1, 2]
  rng.shuffle(edit order)
  @site.coordinator.set_sums(order.flat_map(at => copy @alone[at].sums))
  for name in sums.flat_map(sum => copy sum.sources) {
    if not @site.sources.has(name) { @site.sources[name] = Source.new(name, 0, started) }
  }
}

test "a group gets the same Resizes and answers however the others are changed" (seed: Int) {
  set_time_limit(120s)
  var rng = random.new(seed)
  options = random_options(edit rng)
  alone = List.filled(3, Coordinator.new([], started, options))
  var trial = Trial { site: Site.new([], options), alone }
  trial.has_floors = each(false, true)
  for _ in 0..80 {
    while rng.chance(0.2) { trial.change_district(rng.below(3), edit rng) }
    for name in trial.site.sources.keys() {
      if has_source(trial.site.coordinator.sums, name) and rng.chance(0.5) {
        trial.stir(name, edit rng)
      }
    }

    trial.tick(1s * rng.below(4))
    trial.carry_messages(edit rng)
  }
}
