// Checks the rules from outside, while the sources and the coordinator all act at once over a
// network that delays, repeats, reorders and loses their messages.

import random
import tolerances { Coordinator, Options, Report, Resize, Source, Sum }
import ./site { started }

const names: List<Text> = ["a", "b", "c", "d", "e"]

type Allowance = Int where 0 <= it <= 200
type Shrink = Int where 0 <= it <= 100

data World {
  sums: List<Sum>,
  options: Options,
  coordinator: Coordinator,
  sources: List<Source>,
  now: MonotonicTime,
  restarts: Int = 0,
  // Every message ever sent, since a copy of any of them may still turn up.
  reports: List<Report> = [],
  resizes: List<Resize> = [],
  // What's known from the messages alone: each source's newest report that has arrived, and the
  // resizes that this coordinator has sent since the one that the source last acknowledged.
  arrived: Map<Text, Report> = Map(),
  open_offers: Map<Text, List<Resize>> = Map(),
}

fn World.new(allowances: [Allowance; 3], shrink: Shrink) -> World {
  sums: List<Sum> = [
    Sum { name: "all", sources: names, allowance: allowances[0] },
    Sum { name: "left", sources: ["a", "b", "c"], allowance: allowances[1] },
    Sum { name: "right", sources: ["c", "d"], allowance: allowances[2] },
  ]

  options = Options { period: 10s, min_updates_per_source: 0, shrink_percent: shrink, retry: 3s }
  World {
    coordinator: Coordinator.new(sums, started, options),
    sums,
    options,
    sources: names.map(name => Source.new(name, 0, started)),
    now: Clock.monotonic(),
  }
}

fn position(name: Str) -> Int {
  names.find_where(each => each == name) else panic("a known name")
}

fn World.move(edit self, at: Int, change: Int) {
  edit source = @sources[at]
  band = source.band()
  value = source.value + change
  report = source.observe(value)
  expect (report is none) == (band.low <= value <= band.high)
  if report is some(sent) { @reports.push(sent) }
}

fn World.tick(edit self) {
  @now += 1s
  for resize in @coordinator.tick(@now) {
    @open_offers.get_or_insert(resize.source, []).push_unique(resize)
    @resizes.push(resize)
  }
}

fn World.deliver_resize(edit self, resize: Resize) {
  @reports.push(@sources[position(resize.source)].receive(resize))
}

fn World.deliver_report(edit self, report: Report) {
  @coordinator.receive(report)
  if @arrived.get(report.source) is some(newest) and not report.stamp.is_after(newest.stamp) {
    return
  }

  @arrived[report.source] = report
  if report.acknowledges is some(stamp) and edit @open_offers.get(report.source) is some(offers) {
    offers.retain(offer => not stamp.is_after(offer.stamp))
  }
}

fn World.next_start(edit self) -> Moment {
  @restarts += 1
  started + 1s * @restarts
}

fn World.restart_source(edit self, at: Int, value: Int) {
  @sources[at] = Source.new(names[at], value, @next_start())
  @reports.push(@sources[at].latest_report)
}

fn World.restart_coordinator(edit self) {
  start = @next_start()
  @coordinator = Coordinator.new(@sums, start, @options)
  @arrived.clear()
  @open_offers.clear()
}

// Picks one of the last few messages, or now and then one from long ago.
fn pick(edit rng: random.Rng, count: Int) -> Int {
  count - 1 - rng.below(if rng.chance(0.1) { count } else { min(count, 6) })
}

fn World.step(edit self, edit rng: random.Rng) {
  at = rng.below(names.size)
  match rng.below(1000) {
    0 => @restart_coordinator()
    1..=5 => @restart_source(at, rng.between(-500, 500))
    6..=99 => @tick()
    100..=249 => @move(at, rng.between(-10 * at, 10 * at))
    250..=499 => if not @resizes.is_empty() {
      @deliver_resize(@resizes[pick(edit rng, @resizes.size)])
    }
    else => if not @reports.is_empty() { @deliver_report(@reports[pick(edit rng, @reports.size)]) }
  }
}

fn World.check(self, sum: Sum) {
  // Count each source at the widest that it has been offered and hasn't given up.
  var offered = 0
  for name in sum.sources {
    if @open_offers.get(name) is some(offers) {
      offered += offers.map(each => each.width).max() else 0
    }
  }

  expect offered <= sum.allowance

  range = @coordinator.range(sum.name) else return
  members = sum.sources.map(name => @sources[position(name)].latest_report)
  expect members.sum(report => report.width) <= sum.allowance
  expect range.width() <= sum.allowance

  bands = sum.sources.map(name => @arrived[name].band())
  expect range.low == bands.sum(band => band.low) and range.high == bands.sum(band => band.high)
  if members.all(report => @arrived[report.source] == report) {
    expect range.low <= @true_total(sum) <= range.high
  }
}

fn World.true_total(self, sum: Sum) -> Int {
  sum.sources.sum(name => @sources[position(name)].value)
}

// Lets the network work for a while, with the values standing still.
fn World.heal(edit self) {
  for _ in 0..30 {
    delivered = @resizes.size
    @tick()
    for at in delivered..@resizes.size { @deliver_resize(@resizes[at]) }
    for at in 0..names.size { @deliver_report(@sources[at].latest_report) }
  }
}

test "the rules hold at every step, and every sum is answered once the network heals" (
  seed: Int,
  allowances: [Allowance; 3],
  shrink: Shrink,
) {
  set_time_limit(120s)
  var world = World.new(allowances, shrink), rng = random.new(seed)
  for _ in 0..1500 {
    world.step(edit rng)
    for sum in world.sums { world.check(sum) }
  }

  world.heal()
  for sum in world.sums {
    world.check(sum)
    expect world.coordinator.range(sum.name) is some(range) and range.has(world.true_total(sum))
  }

  expect world.coordinator.tick(world.now + 1h).is_empty()
}
