// Checks the rules from outside, while the sources and coordinators all act at once over a
// network that delays, repeats, reorders and loses their messages.

import random
import tolerances { Coordinator, Options, Report, Resize, Source, Sum }
import ./site { answer, started }

const names: List<Text> = ["a", "b", "c", "d", "e"]

type Allowance = Int where 0 <= it <= 200
type Shrink = Int where 0 <= it <= 100

// A running coordinator, and what's known of it from the messages alone: each source's newest
// report that has arrived, and the resizes sent since the one that the source last acknowledged.
data Monitor {
  sums: List<Sum>,
  started: Moment,
  coordinator: Coordinator,
  arrived: Map<Text, Report> = Map(),
  open_offers: Map<Text, List<Resize>> = Map(),
  // When each source was last sent a Resize, and those that an earlier run has reported for since.
  last_sent: Map<Text, MonotonicTime> = Map(),
  prompted: Set<Text> = Set(),
  // The new or changed sums that haven't yet been seen to be in force.
  pending: List<Sum> = [],
  // The offers that were open when their sources were retired.
  lapsed_offers: List<Resize> = [],
  floors: Map<Text, Int> = Map(),
}

data World {
  allowances: [Allowance; 3],
  options: Options,
  // How many coordinators may run at once. The last one in `monitors` is the newest.
  most_running: Int,
  monitors: List<Monitor> = [],
  sources: List<Source>,
  now: MonotonicTime,
  restarts: Int = 0,
  // Whether a source may restart with its clock set back. It never gives the same time twice.
  has_bad_clocks: Bool = false,
  source_starts: Set<Moment> = Set.of([started]),
  has_changes: Bool = false,
  has_floors: Bool = false,
  // Every message ever sent, since a copy of any of them may still turn up.
  reports: List<Report> = [],
  resizes: List<Resize> = [],
}

fn World.new(allowances: [Allowance; 3], shrink: Shrink, most_running: Int) -> World {
  var world = World {
    allowances,
    options: Options { period: 10s, min_updates_per_source: 0, shrink_percent: shrink, retry: 3s },
    most_running,
    sources: names.map(name => Source.new(name, 0, started)),
    now: Clock.monotonic(),
  }

  world.start_coordinator()
  world
}

fn position(name: Str) -> Int {
  names.find_where(each => each == name) else panic("a known name")
}

fn World.move(edit self, at: Int, change: Int) {
  edit source = @sources[at]
  band = source.band()
  value = source.value + change
  report = source.observe(value)
  expect (report is none) == (band.low <= value <= band.high)
  if report is some(sent) { @reports.push(sent) }
}

fn World.tick(edit self, at: Int) {
  @now += 1s
  edit monitor = @monitors[at]
  sent = monitor.coordinator.tick(@now)
  monitor.check_repeats(sent, @now - @options.retry)
  for resize in sent {
    expect monitor.lists(resize.source)

    // A rival can keep a source from being sent the first width that it holds until much later.
    if @most_running == 1 and resize.width > monitor.offered(resize.source) {
      expect not monitor.pending.any(sum => sum.sources.has(resize.source))
    }

    if @most_running == 1 and monitor.open_offers.get(resize.source)?.last() is some(last) {
      expect resize.width >= min(last.width, monitor.floor(resize.source))
    }

    monitor.open_offers.get_or_insert(resize.source, []).push_unique(resize)
    monitor.last_sent[resize.source] = @now
    _ = monitor.prompted.swap_remove(resize.source)
    @resizes.push(resize)
  }
}

// A prompt is served as soon as it's due, and nothing else repeats a Resize that was acknowledged.
fn Monitor.check_repeats(self, sent: [Resize], one_retry_ago: MonotonicTime) {
  for name, newest in @arrived {
    has_gone_over = newest.acknowledges is some(stamp) and stamp.started > @started
    is_too_soon = @last_sent.get(name) is some(last) and last > one_retry_ago
    is_owed = @prompted.has(name) and not is_too_soon and not has_gone_over
    if sent.first_where(resize => resize.source == name) is some(resize) {
      expect not has_gone_over and (is_owed or newest.acknowledges != resize.stamp)
    } else {
      expect not is_owed
    }
  }
}

// Only a bad clock can get a source superseded.
fn World.deliver_resize(edit self, resize: Resize) {
  edit source = @sources[position(resize.source)]
  @reports.push(if @has_bad_clocks { answer(edit source, resize) } else { source.receive(resize) })
}

fn Monitor.lists(self, name: Str) -> Bool {
  @sums.any(sum => sum.sources.any(each => each == name))
}

// The widest band that a source has been offered and hasn't given up.
fn Monitor.offered(self, name: Str) -> Int {
  offers = @open_offers.get(name) else return 0
  offers.map(each => each.width).max() else 0
}

fn Monitor.floor(self, name: Str) -> Int { @floors.get(name) else 0 }

fn Monitor.above_floors(self, sum: Sum) -> Int {
  sum.allowance - sum.sources.sum(name => @floor(name))
}

fn Monitor.set_floor(edit self, name: Text, floor: Int) {
  if not @lists(name) {
    expect @coordinator.set_floor(name, floor) fails :unknown_source(_)
  } else if @sums.any(sum => sum.sources.has(name) and floor > @floor(name) + @above_floors(sum)) {
    expect @coordinator.set_floor(name, floor) fails :floors_too_wide(_)
  } else {
    @coordinator.set_floor(name, floor)
    @floors[name] = floor
  }
}

// Drops one sum or gives it other sources and another allowance, and forgets any retired sources.
fn Monitor.change(edit self, edit rng: random.Rng) {
  name = ["all", "left", "right"][rng.below(3)]
  @sums.retain(sum => sum.name != name)
  @pending.retain(sum => sum.name != name)
  if rng.chance(0.8) {
    var sum = Sum { name, sources: names.filter(_ => rng.chance(0.5)), allowance: rng.below(200) }
    if @above_floors(sum) < 0 {
      expect @coordinator.set_sums(@sums + [sum]) fails :floors_too_wide(_)
      sum.allowance -= @above_floors(sum)
    }

    @sums.insert(rng.below(@sums.size + 1), sum)
    @pending.push(sum)
  }

  @coordinator.set_sums(@sums)
  for retired in names.filter(each => not @lists(each)) {
    _ = @arrived.swap_remove(retired)
    _ = @last_sent.swap_remove(retired)
    _ = @prompted.swap_remove(retired)
    _ = @floors.swap_remove(retired)
    @lapsed_offers.append(@open_offers.swap_remove(retired) else [])
  }
}

// Whether a report is of a band that this coordinator has given since the source last joined.
fn Monitor.gave(self, report: Report) -> Bool {
  report.acknowledges?.started == @started
    and not @lapsed_offers.any(
      each => each.stamp == report.acknowledges and each.source == report.source
    )
}

fn Monitor.deliver(edit self, report: Report) {
  if not @lists(report.source) {
    expect @coordinator.receive(report) fails :unknown_source(_)
    return
  }

  if report.acknowledges is some(stamp) and stamp.started > @started {
    expect @coordinator.receive(report) fails :not_assigned(_)
  } else {
    @coordinator.receive(report)
    if @arrived.get(report.source) is some(newest) and newest.run().is_after(report.run()) {
      @prompted.add(report.source)
    }
  }

  if @arrived.get(report.source) is some(newest) and not report.is_after(newest) { return }

  @arrived[report.source] = report
  if report.acknowledges is some(stamp) and edit @open_offers.get(report.source) is some(offers) {
    offers.retain(offer => not stamp.is_after(offer.stamp))
  }
}

fn World.next_start(edit self) -> Moment {
  @restarts += 1
  started + 1s * @restarts
}

fn World.restart_source(edit self, at: Int, edit rng: random.Rng) {
  value = rng.between(-500, 500)
  set_back = if @has_bad_clocks { 1s * rng.below(10) } else { 0s }
  var start = @next_start() - set_back
  while @source_starts.has(start) { start += 1ms }
  @source_starts.add(start)
  @sources[at] = Source.new(names[at], value, start)
  @reports.push(@sources[at].latest_report)
}

// Each one has other allowances, so that its predecessor's bands may be too wide for it.
fn World.start_coordinator(edit self) {
  start = @next_start()
  sums: List<Sum> = [
    Sum { name: "all", sources: names, allowance: @allowances[@restarts % 3] },
    Sum { name: "left", sources: ["a", "b", "c"], allowance: @allowances[(@restarts + 1) % 3] },
    Sum { name: "right", sources: ["c", "d"], allowance: @allowances[(@restarts + 2) % 3] },
  ]

  coordinator = Coordinator.new(sums, start, @options)
  @monitors.push(Monitor { sums, started: start, coordinator })
  if @monitors.size > @most_running { _ = @monitors.remove(0) }
}

// Picks one of the last few messages, or now and then one from long ago.
fn pick(edit rng: random.Rng, count: Int) -> Int {
  count - 1 - rng.below(if rng.chance(0.1) { count } else { min(count, 6) })
}

fn World.step(edit self, edit rng: random.Rng) {
  at = rng.below(names.size)
  monitor = rng.below(@monitors.size)
  if @has_changes and rng.chance(0.01) {
    @monitors[monitor].change(edit rng)
    return
  }

  if @has_floors and rng.chance(0.02) {
    @monitors[monitor].set_floor(names[at], rng.below(60))
    return
  }

  match rng.below(1000) {
    0 => @start_coordinator()
    1..=5 => @restart_source(at, edit rng)
    6..=99 => @tick(monitor)
    100..=249 => @move(at, rng.between(-10 * at, 10 * at))
    250..=499 => if not @resizes.is_empty() {
      @deliver_resize(@resizes[pick(edit rng, @resizes.size)])
    }
    else => if not @reports.is_empty() {
      @monitors[monitor].deliver(@reports[pick(edit rng, @reports.size)])
    }
  }
}

fn World.check(edit self) {
  for edit monitor in @monitors {
    monitor.pending = monitor.pending.filter(sum => {
      fits = @most_running == 1 and sum.sources.sum(name => monitor.offered(name)) <= sum.allowance
      not fits and monitor.coordinator.range(sum.name) is none
    })
  }

  for monitor in @monitors {
    for sum in monitor.sums { @check_sum(monitor, sum) }
  }
}

fn World.check_sum(self, monitor: Monitor, sum: Sum) {
  is_waiting = not monitor.coordinator.waiting_for(sum.name).is_empty()
  expect is_waiting == (monitor.coordinator.range(sum.name) is none)
  if monitor.pending.has(sum) { return }
  expect sum.sources.sum(name => monitor.offered(name)) <= sum.allowance

  members = sum.sources.map(name => @sources[position(name)].latest_report)
  given = members.filter(report => monitor.gave(report))
  expect given.sum(report => report.width) <= sum.allowance

  range = monitor.coordinator.range(sum.name) else return
  expect range.width() <= sum.allowance

  // Only a coordinator that's running beside this one can give a band that it doesn't know of.
  if @most_running == 1 { expect members.sum(report => report.width) <= sum.allowance }

  bands = sum.sources.map(name => monitor.arrived[name].band())
  expect range.low == bands.sum(band => band.low) and range.high == bands.sum(band => band.high)
  if members.all(report => monitor.arrived[report.source] == report) {
    expect range.low <= @true_total(sum) <= range.high
  }
}

fn World.true_total(self, sum: Sum) -> Int {
  sum.sources.sum(name => @sources[position(name)].value)
}

// Lets the network work for a while, with the values standing still.
fn World.heal(edit self) {
  for _ in 0..30 {
    delivered = @resizes.size
    for at in 0..@monitors.size { @tick(at) }
    for at in delivered..@resizes.size { @deliver_resize(@resizes[at]) }
    for edit monitor in @monitors {
      for source in @sources { monitor.deliver(source.latest_report) }
    }

    @check()
  }
}

fn World.run(edit self, seed: Int) {
  var rng = random.new(seed)
  for _ in 0..1500 {
    @step(edit rng)
    @check()
  }

  @heal()
  newest = @monitors.last() else panic("one is always running")
  for sum in newest.sums {
    expect newest.coordinator.range(sum.name) is some(range) and range.has(@true_total(sum))
  }

  for name, floor in newest.floors { expect @sources[position(name)].band().width() >= floor }
  for edit monitor in @monitors { expect monitor.coordinator.tick(@now + 1h).is_empty() }
}

test "the rules hold at every step, and every sum is answered once the network heals" (
  seed: Int,
  allowances: [Allowance; 3],
  shrink: Shrink,
) {
  set_time_limit(120s)
  var world = World.new(allowances, shrink, 1)
  world.run(seed)
}

test "they hold for each of three coordinators that run at once, and the newest wins" (
  seed: Int,
  allowances: [Allowance; 3],
  shrink: Shrink,
) {
  set_time_limit(120s)
  var world = World.new(allowances, shrink, 3)
  for _ in 0..2 { world.start_coordinator() }
  world.run(seed)
}

test "they hold when clocks are set back, and every sum comes right once the network heals" (
  seed: Int,
  allowances: [Allowance; 3],
  shrink: Shrink,
  has_rivals: Bool,
) {
  set_time_limit(120s)
  var world = World.new(allowances, shrink, if has_rivals { 3 } else { 1 })
  world.has_bad_clocks = true
  for _ in 1..world.most_running { world.start_coordinator() }
  world.run(seed)
}

test "they hold while the sums change, and sources are retired and return" (
  seed: Int,
  allowances: [Allowance; 3],
  shrink: Shrink,
  has_rivals: Bool,
) {
  set_time_limit(120s)
  var world = World.new(allowances, shrink, if has_rivals { 3 } else { 1 })
  world.has_changes = true
  for _ in 1..world.most_running { world.start_coordinator() }
  world.run(seed)
}

test "they hold while floors are set too, and each source has its floor once the network heals" (
  seed: Int,
  allowances: [Allowance; 3],
  shrink: Shrink,
  has_rivals: Bool,
) {
  set_time_limit(120s)
  var world = World.new(allowances, shrink, if has_rivals { 3 } else { 1 })
  world.has_changes = true
  world.has_floors = true
  for _ in 1..world.most_running { world.start_coordinator() }
  world.run(seed)
}
