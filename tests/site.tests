// A coordinator and its sources, joined by a network that delivers everything at once.

import tolerances { Coordinator, Options, Report, Resize, Source, Sum }

pub const started = Moment.from_ms(5000)

pub const pair = Sum { name: "load", sources: ["a", "b"], allowance: 100 }
pub const trio = Sum { name: "load", sources: ["a", "b", "c"], allowance: 300 }

// No period is stretched.
pub const punctual = Options { min_updates_per_source: 0 }

pub data Site {
  coordinator: Coordinator,
  sources: Map<Text, Source>,
  now: MonotonicTime,
  // Whether a source recovers when it's superseded. Otherwise that fails the test.
  can_recover: Bool = false,
}

// Every source starts at 0, and nothing has been sent yet.
pub fn Site.new(sums: [Sum], options: Options = Options {}) -> Site {
  var sources = Map<Text, Source>()
  for sum in sums {
    for name in sum.sources { sources[name] = Source.new(name, 0, started) }
  }

  Site { coordinator: Coordinator.new(sums, started, options), sources, now: Clock.monotonic() }
}

// Every source's first report has arrived, and it has acknowledged the band from the first tick.
pub fn Site.connected(sums: [Sum], options: Options = Options {}) -> Site {
  var site = Site.new(sums, options)
  for _, source in site.sources { site.coordinator.receive(source.latest_report) }
  _ = site.exchange_after(0s)
  site
}

// Changes the sums. A source that's listed for the first time starts at 0, and its report arrives.
pub fn Site.change(edit self, sums: [Sum]) {
  @coordinator.set_sums(sums)
  for sum in sums {
    for name in sum.sources {
      if not @sources.has(name) { @start(name) }
    }
  }
}

pub fn Site.start(edit self, name: Str, value: Int = 0, clock: Moment = started) {
  @sources[name] = Source.new(name, value, clock)
  @coordinator.receive(@sources[name].latest_report)
}

// Returns what the coordinator sends after a while, without delivering it.
pub fn Site.tick_after(edit self, wait: Duration) -> List<Resize> {
  @now += wait
  @coordinator.tick(@now)
}

// Delivers a Resize and its answer.
pub fn Site.deliver(edit self, resize: Resize) {
  edit source = @sources[resize.source]
  report = if @can_recover { answer(edit source, resize) } else { source.receive(resize) }
  @coordinator.receive(report)
}

// Ticks once after a while, delivers the Resizes that aren't lost, and returns all that were sent.
pub fn Site.exchange_losing(
  edit self,
  wait: Duration,
  is_lost: fn(Resize) -> Bool,
) -> List<Resize> {
  resizes = @tick_after(wait)
  for resize in resizes {
    if not is_lost(resize) { @deliver(resize) }
  }

  resizes
}

// Makes one exchange with all but the dead, and returns the orders that were sent.
pub fn Site.exchange_after(edit self, wait: Duration, dead: [Text] = []) -> List<Text> {
  orders(@exchange_losing(wait, resize => dead.has(resize.source)))
}

// Waits, and then delivers messages until there are none left.
pub fn Site.settle(edit self, wait: Duration = 0s) {
  @now += wait
  while not @exchange_after(0s).is_empty() {}
}

pub fn Site.observe(edit self, name: Str, value: Int) {
  if @sources[name].observe(value) is some(report) { @coordinator.receive(report) }
}

pub fn Site.widths(self) -> List<i128> { @sources.map((_, source) => source.band().width()) }

pub fn width_of(site: Site, name: Str) -> Int { site.sources[name].latest_report.width }

// This is the recovery that README.md shows.
pub fn answer(edit meter: Source, resize: Resize) -> Report {
  meter.receive(resize) catch :superseded(_) { meter.recover(resize) }
}

// Makes a source leave its band, however wide that is.
pub fn jolt(edit site: Site, name: Str, times: Int = 1) {
  for _ in 0..times { site.observe(name, site.sources[name].value + 10_000) }
}

// Sends updates that go to 1,000 and back to 0 by turns.
pub fn swing(edit site: Site, name: Str, times: Int) {
  for turn in 0..times {
    site.observe(name, if turn % 2 == 0 { 1000 } else { 0 })
  }
}

// Ends a period in which only a was restless, and returns b's Resize, which alone hasn't arrived.
pub fn leave_b_owing(edit site: Site) -> Resize {
  swing(edit site, "a", 8)
  late = site.exchange_losing(1m, resize => resize.source == "b")[0]
  expect late.source == "b"
  site.settle()
  late
}

pub fn orders(resizes: [Resize]) -> List<Text> { resizes.map(each => "{each.source}={each.width}") }
