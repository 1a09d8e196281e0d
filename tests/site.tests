// A coordinator and its sources, joined by a network that delivers everything at once.

import tolerances { Coordinator, Options, Resize, Source, Sum }

pub const started = Moment.from_seconds(100)

pub data Site { coordinator: Coordinator, sources: Map<Text, Source>, now: MonotonicTime }

// Every source starts at 0, and nothing has been sent yet.
pub fn Site.new(sums: [Sum], options: Options = Options {}) -> Site {
  var sources = Map<Text, Source>()
  for sum in sums {
    for name in sum.sources { sources[name] = Source.new(name, 0, started) }
  }

  Site { coordinator: Coordinator.new(sums, started, options), sources, now: Clock.monotonic() }
}

// Returns what the coordinator sends after a while, without delivering it.
pub fn Site.tick_after(edit self, wait: Duration) -> List<Resize> {
  @now += wait
  @coordinator.tick(@now)
}

// Delivers a Resize and its answer.
pub fn Site.deliver(edit self, resize: Resize) {
  @coordinator.receive(@sources[resize.source].receive(resize))
}

// Waits, and then delivers messages until there are none left.
pub fn Site.settle(edit self, wait: Duration = 0s) {
  var resizes = @tick_after(wait)
  while not resizes.is_empty() {
    for resize in resizes { @deliver(resize) }
    resizes = @tick_after(0s)
  }
}

pub fn Site.observe(edit self, name: Str, value: Int) {
  if @sources[name].observe(value) is some(report) { @coordinator.receive(report) }
}

pub fn Site.widths(self) -> List<i128> { @sources.map((_, source) => source.band().width()) }
