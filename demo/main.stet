// Watches a field of meters for two simulated hours, first with even bands and then with adaptive
// ones, and counts every message in both directions. One meter in 20 is restless, and half way
// through, others take their turn.
//
// Its optional argument is the number of meters.

import random
import tolerances { Coordinator, Options, Resize, Source, Sum }

const seconds = 7200
const meters_per_district = 100

data Traffic { changes: Int = 0, updates: Int = 0, resizes: Int = 0, answers: Int = 0 }

data Field {
  sums: List<Sum>,
  coordinator: Coordinator,
  meters: Map<Text, Source>,
  traffic: Traffic = Traffic {},
}

// Each meter is in its district's sum, and in a total that's tighter than the districts together.
fn Field.new(size: Size, options: Options) -> Field {
  names = List<Text>.filled_by(size, at => "meter {at}")
  var sums: List<Sum> = [Sum { name: "total", sources: names, allowance: 40 * size }]
  for district in names.chunks(meters_per_district) {
    sums.push(Sum {
      name: "district {sums.size}",
      sources: district,
      allowance: 50 * district.size,
    })
  }

  started = Clock.now()
  var coordinator = Coordinator.new(sums, started, options), meters = Map<Text, Source>()
  for name in names {
    meters[name] = Source.new(name, 10_000, started)
    coordinator.receive(meters[name].latest_report)
  }

  Field { sums, coordinator, meters, traffic: Traffic { answers: size } }
}

// Moves every meter one step of a random walk.
fn Field.wander(edit self, restless: Int, edit rng: random.Rng) {
  var at = 0
  for _, edit meter in @meters {
    reach = if at % 20 == restless { 40 } else { 1 }
    step = rng.below(2 * reach + 1) - reach
    if step != 0 { @traffic.changes += 1 }
    if meter.observe(meter.value + step) is some(report) {
      @coordinator.receive(report)
      @traffic.updates += 1
    }

    at += 1
  }
}

fn Field.deliver(edit self, resizes: [Resize]) {
  for resize in resizes { @coordinator.receive(@meters[resize.source].receive(resize)) }
  @traffic.resizes += resizes.size
  @traffic.answers += resizes.size
}

fn Field.is_accurate(self, sum: Sum) -> Bool {
  range = @coordinator.range(sum.name) else return false
  range.has(sum.sources.sum(name => @meters[name].value)) and range.width() <= sum.allowance
}

data Inaccurate { sum: Text, second: Int }

fn watch(size: Size, options: Options) -> Traffic {
  var field = Field.new(size, options), rng = random.new(1)
  start = Clock.monotonic()
  for second in 0..seconds {
    resizes = field.coordinator.tick(start + 1s * second)
    field.deliver(resizes)
    field.wander(if second < seconds / 2 { 0 } else { 7 }, edit rng)
    if second % 60 == 0 and field.sums.first_where(sum => not field.is_accurate(sum)) is some(sum) {
      fail Inaccurate { sum: sum.name, second }
    }
  }

  field.traffic
}

fn print_row(title: Str, messages: Int, note: Str = "") {
  Console.print("{title.pad_end(16)}{messages.with_commas().pad_start(12)}{note}")
}

fn print_traffic(title: Str, traffic: Traffic) {
  upkeep = traffic.resizes + traffic.answers
  print_row(title, traffic.updates + upkeep, "  ({upkeep.with_commas()} of them to set bands)")
}

fn main() -> u8 {
  size = match Env.args() {
    [] => 2000
    [argument] if argument.to_int() is some(count) and Size.of(count) is some(meters) => meters
    else => {
      Log.line("usage: demo [NUMBER OF METERS]")
      return 2
    }
  }

  even = watch(size, Options { shrink_percent: 0 })
  adaptive = watch(size, Options {})
  Console.print("Messages for {size.with_noun("meter", "meters")} in two hours:")
  print_row("every change", even.changes)
  print_traffic("even bands", even)
  print_traffic("adaptive bands", adaptive)
  0
}
