// Takes 50,000 sources through four stages, and checks every answer after each: five periods of
// adapting, a change in which they trade places, a floor for each, and 50,000 newcomers.
//
// Until the last stage there are 1,501 overlapping sums. Each source is in the total, a row and a
// column, and the first is in every sum.

import tolerances { Coordinator, Options, Source, Sum }

const rows = 500
const columns = 1000
const size = 50_000

fn grid(names: [Text]) -> List<Sum> {
  var groups = List<List<Text>>.filled(rows + columns, [names[0]])
  for at in 1..names.size {
    groups[at / (size / rows)].push(names[at])
    groups[rows + at % columns].push(names[at])
  }

  var sums: List<Sum> = [Sum { name: "total", sources: names, allowance: 20 * size }]
  for at, sources in groups {
    sums.push(Sum { name: "group {at}", sources, allowance: (10 + at % 50) * sources.size })
  }

  sums
}

data Inaccurate { sum: Text }
data DidNotAdapt {}
data BelowFloor { source: Text }
data Starved { source: Text }

fn exchange(edit coordinator: Coordinator, edit sources: Map<Text, Source>, now: MonotonicTime) {
  for resize in coordinator.tick(now) {
    coordinator.receive(sources[resize.source].receive(resize))
  }
}

fn check_answers(coordinator: Coordinator, sources: Map<Text, Source>) {
  for sum in coordinator.sums {
    range = coordinator.range(sum.name) else fail Inaccurate { sum: sum.name }
    total = sum.sources.sum(name => sources[name].value)
    if not range.has(total) or range.width() > sum.allowance { fail Inaccurate { sum: sum.name } }
  }
}

fn main() {
  names = List<Text>.filled_by(size, at => "source {at}")
  sums = grid(names)
  started = Clock.now()
  var coordinator = Coordinator.new(sums, started, Options { min_updates_per_source: 0 })
  var sources = Map.of(names, name => (name, Source.new(name, 0, started)))
  var now = Clock.monotonic()
  for period in 1..=5 {
    for _ in 0..3 {
      now += 20s
      exchange(edit coordinator, edit sources, now)
    }

    // One source in seven jumps about, and the rest barely move.
    for at, name in names {
      value = if at % 7 == 1 { 1_000_000 * period } else { period % 2 }
      if sources[name].observe(value) is some(report) { coordinator.receive(report) }
    }

    check_answers(coordinator, sources)
  }

  // With even bands, the restless sources would hold about a seventh of the width.
  widths = sources.map((_, source) => source.band().width())
  var restless: i128 = 0
  for at in 1..size by 7 { restless += widths[at] }
  if 4 * restless < widths.sum() { fail DidNotAdapt {} }

  // The sources trade places, and one exchange brings every changed sum into force.
  coordinator.set_sums(grid(names.reversed()))
  exchange(edit coordinator, edit sources, now)

  check_answers(coordinator, sources)

  // These floors fill the tightest sums. One exchange frees the width, and the next hands it over.
  for name in names { coordinator.set_floor(name, 10) }
  for _ in 0..2 { exchange(edit coordinator, edit sources, now) }

  check_answers(coordinator, sources)
  for name, source in sources {
    if source.band().width() < 10 { fail BelowFloor { source: name } }
  }

  // As many again join one full sum, at a tick that ends the period.
  newcomers = names.map(name => "new {name}")
  coordinator.set_sums([Sum { name: "total", sources: names, allowance: 12 * size }])
  exchange(edit coordinator, edit sources, now)
  coordinator.set_sums([Sum { name: "total", sources: names + newcomers, allowance: 12 * size }])
  for name in newcomers {
    sources[name] = Source.new(name, 0, started)
    coordinator.receive(sources[name].latest_report)
  }

  for _ in 0..2 { exchange(edit coordinator, edit sources, now + 1m) }
  check_answers(coordinator, sources)

  // They share what the floors leave.
  for name in newcomers {
    if sources[name].band().width() != 2 { fail Starved { source: name } }
  }
}
