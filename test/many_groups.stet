// Ticks for 100,000 sources in 50,000 pairs shouldn't take much longer than when a total joins the
// pairs into one group, even though all of their periods end at once.

import tolerances { Coordinator, Source, Sum }

const size = 100_000

// If each group's work grew with the number of groups, it would take thousands of times as long.
const most_slowdown = 10

data TooSlow { joined: Duration, apart: Duration }
data WrongCount { expected: Size, sent: Size }

// Times five ticks. The periods are stretched, then end, and then hand their width over. Then
// floors are planned, and take that width back. Each is the best of several tries, since the
// machine may be busy.
fn tick_times(names: [Text], sums: [Sum]) -> [Duration; 5] {
  started = Clock.now()
  var coordinator = Coordinator.new(sums, started), now = Clock.monotonic()
  var sources = Map.of(names, name => (name, Source.new(name, 0, started)))
  for _, source in sources { coordinator.receive(source.latest_report) }
  _ = exchange(edit coordinator, edit sources, now, size)

  var best = [1h; 5]
  for _ in 0..8 {
    now += 1m
    best[0] = min(best[0], exchange(edit coordinator, edit sources, now, 0))
    for pair in names.chunks(2) {
      edit restless = sources[pair[0]]
      for _ in 0..8 { _ = restless.observe(restless.value + 10_000) }
      coordinator.receive(restless.latest_report)
      coordinator.set_floor(pair[1], 0)
    }

    for at in 1..3 {
      best[at] = min(best[at], exchange(edit coordinator, edit sources, now, size / 2))
    }

    for pair in names.chunks(2) { coordinator.set_floor(pair[1], 500) }
    for at in 3..5 {
      best[at] = min(best[at], exchange(edit coordinator, edit sources, now, size / 2))
    }
  }

  best
}

// Ticks, delivers the Resizes, and returns how long the tick took.
fn exchange(
  edit coordinator: Coordinator,
  edit sources: Map<Text, Source>,
  now: MonotonicTime,
  expected: Size,
) -> Duration {
  start = Clock.monotonic()
  resizes = coordinator.tick(now)
  taken = Clock.monotonic() - start
  if resizes.size != expected { fail WrongCount { expected, sent: resizes.size } }
  for resize in resizes { coordinator.receive(sources[resize.source].receive(resize)) }
  taken
}

fn main() {
  names = List<Text>.filled_by(size, at => "source {at}")
  var sums = List<Sum>()
  for pair in names.chunks(2) {
    sums.push(Sum { name: "pair {sums.size}", sources: pair, allowance: 1000 })
  }

  apart = tick_times(names, sums)
  sums.push(Sum { name: "total", sources: names, allowance: 500 * size })
  for at, joined in tick_times(names, sums) {
    if apart[at] > joined * most_slowdown { fail TooSlow { joined, apart: apart[at] } }
  }
}
