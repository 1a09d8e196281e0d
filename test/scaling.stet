// A call about one small sum shouldn't take longer because the coordinator has many others.

import tolerances { Coordinator, Sum }

const few = 200
const many = 100_000

// Work that grew with the number of sources would take about 500 times as long.
const most_slowdown = 25

data TooSlow { with_few: Duration, with_many: Duration }

// The sources are in pairs, and all of them are in a total.
fn paired(size: Size) -> Coordinator {
  names = List<Text>.filled_by(size, at => "source {at}")
  var sums: List<Sum> = [Sum { name: "total", sources: names, allowance: 10 * size }]
  for pair in names.chunks(2) {
    sums.push(Sum { name: "pair {sums.size}", sources: pair, allowance: 20 })
  }

  Coordinator.new(sums, Clock.now())
}

// Takes the best of several tries, since the machine may be busy.
fn time_taken(size: Size) -> Duration {
  coordinator = paired(size)
  var best = 1h
  for _ in 0..10 {
    start = Clock.monotonic()
    for _ in 0..2000 {
      if coordinator.waiting_for("pair 50").size != 2 { panic("neither has been heard from") }
    }

    best = min(best, Clock.monotonic() - start)
  }

  best
}

fn main() {
  with_few = time_taken(few)
  with_many = time_taken(many)
  if with_many > with_few * most_slowdown { fail TooSlow { with_few, with_many } }
}
