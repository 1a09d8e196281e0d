// With 100,000 sources, a change shouldn't take much longer than starting a coordinator.

import tolerances { Coordinator, Sum }

const size = 100_000

// Work that grew with the square of the sources, or of the sums, would take thousands of times as
// long.
const most_slowdown = 8

data TooSlow { starting: Duration, changing: Duration }

// Each round retires the first source, adds one at the end and lowers every allowance. That gives
// every district other sources.
fn sums_in_round(round: Int, district_size: Size, has_total: Bool) -> List<Sum> {
  names = List<Text>.filled_by(size, at => "source {round + at}")
  share = 1000 - 100 * round
  var sums = List<Sum>()
  for sources in names.chunks(district_size) {
    sums.push(Sum { name: "district {sums.size}", sources, allowance: share * sources.size })
  }

  if has_total {
    sums.push(Sum { name: "total", sources: names, allowance: share * size - 999 })
  }

  sums
}

// Takes the best of several tries, since the machine may be busy.
fn compare_times(district_size: Size, has_total: Bool) {
  var running = Coordinator.new(sums_in_round(0, district_size, has_total), Clock.now())
  var starting = 1h, changing = 1h
  for round in 1..=5 {
    _ = running.tick(Clock.monotonic())
    sums = sums_in_round(round, district_size, has_total)
    before = Clock.monotonic()
    _ = Coordinator.new(sums, Clock.now())
    between = Clock.monotonic()
    running.set_sums(sums)
    starting = min(starting, between - before)
    changing = min(changing, Clock.monotonic() - between)
  }

  Console.print("districts of {district_size}: {starting} to start, and {changing} to change")
  if changing > starting * most_slowdown { fail TooSlow { starting, changing } }
}

fn main() {
  compare_times(2, false)
  compare_times(100, true)
  compare_times(size, false)
}
