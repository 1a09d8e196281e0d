// A call about one source, or one small sum, shouldn't take longer because the coordinator has many
// others.

import tolerances { Coordinator, Source, Sum }

const few = 200
const many = 100_000

// Work that grew with the number of sources would take about 500 times as long.
const most_slowdown = 25

data TooSlow { with_few: Duration, with_many: Duration }

// The sources are in pairs, and all of them are in a total.
fn paired(size: Size) -> Coordinator {
  names = List<Text>.filled_by(size, at => "source {at}")
  var sums: List<Sum> = [Sum { name: "total", sources: names, allowance: 10 * size }]
  for pair in names.chunks(2) {
    sums.push(Sum { name: "pair {sums.size}", sources: pair, allowance: 20 })
  }

  Coordinator.new(sums, Clock.now())
}

// Makes every such call. Only `tick` has to look at all of the sources.
fn ask_about_one_pair(edit coordinator: Coordinator, edit source: Source) {
  coordinator.receive(source.observe(source.value + 1) else panic("its band has no width"))
  coordinator.set_cost("source 0", 2)
  coordinator.set_floor("source 0", source.value % 20)
  is_unanswered = coordinator.band("source 0") is none
    and coordinator.range("pair 1") is none
    and coordinator.waiting_for("pair 1").size == 2

  if not is_unanswered { panic("neither source has a band yet") }
}

// Takes the best of several tries, since the machine may be busy.
fn time_taken(size: Size) -> Duration {
  var coordinator = paired(size), source = Source.new("source 0", 0, Clock.now())
  var best = 1h
  for _ in 0..10 {
    start = Clock.monotonic()
    for _ in 0..2000 { ask_about_one_pair(edit coordinator, edit source) }
    best = min(best, Clock.monotonic() - start)
  }

  best
}

fn main() {
  with_few = time_taken(few)
  with_many = time_taken(many)
  if with_many > with_few * most_slowdown { fail TooSlow { with_few, with_many } }
}
