// Sums that share no source, directly or through other sums, don't affect each other.

import tolerances { Range, Source, Sum }
import ./site { Site, jolt, orders, started }

const hot = Sum { name: "hot", sources: ["a", "b"], allowance: 100 }
const calm = Sum { name: "calm", sources: ["c", "d", "e"], allowance: 300 }

test "a calm sum doesn't stretch a hot one's period" {
  var site = Site.connected([hot, calm])
  jolt(edit site, "a", 8)
  expect site.exchange_after(1m) == ["b=45"]
  expect site.exchange_after(1s) == ["a=55"]
}

test "each group keeps its own counts, and ends its periods in its own time" {
  var site = Site.connected([hot, calm]), sent = List<Text>()
  jolt(edit site, "a", 9)
  jolt(edit site, "c", 11)
  for second in 1..=130 {
    if second == 70 {
      jolt(edit site, "a", 8)
      jolt(edit site, "c")
    }

    for order in site.exchange_after(1s) { sent.push("{order} at {second}") }
  }

  expect sent.join(", ")
    == "b=45 at 60, a=55 at 61, d=90 at 70, e=90 at 70, c=120 at 71, b=40 at 120, a=60 at 121"
}

test "width that one group is handing over outlasts the end of another's period" {
  var site = Site.connected([hot, calm])
  jolt(edit site, "a", 8)
  narrowings = site.tick_after(1m)
  expect orders(narrowings) == ["b=45"]
  delayed = site.sources["b"].receive(narrowings[0])

  jolt(edit site, "c", 12)
  expect site.exchange_after(1s) == ["d=90", "e=90"]
  expect site.exchange_after(1s) == ["c=120"]
  site.coordinator.receive(delayed)
  expect site.exchange_after(1s) == ["a=55"]
}

test "sums that are joined through another have one period" {
  var site = Site.connected([
    Sum { name: "first", sources: ["a", "b"], allowance: 100 },
    Sum { name: "second", sources: ["c", "d"], allowance: 100 },
    Sum { name: "third", sources: ["b", "c"], allowance: 100 },
  ])

  jolt(edit site, "a", 15)
  expect site.exchange_after(1m).is_empty()
  jolt(edit site, "d")
  expect site.exchange_after(1s) == ["b=45", "c=45"]
  expect site.exchange_after(1s) == ["a=55", "d=55"]
}

test "README.md's pump gets the same band beside 10,000 still meters" {
  set_time_limit(120s)
  still = List<Text>.filled_by(10_000, at => "meter {at}")
  load = Sum { name: "load", sources: ["pump", "lamp"], allowance: 100 }
  var site = Site.new([load, Sum { name: "still", sources: still, allowance: 100_000 }])
  for name in load.sources { site.sources[name] = Source.new(name, 500, started) }
  for _, source in site.sources { site.coordinator.receive(source.latest_report) }
  for second in 0..600 {
    site.observe("pump", 500 + 40 * (second % 2))
    _ = site.exchange_after(1s)
  }

  expect site.coordinator.range("load") == Range { low: 991, high: 1091 }
  expect site.widths()[..2] == [81, 19]
}
