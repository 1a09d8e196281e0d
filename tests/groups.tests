// Sums that share no source, directly or through other sums, don't affect each other.

import tolerances { Range, Source, Sum }
import ./site { Site, jolt, started }

const hot = Sum { name: "hot", sources: ["a", "b"], allowance: 100 }
const calm = Sum { name: "calm", sources: ["c", "d", "e"], allowance: 300 }

test "a calm sum doesn't stretch a hot one's period" {
  var site = Site.connected([hot, calm])
  jolt(edit site, "a", 8)
  expect site.exchange_after(1m) == ["b=45"]
  expect site.exchange_after(1s) == ["a=55"]
}

test "README.md's pump gets the same band beside 10,000 still meters" {
  set_time_limit(120s)
  still = List<Text>.filled_by(10_000, at => "meter {at}")
  load = Sum { name: "load", sources: ["pump", "lamp"], allowance: 100 }
  var site = Site.new([load, Sum { name: "still", sources: still, allowance: 100_000 }])
  for name in load.sources { site.sources[name] = Source.new(name, 500, started) }
  for _, source in site.sources { site.coordinator.receive(source.latest_report) }
  for second in 0..600 {
    site.observe("pump", 500 + 40 * (second % 2))
    _ = site.exchange_after(1s)
  }

  expect site.coordinator.range("load") == Range { low: 991, high: 1091 }
  expect site.widths()[..2] == [81, 19]
}
