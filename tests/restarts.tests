// A report arrives from an earlier run of its source. It may be late, or from a run that's alive,
// and whose clock was set back.

import tolerances { Range, Source, Sum }
import ./site { Site, orders }

const trio = Sum { name: "trio", sources: ["a", "b", "c"], allowance: 300 }

fn restart_a(edit site: Site, value: Int, started: Moment) {
  site.sources["a"] = Source.new("a", value, started)
  site.coordinator.receive(site.sources["a"].latest_report)
}

test "a source whose clock was set back is told so, and mends its sum by starting again" {
  var site = Site.connected([trio])
  restart_a(edit site, 9000, Moment.from_ms(2000))
  expect site.coordinator.range("trio") == Range { low: -150, high: 150 }

  repeats = site.tick_after(10s)
  expect orders(repeats) == ["a=100"]
  expect site.deliver(repeats[0]) fails :superseded(heard) and heard == Moment.from_ms(5000)

  restart_a(edit site, 9000, Moment.from_ms(5001))
  expect site.coordinator.range("trio") == Range { low: 8900, high: 9100 }
  _ = site.exchange_after(1s)
  expect site.coordinator.range("trio") == Range { low: 8850, high: 9150 }
}
