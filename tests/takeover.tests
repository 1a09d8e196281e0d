// A new coordinator takes over while the old one is still running.

import tolerances { Coordinator, Range, Report, Source, Sum }
import ./site { Site, started }

const loose = Sum { name: "load", sources: ["a"], allowance: 300 }

// Returns the old coordinator, and a site whose source has since had a band of 100 from a new one.
fn taken_over() -> (Coordinator, Site) {
  var site = Site.new([loose])
  site.settle()
  successor = Coordinator.new([Sum { ..loose, allowance: 100 }], started + 1s)
  predecessor = replace(edit site.coordinator, successor)
  site.settle()
  (predecessor, site)
}

// Restarts the source, which only the old coordinator hears of, and returns its answer to that one.
fn restart_under(edit predecessor: Coordinator, edit site: Site, value: Int) -> Report {
  site.sources["a"] = Source.new("a", value, started + 2s)
  predecessor.receive(site.sources["a"].latest_report)
  site.sources["a"].receive(predecessor.tick(site.now)[0])
}

test "a restarted source that obeys the old coordinator isn't answered for until it's won back" {
  var (predecessor, site) = taken_over()
  expect site.coordinator.range("load") == Range { low: -50, high: 50 }
  report = restart_under(edit predecessor, edit site, 5000)
  expect report.width == 300

  site.coordinator.receive(report)
  expect site.coordinator.range("load") is none and site.coordinator.band("a") is none
  expect site.coordinator.waiting_for("load") == ["a"]
  site.settle()
  expect site.coordinator.range("load") == Range { low: 4950, high: 5050 }
}

test "it's won back too if the new coordinator heard of the restart, but its Resize was lost" {
  var (predecessor, site) = taken_over()
  site.coordinator.receive(Source.new("a", 5000, started + 2s).latest_report)
  expect site.tick_after(1s).size == 1

  site.coordinator.receive(restart_under(edit predecessor, edit site, 5000))
  expect site.coordinator.range("load") is none
  site.settle(5s)
  expect site.coordinator.range("load") == Range { low: 4950, high: 5050 }
}

test "a late report of the old coordinator's band changes nothing" {
  var (predecessor, site) = taken_over()
  late = restart_under(edit predecessor, edit site, 5000)
  site.coordinator.receive(late)
  site.settle()
  site.coordinator.receive(late)
  expect site.coordinator.range("load") == Range { low: 4950, high: 5050 }
}

test "the old coordinator refuses a report of the new one's band, and stops answering for it" {
  var (predecessor, site) = taken_over()
  site.observe("a", 5000)
  for _ in 0..2 {
    expect predecessor.receive(site.sources["a"].latest_report) fails :not_assigned("a")
    expect predecessor.range("load") is none and predecessor.waiting_for("load") == ["a"]
  }

  expect predecessor.tick(site.now + 1h).is_empty()
}

test "a late acknowledgment doesn't give the old coordinator its source back" {
  var site = Site.new([loose])
  site.deliver(site.tick_after(0s)[0])
  resize = site.tick_after(0s)[0]
  late = site.sources["a"].receive(resize)
  var predecessor = replace(edit site.coordinator, Coordinator.new([loose], started + 1s))
  site.settle()

  expect predecessor.receive(site.sources["a"].latest_report) fails :not_assigned("a")
  predecessor.receive(late)
  expect predecessor.range("load") is none
}

test "a coordinator that started too early is refused until the source restarts" {
  var site = Site.new([loose])
  site.settle()
  site.coordinator = Coordinator.new([loose], started - 1s)
  expect site.settle() fails :not_assigned("a")

  site.start("a", 0, started + 1s)
  site.settle()
  expect site.coordinator.range("load") == Range { low: -150, high: 150 }
}
