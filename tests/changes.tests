// The sums change while the coordinator runs.

import tolerances { Range, Report, Sum }
import ./site { Site, orders }

const pair = Sum { name: "load", sources: ["a", "b"], allowance: 100 }
const trio = Sum { name: "load", sources: ["a", "b", "c"], allowance: 300 }

// Sends updates that go to 1,000 and back to 0 by turns.
fn swing(edit site: Site, name: Str, times: Int) {
  for turn in 0..times {
    site.observe(name, if turn % 2 == 0 { 1000 } else { 0 })
  }
}

test "a newcomer to a full sum is answered for with no width, and then gets what's freed" {
  var site = Site.connected([trio])
  site.coordinator.set_sums([Sum { ..trio, sources: ["a", "b", "c", "d"] }])
  site.start("d", 1000)
  expect site.coordinator.range("load") is none and site.coordinator.waiting_for("load") == ["d"]
  expect site.exchange_after(10s) == ["a=75", "b=75", "c=75", "d=0"]
  expect site.coordinator.range("load") == Range { low: 889, high: 1114 }
  expect site.exchange_after(1s) == ["d=75"]
  expect site.coordinator.range("load") == Range { low: 852, high: 1152 }
}

test "a lowered allowance keeps the learned proportions, and holds the period up until it's met" {
  var site = Site.connected([pair])
  swing(edit site, "a", 8)
  expect site.exchange_after(1m) == ["b=45"] and site.exchange_after(1s) == ["a=55"]
  site.change([Sum { ..pair, allowance: 50 }])
  expect site.coordinator.range("load") is none
  expect site.coordinator.waiting_for("load") == ["a", "b"]

  narrowings = site.tick_after(9s)
  expect orders(narrowings) == ["a=28", "b=22"]
  site.deliver(narrowings[0])
  delayed = site.sources["b"].receive(narrowings[1])
  expect site.coordinator.range("load") is none and site.coordinator.waiting_for("load") == ["b"]

  swing(edit site, "a", 8)
  expect site.tick_after(50s) == [narrowings[1]]
  site.coordinator.receive(delayed)
  expect site.coordinator.range("load") == Range { low: -25, high: 25 }
  expect site.exchange_after(1s) == ["b=19"] and site.exchange_after(1s) == ["a=31"]
}

test "a dead source is dropped at once, and its width is shared when the period ends" {
  var site = Site.new([trio])
  for name in pair.sources { site.start(name) }
  first = site.tick_after(0s)
  for resize in first[..2] { site.deliver(resize) }
  site.change([Sum { ..trio, sources: ["a", "b"] }])
  expect site.coordinator.range("load") == Range { low: -100, high: 100 }
  expect site.exchange_after(10s).is_empty()

  swing(edit site, "a", 8)
  expect site.exchange_after(50s) == ["a=200", "b=90"] and site.exchange_after(1s) == ["a=210"]
}

test "a retired source is unknown, and its old band isn't relied on when it returns" {
  var site = Site.connected([trio])
  late = site.sources["c"].latest_report
  site.change([Sum { ..trio, sources: ["a", "b"] }])
  expect site.observe("c", 500) fails :unknown_source("c")

  site.change([trio])
  site.coordinator.receive(late)
  expect site.coordinator.range("load") is none and site.coordinator.waiting_for("load") == ["c"]
  expect site.exchange_after(10s) == ["c=100"]
  expect site.coordinator.range("load") == Range { low: 350, high: 650 }
}

test "groups merge and split, and their sources keep their counts" {
  left = Sum { name: "left", sources: ["a", "b"], allowance: 100 }
  right = Sum { name: "right", sources: ["c", "d"], allowance: 200 }
  var site = Site.connected([left, right])
  swing(edit site, "a", 14)
  site.change([left, right, Sum { name: "middle", sources: ["b", "c"], allowance: 90 }])
  expect site.coordinator.waiting_for("middle") == ["b", "c"]
  expect site.coordinator.range("left") == Range { low: -50, high: 50 }
  expect site.coordinator.range("right") == Range { low: -100, high: 100 }

  expect site.exchange_after(10s) == ["b=30", "c=60"]
  expect site.coordinator.range("left") == Range { low: -40, high: 40 }
  expect site.coordinator.range("right") == Range { low: -80, high: 80 }
  expect site.coordinator.range("middle") == Range { low: -45, high: 45 }
  expect site.exchange_after(50s).is_empty()

  site.change([left, right])
  expect site.coordinator.range("middle") fails :unknown_sum("middle")
  expect site.exchange_after(1s) == ["a=70", "b=27"] and site.exchange_after(1s) == ["a=73"]
}

// Ends a period that plans 55 for a and 45 for b, and returns b's undelivered acknowledgment.
fn leave_b_owing(edit site: Site) -> Report {
  swing(edit site, "a", 8)
  narrowings = site.tick_after(1m)
  expect orders(narrowings) == ["b=45"]
  site.sources["b"].receive(narrowings[0])
}

test "a change scales an unfinished plan, and a source still gets one width at a time" {
  var site = Site.connected([pair])
  delayed = leave_b_owing(edit site)
  site.change([Sum { ..pair, allowance: 60 }])
  expect site.exchange_after(1s) == ["a=33"]
  site.coordinator.receive(delayed)
  expect site.coordinator.range("load") is none and site.coordinator.waiting_for("load") == ["b"]
  expect site.exchange_after(1s) == ["b=27"]
  expect site.coordinator.range("load") == Range { low: -29, high: 31 }
}

test "neither a bad list nor a new group disturbs a handover" {
  var site = Site.connected([pair])
  delayed = leave_b_owing(edit site)
  tight = Sum { ..pair, allowance: 60 }
  expect site.change([tight, tight]) fails :repeated_sum("load")
  site.change([Sum { name: "calm", sources: ["c", "d", "e"], allowance: 100 }, pair])
  expect site.coordinator.range("load") == Range { low: -50, high: 50 }
  expect site.exchange_after(1s) == ["c=34", "d=33", "e=33"]
  site.coordinator.receive(delayed)
  expect site.exchange_after(1s) == ["a=55"]

  // The new group's first period began at 61 s.
  swing(edit site, "c", 12)
  expect site.exchange_after(58s).is_empty()
  expect site.exchange_after(1s) == ["d=29", "e=29"] and site.exchange_after(1s) == ["c=42"]
}

test "two changes make one Resize, and a raised allowance waits for the period to end" {
  four = Sum { name: "load", sources: ["a", "b", "c", "d"], allowance: 120 }
  var site = Site.connected([Sum { ..four, sources: ["a", "b"] }])
  site.change([Sum { ..four, sources: ["a", "b", "c"] }])
  site.change([four])
  expect site.exchange_after(10s) == ["a=30", "b=30", "c=0", "d=0"]
  expect site.exchange_after(1s) == ["c=30", "d=30"]

  site.change([Sum { ..four, allowance: 200 }])
  expect site.coordinator.range("load") == Range { low: -60, high: 60 }
  expect site.exchange_after(9s).is_empty()
  swing(edit site, "a", 16)
  expect site.exchange_after(40s) == ["a=110", "b=27", "c=27", "d=27"]
  expect site.exchange_after(1s) == ["a=119"]
}
