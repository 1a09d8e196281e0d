// The sums change while the coordinator runs.

import tolerances { Range, Sum }
import ./site { Site, leave_b_owing, orders, pair, started, swing, trio }

test "a newcomer to a full sum is answered for with no width, and then gets what's freed" {
  var site = Site.connected([trio])
  site.coordinator.set_sums([Sum { ..trio, sources: ["a", "b", "c", "d"] }])
  site.start("d", 1000)
  expect site.coordinator.range("load") is none and site.coordinator.waiting_for("load") == ["d"]
  expect site.exchange_after(10s) == ["a=75", "b=75", "c=75", "d=0"]
  expect site.coordinator.range("load") == Range { low: 889, high: 1114 }
  expect site.exchange_after(1s) == ["d=75"]
  expect site.coordinator.range("load") == Range { low: 852, high: 1152 }
}

test "a lowered allowance keeps the learned proportions, and holds the period up until it's met" {
  var site = Site.connected([pair])
  swing(edit site, "a", 8)
  expect site.exchange_after(1m) == ["b=45"] and site.exchange_after(1s) == ["a=55"]
  site.change([Sum { ..pair, allowance: 50 }])
  expect site.coordinator.range("load") is none
  expect site.coordinator.waiting_for("load") == ["a", "b"]

  narrowings = site.tick_after(9s)
  expect orders(narrowings) == ["a=28", "b=22"]
  site.deliver(narrowings[0])
  delayed = site.sources["b"].receive(narrowings[1])
  expect site.coordinator.range("load") is none and site.coordinator.waiting_for("load") == ["b"]

  swing(edit site, "a", 8)
  expect site.tick_after(50s) == [narrowings[1]]
  site.coordinator.receive(delayed)
  expect site.coordinator.range("load") == Range { low: -25, high: 25 }
  expect site.exchange_after(1s) == ["b=19"] and site.exchange_after(1s) == ["a=31"]
}

test "a dead source is dropped at once, and its width is shared when the period ends" {
  var site = Site.new([trio])
  for name in pair.sources { site.start(name) }
  first = site.tick_after(0s)
  for resize in first[..2] { site.deliver(resize) }
  site.change([Sum { ..trio, sources: ["a", "b"] }])
  expect site.coordinator.range("load") == Range { low: -100, high: 100 }
  expect site.exchange_after(10s).is_empty()

  swing(edit site, "a", 8)
  expect site.exchange_after(50s) == ["a=200", "b=90"] and site.exchange_after(1s) == ["a=210"]
}

test "a retired source is unknown, and its old band isn't relied on when it returns" {
  var site = Site.connected([trio])
  late = site.sources["c"].latest_report
  site.change([Sum { ..trio, sources: ["a", "b"] }])
  expect site.observe("c", 500) fails :unknown_source("c")

  site.change([trio])
  site.coordinator.receive(late)
  expect site.coordinator.range("load") is none and site.coordinator.waiting_for("load") == ["c"]
  expect site.exchange_after(10s) == ["c=100"]
  expect site.coordinator.range("load") == Range { low: 350, high: 650 }
}

test "groups merge and split, and their sources keep their counts" {
  left = Sum { name: "left", sources: ["a", "b"], allowance: 100 }
  right = Sum { name: "right", sources: ["c", "d"], allowance: 200 }
  var site = Site.connected([left, right])
  swing(edit site, "a", 14)
  site.change([left, right, Sum { name: "middle", sources: ["b", "c"], allowance: 90 }])
  expect site.coordinator.waiting_for("middle") == ["b", "c"]
  expect site.coordinator.range("left") == Range { low: -50, high: 50 }
  expect site.coordinator.range("right") == Range { low: -100, high: 100 }

  expect site.exchange_after(10s) == ["b=30", "c=60"]
  expect site.coordinator.range("left") == Range { low: -40, high: 40 }
  expect site.coordinator.range("right") == Range { low: -80, high: 80 }
  expect site.coordinator.range("middle") == Range { low: -45, high: 45 }
  expect site.exchange_after(50s).is_empty()

  site.change([left, right])
  expect site.coordinator.range("middle") fails :unknown_sum("middle")
  expect site.exchange_after(1s) == ["a=70", "b=27"] and site.exchange_after(1s) == ["a=73"]
}

test "a change scales an unfinished plan, and a source still gets one width at a time" {
  var site = Site.connected([pair])
  late = leave_b_owing(edit site)
  expect late.width == 45
  site.change([Sum { ..pair, allowance: 60 }])
  expect site.exchange_after(1s) == ["a=33"]
  site.deliver(late)
  expect site.coordinator.range("load") is none and site.coordinator.waiting_for("load") == ["b"]
  expect site.exchange_after(1s) == ["b=27"]
  expect site.coordinator.range("load") == Range { low: -29, high: 31 }
}

test "neither a bad list nor a new group disturbs a handover" {
  var site = Site.connected([pair])
  late = leave_b_owing(edit site)
  tight = Sum { ..pair, allowance: 60 }
  expect site.change([tight, tight]) fails :repeated_sum("load")
  site.change([Sum { name: "calm", sources: ["c", "d", "e"], allowance: 100 }, pair])
  expect site.coordinator.range("load") == Range { low: -50, high: 50 }
  expect site.exchange_after(1s) == ["c=34", "d=33", "e=33"]
  site.deliver(late)
  expect site.exchange_after(1s) == ["a=55"]

  // The new group's first period began at 61 s.
  swing(edit site, "c", 12)
  expect site.exchange_after(58s).is_empty()
  expect site.exchange_after(1s) == ["d=29", "e=29"] and site.exchange_after(1s) == ["c=42"]
}

test "two changes make one Resize, and a raised allowance waits for the period to end" {
  four = Sum { name: "load", sources: ["a", "b", "c", "d"], allowance: 120 }
  var site = Site.connected([Sum { ..four, sources: ["a", "b"] }])
  site.change([Sum { ..four, sources: ["a", "b", "c"] }])
  site.change([four])
  expect site.exchange_after(10s) == ["a=30", "b=30", "c=0", "d=0"]
  expect site.exchange_after(1s) == ["c=30", "d=30"]

  site.change([Sum { ..four, allowance: 200 }])
  expect site.coordinator.range("load") == Range { low: -60, high: 60 }
  expect site.exchange_after(9s).is_empty()
  swing(edit site, "a", 16)
  expect site.exchange_after(40s) == ["a=110", "b=27", "c=27", "d=27"]
  expect site.exchange_after(1s) == ["a=119"]
}

test "listing the sources in another order changes only how later ties are broken" {
  var site = Site.connected([pair])
  (sum, narrowing) = each((Sum { ..pair, sources: ["b", "a"] }, "a=49"), (pair, "b=49"))
  site.change([sum])
  expect site.exchange_after(1s).is_empty()
  site.change([Sum { ..sum, allowance: 99 }])
  expect site.exchange_after(1s) == [narrowing]
}

test "a bad list changes nothing, even if its fault comes last" {
  var site = Site.connected([pair])
  twice = Sum { name: "twice", sources: ["c", "c"], allowance: 10 }
  expect site.change([trio, twice]) fails :repeated_source("twice", "c")
  expect site.coordinator.sums == [pair] and site.tick_after(1s).is_empty()
  expect site.coordinator.band("c") fails :unknown_source("c")
}

test "an empty list retires every source, even one that's owed a repeat" {
  var site = Site.connected([pair])
  late = leave_b_owing(edit site)
  site.change([])
  expect site.tick_after(1h).is_empty()
  expect site.deliver(late) fails :unknown_source("b")
  expect site.coordinator.set_cost("a", 2) fails :unknown_source("a")
  expect site.coordinator.waiting_for("load") fails :unknown_sum("load")
}

test "a source that stays keeps its cost, and one that returns has a cost of 1" {
  var site = Site.connected([trio])
  for name in ["a", "c"] { site.coordinator.set_cost(name, 2) }
  swing(edit site, "c", 10)
  site.change([Sum { ..trio, sources: ["b", "a"] }])
  site.change([trio])
  expect site.exchange_after(1s) == ["c=100"]
  for name in ["a", "c"] { swing(edit site, name, 10) }
  site.settle(1m)
  expect site.widths() == [110, 90, 100]
}

test "a late Resize that widens a returning source gives no answer" {
  var site = Site.new([Sum { ..pair, sources: ["a"] }])
  site.start("a")
  late = site.tick_after(0s)[0]
  site.change([])
  site.change([Sum { ..pair, sources: ["a"], allowance: 10 }])
  site.deliver(late)
  expect site.widths() == [100] and site.coordinator.range("load") is none
  expect site.exchange_after(1s) == ["a=10"]
  site.deliver(late)
  expect site.widths() == [10] and site.coordinator.range("load") == Range { low: -5, high: 5 }
}

test "a source may restart while it's retired" {
  var site = Site.connected([trio])
  late = site.sources["c"].latest_report
  site.change([Sum { ..trio, sources: ["a", "b"] }])
  expect site.start("c", 500, started + 1s) fails :unknown_source("c")
  site.change([trio])
  site.coordinator.receive(late)
  site.settle()
  expect site.coordinator.range("load") == Range { low: 350, high: 650 }
}

test "a change before the first tick sends none of the first list's widths" {
  var site = Site.new([pair])
  site.change([Sum { ..trio, allowance: 60 }])
  expect site.exchange_after(0s) == ["a=20", "b=20", "c=20"]
}

test "a newcomer gets freed width before the costliest source, even after a second change" {
  var site = Site.connected([trio])
  swing(edit site, "a", 12)
  narrowings = site.tick_after(1m)

  // This plans 116 for a, which holds 100, and 10 for d.
  small = Sum { name: "small", sources: ["d"], allowance: 10 }
  for _ in 0..each(1, 2) {
    site.change([Sum { ..trio, sources: ["a", "b", "c", "d"] }, small])
  }

  expect site.exchange_after(1s) == ["d=0"]
  site.deliver(narrowings[0])
  expect site.exchange_after(1s) == ["b=87", "d=10"]
}

test "when groups merge, the costliest source of either gets freed width first" {
  other = Sum { name: "other", sources: ["c", "d"], allowance: 100 }
  slow = Sum { name: "slow", sources: ["e"], allowance: 20 }
  var site = Site.connected([pair, other, slow])
  swing(edit site, "a", 8)
  swing(edit site, "c", 10)
  expect site.exchange_after(1m) == ["b=45", "d=45"]

  // Until e has been narrowed, the joint sum has room for just one of a and c to grow.
  site.change([pair, other, Sum { ..slow, allowance: 10 }])
  site.change([pair, other, Sum { name: "joint", sources: ["a", "c", "e"], allowance: 125 }])
  expect site.exchange_after(1s) == ["c=55", "e=10"] and site.exchange_after(1s) == ["a=55"]
}

test "a source isn't widened while any of its sums is coming into force" {
  var site = Site.connected([pair])
  late = leave_b_owing(edit site)
  site.deliver(late)
  lone = Sum { name: "lone", sources: ["c"], allowance: 1000 }
  site.change([pair, lone])
  expect site.exchange_after(1s) == ["a=55", "c=1000"]
  swing(edit site, "a", 8)
  expect site.exchange_after(59s) == ["b=40"]

  site.change([pair, Sum { ..lone, sources: ["a", "c"], allowance: 1007 }])
  narrowings = site.tick_after(1s)
  expect orders(narrowings) == ["c=950"] and site.coordinator.waiting_for("lone") == ["c"]
  site.deliver(narrowings[0])
  expect site.exchange_after(1s) == ["a=57"]
}

test "a newcomer's first Resize has what's free, even at the tick that ends the period" {
  var site = Site.connected([pair])
  swing(edit site, "a", 12)
  site.change([Sum { ..trio, allowance: 150 }])
  expect site.exchange_after(1m) == ["b=45", "c=50"]
}

test "the others are narrowed for a newcomer in the proportions that the period's end gave them" {
  var site = Site.connected([pair])
  swing(edit site, "a", 12)
  site.change([Sum { ..trio, allowance: 100 }])
  site.settle(1m)
  expect site.widths() == [37, 30, 33]
  swing(edit site, "c", 12)
  site.settle(1m)
  expect site.widths() == [33, 27, 40]
}

test "a merged period is due when the earliest was, however often the sums change" {
  later = Sum { name: "later", sources: ["c"], allowance: 50 }
  var site = Site.connected([pair])
  site.change([later, pair])
  expect site.exchange_after(30s) == ["c=50"]
  swing(edit site, "a", 12)
  for second in 31..=60 {
    site.change([later, pair, Sum { name: "joint", sources: ["b", "c"], allowance: 100 + second }])
    expect site.exchange_after(1s).is_empty() == (second < 60)
  }
}
