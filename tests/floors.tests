// Sources are given floors under their widths.

import tolerances { Range, Sum }
import ./site { Site, orders, pair, started, swing, trio }

const left = Sum { name: "left", sources: ["a", "b"], allowance: 100 }
const right = Sum { name: "right", sources: ["b", "c"], allowance: 200 }

test "floors may fill an allowance but not pass it, and a new setting replaces the old" {
  var site = Site.connected([pair])
  for floor in [100, 100, 70] { site.coordinator.set_floor("a", floor) }
  expect site.coordinator.set_floor("b", each(31, Int.max_value())) fails :floors_too_wide("load")
  site.coordinator.set_floor("b", 30)
}

test "a floor that's refused changes nothing, even in the sums that had room for it" {
  var site = Site.connected([right, left])
  site.coordinator.set_floor("b", 50)
  expect site.coordinator.set_floor("b", 101) fails :floors_too_wide("left")
  expect site.coordinator.set_floor("c", 151) fails :floors_too_wide("right")
  site.coordinator.set_floor("c", 150)
  expect site.tick_after(1s).is_empty()
}

test "a change that leaves too little for the floors is refused, until they're lowered" {
  var site = Site.connected([left, right])
  for name in ["a", "c"] { site.coordinator.set_floor(name, 40) }
  ends = Sum { name: "ends", sources: ["a", "c"], allowance: 79 }
  expect site.coordinator.set_sums([left, ends]) fails :floors_too_wide("ends")
  expect site.coordinator.set_sums([Sum { ..left, allowance: 39 }]) fails :floors_too_wide("left")
  expect site.coordinator.sums == [left, right] and site.tick_after(1s).is_empty()

  site.coordinator.set_floor("c", 39)
  site.change([left, ends])
}

test "a floor stops counting in a sum that its source leaves" {
  var site = Site.connected([left, right])
  site.coordinator.set_floor("b", 50)
  site.change([Sum { ..left, sources: ["a"] }, right])
  site.coordinator.set_floor("a", 100)
  expect site.coordinator.set_floor("c", 151) fails :floors_too_wide("right")

  site.change([right])
  expect site.coordinator.set_floor("a", 0) fails :unknown_source("a")
}

test "a shrink stops at the floor, and lowering the floor moves no width by itself" {
  var site = Site.connected([pair])
  site.coordinator.set_floor("b", 47)
  swing(edit site, "a", 8)
  expect site.exchange_after(1m) == ["b=47"] and site.exchange_after(1s) == ["a=53"]
  swing(edit site, "a", 8)
  expect site.exchange_after(59s).is_empty()

  site.coordinator.set_floor("b", 0)
  expect site.exchange_after(10s).is_empty()
  swing(edit site, "a", 8)
  expect site.exchange_after(50s) == ["b=42"] and site.exchange_after(1s) == ["a=58"]
}

test "only what's really taken is shared out, and a source at its floor gets its share" {
  var site = Site.connected([trio])
  site.coordinator.set_floor("a", 100)
  swing(edit site, "a", 12)
  swing(edit site, "b", 4)
  expect site.exchange_after(1m) == ["b=95", "c=90"] and site.exchange_after(1s) == ["a=115"]
}

test "a floor lasts through a restart, but not through retirement" {
  var site = Site.connected([pair])
  site.coordinator.set_floor("b", 50)
  site.start("b", 0, started + 1s)
  expect site.exchange_after(10s) == ["b=50"]
  swing(edit site, "a", 8)
  expect site.exchange_after(50s).is_empty()

  site.change([Sum { ..pair, sources: ["a"] }])
  site.change([pair])
  site.coordinator.receive(site.sources["b"].latest_report)
  expect site.exchange_after(10s) == ["b=50"]
  swing(edit site, "a", 8)
  expect site.exchange_after(50s) == ["b=45"] and site.exchange_after(1s) == ["a=55"]
}

test "a change leaves each source its floor, and narrows what's above in proportion" {
  var site = Site.connected([trio])
  site.coordinator.set_floor("a", 80)
  site.change([Sum { ..trio, allowance: 190 }])
  expect site.exchange_after(10s) == ["a=90", "b=50", "c=50"]
  expect site.coordinator.range("load") == Range { low: -95, high: 95 }
}

test "newcomers share what the floors leave, if that's less than their starting widths" {
  var site = Site.connected([pair])
  site.coordinator.set_floor("a", 50)
  (floor, widths) = each((0, [50, 0, 25, 25]), (29, [50, 29, 11, 10]), (50, [50, 50, 0, 0]))
  site.coordinator.set_floor("b", floor)
  site.change([Sum { ..pair, sources: ["a", "b", "c", "d"] }])
  site.settle()
  expect site.widths() == widths.map(width => i128(width))
  expect site.coordinator.range("load") is not none
}

test "a newcomer that the floors leave nothing waits until one is lowered and a period ends" {
  var site = Site.connected([pair])
  for name in pair.sources { site.coordinator.set_floor(name, 50) }
  site.change([Sum { ..trio, allowance: 100 }])
  expect site.exchange_after(1s) == ["c=0"]
  swing(edit site, "c", 12)
  expect site.exchange_after(59s).is_empty()

  site.coordinator.set_floor("b", 0)
  expect site.exchange_after(10s).is_empty()
  swing(edit site, "c", 12)
  expect site.exchange_after(50s) == ["b=45"] and site.exchange_after(1s) == ["c=5"]
}

test "a source is raised to its floor, and the others give up what's above theirs in proportion" {
  var site = Site.connected([trio])
  site.coordinator.set_floor("c", 150)
  site.coordinator.set_floor("b", 60)
  expect site.exchange_after(10s) == ["a=64", "b=86"] and site.exchange_after(1s) == ["c=150"]
  expect site.coordinator.range("load") == Range { low: -150, high: 150 }
}

test "a floor uses spare width first" {
  var site = Site.connected([pair])
  site.change([Sum { ..pair, allowance: 200 }])
  expect site.coordinator.set_floor("z", 10) fails :unknown_source("z")
  site.coordinator.set_floor("a", 80)
  expect site.exchange_after(10s) == ["a=80"]
  expect site.coordinator.range("load") == Range { low: -65, high: 65 }
  expect site.exchange_after(1s).is_empty()
}

test "a floor narrows the others in each of its source's sums" {
  var site = Site.connected([left, right])
  expect site.widths() == [50, 50, 150]
  site.coordinator.set_floor("b", 70)
  expect site.exchange_after(10s) == ["a=30", "c=130"] and site.exchange_after(1s) == ["b=70"]
}

test "a floor is planned just after a period that ends, even if a change comes between" {
  var site = Site.connected([trio])
  swing(edit site, "a", 12)
  site.coordinator.set_floor("c", 140)
  if each(false, true) { site.change([trio]) }
  expect site.exchange_after(1m) == ["a=88", "b=72"] and site.exchange_after(1s) == ["c=140"]
}

test "a floor that's replaced before a tick moves no width" {
  var site = Site.connected([trio])
  site.coordinator.set_floor("c", 200)
  if each(false, true) { site.change([trio]) }
  site.coordinator.set_floor("c", 100)
  expect site.exchange_after(1s).is_empty()
}

test "setting a floor changes no count of updates, and no period's due time" {
  var site = Site.connected([trio])
  swing(edit site, "a", 12)
  site.coordinator.set_floor("c", 140)
  expect site.exchange_after(30s) == ["a=80", "b=80"] and site.exchange_after(1s) == ["c=140"]
  expect site.exchange_after(28s).is_empty()
  expect site.exchange_after(1s) == ["b=72"] and site.exchange_after(1s) == ["a=88"]
}

test "first widths go by the floors that were set before them" {
  var site = Site.new([trio])
  site.coordinator.set_floor("c", 150)
  expect site.exchange_after(0s) == ["a=75", "b=75", "c=150"]
}

test "a newcomer with a floor gets it, even if it joins a full sum as the period ends" {
  var site = Site.connected([pair])
  swing(edit site, "a", 12)
  site.change([Sum { ..trio, allowance: 100 }])
  (floor, a, b, c) = each((20, 37, 30, 33), (40, 33, 27, 40))
  site.coordinator.set_floor("c", floor)
  expect site.exchange_after(1m) == ["a={a}", "b={b}", "c=0"]
  expect site.exchange_after(1s) == ["c={c}"]
}

test "a source that's raised gets freed width before the costliest, even after a change" {
  var site = Site.connected([trio])
  site.coordinator.set_floor("c", 100)
  swing(edit site, "a", 12)
  narrowings = site.tick_after(1m)
  expect orders(narrowings) == ["b=90"]

  // This plans 107 for a and 88 for b, but b frees only 10 at first.
  site.coordinator.set_floor("c", 105)
  expect site.tick_after(1s).is_empty()
  if each(false, true) { site.change([trio]) }
  site.deliver(narrowings[0])
  expect site.exchange_after(1s) == ["a=105", "b=88", "c=105"]
  expect site.exchange_after(1s) == ["a=107"]
}

test "a source that's still short of its floor when a period ends is planned it again" {
  var site = Site.connected([pair])
  site.coordinator.set_floor("b", 80)
  narrowings = site.tick_after(10s)
  swing(edit site, "a", 8)
  expect orders(narrowings) == ["a=20"] and site.tick_after(50s) == narrowings
  site.deliver(narrowings[0])
  expect site.exchange_after(1s) == ["b=80"]
}

test "a lost Resize is repeated as it was, even if that's below a floor that has been set since" {
  var site = Site.connected([pair])
  swing(edit site, "a", 8)
  expect orders(site.tick_after(1m)) == ["b=45"]
  site.coordinator.set_floor("b", 50)
  expect site.exchange_after(4s).is_empty()
  expect site.exchange_after(1s) == ["b=45"] and site.exchange_after(1s) == ["b=50"]
  expect site.exchange_after(1s).is_empty()
}

test "a source isn't widened to its floor until its sums are in force" {
  var site = Site.connected([trio])
  site.coordinator.set_floor("c", 150)
  site.change([Sum { ..trio, allowance: 200 }])
  narrowings = site.tick_after(1s)
  expect orders(narrowings) == ["a=25", "b=25"]
  site.deliver(narrowings[0])
  expect site.tick_after(1s).is_empty() and site.coordinator.waiting_for("load") == ["b"]
  site.deliver(narrowings[1])
  expect site.exchange_after(1s) == ["c=150"]
}

test "the largest floors don't overflow" {
  most = Int.max_value()
  sums: List<Sum> = [
    Sum { ..pair, allowance: most },
    Sum { name: "lone", sources: ["c"], allowance: most },
  ]
  var site = Site.connected(sums)
  for name in ["b", "c"] { site.coordinator.set_floor(name, most) }
  expect site.coordinator.set_floor("a", most) fails :floors_too_wide("load")
  expect site.coordinator.set_sums([Sum { ..trio, allowance: most }]) fails :floors_too_wide("load")
  site.settle()
  expect site.widths() == [0, i128(most), i128(most)]
}
