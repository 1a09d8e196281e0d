// Sources are given floors under their widths.

import tolerances { Range, Sum }
import ./site { Site, started, swing }

const pair = Sum { name: "load", sources: ["a", "b"], allowance: 100 }
const trio = Sum { name: "load", sources: ["a", "b", "c"], allowance: 300 }
const left = Sum { name: "left", sources: ["a", "b"], allowance: 100 }
const right = Sum { name: "right", sources: ["b", "c"], allowance: 200 }

test "floors may fill an allowance but not pass it, and a new setting replaces the old" {
  var site = Site.connected([pair])
  for floor in [100, 100, 70] { site.coordinator.set_floor("a", floor) }
  expect site.coordinator.set_floor("b", each(31, Int.max_value())) fails :floors_too_wide("load")
  site.coordinator.set_floor("b", 30)
}

test "a floor that's refused changes nothing, even in the sums that had room for it" {
  var site = Site.connected([right, left])
  site.coordinator.set_floor("b", 50)
  expect site.coordinator.set_floor("b", 101) fails :floors_too_wide("left")
  expect site.coordinator.set_floor("c", 151) fails :floors_too_wide("right")
  site.coordinator.set_floor("c", 150)
  expect site.tick_after(1s).is_empty()
}

test "a change that leaves too little for the floors is refused, until they're lowered" {
  var site = Site.connected([left, right])
  for name in ["a", "c"] { site.coordinator.set_floor(name, 40) }
  ends = Sum { name: "ends", sources: ["a", "c"], allowance: 79 }
  expect site.coordinator.set_sums([left, ends]) fails :floors_too_wide("ends")
  expect site.coordinator.set_sums([Sum { ..left, allowance: 39 }]) fails :floors_too_wide("left")
  expect site.coordinator.sums == [left, right] and site.tick_after(1s).is_empty()

  site.coordinator.set_floor("c", 39)
  site.change([left, ends])
}

test "a floor stops counting in a sum that its source leaves" {
  var site = Site.connected([left, right])
  site.coordinator.set_floor("b", 50)
  site.change([Sum { ..left, sources: ["a"] }, right])
  site.coordinator.set_floor("a", 100)
  expect site.coordinator.set_floor("c", 151) fails :floors_too_wide("right")

  site.change([right])
  expect site.coordinator.set_floor("a", 0) fails :unknown_source("a")
}

test "a shrink stops at the floor, and lowering the floor moves no width by itself" {
  var site = Site.connected([pair])
  site.coordinator.set_floor("b", 47)
  swing(edit site, "a", 8)
  expect site.exchange_after(1m) == ["b=47"] and site.exchange_after(1s) == ["a=53"]
  swing(edit site, "a", 8)
  expect site.exchange_after(59s).is_empty()

  site.coordinator.set_floor("b", 0)
  expect site.exchange_after(10s).is_empty()
  swing(edit site, "a", 8)
  expect site.exchange_after(50s) == ["b=42"] and site.exchange_after(1s) == ["a=58"]
}

test "only what's really taken is shared out, and a source at its floor gets its share" {
  var site = Site.connected([trio])
  site.coordinator.set_floor("a", 100)
  swing(edit site, "a", 12)
  swing(edit site, "b", 4)
  expect site.exchange_after(1m) == ["b=95", "c=90"] and site.exchange_after(1s) == ["a=115"]
}

test "a floor lasts through a restart, but not through retirement" {
  var site = Site.connected([pair])
  site.coordinator.set_floor("b", 50)
  site.start("b", 0, started + 1s)
  expect site.exchange_after(10s) == ["b=50"]
  swing(edit site, "a", 8)
  expect site.exchange_after(50s).is_empty()

  site.change([Sum { ..pair, sources: ["a"] }])
  site.change([pair])
  site.coordinator.receive(site.sources["b"].latest_report)
  expect site.exchange_after(10s) == ["b=50"]
  swing(edit site, "a", 8)
  expect site.exchange_after(50s) == ["b=45"] and site.exchange_after(1s) == ["a=55"]
}

test "a change leaves each source its floor, and narrows what's above in proportion" {
  var site = Site.connected([trio])
  site.coordinator.set_floor("a", 80)
  site.change([Sum { ..trio, allowance: 190 }])
  expect site.exchange_after(10s) == ["a=90", "b=50", "c=50"]
  expect site.coordinator.range("load") == Range { low: -95, high: 95 }
}

test "newcomers share what the floors leave, if that's less than their starting widths" {
  var site = Site.connected([pair])
  site.coordinator.set_floor("a", 50)
  (floor, widths) = each((0, [50, 0, 25, 25]), (29, [50, 29, 11, 10]), (50, [50, 50, 0, 0]))
  site.coordinator.set_floor("b", floor)
  site.change([Sum { ..pair, sources: ["a", "b", "c", "d"] }])
  site.settle()
  expect site.widths() == widths.map(width => i128(width))
  expect site.coordinator.range("load") is not none
}
