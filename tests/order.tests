// Newcomers and sources that are raised to their floors get freed width in the order of their
// naming.

import tolerances { Sum }
import ./site { Site, orders, swing }

const four = Sum { name: "load", sources: ["a", "b", "c", "d"], allowance: 400 }

test "of two sources that are raised, the first named goes before the costlier" {
  var site = Site.connected([four])
  swing(edit site, "b", 16)
  for wait in [1m, 1s] { _ = site.exchange_after(wait) }
  expect site.widths() == [90, 130, 90, 90]

  for name in ["a", "b"] { site.coordinator.set_floor(name, 150) }
  narrowings = site.tick_after(9s)
  expect orders(narrowings) == ["c=50", "d=50"]
  site.deliver(narrowings[0])
  expect site.exchange_after(1s) == ["a=130"]
}

test "a newcomer's first Resize doesn't take freed width from one that's named before it" {
  var site = Site.connected([Sum { ..four, sources: ["a", "b"] }])
  site.change([Sum { ..four, sources: ["a", "b", "c"] }])
  expect site.exchange_after(1s) == ["a=134", "b=133", "c=0"]
  site.change([four])
  expect site.exchange_after(1s) == ["a=100", "b=100", "c=100", "d=33"]
}
