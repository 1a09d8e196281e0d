// A period ends while a source is still owed width.

import tolerances { Sum }
import ./site { Site, orders, started, swing }

const trio = Sum { name: "load", sources: ["a", "b", "c"], allowance: 300 }

// Ticks once after a while, delivers what that sends to the living, and returns all of its orders.
fn exchange_without(edit site: Site, dead: [Text], wait: Duration) -> List<Text> {
  resizes = site.tick_after(wait)
  for resize in resizes {
    if not dead.has(resize.source) { site.deliver(resize) }
  }

  orders(resizes)
}

test "a source that dies before it gets its floor has the others narrowed only once" {
  var site = Site.connected([trio])
  site.start("c", 0, started + 1s)
  site.coordinator.set_floor("c", 150)
  expect exchange_without(edit site, ["c"], 10s) == ["a=75", "b=75", "c=100"]
  for (wait, a, b) in [(50s, 83, 67), (1m, 90, 60), (1m, 96, 54)] {
    swing(edit site, "a", 12)
    expect exchange_without(edit site, ["c"], wait) == ["a={a}", "b={b}", "c=100"]
  }
}

test "width that's freed for a floor just before the period ends isn't shared out" {
  var site = Site.connected([trio])
  swing(edit site, "a", 12)
  site.coordinator.set_floor("c", 150)
  expect site.exchange_after(59s) == ["a=75", "b=75"]
  expect site.exchange_after(1s) == ["b=67", "c=150"] and site.exchange_after(1s) == ["a=83"]
}
