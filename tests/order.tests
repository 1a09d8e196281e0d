// Newcomers and sources that are raised to their floors get freed width in the order of their
// naming.

import random
import tolerances { Sum }
import ./site { Site, jolt, orders, swing, width_of }

const four = Sum { name: "load", sources: ["a", "b", "c", "d"], allowance: 400 }

test "of two sources that are raised, the first named goes before the costlier" {
  var site = Site.connected([four])
  swing(edit site, "b", 16)
  for wait in [1m, 1s] { _ = site.exchange_after(wait) }
  expect site.widths() == [90, 130, 90, 90]

  for name in ["a", "b"] { site.coordinator.set_floor(name, 150) }
  narrowings = site.tick_after(9s)
  expect orders(narrowings) == ["c=50", "d=50"]
  site.deliver(narrowings[0])
  expect site.exchange_after(1s) == ["a=130"]
}

test "a newcomer's first Resize doesn't take freed width from one that's named before it" {
  var site = Site.connected([Sum { ..four, sources: ["a", "b"] }])
  site.change([Sum { ..four, sources: ["a", "b", "c"] }])
  expect site.exchange_after(1s) == ["a=134", "b=133", "c=0"]
  site.change([four])
  expect site.exchange_after(1s) == ["a=100", "b=100", "c=100", "d=33"]
}

test "none of them is widened while an earlier one that could take the width is short" (seed: Int) {
  var rng = random.new(seed), sum = copy four, site = Site.connected([four]), front = Set<Text>()
  for name in sum.sources { jolt(edit site, name, rng.between(4, 20)) }
  site.settle(1m)

  // These answer only some of their Resizes, so width comes free a part at a time.
  slow: List<Text> = ["c", "d"]
  for turn in 0..10 {
    if rng.chance(0.3) {
      sum.sources.insert(rng.below(sum.sources.size + 1), "newcomer {turn}")
      front.add("newcomer {turn}")
      site.change([sum])
    }

    for name in ["a", "b"] {
      if rng.chance(0.3) {
        site.coordinator.set_floor(name, 140 + 5 * turn)
        front.add(name)
      }
    }

    var finished = copy site
    finished.settle(5s)
    before = copy site
    _ = site.exchange_losing(5s, resize => slow.has(resize.source) and not rng.chance(0.4))

    var is_any_short = false
    for name in sum.sources.filter(each => front.has(each)) {
      if is_any_short { expect width_of(site, name) <= width_of(before, name) }
      if width_of(site, name) < width_of(finished, name) { is_any_short = true }
    }
  }
}
