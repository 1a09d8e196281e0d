// Checks README.md's advice on picking a floor for a meter's noise.

import random
import tolerances { Sum }
import ./site { Site }

test "four times the noise is the least width that's silent wherever the band is centered" {
  noise = each(1..=6)
  width = each(4 * noise - 1, 4 * noise)
  var is_silent = true
  for center in -noise..=noise {
    var site = Site.new([Sum { name: "lone", sources: ["a"], allowance: width }])
    site.start("a", center)
    site.settle()
    for value in -noise..=noise {
      if site.sources["a"].observe(value) is not none { is_silent = false }
    }
  }

  expect is_silent == (width == 4 * noise)
}

// Runs one wild meter and 19 that jitter by 5 for an hour, and counts the updates of those 19.
fn updates_from_jitter(floor: Int) -> Int {
  calm = List<Text>.filled_by(19, at => "meter {at}")
  var site = Site.connected([Sum { name: "load", sources: calm + ["wild"], allowance: 800 }])
  for name in calm { site.coordinator.set_floor(name, floor) }

  var rng = random.new(1), updates = 0
  for _ in 0..3600 {
    site.observe("wild", rng.below(10_000))
    for name in calm {
      report = site.sources[name].observe(rng.between(-5, 5)) else continue
      site.coordinator.receive(report)
      updates += 1
    }

    _ = site.exchange_after(1s)
  }

  updates
}

test "meters that flood beside a wild one are silent with that floor" {
  expect updates_from_jitter(0) > 1000 and updates_from_jitter(20) == 0
}
