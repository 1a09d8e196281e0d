// Odd units are rounded so that no source pays for more than its part of many small changes.

import random
import tolerances { Sum }
import ./site { Site }

test "an allowance that's lowered a unit at a time takes a unit from each source in turn" {
  var sum = Sum { name: "load", sources: ["a", "b", "c", "d"], allowance: 100 }
  var site = Site.connected([sum]), sent = List<List<Text>>()
  for _ in 1..=24 {
    sum.allowance -= 1
    site.change([sum])
    sent.push(site.exchange_after(1s))
  }

  expect sent[..4] == [["d=24"], ["c=24"], ["b=24"], ["a=24"]]
  expect site.widths() == [19, 19, 19, 19]
}

fn meters(count: Size) -> Sum {
  Sum { name: "load", sources: List<Text>.filled_by(count, at => "meter {at}"), allowance: 40_000 }
}

fn count_with(site: Site, width: Int) -> Size { site.widths().count(each => each == width) }

test "sources that join one at a time take their width from all of the others" {
  var site = Site.connected([meters(1000)])
  for count in 1001..=1100 {
    site.change([meters(count)])
    _ = site.exchange_after(1s)
  }

  _ = site.exchange_after(1s)
  expect (count_with(site, 36), count_with(site, 37)) == (700, 400)
}

test "so do floors that are set one at a time" {
  var site = Site.connected([meters(1000)])
  for at in 0..100 {
    site.coordinator.set_floor("meter {at}", 60)
    _ = site.exchange_after(1s)
  }

  _ = site.exchange_after(1s)
  expect site.widths()[..100].all(width => width == 60)
  expect (count_with(site, 38), count_with(site, 37)) == (700, 200)
}

const names: List<Text> = ["a", "b", "c", "d", "e", "f", "g", "h", "i", "j"]
const highest_floor = 20

// The first sum lists every source, so none is ever a newcomer. Any floors fit.
fn sums_of_all_sources(edit rng: random.Rng) -> List<Sum> {
  List<Sum>.filled_by(rng.between(1, 3), at => {
    var sources = names.filter(_ => at == 0 or rng.chance(0.5))
    rng.shuffle(edit sources)
    Sum { name: "sum {at}", allowance: highest_floor * sources.size + rng.below(200), sources }
  })
}

test "sources with the same sums and floor stay within a unit, through any change or floor" (
  seed: Int,
) {
  var rng = random.new(seed), floors = List.filled(names.size, 0)
  var site = Site.connected([Sum { name: "sum 0", sources: names, allowance: 400 }])
  for _ in 0..20 {
    before = site.widths()
    if rng.chance(0.5) {
      site.change(sums_of_all_sources(edit rng))
    } else {
      at = rng.below(names.size)
      floors[at] = highest_floor - 5 * rng.below(2)
      site.coordinator.set_floor(names[at], floors[at])
    }

    site.settle()
    after = site.widths()
    for a in 0..names.size {
      for b in 0..a {
        are_alike = floors[a] == floors[b]
          and site.coordinator.sums.all(
            sum => sum.sources.has(names[a]) == sum.sources.has(names[b])
          )
        if are_alike and (before[a] - before[b]).abs() <= 1 {
          expect (after[a] - after[b]).abs() <= 1
        }
      }
    }
  }
}
