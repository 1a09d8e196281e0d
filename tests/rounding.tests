// Odd units are rounded so that no source pays for more than its part of many small changes.

import tolerances { Sum }
import ./site { Site }

test "an allowance that's lowered a unit at a time takes a unit from each source in turn" {
  var sum = Sum { name: "load", sources: ["a", "b", "c", "d"], allowance: 100 }
  var site = Site.connected([sum]), sent = List<List<Text>>()
  for _ in 1..=24 {
    sum.allowance -= 1
    site.change([sum])
    sent.push(site.exchange_after(1s))
  }

  expect sent[..4] == [["d=24"], ["c=24"], ["b=24"], ["a=24"]]
  expect site.widths() == [19, 19, 19, 19]
}

fn meters(count: Size) -> Sum {
  Sum { name: "load", sources: List<Text>.filled_by(count, at => "meter {at}"), allowance: 40_000 }
}

fn count_with(site: Site, width: Int) -> Size { site.widths().count(each => each == width) }

test "sources that join one at a time take their width from all of the others" {
  var site = Site.connected([meters(1000)])
  for count in 1001..=1100 {
    site.change([meters(count)])
    _ = site.exchange_after(1s)
  }

  _ = site.exchange_after(1s)
  expect (count_with(site, 36), count_with(site, 37)) == (700, 400)
}

test "so do floors that are set one at a time" {
  var site = Site.connected([meters(1000)])
  for at in 0..100 {
    site.coordinator.set_floor("meter {at}", 60)
    _ = site.exchange_after(1s)
  }

  _ = site.exchange_after(1s)
  expect site.widths()[..100].all(width => width == 60)
  expect (count_with(site, 38), count_with(site, 37)) == (700, 200)
}
