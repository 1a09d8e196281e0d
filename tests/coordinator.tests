import tolerances {
  Coordinator, CoordinatorError, Range, Report, SetupError, Source, SourceError, Sum,
}
import ./site { Site, pair, started }

const narrow = Sum { ..pair, allowance: 20 }

test "a sum is answered as a range, which moves only when a value leaves its band" {
  var site = Site.new([narrow])
  site.settle()
  expect site.coordinator.range("load") == Range { low: -10, high: 10 }
  site.observe("a", 5)
  expect site.coordinator.range("load") == Range { low: -10, high: 10 }
  site.observe("a", 6)
  expect site.coordinator.range("load") == Range { low: -4, high: 16 }
  expect site.coordinator.band("a") == Range { low: 1, high: 11 }
}

test "overlapping sums start as evenly as the tighter one allows" {
  var site = Site.new([narrow, Sum { name: "tight", sources: ["b", "c"], allowance: 4 }])
  site.settle()
  expect site.widths() == [18, 2, 2]
}

test "meters in a total and in its districts start within a unit of each other" {
  names = List<Text>.filled_by(1000, at => "meter {at}")
  var sums: List<Sum> = [Sum { name: "total", sources: names, allowance: 10_500 }]
  for district in names.chunks(100) {
    sums.push(Sum { name: "district {sums.size}", sources: district, allowance: 1060 })
  }

  var site = Site.new(sums)
  site.settle()
  expect (site.widths().min(), site.widths().max()) == (10, 11)
}

test "an allowance of 0 gives an exact answer, and a sum of nothing is 0" {
  var site =
    Site.new([Sum { ..narrow, allowance: 0 }, Sum { name: "empty", sources: [], allowance: 9 }])
  site.settle()
  site.observe("a", 1)
  expect site.coordinator.range("load") == Range { low: 1, high: 1 }
  expect site.coordinator.range("empty") == Range { low: 0, high: 0 }
}

test "a sum waits for all of its sources, and says which are missing" {
  var site = Site.new([narrow, Sum { name: "single", sources: ["a"], allowance: 10 }])
  for _ in 0..2 { site.deliver(site.tick_after(0s)[0]) }
  expect site.coordinator.range("load") is none and site.coordinator.band("b") is none
  expect site.coordinator.waiting_for("load") == ["b"]
  expect site.coordinator.range("single") == Range { low: -5, high: 5 }
  expect site.coordinator.waiting_for("single").is_empty()
}

test "the missing sources are named in the sum's own order" {
  backward = Sum { ..narrow, name: "backward", sources: ["b", "a"] }
  expect Coordinator.new([narrow, backward], started).waiting_for("backward") == ["b", "a"]
}

test "a resize is sent again until it's acknowledged" {
  var site = Site.new([narrow])
  for _, source in site.sources { site.coordinator.receive(source.latest_report) }
  sent = site.tick_after(0s)
  site.deliver(sent[0])
  expect site.tick_after(4s).is_empty()
  expect site.tick_after(1s) == [sent[1]]
  site.deliver(sent[1])
  expect site.tick_after(5s).is_empty()
}

test "an update doesn't bring a repeat forward" {
  var site = Site.new([narrow])
  for _, source in site.sources { site.coordinator.receive(source.latest_report) }
  sent = site.tick_after(0s)
  site.observe("a", 1)
  expect site.tick_after(4s).is_empty() and site.tick_after(1s) == sent
}

test "a source that restarts gets its band back at the next tick" {
  var site = Site.new([narrow])
  site.settle()
  site.start("a", 50, started + 1s)
  expect site.coordinator.range("load") == Range { low: 45, high: 55 }
  site.settle()
  expect site.coordinator.range("load") == Range { low: 40, high: 60 }
}

test "a new coordinator takes over with a tighter allowance" {
  var site = Site.new([narrow])
  site.settle()
  site.coordinator = Coordinator.new([Sum { ..narrow, allowance: 4 }], started + 1s)
  site.observe("a", 50)
  site.observe("b", 50)
  expect site.coordinator.range("load") is none
  site.settle()
  expect site.coordinator.range("load") == Range { low: 98, high: 102 }
}

test "a name that's repeated is refused" {
  expect Coordinator.new([narrow, narrow], started) fails :repeated_sum("load")
  twice = Sum { ..narrow, sources: ["a", "b", "a"] }
  expect Coordinator.new([twice], started) fails :repeated_source("load", "a")
}

test "a name that's unknown is refused" {
  var coordinator = Coordinator.new([narrow], started)
  expect coordinator.range("x") fails :unknown_sum("x")
  expect coordinator.waiting_for("x") fails :unknown_sum("x")
  expect coordinator.band("x") fails :unknown_source("x")
  expect coordinator.receive(Source.new("x", 0, started).latest_report) fails :unknown_source("x")
}

test "a source can't help itself to a wider band" {
  var site = Site.new([narrow])
  site.settle()
  report = site.sources["a"].observe(50) else panic("50 is outside the band")
  expect site.coordinator.receive(Report { ..report, width: 11 }) fails :not_assigned("a")
  expect site.coordinator.range("load") == Range { low: -10, high: 10 }
}

test "each failure says what went wrong" {
  expect "{SetupError.repeated_sum("x")}" == "there are two sums called x"
  expect "{SetupError.repeated_source("x", "a")}" == "the sum x lists the source a twice"
  expect "{SetupError.floors_too_wide("x")}".starts_with("the sum x allows less than")
  expect "{CoordinatorError.floors_too_wide("x")}".starts_with("the floors in the sum x would")
  expect "{CoordinatorError.unknown_sum("x")}" == "there's no sum called x"
  expect "{CoordinatorError.unknown_source("a")}" == "no sum has a source called a"
  expect "{CoordinatorError.not_assigned("a")}".starts_with("a reported a band")
  expect "{SourceError.meant_for("b")}" == "this resize is meant for the source b"
  expect "{SourceError.superseded(started)}".ends_with("started later")
}
