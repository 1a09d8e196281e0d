import ./messages { Width }

const started = Moment.from_seconds(100)

fn resize(number: Size, width: Width) -> Resize {
  Resize { source: "a", source_started: started, stamp: Stamp { started, number }, width }
}

test "a new source reports every change" {
  var source = Source.new("a", 7, started)
  expect source.latest_report.band() == Range { low: 7, high: 7 }
  expect source.observe(7) is none
  expect source.observe(8)?.value == 8
}

test "a source is silent up to the ends of its band, and recenters when it leaves" {
  var source = Source.new("a", 100, started)
  _ = source.receive(resize(1, 10))
  expect source.observe(95) is none and source.observe(105) is none

  (value, band) = each((106, Range { low: 101, high: 111 }), (94, Range { low: 89, high: 99 }))
  expect source.observe(value) is some(report) and report.is_update and report.band() == band
}

test "a narrower band is centered on the value now, and not on the last one reported" {
  var source = Source.new("a", 100, started)
  _ = source.receive(resize(1, 10))
  _ = source.observe(105)
  answer = source.receive(resize(2, 2))
  expect answer.band() == Range { low: 104, high: 106 }
  expect answer.acknowledges == resize(2, 2).stamp and not answer.is_update
}

test "a resize that's late, repeated or not for this run is answered but not obeyed" {
  var source = Source.new("a", 100, started)
  answer = source.receive(resize(2, 4))
  ignored = each(
    resize(1, 50),
    resize(2, 4),
    Resize { ..resize(3, 50), source_started: started - 1s },
    Resize { ..resize(3, 50), source_started: none },
  )

  expect source.receive(ignored) == answer
}

test "a coordinator that started later is obeyed" {
  var source = Source.new("a", 100, started)
  _ = source.receive(resize(9, 4))
  stamp = Stamp { started: started + 1s, number: 0 }
  expect source.receive(Resize { ..resize(0, 6), stamp }).width == 6
}

test "a resize for another source, or for a later run, is refused" {
  var source = Source.new("a", 100, started)
  expect source.receive(Resize { ..resize(1, 4), source: "b" }) fails :meant_for("b")
  later = Resize { ..resize(1, 4), source_started: started + 1s }
  expect source.receive(later) fails :superseded(heard) and heard == started + 1s
}

test "a source that recovers gives up its band, and then obeys only what's sent to its new run" {
  var source = Source.new("a", 100, started)
  _ = source.receive(resize(1, 10))
  later = Resize { ..resize(2, 4), source_started: started + 1s }
  first = source.recover(later)
  expect first.band() == Range { low: 100, high: 100 } and first.acknowledges is none
  expect source.receive(each(later, resize(3, 50))) == first
  expect source.receive(Resize { ..later, source_recovery: first.recovery }).width == 4
}

test "it doesn't recover from a Resize that's for itself, for another source or forged" {
  var source = Source.new("a", 100, started)
  answer = source.receive(resize(1, 10))
  ignored = each(
    resize(2, 4),
    Resize { ..resize(2, 4), source: "b", source_started: started + 1s },
    Resize { ..resize(2, 4), source_recovery: Recovery { count: Size.largest(), clock: started } },
  )

  expect source.recover(ignored) == answer
}
