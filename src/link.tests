import ./source { Source }

const started = Moment.from_seconds(100)
const first_stamp = Stamp { started, number: 0 }

// Takes a link and a new source through their first exchange.
fn connected(width: Width) -> (Link, Source) {
  var link = Link.new(first_stamp), source = Source.new("a", 100, started)
  link.assign(width)
  _ = link.receive(source.latest_report)
  _ = link.receive(source.receive(link.resize("a")))
  (link, source)
}

test "a link that has heard nothing asks who is there, and then gives that run its band" {
  var link = Link.new(first_stamp), source = Source.new("a", 100, started)
  link.assign(10)
  expect link.receive(source.receive(link.resize("a")))
  expect link.band() is none and not link.is_settled()
  expect link.receive(source.receive(link.resize("a")))
  expect link.band() == Range { low: 95, high: 105 } and link.is_settled()
}

test "a narrower band frees width only when it's acknowledged" {
  var (link, source) = connected(10)
  link.assign(4)
  expect link.receive(source.observe(200) else panic("200 is outside the band"))
  expect link.held == 10 and link.band() == Range { low: 195, high: 205 }
  expect link.receive(source.receive(link.resize("a")))
  expect link.held == 4 and link.band() == Range { low: 198, high: 202 }
}

test "a wider band is held at once" {
  var (link, _) = connected(10)
  link.assign(30)
  expect link.held == 30 and link.band() == Range { low: 95, high: 105 }
}

test "a late acknowledgment frees nothing once a wider band has been offered" {
  var (link, source) = connected(10)
  link.assign(4)
  late = source.receive(link.resize("a"))
  link.assign(8)
  expect link.receive(late) and link.held == 10
}

test "a late or repeated report is ignored" {
  var (link, source) = connected(10)
  first = source.observe(200) else panic("200 is outside the band")
  second = source.observe(300) else panic("300 is outside the band")
  expect link.receive(second) and not link.receive(first) and not link.receive(second)
  expect link.band() == Range { low: 295, high: 305 }
}

test "a source that restarts is believed at once, and gets its band back" {
  var (link, earlier) = connected(10)
  var source = Source.new("a", 500, started + 1s)
  expect link.receive(source.latest_report) and not link.is_settled()
  expect not link.receive(earlier.observe(200) else panic("200 is outside the band"))
  expect link.band() == Range { low: 500, high: 500 }
  expect link.receive(source.receive(link.resize("a"))) and link.is_settled()
  expect link.band() == Range { low: 495, high: 505 }
}

test "a new coordinator doesn't rely on the band that the last one gave" {
  var (_, source) = connected(90)
  var link = Link.new(Stamp { ..first_stamp, started: started + 1s })
  link.assign(10)
  expect link.receive(source.latest_report) and link.band() is none
  expect link.receive(source.receive(link.resize("a")))
  expect link.band() == Range { low: 95, high: 105 }
}

test "nor does a source's new link rely on the band that its last one gave" {
  var (retired, source) = connected(90)
  var link = Link.new(retired.stamp.next())
  expect link.receive(source.latest_report) and link.band() is none and link.held == 0
  expect link.receive(source.receive(link.resize("a")))
  expect link.band() == Range { low: 100, high: 100 }
}

test "a new link doesn't count the updates that went unheard under the last one" {
  var (retired, source) = connected(10)
  var link = Link.new(retired.stamp.next())
  expect link.receive(source.latest_report)
  for value in [200, 300, 400] { _ = source.observe(value) }
  expect link.updates_in(source.receive(link.resize("a"))) == 0
}

test "a report of a band that was never assigned is refused" {
  var (link, source) = connected(10)
  report = source.observe(200) else panic("200 is outside the band")
  forged = each(
    Report { ..report, width: 9 },
    Report { ..report, width: 11, acknowledges: none },
    Report { ..report, acknowledges: link.stamp.next() },
  )

  expect link.receive(forged) fails NotAssigned {}
}

test "it's refused before the first acknowledgment too" {
  var link = Link.new(first_stamp)
  link.assign(10)
  forged = Report { ..Source.new("a", 100, started).latest_report, width: 11 }
  expect link.receive(forged) fails NotAssigned {}
}
