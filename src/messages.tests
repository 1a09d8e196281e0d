import codec

test "a band is centered on its value, even at the ends of Int" {
  report = Report {
    source: "a",
    stamp: Stamp { started: Moment.epoch(), number: 0 },
    acknowledges: none,
    value: 10,
    width: 5,
    is_update: true,
  }

  expect report.band() == Range { low: 8, high: 13 }
  expect Report { ..report, value: Int.max_value() }.band().high == i128(Int.max_value()) + 3
  expect Report { ..report, value: Int.min_value() }.band().low == i128(Int.min_value()) - 2
}

test "a later run comes after every message of an earlier one" {
  earlier = Stamp { started: Moment.from_seconds(1), number: 99 }
  later = Stamp { started: Moment.from_seconds(2), number: 0 }
  expect later.is_after(earlier) and not earlier.is_after(later)
  expect later.next().is_after(later) and not later.is_after(later)
}

test "messages read back from bytes" (report: Report, resize: Resize) {
  expect bytes.try_decode<Report>(bytes.encode(report)) == report
  expect bytes.try_decode<Resize>(bytes.encode(resize)) == resize
}

test "messages read back from JSON" (report: Report, resize: Resize) {
  expect json.try_decode<Report>(json.encode(report)) == report
  expect json.try_decode<Resize>(json.encode(resize)) == resize
}

test "a message with a negative width can't be read" {
  text = `{"source":"a","stamp":{"started":"2027-01-07T00:00:00.000Z","number":1},"width":4}`
  expect json.try_decode<Resize>(text)?.width == 4
  expect json.try_decode<Resize>(text.replace(":4", ":-4")) is none
}

test "bytes that were written before messages had a recovery still read" {
  started = Moment.from_ms(5000)
  stamp = Stamp { started, number: 1 }
  expect codec.from_hex("84c60d17321f7998fb82766bc7db011a404b4c41611a404b4c04") is some(resize)
    and bytes.try_decode<Resize>(resize)
      == Resize { source: "a", source_started: started, stamp, width: 4 }

  hex = "86c60d1732285b9491dbd998fb82766bc7db011a404b4c4161000782766bc7db011a404b4c04"
  expect codec.from_hex(hex) is some(report)
    and bytes.try_decode<Report>(report)
      == Report { source: "a", stamp, acknowledges: stamp, value: 7, width: 4, is_update: false }
}
