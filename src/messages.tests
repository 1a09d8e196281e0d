import codec

const sample = Report {
  source: "a",
  stamp: Stamp { started: Moment.epoch(), number: 0 },
  acknowledges: none,
  value: 10,
  width: 5,
  is_update: true,
}

test "a band is centered on its value, even at the ends of Int" {
  expect sample.band() == Range { low: 8, high: 13 }
  expect Report { ..sample, value: Int.max_value() }.band().high == i128(Int.max_value()) + 3
  expect Report { ..sample, value: Int.min_value() }.band().low == i128(Int.min_value()) - 2
}

fn run_at(second: Int, recovery: Recovery? = none) -> Run {
  Run { started: Moment.from_seconds(second), recovery }
}

fn report_in(run: Run, number: Size) -> Report {
  Report { ..sample, stamp: Stamp { started: run.started, number }, recovery: run.recovery }
}

const runs_in_order: List<Run> = [
  run_at(5),
  run_at(5, Recovery { count: 1, clock: Moment.from_seconds(2) }),
  run_at(5, Recovery { count: 1, clock: Moment.from_seconds(3) }),
  run_at(5, Recovery { count: 2, clock: Moment.from_seconds(1) }),
  run_at(6),
]

test "runs are ordered by their start, then their count of recoveries, and then their clock" {
  for a, one in runs_in_order {
    for b, other in runs_in_order { expect one.is_after(other) == (a > b) }
  }
}

test "a later run comes after every report of an earlier one, and a run's own go by their numbers" {
  reports = runs_in_order.flat_map(run => [report_in(run, 0), report_in(run, 99)])
  for a, one in reports {
    for b, other in reports { expect one.is_after(other) == (a > b) }
  }
}

test "a later coordinator's stamps come after all of an earlier one's" {
  earlier = Stamp { started: Moment.from_seconds(1), number: 99 }
  later = Stamp { started: Moment.from_seconds(2), number: 0 }
  expect later.is_after(earlier) and not earlier.is_after(later)
  expect later.next().is_after(later) and not later.is_after(later)
}

test "messages read back from bytes" (report: Report, resize: Resize) {
  expect bytes.try_decode<Report>(bytes.encode(report)) == report
  expect bytes.try_decode<Resize>(bytes.encode(resize)) == resize
}

test "messages read back from JSON" (report: Report, resize: Resize) {
  expect json.try_decode<Report>(json.encode(report)) == report
  expect json.try_decode<Resize>(json.encode(resize)) == resize
}

test "a message with a negative width can't be read" {
  text = `{"source":"a","stamp":{"started":"2027-01-07T00:00:00.000Z","number":1},"width":4}`
  expect json.try_decode<Resize>(text)?.width == 4
  expect json.try_decode<Resize>(text.replace(":4", ":-4")) is none
}

test "bytes that were written before messages had a recovery still read" {
  started = Moment.from_ms(5000)
  stamp = Stamp { started, number: 1 }
  expect codec.from_hex("84c60d17321f7998fb82766bc7db011a404b4c41611a404b4c04") is some(resize)
    and bytes.try_decode<Resize>(resize)
      == Resize { source: "a", source_started: started, stamp, width: 4 }

  hex = "86c60d1732285b9491dbd998fb82766bc7db011a404b4c4161000782766bc7db011a404b4c04"
  expect codec.from_hex(hex) is some(report)
    and bytes.try_decode<Report>(report)
      == Report { source: "a", stamp, acknowledges: stamp, value: 7, width: 4, is_update: false }
}
