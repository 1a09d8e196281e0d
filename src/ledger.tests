import ./messages { Stamp }
import ./source { Source }

const started = Moment.from_seconds(100)
const first_stamp = Stamp { started, number: 0 }

// Source 1 is in both sums, which allow 10 and 6.
fn overlapping() -> Ledger {
  var ledger = Ledger.new([10, 6])
  ledger.add([0], Link.new(first_stamp))
  ledger.add([0, 1], Link.new(first_stamp))
  ledger.add([1], Link.new(first_stamp))
  ledger
}

// Delivers messages both ways until the source has acknowledged its width.
fn Ledger.settle(edit self, at: Size, edit source: Source) {
  while not @members[at].link.is_settled() {
    _ = @receive(at, source.receive(@members[at].link.resize("a")))
  }
}

test "a source gets no more than its tightest sum can afford" {
  var ledger = overlapping()
  expect ledger.assign(2, 2) and ledger.assign(1, 100) and ledger.assign(0, 100)
  expect ledger.members.map(member => member.link.held) == [6, 4, 2]
  expect not ledger.assign(1, 100)
}

test "width isn't given away until its holder acknowledges the narrower band" {
  var ledger = overlapping(), holder = Source.new("a", 0, started)
  expect ledger.assign(0, 10)
  ledger.settle(0, edit holder)

  expect ledger.assign(0, 7) and not ledger.assign(1, 3)
  ledger.settle(0, edit holder)
  expect ledger.unheld(0) == 3 and ledger.assign(1, 3)
}

test "a sum is answered once all of its own sources are known" {
  var ledger = overlapping()
  var first = Source.new("a", 100, started), second = Source.new("a", -20, started)
  expect ledger.assign(0, 4) and ledger.assign(1, 6)
  ledger.settle(0, edit first)
  expect ledger.range(0) is none
  ledger.settle(1, edit second)
  expect ledger.range(0) == Range { low: 75, high: 85 } and ledger.range(1) is none
}

test "a sum whose sources hold too much has no answer, and widens none of them" {
  var earlier = overlapping(), ledger = Ledger.new([7])
  var sources = List.filled(2, Source.new("a", 0, started))
  for at in 0..2 {
    expect earlier.assign(at, 4)
    earlier.settle(at, edit sources[at])
    ledger.add([0], earlier.members[at].link)
  }

  expect ledger.assign(0, 2) and not ledger.assign(1, 5)
  expect not ledger.is_in_force(0) and ledger.range(0) is none
  ledger.settle(0, edit sources[0])
  expect ledger.range(0) == Range { low: -3, high: 3 } and ledger.assign(1, 5)
}

test "the largest values and allowance don't overflow" {
  most = Int.max_value()
  var ledger = Ledger.new([most])
  for at in 0..3 {
    var source = Source.new("a", most, started)
    ledger.add([0], Link.new(first_stamp))
    _ = ledger.assign(at, most)
    ledger.settle(at, edit source)
  }

  low = 3 * i128(most) - most / 2
  expect ledger.range(0) == Range { low, high: low + most }
}
