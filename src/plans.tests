import ./groups { groups_of }
import ./ledger { SumList }
import ./link { Link }
import ./messages { Stamp }

// Each source is given as its sums and its planned width, which is none for a newcomer.
fn replanned(allowances: [Width], sources: [(SumList, Width?)]) -> List<Width> {
  var ledger = Ledger.new(allowances)
  link = Link.new(Stamp { started: Moment.epoch(), number: 0 })
  for (sums, _) in sources { ledger.add(sums, link) }
  kept = sources.map(source => source.1.map(width => Plan { width }))
  plans_after_change(ledger, groups_of(ledger), kept).map(plan => plan.width)
}

test "a plan that fits is kept, however much width is spare" {
  expect replanned([each(100, 1000)], [([0], 70), ([0], 30)]) == [70, 30]
}

test "a newcomer has an even share, and the others share the rest in proportion" {
  expect replanned([120], [([0], 90), ([0], none), ([0], 30)]) == [60, 40, 20]
}

test "a newcomer's share is only what its tightest sum would start it with" {
  expect replanned([120, 10], [([0], 60), ([0], 60), ([0, 1], none)]) == [55, 55, 10]
}

test "odd units go to those that lost the most, then the widest, then the first named" {
  expect replanned([9], [([0], 70), ([0], 30)]) == [6, 3]
  expect replanned([73], [([0], 25), ([0], 25), ([0], 24)]) == [25, 24, 24]
  expect replanned([50], [([0], 45), ([0], 55)]) == [22, 28]
  expect replanned([51], [([0], 50), ([0], 50)]) == [26, 25]
}

test "each sum is worked out separately, and a source gets its narrowest result" {
  expect replanned([20, 80], [([0], 50), ([0, 1], 50), ([1], 50)]) == [10, 10, 40]
}

test "the widest bands can be put into one sum" {
  most = Int.max_value()
  expect replanned([most], [([0], most), ([0], most), ([0], 0)]) == [most / 2 + 1, most / 2, 0]
}
