import ./link { Link }
import ./messages { Stamp }

// Each of the memberships is one source's sums.
fn grouped(sum_count: Size, memberships: [SumList]) -> List<Group> {
  var ledger = Ledger.new(List.filled(sum_count, 0))
  link = Link.new(Stamp { started: Moment.epoch(), number: 0 })
  for sums in memberships { ledger.add(sums, link) }
  groups_of(ledger)
}

test "sums that share no source are apart, and each group numbers its own" {
  expect grouped(3, [[0], [1], [0, 2], [2]]) == [
    Group { sums: [0, 2], sources: [0, 2, 3], memberships: [[0], [0, 1], [1]] },
    Group { sums: [1], sources: [1], memberships: [[0]] },
  ]
}

test "a later source joins two groups into one" {
  expect grouped(4, [[0, 2], [1, 3], [2, 3]]).map(group => group.sums) == [[0, 1, 2, 3]]
}

test "a sum with no sources needs no group" {
  expect grouped(2, [[1]]) == [Group { sums: [1], sources: [0], memberships: [[0]] }]
  expect grouped(each(0, 1), []).is_empty()
}
