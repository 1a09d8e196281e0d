// Lemmas that take a total over the ledger's positions to one over the user's names.

part of coordinator

import ../roster

proof fn sum_by_name(
  coordinator: Coordinator,
  sum: Size,
  of_link: fn(Link) -> Int,
  of_name: fn(Text) -> Int,
) {
  spec members = coordinator.ledger.members

  require sum < coordinator.sums.size
  require every at, name in coordinator.names { of_name(name) == of_link(members[at].link) }

  claim members.sum(each => if each.sums.has(sum) { of_link(each.link) } else { 0 })
    == coordinator.sums[sum].sources.sum(of_name)

  spec sources = coordinator.sums[sum].sources
  sum_of_subset(sources, coordinator.names, of_name)
}

proof fn held_by_name(coordinator: Coordinator, sum: Size) {
  require sum < coordinator.sums.size

  claim total_held(coordinator.ledger.members, sum)
    == coordinator.sums[sum].sources.sum(name => coordinator.held(name))

  sum_by_name(coordinator, sum, link => link.held, name => coordinator.held(name))
}

// The members may be those of a ledger that's to replace the coordinator's.
proof fn floors_by_name(
  coordinator: Coordinator,
  sum: Sum,
  position: Size,
  names: [Text],
  members: [Member],
) {
  require is_distinct(names), is_sum_of(sum.sources, position, names, members)
  require every at, name in names { members[at].floor == coordinator.floor(name) }

  claim total_floor(members, position) == coordinator.floors_in(sum)

  sum_of_subset(sum.sources, names, name => coordinator.floor(name))
}
