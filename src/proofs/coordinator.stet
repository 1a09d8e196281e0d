// Lemmas that take a total over the ledger's positions to one over the user's names.

part of coordinator

proof fn sum_by_name(
  coordinator: Coordinator,
  sum: Size,
  of_link: fn(Link) -> Int,
  of_name: fn(Text) -> Int,
) {
  spec members = coordinator.ledger.members

  require sum < coordinator.sums.size
  require every at, name in coordinator.names { of_name(name) == of_link(members[at].link) }

  claim members.sum(each => if each.sums.has(sum) { of_link(each.link) } else { 0 })
    == coordinator.sums[sum].sources.sum(of_name)

  spec sources = coordinator.sums[sum].sources
  sum_of_subset(sources, coordinator.names, of_name)
}

proof fn sum_of_subset(part: [Text], all: [Text], f: fn(Text) -> Int) {
  require is_distinct(part), is_distinct(all), every name in part { all.has(name) }
  claim part.sum(f) == all.sum(name => if part.has(name) { f(name) } else { 0 })

  if part.last() is some(last) and all.find_where(name => name == last) is some(at) {
    spec rest = part[..part.size - 1]
    sum_of_subset(rest, all, f)
    sum_differs_at(
      all,
      at,
      name => if part.has(name) { f(name) } else { 0 },
      name => if rest.has(name) { f(name) } else { 0 },
    )
  }
}
