// Divides the sums into groups. Two are in one group if they share a source, directly or through
// other sums. No width can pass between groups, so each is planned as if it were the only one.

import graph { UnionFind }
import ./ledger { Ledger, Member, SumList, total_held }
import ./messages { Width }
import ./proofs/subsets { is_distinct, sum_of_subset }

pub data Group {
  // These are positions in the ledger, in its order.
  sums: List<Size> = [],
  sources: List<Size> = [],
  // The sums of each of those sources, as positions in this group's `sums`.
  memberships: List<SumList> = [],
}

pub fn groups_of(ledger: Ledger) -> List<Group> {
  // No source is parted from one of its sums, and none is left out.
  claim every group in result { is_group_of(group, ledger) }
  claim every source in 0..ledger.members.size { result.any(group => group.sources.has(source)) }

  firsts = first_sums(ledger)
  var groups = List.filled(firsts.size, Group {}), positions = List<Size>()
  for sum, first in firsts {
    invariant positions.size == sum and groups.size == firsts.size
    invariant every group in groups { group.sources.is_empty() and group.memberships.is_empty() }
    invariant are_sums_placed(groups, firsts, positions)

    positions.push(groups[first].sums.size)
    groups[first].sums.push(sum)
  }

  for source, member in ledger.members {
    invariant are_sums_placed(groups, firsts, positions)
    invariant every first, each in groups {
      is_distinct(each.sources)
        and each.memberships.size == each.sources.size
        and every at, done in each.sources {
          done < source
            and firsts[ledger.members[done].sums[0]] == first
            and each.memberships[at] == ledger.members[done].sums.map(sum => positions[sum])
        }
    }

    invariant every done in 0..source {
      groups[firsts[ledger.members[done].sums[0]]].sources.has(done)
    }

    edit group = groups[firsts[member.sums[0]]]
    group.sources.push(source)
    group.memberships.push(member.sums.map(sum => positions[sum]))
  }

  groups.retain(group => not group.sources.is_empty())
  groups
}

// For each sum, finds the first one in its group.
fn first_sums(ledger: Ledger) -> List<Size> {
  claim result.size == ledger.allowances.size
  claim every member in ledger.members {
    every sum in member.sums { result[sum] == result[member.sums[0]] }
  }

  var joined = UnionFind.new()
  for at, member in ledger.members {
    for sum in member.sums {
      invariant every done in ledger.members[..at] { are_joined(joined, done.sums) }

      _ = joined.union(member.sums[0], sum)
    }
  }

  joined.labels(ledger.allowances.size)
}

// The claims are written in terms of these definitions.

// The members that a ledger of just this group would have.
pub spec fn members_of(group: Group, members: [Member]) -> [Member] {
  require group.memberships.size == group.sources.size,
    every source in group.sources { source < members.size }

  claim result.size == group.sources.size
  claim every at, member in result {
    member.link == members[group.sources[at]].link
      and member.floor == members[group.sources[at]].floor
      and member.sums == group.memberships[at]
  }

  range_list(0, group.sources.size)
    .map(at => Member { ..members[group.sources[at]], sums: group.memberships[at] })
}

// The group has all the sources of its sums, and all the sums of its sources, once each.
pub spec fn is_group_of(group: Group, ledger: Ledger) -> Bool {
  is_distinct(group.sums)
    and is_distinct(group.sources)
    and group.memberships.size == group.sources.size
    and (every sum in group.sums { sum < ledger.allowances.size })
    and (every at, source in group.sources {
      source < ledger.members.size
        and is_renumbering(group.memberships[at], ledger.members[source].sums, group.sums)
    })
    and every source, member in ledger.members {
      every sum in member.sums { group.sums.has(sum) == group.sources.has(source) }
    }
}

// The widths held in each of the group's sums fit its allowance.
pub spec fn is_group_in_force(group: Group, ledger: Ledger) -> Bool {
  every sum in group.sums {
    sum < ledger.allowances.size and total_held(ledger.members, sum) <= ledger.allowances[sum]
  }
}

// `positions` says where each of `sums` is in `all`.
spec fn is_renumbering(positions: [Size], sums: [Size], all: [Size]) -> Bool {
  positions.size == sums.size
    and every at, position in positions { position < all.size and all[position] == sums[at] }
}

spec fn are_joined(joined: UnionFind, sums: [Size]) -> Bool {
  every sum in sums {
    joined.smallest_in_set(sum) == joined.smallest_in_set(sums[0])
  }
}

// Each sum that has a position is there in its group, and the groups have no other sums.
spec fn are_sums_placed(groups: [Group], firsts: [Size], positions: [Size]) -> Bool {
  positions.size <= firsts.size
    and (every sum, position in positions {
      firsts[sum] < groups.size
        and position < groups[firsts[sum]].sums.size
        and groups[firsts[sum]].sums[position] == sum
    })
    and every first, group in groups {
      every position, sum in group.sums {
        sum < positions.size and firsts[sum] == first and positions[sum] == position
      }
    }
}

// All the width that's held in one of a group's sums is held by the group's own sources.
pub proof fn holds_all_of_its_sums(group: Group, ledger: Ledger, position: Size, sum: Size) {
  require is_group_of(group, ledger), group.sums.get(position) == sum

  claim total_held(members_of(group, ledger.members), position) == total_held(ledger.members, sum)

  spec members = members_of(group, ledger.members)
  prove every at, source in group.sources {
    members[at].sums.has(position) == ledger.members[source].sums.has(sum)
  }

  prove total_held(members, position) == group.sources.sum(at => held_in(ledger, at, sum))
  prove total_held(ledger.members, sum)
    == range_list(0, ledger.members.size).sum(at => held_in(ledger, at, sum))
  sum_of_subset(group.sources, range_list(0, ledger.members.size), at => held_in(ledger, at, sum))
}

spec fn held_in(ledger: Ledger, source: Int, sum: Int) -> Int {
  if ledger.members.get(source) is some(member) and member.sums.has(sum) {
    member.link.held
  } else {
    0
  }
}

// The total over a sum's sources, given a width for each of the ledger's members.
pub spec fn total_in(members: [Member], widths: [Width], sum: Size) -> Int {
  range_list(0, members.size).sum(at => width_in(members, widths, at, sum))
}

// Such a total can be taken over just the sum's group.
pub proof fn total_in_group(
  group: Group,
  ledger: Ledger,
  widths: [Width],
  position: Size,
  sum: Size,
) {
  require is_group_of(group, ledger), group.sums.get(position) == sum
  require widths.size == ledger.members.size

  claim total_in(ledger.members, widths, sum)
    == range_list(0, group.sources.size)
      .sum(at => if group.memberships[at].has(position) { widths[group.sources[at]] } else { 0 })

  prove every at, source in group.sources {
    group.memberships[at].has(position) == ledger.members[source].sums.has(sum)
  }

  prove every source in group.sources { range_list(0, ledger.members.size)[source] == source }

  sum_of_subset(
    group.sources,
    range_list(0, ledger.members.size),
    at => width_in(ledger.members, widths, at, sum),
  )
  prove total_in(ledger.members, widths, sum)
    == group.sources.sum(at => width_in(ledger.members, widths, at, sum))
}

spec fn width_in(members: [Member], widths: [Width], source: Int, sum: Size) -> Int {
  if members.get(source) is some(member) and member.sums.has(sum) {
    widths.get(source) else 0
  } else {
    0
  }
}
