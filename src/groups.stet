// Divides the sums into groups. Two are in one group if they share a source, directly or through
// other sums. No width can pass between groups, so each is planned as if it were the only one.

import graph { UnionFind }
import ./ledger { Ledger, Member, SumList }

pub data Group {
  // These are positions in the ledger, in its order.
  sums: List<Size> = [],
  sources: List<Size> = [],
  // The sums of each of those sources, as positions in this group's `sums`.
  memberships: List<SumList> = [],
}

pub fn groups_of(ledger: Ledger) -> List<Group> {
  firsts = first_sums(ledger)
  var groups = List.filled(firsts.size, Group {}), positions = List<Size>()
  for sum, first in firsts {
    positions.push(groups[first].sums.size)
    groups[first].sums.push(sum)
  }

  for source, member in ledger.members {
    edit group = groups[firsts[member.sums[0]]]
    group.sources.push(source)
    group.memberships.push(member.sums.map(sum => positions[sum]))
  }

  groups.retain(group => not group.sources.is_empty())
  groups
}

// For each sum, finds the first one in its group.
fn first_sums(ledger: Ledger) -> List<Size> {
  var joined = UnionFind.new()
  for member in ledger.members {
    for sum in member.sums { _ = joined.union(member.sums[0], sum) }
  }

  joined.labels(ledger.allowances.size)
}

// The claims are written in terms of these definitions.

// The members that a ledger of just this group would have.
pub spec fn members_of(group: Group, members: [Member]) -> [Member] {
  range_list(0, group.sources.size)
    .map(at => Member { link: members[group.sources[at]].link, sums: group.memberships[at] })
}
