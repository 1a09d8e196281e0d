// Decides what width each source should have. It only proposes, and the ledger hands a wider band
// over when there's room for it.
//
// Each period takes the same fraction of every band, and shares that out in proportion to what the
// sources' updates cost. So within a sum, widths settle where every source has the same cost for
// each unit of its width. That's the cheapest split, if all of their costs fall with width by the
// same power law, as those of random walks do. A source that jitters is silent until its band is
// too narrow, and then floods, so the user can give it a floor at which the shrinking stops.

import ./groups {
  Group, holds_all_of_its_sums, is_group_of, is_group_in_force, members_of, total_in,
  total_in_group,
}
import ./ledger { Ledger, Member, total_held }
import ./messages { Width }
import ./owed { Owed }
import ./quotas { Bidder, Weight }
import ./sharing {
  draw, give, is_ascending, is_blocked, is_in_order_of_weight, is_moved, share_out, total_share,
}

pub type Percent = Int where 0 <= it <= 100

// What the end of a period leaves a source. `reserved` is its part of the width that was set aside
// for those who are owed, and goes on top of `width`.
pub data Target { width: Width, reserved: Width }

// Each source's width to start with, when no costs are known.
pub fn even_shares(ledger: Ledger, groups: [Group]) -> List<Width> {
  proved require every group in groups { is_group_of(group, ledger) }

  claim result.size == ledger.members.size
  claim every sum, allowance in ledger.allowances {
    total_in(ledger.members, result, sum) <= allowance
  }

  var widths = List<Width>.filled(ledger.members.size, 0)

  // If groups were shared out together, one could affect how another's ties are broken.
  for group in groups {
    invariant widths.size == ledger.members.size
    invariant every sum, allowance in ledger.allowances {
      total_in(ledger.members, widths, sum) <= allowance
    }

    var free: List<Width> = group.sums.map(sum => ledger.allowances[sum]), bidders = List<Bidder>()
    for at, sums in group.memberships {
      invariant bidders.size == at
        and every i, bidder in bidders { bidder.sums == group.memberships[i] }

      bidders.push(Bidder { sums, weight: 1 })
    }

    spec before = widths
    shares = share_out(edit free, bidders)
    for at, share in shares {
      invariant widths.size == before.size
      invariant every i in 0..at { widths[group.sources[i]] == shares[i] }
      invariant every i, width in widths { group.sources.has(i) or width == before[i] }

      widths[group.sources[at]] = share
    }

    prove every position, sum in group.sums {
      total_in(ledger.members, widths, sum) == total_share(bidders, shares, position)
    } by {
      total_in_group(group, ledger, widths, position, sum)
    }

    prove every sum in 0..ledger.allowances.size {
      group.sums.has(sum)
        or total_in(ledger.members, widths, sum) == total_in(ledger.members, before, sum)
    }
  }

  widths
}

// Returns the width that each of a group's sources should have in the next period. `costs` has what
// the updates of each cost in the last one. No source is shrunk below what it's `owed`, and the
// free width that it needs for that isn't shared out.
//
// Shrinking and growing are worked out together, so a source needs one Resize for both, and none if
// it would get back just what it gave up.
pub fn next_targets(
  ledger: Ledger,
  group: Group,
  costs: [Weight],
  owed: [Owed],
  shrink: Percent,
) -> List<Target> {
  require costs.size == group.sources.size, owed.size == group.sources.size
  proved require is_group_of(group, ledger) and is_group_in_force(group, ledger)

  spec members = members_of(group, ledger.members)

  // A source that owes an acknowledgment is left alone.
  claim result.size == members.size
  claim every at, member in members {
    member.link.is_settled() or result[at].width == member.link.assigned
  }

  // No band loses more than its cut, and only one whose updates cost something grows.
  claim every at, member in members {
    gain(members, owed, result, shrink, at) >= 0
      and (costs[at] > 0 or planned(members, result, at) <= member.link.held)
  }

  // The end of a period never narrows a source below its floor.
  claim every at, member in members { result[at].width >= min(member.link.assigned, member.floor) }

  // Of two answering sources in the same sums, the costlier gets at least as much of the freed
  // width.
  claim every a in 0..members.size {
    every b in 0..members.size {
      if members[a].link.is_settled()
          and members[a].sums == members[b].sums
          and costs[a] > costs[b] {
        gain(members, owed, result, shrink, a) >= gain(members, owed, result, shrink, b)
      }
    }
  }

  // Every target can be met, without any of the free width that's owed.
  claim every sum in 0..group.sums.size {
    total_planned(members, result, sum)
        + free_but_owed(members, owed, sum, ledger.allowances[group.sums[sum]])
      <= ledger.allowances[group.sums[sum]]
  }

  // No other width is left idle that a costly source could use, or that a source was shrunk to
  // free.
  claim every at, member in members {
    if (member.link.is_settled() and costs[at] > 0)
        or planned(members, result, at) < member.link.held {
      any sum in member.sums {
        total_planned(members, result, sum)
            + free_but_owed(members, owed, sum, ledger.allowances[group.sums[sum]])
          == ledger.allowances[group.sums[sum]]
      }
    }
  }

  var bidders = List<Bidder>(), cuts = List<Width>()
  for at, sums in group.memberships {
    invariant bidders.size == at and cuts.size == at
    invariant every i in 0..at {
      bidders[i].sums == members[i].sums
        and cuts[i] == cut_of(members[i], owed[i].width(), shrink)
        and bidders[i].weight == if members[i].link.is_settled() { costs[i] } else { 0 }
    }

    // A source that owes an answer sits this period out. It may be gone, so width that's expected
    // from it may never come, and width that's given to it may never come back.
    member = ledger.members[group.sources[at]]
    is_answering = member.link.is_settled()
    least = max(member.floor, owed[at].width())
    cuts.push(if is_answering { cut_from(member.link.assigned, least, shrink) } else { 0 })
    bidders.push(Bidder { sums, weight: if is_answering { costs[at] } else { 0 } })
  }

  var free = List<Width>.filled_by(group.sums.size, sum => ledger.unheld(group.sums[sum]))
  prove every sum in 0..free.size {
    free[sum] == ledger.allowances[group.sums[sum]] - total_held(members, sum)
  } by {
    holds_all_of_its_sums(group, ledger, sum, group.sums[sum])
  }

  needs =
    List<Width>.filled_by(owed.size, at => owed[at].unheld(ledger.members[group.sources[at]].link))
  reserved = set_aside(edit free, bidders, needs)
  prove every sum in 0..free.size {
    free[sum] + free_but_owed(members, owed, sum, ledger.allowances[group.sums[sum]])
      == ledger.allowances[group.sums[sum]] - total_held(members, sum)
  }

  shares = share_cuts(edit free, bidders, cuts)
  targets = List<Target>.filled_by(shares.size, at => Target {
    width: ledger.members[group.sources[at]].link.assigned - cuts[at] + shares[at],
    reserved: reserved[at],
  })

  prove every at, member in members {
    planned(members, targets, at) == member.link.held - cuts[at] + shares[at]
  }

  prove every sum in 0..free.size {
    total_planned(members, targets, sum)
      == total_held(members, sum)
        - total_share(bidders, cuts, sum)
        + total_share(bidders, shares, sum)
  }

  targets
}

fn cut_from(width: Width, least: Width, shrink: Percent) -> Width {
  if width > least { min(percent_of(width, shrink), width - least) } else { 0 }
}

// Rounds up, so that a narrow band can shrink to nothing.
fn percent_of(width: Width, percent: Percent) -> Width { Int((i128(width) * percent + 99) / 100) }

// Takes what each bidder still needs of its owed width out of the free width, as far as that goes,
// and returns how much of that each can have now. That may be less than was taken: a sum keeps its
// part for a bidder that's held up in another sum, but a band needs the width in all of them.
fn set_aside(edit free: [Width], bidders: [Bidder], take needs: List<Width>) -> List<Width> {
  proved require needs.size == bidders.size
    and every bidder in bidders { is_ascending(bidder.sums) }

  claim every sum, left in free {
    left == max((old free)[sum] - total_share(bidders, old needs, sum), 0)
  }

  if needs.all(need => need == 0) { return needs }

  var reserves = List<Width>.filled(free.size, 0)
  for at, bidder in bidders {
    invariant every sum, left in free {
      left == max(
        (old free)[sum]
          - range_list(0, at).sum(i => if bidders[i].sums.has(sum) { needs[i] } else { 0 }),
        0,
      )
    }

    spec before = free
    for done, sum in bidder.sums {
      invariant every other, left in free {
        left == max(before[other] - if bidder.sums[..done].has(other) { needs[at] } else { 0 }, 0)
      }

      taken = min(free[sum], needs[at])
      free[sum] -= taken
      reserves[sum] += taken
    }
  }

  for at, edit need in needs { need = draw(edit reserves, bidders[at].sums, need) }
  needs
}

// Adds each bidder's cut to the free width, and returns how much of the whole each of them gets.
fn share_cuts(edit free: [Width], bidders: [Bidder], cuts: [Width]) -> List<Width> {
  proved require cuts.size == bidders.size
  proved require every bidder in bidders {
    not bidder.sums.is_empty() and is_ascending(bidder.sums)
  }

  claim result.size == bidders.size and is_moved(old free, free, bidders, cuts, result)
  claim every at, bidder in bidders {
    (if bidder.weight == 0 { result[at] <= cuts[at] })
      and if bidder.weight > 0 or result[at] < cuts[at] { is_blocked(bidder.sums, free) }
  }

  claim is_in_order_of_weight(bidders, result)

  for at, bidder in bidders {
    invariant every sum, left in free {
      left
        == (old free)[sum]
          + range_list(0, at).sum(i => if bidders[i].sums.has(sum) { cuts[i] } else { 0 })
    }

    spec before = free
    for done, sum in bidder.sums {
      invariant every other, left in free {
        left == before[other] + if bidder.sums[..done].has(other) { cuts[at] } else { 0 }
      }

      free[sum] += cuts[at]
    }
  }

  // Width that no costly source can use stays with its holder.
  var shares = share_out(edit free, bidders)
  for at, cut in cuts {
    invariant every i, bidder in bidders {
      (if bidder.weight == 0 { shares[i] <= cuts[i] })
        and if bidder.weight > 0 or (i < at and shares[i] < cuts[i]) {
          is_blocked(bidder.sums, free)
        }
    }

    if shares[at] < cut { give(edit free, bidders, edit shares, at, cut - shares[at]) }
  }

  shares
}

// The claims are written in terms of these definitions.

// What a source will hold once it has acknowledged its target. One that sits out keeps what it
// holds.
spec fn planned(members: [Member], targets: [Target], at: Int) -> Int {
  member = members.get(at) else return 0
  if member.link.is_settled() { targets.get(at)?.width else 0 } else { member.link.held }
}

spec fn total_planned(members: [Member], targets: [Target], sum: Size) -> Int {
  range_list(0, members.size)
    .sum(at => if members[at].sums.has(sum) { planned(members, targets, at) } else { 0 })
}

// How much of a sum's free width its sources need, to hold what they're owed.
spec fn free_but_owed(members: [Member], owed: [Owed], sum: Size, allowance: Int) -> Int {
  require owed.size == members.size

  needed = range_list(0, members.size).sum(at => if members[at].sums.has(sum) {
    max(owed[at].width() - members[at].link.held, 0)
  } else {
    0
  })

  min(needed, max(allowance - total_held(members, sum), 0))
}

// The width that's taken from a source to be shared out again.
spec fn cut_of(member: Member, owed: Int, shrink: Int) -> Int {
  if not member.link.is_settled() { return 0 }
  min((member.link.held * shrink + 99) / 100, max(member.link.held - max(member.floor, owed), 0))
}

// How much of the freed width a source gets, including any of its own.
spec fn gain(members: [Member], owed: [Owed], targets: [Target], shrink: Int, at: Int) -> Int {
  member = members.get(at) else return 0
  planned(members, targets, at)
    - (member.link.held - cut_of(member, owed.get(at)?.width() else 0, shrink))
}
