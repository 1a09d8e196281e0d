// The width that each source is heading for, and the order in which they get it.

import ./groups { Group }
import ./ledger { Ledger }
import ./messages { Width }
import ./policy { even_shares }
import ./proofs/subsets { is_distinct, sum_of_subset }
import ./quotas { Bidder, Weight }
import ./sharing { share_out }

// One source's part in its group's plan, which lasts until the period ends.
pub data Plan {
  // The width that it has, or is still to be given.
  width: Width,
  is_newcomer: Bool = false,
  // What its updates cost in the last period.
  spent: Weight = 0,
}

// Plans each source's width under a new list of sums. `kept` has the plan of each source that
// stays, and none for a newcomer.
pub fn plans_after_change(ledger: Ledger, groups: [Group], kept: [Plan?]) -> List<Plan> {
  require kept.size == ledger.members.size

  claim result.size == kept.size

  // A newcomer has its starting width, and no other source is widened.
  claim every at, plan in result {
    if kept[at] is some(was) {
      plan.width <= was.width
    } else {
      plan.width == even_shares(ledger, groups)[at]
    }
  }

  // The plan fits every allowance, or a sum might never come into force.
  claim every sum, allowance in ledger.allowances {
    range_list(0, kept.size)
        .sum(at => if ledger.members[at].sums.has(sum) { result[at].width } else { 0 })
      <= allowance
  }

  starting = even_shares(ledger, groups)
  wanted = List<Plan>.filled_by(kept.size, at => kept[at]
    else Plan { width: starting[at], is_newcomer: true })

  rests = rests_of(ledger, kept, starting)

  // Each sum starts from what's wanted, and not from what an earlier sum has left of that.
  var plans = copy wanted
  for sum, rest in rests {
    invariant is_narrowing(wanted, plans, kept)
    invariant every done in 0..sum { total_width(plans, rests[done].stayers) <= rests[done].width }

    spec before = plans
    widths = scaled_to_fit(rest.stayers.map(at => wanted[at].width), rest.width)
    for position, at in rest.stayers {
      invariant is_narrowing(before, plans, kept)
      invariant every done in 0..position { plans[rest.stayers[done]].width <= widths[done] }

      plans[at].width = min(plans[at].width, widths[position])
    }

    prove total_width(plans, rest.stayers) <= widths.sum()
    prove every done in 0..sum {
      total_width(plans, rests[done].stayers) <= total_width(before, rests[done].stayers)
    }
  }

  prove every rest in rests {
    range_list(0, plans.size).sum(at => if rest.stayers.has(at) { width_at(plans, at) } else { 0 })
      <= rest.width
  } by {
    total_by_position(plans, rest.stayers)
  }

  plans
}

// What a sum's newcomers leave of its allowance, and the other sources that share it.
data Rest { width: Width, stayers: List<Size> = [] }

// The starting widths fit every allowance, so those of the newcomers do.
fn rests_of(ledger: Ledger, kept: [Plan?], starting: [Width]) -> List<Rest> {
  require kept.size == ledger.members.size, starting.size == kept.size

  claim result.size == ledger.allowances.size
  claim every sum, rest in result { is_rest_of(rest, sum, ledger, kept, starting, kept.size) }

  var rests = ledger.allowances.map(width => Rest { width })
  for at, member in ledger.members {
    invariant rests.size == ledger.allowances.size
    invariant every sum, rest in rests { is_rest_of(rest, sum, ledger, kept, starting, at) }

    for done, sum in member.sums {
      invariant rests.size == ledger.allowances.size
      invariant every other, rest in rests {
        if member.sums[..done].has(other) {
          is_rest_of(rest, other, ledger, kept, starting, at + 1)
        } else {
          is_rest_of(rest, other, ledger, kept, starting, at)
        }
      }

      if kept[at] is none { rests[sum].width -= starting[at] } else { rests[sum].stayers.push(at) }
    }
  }

  rests
}

const only_sum: List<Size> = [0]

// If the widths total more than `room`, shares that out in proportion to them.
fn scaled_to_fit(take widths: List<Width>, room: Width) -> List<Width> {
  claim result.size == (old widths).size and result.sum() <= room

  if widths.sum(width => i128(width)) <= room { return widths }
  var free: List<Width> = [room]
  share_out(edit free, widths.map(width => Bidder { sums: only_sum, weight: width }))
}

// Returns a group's sources that have yet to be assigned their planned width. Newcomers are first,
// and then the costliest.
pub fn queue_of(group: Group, ledger: Ledger, plans: [Plan]) -> List<Size> {
  var queue = group.sources.filter(at => ledger.members[at].link.assigned != plans[at].width)
  queue.sort_by(at => (not plans[at].is_newcomer, -plans[at].spent))
  queue
}

// The claims are written in terms of these definitions.

spec fn width_at(plans: [Plan], at: Int) -> Int { plans.get(at)?.width else 0 }

spec fn total_width(plans: [Plan], sources: [Size]) -> Int {
  sources.sum(at => width_at(plans, at))
}

// No plan is wider than it was, and no newcomer's is narrower.
spec fn is_narrowing(was: [Plan], now: [Plan], kept: [Plan?]) -> Bool {
  now.size == was.size and now.size == kept.size and every at, plan in now {
    plan.width <= was[at].width and (kept[at] is not none or plan.width == was[at].width)
  }
}

// It's the sum's rest, going by the first `count` sources.
spec fn is_rest_of(
  rest: Rest,
  sum: Int,
  ledger: Ledger,
  kept: [Plan?],
  starting: [Width],
  count: Int,
) -> Bool {
  require 0 <= sum < ledger.allowances.size, 0 <= count <= kept.size
  require kept.size == ledger.members.size, starting.size == kept.size

  taken = range_list(0, count)
    .sum(at => if kept[at] is none and ledger.members[at].sums.has(sum) { starting[at] } else { 0 })
  rest.width == ledger.allowances[sum] - taken and is_distinct(rest.stayers) and every at: Size {
    rest.stayers.has(at)
      == (at < count and kept[at] is not none and ledger.members[at].sums.has(sum))
  }
}

proof fn total_by_position(plans: [Plan], sources: [Size]) {
  require is_distinct(sources), every at in sources { at < plans.size }

  claim total_width(plans, sources)
    == range_list(0, plans.size).sum(at => if sources.has(at) { width_at(plans, at) } else { 0 })

  prove every at in sources { range_list(0, plans.size)[at] == at }

  sum_of_subset(sources, range_list(0, plans.size), at => width_at(plans, at))
}
