// The width that each source is heading for, and the order in which they get it.

import ./groups { Group, is_group_in_force, is_group_of, total_in }
import ./ledger { Ledger, Member, total_floor }
import ./link { Link }
import ./messages { Width }
import ./narrowing { Request, narrowed_to_fit, total_owed }
import ./owed { Owed }
import ./policy { Percent, even_shares, next_targets }
import ./quotas { Weight }

// One source's part in its group's plan, which lasts until the period ends.
pub data Plan {
  // The width that it has, or is still to be given.
  width: Width,
  owed: Owed = :nothing,
  // Whether it gets freed width before the costliest. One that's put there because it's owed width
  // stays for the rest of the period, even once it has had that.
  is_at_front: Bool = false,
  // What its updates cost in the last period.
  spent: Weight = 0,
}

// A source is never owed more than it's planned.
fn Plan.narrow_to(edit self, width: Width, link: Link) {
  @width = width
  if @owed is not :nothing { @owed = @owed.with_width(min(@owed.width(), width), link) }
}

fn Plan.raise_to(edit self, width: Width, link: Link) {
  @width = width
  @owed = @owed.with_width(width, link)
  @is_at_front = true
}

// Gives the plan's source as much of `wanted` as is free, and returns whether that changed its
// width.
pub inline fn Plan.assign(edit self, edit ledger: Ledger, source: Size, wanted: Width) -> Bool {
  if not ledger.assign(source, wanted) { return false }
  if ledger.members[source].link.assigned >= @owed.width() { @owed = :nothing }
  true
}

// Plans each source's width under a new list of sums. `kept` has the plan of each source that
// stays, and none for a newcomer.
pub fn plans_after_change(ledger: Ledger, groups: [Group], kept: [Plan?]) -> List<Plan> {
  require kept.size == ledger.members.size
  proved require every group in groups { is_group_of(group, ledger) }

  claim result.size == kept.size
  claim is_owed_unsent(result, ledger.members)

  // No source that stays is widened, or narrowed below its floor.
  claim every at, plan in result {
    if kept[at] is some(was) {
      min(was.width, ledger.members[at].floor) <= plan.width <= was.width
    }
  }

  // A newcomer has its starting width, unless floors leave too little in one of its sums.
  spec even = even_shares(ledger, groups)
  claim every at, plan in result {
    if kept[at] is none {
      plan.width == even[at]
        or (plan.width < even[at] and any sum in ledger.members[at].sums {
          total_floor(ledger.members, sum) > 0
            and total_floor(ledger.members, sum) + total_new(ledger.members, kept, even, sum)
              > ledger.allowances[sum]
        })
    }
  }

  // Two that stay, and have the same sums and floor, don't drift apart.
  claim every a, one in ledger.members {
    every b, other in ledger.members {
      if one.sums == other.sums
          and one.floor == other.floor
          and kept[a] is some(first)
          and kept[b] is some(second)
          and first.width <= second.width + 1 {
        result[a].width <= result[b].width + 1
      }
    }
  }

  // The plan fits every allowance, or a sum might never come into force.
  claim every sum, allowance in ledger.allowances {
    range_list(0, kept.size)
        .sum(at => if ledger.members[at].sums.has(sum) { result[at].width } else { 0 })
      <= allowance
  }

  starting = even_shares(ledger, groups)
  prove every sum in 0..ledger.allowances.size {
    total_new(ledger.members, kept, starting, sum) <= total_in(ledger.members, starting, sum)
  }

  var plans = List<Plan>.filled_by(kept.size, at => kept[at]
    else Plan { width: starting[at], owed: :as_newcomer(starting[at]), is_at_front: true })

  var requests = List<Request>()
  for at, member in ledger.members {
    invariant requests.size == at and every i, request in requests {
      request.sums == ledger.members[i].sums
        and request.width == plans[i].width
        and request.least == min(plans[i].width, ledger.members[i].floor)
        and request.owed == if kept[i] is none { request.width } else { request.least }
    }

    // A floor that was set since the last tick may be above the plan. That's for a tick to raise.
    width = plans[at].width
    least = min(width, member.floor)
    owed = if kept[at] is none { width } else { least }
    requests.push(Request { sums: member.sums, width, least, owed })
  }

  prove every sum, allowance in ledger.allowances {
    total_new(ledger.members, kept, even, sum) <= allowance
  }

  prove every sum in 0..ledger.allowances.size {
    total_owed(requests, sum)
      <= total_floor(ledger.members, sum) + total_new(ledger.members, kept, even, sum)
  }

  for at, width in narrowed_to_fit(ledger.allowances, requests) {
    plans[at].narrow_to(width, ledger.members[at].link)
  }

  plans
}

// Replaces a group's plans when its period ends. `costs` has what each of its sources' updates
// cost.
pub fn plan_period(
  edit plans: [Plan],
  group: Group,
  ledger: Ledger,
  costs: [Weight],
  shrink: Percent,
) {
  proved require is_group_of(group, ledger) and is_group_in_force(group, ledger)
  proved require plans.size == ledger.members.size and costs.size == group.sources.size

  claim is_replanned(old plans, plans, group, ledger.members)
  claim if is_owed_unsent(old plans, ledger.members) { is_owed_unsent(plans, ledger.members) }
  claim every position, at in group.sources { plans[at].spent == costs[position] }

  // Each is planned what it's still owed, unless that and the floors are too much for one of its
  // sums.
  spec minimums = range_list(0, plans.size).map(
    at => max(
      ledger.members[at].floor,
      (old plans)[at].owed.carried_over(ledger.members[at]).width(),
    )
  )
  claim have_minimums(plans, minimums, group, ledger)

  owed = group.sources.map(at => plans[at].owed.carried_over(ledger.members[at]))
  targets = next_targets(ledger, group, costs, owed, shrink)
  for position, at in group.sources {
    plans[at] = Plan {
      width: targets[position].width + targets[position].reserved,
      owed: owed[position],
      is_at_front: owed[position] is not :nothing,
      spent: costs[position],
    }
  }

  spec asked =
    range_list(0, plans.size).map(at => max(ledger.members[at].floor, plans[at].owed.width()))
  prove every at in group.sources { asked[at] == minimums[at] }
  prove every sum in 0..group.sums.size {
    total_in_sum(group, asked, sum) == total_in_sum(group, minimums, sum)
  }

  // The targets use only width that's free or was shrunk, which may leave a source short.
  _ = raise_plans(edit plans, group, ledger, (plan, floor) => max(floor, plan.owed.width()))
}

// Raises each of a group's sources to its floor, and returns whether any was below it.
pub fn plan_floors(edit plans: [Plan], group: Group, ledger: Ledger) -> Bool {
  proved require is_group_of(group, ledger) and plans.size == ledger.members.size

  claim is_replanned(old plans, plans, group, ledger.members)
  claim if is_owed_unsent(old plans, ledger.members) { is_owed_unsent(plans, ledger.members) }
  claim every at, plan in plans {
    plan.width <= max((old plans)[at].width, ledger.members[at].floor)
  }

  raise_plans(edit plans, group, ledger, (_, floor) => floor)
}

// Plans each of a group's sources at least its minimum, and narrows the others where there's too
// little to spare. Returns whether any was short. `minimum` is given a source's plan and floor.
fn raise_plans(
  edit plans: [Plan],
  group: Group,
  ledger: Ledger,
  minimum: pure fn(Plan, Width) -> Width,
) -> Bool {
  proved require is_group_of(group, ledger) and plans.size == ledger.members.size

  spec minimums =
    range_list(0, plans.size).map(at => minimum((old plans)[at], ledger.members[at].floor))

  // Each source ends up with at least its floor, and is widened no further than its minimum.
  claim every at, plan in plans {
    if group.sources.has(at) {
      ledger.members[at].floor <= plan.width <= max((old plans)[at].width, minimums[at])
    } else {
      plan == (old plans)[at]
    }
  }

  claim every at, plan in plans { plan.spent == (old plans)[at].spent }
  claim if is_owed_unsent(old plans, ledger.members) { is_owed_unsent(plans, ledger.members) }

  // It changes nothing unless a source is short, and then the plan fits every allowance.
  claim result == group.sources.any(at => (old plans)[at].width < minimums[at])
  claim if not result { plans == old plans }
  claim if result {
    every position, sum in group.sums {
      range_list(0, group.sources.size).sum(i => if group.memberships[i].has(position) {
        plans[group.sources[i]].width
      } else {
        0
      }) <= ledger.allowances[sum]
    }
  }

  claim have_minimums(plans, minimums, group, ledger)

  // Two with the same sums and floor don't drift apart, unless their minimums differ.
  claim every i, a in group.sources {
    every j, b in group.sources {
      if group.memberships[i] == group.memberships[j]
          and ledger.members[a].floor == ledger.members[b].floor
          and minimums[a] == minimums[b]
          and (old plans)[a].width <= (old plans)[b].width + 1 {
        plans[a].width <= plans[b].width + 1
      }
    }
  }

  if group.sources.all(at => plans[at].width >= minimum(plans[at], ledger.members[at].floor)) {
    return false
  }

  var requests = List<Request>()
  for position, at in group.sources {
    invariant requests.size == position and every i, request in requests {
      request.sums == group.memberships[i]
        and request.least == ledger.members[group.sources[i]].floor
        and request.owed == minimums[group.sources[i]]
        and request.width == max(plans[group.sources[i]].width, request.owed)
    }

    owed = minimum(plans[at], ledger.members[at].floor)
    requests.push(Request {
      sums: group.memberships[position],
      width: max(plans[at].width, owed),
      least: ledger.members[at].floor,
      owed,
    })
  }

  prove every sum in 0..group.sums.size {
    total_owed(requests, sum) == total_in_sum(group, minimums, sum)
  }

  widths = narrowed_to_fit(group.sums.map(sum => ledger.allowances[sum]), requests)
  for position, at in group.sources {
    invariant every i in 0..position { plans[group.sources[i]].width == widths[i] }
    invariant every i, plan in plans { group.sources.has(i) or plan == (old plans)[i] }

    if widths[position] > plans[at].width {
      plans[at].raise_to(widths[position], ledger.members[at].link)
    } else {
      plans[at].narrow_to(widths[position], ledger.members[at].link)
    }
  }

  true
}

// Returns a group's sources that have yet to be assigned their planned width. Those at the front
// come first, in the order that they're named, and then the costliest.
pub fn queue_of(group: Group, ledger: Ledger, plans: [Plan]) -> List<Size> {
  claim every later in 0..result.size {
    every earlier in 0..later { may_go_before(plans[result[earlier]], plans[result[later]]) }
  }

  var queue = group.sources.filter(at => ledger.members[at].link.assigned != plans[at].width)
  queue.sort_by(at => if plans[at].is_at_front { i128.min_value() } else { -plans[at].spent })
  queue
}

// The claims are written in terms of these definitions.

// Each of the group's sources is now planned at least its floor, and no other plan has changed.
pub spec fn is_replanned(was: [Plan], now: [Plan], group: Group, members: [Member]) -> Bool {
  now.size == was.size and now.size == members.size and every at, plan in now {
    if group.sources.has(at) { plan.width >= members[at].floor } else { plan == was[at] }
  }
}

// Each of the group's sources has its minimum, unless those total more than one of its sums allows.
spec fn have_minimums(plans: [Plan], minimums: [Int], group: Group, ledger: Ledger) -> Bool {
  require is_group_of(group, ledger), plans.size == ledger.members.size, minimums.size == plans.size

  every position, at in group.sources {
    plans[at].width >= minimums[at] or any sum in group.memberships[position] {
      total_in_sum(group, minimums, sum) > ledger.allowances[group.sums[sum]]
    }
  }
}

pub spec fn is_owed_unsent(plans: [Plan], members: [Member]) -> Bool {
  plans.size == members.size and every at, plan in plans {
    plan.owed is :nothing or plan.owed.width() > members[at].link.assigned
  }
}

spec fn may_go_before(one: Plan, other: Plan) -> Bool {
  one.is_at_front or (not other.is_at_front and one.spent >= other.spent)
}

// The total of these widths over a sum's newcomers.
spec fn total_new(members: [Member], kept: [Plan?], widths: [Width], sum: Size) -> Int {
  require kept.size == members.size, widths.size == members.size

  range_list(0, members.size)
    .sum(at => if kept[at] is none and members[at].sums.has(sum) { widths[at] } else { 0 })
}

// The total of these widths over the sum at this position in the group.
spec fn total_in_sum(group: Group, widths: [Int], sum: Size) -> Int {
  require group.memberships.size == group.sources.size

  range_list(0, group.sources.size)
    .sum(i => if group.memberships[i].has(sum) { widths.get(group.sources[i]) else 0 } else { 0 })
}
