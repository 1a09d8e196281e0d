// The width that each source is heading for, and the order in which they get it.

import ./groups { Group }
import ./ledger { Ledger }
import ./messages { Width }
import ./policy { even_shares }
import ./quotas { Bidder, Weight }
import ./sharing { share_out }

// One source's part in its group's plan, which lasts until the period ends.
pub data Plan {
  // The width that it has, or is still to be given.
  width: Width,
  is_newcomer: Bool = false,
  // What its updates cost in the last period.
  spent: Weight = 0,
}

// Plans each source's width under a new list of sums. `kept` has the plan of each source that
// stays, and none for a newcomer.
pub fn plans_after_change(ledger: Ledger, groups: [Group], kept: [Plan?]) -> List<Plan> {
  require kept.size == ledger.members.size

  claim result.size == kept.size

  starting = even_shares(ledger, groups)
  wanted = List<Plan>.filled_by(kept.size, at => kept[at]
    else Plan { width: starting[at], is_newcomer: true })

  // Newcomers keep their widths, which always fit, and those that stay share the rest.
  var rests = copy ledger.allowances, stayers = List<List<Size>>.filled(ledger.allowances.size, [])
  for at, member in ledger.members {
    for sum in member.sums {
      if kept[at] is none { rests[sum] -= wanted[at].width } else { stayers[sum].push(at) }
    }
  }

  // Each sum starts from what's wanted, and not from what an earlier sum has left of that.
  var plans = copy wanted
  for sum, sources in stayers {
    widths = scaled_to_fit(sources.map(at => wanted[at].width), rests[sum])
    for position, at in sources { plans[at].width = min(plans[at].width, widths[position]) }
  }

  plans
}

const only_sum: List<Size> = [0]

// If the widths total more than `room`, shares that out in proportion to them.
fn scaled_to_fit(take widths: List<Width>, room: Width) -> List<Width> {
  if widths.sum(width => i128(width)) <= room { return widths }
  var free: List<Width> = [room]
  share_out(edit free, widths.map(width => Bidder { sums: only_sum, weight: width }))
}

// Returns a group's sources that have yet to be assigned their planned width. Newcomers are first,
// and then the costliest.
pub fn queue_of(group: Group, ledger: Ledger, plans: [Plan]) -> List<Size> {
  var queue = group.sources.filter(at => ledger.members[at].link.assigned != plans[at].width)
  queue.sort_by(at => (not plans[at].is_newcomer, -plans[at].spent))
  queue
}
