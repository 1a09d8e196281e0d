// The width that each source is heading for, and the order in which they get it.

import ./groups { Group }
import ./ledger { Ledger }
import ./messages { Width }
import ./quotas { Weight }

// One source's part in its group's plan, which lasts until the period ends.
pub data Plan {
  // The width that it has, or is still to be given.
  width: Width,
  is_newcomer: Bool = false,
  // What its updates cost in the last period.
  spent: Weight = 0,
}

// Returns a group's sources that have yet to be assigned their planned width. Newcomers are first,
// and then the costliest.
pub fn queue_of(group: Group, ledger: Ledger, plans: [Plan]) -> List<Size> {
  var queue = group.sources.filter(at => ledger.members[at].link.assigned != plans[at].width)
  queue.sort_by(at => (not plans[at].is_newcomer, -plans[at].spent))
  queue
}
