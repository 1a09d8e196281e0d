// Decides what width each source should have. It only proposes, and the ledger hands a wider band
// over when there's room for it.
//
// Each period takes the same fraction of every band, and shares that out in proportion to what the
// sources' updates cost. So within a sum, widths settle where every source has the same cost for
// each unit of its width. That's the cheapest split, if all of their costs fall with width by the
// same power law, as those of random walks do.

import ./ledger { Ledger }
import ./messages { Width }
import ./sharing { Bidder, Weight, draw, heaviest_first, part_of, share_out }

pub type Percent = Int where 0 <= it <= 100

pub data Target { source: Size, width: Width }

// The widths to start with, when no costs are known.
pub fn even_shares(ledger: Ledger) -> List<Width> {
  var free = copy ledger.allowances, bidders = List<Bidder>()
  for member in ledger.members { bidders.push(Bidder { sums: member.sums, weight: 1 }) }
  share_out(edit free, bidders)
}

// Returns the widths that should change, with the costliest source's first. `costs` has what each
// source's updates cost in the last period.
//
// Shrinking and growing are worked out together, so a source needs one Resize for both, and none if
// it would get back just what it gave up.
pub fn next_targets(ledger: Ledger, costs: [Weight], shrink: Percent) -> List<Target> {
  require costs.size == ledger.members.size

  var free = List<Width>.filled_by(ledger.allowances.size, sum => ledger.unheld(sum))
  var bidders = List<Bidder>(), kept = List<Width>()
  for at, member in ledger.members {
    // A source that owes an answer sits this period out. It may be gone, so width that's promised
    // from it may never come, and width that's given to it may never come back.
    is_answering = member.link.is_settled()
    cut = if is_answering { part_of(member.link.assigned, shrink, 100) } else { 0 }
    for sum in member.sums { free[sum] += cut }
    kept.push(member.link.assigned - cut)
    bidders.push(Bidder { sums: member.sums, weight: if is_answering { costs[at] } else { 0 } })
  }

  shares = share_out(edit free, bidders)
  var targets = List<Target>()
  for source in heaviest_first(bidders) {
    member = ledger.members[source]
    var width = kept[source] + shares[source]

    // Width that no costly source can use stays with its holder.
    if width < member.link.assigned {
      width += draw(edit free, member.sums, member.link.assigned - width)
    }

    if width != member.link.assigned { targets.push(Target { source, width }) }
  }

  targets
}
