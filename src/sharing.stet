// Divides the free width of overlapping sums among their sources, in proportion to their weights.

import ./messages { Width }
import ./quotas { Bidder, FineWidth, outbids, quotas_of, unit }

// Returns each bidder's share, and takes it out of `free` for each of that bidder's sums.
//
// Every bidder gets the whole units of its quota before any gets an odd one, so that rounding up in
// one sum can't use up the quotas of another sum's bidders.
pub fn share_out(edit free: [Width], bidders: [Bidder]) -> List<Width> {
  proved require every bidder in bidders {
    not bidder.sums.is_empty() and is_ascending(bidder.sums)
  }

  claim result.size == bidders.size
  claim is_taken_from(old free, free, bidders, result)
  claim every at, bidder in bidders {
    if bidder.weight == 0 { result[at] == 0 }
  }

  // Nobody who bid could have had more.
  claim every bidder in bidders {
    if bidder.weight > 0 { is_blocked(bidder.sums, free) }
  }

  // Of two bidders in the same sums, the heavier never gets less.
  claim is_in_order_of_weight(bidders, result)

  order = heaviest_first(bidders)
  var shares = List<Width>.filled(bidders.size, 0)

  // An odd unit that one sum can't afford is left over in the others, and is shared out in its
  // turn. The tightest sum with anything left always gives out some of it, so this ends.
  while bidders.any(bidder => can_use_more(bidder, free)) {
    quotas = quotas_of(free, bidders)
    earlier = copy shares

    // Round down, then to the nearest, and then up, for as long as there's width.
    for extra in [0, unit / 2, unit - 1] {
      goals =
        List<Width>.filled_by(bidders.size, at => earlier[at] + whole_units(quotas[at] + extra))
      raise_shares(edit free, bidders, edit shares, order, goals)
    }
  }

  shares
}

fn can_use_more(bidder: Bidder, free: [Width]) -> Bool {
  bidder.weight > 0 and bidder.sums.all(sum => free[sum] > 0)
}

fn whole_units(width: FineWidth) -> Width { Int(width / unit) }

// Brings each share as near to its goal as the sums can afford, in the order that's given.
fn raise_shares(
  edit free: [Width],
  bidders: [Bidder],
  edit shares: [Width],
  order: [Size],
  goals: [Width],
) {
  proved require every bidder in bidders { is_ascending(bidder.sums) }
  proved require is_heaviest_first(order, bidders) and every at in 0..bidders.size { order.has(at) }
  proved require is_in_order_of_weight(bidders, shares) and is_in_order_of_weight(bidders, goals)

  claim is_moved(old free, free, bidders, old shares, shares)
  claim is_in_order_of_weight(bidders, shares)
  claim every at, share in shares { share <= max((old shares)[at], goals[at]) }

  for count, at in order {
    invariant every done in order[..count] {
      shares[done] >= goals[done] or is_blocked(bidders[done].sums, free)
    }

    if shares[at] < goals[at] {
      give(edit free, bidders, edit shares, at, goals[at] - shares[at])
    }
  }
}

// Adds as much of `wanted` to a bidder's share as all of its sums have free.
pub fn give(edit free: [Width], bidders: [Bidder], edit shares: [Width], at: Size, wanted: Width) {
  proved require at < bidders.size
    and shares.size == bidders.size
    and is_ascending(bidders[at].sums)

  claim is_moved(old free, free, bidders, old shares, shares)
  claim every sum, left in free { left <= (old free)[sum] }
  claim every i, share in shares { i == at or share == (old shares)[i] }
  claim (old shares)[at] <= shares[at] <= (old shares)[at] + wanted
  claim shares[at] == (old shares)[at] + wanted or is_blocked(bidders[at].sums, free)
  claim if is_blocked(bidders[at].sums, old free) { shares[at] == (old shares)[at] }

  shares[at] += draw(edit free, bidders[at].sums, wanted)
  prove every sum in 0..free.size {
    total_share(bidders, shares, sum)
      == total_share(bidders, old shares, sum)
        + if bidders[at].sums.has(sum) { shares[at] - (old shares)[at] } else { 0 }
  }
}

// Takes as much of `wanted` as all of the sums have free, and returns how much that was.
pub inline fn draw(edit free: [Width], sums: [Size], wanted: Width) -> Width {
  proved require is_ascending(sums)

  claim result <= wanted and (result == wanted or is_blocked(sums, free))
  claim every sum in sums { sum < free.size }
  claim every sum, left in free {
    left == (old free)[sum] - if sums.has(sum) { result } else { 0 }
  }

  var amount = wanted
  for sum in sums { amount = min(amount, free[sum]) }
  prove amount == wanted or any sum in sums { free[sum] == amount }
  for at, sum in sums {
    invariant every other, left in free {
      left == (old free)[other] - if sums[..at].has(other) { amount } else { 0 }
    }

    free[sum] -= amount
  }

  amount
}

// Returns the bidders' positions. Ties keep their order.
fn heaviest_first(bidders: [Bidder]) -> List<Size> {
  claim is_heaviest_first(result, bidders)
  claim every at in 0..bidders.size { result.has(at) }
  claim result.all_distinct(at => at)

  var order = List<Size>.filled_by(bidders.size, at => at)
  order.sort_by(at => -bidders[at].weight)
  order
}

// The claims are written in terms of these definitions.

pub spec fn is_ascending(sums: [Size]) -> Bool {
  every i in 1..sums.size { sums[i - 1] < sums[i] }
}

// Each sum's free width has fallen by just what its bidders were given.
pub spec fn is_taken_from(was: [Width], now: [Width], bidders: [Bidder], shares: [Width]) -> Bool {
  now.size == was.size
    and shares.size == bidders.size
    and every sum, left in now { left == was[sum] - total_share(bidders, shares, sum) }
}

// Width has only moved between each sum's free width and its bidders' shares.
pub spec fn is_moved(
  was: [Width],
  now: [Width],
  bidders: [Bidder],
  had: [Width],
  has: [Width],
) -> Bool {
  now.size == was.size and every sum, left in now {
    left + total_share(bidders, has, sum) == was[sum] + total_share(bidders, had, sum)
  }
}

pub spec fn total_share(bidders: [Bidder], shares: [Width], sum: Size) -> Int {
  range_list(0, min(bidders.size, shares.size))
    .sum(at => if bidders[at].sums.has(sum) { shares[at] } else { 0 })
}

// One of these sums has nothing left.
pub spec fn is_blocked(sums: [Size], free: [Width]) -> Bool {
  any sum in sums { sum < free.size and free[sum] == 0 }
}

pub spec fn is_in_order_of_weight(bidders: [Bidder], shares: [Width]) -> Bool {
  shares.size == bidders.size and every a in 0..bidders.size {
    every b in 0..bidders.size {
      if outbids(bidders[a], bidders[b]) { shares[a] >= shares[b] }
    }
  }
}

pub spec fn is_heaviest_first(order: [Size], bidders: [Bidder]) -> Bool {
  (every at in order { at < bidders.size }) and every later in 0..order.size {
    every earlier in 0..later {
      bidders[order[earlier]].weight >= bidders[order[later]].weight
    }
  }
}
