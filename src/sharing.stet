// Divides the free width of overlapping sums among their sources, in proportion to their weights.

import ./messages { Width }

pub type Weight = i128 where it >= 0

pub data Bidder { sums: [Size], weight: Weight }

// One sum's bidders, heaviest first, and the weight of those that haven't had their share yet.
data Queue { bidders: List<Size> = [], weight: Weight = 0 }

// Returns each bidder's share, and takes it out of `free` for each of that bidder's sums.
//
// The sum with the least width for each unit of weight goes first. Its bidders can't use more than
// it gives them, so what they leave in their other sums is shared among the rest.
pub fn share_out(edit free: [Width], bidders: [Bidder]) -> List<Width> {
  proved require every bidder in bidders { is_ascending(bidder.sums) }

  claim result.size == bidders.size
  claim is_taken_from(old free, free, bidders, result)
  claim every at, bidder in bidders {
    if bidder.weight == 0 { result[at] == 0 }
  }

  // Nobody who bid could have had more.
  claim every at, bidder in bidders {
    if bidder.weight > 0 { is_sated(bidder, result[at], free) }
  }

  // Of two bidders in the same sums, the heavier never gets less.
  claim is_in_order_of_weight(bidders, result)

  order = heaviest_first(bidders).filter(at => bidders[at].weight > 0)
  prove is_heaviest_first(order, bidders)
  prove every at, bidder in bidders { order.has(at) == (bidder.weight > 0) }
  var queues = queues_of(free.size, bidders, order)
  var shares = List<Width>.filled(bidders.size, 0), is_served = List.filled(bidders.size, false)
  var tightest = Heap<(F64, Size)>()
  for sum, queue in queues {
    if queue.weight > 0 {
      tightest.push((level(free[sum], queue.weight), sum), is_tighter)
    }
  }

  while tightest.pop(is_tighter) is some((queued_level, sum)) {
    invariant is_taken_from(old free, free, bidders, shares)
    invariant is_fair_so_far(bidders, shares, is_served)
    invariant every queue in queues { is_queue(queue.bidders, bidders) }

    if queues[sum].weight == 0 { continue }

    // Serving another sum may have raised this one's level since it was queued.
    current_level = level(free[sum], queues[sum].weight)
    if current_level > queued_level {
      tightest.push((current_level, sum), is_tighter)
    } else {
      serve(sum, edit queues, edit free, bidders, edit shares, edit is_served)
    }
  }

  // Rounding up in one sum can leave a bidder short of its share in another.
  for count, at in order {
    invariant is_taken_from(old free, free, bidders, shares)
    invariant every i, bidder in bidders {
      if bidder.weight == 0 { shares[i] == 0 }
    }

    invariant every done in order[..count] { is_sated(bidders[done], shares[done], free) }
    invariant is_in_order_of_weight(bidders, shares)

    give(edit free, bidders, edit shares, at, Int.max_value() - shares[at])
  }

  shares
}

// Gives each bidder in one sum's queue its part of that sum, unless it has been served already.
fn serve(
  sum: Size,
  edit queues: [Queue],
  edit free: [Width],
  bidders: [Bidder],
  edit shares: [Width],
  edit is_served: [Bool],
) {
  proved require every bidder in bidders { is_ascending(bidder.sums) }
  proved require every queue in queues { is_queue(queue.bidders, bidders) }
  proved require is_fair_so_far(bidders, shares, is_served)

  claim every queue in queues { is_queue(queue.bidders, bidders) }
  claim is_fair_so_far(bidders, shares, is_served)
  claim is_moved(old free, free, bidders, old shares, shares)

  // A part never grows along the queue. Otherwise whatever earlier bidders were too short to take
  // would pile up for the last and lightest.
  var part: Width = Int.max_value()
  waiting = replace(edit queues[sum].bidders, [])
  prove is_queue(waiting, bidders)
  for count, at in waiting {
    invariant is_in_order_of_weight(bidders, shares)
    invariant every i, each in bidders {
      if waiting[..count].has(i) and not (old is_served)[i] {
        is_served[i] and (shares[i] >= part or is_blocked(each.sums, free))
      } else {
        is_served[i] == (old is_served)[i] and shares[i] == (old shares)[i]
      }
    }

    if is_served[at] { continue }
    bidder = bidders[at]

    // Whoever outbids it came earlier in this queue, and got at least `part` or ran a sum dry.
    prove every i, each in bidders {
      if outbids(each, bidder) { waiting[..count].has(i) and not (old is_served)[i] }
    }

    part = min(part, part_of(free[sum], bidder.weight, queues[sum].weight))
    give(edit free, bidders, edit shares, at, part)
    is_served[at] = true
    for each in bidder.sums { queues[each].weight -= bidder.weight }
  }
}

// Adds as much of `wanted` to a bidder's share as all of its sums have free.
pub fn give(edit free: [Width], bidders: [Bidder], edit shares: [Width], at: Size, wanted: Width) {
  proved require at < bidders.size
    and shares.size == bidders.size
    and is_ascending(bidders[at].sums)

  claim is_moved(old free, free, bidders, old shares, shares)
  claim every sum, left in free { left <= (old free)[sum] }
  claim every i, share in shares { i == at or share == (old shares)[i] }
  claim (old shares)[at] <= shares[at] <= (old shares)[at] + wanted
  claim shares[at] == (old shares)[at] + wanted or is_blocked(bidders[at].sums, free)
  claim if is_blocked(bidders[at].sums, old free) { shares[at] == (old shares)[at] }

  shares[at] += draw(edit free, bidders[at].sums, wanted)
  prove every sum in 0..free.size {
    total_share(bidders, shares, sum)
      == total_share(bidders, old shares, sum)
        + if bidders[at].sums.has(sum) { shares[at] - (old shares)[at] } else { 0 }
  }
}

// Takes as much of `wanted` as all of the sums have free, and returns how much that was.
fn draw(edit free: [Width], sums: [Size], wanted: Width) -> Width {
  proved require is_ascending(sums)

  claim result <= wanted and (result == wanted or is_blocked(sums, free))
  claim every sum in sums { sum < free.size }
  claim every sum, left in free {
    left == (old free)[sum] - if sums.has(sum) { result } else { 0 }
  }

  var amount = wanted
  for sum in sums { amount = min(amount, free[sum]) }
  prove amount == wanted or any sum in sums { free[sum] == amount }
  for at, sum in sums {
    invariant every other, left in free {
      left == (old free)[other] - if sums[..at].has(other) { amount } else { 0 }
    }

    free[sum] -= amount
  }

  amount
}

// Returns the bidders' positions. Ties keep their order.
pub fn heaviest_first(bidders: [Bidder]) -> List<Size> {
  claim is_heaviest_first(result, bidders)
  claim every at in 0..bidders.size { result.has(at) }
  claim result.all_distinct(at => at)

  var order = List<Size>.filled_by(bidders.size, at => at)
  order.sort_by(at => -bidders[at].weight)
  order
}

// Rounds up, so that odd units go to the heaviest bidders and a narrow band can shrink to nothing.
pub fn part_of(width: Width, part: Weight, whole: Weight) -> Width {
  require part <= whole and whole > 0

  claim (result - 1) * whole < width * part <= result * whole

  Int(i128(width).mul_div(part, whole, :ceiling) else panic("a part is no more than the whole"))
}

fn queues_of(sum_count: Size, bidders: [Bidder], order: [Size]) -> List<Queue> {
  proved require every bidder in bidders { is_ascending(bidder.sums) }
  proved require every at in order { at < bidders.size }

  claim every sum, queue in result {
    queue.bidders == order.filter(at => bidders[at].sums.has(sum))
  }

  var queues = List.filled(sum_count, Queue {})
  for count, at in order {
    invariant every sum, queue in queues {
      queue.bidders == order[..count].filter(each => bidders[each].sums.has(sum))
    }

    bidder = bidders[at]
    spec before = queues
    for done, sum in bidder.sums {
      invariant every other, queue in queues {
        queue.bidders
          == if bidder.sums[..done].has(other) {
            before[other].bidders + [at]
          } else {
            before[other].bidders
          }
      }

      queues[sum].bidders.push(at)
      queues[sum].weight += bidder.weight
    }
  }

  queues
}

// This only puts sums in order, so its rounding can't overspend one.
fn level(free: Width, weight: Weight) -> F64 { F64(free) / F64(weight) }

fn is_tighter(a: (F64, Size), b: (F64, Size)) -> Bool { a.0 < b.0 }

// The claims are written in terms of these definitions.

pub spec fn is_ascending(sums: [Size]) -> Bool {
  every i in 1..sums.size { sums[i - 1] < sums[i] }
}

// Each sum's free width has fallen by just what its bidders were given.
pub spec fn is_taken_from(was: [Width], now: [Width], bidders: [Bidder], shares: [Width]) -> Bool {
  now.size == was.size
    and shares.size == bidders.size
    and every sum, left in now { left == was[sum] - total_share(bidders, shares, sum) }
}

// Width has only moved between each sum's free width and its bidders' shares.
pub spec fn is_moved(
  was: [Width],
  now: [Width],
  bidders: [Bidder],
  had: [Width],
  has: [Width],
) -> Bool {
  now.size == was.size and every sum, left in now {
    left + total_share(bidders, has, sum) == was[sum] + total_share(bidders, had, sum)
  }
}

pub spec fn total_share(bidders: [Bidder], shares: [Width], sum: Size) -> Int {
  range_list(0, min(bidders.size, shares.size))
    .sum(at => if bidders[at].sums.has(sum) { shares[at] } else { 0 })
}

// One of these sums has nothing left.
pub spec fn is_blocked(sums: [Size], free: [Width]) -> Bool {
  any sum in sums { sum < free.size and free[sum] == 0 }
}

// The bidder can't be given any more.
pub spec fn is_sated(bidder: Bidder, share: Int, free: [Width]) -> Bool {
  share == Int.max_value() or is_blocked(bidder.sums, free)
}

pub spec fn outbids(a: Bidder, b: Bidder) -> Bool { a.sums == b.sums and a.weight > b.weight }

pub spec fn is_in_order_of_weight(bidders: [Bidder], shares: [Width]) -> Bool {
  shares.size == bidders.size and every a in 0..bidders.size {
    every b in 0..bidders.size {
      if outbids(bidders[a], bidders[b]) { shares[a] >= shares[b] }
    }
  }
}

pub spec fn is_heaviest_first(order: [Size], bidders: [Bidder]) -> Bool {
  (every at in order { at < bidders.size }) and every later in 0..order.size {
    every earlier in 0..later {
      bidders[order[earlier]].weight >= bidders[order[later]].weight
    }
  }
}

// Bidders in the same sums wait in the same queues.
spec fn is_queue(waiting: [Size], bidders: [Bidder]) -> Bool {
  is_heaviest_first(waiting, bidders)
    and (every at in waiting { bidders[at].weight > 0 })
    and every at in waiting {
      every other, bidder in bidders {
        if bidder.sums == bidders[at].sums and bidder.weight > 0 { waiting.has(other) }
      }
    }
}

// Bidders in the same sums are served together, and in order of weight.
spec fn is_fair_so_far(bidders: [Bidder], shares: [Width], is_served: [Bool]) -> Bool {
  is_served.size == bidders.size
    and is_in_order_of_weight(bidders, shares)
    and (every at, bidder in bidders {
      if is_served[at] { bidder.weight > 0 } else { shares[at] == 0 }
    })
    and every a in 0..bidders.size {
      every b in 0..bidders.size {
        if outbids(bidders[a], bidders[b]) and bidders[b].weight > 0 {
          is_served[a] == is_served[b]
        }
      }
    }
}
