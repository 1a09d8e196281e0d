// Divides the free width of overlapping sums among their sources, in proportion to their weights.

import ./messages { Width }

pub type Weight = i128 where it >= 0

pub data Bidder { sums: [Size], weight: Weight }

// One sum's bidders, heaviest first, and the weight of those that haven't had their share yet.
data Queue { bidders: List<Size> = [], weight: Weight = 0 }

// Returns each bidder's share, and takes it out of `free` for each of that bidder's sums.
//
// The sum with the least width for each unit of weight goes first. Its bidders can't use more than
// it gives them, so what they leave in their other sums is shared among the rest.
pub fn share_out(edit free: [Width], bidders: [Bidder]) -> List<Width> {
  order = heaviest_first(bidders).filter(at => bidders[at].weight > 0)
  var queues = queues_of(free.size, bidders, order)
  var shares = List<Width>.filled(bidders.size, 0), is_served = List.filled(bidders.size, false)
  var tightest = Heap<(F64, Size)>()
  for sum, queue in queues {
    if queue.weight > 0 {
      tightest.push((level(free[sum], queue.weight), sum), is_tighter)
    }
  }

  while tightest.pop(is_tighter) is some((queued_level, sum)) {
    if queues[sum].weight == 0 { continue }

    // Serving another sum may have raised this one's level since it was queued.
    current_level = level(free[sum], queues[sum].weight)
    if current_level > queued_level {
      tightest.push((current_level, sum), is_tighter)
      continue
    }

    // A part never grows along the queue. Otherwise whatever earlier bidders were too short to take
    // would pile up for the last and lightest.
    var part: Width = Int.max_value()
    for at in replace(edit queues[sum].bidders, []) {
      if is_served[at] { continue }
      bidder = bidders[at]
      part = min(part, part_of(free[sum], bidder.weight, queues[sum].weight))
      shares[at] = draw(edit free, bidder.sums, part)
      is_served[at] = true
      for each in bidder.sums { queues[each].weight -= bidder.weight }
    }
  }

  // Rounding up in one sum can leave a bidder short of its share in another.
  for at in order {
    shares[at] += draw(edit free, bidders[at].sums, Int.max_value() - shares[at])
  }

  shares
}

// Takes as much of `wanted` as all of the sums have free, and returns how much that was.
pub fn draw(edit free: [Width], sums: [Size], wanted: Width) -> Width {
  var amount = wanted
  for sum in sums { amount = min(amount, free[sum]) }
  for sum in sums { free[sum] -= amount }
  amount
}

// Returns the bidders' positions. Ties keep their order.
pub fn heaviest_first(bidders: [Bidder]) -> List<Size> {
  var order = List<Size>.filled_by(bidders.size, at => at)
  order.sort_by(at => -bidders[at].weight)
  order
}

// Rounds up, so that odd units go to the heaviest bidders and a narrow band can shrink to nothing.
pub fn part_of(width: Width, part: Weight, whole: Weight) -> Width {
  require part <= whole and whole > 0

  Int(i128(width).mul_div(part, whole, :ceiling) else panic("a part is no more than the whole"))
}

fn queues_of(sum_count: Size, bidders: [Bidder], order: [Size]) -> List<Queue> {
  var queues = List.filled(sum_count, Queue {})
  for at in order {
    bidder = bidders[at]
    for sum in bidder.sums {
      queues[sum].bidders.push(at)
      queues[sum].weight += bidder.weight
    }
  }

  queues
}

// This only puts sums in order, so its rounding can't overspend one.
fn level(free: Width, weight: Weight) -> F64 { F64(free) / F64(weight) }

fn is_tighter(a: (F64, Size), b: (F64, Size)) -> Bool { a.0 < b.0 }
