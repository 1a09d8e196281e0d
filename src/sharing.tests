import random
import ./quotas { Weight }

// Each row is a bidder's sums and its weight.
fn shares(free: [Width], rows: [(List<Size>, Weight)]) -> List<Width> {
  var left = copy free
  var bidders = List<Bidder>()
  for (sums, weight) in rows { bidders.push(Bidder { sums, weight }) }
  share_out(edit left, bidders)
}

test "one sum is shared in proportion to the weights" {
  expect shares([100], [([0], 1), ([0], 3), ([0], 0), ([0], 6)]) == [10, 30, 0, 60]
}

test "odd units go to the heaviest, and then to the first" {
  expect shares([1], [([0], 1), ([0], 2), ([0], 1)]) == [0, 1, 0]
  expect shares([5], [([0], 1), ([0], 1), ([0], 1)]) == [2, 2, 1]
}

test "what a bidder can't use in one sum is shared fairly among the others" {
  expect shares([100, 10], [([0], 2), ([0, 1], 50), ([0], 1)]) == [60, 10, 30]
}

test "a sum waits its turn again when a tighter one has left it more" {
  rows: List<(List<Size>, Weight)> = [([0, 1], 9), ([1, 2], 1), ([2], 1)]
  expect shares([0, 50, 20], rows) == [0, 10, 10]
}

test "the largest widths and weights don't overflow" {
  weight = i128(1) << 100
  expect shares([Int.max_value()], [([0], weight), ([0], weight)]) == [1 << 62, (1 << 62) - 1]
}

type SmallWidth = Int where 0 <= it <= 1000

// Each bidder is in the last sum, and in either of the others if it says so.
data Row { is_in: [Bool; 2], weight: u8 }

test "no sum is overspent, and nobody could have had more" (
  free: [SmallWidth; 3],
  rows: List<Row>,
) {
  var bids = List<(List<Size>, Weight)>()
  for row in rows {
    all: List<Size> = [0, 1, 2]
    bids.push((all.filter(sum => sum == 2 or row.is_in[sum]), row.weight))
  }

  given = shares([free[0], free[1], free[2]], bids)
  var left = [Int(free[0]), free[1], free[2]]
  for at, (sums, _) in bids {
    for sum in sums { left[sum] -= given[at] }
  }

  expect left.all(width => width >= 0)
  for at, (sums, weight) in bids {
    expect if weight == 0 { given[at] == 0 } else { sums.any(sum => left[sum] == 0) }
  }
}

test "in one sum, a heavier bidder never gets less" (free: Width, weights: List<u32>) {
  var bids = List<(List<Size>, Weight)>()
  for weight in weights { bids.push(([0], weight)) }
  given = shares([free], bids)
  for a in 0..weights.size {
    for b in 0..weights.size { expect weights[a] <= weights[b] or given[a] >= given[b] }
  }
}

// The shares if width could be divided exactly. All of them rise together, each at the pace of its
// weight, and each stops when one of its sums is full.
fn exact_shares(free: [Width], rows: [(List<Size>, Weight)]) -> List<F64> {
  var exact = List.filled(rows.size, 0.0), left = free.map(width => F64(width))
  var rising = List<Size>.filled_by(rows.size, at => at).filter(at => rows[at].1 > 0)
  while not rising.is_empty() {
    var pace = List.filled(free.size, 0.0)
    for at in rising {
      for sum in rows[at].0 { pace[sum] += F64(rows[at].1) }
    }

    filling = List<Size>.filled_by(free.size, sum => sum).filter(sum => pace[sum] > 0.0)
    full = filling.min_by(sum => left[sum] / pace[sum]) else panic("each bidder is in a sum")
    time = left[full] / pace[full]
    for at in rising { exact[at] += time * F64(rows[at].1) }
    for sum in filling { left[sum] -= time * pace[sum] }
    rising.retain(at => not rows[at].0.has(full))
  }

  exact
}

// Up to 80 bidders in up to 6 sums. The sums are about as tight as each other, which is when one's
// rounding is most likely to eat into another.
fn crowd(seed: Int) -> (List<Width>, List<(List<Size>, Weight)>) {
  var rng = random.new(seed), rows = List<(List<Size>, Weight)>()
  all = List<Size>.filled_by(rng.between(1, 6), sum => sum)
  heaviest = rng.choice([1, 3, 20]) else panic("there are three")
  for _ in 0..rng.between(1, 80) {
    home = rng.below(all.size)
    rows.push((all.filter(sum => sum == home or rng.chance(0.3)), rng.between(0, heaviest)))
  }

  tenths = rng.between(1, 100)
  free = all.map(sum => {
    weight = rows.sum(((sums, each)) => if sums.has(sum) { Int(each) } else { 0 })
    Width(weight * (tenths + rng.below(4)) / 10)
  })

  (free, rows)
}

test "rounding costs no bidder more than a unit, however the sums overlap" (seed: Int) {
  (free, rows) = crowd(seed)
  given = shares(free, rows)

  // The model's floats are a little inexact themselves.
  for at, exact in exact_shares(free, rows) { expect exact - F64(given[at]) < 1.000_001 }
}

test "bidders with the same sums and weight get within a unit of each other" (seed: Int) {
  (free, rows) = crowd(seed)
  given = shares(free, rows)
  for a, row in rows {
    for b in 0..a { expect rows[b] != row or given[b] - given[a] is 0 | 1 }
  }
}

// Each is due one and a half. The first three odd units empty sum 1, so the fourth can't have one.
test "an odd unit that one bidder can't take goes to a bidder that can use it" {
  both: (List<Size>, Weight) = ([0, 1], 1)
  one: (List<Size>, Weight) = ([0], 1)
  expect shares([12, 8], [both, both, both, both, one, one, one, both]) == [2, 2, 2, 1, 2, 1, 1, 1]
}

// Each trio has two sums of one unit, which rounding gives to the bidder that's in both. So a trio
// takes one unit of sum 0 where its fair part is one and a half.
test "what rounding leaves over is shared in proportion too" {
  var free: List<Width> = [31], rows: List<(List<Size>, Weight)> = [([0], 2)]
  for _ in 0..20 {
    left = free.size
    free.extend([1, 1])
    rows.extend([([0, left, left + 1], 1), ([0, left], 1), ([0, left + 1], 1)])
  }

  rows.push(([0], 1))
  given = shares(free, rows)
  expect (given[0], given.last()) == (7, 4)
}
