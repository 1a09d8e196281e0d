// Each row is a bidder's sums and its weight.
fn shares(free: [Width], rows: [(List<Size>, Weight)]) -> List<Width> {
  var left = copy free
  var bidders = List<Bidder>()
  for (sums, weight) in rows { bidders.push(Bidder { sums, weight }) }
  share_out(edit left, bidders)
}

test "one sum is shared in proportion to the weights" {
  expect shares([100], [([0], 1), ([0], 3), ([0], 0), ([0], 6)]) == [10, 30, 0, 60]
}

test "odd units go to the heaviest, and then to the first" {
  expect shares([1], [([0], 1), ([0], 2), ([0], 1)]) == [0, 1, 0]
  expect shares([5], [([0], 1), ([0], 1), ([0], 1)]) == [2, 2, 1]
}

test "what a bidder can't use in one sum is shared fairly among the others" {
  expect shares([100, 10], [([0], 2), ([0, 1], 50), ([0], 1)]) == [60, 10, 30]
}

test "a sum waits its turn again when a tighter one has left it more" {
  rows: List<(List<Size>, Weight)> = [([0, 1], 9), ([1, 2], 1), ([2], 1)]
  expect shares([0, 50, 20], rows) == [0, 10, 10]
}

test "the largest widths and weights don't overflow" {
  weight = i128(1) << 100
  expect shares([Int.max_value()], [([0], weight), ([0], weight)]) == [1 << 62, (1 << 62) - 1]
}

type SmallWidth = Int where 0 <= it <= 1000

// Each bidder is in the last sum, and in either of the others if it says so.
data Row { is_in: [Bool; 2], weight: u8 }

test "no sum is overspent, and nobody could have had more" (
  free: [SmallWidth; 3],
  rows: List<Row>,
) {
  var bids = List<(List<Size>, Weight)>()
  for row in rows {
    all: List<Size> = [0, 1, 2]
    bids.push((all.filter(sum => sum == 2 or row.is_in[sum]), row.weight))
  }

  given = shares([free[0], free[1], free[2]], bids)
  var left = [Int(free[0]), free[1], free[2]]
  for at, (sums, _) in bids {
    for sum in sums { left[sum] -= given[at] }
  }

  expect left.all(width => width >= 0)
  for at, (sums, weight) in bids {
    expect if weight == 0 { given[at] == 0 } else { sums.any(sum => left[sum] == 0) }
  }
}

test "in one sum, a heavier bidder never gets less" (free: Width, weights: List<u32>) {
  var bids = List<(List<Size>, Weight)>()
  for weight in weights { bids.push(([0], weight)) }
  given = shares([free], bids)
  for a in 0..weights.size {
    for b in 0..weights.size { expect weights[a] <= weights[b] or given[a] >= given[b] }
  }
}

// Rounding up for the first four empties sum 1, so the last bidder can't take its unit of sum 0.
test "a unit that rounding strands goes to a bidder that can use it" {
  both: (List<Size>, Weight) = ([0, 1], 1)
  one: (List<Size>, Weight) = ([0], 1)
  expect shares([12, 8], [both, both, both, both, one, one, one, both]) == [2, 2, 2, 2, 2, 1, 1, 0]
}

// Each trio has two sums of one unit, which rounding gives to the bidder that's in both. So a trio
// takes one unit of sum 0 where its fair part is one and a half.
test "what rounding leaves over doesn't all go to the last and lightest bidder" {
  var free: List<Width> = [31], rows: List<(List<Size>, Weight)> = [([0], 2)]
  for _ in 0..20 {
    left = free.size
    free.extend([1, 1])
    rows.extend([([0, left, left + 1], 1), ([0, left], 1), ([0, left + 1], 1)])
  }

  rows.push(([0], 1))
  given = shares(free, rows)
  expect (given[0], given.last()) == (10, 1)
}
