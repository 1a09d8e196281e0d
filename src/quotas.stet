// Works out each bidder's quota, which is what it would get if width could be divided exactly.
//
// The sum with the least width for each unit of weight goes first. Its bidders can't use more than
// it gives them, so what they leave in their other sums is shared among the rest.

import ./messages { Width }

pub type Weight = i128 where it >= 0

pub data Bidder { sums: [Size], weight: Weight }

// A width with a fraction, counted in parts of which `unit` make a whole.
pub type FineWidth = i128 where it >= 0

// The widest Width still fits, and even the most bidders that there can be get a part each.
pub const unit: i128 = 1 << 60

// One sum's bidders, and the width and weight that are left for those that have no quota yet.
data Pool { bidders: List<Size> = [], width: FineWidth, weight: Weight = 0 }

// What a sum had to divide when its turn came. It has no turn if tighter ones serve all its
// bidders.
data Rate { turn: Size = Size.largest(), width: FineWidth = 0, weight: Weight = 1 }

pub fn quotas_of(free: [Width], bidders: [Bidder]) -> List<FineWidth> {
  claim result.size == bidders.size
  claim every at, bidder in bidders {
    if bidder.weight == 0 { result[at] == 0 }
  }

  // Of two bidders in the same sums, the heavier never has the smaller quota.
  claim every a in 0..bidders.size {
    every b in 0..bidders.size {
      if outbids(bidders[a], bidders[b]) { result[a] >= result[b] }
    }
  }

  rates = rates_of(free, bidders)
  quotas = bidders.map(bidder => tightest_rate(rates, bidder.sums).quota(bidder.weight))
  prove every at, bidder in bidders {
    is_quota(quotas[at], tightest_rate(rates, bidder.sums), bidder.weight)
  }

  quotas
}

fn tightest_rate(rates: [Rate], sums: [Size]) -> Rate {
  if sums.min_by(sum => rates[sum].turn) is some(sum) { rates[sum] } else { Rate {} }
}

fn Rate.quota(self, weight: Weight) -> FineWidth {
  claim is_quota(result, self, weight)

  @width.mul_div(weight, @weight, :floor) else panic("a bidder's weight is part of its sum's")
}

fn rates_of(free: [Width], bidders: [Bidder]) -> List<Rate> {
  var pools = free.map(width => Pool { width: unit * width })
  for at, bidder in bidders {
    for sum in bidder.sums {
      pools[sum].bidders.push(at)
      pools[sum].weight += bidder.weight
    }
  }

  var tightest = Heap<(F64, Size)>()
  for sum, pool in pools {
    if pool.weight > 0 { tightest.push((pool.level(), sum), is_tighter) }
  }

  var rates = List.filled(free.size, Rate {}), is_served = List.filled(bidders.size, false)
  var turn: Size = 0
  while tightest.pop(is_tighter) is some((queued_level, sum)) {
    if pools[sum].weight == 0 { continue }

    // Serving another sum may have raised this one's level since it was queued.
    level = pools[sum].level()
    if level > queued_level {
      tightest.push((level, sum), is_tighter)
      continue
    }

    rates[sum] = Rate { turn, width: pools[sum].width, weight: pools[sum].weight }
    turn += 1
    for at in replace(edit pools[sum].bidders, []) {
      if not replace(edit is_served[at], true) { withdraw(edit pools, bidders[at], rates[sum]) }
    }
  }

  rates
}

// Takes a bidder and its quota out of each of its sums.
fn withdraw(edit pools: [Pool], bidder: Bidder, rate: Rate) {
  quota = rate.quota(bidder.weight)
  for sum in bidder.sums {
    // Levels are inexact, so a sum that's a hair tighter may have been left until later.
    pools[sum].width -= min(quota, pools[sum].width)
    pools[sum].weight -= bidder.weight
  }
}

// This only puts sums in order.
fn Pool.level(self) -> F64 { F64(@width) / F64(@weight) }

fn is_tighter(a: (F64, Size), b: (F64, Size)) -> Bool { a.0 < b.0 }

// The claims are written in terms of these definitions.

spec fn is_quota(quota: Int, rate: Rate, weight: Int) -> Bool {
  quota * rate.weight <= rate.width * weight < (quota + 1) * rate.weight
}

pub spec fn outbids(a: Bidder, b: Bidder) -> Bool { a.sums == b.sums and a.weight > b.weight }
