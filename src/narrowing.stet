// Narrows planned widths until they fit every allowance.

import ./messages { Width }
import ./proofs/subsets { is_distinct, sum_of_subset }
import ./sharing { is_ascending }

// A source asks for `width`, and is sure of `least`. What each is `owed` is served before anything
// above that. For one that has no claim to go before the others, it's just `least`.
pub data Request { sums: [Size], width: Width, least: Width, owed: Width }
  where least <= owed <= width

// Returns each source's width. Every allowance has to cover what its sources are sure of.
pub fn narrowed_to_fit(allowances: [Width], requests: [Request]) -> List<Width> {
  proved require every request in requests { is_ascending(request.sums) }

  claim result.size == requests.size
  claim every at, request in requests { request.least <= result[at] <= request.width }
  claim every sum, allowance in allowances { total_width(requests, result, sum) <= allowance }

  // Owed width is cut only for a sum that has nothing else to take.
  claim every at, request in requests {
    result[at] >= request.owed or is_crowded(request.sums, allowances, requests)
  }

  claim stay_close(requests, result)

  // Each sum starts from what's asked for, and not from what an earlier sum has left of that.
  var widths: List<Width> = requests.map(request => request.width)
  lists = sources_by_sum(allowances.size, requests)
  for sum, sources in lists {
    // What's claimed of the result holds after each sum.
    invariant widths.size == requests.size and every at, request in requests {
      request.least <= widths[at] <= request.width
        and (widths[at] >= request.owed or is_crowded(request.sums, allowances, requests))
    }

    invariant every done in 0..sum { total_at(widths, lists[done]) <= allowances[done] }
    invariant stay_close(requests, widths)

    spec before = widths
    asking = sources.map(at => requests[at])
    shares = divide(allowances[sum], asking)
    proof total_by_position(requests, sum, sources, at => owed_at(requests, at))
    prove asking.sum(request => request.owed) == sources.sum(at => owed_at(requests, at))
    prove asking.sum(request => request.owed) == total_owed(requests, sum)

    for position, at in sources {
      invariant every i, request in requests { request.least <= widths[i] <= before[i] }
      invariant every done in 0..position {
        widths[sources[done]] == min(before[sources[done]], shares[done])
      }

      invariant every i, width in widths { sources[..position].has(i) or width == before[i] }

      widths[at] = min(widths[at], shares[position])
    }

    prove total_at(widths, sources) <= shares.sum()
  }

  prove every sum, sources in lists {
    total_width(requests, widths, sum) == total_at(widths, sources)
  } by {
    total_by_position(requests, sum, sources, at => widths.get(at) else 0)
  }

  widths
}

fn sources_by_sum(sum_count: Size, requests: [Request]) -> List<List<Size>> {
  proved require every request in requests { is_ascending(request.sums) }

  claim result.size == sum_count
  claim every sum, sources in result { are_sources_of(sources, sum, requests, requests.size) }

  var lists = List.filled(sum_count, List<Size>())
  for at, request in requests {
    invariant every sum, sources in lists { are_sources_of(sources, sum, requests, at) }

    for done, sum in request.sums {
      invariant every other, sources in lists {
        are_sources_of(
          sources,
          other,
          requests,
          if request.sums[..done].has(other) { at + 1 } else { at },
        )
      }

      lists[sum].push(at)
    }
  }

  lists
}

// Divides one sum's allowance among its sources.
fn divide(allowance: Width, requests: [Request]) -> List<Width> {
  claim result.size == requests.size and result.sum() <= allowance
  claim every at, request in requests { result[at] >= request.least }
  claim if requests.sum(request => request.owed) <= allowance {
    every at, request in requests { result[at] >= request.owed }
  }

  claim stay_close(requests, result)

  room = allowance - requests.sum(request => request.least)
  first = scaled_to_fit(requests.map(each => each.owed - each.least), room)
  second = scaled_to_fit(requests.map(each => each.width - each.owed), room - first.sum())
  prove (every at, each in requests { first[at] == each.owed - each.least })
    or every share in second { share == 0 }

  List<Width>.filled_by(requests.size, at => requests[at].least + first[at] + second[at])
}

// If the widths total more than `room`, shares that out in proportion to them.
fn scaled_to_fit(take widths: List<Width>, room: Width) -> List<Width> {
  claim result.size == (old widths).size and result.sum() == min((old widths).sum(), room)
  claim if (old widths).sum() <= room { result == old widths }
  claim every a in 0..result.size {
    every b in 0..result.size {
      if (old widths)[a] <= (old widths)[b] + 1 { result[a] <= result[b] + 1 }
    }
  }

  total = widths.sum(width => i128(width))
  if total <= room { return widths }
  var shares: List<Width> = widths.map(width => Width(i128(room) * width / total))
  losses = widths.map(width => i128(room) * width % total)

  // If the widest came first, as the costliest does for freed width, then whoever lost a unit to
  // one small change would lose another to the next.
  var order = List<Size>.filled_by(widths.size, at => at)
  order.sort_by(at => (-losses[at], -widths[at]))
  spec rounded = shares
  prove every a in 0..widths.size {
    every b in 0..widths.size {
      if widths[a] <= widths[b] + 1 {
        rounded[a] <= rounded[b] or (rounded[a] == rounded[b] + 1 and losses[a] < losses[b])
      }
    }
  } by {
    scales_closely(widths[a], widths[b], room, total)
  }

  for count, at in order[..room - shares.sum()] {
    invariant shares.sum() == rounded.sum() + count
    invariant every i, share in shares {
      share == rounded[i] + if order[..count].has(i) { 1 } else { 0 }
    }

    shares[at] += 1
  }

  shares
}

// The claims are written in terms of these definitions.

pub spec fn total_width(requests: [Request], widths: [Width], sum: Size) -> Int {
  range_list(0, requests.size)
    .sum(at => if requests[at].sums.has(sum) { widths.get(at) else 0 } else { 0 })
}

// Of two sources that differ only in what they ask for, one that asks for at most a unit more gets
// at most a unit more.
pub spec fn stay_close(requests: [Request], widths: [Width]) -> Bool {
  widths.size == requests.size and every a, one in requests {
    every b, other in requests {
      if one.sums == other.sums
          and one.least == other.least
          and one.owed == other.owed
          and one.width <= other.width + 1 {
        widths[a] <= widths[b] + 1
      }
    }
  }
}

spec fn owed_at(requests: [Request], at: Int) -> Int {
  if requests.get(at) is some(request) { request.owed } else { 0 }
}

pub spec fn total_owed(requests: [Request], sum: Size) -> Int {
  range_list(0, requests.size)
    .sum(at => if requests[at].sums.has(sum) { requests[at].owed } else { 0 })
}

// One of these sums can't cover all that its sources are owed.
pub spec fn is_crowded(sums: [Size], allowances: [Width], requests: [Request]) -> Bool {
  any sum in sums {
    sum < allowances.size and total_owed(requests, sum) > allowances[sum]
  }
}

spec fn total_at(widths: [Width], sources: [Size]) -> Int {
  sources.sum(at => widths.get(at) else 0)
}

// They're the sum's sources, going by the first `count` requests.
spec fn are_sources_of(sources: [Size], sum: Size, requests: [Request], count: Int) -> Bool {
  is_distinct(sources) and every at: Size {
    sources.has(at) == (at < count and at < requests.size and requests[at].sums.has(sum))
  }
}

proof fn total_by_position(requests: [Request], sum: Size, sources: [Size], f: fn(Int) -> Int) {
  require are_sources_of(sources, sum, requests, requests.size)

  claim sources.sum(at => f(at))
    == range_list(0, requests.size).sum(at => if requests[at].sums.has(sum) { f(at) } else { 0 })

  prove every at in sources { range_list(0, requests.size)[at] == at }

  sum_of_subset(sources, range_list(0, requests.size), f)
}

// A unit more of width is worth less than a unit more of share.
proof fn scales_closely(a: Int, b: Int, room: Int, total: Int) {
  require 0 <= a, 0 <= b, 0 <= room < total

  claim if a <= b + 1 {
    room * a / total <= room * b / total
      or (room * a / total == room * b / total + 1 and room * a % total < room * b % total)
  }
}
