// Narrows planned widths until they fit every allowance.

import ./messages { Width }
import ./quotas { Bidder }
import ./sharing { share_out }

// A source asks for `width`, and is sure of `least`. Newcomers are served before the others.
pub data Request { sums: [Size], width: Width, least: Width, is_newcomer: Bool = false }
  where least <= width

fn Request.extra(self) -> Width { @width - @least }

// Returns each source's width. Every allowance has to cover what its sources are sure of.
pub fn narrowed_to_fit(allowances: [Width], requests: [Request]) -> List<Width> {
  // Each sum starts from what's asked for, and not from what an earlier sum has left of that.
  var widths: List<Width> = requests.map(request => request.width)
  for sum, sources in sources_by_sum(allowances.size, requests) {
    shares = divide(allowances[sum], sources.map(at => requests[at]))
    for position, at in sources { widths[at] = min(widths[at], shares[position]) }
  }

  widths
}

fn sources_by_sum(sum_count: Size, requests: [Request]) -> List<List<Size>> {
  var lists = List.filled(sum_count, List<Size>())
  for at, request in requests {
    for sum in request.sums { lists[sum].push(at) }
  }

  lists
}

// Divides one sum's allowance among its sources.
fn divide(allowance: Width, requests: [Request]) -> List<Width> {
  room = allowance - requests.sum(request => request.least)
  to_newcomers =
    scaled_to_fit(requests.map(each => if each.is_newcomer { each.extra() } else { 0 }), room)
  rest = room - to_newcomers.sum()
  to_others =
    scaled_to_fit(requests.map(each => if each.is_newcomer { 0 } else { each.extra() }), rest)
  List<Width>.filled_by(requests.size, at => requests[at].least + to_newcomers[at] + to_others[at])
}

const only_sum: List<Size> = [0]

// If the widths total more than `room`, shares that out in proportion to them.
fn scaled_to_fit(take widths: List<Width>, room: Width) -> List<Width> {
  claim result.size == (old widths).size and result.sum() <= room

  if widths.sum(width => i128(width)) <= room { return widths }
  var free: List<Width> = [room]
  share_out(edit free, widths.map(width => Bidder { sums: only_sum, weight: width }))
}
