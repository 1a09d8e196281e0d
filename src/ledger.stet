// The account of who holds each sum's allowance. Every change to a link goes through here, so no
// policy can overspend. Sources and sums are known by their positions.

import ./link { Link, NotAssigned, after_report, is_reassigned }
import ./messages { Range, Report, Width }

// The sums that a source is part of, in order, so that none is counted twice. There's always one.
pub type SumList = List<Size>
  where not it.is_empty() and every i in 1..it.size { it[i - 1] < it[i] }

// `floor` is the least width that the source should have.
pub data Member { link: Link, sums: SumList, floor: Width = 0 }

// The floors in this sum would total more than its allowance.
pub data FloorsTooWide { sum: Size }

// What one link adds to each of its sums, or what all of a sum's links add up to.
data Tally { held: i128 = 0, low: i128 = 0, high: i128 = 0, unheard: i128 = 0 }

pub type Ledger {
  pub readonly allowances: List<Width>,
  pub readonly members: List<Member>,
  tallies: List<Tally>,
  // What the floors of each sum's sources leave of its allowance.
  above_floors: List<Width>,
}
  claim @tallies.size == @allowances.size and @above_floors.size == @allowances.size
  claim every member in @members {
    every sum in member.sums { sum < @allowances.size }
  }

  // The running totals are never out of date.
  claim every sum, tally in @tallies { is_tally_of(tally, @members, sum) }

  // The floors in a sum never total more than its allowance.
  claim every sum, left in @above_floors { total_floor(@members, sum) + left == @allowances[sum] }

  // Once the widths held in a sum fit its allowance, they never total more.
  claim every method except [add] { stays_in_force(old self, self) }

pub fn Ledger.new(take allowances: List<Width>) -> Ledger {
  claim result.allowances == old allowances and result.members.is_empty()

  tallies = List.filled(allowances.size, Tally {})
  Ledger { tallies, above_floors: allowances, allowances, members: [] }
}

// Adds a source with the width that it holds, even if that's more than its sums can afford.
pub fn Ledger.add(edit self, take sums: SumList, take link: Link) {
  require if sums.last() is some(last) { last < @allowances.size }

  claim @allowances == old @allowances
  claim @members == old @members + [Member { link: old link, sums: old sums }]

  retally(edit @tallies, sums, Tally {}, tally_of(link))
  @members.push(Member { link, sums })
}

// Replaces a source's floor, if all of its sums have room for that. It moves no width.
pub fn Ledger.set_floor(edit self, source: Size, floor: Width) fails FloorsTooWide {
  require source < @members.size

  spec was = (old @members)[source]

  claim @allowances == old @allowances
  claim fails == any sum in was.sums {
    total_floor(old @members, sum) - was.floor + floor > @allowances[sum]
  }

  claim if fails { identical(self, old self) }
  claim @members.size == (old @members).size and every at, member in @members {
    member == if succeeds and at == source { Member { ..was, floor } } else { (old @members)[at] }
  }

  edit member = @members[source]
  rise = floor - member.floor
  if member.sums.first_where(sum => @above_floors[sum] < rise) is some(sum) {
    fail FloorsTooWide { sum }
  }

  for done, sum in member.sums {
    invariant every other, left in @above_floors {
      left == (old @above_floors)[other] - if member.sums[..done].has(other) { rise } else { 0 }
    }

    @above_floors[sum] -= rise
  }

  member.floor = floor
}

// Gives every source its first floor.
pub fn Ledger.set_floors(edit self, floors: [Width]) fails FloorsTooWide {
  proved require floors.size == @members.size and every member in @members { member.floor == 0 }

  spec wanted = with_floors(old @members, floors)

  claim @allowances == old @allowances
  claim succeeds == every sum, allowance in @allowances { total_floor(wanted, sum) <= allowance }
  claim if succeeds { @members == wanted }

  for source, floor in floors {
    invariant @allowances == old @allowances
    invariant @members.size == floors.size and every at, member in @members {
      member == if at < source { wanted[at] } else { (old @members)[at] }
    }

    prove every sum in @members[source].sums {
      total_floor(@members, sum) + floor <= total_floor(wanted, sum)
    }

    @set_floor(source, floor)
  }
}

// Whether the widths held in a sum fit its allowance.
pub fn Ledger.is_in_force(self, sum: Size) -> Bool {
  require sum < @allowances.size

  claim result == (total_held(@members, sum) <= @allowances[sum])

  @tallies[sum].held <= @allowances[sum]
}

// The part of a sum's allowance that nobody holds. There's none until it's in force.
pub fn Ledger.unheld(self, sum: Size) -> Width {
  require sum < @allowances.size

  claim result == max(@allowances[sum] - total_held(@members, sum), 0)

  if @is_in_force(sum) { Int(@allowances[sum] - @tallies[sum].held) } else { 0 }
}

// The widest band, up to `wanted`, that all of a source's sums can afford now.
pub fn Ledger.affordable(self, source: Size, wanted: Width) -> Width {
  require source < @members.size

  spec member = @members[source]

  claim min(wanted, member.link.held) <= result <= wanted
  claim every sum in member.sums { result - member.link.held <= @unheld(sum) }
  claim result == wanted or any sum in member.sums { result - member.link.held == @unheld(sum) }

  held = @members[source].link.held
  var growth = wanted - held
  for sum in @members[source].sums { growth = min(growth, @unheld(sum)) }
  held + growth
}

// Gives a source as much of `wanted` as is affordable, and returns whether that changed its width.
pub fn Ledger.assign(edit self, source: Size, wanted: Width) -> Bool {
  require source < @members.size

  claim @allowances == old @allowances
  claim @members[source].link.assigned == (old self).affordable(source, wanted)
  claim @members[source].link.held >= (old @members)[source].link.held
  claim only_link_changed(old @members, @members, source)
  claim if result {
    is_reassigned((old @members)[source].link, @members[source].link)
      and not @members[source].link.is_settled()
  } else {
    @members == old @members
  }

  width = @affordable(source, wanted)
  edit member = @members[source]
  if width == member.link.assigned { return false }

  // Its band stays where it is until it answers.
  before = Tally { held: member.link.held }
  member.link.assign(width)
  retally(edit @tallies, member.sums, before, Tally { held: member.link.held })
  true
}

// Takes in a source's report, and returns false if it's no newer than one that came before.
pub fn Ledger.receive(edit self, source: Size, report: Report) -> Bool fails NotAssigned {
  require source < @members.size

  claim @allowances == old @allowances
  claim only_link_changed(old @members, @members, source)
  claim @members[source].link == after_report((old @members)[source].link, report)

  // Width comes free only when its holder acknowledges the narrower band.
  claim if @members[source].link.held != (old @members)[source].link.held {
    report.acknowledges == @members[source].link.stamp
      and @members[source].link.held == report.width
  }

  edit member = @members[source]
  before = tally_of(member.link)
  if not member.link.receive(report) { return false }
  retally(edit @tallies, member.sums, before, tally_of(member.link))
  true
}

// Adds up the bands of a sum's sources, or returns none if any is unknown or it isn't in force.
pub fn Ledger.range(self, sum: Size) -> Range? {
  require sum < @allowances.size

  claim (result is none)
    == (total_held(@members, sum) > @allowances[sum]
      or @members.any(each => each.sums.has(sum) and each.link.band() is none))
  claim if result is some(range) {
    range.low == total_low(@members, sum) and range.high == total_high(@members, sum)
  }

  // No answer is wider than its allowance.
  claim if result is some(range) { range.high - range.low <= @allowances[sum] }

  tally = @tallies[sum]
  if tally.unheard > 0 or not @is_in_force(sum) { return none }
  Range { low: tally.low, high: tally.high }
}

fn tally_of(link: Link) -> Tally {
  band = link.band() else return Tally { held: link.held, unheard: 1 }
  Tally { held: link.held, low: band.low, high: band.high }
}

// Replaces one link's part in each of its sums.
fn retally(edit tallies: [Tally], sums: SumList, before: Tally, after: Tally) {
  claim every sum, tally in tallies {
    if sums.has(sum) {
      is_shifted((old tallies)[sum], tally, before, after)
    } else {
      tally == (old tallies)[sum]
    }
  }

  for at, sum in sums {
    invariant every other, tally in tallies {
      if sums[..at].has(other) {
        is_shifted((old tallies)[other], tally, before, after)
      } else {
        tally == (old tallies)[other]
      }
    }

    edit tally = tallies[sum]
    tally.held += after.held - before.held
    tally.low += after.low - before.low
    tally.high += after.high - before.high
    tally.unheard += after.unheard - before.unheard
  }
}

// The claims are written in terms of these definitions.

pub spec fn total_held(members: [Member], sum: Int) -> Int {
  members.sum(each => if each.sums.has(sum) { each.link.held } else { 0 })
}

pub spec fn total_floor(members: [Member], sum: Int) -> Int {
  members.sum(each => if each.sums.has(sum) { each.floor } else { 0 })
}

pub spec fn with_floors(members: [Member], floors: [Width]) -> [Member] {
  require floors.size == members.size

  claim result.size == members.size
  claim every at, member in result { member == Member { ..members[at], floor: floors[at] } }

  range_list(0, members.size).map(at => Member { ..members[at], floor: floors[at] })
}

pub spec fn stays_in_force(was: Ledger, now: Ledger) -> Bool {
  now.allowances == was.allowances and every sum, allowance in now.allowances {
    if total_held(was.members, sum) <= allowance { total_held(now.members, sum) <= allowance }
  }
}

pub spec fn total_low(members: [Member], sum: Int) -> Int {
  members.sum(each => if each.sums.has(sum) { low_of(each.link) } else { 0 })
}

pub spec fn total_high(members: [Member], sum: Int) -> Int {
  members.sum(each => if each.sums.has(sum) { high_of(each.link) } else { 0 })
}

pub spec fn low_of(link: Link) -> Int {
  if link.band() is some(band) { band.low } else { 0 }
}

pub spec fn high_of(link: Link) -> Int {
  if link.band() is some(band) { band.high } else { 0 }
}

spec fn is_tally_of(tally: Tally, members: [Member], sum: Int) -> Bool {
  tally.held == total_held(members, sum)
    and tally.low == total_low(members, sum)
    and tally.high == total_high(members, sum)
    and tally.unheard == members.count(each => each.sums.has(sum) and each.link.band() is none)
}

spec fn is_shifted(was: Tally, now: Tally, before: Tally, after: Tally) -> Bool {
  now.held == was.held + after.held - before.held
    and now.low == was.low + after.low - before.low
    and now.high == was.high + after.high - before.high
    and now.unheard == was.unheard + after.unheard - before.unheard
}

pub spec fn only_link_changed(was: [Member], now: [Member], source: Int) -> Bool {
  now.size == was.size and every at, member in now {
    member.sums == was[at].sums
      and member.floor == was[at].floor
      and (at == source or member.link == was[at].link)
  }
}
