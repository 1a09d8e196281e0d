// The coordinator's claims are written in terms of these definitions.

part of coordinator

pub spec fn Coordinator.allowance(self, sum: Str) -> Width? {
  @ledger.allowances.get(try @sum_positions.get(sum))
}

// This isn't a method, so that links stay out of the package's interface.
pub spec fn link_to(coordinator: Coordinator, source: Str) -> Link? {
  (try coordinator.ledger.members.get(try coordinator.source_positions.get(source))).link
}

pub spec fn fresh_stamp_of(coordinator: Coordinator) -> Stamp { coordinator.fresh_stamp }

// The most width that a source may be using, or may yet be sent.
pub spec fn Coordinator.held(self, source: Str) -> Int {
  if link_to(self, source) is some(link) { link.held } else { 0 }
}

pub spec fn Coordinator.low(self, source: Str) -> Int {
  if link_to(self, source) is some(link) { low_of(link) } else { 0 }
}

pub spec fn Coordinator.high(self, source: Str) -> Int {
  if link_to(self, source) is some(link) { high_of(link) } else { 0 }
}

// The widths held by the sources that the user named for a sum fit its allowance.
pub spec fn Coordinator.is_in_force(self, sum: Sum) -> Bool {
  sum.sources.sum(name => @held(name)) <= sum.allowance
}

pub spec fn Coordinator.planned(self, source: Str) -> Int {
  at = @source_positions.get(source) else return 0
  @plans.get(at)?.width else 0
}

pub spec fn Coordinator.floor(self, source: Str) -> Int {
  at = @source_positions.get(source) else return 0
  @ledger.members.get(at)?.floor else 0
}

pub spec fn Coordinator.floors_in(self, sum: Sum) -> Int { sum.sources.sum(name => @floor(name)) }

spec fn are_floors_planned(plans: [Plan], members: [Member]) -> Bool {
  plans.size == members.size and every at, member in members { plans[at].width >= member.floor }
}

spec fn Coordinator.has_floors_planned(self, group: Group) -> Bool {
  every at in group.sources {
    at < @plans.size and @plans[at].width >= @ledger.members[at].floor
  }
}

spec fn have_same_floors(was: [Member], now: [Member]) -> Bool {
  now.size == was.size and every at, member in now { member.floor == was[at].floor }
}

// None has been narrowed below its floor.
spec fn keep_their_floors(was: [Member], now: [Member]) -> Bool {
  have_same_floors(was, now) and every at, member in now {
    member.link.assigned >= min(was[at].link.assigned, member.floor)
  }
}

pub spec fn Coordinator.is_holding_up(self, sum: Sum, source: Str) -> Bool {
  link_to(self, source)?.band() is none
    or (not @is_in_force(sum) and @held(source) > @planned(source))
}

pub spec fn is_at_most_one_step(was: Link?, now: Link?) -> Bool {
  now == was
    or (was is some(before)
      and now is some(after)
      and before.is_settled()
      and is_reassigned(before, after)
      and not after.is_settled())
}

spec fn are_within_one_step(was: [Member], now: [Member]) -> Bool {
  now.size == was.size and every at, member in now {
    member.sums == was[at].sums and is_at_most_one_step(was[at].link, member.link)
  }
}

// A source that has joined since the last tick is given its first width.
pub spec fn is_first_step(was: Link?, now: Link?, fresh_stamp: Stamp) -> Bool {
  was is some(before)
    and now is some(after)
    and before.stamp == fresh_stamp
    and is_reassigned(before, after)
    and not after.is_settled()
}

spec fn are_first_steps(was: [Member], now: [Member], fresh_stamp: Stamp) -> Bool {
  now.size == was.size and every at, member in now {
    member.sums == was[at].sums
      and (member.link == was[at].link or is_first_step(was[at].link, member.link, fresh_stamp))
  }
}

// The members that are in the sum at this position are exactly those with these names.
spec fn is_sum_of(sources: [Text], sum: Int, names: [Text], members: [Member]) -> Bool {
  is_distinct(sources)
    and (every source in sources { names.has(source) })
    and names.size == members.size
    and every at, member in members { member.sums.has(sum) == sources.has(names[at]) }
}
