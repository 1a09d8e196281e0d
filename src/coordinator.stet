// The side that hears from the sources, gives them their bands and answers the sums.

part proofs/coordinator

import ./errors { CoordinatorError, SetupError }
import ./groups { Group, groups_of, is_group_in_force, is_group_of }
import ./ledger {
  Ledger, Member, high_of, low_of, stays_in_force, total_floor, total_held, total_high, total_low,
  with_floors,
}
import ./link { Link, after_report, is_reassigned }
import ./messages { Range, Report, Resize, Stamp, Width }
import ./options { Options }
import ./plans { Plan, plan_floors, plan_period, plans_after_change, queue_of }
import ./proofs/subsets { is_distinct, sum_of_subset }
import ./remote { Remote }
import ./roster { Sum, is_index_of, memberships_of, positions_of }
import ./sharing { draw }

// Where one group is in adjusting its bands.
type Period {
  // The first period begins at the next tick.
  ends: MonotonicTime? = none,
  // The sources that are yet to be assigned their planned width, in the order that they get it.
  queue: List<Size> = [],
}

pub type Coordinator {
  // What the user asked for.
  pub readonly sums: List<Sum> = [],
  options: Options,
  ledger: Ledger,
  sum_positions: Map<Text, Size> = Map(),
  source_positions: Map<Text, Size> = Map(),
  // These are in the same order as the ledger's members.
  names: List<Text> = [],
  remotes: List<Remote> = [],
  plans: List<Plan> = [],
  // Each group's period is at the same position.
  groups: List<Group> = [],
  periods: List<Period> = [],
  // What a newcomer's link begins with. It's after every Resize that has been sent, so a retired
  // source can return without anything having been kept for it.
  fresh_stamp: Stamp,
  // Whether a source has joined since the last tick.
  has_new_sources: Bool = false,
  // Whether a floor has been set above its source's planned width since the last tick.
  has_new_floors: Bool = false,
}
  claim @names.size == @ledger.members.size and @remotes.size == @names.size
  claim @plans.size == @names.size
  claim is_index_of(@source_positions, @names)
  claim every group in @groups { is_group_of(group, @ledger) }
  claim every source in 0..@names.size { @groups.any(group => group.sources.has(source)) }

  // The ledger has each sum that the user asked for, with its allowance and just its sources.
  claim @ledger.allowances.size == @sums.size
  claim every at, sum in @sums {
    @sum_positions.get(sum.name) == at and @ledger.allowances[at] == sum.allowance
  }
  claim every at, sum in @sums { is_sum_of(sum.sources, at, @names, @ledger.members) }

  // Every source is planned at least its floor, unless that has been set since the last tick.
  claim @has_new_floors or are_floors_planned(@plans, @ledger.members)

  // Only the user changes a floor.
  claim every method except [set_floor, set_sums] {
    have_same_floors((old @ledger).members, @ledger.members)
      and every name: Text { @floor(name) == (old self).floor(name) }
  }

  // Only the user changes the sums and their allowances.
  claim every method except [set_sums] {
    @sums == old @sums
      and @ledger.allowances == old @ledger.allowances
      and identical(@sum_positions, old @sum_positions)
  }

  // Only a report can free any width, unless its holder is retired.
  claim every method except [receive, set_sums] {
    every name: Text { @held(name) >= (old self).held(name) }
  }

  // A sum that's in force stays so, until the user changes that sum.
  claim every pub method {
    every sum in @sums {
      if (old @sums).has(sum) and (old self).is_in_force(sum) { @is_in_force(sum) }
    }
  }

// Starts with each allowance shared evenly. `started` has to be later than that of any coordinator
// that these sources had before.
pub fn Coordinator.new(sums: [Sum], started: Moment, options: Options = Options {}) -> Coordinator
    fails SetupError {
  claim if succeeds {
    every sum in sums { result.allowance(sum.name) == sum.allowance }
  }

  claim if succeeds { result.sums == sums }
  claim succeeds
    == (sums.all_distinct(sum => sum.name) and sums.all(sum => is_distinct(sum.sources)))
  claim if succeeds {
    fresh_stamp_of(result) == Stamp { started, number: 0 } and every name: Text {
      if link_to(result, name) is some(link) { link == Link.new(fresh_stamp_of(result)) }
    }
  }

  var coordinator = Coordinator {
    options,
    ledger: Ledger.new([]),
    fresh_stamp: Stamp { started, number: 0 },
  }

  coordinator.set_sums(sums)
  coordinator
}

// Replaces the whole list of sums, matching sums and sources by name. A source that's left in no
// sum is forgotten. This only plans the new widths, which ticks then give out. Each allowance has
// to cover the floors of its sum's sources.
pub fn Coordinator.set_sums(edit self, sums: [Sum]) fails SetupError {
  claim succeeds
    == (sums.all_distinct(sum => sum.name)
      and sums.all(sum => is_distinct(sum.sources))
      and sums.all(sum => (old self).floors_in(sum) <= sum.allowance))
  claim if succeeds { @sums == sums } else { identical(self, old self) }
  claim @fresh_stamp == old @fresh_stamp

  // A source that stays keeps its link, a newcomer has a new one, and no other source has any.
  claim if succeeds {
    every name: Text {
      if sums.any(sum => sum.sources.has(name)) {
        link_to(self, name) == (link_to(old self, name) else Link.new(@fresh_stamp))
      } else {
        link_to(self, name) is none
      }
    }
  }

  // A floor lasts until its source is retired.
  claim if succeeds {
    every name: Text {
      @floor(name)
        == if sums.any(sum => sum.sources.has(name)) { (old self).floor(name) } else { 0 }
    }
  }

  sum_positions = positions_of(sums)
  var ledger = Ledger.new(sums.map(sum => sum.allowance))
  memberships = memberships_of(sums)
  names = memberships.keys()

  // Where each source was, or none for a newcomer.
  origins = names.map(name => @source_positions.get(name))
  var source_positions = Map<Text, Size>()
  for at, name in names {
    invariant is_index_of(source_positions, names[..at])
    invariant ledger.members.size == at
    invariant every i, member in ledger.members {
      member.sums == memberships[names[i]] and member.floor == 0
    }

    invariant every i, member in ledger.members {
      member.link == (link_to(self, names[i]) else Link.new(@fresh_stamp))
    }

    source_positions[name] = at
    link = origins[at].map(was => @ledger.members[was].link) else Link.new(@fresh_stamp)
    ledger.add(memberships[name], link)
  }

  // The new ledger has just the sources that each sum names.
  prove every at, sum in sums { is_sum_of(sum.sources, at, names, ledger.members) }

  floors: List<Width> = origins.map(origin => origin.map(was => @ledger.members[was].floor) else 0)
  spec floored = with_floors(ledger.members, floors)
  prove every at, name in names { floored[at].floor == @floor(name) }
  prove every at, sum in sums { total_floor(floored, at) == @floors_in(sum) } by {
    floors_by_name(self, sum, at, names, floored)
  }

  ledger.set_floors(floors) catch e { fail :floors_too_wide(sums[e.sum].name) }

  remotes = origins.map(origin => origin.map(was => @remotes[was]) else Remote {})
  groups = groups_of(ledger)
  plans = plans_after_change(ledger, groups, origins.map(origin => origin.map(was => @plans[was])))
  period_ends = @period_ends()
  periods = groups.map(group => Period {
    ends: group.sources.filter_map(at => period_ends[try origins[at]]).min(),
    queue: queue_of(group, ledger, plans),
  })

  self = Coordinator {
    sums,
    options: @options,
    ledger,
    sum_positions,
    source_positions,
    names,
    remotes,
    plans,
    groups,
    periods,
    fresh_stamp: @fresh_stamp,
    has_new_sources: @has_new_sources or origins.has(none),
    has_new_floors: @has_new_floors,
  }
}

// When each source's period is due, if it has begun.
fn Coordinator.period_ends(self) -> List<MonotonicTime?> {
  var ends = List<MonotonicTime?>.filled(@names.size, none)
  for position, group in @groups {
    for at in group.sources { ends[at] = @periods[position].ends }
  }

  ends
}

// Sets what one update from a source costs, compared with the others. Each starts at 1.
pub fn Coordinator.set_cost(edit self, source: Str, cost: u32) fails CoordinatorError {
  claim every name: Text { link_to(self, name) == link_to(old self, name) }

  at = @source_position(source)
  @remotes[at].cost = cost
}

// Sets the least width that a source should have, which starts at 0. Ticks then give it that much.
// It fails if the floors in one of the source's sums would total more than its allowance.
pub fn Coordinator.set_floor(edit self, source: Str, floor: Width) fails CoordinatorError {
  // It's refused only for an unknown source, or for a sum whose floors wouldn't fit.
  claim fails
    == (link_to(old self, source) is none or any sum in @sums {
      sum.sources.any(name => name == source)
        and (old self).floors_in(sum) - (old self).floor(source) + floor > sum.allowance
    })

  claim if fails { identical(self, old self) }
  claim if succeeds {
    every name: Text {
      @floor(name) == if name == source { floor } else { (old self).floor(name) }
    }
  }

  // It changes no band, plan, count of updates or period.
  claim every name: Text { link_to(self, name) == link_to(old self, name) }
  claim identical(self, Coordinator {
    ..old self,
    ledger: @ledger,
    has_new_floors: @has_new_floors,
  })

  at = @source_position(source)
  prove every position, sum in @sums {
    total_floor(@ledger.members, position) == @floors_in(sum)
  } by {
    floors_by_name(self, sum, position, @names, @ledger.members)
  }

  @ledger.set_floor(at, floor) catch e { fail :floors_too_wide(@sums[e.sum].name) }
  if floor > @plans[at].width { @has_new_floors = true }
}

// Takes in a report. One that's late or repeated changes no answer, and nor does one that's
// refused, unless it shows that a later coordinator has the source. Then this one stops answering
// for it. One from an earlier run of its source prompts a repeat of that source's newest Resize.
pub fn Coordinator.receive(edit self, report: Report) fails CoordinatorError {
  // It goes to the link of the source that it names, and to no other.
  claim every name: Text {
    if name == report.source and link_to(old self, name) is some(link) {
      link_to(self, name) == after_report(link, report)
    } else {
      link_to(self, name) == link_to(old self, name)
    }
  }

  // Width comes free only when its holder acknowledges the narrower band.
  claim every name: Text {
    if @held(name) < (old self).held(name) {
      report.source == name
        and link_to(self, name) is some(link)
        and report.acknowledges == link.stamp
        and report.width == link.held
    }
  }

  // One from an earlier run changes no link, and so no answer or width. It's accepted, unless its
  // band came from a later coordinator.
  claim if link_to(old self, report.source) is some(link)
      and link.latest is some(heard)
      and heard.run().is_after(report.run()) {
    fails == link.is_replaced_in(report)
      and every name: Text { link_to(self, name) == link_to(old self, name) }
  }

  at = @source_position(report.source)
  heard_run = @ledger.members[at].link.latest?.run()
  updates = @ledger.members[at].link.updates_in(report)
  is_new = @ledger.receive(at, report) catch _ { fail :not_assigned(report.source) }
  if @ledger.members[at].link.is_replaced_in(report) { fail :not_assigned(report.source) }

  // That run may be alive, with its clock set back. If so, a Resize tells it that it's superseded.
  if heard_run is some(heard) and heard.is_after(report.run()) { @remotes[at].is_prompted = true }
  if not is_new { return }
  @remotes[at].updates_this_period.add_capped(updates)

  // What was sent before this run was heard from wasn't addressed to it.
  if heard_run != report.run() { @remotes[at].skip_wait() }
}

// Adjusts the bands of each group whose period has ended, hands over any width that has been freed,
// and returns the messages to send. Call it many times in each period, such as once a second.
pub fn Coordinator.tick(edit self, now: MonotonicTime) -> List<Resize> {
  // A source gets at most one new width, and only if it has acknowledged the last or is a newcomer.
  claim every name: Text {
    is_at_most_one_step(link_to(old self, name), link_to(self, name))
      or is_first_step(link_to(old self, name), link_to(self, name), old @fresh_stamp)
  }

  claim @fresh_stamp.started == old @fresh_stamp.started
    and @fresh_stamp.number == old @fresh_stamp.number + 2

  // Every source is now planned its floor, and none has been narrowed below it.
  claim every name: Text { @planned(name) >= @floor(name) }
  claim every name: Text {
    if link_to(old self, name) is some(was) and link_to(self, name) is some(link) {
      link.assigned >= min(was.assigned, @floor(name)) or was.stamp == old @fresh_stamp
    }
  }

  // Each Resize is the newest one of the source that it names.
  claim every resize in result {
    link_to(self, resize.source)?.resize(resize.source) == resize
  }

  // Where a period goes on, new floors are planned first, so that first widths go by them. Where
  // one is ending, they wait for the new plan, or the others would be narrowed in the old
  // proportions.
  var ending = List<Size>()
  for group in 0..@groups.size {
    if @is_period_over(group, now) { ending.push(group) } else { @continue_period(group, now) }
  }

  // Newcomers take the width that's free before the end of a period can plan it for others.
  if @has_new_sources { @assign_first_widths() }
  for group in ending { @begin_period(group, now) }
  @has_new_sources = false
  @has_new_floors = false

  // Every plan is now final, so a source needs only one Resize for all that has changed.
  @pursue_plans()
  resizes = @due_resizes(now)

  // A link's stamp has gone at most one past this. Counting ticks, and not Resizes, keeps each
  // group's stamps from depending on the others.
  @fresh_stamp.number += 2
  prove every at, sum in @sums {
    if (old self).is_in_force(sum) { @is_in_force(sum) }
  } by {
    held_by_name(self, at)
  }

  resizes
}

// A source that has been sent nothing has no acknowledgment to wait for.
fn Coordinator.assign_first_widths(edit self) {
  claim are_first_steps((old @ledger).members, @ledger.members, @fresh_stamp)
  claim stays_in_force(old @ledger, @ledger)

  var free = List<Width>.filled_by(@sums.size, sum => @ledger.unheld(sum))
  for at in 0..@names.size {
    member = @ledger.members[at]
    is_first = member.link.stamp == @fresh_stamp
    if not is_first and not member.link.is_settled() { continue }

    // Any other source's part is left for it to take later in this tick.
    part = draw(edit free, member.sums, @plans[at].owed.unheld(member.link))
    if is_first { @assign(at, part) }
  }
}

// Gives a source as much of `wanted` as is free, to be sent at this tick.
fn Coordinator.assign(edit self, at: Size, wanted: Width) {
  if not @ledger.assign(at, wanted) { return }
  if @ledger.members[at].link.assigned >= @plans[at].owed.width() { @plans[at].owed = :nothing }
  @remotes[at].skip_wait()
}

fn Coordinator.is_period_over(self, group: Size, now: MonotonicTime) -> Bool {
  @periods[group].ends is some(end)
    and now >= end
    and @is_worth_adjusting(group)
    and @is_all_in_force(group)
}

fn Coordinator.is_worth_adjusting(self, group: Size) -> Bool {
  sources = @groups[group].sources
  one_from_each = sources.sum(at => i128(@remotes[at].cost))
  sources.sum(at => @remotes[at].spent()) >= one_from_each * @options.min_updates_per_source
}

// Until then the period can't end, since a sum needs its plan to come into force.
fn Coordinator.is_all_in_force(self, group: Size) -> Bool {
  @groups[group].sums.all(sum => @ledger.is_in_force(sum))
}

fn Coordinator.continue_period(edit self, group: Size, now: MonotonicTime) {
  edit period = @periods[group]
  if period.ends is none { period.ends = now + @options.period }
  if @has_new_floors and plan_floors(edit @plans, @groups[group], @ledger) {
    period.queue = queue_of(@groups[group], @ledger, @plans)
  }
}

fn Coordinator.begin_period(edit self, group: Size, now: MonotonicTime) {
  proved require group < @groups.size and is_group_in_force(@groups[group], @ledger)

  sources = @groups[group].sources
  costs = sources.map(at => @remotes[at].spent())
  for at in sources { @remotes[at].updates_this_period = 0 }
  plan_period(edit @plans, @groups[group], @ledger, costs, @options.shrink_percent)
  queue = queue_of(@groups[group], @ledger, @plans)
  @periods[group] = Period { ends: now + @options.period, queue }
}

fn Coordinator.pursue_plans(edit self) {
  proved require not @has_new_floors

  claim are_within_one_step((old @ledger).members, @ledger.members)
  claim keep_their_floors((old @ledger).members, @ledger.members)
  claim stays_in_force(old @ledger, @ledger)

  for group in 0..@groups.size {
    // A source that has been given a width owes an acknowledgment, so it can't be given a second.
    invariant are_within_one_step((old @ledger).members, @ledger.members)

    // There may be very many groups, and most ticks find nobody queued in them.
    if not @periods[group].queue.is_empty() { @serve_queue(group) }
  }
}

// A source gets one Resize at a time. Only an answer to the newest one frees any width, so a source
// that was sent them faster than it could answer would never free any.
fn Coordinator.serve_queue(edit self, group: Size) {
  proved require not @has_new_floors

  claim are_within_one_step((old @ledger).members, @ledger.members)
  claim keep_their_floors((old @ledger).members, @ledger.members)
  claim stays_in_force(old @ledger, @ledger)

  var queue = replace(edit @periods[group].queue, [])
  last_owed = queue.find_last_where(at => @plans[at].owed is not :nothing)
  for position, at in queue {
    // What's planned on top of what one source is owed mustn't use up what the next one is owed.
    plan = @plans[at]
    is_held_back = plan.owed is not :nothing and position != last_owed
    wanted = if is_held_back { plan.owed.width() } else { plan.width }
    if @ledger.members[at].link.is_settled() { @assign(at, wanted) }
  }

  queue.retain(at => @ledger.members[at].link.assigned != @plans[at].width)
  @periods[group].queue = queue
}

fn Coordinator.due_resizes(edit self, now: MonotonicTime) -> List<Resize> {
  var due = List<Resize>()
  for at, edit remote in @remotes {
    link = @ledger.members[at].link
    if not remote.is_resize_due(link, now) { continue }
    due.push(link.resize(@names[at]))
    remote.mark_sent(now + @options.retry)
  }

  due
}

// Answers a sum, or returns none while any of its sources has no band from this coordinator, or
// they hold more than its allowance.
pub fn Coordinator.range(self, sum: Str) -> Range? fails CoordinatorError {
  // No answer is wider than the user allowed.
  claim if succeeds and result is some(range) {
    @allowance(sum) is some(allowance) and range.high - range.low <= allowance
  }

  // It adds up the bands of just the sources that the user named for this sum, once each.
  claim every asked in @sums {
    if asked.name == sum {
      succeeds
        and (result is none)
          == (not @is_in_force(asked)
            or asked.sources.any(name => link_to(self, name)?.band() is none))
    }
  }

  claim every asked in @sums {
    if asked.name == sum and succeeds and result is some(range) {
      range.low == asked.sources.sum(name => @low(name))
        and range.high == asked.sources.sum(name => @high(name))
    }
  }

  position = @sum_position(sum)
  prove every at, asked in @sums {
    total_low(@ledger.members, at) == asked.sources.sum(name => @low(name))
  } by {
    sum_by_name(self, at, link => low_of(link), name => @low(name))
  }

  prove every at, asked in @sums {
    total_high(@ledger.members, at) == asked.sources.sum(name => @high(name))
  } by {
    sum_by_name(self, at, link => high_of(link), name => @high(name))
  }

  prove every at, asked in @sums { @is_in_force(asked) == @ledger.is_in_force(at) } by {
    held_by_name(self, at)
  }

  @ledger.range(position)
}

// Names a sum's sources that have no band, and until it's in force, those that hold more than their
// planned width.
pub fn Coordinator.waiting_for(self, sum: Str) -> List<Text> fails CoordinatorError {
  claim every asked in @sums {
    if asked.name == sum {
      succeeds and every name: Text {
        result.has(name) == (asked.sources.has(name) and @is_holding_up(asked, name))
      }
    }
  }

  position = @sum_position(sum)
  prove every at, asked in @sums { @is_in_force(asked) == @ledger.is_in_force(at) } by {
    held_by_name(self, at)
  }

  is_in_force = @ledger.is_in_force(position)
  @sums[position].sources.filter(name => {
    at = @source_positions[name]
    link = @ledger.members[at].link
    link.band() is none or (not is_in_force and link.held > @plans[at].width)
  })
}

// The band that a source last reported, or none while it has no band from this coordinator.
pub fn Coordinator.band(self, source: Str) -> Range? fails CoordinatorError {
  claim if link_to(self, source) is some(link) { succeeds and result == link.band() } else { fails }

  @ledger.members[@source_position(source)].link.band()
}

fn Coordinator.sum_position(self, sum: Str) -> Size fails CoordinatorError {
  @sum_positions.get(sum) else fail :unknown_sum(sum)
}

fn Coordinator.source_position(self, source: Str) -> Size fails CoordinatorError {
  @source_positions.get(source) else fail :unknown_source(source)
}

// The claims are written in terms of these definitions.

pub spec fn Coordinator.allowance(self, sum: Str) -> Width? {
  @ledger.allowances.get(try @sum_positions.get(sum))
}

// This isn't a method, so that links stay out of the package's interface.
pub spec fn link_to(coordinator: Coordinator, source: Str) -> Link? {
  (try coordinator.ledger.members.get(try coordinator.source_positions.get(source))).link
}

pub spec fn fresh_stamp_of(coordinator: Coordinator) -> Stamp { coordinator.fresh_stamp }

// The most width that a source may be using, or may yet be sent.
pub spec fn Coordinator.held(self, source: Str) -> Int {
  if link_to(self, source) is some(link) { link.held } else { 0 }
}

pub spec fn Coordinator.low(self, source: Str) -> Int {
  if link_to(self, source) is some(link) { low_of(link) } else { 0 }
}

pub spec fn Coordinator.high(self, source: Str) -> Int {
  if link_to(self, source) is some(link) { high_of(link) } else { 0 }
}

// The widths held by the sources that the user named for a sum fit its allowance.
pub spec fn Coordinator.is_in_force(self, sum: Sum) -> Bool {
  sum.sources.sum(name => @held(name)) <= sum.allowance
}

pub spec fn Coordinator.planned(self, source: Str) -> Int {
  at = @source_positions.get(source) else return 0
  @plans.get(at)?.width else 0
}

pub spec fn Coordinator.floor(self, source: Str) -> Int {
  at = @source_positions.get(source) else return 0
  @ledger.members.get(at)?.floor else 0
}

pub spec fn Coordinator.floors_in(self, sum: Sum) -> Int { sum.sources.sum(name => @floor(name)) }

spec fn are_floors_planned(plans: [Plan], members: [Member]) -> Bool {
  plans.size == members.size and every at, member in members { plans[at].width >= member.floor }
}

spec fn have_same_floors(was: [Member], now: [Member]) -> Bool {
  now.size == was.size and every at, member in now { member.floor == was[at].floor }
}

// None has been narrowed below its floor.
spec fn keep_their_floors(was: [Member], now: [Member]) -> Bool {
  have_same_floors(was, now) and every at, member in now {
    member.link.assigned >= min(was[at].link.assigned, member.floor)
  }
}

pub spec fn Coordinator.is_holding_up(self, sum: Sum, source: Str) -> Bool {
  link_to(self, source)?.band() is none
    or (not @is_in_force(sum) and @held(source) > @planned(source))
}

pub spec fn is_at_most_one_step(was: Link?, now: Link?) -> Bool {
  now == was
    or (was is some(before)
      and now is some(after)
      and before.is_settled()
      and is_reassigned(before, after)
      and not after.is_settled())
}

spec fn are_within_one_step(was: [Member], now: [Member]) -> Bool {
  now.size == was.size and every at, member in now {
    member.sums == was[at].sums and is_at_most_one_step(was[at].link, member.link)
  }
}

// A source that has joined since the last tick is given its first width.
pub spec fn is_first_step(was: Link?, now: Link?, fresh_stamp: Stamp) -> Bool {
  was is some(before)
    and now is some(after)
    and before.stamp == fresh_stamp
    and is_reassigned(before, after)
    and not after.is_settled()
}

spec fn are_first_steps(was: [Member], now: [Member], fresh_stamp: Stamp) -> Bool {
  now.size == was.size and every at, member in now {
    member.sums == was[at].sums
      and (member.link == was[at].link or is_first_step(was[at].link, member.link, fresh_stamp))
  }
}

// The members that are in the sum at this position are exactly those with these names.
spec fn is_sum_of(sources: [Text], sum: Int, names: [Text], members: [Member]) -> Bool {
  is_distinct(sources)
    and (every source in sources { names.has(source) })
    and names.size == members.size
    and every at, member in members { member.sums.has(sum) == sources.has(names[at]) }
}
