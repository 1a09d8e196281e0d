// The side that hears from the sources, gives them their bands and answers the sums. This file
// has its state, and the calls that tell it about one source.

part coordinator/answers, coordinator/changes, coordinator/ticks
part coordinator/terms, proofs/coordinator

import ./errors { CoordinatorError, SetupError }
import ./groups { Group, groups_of, is_group_in_force, is_group_of }
import ./ledger {
  Ledger, Member, high_of, low_of, stays_in_force, total_floor, total_held, total_high, total_low,
  with_floors,
}
import ./link { Link, after_report, is_reassigned }
import ./messages { Range, Report, Resize, Stamp, Width }
import ./options { Options }
import ./plans {
  Plan, is_owed_unsent, is_replanned, plan_floors, plan_period, plans_after_change, queue_of,
}
import ./proofs/subsets { is_distinct, sum_of_subset }
import ./remote { Remote }
import ./roster { Roster, Sum, is_index_of, is_roster_of, roster_of }
import ./sharing { draw }

// Where one group is in adjusting its bands.
type Period {
  // The first period begins at the next tick.
  ends: MonotonicTime? = none,
  // The sources that are yet to be assigned their planned width, in the order that they get it.
  queue: List<Size> = [],
}

pub type Coordinator {
  // What the user asked for.
  pub readonly sums: List<Sum> = [],
  options: Options,
  ledger: Ledger,
  sum_positions: Map<Text, Size> = Map(),
  source_positions: Map<Text, Size> = Map(),
  // These are in the same order as the ledger's members.
  names: List<Text> = [],
  remotes: List<Remote> = [],
  plans: List<Plan> = [],
  // Each group's period is at the same position.
  groups: List<Group> = [],
  periods: List<Period> = [],
  // What a newcomer's link begins with. It's after every Resize that has been sent, so a retired
  // source can return without anything having been kept for it.
  fresh_stamp: Stamp,
  // Whether a source has joined since the last tick.
  has_new_sources: Bool = false,
  // Whether a floor has been set above its source's planned width since the last tick.
  has_new_floors: Bool = false,
}
  claim @names.size == @ledger.members.size and @remotes.size == @names.size
  claim @plans.size == @names.size
  claim is_index_of(@source_positions, @names)
  claim every group in @groups { is_group_of(group, @ledger) }
  claim every source in 0..@names.size { @groups.any(group => group.sources.has(source)) }

  // The ledger has each sum that the user asked for, with its allowance and just its sources.
  claim @ledger.allowances.size == @sums.size
  claim every at, sum in @sums {
    @sum_positions.get(sum.name) == at and @ledger.allowances[at] == sum.allowance
  }
  claim every at, sum in @sums { is_sum_of(sum.sources, at, @names, @ledger.members) }

  // Every source is planned at least its floor, unless that has been set since the last tick.
  claim @has_new_floors or are_floors_planned(@plans, @ledger.members)

  // No source is owed width that it has already been sent.
  claim is_owed_unsent(@plans, @ledger.members)

  // Only the user changes a floor.
  claim every method except [set_floor, set_sums] {
    have_same_floors((old @ledger).members, @ledger.members)
      and every name: Text { @floor(name) == (old self).floor(name) }
  }

  // Only the user changes the sums and their allowances.
  claim every method except [set_sums] {
    @sums == old @sums
      and @ledger.allowances == old @ledger.allowances
      and identical(@sum_positions, old @sum_positions)
  }

  // Only a report can free any width, unless its holder is retired.
  claim every method except [receive, set_sums] {
    every name: Text { @held(name) >= (old self).held(name) }
  }

  // A sum that's in force stays so, until the user changes that sum.
  claim every pub method {
    every sum in @sums {
      if (old @sums).has(sum) and (old self).is_in_force(sum) { @is_in_force(sum) }
    }
  }

// Starts with each allowance shared evenly. `started` has to be later than that of any coordinator
// that these sources had before.
pub fn Coordinator.new(sums: [Sum], started: Moment, options: Options = Options {}) -> Coordinator
    fails SetupError {
  claim if succeeds {
    every sum in sums { result.allowance(sum.name) == sum.allowance }
  }

  claim if succeeds { result.sums == sums }
  claim succeeds
    == (sums.all_distinct(sum => sum.name) and sums.all(sum => is_distinct(sum.sources)))
  claim if succeeds {
    fresh_stamp_of(result) == Stamp { started, number: 0 } and every name: Text {
      if link_to(result, name) is some(link) { link == Link.new(fresh_stamp_of(result)) }
    }
  }

  var coordinator = Coordinator {
    options,
    ledger: Ledger.new([]),
    fresh_stamp: Stamp { started, number: 0 },
  }

  coordinator.set_sums(sums)
  coordinator
}

// Sets what one update from a source costs, compared with the others. Each starts at 1.
pub fn Coordinator.set_cost(edit self, source: Str, cost: u32) fails CoordinatorError {
  claim every name: Text { link_to(self, name) == link_to(old self, name) }

  at = @source_position(source)
  @remotes[at].cost = cost
}

// Sets the least width that a source should have, which starts at 0. Ticks then give it that much.
// It fails if the floors in one of the source's sums would total more than its allowance.
pub fn Coordinator.set_floor(edit self, source: Str, floor: Width) fails CoordinatorError {
  // It's refused only for an unknown source, or for a sum whose floors wouldn't fit.
  claim fails
    == (link_to(old self, source) is none or any sum in @sums {
      sum.sources.any(name => name == source)
        and (old self).floors_in(sum) - (old self).floor(source) + floor > sum.allowance
    })

  claim if fails { identical(self, old self) }
  claim if succeeds {
    every name: Text {
      @floor(name) == if name == source { floor } else { (old self).floor(name) }
    }
  }

  // It changes no band, plan, count of updates or period.
  claim every name: Text { link_to(self, name) == link_to(old self, name) }
  claim identical(self, Coordinator {
    ..old self,
    ledger: @ledger,
    has_new_floors: @has_new_floors,
  })

  at = @source_position(source)
  prove every position, sum in @sums {
    total_floor(@ledger.members, position) == @floors_in(sum)
  } by {
    floors_by_name(self, sum, position, @names, @ledger.members)
  }

  @ledger.set_floor(at, floor) catch e { fail :floors_too_wide(@sums[e.sum].name) }
  if floor > @plans[at].width { @has_new_floors = true }
}

// Takes in a report. One that's late or repeated changes no answer, and nor does one that's
// refused, unless it shows that a later coordinator has the source. Then this one stops answering
// for it. One from an earlier run of its source prompts a repeat of that source's newest Resize.
pub fn Coordinator.receive(edit self, report: Report) fails CoordinatorError {
  // It goes to the link of the source that it names, and to no other.
  claim every name: Text {
    if name == report.source and link_to(old self, name) is some(link) {
      link_to(self, name) == after_report(link, report)
    } else {
      link_to(self, name) == link_to(old self, name)
    }
  }

  // Width comes free only when its holder acknowledges the narrower band.
  claim every name: Text {
    if @held(name) < (old self).held(name) {
      report.source == name
        and link_to(self, name) is some(link)
        and report.acknowledges == link.stamp
        and report.width == link.held
    }
  }

  // One from an earlier run changes no link, and so no answer or width. It's accepted, unless its
  // band came from a later coordinator.
  claim if link_to(old self, report.source) is some(link)
      and link.latest is some(heard)
      and heard.run().is_after(report.run()) {
    fails == link.is_replaced_in(report)
      and every name: Text { link_to(self, name) == link_to(old self, name) }
  }

  at = @source_position(report.source)
  heard_run = @ledger.members[at].link.latest?.run()
  updates = @ledger.members[at].link.updates_in(report)
  is_new = @ledger.receive(at, report) catch _ { fail :not_assigned(report.source) }
  if @ledger.members[at].link.is_replaced_in(report) { fail :not_assigned(report.source) }

  // That run may be alive, with its clock set back. If so, a Resize tells it that it's superseded.
  if heard_run is some(heard) and heard.is_after(report.run()) { @remotes[at].is_prompted = true }
  if not is_new { return }
  @remotes[at].updates_this_period.add_capped(updates)

  // What was sent before this run was heard from wasn't addressed to it.
  if heard_run != report.run() { @remotes[at].skip_wait() }
}

fn Coordinator.sum_position(self, sum: Str) -> Size fails CoordinatorError {
  @sum_positions.get(sum) else fail :unknown_sum(sum)
}

fn Coordinator.source_position(self, source: Str) -> Size fails CoordinatorError {
  @source_positions.get(source) else fail :unknown_source(source)
}
