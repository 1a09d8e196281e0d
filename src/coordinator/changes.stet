// Replaces the list of sums while the coordinator runs.

part of coordinator

// Replaces the whole list of sums, matching sums and sources by name. A source that's left in no
// sum is forgotten. This only plans the new widths, which ticks then give out. Each allowance has
// to cover the floors of its sum's sources.
pub fn Coordinator.set_sums(edit self, sums: [Sum]) fails SetupError {
  claim succeeds
    == (sums.all_distinct(sum => sum.name)
      and sums.all(sum => is_distinct(sum.sources))
      and sums.all(sum => (old self).floors_in(sum) <= sum.allowance))
  claim if succeeds { @sums == sums } else { identical(self, old self) }
  claim @fresh_stamp == old @fresh_stamp

  // A source that stays keeps its link, a newcomer has a new one, and no other source has any.
  claim if succeeds {
    every name: Text {
      if sums.any(sum => sum.sources.has(name)) {
        link_to(self, name) == (link_to(old self, name) else Link.new(@fresh_stamp))
      } else {
        link_to(self, name) is none
      }
    }
  }

  // A floor lasts until its source is retired.
  claim if succeeds {
    every name: Text {
      @floor(name)
        == if sums.any(sum => sum.sources.has(name)) { (old self).floor(name) } else { 0 }
    }
  }

  roster = roster_of(sums)

  // Where each source was, or none for a newcomer.
  origins = roster.names.map(name => @source_positions.get(name))
  ledger = @ledger_after_change(sums, roster, origins)
  groups = groups_of(ledger)
  plans = plans_after_change(ledger, groups, origins.map(origin => origin.map(was => @plans[was])))
  periods = @periods_after_change(ledger, groups, plans, origins)

  Roster { sum_positions, source_positions, names, .. } = take roster
  self = Coordinator {
    sums,
    options: @options,
    ledger,
    sum_positions,
    source_positions,
    names,
    remotes: origins.map(origin => origin.map(was => @remotes[was]) else Remote {}),
    plans,
    groups,
    periods,
    fresh_stamp: @fresh_stamp,
    has_new_sources: @has_new_sources or origins.has(none),
    has_new_floors: @has_new_floors,
  }
}

// A source that stays keeps its link and its floor. It fails if the floors don't fit the new sums.
fn Coordinator.ledger_after_change(self, sums: [Sum], roster: Roster, origins: [Size?]) -> Ledger
    fails SetupError {
  proved require is_roster_of(roster, sums)
  proved require origins.size == roster.names.size
    and every at, name in roster.names { origins[at] == @source_positions.get(name) }

  claim succeeds == sums.all(sum => @floors_in(sum) <= sum.allowance)

  // It has each sum, with just the sources that the sum names.
  claim if succeeds {
    result.allowances.size == sums.size and every at, sum in sums {
      result.allowances[at] == sum.allowance
        and is_sum_of(sum.sources, at, roster.names, result.members)
    }
  }

  claim if succeeds {
    result.members.size == roster.names.size and every at, name in roster.names {
      result.members[at].link == (link_to(self, name) else Link.new(@fresh_stamp))
        and result.members[at].floor == @floor(name)
    }
  }

  names = roster.names
  var ledger = Ledger.new(sums.map(sum => sum.allowance))
  for at, origin in origins {
    invariant ledger.members.size == at
    invariant every i, member in ledger.members {
      member.sums == roster.memberships[names[i]] and member.floor == 0
    }

    link = origin.map(was => @ledger.members[was].link) else Link.new(@fresh_stamp)
    ledger.add(copy roster.memberships.value_at(at), link)
  }

  prove every at, sum in sums { is_sum_of(sum.sources, at, names, ledger.members) }

  floors: List<Width> = origins.map(origin => origin.map(was => @ledger.members[was].floor) else 0)
  spec floored = with_floors(ledger.members, floors)
  prove every at, name in names { floored[at].floor == @floor(name) }
  prove every at, sum in sums { total_floor(floored, at) == @floors_in(sum) } by {
    floors_by_name(self, sum, at, names, floored)
  }

  ledger.set_floors(floors) catch e { fail :floors_too_wide(sums[e.sum].name) }
  ledger
}

// Each new group's period is due when the earliest of its sources' was, if any had begun.
fn Coordinator.periods_after_change(
  self,
  ledger: Ledger,
  groups: [Group],
  plans: [Plan],
  origins: [Size?],
) -> List<Period> {
  var old_ends = List<MonotonicTime?>.filled(@names.size, none)
  for position, group in @groups {
    for at in group.sources { old_ends[at] = @periods[position].ends }
  }

  groups.map(group => Period {
    ends: group.sources.filter_map(at => old_ends[try origins[at]]).min(),
    queue: queue_of(group, ledger, plans),
  })
}
