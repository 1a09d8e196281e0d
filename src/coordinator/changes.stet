// Replaces the list of sums while the coordinator runs.

part of coordinator

// Replaces the whole list of sums, matching sums and sources by name. A source that's left in no
// sum is forgotten. This only plans the new widths, which ticks then give out. Each allowance has
// to cover the floors of its sum's sources.
pub fn Coordinator.set_sums(edit self, sums: [Sum]) fails SetupError {
  claim succeeds
    == (sums.all_distinct(sum => sum.name)
      and sums.all(sum => is_distinct(sum.sources))
      and sums.all(sum => (old self).floors_in(sum) <= sum.allowance))
  claim if succeeds { @sums == sums } else { identical(self, old self) }
  claim @fresh_stamp == old @fresh_stamp

  // A source that stays keeps its link, a newcomer has a new one, and no other source has any.
  claim if succeeds {
    every name: Text {
      if sums.any(sum => sum.sources.has(name)) {
        link_to(self, name) == (link_to(old self, name) else Link.new(@fresh_stamp))
      } else {
        link_to(self, name) is none
      }
    }
  }

  // A floor lasts until its source is retired.
  claim if succeeds {
    every name: Text {
      @floor(name)
        == if sums.any(sum => sum.sources.has(name)) { (old self).floor(name) } else { 0 }
    }
  }

  sum_positions = positions_of(sums)
  var ledger = Ledger.new(sums.map(sum => sum.allowance))
  memberships = memberships_of(sums)
  names = memberships.keys()

  // Where each source was, or none for a newcomer.
  origins = names.map(name => @source_positions.get(name))
  var source_positions = Map<Text, Size>()
  for at, name in names {
    invariant is_index_of(source_positions, names[..at])
    invariant ledger.members.size == at
    invariant every i, member in ledger.members {
      member.sums == memberships[names[i]] and member.floor == 0
    }

    invariant every i, member in ledger.members {
      member.link == (link_to(self, names[i]) else Link.new(@fresh_stamp))
    }

    source_positions[name] = at
    link = origins[at].map(was => @ledger.members[was].link) else Link.new(@fresh_stamp)
    ledger.add(memberships[name], link)
  }

  // The new ledger has just the sources that each sum names.
  prove every at, sum in sums { is_sum_of(sum.sources, at, names, ledger.members) }

  floors: List<Width> = origins.map(origin => origin.map(was => @ledger.members[was].floor) else 0)
  spec floored = with_floors(ledger.members, floors)
  prove every at, name in names { floored[at].floor == @floor(name) }
  prove every at, sum in sums { total_floor(floored, at) == @floors_in(sum) } by {
    floors_by_name(self, sum, at, names, floored)
  }

  ledger.set_floors(floors) catch e { fail :floors_too_wide(sums[e.sum].name) }

  remotes = origins.map(origin => origin.map(was => @remotes[was]) else Remote {})
  groups = groups_of(ledger)
  plans = plans_after_change(ledger, groups, origins.map(origin => origin.map(was => @plans[was])))
  period_ends = @period_ends()
  periods = groups.map(group => Period {
    ends: group.sources.filter_map(at => period_ends[try origins[at]]).min(),
    queue: queue_of(group, ledger, plans),
  })

  self = Coordinator {
    sums,
    options: @options,
    ledger,
    sum_positions,
    source_positions,
    names,
    remotes,
    plans,
    groups,
    periods,
    fresh_stamp: @fresh_stamp,
    has_new_sources: @has_new_sources or origins.has(none),
    has_new_floors: @has_new_floors,
  }
}

// When each source's period is due, if it has begun.
fn Coordinator.period_ends(self) -> List<MonotonicTime?> {
  var ends = List<MonotonicTime?>.filled(@names.size, none)
  for position, group in @groups {
    for at in group.sources { ends[at] = @periods[position].ends }
  }

  ends
}
