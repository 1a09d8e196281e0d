// What happens at a tick: periods end, freed width is handed over, and Resizes are sent.

part of coordinator

// Adjusts the bands of each group whose period has ended, hands over any width that has been freed,
// and returns the messages to send. Call it many times in each period, such as once a second.
pub fn Coordinator.tick(edit self, now: MonotonicTime) -> List<Resize> {
  // A source gets at most one new width, and only if it has acknowledged the last or is a newcomer.
  claim every name: Text {
    is_at_most_one_step(link_to(old self, name), link_to(self, name))
      or is_first_step(link_to(old self, name), link_to(self, name), old @fresh_stamp)
  }

  claim @fresh_stamp.started == old @fresh_stamp.started
    and @fresh_stamp.number == old @fresh_stamp.number + 2

  // Every source is now planned its floor, and none has been narrowed below it.
  claim every name: Text { @planned(name) >= @floor(name) }
  claim every name: Text {
    if link_to(old self, name) is some(was) and link_to(self, name) is some(link) {
      link.assigned >= min(was.assigned, @floor(name)) or was.stamp == old @fresh_stamp
    }
  }

  // Each Resize is the newest one of the source that it names.
  claim every resize in result {
    link_to(self, resize.source)?.resize(resize.source) == resize
  }

  next_end = now + @options.period

  // Where a period goes on, new floors are planned first, so that first widths go by them. Where
  // one is ending, they wait for the new plan, or the others would be narrowed in the old
  // proportions.
  var ending = List<Size>()
  for group in 0..@groups.size {
    invariant every done in ending { done < group and is_group_in_force(@groups[done], @ledger) }
    invariant every done in 0..group { ending.has(done) or @has_floors_planned(@groups[done]) }

    if @is_period_over(group, now) { ending.push(group) } else { @continue_period(group, next_end) }
  }

  // Newcomers take the width that's free before the end of a period can plan it for others.
  if @has_new_sources { @assign_first_widths() }
  for count, group in ending {
    invariant every at, each in @groups { ending.has(at) or @has_floors_planned(each) }
    invariant every done in ending[..count] { @has_floors_planned(@groups[done]) }

    @begin_period(group, next_end)
  }

  @has_new_sources = false
  @has_new_floors = false

  // Every plan is now final, so a source needs only one Resize for all that has changed.
  @pursue_plans()
  resizes = @due_resizes(now)

  // A link's stamp has gone at most one past this. Counting ticks, and not Resizes, keeps each
  // group's stamps from depending on the others.
  @fresh_stamp.number += 2
  prove every at, sum in @sums {
    if (old self).is_in_force(sum) { @is_in_force(sum) }
  } by {
    held_by_name(self, at)
  }

  resizes
}

// A source that has been sent nothing has no acknowledgment to wait for.
fn Coordinator.assign_first_widths(edit self) {
  claim are_first_steps((old @ledger).members, @ledger.members, @fresh_stamp)
  claim stays_in_force(old @ledger, @ledger)

  var free = List<Width>.filled_by(@sums.size, sum => @ledger.unheld(sum))
  for at, edit plan in @plans {
    if plan.owed is :nothing { continue }
    member = @ledger.members[at]
    is_first = member.link.stamp == @fresh_stamp
    if not is_first and not member.link.is_settled() { continue }

    // Any other source's part is left for it to take later in this tick.
    part = draw(edit free, member.sums, plan.owed.unheld(member.link))
    if is_first { _ = plan.assign(edit @ledger, at, part) }
  }
}

fn Coordinator.is_period_over(self, group: Size, now: MonotonicTime) -> Bool {
  @periods[group].ends is some(end)
    and now >= end
    and @is_worth_adjusting(group)
    and @is_all_in_force(group)
}

fn Coordinator.is_worth_adjusting(self, group: Size) -> Bool {
  sources = @groups[group].sources
  one_from_each = sources.sum(at => i128(@remotes[at].cost))
  sources.sum(at => @remotes[at].spent()) >= one_from_each * @options.min_updates_per_source
}

// Until then the period can't end, since a sum needs its plan to come into force.
fn Coordinator.is_all_in_force(self, group: Size) -> Bool {
  @groups[group].sums.all(sum => @ledger.is_in_force(sum))
}

// Starts the clock of a group's first period, and plans any new floors.
inline fn Coordinator.continue_period(edit self, group: Size, next_end: MonotonicTime) {
  if @periods[group].ends is none { @periods[group].ends = next_end }
  if @has_new_floors and plan_floors(edit @plans, @groups[group], @ledger) {
    @periods[group].queue = queue_of(@groups[group], @ledger, @plans)
  }
}

// Replaces a group's plan, which takes in any new floors too, and starts its counts again.
fn Coordinator.begin_period(edit self, group: Size, next_end: MonotonicTime) {
  proved require group < @groups.size and is_group_in_force(@groups[group], @ledger)

  claim is_replanned(old @plans, @plans, @groups[group], @ledger.members)

  sources = @groups[group].sources
  costs = sources.map(at => @remotes[at].spent())
  for at in sources { @remotes[at].updates_this_period = 0 }
  plan_period(edit @plans, @groups[group], @ledger, costs, @options.shrink_percent)
  queue = queue_of(@groups[group], @ledger, @plans)
  @periods[group] = Period { ends: next_end, queue }
}

// Moves each source as near to its planned width as the free width allows.
fn Coordinator.pursue_plans(edit self) {
  proved require not @has_new_floors

  claim are_within_one_step((old @ledger).members, @ledger.members)
  claim keep_their_floors((old @ledger).members, @ledger.members)
  claim stays_in_force(old @ledger, @ledger)

  for group in 0..@groups.size {
    // A source that has been given a width owes an acknowledgment, so it can't be given a second.
    invariant are_within_one_step((old @ledger).members, @ledger.members)

    // There may be very many groups, and most ticks find nobody queued in them.
    if not @periods[group].queue.is_empty() { @serve_queue(group) }
  }
}

// A source gets one Resize at a time. Only an answer to the newest one frees any width, so a source
// that was sent them faster than it could answer would never free any.
fn Coordinator.serve_queue(edit self, group: Size) {
  proved require not @has_new_floors

  claim are_within_one_step((old @ledger).members, @ledger.members)
  claim keep_their_floors((old @ledger).members, @ledger.members)
  claim stays_in_force(old @ledger, @ledger)

  edit queue = @periods[group].queue
  last_owed = queue.find_last_where(at => @plans[at].owed is not :nothing)
  for position, at in queue {
    // What's planned on top of what one source is owed mustn't use up what the next one is owed.
    edit plan = @plans[at]
    is_held_back = plan.owed is not :nothing and position != last_owed
    wanted = if is_held_back { plan.owed.width() } else { plan.width }
    if @ledger.members[at].link.is_settled() and plan.assign(edit @ledger, at, wanted) {
      @remotes[at].skip_wait()
    }
  }

  queue.retain(at => @ledger.members[at].link.assigned != @plans[at].width)
}

fn Coordinator.due_resizes(edit self, now: MonotonicTime) -> List<Resize> {
  var due = List<Resize>()
  for at, edit remote in @remotes {
    link = @ledger.members[at].link
    if not remote.is_resize_due(link, now) { continue }
    due.push(link.resize(@names[at]))
    remote.mark_sent(now + @options.retry)
  }

  due
}
