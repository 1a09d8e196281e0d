// What the user can ask about a sum or a source.

part of coordinator

// Answers a sum, or returns none while any of its sources has no band from this coordinator, or
// they hold more than its allowance.
pub fn Coordinator.range(self, sum: Str) -> Range? fails CoordinatorError {
  // No answer is wider than the user allowed.
  claim if succeeds and result is some(range) {
    @allowance(sum) is some(allowance) and range.high - range.low <= allowance
  }

  // It adds up the bands of just the sources that the user named for this sum, once each.
  claim every asked in @sums {
    if asked.name == sum {
      succeeds
        and (result is none)
          == (not @is_in_force(asked)
            or asked.sources.any(name => link_to(self, name)?.band() is none))
    }
  }

  claim every asked in @sums {
    if asked.name == sum and succeeds and result is some(range) {
      range.low == asked.sources.sum(name => @low(name))
        and range.high == asked.sources.sum(name => @high(name))
    }
  }

  position = @sum_position(sum)
  prove every at, asked in @sums {
    total_low(@ledger.members, at) == asked.sources.sum(name => @low(name))
  } by {
    sum_by_name(self, at, link => low_of(link), name => @low(name))
  }

  prove every at, asked in @sums {
    total_high(@ledger.members, at) == asked.sources.sum(name => @high(name))
  } by {
    sum_by_name(self, at, link => high_of(link), name => @high(name))
  }

  prove every at, asked in @sums { @is_in_force(asked) == @ledger.is_in_force(at) } by {
    held_by_name(self, at)
  }

  @ledger.range(position)
}

// Names a sum's sources that have no band, and until it's in force, those that hold more than their
// planned width.
pub fn Coordinator.waiting_for(self, sum: Str) -> List<Text> fails CoordinatorError {
  claim every asked in @sums {
    if asked.name == sum {
      succeeds and every name: Text {
        result.has(name) == (asked.sources.has(name) and @is_holding_up(asked, name))
      }
    }
  }

  position = @sum_position(sum)
  prove every at, asked in @sums { @is_in_force(asked) == @ledger.is_in_force(at) } by {
    held_by_name(self, at)
  }

  is_in_force = @ledger.is_in_force(position)
  @sums[position].sources.filter(name => {
    at = @source_positions[name]
    link = @ledger.members[at].link
    link.band() is none or (not is_in_force and link.held > @plans[at].width)
  })
}

// The band that a source last reported, or none while it has no band from this coordinator.
pub fn Coordinator.band(self, source: Str) -> Range? fails CoordinatorError {
  claim if link_to(self, source) is some(link) { succeeds and result == link.band() } else { fails }

  @ledger.members[@source_position(source)].link.band()
}
