// Checks the user's list of sums, and gives each sum and source a position.

import ./errors { SetupError }
import ./messages { Width }
import ./proofs/subsets { is_distinct }

// A total that the user wants, with the widest range that they'll accept as its answer. A source
// may be in any number of sums.
pub data Sum { name: Text, sources: List<Text>, allowance: Width }

// Sums have the positions that they have in the list, and sources are in the order that they're
// first named.
pub data Roster {
  sum_positions: Map<Text, Size>,
  source_positions: Map<Text, Size>,
  names: List<Text>,
  // The positions of each source's sums.
  memberships: Map<Text, List<Size>>,
}

pub fn roster_of(sums: [Sum]) -> Roster fails SetupError {
  claim succeeds
    == (sums.all_distinct(sum => sum.name) and sums.all(sum => is_distinct(sum.sources)))
  claim if succeeds { is_roster_of(result, sums) }

  sum_positions = positions_of(sums)
  memberships = memberships_of(sums)
  names = memberships.keys()
  var source_positions = Map<Text, Size>()
  for at, name in names {
    invariant is_index_of(source_positions, names[..at])

    source_positions[name] = at
  }

  Roster { sum_positions, source_positions, names, memberships }
}

fn positions_of(sums: [Sum]) -> Map<Text, Size> fails SetupError {
  claim succeeds == sums.all_distinct(sum => sum.name)
  claim if succeeds {
    every at, sum in sums { result.get(sum.name) == at }
  }

  var positions = Map<Text, Size>()
  for at, sum in sums {
    invariant is_index_of(positions, sums[..at].map(each => each.name))

    if positions.put(sum.name, at) is not none { fail :repeated_sum(sum.name) }
  }

  positions
}

fn memberships_of(sums: [Sum]) -> Map<Text, List<Size>> fails SetupError {
  claim if fails { sums.any(sum => not is_distinct(sum.sources)) }
  claim if succeeds {
    every at, sum in sums {
      is_distinct(sum.sources)
        and every name: Text { is_listed(result, name, at) == sum.sources.has(name) }
    }
  }

  claim if succeeds {
    every name, _ in result { sums.any(sum => sum.sources.has(name)) }
  }

  var memberships = Map<Text, List<Size>>()
  for at, sum in sums {
    invariant every name, _ in memberships { sums.any(each => each.sources.has(name)) }
    invariant every _, positions in memberships {
      every each in positions { each < at }
    }

    invariant every done in 0..at {
      is_distinct(sums[done].sources) and every name: Text {
        is_listed(memberships, name, done) == sums[done].sources.has(name)
      }
    }

    for count, source in sum.sources {
      invariant every name, _ in memberships { sums.any(each => each.sources.has(name)) }
      invariant every _, positions in memberships {
        every each in positions { each <= at }
      }

      invariant every _, positions in memberships {
        if positions.has(at) { positions.last() == at }
      }

      invariant every done in 0..at {
        every name: Text {
          is_listed(memberships, name, done) == sums[done].sources.has(name)
        }
      }

      invariant is_distinct(sum.sources[..count])
      invariant every name: Text {
        is_listed(memberships, name, at) == sum.sources[..count].has(name)
      }

      edit positions = memberships.get_or_insert(source, [])
      if positions.last() == at { fail :repeated_source(sum.name, source) }
      positions.push(at)
    }
  }

  memberships
}

// The claims are written in terms of these definitions.

// It has each sum, and just the sources that they name, each in just the sums that name it.
pub spec fn is_roster_of(roster: Roster, sums: [Sum]) -> Bool {
  is_index_of(roster.source_positions, roster.names)
    and roster.names == roster.memberships.keys()
    and (every name, _ in roster.memberships { sums.any(sum => sum.sources.has(name)) })
    and every at, sum in sums {
      roster.sum_positions.get(sum.name) == at and is_distinct(sum.sources) and every name: Text {
        is_listed(roster.memberships, name, at) == sum.sources.has(name)
      }
    }
}

pub spec fn is_index_of(positions: Map<Text, Size>, names: [Text]) -> Bool {
  (every at, name in names { positions.get(name) == at })
    and every name, at in positions { at < names.size and names[at] == name }
}

spec fn is_listed(memberships: Map<Text, List<Size>>, source: Str, sum: Int) -> Bool {
  memberships.get(source) is some(sums) and sums.has(sum)
}
