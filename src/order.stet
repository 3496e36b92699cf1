// Which shot comes next, and the order that the rest would follow in.
import ./lineup { Group, Lineup }
import ./shots

// This is later than any time of day, in milliseconds.
const never_leaves = 24 * 60 * 60 * 1000

fn leaving_time(lineup: Lineup, id: Int) -> Int {
  claim if lineup.relatives.get(id)?.profile.leaves_at is some(at) {
    result == at.ms_since_midnight() and result < never_leaves
  } else {
    result == never_leaves
  }

  lineup.relatives.get(id)?.profile.leaves_at?.ms_since_midnight() else never_leaves
}

fn deadline(lineup: Lineup, people: Group) -> Int {
  claim every id in people { result <= leaving_time(lineup, id) }
  claim result == never_leaves or any id in people { result == leaving_time(lineup, id) }

  var earliest = never_leaves
  for id in people { earliest = min(earliest, leaving_time(lineup, id)) }
  earliest
}

// Returns how many people step in or out between two shots.
pub fn moves(from: Group, to: Group) -> Int {
  claim result == to.keys().count(id => not from.has(id)) + from.keys().count(id => not to.has(id))

  to.count(id => not from.has(id)) + from.count(id => not to.has(id))
}

// Of those that tie, it returns the first.
fn best(lineup: Lineup, on_set: Group, candidates: [Group]) -> Group? {
  claim if result is some(people) { is_among(people, candidates) } else { candidates.is_empty() }

  candidates.min_by(people => (deadline(lineup, people), moves(on_set, people)))
}

spec fn is_ready(lineup: Lineup, people: Group) -> Bool {
  (any _, request in lineup.requests { request.progress is :wanted and request.people == people })
    and every id in people { lineup.relatives.get(id)?.presence == :here }
}

pub fn suggestion(lineup: Lineup) -> Group? {
  // Only a wanted shot is suggested, and only when everyone in it is here.
  claim if result is some(people) { is_ready(lineup, people) }

  // If any shot is ready then one is suggested. None that's ready has an earlier leaver, or has one
  // as early and moves fewer people.
  claim every _, other in lineup.requests {
    if other.progress is :wanted and lineup.are_here(other.people) {
      result is some(people)
        and (deadline(lineup, people), moves(lineup.on_set, people))
          <= (deadline(lineup, other.people), moves(lineup.on_set, other.people))
    }
  }

  // An early leaver who could be photographed never waits for a group that can all stay longer.
  claim every _, other in lineup.requests {
    every leaver in other.people {
      if other.progress is :wanted
          and lineup.are_here(other.people)
          and leaving_time(lineup, leaver) < never_leaves {
        result is some(people)
          and any id in people { leaving_time(lineup, id) <= leaving_time(lineup, leaver) }
      }
    }
  }

  // No ready shot that ties with the suggestion was asked for before it.
  spec asked = lineup.requests.values()
  claim every place, other in asked {
    if result is some(people)
        and is_ready(lineup, other.people)
        and deadline(lineup, other.people) == deadline(lineup, people)
        and moves(lineup.on_set, other.people) == moves(lineup.on_set, people) {
      any earlier in 0..=place { asked[earlier].people == people }
    }
  }

  // In a tie, a shot goes by its first request, even if that one was taken or skipped.
  ready = lineup.requests.values().filter(it => {
    (it.progress is :wanted or lineup.is_wanted(it.people)) and lineup.are_here(it.people)
  })

  best(lineup, lineup.on_set, ready.map(request => request.people))
}

// Returns the photographer's pick for as long as it's ready, and otherwise the suggestion.
pub fn next(lineup: Lineup) -> Group? {
  claim if result is some(people) { is_ready(lineup, people) }
  claim if lineup.picked is some(people) and is_ready(lineup, people) {
    identical(result, lineup.picked)
  } else {
    identical(result, suggestion(lineup))
  }

  // The studio never stands idle while some shot could be taken.
  claim every _, request in lineup.requests {
    result is not none or not is_ready(lineup, request.people)
  }

  if lineup.picked is some(people) and lineup.is_wanted(people) and lineup.are_here(people) {
    return people
  }

  suggestion(lineup)
}

// Returns every wanted shot, in the order that they'd be suggested. Those that are waiting for
// someone come last, as if everyone had arrived by then.
pub fn running_order(lineup: Lineup) -> List<Group> {
  // No wanted shot is left out, none is made up, and none comes twice.
  claim every _, request in lineup.requests {
    request.progress is not :wanted or result.has(request.people)
  }

  claim every people in result { lineup.is_wanted(people) }
  claim every i in 0..result.size {
    every j in 0..i { result[i] != result[j] }
  }

  claim if next(lineup) is some(people) { result.size > 0 and identical(result[0], people) }
  claim is_in_order(lineup, result)
  claim terminates

  wanted = shots.wanted(lineup)
  first = next(lineup) else best(lineup, lineup.on_set, wanted) else return []
  ordered = starting_with(lineup, first, wanted)

  // Two groups that equal a third equal each other.
  prove every _, request in lineup.requests {
    every people in wanted {
      every it in ordered {
        if people == request.people and it == people { it == request.people }
      }
    }
  }

  ordered
}

// Says that after the first, no shot has a later one that should have gone in its place.
spec fn is_in_order(lineup: Lineup, ordered: [Group]) -> Bool {
  every i in 1..ordered.size {
    every later in i + 1..ordered.size {
      may_precede(lineup, ordered[i - 1], ordered[i], ordered[later])
    }
  }
}

// A ready shot goes before one that's waiting, then the earlier leaver, then the fewer moves.
spec fn may_precede(lineup: Lineup, on_set: Group, people: Group, other: Group) -> Bool {
  if lineup.are_here(people) == lineup.are_here(other) {
    (deadline(lineup, people), moves(on_set, people))
      <= (deadline(lineup, other), moves(on_set, other))
  } else {
    lineup.are_here(people)
  }
}

// Puts `first` at the front, and after each shot, the best of those that are left.
fn starting_with(lineup: Lineup, first: Group, wanted: [Group]) -> List<Group> {
  claim result.size > 0 and identical(result[0], first)
  claim is_in_order(lineup, result)
  claim every people in wanted { result.has(people) }
  claim every people in result { identical(people, first) or is_among(people, wanted) }
  claim every i in 0..result.size {
    every j in 0..i { result[i] != result[j] }
  }

  var left: List<Group> = wanted
  var ordered = List<Group>(), upcoming = first
  loop {
    decreases left.size + if ordered.is_empty() { 1 } else { 0 }
    invariant ordered.is_empty() or is_among(upcoming, left)

    // Each shot that's placed beats those placed after it, and all that are left.
    invariant is_in_order(lineup, ordered)
    invariant every i in 1..ordered.size {
      every other in left { may_precede(lineup, ordered[i - 1], ordered[i], other) }
    }

    invariant ordered.is_empty() or every other in left {
      may_precede(lineup, ordered[ordered.size - 1], upcoming, other)
    }

    invariant every people in wanted { ordered.has(people) or is_among(people, left) }
    invariant every people in left { is_among(people, wanted) }
    invariant every done in ordered {
      every people in left { people != done }
    }

    cross_off(edit left, upcoming)
    ordered.push(upcoming)
    upcoming = best_after(lineup, upcoming, left) else return ordered
  }
}

fn cross_off(edit left: List<Group>, done: Group) {
  claim left.size <= (old left).size - if is_among(done, old left) { 1 } else { 0 }
  claim every people in left { people != done and is_among(people, old left) }
  claim every people in old left { done == people or is_among(people, left) }

  left.retain(people => people != done)
}

fn best_after(lineup: Lineup, previous: Group, left: [Group]) -> Group? {
  claim if result is some(people) { is_among(people, left) } else { left.is_empty() }
  claim if result is some(people) {
    every other in left { may_precede(lineup, previous, people, other) }
  }

  ready = left.filter(people => lineup.are_here(people))
  best(lineup, previous, if ready.is_empty() { left } else { ready })
}

// Unlike `has`, this lets a proof use one group in place of the other.
spec fn is_among(people: Group, groups: [Group]) -> Bool {
  any it in groups { identical(it, people) }
}
