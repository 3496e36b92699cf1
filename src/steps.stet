// Who moves for each shot in the running order.
import time
import ./lineup { Group, Lineup }
import ./order

// Each list has relatives' ids, in order.
pub data Changeover { step_in: List<Int>, stay: List<Int>, step_out: List<Int> }

pub data Step {
  key people: List<Int>,
  changeover: Changeover,
  missing: List<Int>,   // who isn't here
  finished: List<Int>,  // whose last shot this is
}

pub type Reason = picked | early_leaver(name: Text, leaves_at: time.TimeOfDay) | fewest_moves
pub data UpNext { step: Step, reason: Reason }

// Returns none while no shot has all of its people.
pub fn up_next(family: Lineup, steps: [Step]) -> UpNext? {
  proved require identical(steps, all(family))
  claim result?.step.people == order.next(family).map(people => ids(people))
  claim if result is some(shown) {
    identical(shown.step, steps[0])
      and leads(shown.step.changeover, ids(family.on_set), shown.step.people)
  }

  // “Last shot for” names just those in it whom no other wanted shot needs.
  claim if result is some(shown) and order.next(family) is some(people) {
    every id: Int {
      shown.step.finished.has(id)
        == (people.has(id) and every _, request in family.requests {
          request.progress is not :wanted or not request.people.has(id) or request.people == people
        })
    }
  }

  people = try order.next(family)
  step = steps.first_where(it => it.people == ids(people)) else panic("the next shot is wanted")

  // Whoever isn't finished is in a later shot, which some request for other people still wants.
  spec ordered = order.running_order(family)
  prove every later in 1..ordered.size {
    every _, request in family.requests {
      if request.people == ordered[later] {
        request.people != people and lists(steps[later].people, request.people)
      }
    }
  }

  prove every later in 1..steps.size {
    every id in steps[later].people {
      any _, request in family.requests {
        request.progress is :wanted and request.people.has(id) and request.people != people
      }
    }
  }

  UpNext { step, reason: reason_for(family, people) }
}

// The shot that's shown can be taken, and of its people, just those who were told that it's their
// last are then free to go. This is here to be proved, and nothing calls it.
pub fn last_shot_frees(edit family: Lineup, id: Int) -> Bool fails nothing {
  claim result

  people = order.next(family) else return true
  shown = up_next(family, all(family)) else return false
  _ = family.mark_taken(people) catch _ { return false }
  shown.step.finished.has(id) == (people.has(id) and family.is_free_to_go(id))
}

fn reason_for(family: Lineup, people: Group) -> Reason {
  if family.picked == people { return :picked }
  leavers = ids(people).filter_map(id => {
    profile = try family.relatives.get(id)?.profile
    some((Text(profile.name), try profile.leaves_at))
  })

  (name, leaves_at) = leavers.min_by(((_, at)) => at) else return :fewest_moves
  :early_leaver(name, leaves_at)
}

pub fn all(family: Lineup) -> List<Step> {
  claim result.size == order.running_order(family).size
  claim every i, people in order.running_order(family) { result[i].people == ids(people) }

  // Each shot's cues lead to it from the shot before, or for the first, from the set as it is.
  claim every i, step in result {
    leads(
      step.changeover,
      if i == 0 { ids(family.on_set) } else { result[i - 1].people },
      step.people,
    )
  }

  // “Waiting for” names just those in the shot who aren't here.
  claim every step in result {
    every id: Int {
      step.missing.has(id) == (step.people.has(id) and family.relatives.get(id)?.presence != :here)
    }
  }

  // “Then free to go” names just those in the shot who are in no later one.
  claim every i, step in result {
    every id: Int {
      step.finished.has(id)
        == (step.people.has(id)
          and every later in i + 1..result.size { not result[later].people.has(id) })
    }
  }

  // Nobody is told that they can go before they've been in every photograph that's wanted of them.
  claim every i, step in result {
    every _, request in family.requests {
      if request.progress is :wanted and any id in step.finished { request.people.has(id) } {
        any done in 0..=i { lists(result[done].people, request.people) }
      }
    }
  }

  ordered = order.running_order(family)
  listed = List.filled_by(ordered.size, i => {
    people = ids(ordered[i])
    Step {
      people,
      changeover: changeover(if i == 0 { family.on_set } else { ordered[i - 1] }, ordered[i]),
      missing: people.filter(id => not family.is_here(id)),
      finished: finished_at(ordered, i),
    }
  })

  // Every wanted request has its step.
  prove every i in 0..ordered.size { lists(listed[i].people, ordered[i]) }
  prove every _, request in family.requests {
    every i in 0..ordered.size {
      if ordered[i] == request.people { lists(listed[i].people, request.people) }
    }
  }

  prove every _, request in family.requests {
    if request.progress is :wanted {
      any i in 0..ordered.size { lists(listed[i].people, request.people) }
    }
  }

  listed
}

fn finished_at(ordered: [Group], at: Int) -> List<Int> {
  require 0 <= at < ordered.size
  claim every id: Int {
    result.has(id)
      == (ordered[at].has(id)
        and every later in at + 1..ordered.size { not ordered[later].has(id) })
  }

  ids(ordered[at]).filter(id => not ordered[at + 1..].any(later => later.has(id)))
}

// Says that whoever is in both groups stays, and that only the rest of them move.
spec fn leads(cues: Changeover, from: [Int], to: [Int]) -> Bool {
  every id: Int {
    cues.step_in.has(id) == (to.has(id) and not from.has(id))
      and cues.stay.has(id) == (to.has(id) and from.has(id))
      and cues.step_out.has(id) == (from.has(id) and not to.has(id))
  }
}

fn changeover(from: Group, to: Group) -> Changeover {
  claim leads(result, ids(from), ids(to))

  // The moves that the order is chosen by are the ones that people are told to make.
  claim result.step_in.size + result.step_out.size == order.moves(from, to)

  // Once people have stepped out and in as they're told, just those in the shot are on the set.
  claim every id: Int {
    to.has(id) == ((from.has(id) and not result.step_out.has(id)) or result.step_in.has(id))
  }

  // Sorting a group doesn't change how many of it move.
  proof permutation_filter(ids(to), to.keys(), id => not from.has(id))
  proof permutation_filter(ids(from), from.keys(), id => not to.has(id))
  prove ids(to).filter(id => not from.has(id)).size == to.keys().count(id => not from.has(id))

  Changeover {
    step_in: ids(to).filter(id => not from.has(id)),
    stay: ids(to).filter(id => from.has(id)),
    step_out: ids(from).filter(id => not to.has(id)),
  }
}

spec fn lists(listed: [Int], people: Group) -> Bool {
  every id: Int { listed.has(id) == people.has(id) }
}

fn ids(people: Group) -> List<Int> {
  claim is_permutation(result, people.keys())
  claim lists(result, people)

  people.keys().sorted()
}
