// Who moves for each shot in the running order.
import time
import ./lineup { Group, Lineup }
import ./order

// Each list has relatives' ids, in order.
pub data Changeover { step_in: List<Int>, stay: List<Int>, step_out: List<Int> }

pub data Step {
  key people: List<Int>,
  changeover: Changeover,
  missing: List<Int>,   // who isn't here
  finished: List<Int>,  // whose last shot this is
}

pub type Reason = picked | early_leaver(name: Text, leaves_at: time.TimeOfDay) | fewest_moves
pub data UpNext { step: Step, reason: Reason }

// Returns none while no shot has all of its people.
pub fn up_next(family: Lineup, steps: [Step]) -> UpNext? {
  claim result?.step.people == order.next(family).map(people => ids(people))

  people = try order.next(family)
  step = steps.first_where(it => it.people == ids(people)) else panic("the next shot is wanted")
  UpNext { step, reason: reason_for(family, people) }
}

fn reason_for(family: Lineup, people: Group) -> Reason {
  if family.picked == people { return :picked }
  leavers = ids(people).filter_map(id => {
    profile = try family.relatives.get(id)?.profile
    some((Text(profile.name), try profile.leaves_at))
  })

  (name, leaves_at) = leavers.min_by(((_, at)) => at) else return :fewest_moves
  :early_leaver(name, leaves_at)
}

pub fn all(family: Lineup) -> List<Step> {
  ordered = order.running_order(family)
  List.filled_by(ordered.size, i => {
    people = ids(ordered[i])
    Step {
      people,
      changeover: changeover(if i == 0 { family.on_set } else { ordered[i - 1] }, ordered[i]),
      missing: people.filter(id => not family.is_here(id)),
      finished: people.filter(id => not ordered[i + 1..].any(later => later.has(id))),
    }
  })
}

fn changeover(from: Group, to: Group) -> Changeover {
  // Once people have stepped out and in as they're told, just those in the shot are on the set.
  claim every id: Int {
    to.has(id) == ((from.has(id) and not result.step_out.has(id)) or result.step_in.has(id))
  }

  Changeover {
    step_in: ids(to.difference(from)),
    stay: ids(to.intersection(from)),
    step_out: ids(from.difference(to)),
  }
}

fn ids(people: Group) -> List<Int> {
  claim result.size == people.size and every id: Int { result.has(id) == people.has(id) }

  people.keys().sorted()
}
