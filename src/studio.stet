// What the photographer does on the day. In each of these, `id` is the sitting's.
import calls { Seen }
import server/backend { User }
import ./access
import ./board { Shot }
import ./forecast { Forecast }
import ./lineup { Group, Lineup, Progress, shot_has_changed }
import ./shifts { Shift }
import ./state { State }

export mutation set_here(
  user: User,
  edit db: State,
  id: Text,
  relative_id: Int,
  is_here: Bool,
) -> Shift {
  direct(edit db, user, id, family => family.set_here(relative_id, is_here))
}

// This goes by the saved requests and not by what the screen showed. If one of these people is
// still needed, none of them is sent.
export mutation send_home(user: User, edit db: State, id: Text, relative_ids: List<Int>) {
  access.change_lineup(edit db, user, id, :direct, family => {
    for relative_id in Set.of(relative_ids) { family.send_home(relative_id) }
  })
}

export mutation call_back(user: User, edit db: State, id: Text, relative_id: Int) {
  access.change_lineup(edit db, user, id, :direct, family => family.call_back(relative_id))
}

export query forecast_without(user: User, db: State, id: Text, relative_id: Int) -> Forecast {
  forecast.without(access.open(db, user, id, :direct).sitting.lineup, relative_id)
}

export mutation leave_out(user: User, edit db: State, id: Text, seen: Seen<Forecast>) -> Shift {
  direct(edit db, user, id, family => {
    seen.check_unchanged(
      forecast.without(family, seen.value.relative_id),
      message: "That wasn't saved, because this list has changed. Please check it and try again.",
    )
    family.leave_out(seen.value.relative_id)
  })
}

export mutation count_in(user: User, edit db: State, id: Text, relative_id: Int) -> Shift {
  direct(edit db, user, id, family => family.count_in(relative_id))
}

// `number` is the one to pass to `undo_take`.
pub data Taken { number: Int, shift: Shift }

export mutation mark_taken(user: User, edit db: State, id: Text, seen: Seen<Shot>) -> Taken {
  (number, shift) = access.shift_lineup(edit db, user, id, :direct, family => {
    people = people_if_unchanged(family, seen)
    family.mark_taken(people)
  })

  Taken { number, shift }
}

export mutation undo_take(
  user: User,
  edit db: State,
  id: Text,
  people: List<Int>,
  number: Int,
) -> Shift {
  direct(edit db, user, id, family => { family.undo_take(Set.of(people), number) })
}

export mutation skip(user: User, edit db: State, id: Text, seen: Seen<Shot>) -> Shift {
  direct(edit db, user, id, family => {
    people = people_if_unchanged(family, seen)
    family.skip(people)
  })
}

export mutation put_back(
  user: User,
  edit db: State,
  id: Text,
  people: List<Int>,
  from: Progress,
) -> Shift {
  direct(edit db, user, id, family => family.put_back(Set.of(people), from))
}

export mutation pick(user: User, edit db: State, id: Text, people: List<Int>?) -> Shift {
  direct(edit db, user, id, family => { family.pick(people.map(ids => Set.of(ids))) })
}

// For a call that can change “Up next”, so that its page can tell that from someone else's change.
fn direct(
  edit db: State,
  user: User,
  id: Str,
  change: fn(edit Lineup) fails calls.CallError,
) -> Shift {
  access.shift_lineup(edit db, user, id, :direct, change).1
}

// A request that has just joined a shot mustn't be taken or skipped unread.
fn people_if_unchanged(family: Lineup, seen: Seen<Shot>) -> Group {
  people = Set.of(seen.value.people)
  seen.check_unchanged(board.shot(family, people), message: shot_has_changed)
  people
}
