// What the photographer does on the day. In each of these, `id` is the sitting's. A call that can
// change “Up next” returns what it did, so that its page can tell that from someone else's change.
import calls { Seen }
import server/backend { User }
import ./access
import ./board { Shot }
import ./forecast { Forecast }
import ./lineup { Group, Lineup, Progress, shot_has_changed }
import ./saving { change_lineup }
import ./state { State }
import ./up_next_changes { UpNextChange }

export mutation set_here(
  user: User,
  edit db: State,
  id: Text,
  relative_id: Int,
  is_here: Bool,
) -> UpNextChange {
  change_lineup(edit db, user, id, :direct, family => family.set_here(relative_id, is_here)).up_next
}

// This goes by the saved requests and not by what the screen showed. If one of these people is
// still needed, none of them is sent.
export mutation send_home(user: User, edit db: State, id: Text, relative_ids: List<Int>) {
  _ = change_lineup(edit db, user, id, :direct, family => {
    for relative_id in Set.of(relative_ids) { family.send_home(relative_id) }
  })
}

export mutation call_back(user: User, edit db: State, id: Text, relative_id: Int) {
  _ = change_lineup(edit db, user, id, :direct, family => family.call_back(relative_id))
}

export query forecast_without(user: User, db: State, id: Text, relative_id: Int) -> Forecast {
  forecast.without(access.open(db, user, id, :direct).sitting.lineup, relative_id)
}

export mutation leave_out(
  user: User,
  edit db: State,
  id: Text,
  seen: Seen<Forecast>,
) -> UpNextChange {
  change_lineup(edit db, user, id, :direct, family => {
    seen.check_unchanged(
      forecast.without(family, seen.value.relative_id),
      message: "That wasn't saved, because this list has changed. Please check it and try again.",
    )
    family.leave_out(seen.value.relative_id)
  }).up_next
}

export mutation count_in(user: User, edit db: State, id: Text, relative_id: Int) -> UpNextChange {
  change_lineup(edit db, user, id, :direct, family => family.count_in(relative_id)).up_next
}

// `number` is the one to pass to `undo_take`. Pages that are already open read `shift` by that
// name.
pub data Taken { number: Int, shift: UpNextChange }

export mutation mark_taken(user: User, edit db: State, id: Text, seen: Seen<Shot>) -> Taken {
  saved = change_lineup(edit db, user, id, :direct, family => {
    people = people_if_unchanged(family, seen)
    family.mark_taken(people)
  })

  Taken { number: saved.outcome, shift: saved.up_next }
}

export mutation undo_take(
  user: User,
  edit db: State,
  id: Text,
  people: List<Int>,
  number: Int,
) -> UpNextChange {
  change_lineup(edit db, user, id, :direct, family => {
    family.undo_take(Set.of(people), number)
  }).up_next
}

export mutation skip(user: User, edit db: State, id: Text, seen: Seen<Shot>) -> UpNextChange {
  change_lineup(edit db, user, id, :direct, family => {
    people = people_if_unchanged(family, seen)
    family.skip(people)
  }).up_next
}

export mutation put_back(
  user: User,
  edit db: State,
  id: Text,
  people: List<Int>,
  from: Progress,
) -> UpNextChange {
  change_lineup(edit db, user, id, :direct, family => family.put_back(Set.of(people), from)).up_next
}

export mutation pick(user: User, edit db: State, id: Text, people: List<Int>?) -> UpNextChange {
  change_lineup(edit db, user, id, :direct, family => {
    family.pick(people.map(ids => Set.of(ids)))
  }).up_next
}

// A request that has just joined a shot mustn't be taken or skipped unread.
fn people_if_unchanged(family: Lineup, seen: Seen<Shot>) -> Group {
  people = Set.of(seen.value.people)
  seen.check_unchanged(board.shot(family, people), message: shot_has_changed)
  people
}
