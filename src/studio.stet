// What the photographer does on the day. In each of these, `id` is the sitting's.
import calls { Seen }
import server/backend { User }
import ./access
import ./board { Shot }
import ./forecast { Forecast }
import ./lineup { Group, Lineup, Progress }
import ./state { State }

export mutation set_here(user: User, edit db: State, id: Text, relative_id: Int, is_here: Bool) {
  access.change_lineup(edit db, user, id, :direct, family => family.set_here(relative_id, is_here))
}

// This goes by the saved requests and not by what the screen showed. If one of these people is
// still needed, none of them is sent.
export mutation send_home(user: User, edit db: State, id: Text, relative_ids: List<Int>) {
  access.change_lineup(edit db, user, id, :direct, family => {
    for relative_id in Set.of(relative_ids) { family.send_home(relative_id) }
  })
}

export mutation call_back(user: User, edit db: State, id: Text, relative_id: Int) {
  access.change_lineup(edit db, user, id, :direct, family => family.call_back(relative_id))
}

export query forecast_without(user: User, db: State, id: Text, relative_id: Int) -> Forecast {
  forecast.without(access.open(db, user, id, :direct).sitting.lineup, relative_id)
}

export mutation leave_out(user: User, edit db: State, id: Text, seen: Seen<Forecast>) {
  access.change_lineup(edit db, user, id, :direct, family => {
    seen.check_unchanged(
      forecast.without(family, seen.value.relative_id),
      message: "That wasn't saved, because this list has changed. Please check it and try again.",
    )
    family.leave_out(seen.value.relative_id)
  })
}

export mutation count_in(user: User, edit db: State, id: Text, relative_id: Int) {
  access.change_lineup(edit db, user, id, :direct, family => family.count_in(relative_id))
}

// Returns the number to pass to `undo_take`.
export mutation mark_taken(user: User, edit db: State, id: Text, seen: Seen<Shot>) -> Int {
  access.change_lineup(edit db, user, id, :direct, family => {
    people = people_if_unchanged(family, seen)
    family.mark_taken(people)
  })
}

// The page wouldn't count a take from the queue as the photographer's own change to another
// `Seen<Shot>`, and would stop their next press. So “Up next” decides on a type of its own.
pub data Spotlit { shot: Shot }

export mutation mark_next_taken(user: User, edit db: State, id: Text, seen: Seen<Spotlit>) -> Int {
  mark_taken(user, edit db, id, Seen.of(seen.value.shot))
}

export mutation undo_take(user: User, edit db: State, id: Text, people: List<Int>, number: Int) {
  access.change_lineup(edit db, user, id, :direct, family => {
    family.undo_take(Set.of(people), number)
  })
}

export mutation skip(user: User, edit db: State, id: Text, seen: Seen<Shot>) {
  access.change_lineup(edit db, user, id, :direct, family => {
    people = people_if_unchanged(family, seen)
    family.skip(people)
  })
}

export mutation put_back(user: User, edit db: State, id: Text, people: List<Int>, from: Progress) {
  access.change_lineup(edit db, user, id, :direct, family => family.put_back(Set.of(people), from))
}

export mutation pick(user: User, edit db: State, id: Text, people: List<Int>?) {
  access.change_lineup(edit db, user, id, :direct, family => {
    family.pick(people.map(ids => Set.of(ids)))
  })
}

// A request that has just joined a shot mustn't be taken or skipped unread.
fn people_if_unchanged(family: Lineup, seen: Seen<Shot>) -> Group {
  people = Set.of(seen.value.people)
  seen.check_unchanged(
    board.shot(family, people),
    message: "That shot has changed since you saw it.",
  )
  people
}
