// Asking for photographs. In each of these, `id` is the sitting's.
import calls { Edit, Seen }
import server/backend { User }
import ./booking { Title }
import ./lineup { Lineup }
import ./saving { change_lineup }
import ./shots
import ./state { State }

// What a request's form holds.
pub data Wish { title: Title, people: List<Int> = [] }

// A request for the same people as an earlier one is `merged` with it. If that shot had been taken
// or skipped, it's `wanted_again`.
pub type Outcome = new_shot | merged | wanted_again

export mutation add(user: User, edit db: State, id: Text, wish: Wish) -> Outcome {
  people = Set.of(wish.people)
  change_lineup(edit db, user, id, :plan, family => {
    outcome = outcome_of(shots.groups(family).has(people), family.is_wanted(people))
    _ = family.add_request(wish.title, people)
    outcome
  }).outcome
}

table outcome_of(was_listed: Bool, was_wanted: Bool) -> Outcome {
  false | _     => :new_shot
  true  | true  => :merged
  true  | false => :wanted_again
}

export mutation update(
  user: User,
  edit db: State,
  id: Text,
  request_id: Int,
  change: Edit<Wish>,
) -> Wish {
  change_lineup(edit db, user, id, :plan, family => {
    wish = change.over(saved_wish(family, request_id))
    family.edit_request(request_id, wish.title, Set.of(wish.people))
    saved_wish(family, request_id)
  }).outcome
}

export mutation remove(user: User, edit db: State, id: Text, request_id: Int, seen: Seen<Wish>) {
  _ = change_lineup(edit db, user, id, :plan, family => {
    seen.check_unchanged(saved_wish(family, request_id))
    family.remove_request(request_id)
  })
}

fn saved_wish(family: Lineup, request_id: Int) -> Wish {
  request = family.request(request_id)
  Wish { title: request.title, people: request.asked_for().keys().sorted() }
}
