// Changing a sitting's list of relatives. In each of these, `id` is the sitting's.
import calls { Edit, Seen }
import server/backend { User }
import ./access
import ./board { Person }
import ./booking { Title }
import ./lineup { Profile }
import ./saving { change_lineup }
import ./state { State }

// Returns the relative's id.
export mutation add(user: User, edit db: State, id: Text, profile: Profile) -> Int {
  change_lineup(edit db, user, id, :plan, family => family.add_relative(profile)).outcome
}

// Adds them to their household's photographs too, and returns the titles of those.
export mutation add_with_household(
  user: User,
  edit db: State,
  id: Text,
  profile: Profile,
) -> List<Title> {
  // The reply has the title of each saved request that names the new relative, and no other.
  claim if succeeds
      and access.open(old db, user, id, :plan) returns was
      and access.open(db, user, id, :plan) returns now {
    any relative_id, relative in now.sitting.lineup.relatives {
      not was.sitting.lineup.relatives.has(relative_id)
        and relative.profile == profile
        and result == now.sitting.lineup.requests.values()
          .filter(it => it.names(relative_id))
          .map(it => it.title)
    }
  }

  (new_id, titles) = change_lineup(edit db, user, id, :plan, family => {
    relative_id = family.add_with_household(profile)
    (relative_id, family.titles_naming(relative_id))
  }).outcome

  prove if access.open(db, user, id, :plan) returns now {
    now.sitting.lineup.relatives.get(new_id)?.profile == profile
  }

  titles
}

export mutation update(
  user: User,
  edit db: State,
  id: Text,
  relative_id: Int,
  change: Edit<Profile>,
) -> Profile {
  change_lineup(edit db, user, id, :plan, family => {
    profile = change.over(family.relative(relative_id).profile)
    family.edit_relative(relative_id, profile)
    profile
  }).outcome
}

export mutation remove(user: User, edit db: State, id: Text, seen: Seen<Person>) {
  _ = change_lineup(edit db, user, id, :plan, family => {
    seen.check_unchanged(board.person(family, board.all_shots(family), seen.value.id))
    family.remove_relative(seen.value.id)
  })
}
