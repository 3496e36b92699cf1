// Changing a sitting's list of relatives. In each of these, `id` is the sitting's.
import calls { Edit, Seen }
import server/backend { User }
import ./access
import ./board { Person }
import ./booking { Title }
import ./lineup { Profile }
import ./state { State }

// Returns the relative's id.
export mutation add(user: User, edit db: State, id: Text, profile: Profile) -> Int {
  access.change_lineup(edit db, user, id, :plan, family => family.add_relative(profile))
}

// Adds them to their household's photographs too, and returns the titles of those.
export mutation add_with_household(
  user: User,
  edit db: State,
  id: Text,
  profile: Profile,
) -> List<Title> {
  access.change_lineup(edit db, user, id, :plan, family => {
    relative_id = family.add_with_household(profile)
    family.titles_naming(relative_id)
  })
}

export mutation update(
  user: User,
  edit db: State,
  id: Text,
  relative_id: Int,
  change: Edit<Profile>,
) -> Profile {
  access.change_lineup(edit db, user, id, :plan, family => {
    profile = change.over(family.relative(relative_id).profile)
    family.edit_relative(relative_id, profile)
    profile
  })
}

export mutation remove(user: User, edit db: State, id: Text, seen: Seen<Person>) {
  access.change_lineup(edit db, user, id, :plan, family => {
    seen.check_unchanged(board.person(family, board.all_shots(family), seen.value.id))
    family.remove_relative(seen.value.id)
  })
}
