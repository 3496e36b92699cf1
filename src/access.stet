// Who may do what. Queries and mutations get their sittings from these functions, and don't test
// the user themselves.
import calls
import server/backend { User }
import server/private_rows { Private }
import ./roles { Role }
import ./state { Sitting, State }

// To `plan` is to change the booking or the lists, and to `direct` is to run things at the studio.
pub type Action = see | plan | direct | delete

// Returns why someone who can see a sitting may not do `action` to it, or none if they may.
table refusal(action: Action, role: Role, is_owner: Bool) -> Str? {
  :see or :plan | _         | _    => none
  :direct       | :customer | _    => "Only the photographer can do that."
  :direct       | _         | _    => none
  :delete       | :admin    | _    => none
  :delete       | _         | true => none
  :delete       | _         | _    => "Only its customer or an admin can delete a session."
}

// The page asks this too, so that it offers only what the server would allow.
pub fn may(user: User, owner: Str, action: Action) -> Bool {
  refusal(action, roles.with_rank(user.role), is_owner: owner == user.id) is none
}

fn sees_every_sitting(user: User) -> Bool { user.role >= Role.photographer.rank() }

// A copy of a sitting, with what's needed to save it again.
pub data Opened { id: Text, owner: Text, sitting: Sitting }

// Returns the sitting if `user` may do `action` to it. A stranger can't tell that it exists.
pub fn open(db: State, user: User, id: Str, action: Action) -> Opened {
  // A customer opens only her own sittings, and never to direct one.
  claim if succeeds and user.role < Role.photographer.rank() {
    db.sittings.row(id)?.owner == user.id and action is not :direct
  }

  // Nobody is refused their own part, and only its customer or an admin opens one to delete it.
  claim succeeds
    == (db.sittings.row(id) is some(row) and match action {
      :see | :plan => row.owner == user.id or user.role >= Role.photographer.rank()
      :direct => user.role >= Role.photographer.rank()
      :delete => row.owner == user.id or user.role >= Role.admin.rank()
    })

  missing = calls.not_found("That session doesn't exist, or has been deleted.")
  stored = db.sittings.get(id) else fail missing
  is_owner = stored.owner == user.id
  if not is_owner and not sees_every_sitting(user) { fail missing }
  if refusal(action, roles.with_rank(user.role), is_owner) is some(reason) {
    fail calls.forbidden(reason)
  }

  sitting = stored.read(private_rows.read_as(stored.owner)) else never
  Opened { id, owner: stored.owner, sitting }
}

// Returns the id of every sitting that `user` may see. Open them one at a time, since copies of all
// of them may not fit in a request's memory.
pub fn visible_ids(db: State, user: User) -> List<Text> {
  if sees_every_sitting(user) {
    db.sittings.all().keys()
  } else {
    db.sittings.all_with_key(it => it.owner, user.id).keys()
  }
}

pub fn Opened.save(self, edit db: State) { db.sittings.put(@id, Private(@owner, @sitting)) }
