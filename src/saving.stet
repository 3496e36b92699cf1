// The one way in which a mutation changes a saved lineup, so that none can skip the permission or
// leave a change to “Up next” uncounted.
import calls
import server/backend { User }
import ./access { Action }
import ./lineup { Lineup }
import ./state { State }
import ./up_next_changes { UpNextChange }

// `outcome` is what the change returned, and `up_next` is what it did to “Up next”.
pub data Saved<T> { outcome: T, up_next: UpNextChange }

// Opens a sitting for `action`, and saves what `change` does to its lineup.
pub fn change_lineup<T>(
  edit db: State,
  user: User,
  id: Str,
  action: Action,
  change: fn(edit Lineup) -> T fails calls.CallError,
) -> Saved<T> {
  var opened = access.open(db, user, id, action)
  was_next = up_next_changes.next_shot(opened.sitting.lineup)
  outcome = change(edit opened.sitting.lineup)
  up_next = up_next_changes.record(edit opened.sitting, was_next)
  opened.save(edit db)
  Saved { outcome, up_next }
}
