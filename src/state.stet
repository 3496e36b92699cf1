// What the server saves, and the rules that it follows. Rows are held in memory, and each change is
// synced to a log on disk before the reply is sent.
import server/members
import server/private_rows { Private }
import server/saved_state
import server/store
import ./booking { Booking }
import ./lineup { Lineup }
import ./roles { Role }

// A form shows the message that follows each `where`.
pub type UserName = Text
  where not it.is_blank() and it.char_count() <= 100, "Enter a name of up to 100 characters."

// One family's visit to the studio. The page calls it a session, but on the server that word means
// being signed in.
pub data Sitting {
  booking: Booking,
  lineup: Lineup = Lineup(),
  up_next_version: Int = 0,  // It goes up with each change to the shot that's up next.
}

pub data SittingIndexes { owner: store.Index<Text> }

pub SittingIndexes is store.Indexes<Text, Private<Sitting>> {
  fn add_keys(edit self, _id: Text, stored: Private<Sitting>) { @owner.add(stored.owner) }
}

pub type State {
  // By user id. Show these to others, and not email addresses.
  pub names: store.Table<Text, UserName> = store.Table(),

  // By user id, the id of whoever last invited them. Earlier releases didn't save that.
  pub inviters: store.Table<Text, Text> = store.Table(),

  // By id. Each belongs to the customer who booked it.
  pub sittings: store.Table<Text, Private<Sitting>, store.InMemory, SittingIndexes> = store.Table(),
}

pub State is store.Tables

pub const database = saved_state.Database<State>.new()

// Users sign in with an email address that they've shown is theirs. Their session is in a cookie.
pub const store_options: saved_state.Options = saved_state.Options {
  members: members.Options {
    token_transport: :cookie,
    names: :confirmed_emails,
    // So that an admin who leaves can be removed by another. Any admin can then demote or disable
    // the rest.
    top_role: Role.admin.rank(),
  },
}

pub State is saved_state.Stored {
  keeps_members = true
  keeps_jobs = true
  staff_role = Role.photographer.rank()  // The lowest rank for an export that takes `Staff`.

  // This runs after every change, whichever mutation, job or sign-up made it. If a rule is broken,
  // nothing is saved.
  fn rules(before: State, after: State, edit tx: saved_state.Tx) {
    State { names, inviters, sittings } = after

    is_photographer = tx.role >= Role.photographer.rank()

    only_own_name = names.all_changes(before.names, (member_id, _, _) => member_id == tx.user_id)
    tx.guard_rule("only staff can set someone else's name", only_own_name or is_photographer)

    only_own_invitations = inviters.all_changes(before.inviters, (_, _, inviter) => {
      is_photographer and (inviter is none or inviter == tx.user_id)
    })

    tx.guard_rule("staff send invitations only as themselves", only_own_invitations)

    only_own = sittings.all_old_rows(before.sittings, stored => stored.owner == tx.user_id)
    tx.guard_rule("a customer changes only her own sessions", only_own or is_photographer)

    keeps_owner = sittings.all_changes(before.sittings, (_, was, now) => {
      now is not some(stored) or stored.owner == (was?.owner else tx.user_id)
    })

    tx.guard_rule("a session belongs to whoever booked it", keeps_owner)

    only_plans = is_photographer or sittings.all_changes(before.sittings, (_, was, now) => {
      new_row = now else return true
      reader = private_rows.read_as(new_row.owner)
      new_sitting = new_row.read(reader) else return false
      old_row = was else return is_just_planning(Lineup(), new_sitting.lineup)
      old_sitting = old_row.read(reader) else return false
      is_just_planning(old_sitting.lineup, new_sitting.lineup)
    })

    tx.guard_rule("only a photographer records what happens at the studio", only_plans)
  }
}

// ## What a customer's save may do
// This is a second check on the lineup's methods, so it calls none of them.

fn is_just_planning(was: Lineup, now: Lineup) -> Bool {
  keeps_the_set(was, now)
    and keeps_what_undo_needs(was, now)
    and keeps_the_pick(was, now)
    and keeps_who_is_here(was, now)
    and takes_and_skips_nothing(was, now)
    and forges_no_earlier_picture(was, now)
    and keeps_taken_requests(was, now)
}

fn keeps_the_set(was: Lineup, now: Lineup) -> Bool { now.on_set == was.on_set }

fn keeps_what_undo_needs(was: Lineup, now: Lineup) -> Bool { now.takes == was.takes }

// She may end only a pick that has lapsed.
fn keeps_the_pick(was: Lineup, now: Lineup) -> Bool {
  now.picked == was.picked or (now.picked is none and has_pick_lapsed(was, now))
}

// Returns whether no wanted request names just the picked people, before the change or after it.
fn has_pick_lapsed(was: Lineup, now: Lineup) -> Bool {
  not was.requests.any((_, it) => it.progress is :wanted and was.picked == it.people)
    or not now.requests.any((_, it) => it.progress is :wanted and was.picked == it.people)
}

// Nobody is ticked, sent home, left out or counted in, and a new relative isn't here yet.
fn keeps_who_is_here(was: Lineup, now: Lineup) -> Bool {
  now.relatives.all((id, it) => it.presence == (was.relatives.get(id)?.presence else :expected))
}

// She may make a request wanted, or set it aside by taking off all who aren't left out.
fn takes_and_skips_nothing(was: Lineup, now: Lineup) -> Bool {
  now.requests.all((id, it) => {
    it.progress is :wanted | :set_aside(false) or was.requests.get(id)?.progress == it.progress
  })
}

// A request may lose its earlier picture. If it has one, that's the take that it had, with the same
// people in it, and its shot has gained nobody.
fn forges_no_earlier_picture(was: Lineup, now: Lineup) -> Bool {
  now.requests.all((id, it) => {
    if it.earlier_take is none { return true }
    earlier = was.requests.get(id) else return false
    earlier.earlier_take == it.earlier_take
      and it.people.all(person => earlier.people.has(person))
      and earlier.people.difference(earlier.earlier_without)
        == it.people.difference(it.earlier_without)
  })
}

fn keeps_taken_requests(was: Lineup, now: Lineup) -> Bool {
  was.requests.all((id, it) => it.progress is not :taken(_) or now.requests.get(id) == it)
}
