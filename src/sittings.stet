// Booking, listing, changing and deleting portrait sessions.
import calls { Edit, Seen }
import time
import server/backend { Now, Staff, Tx, User }
import server/private_rows { Private }
import ./access
import ./account
import ./booking { Booking, has_passed }
import ./sample
import ./shots
import ./state { Sitting, State }

const max_sittings = 50

// `shot_count` leaves out the shots that were skipped, and the requests that are set aside.
pub data Summary {
  key id: Text,
  booking: Booking,
  customer: Text,
  relative_count: Int,
  shot_count: Int,
  taken_count: Int,
}

pub fn summarize(db: State, opened: access.Opened) -> Summary {
  family = opened.sitting.lineup
  shot_count = shots.count_with(family, it => it is :wanted | :taken(_))
  Summary {
    id: opened.id,
    booking: opened.sitting.booking,
    customer: account.name_of(db, opened.owner),
    relative_count: family.relatives.size,
    shot_count,
    taken_count: shot_count - shots.count_with(family, it => it is :wanted),
  }
}

// Gives the earliest first.
export query list(user: User, db: State) -> List<Summary> {
  summaries = access.visible_ids(db, user).map(id => summarize(db, access.open(db, user, id, :see)))
  summaries.sorted_by(summary => (summary.booking.date, summary.booking.starts_at))
}

// Returns the new sitting's id.
export mutation book(user: User, edit db: State, edit tx: Tx, now: Now, details: Booking) -> Text {
  check_date(details.date, now)
  add(edit db, edit tx, Sitting { booking: details })
}

// The page says what day it is, since only it knows the studio's time zone.
export mutation add_sample(
  _: Staff,
  edit db: State,
  edit tx: Tx,
  now: Now,
  today: time.Date,
) -> Text {
  check_date(today, now)
  add(edit db, edit tx, sample.sitting(today))
}

export mutation update(
  user: User,
  edit db: State,
  now: Now,
  id: Text,
  change: Edit<Booking>,
) -> Booking {
  var opened = access.open(db, user, id, :plan)
  details = change.over(opened.sitting.booking)
  if details.date != opened.sitting.booking.date { check_date(details.date, now) }
  opened.sitting.booking = details
  opened.save(edit db)
  details
}

export mutation delete(user: User, edit db: State, seen: Seen<Summary>) {
  opened = access.open(db, user, seen.value.id, :delete)
  seen.check_unchanged(summarize(db, opened))
  db.sittings.remove(opened.id)
}

fn add(edit db: State, edit tx: Tx, take sitting: Sitting) -> Text {
  if db.sittings.count_by(it => it.owner, tx.user_id) >= max_sittings {
    fail calls.invalid("You can have up to {max_sittings} sessions. Delete an old one first.")
  }

  id = tx.new_id()
  db.sittings.insert(id, Private(tx.user_id, sitting))
  id
}

fn check_date(date: time.Date, now: Moment) {
  if has_passed(date, now) { fail calls.invalid("That day has passed.", field: "date") }
}
