// When things would happen, if a session started on time and kept its pace.
import time { TimeOfDay }
import ../../src/board { Board }
import ../../src/booking { Booking }
import ./names { people_with }

fn length(details: Booking, shot_count: Int) -> Duration {
  1m * (details.minutes_per_shot * shot_count)
}

pub fn time_after(details: Booking, shot_count: Int) -> TimeOfDay {
  details.starts_at.plus(length(details, shot_count))
}

// An early leaver whose last shot would end too late.
pub data Overrun { key name: Text, leaves_at: TimeOfDay, finishes_at: TimeOfDay }

pub fn overruns(session: Board) -> List<Overrun> {
  details = session.summary.booking
  var found = List<Overrun>()
  for i, step in session.steps {
    for person in people_with(session, step.finished) {
      leaves_at = person.profile.leaves_at else continue

      // This compares lengths of time, since a time of day starts again at midnight.
      can_stay_ms = leaves_at.ms_since_midnight() - details.starts_at.ms_since_midnight()
      if length(details, i + 1).ms() <= can_stay_ms { continue }
      finishes_at = time_after(details, i + 1)
      found.push(Overrun { name: person.profile.name, leaves_at, finishes_at })
    }
  }

  found
}
