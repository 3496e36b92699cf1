// What a session is called, and when it is.
import time

// A form shows the message that follows each `where`.
pub type Title = Text
  where not it.is_blank() and it.char_count() <= 80, "Enter a title of up to 80 characters."

pub type Pace = Int where 1 <= it <= 30, "Allow from 1 to 30 minutes."

pub data Booking {
  title: Title,
  date: time.Date,
  starts_at: time.TimeOfDay,
  minutes_per_shot: Pace = 3,
}

// The server doesn't know the studio's time zone, so a day has passed once it's over everywhere.
pub fn has_passed(date: time.Date, now: Moment) -> Bool { date < time.date(now - 12h) }
