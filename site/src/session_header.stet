// The top of each of a session's screens.
import locale
import ../../src/board { Board }
import ../../src/booking { Booking }

pub fn when(details: Booking) -> Text {
  "{locale.date(details.date, :full)} at {locale.time(details.starts_at)}"
}

pub view SessionHeader(session: Board) {
  live details = session.summary.booking

  <title>{@details.title}</title>
  <header class="session-header">
    <hgroup>
      <h1>{@details.title}</h1>
      <p>"{when(@details)} · for {session.summary.customer}"</p>
    </hgroup>
  </header>
}
