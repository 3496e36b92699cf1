// The top of each of a session's screens.
import icons { Icon }
import locale
import ../../src/board { Board }
import ../../src/booking { Booking }

pub fn when(details: Booking) -> Text {
  "{locale.date(details.date, :full)} at {locale.time(details.starts_at)}"
}

pub type Screen = plan | order | studio

pub view SessionHeader(session: Board, screen: Screen) {
  live id = session.summary.id
  live details = session.summary.booking

  <title>{@details.title}</title>
  <header class="session-header">
    <hgroup>
      <h1>{@details.title}</h1>
      <p>"{when(@details)} · for {session.summary.customer}"</p>
    </hgroup>
  </header>
  <nav class="session-nav" aria-label="Session">
    <a href="/sessions/{@id}" aria-current={if screen is :plan { "page" }}>
      <Icon name={icons.users}/>"Plan"
    </a>
    <a href="/sessions/{@id}/order" aria-current={if screen is :order { "page" }}>
      <Icon name={icons.list_ordered}/>"Running order"
    </a>
    <a href="/sessions/{@id}/studio" aria-current={if screen is :studio { "page" }}>
      <Icon name={icons.camera}/>"At the studio"
    </a>
  </nav>
}
