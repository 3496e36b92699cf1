// The top of each of a session's screens.
import calls
import icons { Icon }
import locale
import router
import widgets/dialog
import widgets/menus
import ../../src/board { Board }
import ../../src/booking { Booking }
import ../../src/sittings
import ./booking_forms { BookingEditor }

pub fn when(details: Booking) -> Text {
  "{locale.date(details.date, :full)} at {locale.time(details.starts_at)}"
}

pub type Screen = plan | order | studio

pub view SessionHeader(session: Board, screen: Screen) {
  live id = session.summary.id
  live details = session.summary.booking

  <title>{@details.title}</title>
  <header class="session-header">
    <hgroup>
      <h1>{@details.title}</h1>
      <p>"{when(@details)} · for {session.summary.customer}"</p>
    </hgroup>
    <SessionMenu session={session}/>
  </header>
  <nav class="session-nav" aria-label="Session">
    <a href="/sessions/{@id}" aria-current={if screen is :plan { "page" }}>
      <Icon name={icons.users}/>"Plan"
    </a>
    <a href="/sessions/{@id}/order" aria-current={if screen is :order { "page" }}>
      <Icon name={icons.list_ordered}/>"Running order"
    </a>
    <a href="/sessions/{@id}/studio" aria-current={if screen is :studio { "page" }}>
      <Icon name={icons.camera}/>"At the studio"
    </a>
  </nav>
}

view SessionMenu(session: Board) {
  live decision = calls.deciding_on(session.summary)
  var is_editing = false

  action delete() {
    skip if running

    is_sure = await dialog.confirm(
      "Delete “{session.summary.booking.title}”?",
      "Its lists of relatives and photographs go too. This can't be undone.",
      accept: "Delete",
      is_destructive: true,
    )
    if not is_sure { return }
    await Server.sittings.delete(@decision.seen)
    router.replace("/")
  }

  <menus.Menu class="ghost icon screen-only" aria-label="Session options">
    view label() { <Icon name={icons.settings_2}/> }
    <menus.MenuItem on.click={@is_editing = true}>"Edit details"</menus.MenuItem>
    if session.may_delete {
      <menus.MenuItem on.click={delete()}>"Delete session"</menus.MenuItem>
    }
  </menus.Menu>
  if @is_editing {
    <BookingEditor summary={session.summary} on.close={@is_editing = false}/>
  }
}
