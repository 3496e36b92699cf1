// The first screen lists a customer's own sessions, or all of them for a photographer.
import icons { Icon }
import locale
import router
import time
import ../../src/account
import ../../src/sittings { Summary }
import ./booking_forms { NewBookingDialog }
import ./layout { Shell }
import ./session_lists { SessionCards, SessionTable }

fn local_today() -> time.Date { locale.local_date(Clock.now()) else time.date(Clock.now()) }

view HomeScreen() at "/" in Shell {
  live summaries = await Server.sittings.list()
  live is_staff = await Server.account.is_staff()
  var is_booking = false
  var today = local_today()
  live todays = @summaries.filter(it => it.booking.date == @today)
  live coming = @summaries.filter(it => it.booking.date > @today)
  live past = @summaries.filter(it => it.booking.date < @today).reversed()

  // A studio's tablet may be left on this screen overnight.
  task follow_the_date {
    loop {
      await sleep(1m)
      @today = local_today()
    }
  }

  fn open_sample() {
    id = await Server.sittings.add_sample(@today)
    router.push("/sessions/{id}")
  }

  <title>"Sessions"</title>
  <header>
    <h1>"Sessions"</h1>
    if @is_staff {
      <button class="ghost" on.click={await open_sample()}>"Try a sample"</button>
    }
    <button class="primary" on.click={@is_booking = true}>
      <Icon name={icons.plus}/>"New session"
    </button>
  </header>
  if @is_booking { <NewBookingDialog on.close={@is_booking = false}/> }
  if @summaries.is_empty() {
    <div class="empty">
      <Icon name={icons.camera}/>
      <h2>"No sessions yet"</h2>
      <p>
        "Start one, list the family, and say which groups you'd like. We'll work out the order."
      </p>
    </div>
  } else if @is_staff {
    <SessionCards heading="Today" summaries={@todays} today={@today}/>
    <div class="stack session-group">
      <h2 class="eyebrow">"All sessions"</h2>
      <SessionTable summaries={@todays + @coming + @past} today={@today}/>
    </div>
  } else {
    <SessionCards heading="Today" summaries={@todays} today={@today}/>
    <SessionCards heading="Coming up" summaries={@coming} today={@today}/>
    <SessionCards heading="Past" summaries={@past} today={@today}/>
  }
}
