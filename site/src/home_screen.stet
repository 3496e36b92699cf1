// The first screen lists a customer's own sessions, or all of them for a photographer.
import icons { Icon }
import locale
import router
import ../../src/account
import ../../src/sittings { Summary }
import ./booking_forms { NewBookingDialog }
import ./layout { Shell }
import ./session_header { when }

view HomeScreen() at "/" in Shell {
  live summaries = await Server.sittings.list()
  live is_staff = await Server.account.is_staff()
  var is_booking = false

  fn open_sample() {
    today = locale.local_date(Clock.now()) else return
    id = await Server.sittings.add_sample(today)
    router.push("/sessions/{id}")
  }

  <title>"Sessions"</title>
  <header>
    <h1>"Sessions"</h1>
    if @is_staff {
      <button class="ghost" on.click={await open_sample()}>"Try a sample"</button>
    }
    <button class="primary" on.click={@is_booking = true}>
      <Icon name={icons.plus}/>"New session"
    </button>
  </header>
  if @is_booking { <NewBookingDialog on.close={@is_booking = false}/> }
  if @summaries.is_empty() {
    <div class="empty">
      <Icon name={icons.camera}/>
      <h2>"No sessions yet"</h2>
      <p>
        "Start one, list the family, and say which groups you'd like. We'll work out the order."
      </p>
    </div>
  } else {
    <SessionCards summaries={@summaries}/>
  }
}

view SessionCards(summaries: [Summary]) {
  <div class="session-cards">
    for summary in summaries {
      <a class="card session-card" href="/sessions/{summary.id}">
        <h3>{summary.booking.title}</h3>
        <p class="muted">{when(summary.booking)}</p>
      </a>
    }
  </div>
}
