// The dialog in which the photographer decides to go on without someone.
import calls
import widgets/dialog
import ../../src/board { Board, Person }
import ../../src/forecast { Effect, Forecast }
import ../../src/studio
import ./directing
import ./names { names_of }

pub view GoOnWithoutDialog(session: Board, person: Person, on.close) {
  live name = person.profile.name
  live expected = Server.studio.forecast_without(session.summary.id, person.id)

  <dialog.Dialog aria-label="Go on without {@name}?" on.close={on.close()}>
    <h2>"Go on without {@name}?"</h2>
    if @expected is some(shown) {
      <Decision session={session} name={@name} shown={shown} on.close={on.close()}/>
    } else {
      <p class="muted">"Looking for their shots…"</p>
    }
  </dialog.Dialog>
}

view Decision(session: Board, name: Str, shown: Forecast, on.close) {
  live decision = calls.deciding_on(shown)

  <form
    on.submit={
      await directing.leave_out(session.summary.id, @decision.seen)
      await on.close()
    }
  >
    if shown.effects.is_empty() {
      <p>"No wanted shot names {name}."</p>
    } else {
      <ul class="rows">
        for i, effect in shown.effects key i {
          <li>
            <div class="grow">
              <strong>{effect.titles.map(title => Text(title)).join(" / ")}</strong>
              <small>{explain(session, effect)}</small>
            </div>
          </li>
        }
      </ul>
    }
    <p class="muted">"If {name} turns up after all, you can count them in."</p>
    <footer>
      <button class="primary">"Confirm"</button>
      <button type="button" on.click={on.close()}>"Cancel"</button>
    </footer>
  </form>
}

fn explain(session: Board, effect: Effect) -> Text {
  rest = names_of(session, effect.rest)
  match effect.fate {
    :goes_ahead => "Goes ahead with {rest}."
    :joins(title) => "Goes ahead with {rest}, as one shot with “{title}”."
    :wanted_again(title) => "Goes ahead with {rest}, so “{title}” is wanted again."
    :set_aside => "Is set aside, since nobody is left in it."
    :back_to_taken => "Returns to “Taken”, with no retake."
  }
}
