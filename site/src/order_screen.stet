// The shots that are still wanted, in order, on a sheet that prints well.
import icons { Icon }
import locale
import ../../src/board { Board }
import ../../src/steps { Step }
import ./layout { Shell }
import ./names { Absences, NameTags, names_of, shot_of, title_of }
import ./session_header { SessionHeader }
import ./timetable

view OrderScreen(id: Text) at "/sessions/{id}/order" in Shell {
  live session = await Server.board.get(id)

  // Times are counted from the booked start, so they mean nothing once shooting has begun.
  live has_times = not @session.has_begun

  <SessionHeader session={@session} screen={:order}/>
  if @session.steps.is_empty() {
    <p class="empty">"There are no shots waiting to be taken."</p>
  } else {
    <div class="row">
      <Totals session={@session}/>
      <button class="end screen-only wide-only" on.click={Window.print()}>
        <Icon name={icons.printer}/>"Print"
      </button>
    </div>
    if @has_times { <Overruns session={@session}/> }
    <ol class="running-order">
      for i, step in @session.steps {
        <li>
          <div class="place">
            <b>"{i + 1}"</b>
            if @has_times {
              <time>{locale.time(timetable.time_after(@session.summary.booking, i))}</time>
            }
          </div>
          <StepDetails session={@session} step={step}/>
        </li>
      }
    </ol>
  }
}

view Totals(session: Board) {
  live minutes = session.steps.size * session.summary.booking.minutes_per_shot
  live moves = session.steps.sum(it => it.changeover.step_in.size + it.changeover.step_out.size)

  <dl class="stats grow">
    <div><dt>"Shots to take"</dt><dd>"{session.steps.size}"</dd></div>
    <div><dt>"Time needed"</dt><dd>"{@minutes} min"</dd></div>
    <div><dt>"Steps in and out"</dt><dd>"{@moves}"</dd></div>
  </dl>
}

view Overruns(session: Board) {
  for overrun in timetable.overruns(session) {
    <p class="alert warning">
      "{overrun.name} must leave by {locale.time(overrun.leaves_at)}, "
      "but wouldn't be finished until {locale.time(overrun.finishes_at)}."
    </p>
  }
}

view StepDetails(session: Board, step: Step) {
  live shot = shot_of(session, step)

  <div class="step-title">
    <h3>{title_of(@shot)}</h3>
    <Absences session={session} shot={@shot}/>
    if not step.finished.is_empty() {
      <p class="success">"Then free to go: {names_of(session, step.finished)}"</p>
    }
  </div>
  <dl class="moves">
    <Movers session={session} label="In" ids={step.changeover.step_in} class="step-in"/>
    <Movers session={session} label="Stay" ids={step.changeover.stay} class="stay"/>
    <Movers session={session} label="Out" ids={step.changeover.step_out} class="step-out"/>
  </dl>
}

view Movers(session: Board, label: Str, ids: [Int], ...div) {
  if ids.is_empty() { return }
  <div ...><dt class="eyebrow">{label}</dt><dd><NameTags session={session} ids={ids}/></dd></div>
}
