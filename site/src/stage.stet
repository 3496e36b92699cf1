// The next shot, and who moves for it, in type that can be read at arm's length.
import calls
import icons { Icon }
import locale
import ../../src/board { Board, Shot }
import ../../src/steps { Reason, UpNext }
import ../../src/studio { Spotlit }
import ./directing
import ./names { Absences, NameTags, names_of, people_with, shot_of, title_of }
import ./own_ticks { watching_ticks }

// Stands for the next shot while there's none.
const no_shot = Shot { people: [], requests: [], progress: :skipped }

pub view Stage(session: Board) {
  live summary = session.summary
  live ticks = watching_ticks(session)

  <section class="stage dark" aria-label="Next shot">
    <header class="row">
      <span class="eyebrow">"Up next"</span>
      if @summary.shot_count > 0 {
        <span class="end muted">"{@summary.taken_count} of {@summary.shot_count} taken"</span>
        <progress
          aria-label="Shots taken"
          value={@summary.taken_count}
          max={@summary.shot_count}
        ></progress>
      }
    </header>
    // A stopped press starts this afresh, so that it answers for other people's changes too.
    <Spotlight key={@ticks.stopped_count} session={session} ticks={@ticks}/>
  </section>
}

view Spotlight(session: Board, ticks: watching_ticks) {
  live shot = session.up_next.map(it => shot_of(session, it.step)) else no_shot

  // Someone else may change what's next while the photographer is looking through the camera. This
  // outlasts each shot's view, so that it stops the press that was meant for the earlier shot.
  live decision = calls.deciding_on(Spotlit { shot: @shot })

  fn mark_taken() {
    ticks.check_undisturbed()
    await directing.mark_next_taken(session.summary.id, @decision.seen)
  }

  if session.up_next is some(up_next) {
    // The key keeps the second half of a double tap from marking the following shot too.
    <NextShot
      key={up_next.step.people}
      session={session}
      up_next={up_next}
      on.shoot={await mark_taken()}
    />
  } else {
    <Idle session={session}/>
  }
}

view NextShot(session: Board, up_next: UpNext, on.shoot) {
  live step = up_next.step
  live shot = shot_of(session, @step)

  <hgroup>
    <h2>{title_of(@shot)}</h2>
    <Absences session={session} shot={@shot}/>
    <p>{explain(up_next.reason)}</p>
  </hgroup>
  <div class="cues">
    <Cue
      session={session}
      icon={icons.log_in}
      label="Step in"
      ids={@step.changeover.step_in}
      class="step-in"
    />
    <Cue
      session={session}
      icon={icons.map_pin}
      label="Stay put"
      ids={@step.changeover.stay}
      class="stay"
    />
    <Cue
      session={session}
      icon={icons.log_out}
      label="Step out"
      ids={@step.changeover.step_out}
      class="step-out"
    />
  </div>
  <ul class="notes">
    for person in people_with(session, @step.people) if not person.profile.note.is_blank() {
      <li><b>"{person.profile.name}: "</b>{person.profile.note}</li>
    }
  </ul>
  <footer class="row">
    if not @step.finished.is_empty() {
      <p class="last-shot">"Last shot for {names_of(session, @step.finished)}"</p>
    }
    if session.may_direct {
      <button class="shutter end" on.click={await on.shoot()}>
        <Icon name={icons.camera}/>"Mark as taken"
      </button>
    }
  </footer>
}

fn explain(reason: Reason) -> Text {
  match reason {
    :picked => "The photographer picked this one."
    :early_leaver(name, leaves_at) => "{name} has to leave by {locale.time(leaves_at)}."
    :fewest_moves => "Of the shots that are ready, this moves the fewest people."
  }
}

view Cue(session: Board, icon: icons.Drawing, label: Str, ids: [Int], ...div) {
  <div ...>
    <h3 class="eyebrow"><Icon name={icon}/>{label}</h3>
    if ids.is_empty() {
      <p class="muted">"Nobody"</p>
    } else {
      <NameTags session={session} ids={ids}/>
    }
  </div>
}

view Idle(session: Board) {
  <hgroup>
    if session.steps.min_by(step => step.missing.size) is some(nearest) {
      <h2>"Waiting for people to arrive"</h2>
      <p>
        "“{title_of(shot_of(session, nearest))}” just needs {names_of(session, nearest.missing)}."
      </p>
    } else if session.shots.is_empty() and session.set_aside.is_empty() {
      <h2>"No photographs yet"</h2>
      <p>"Add some to " <a href="/sessions/{session.summary.id}">"the plan"</a> "."</p>
    } else {
      <h2>"That's a wrap"</h2>
      <p>"There are no shots left to take."</p>
    }
  </hgroup>
}
