// The next shot, and who moves for it, in type that can be read at arm's length.
import calls { Seen }
import icons { Icon }
import locale
import ../../src/board { Board, Shot }
import ../../src/steps { Reason, UpNext }
import ./directing
import ./names { Absences, NameTags, names_of, people_with, shot_of, title_of }
import ./stops

pub view Stage(session: Board) {
  live summary = session.summary
  var stopped_count = 0

  task watch {
    restart on session.up_next_version

    stops.note_drawn(session)
  }

  // A new button takes the place of the one that was stopped, so that the rest of a double tap or a
  // second Enter doesn't go through unread.
  action renew_shutter() {
    restart if running

    @stopped_count += 1
    await sleep(500ms)
    Window.focus("shutter")
  }

  fn mark_taken(shot: Shot) {
    if stops.is_due(session) {
      stops.clear_by_warning(session)
      renew_shutter()
      fail calls.invalid(
        "That wasn't saved, because “Up next” has changed. Please check it and try again."
      )
    }

    id = @summary.id

    // allow(unchecked-edit): ./stops has checked, and unlike a decision it outlasts this view.
    await stops.clear_by_press(id, () => await directing.mark_taken(id, Seen.of(shot)))
  }

  <section class="stage dark" aria-label="Next shot">
    <header class="row">
      <span class="eyebrow">"Up next"</span>
      if @summary.shot_count > 0 {
        <span class="end muted">"{@summary.taken_count} of {@summary.shot_count} taken"</span>
        <progress
          aria-label="Shots taken"
          value={@summary.taken_count}
          max={@summary.shot_count}
        ></progress>
      }
    </header>
    if session.up_next is some(up_next) {
      // The key keeps the second half of a double tap from marking the following shot too.
      <NextShot
        key={(copy up_next.step.people, @stopped_count)}
        session={session}
        up_next={up_next}
        on.shoot={await mark_taken(value)}
      />
    } else {
      <Idle session={session}/>
    }
  </section>
}

view NextShot(session: Board, up_next: UpNext, on.shoot: Shot) {
  live step = up_next.step
  live shot = shot_of(session, @step)

  <hgroup>
    <h2>{title_of(@shot)}</h2>
    <Absences session={session} shot={@shot}/>
    <p>{explain(up_next.reason)}</p>
  </hgroup>
  <div class="cues">
    <Cue
      session={session}
      icon={icons.log_in}
      label="Step in"
      ids={@step.changeover.step_in}
      class="step-in"
    />
    <Cue
      session={session}
      icon={icons.map_pin}
      label="Stay put"
      ids={@step.changeover.stay}
      class="stay"
    />
    <Cue
      session={session}
      icon={icons.log_out}
      label="Step out"
      ids={@step.changeover.step_out}
      class="step-out"
    />
  </div>
  <ul class="notes">
    for person in people_with(session, @step.people) if not person.profile.note.is_blank() {
      <li><b>"{person.profile.name}: "</b>{person.profile.note}</li>
    }
  </ul>
  <footer class="row">
    if not @step.finished.is_empty() {
      <p class="last-shot">"Last shot for {names_of(session, @step.finished)}"</p>
    }
    if session.may_direct {
      <button id="shutter" class="shutter end" on.click={await on.shoot(@shot)}>
        <Icon name={icons.camera}/>"Mark as taken"
      </button>
    }
  </footer>
}

fn explain(reason: Reason) -> Text {
  match reason {
    :picked => "The photographer picked this one."
    :early_leaver(name, leaves_at) => "{name} has to leave by {locale.time(leaves_at)}."
    :fewest_moves => "Of the shots that are ready, this moves the fewest people."
  }
}

view Cue(session: Board, icon: icons.Drawing, label: Str, ids: [Int], ...div) {
  <div ...>
    <h3 class="eyebrow"><Icon name={icon}/>{label}</h3>
    if ids.is_empty() {
      <p class="muted">"Nobody"</p>
    } else {
      <NameTags session={session} ids={ids}/>
    }
  </div>
}

view Idle(session: Board) {
  <hgroup>
    if session.steps.min_by(step => step.missing.size) is some(nearest) {
      <h2>"Waiting for people to arrive"</h2>
      <p>
        "“{title_of(shot_of(session, nearest))}” just needs {names_of(session, nearest.missing)}."
      </p>
    } else if session.shots.is_empty() and session.set_aside.is_empty() {
      <h2>"No photographs yet"</h2>
      <p>"Add some to " <a href="/sessions/{session.summary.id}">"the plan"</a> "."</p>
    } else {
      <h2>"That's a wrap"</h2>
      <p>"There are no shots left to take."</p>
    }
  </hgroup>
}
