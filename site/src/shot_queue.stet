// Every shot, by whether it's still to take, taken or skipped, and the requests that are set aside.
import calls
import icons { Icon }
import widgets/menus
import widgets/tabs
import ../../src/board { Board, Shot, ShotRequest }
import ../../src/steps { Step }
import ./directing
import ./names { Absences, absence, names_of, shot_of, title_of }

table Pile  | label: Str {
  to_take   | "To take"
  taken     | "Taken"
  skipped   | "Skipped"
  set_aside | "Set aside"
}

fn size_of(session: Board, pile: Pile) -> Int {
  match pile {
    :to_take => session.steps.size
    :taken => session.shots.count(shot => shot.progress is :taken(_))
    :skipped => session.shots.count(shot => shot.progress is :skipped)
    :set_aside => session.set_aside.size
  }
}

pub view ShotQueue(session: Board) {
  var pile = Pile.to_take

  // Most sessions never set anything aside.
  live piles =
    Pile.all.filter(it => it is not :set_aside or it == @pile or size_of(session, it) > 0)

  <section class="queue" aria-label="All shots">
    <tabs.Tabs
      id="piles"
      aria-label="Shots"
      items={@piles}
      selected={@pile}
      on.select={@pile = value}
    >
      view label(item) { "{item.label} ({size_of(session, item)})" }
    </tabs.Tabs>
    <tabs.Panel id="piles">
      if size_of(session, @pile) == 0 { <p class="empty">"There are no shots here."</p> }
      <ul class="rows">
        match @pile {
          :to_take => for step in session.steps { <WantedRow session={session} step={step}/> }
          :taken => for shot in session.shots if shot.progress is :taken(_) {
            <SettledRow session={session} shot={shot}/>
          }
          :skipped => for shot in session.shots if shot.progress is :skipped {
            <SettledRow session={session} shot={shot}/>
          }
          :set_aside => for request in session.set_aside {
            <SetAsideRow session={session} request={request}/>
          }
        }
      </ul>
    </tabs.Panel>
  </section>
}

view WantedRow(session: Board, step: Step) {
  live shot = shot_of(session, step)

  <li>
    <div class="grow">
      <div class="title-line">
        <strong>{title_of(@shot)}</strong>
        if session.up_next?.step == step { <span class="badge primary">"Next"</span> }
      </div>
      <small>{names_of(session, step.people)}</small>
      <Absences session={session} shot={@shot}/>
      <EarlierRetakes session={session} shot={@shot}/>
      if not step.missing.is_empty() {
        <small class="waiting">"Waiting for {names_of(session, step.missing)}"</small>
      }
    </div>
    if session.may_direct { <ShotMenu session={session} shot={@shot} step={step}/> }
  </li>
}

view ShotMenu(session: Board, shot: Shot, step: Step) {
  live id = session.summary.id
  live decision = calls.deciding_on(shot)
  live is_next = session.up_next?.step == step

  action mark_taken() {
    skip if running

    await directing.mark_taken(@id, @decision.seen)
  }

  <menus.Menu class="ghost icon" aria-label="Options for {title_of(shot)}">
    view label() { <Icon name={icons.ellipsis}/> }
    if step.missing.is_empty() {
      if @is_next and session.up_next?.reason == :picked {
        <menus.MenuItem on.click={directing.pick(@id, none)}>
          "Go back to the suggestion"
        </menus.MenuItem>
      } else {
        <menus.MenuItem on.click={directing.pick(@id, copy step.people)}>
          if @is_next { "Keep this next, whoever arrives" } else { "Take this next" }
        </menus.MenuItem>
      }
      <menus.MenuItem on.click={mark_taken()}>"Already taken"</menus.MenuItem>
    }
    <menus.MenuItem on.click={directing.skip(@id, @decision.seen)}>"Skip this shot"</menus.MenuItem>
  </menus.Menu>
}

view SettledRow(session: Board, shot: Shot) {
  live verb = if shot.progress is :skipped { "Put back" } else { "Retake" }

  <li>
    <div class="grow">
      <strong>{title_of(shot)}</strong>
      <small>{names_of(session, shot.people)}</small>
      <Absences session={session} shot={shot}/>
      <EarlierRetakes session={session} shot={shot}/>
    </div>
    if session.may_direct {
      <button
        class="small"
        aria-label="{@verb} {title_of(shot)}"
        on.click={await directing.put_back(session.summary.id, shot.people, shot.progress)}
      >
        {@verb}
      </button>
    }
  </li>
}

// A shot's own Retake is only for its latest take, and a wanted shot has none. So a picture that's
// missing someone who has turned up may need a button of its own.
view EarlierRetakes(session: Board, shot: Shot) {
  if not session.may_direct { return }
  for request in shot.requests
      if request.progress is :taken(_) and request.progress != shot.progress {
    counted_in = request.without.filter(id => session.people.get(id)?.presence != :left_out)
    if counted_in.is_empty() { continue }
    <p>
      <button
        class="link small"
        on.click={await directing.put_back(session.summary.id, shot.people, request.progress)}
      >
        "Retake “{request.title}” with {names_of(session, counted_in)}"
      </button>
    </p>
  }
}

view SetAsideRow(session: Board, request: ShotRequest) {
  <li>
    <div class="grow">
      <strong>{request.title}</strong>
      <p class="absence">{absence(session, request)}</p>
    </div>
  </li>
}
