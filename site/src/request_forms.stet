// The dialogs in which a photograph is asked for or changed.
import editing { Draft }
import widgets/toasts
import ../../src/board { Board }
import ../../src/requests { Outcome, Wish }
import ./form_dialog { FormDialog, form_id, new_record_key }
import ./layout { Field }
import ./names { household_label, people_with, title_of }

table announcement(outcome: Outcome) -> Str {
  :new_shot     => "Added to the list."
  :merged       => "Those people already have a shot, so the two are now one."
  :wanted_again => "That shot is back on the list to take."
}

pub view NewRequestDialog(session: Board, on.close) {
  var draft = Draft<Wish>.blank()

  <FormDialog class="roomy" aria-label="New photograph" on.close={on.close()}>
    <h2>"Who's in this one?"</h2>
    <form
      id={form_id}
      edits={edit @draft}
      key={new_record_key}
      on.submit={
        outcome = await Server.requests.add(session.summary.id, form)
        toasts.show(announcement(outcome), kind: :success)
        on.close()
      }
    >
      <WishFields session={session} draft={edit @draft} request_id={none}/>
      <footer>
        <button class="primary">"Add photograph"</button>
        <button type="button" on.click={on.close()}>"Cancel"</button>
      </footer>
    </form>
  </FormDialog>
}

pub view RequestEditor(session: Board, request_id: Int, wish: Wish, on.close) {
  var draft = Draft.of(wish)

  <FormDialog class="roomy" aria-label="Edit a photograph" on.close={on.close()}>
    <h2>"Edit a photograph"</h2>
    <form
      id={form_id}
      edits={edit @draft}
      key={request_id}
      on.submit={
        await Server.requests.update(session.summary.id, request_id, form)
        on.close()
      }
    >
      <WishFields session={session} draft={edit @draft} request_id={request_id}/>
      <footer>
        <button class="primary">"Save"</button>
        <button type="button" on.click={on.close()}>"Cancel"</button>
      </footer>
    </form>
  </FormDialog>
}

view WishFields(session: Board, edit draft: Draft<Wish>, request_id: Int?) {
  live ticked = (@draft.people.value() else []).sorted()
  live in_shot = @ticked.filter(id => session.people.get(id)?.presence != :left_out)
  live twin = session.shots.first_where(shot => {
    shot.people == @in_shot and shot.requests.all(request => request.id != request_id)
  })

  // Someone who is taken off the list meanwhile has no box left to untick.
  task untick_removed {
    restart on session.people.keys()

    listed = @ticked.filter(id => session.people.has(id))
    if listed != @ticked { @draft.people.set(listed) }
  }

  <Field
    label="What to call it"
    placeholder="Nana and the grandchildren"
    value={edit @draft.title}
    autocomplete="off"
    required
    autofocus
  />
  <div class="row">
    <output>"{@ticked.size.with_noun("person", "people")} ticked"</output>
    <TickAll name="everyone" ids={session.people.keys()} draft={edit @draft}/>
  </div>
  for household in session.households {
    label = household_label(session, household)
    <div class="picker" role="group" aria-label={label}>
      <div class="row">
        <span class="eyebrow">{label}</span>
        <TickAll name={label} ids={household.members} draft={edit @draft}/>
      </div>
      for person in people_with(session, household.members) {
        <label class="tick">
          <input type="checkbox" value={person.id} checked={edit @draft.people}/>
          {person.profile.name}
          if person.presence is :sent_home { " (sent home)" }
          if person.presence is :left_out { " (left out)" }
        </label>
      }
    </div>
  }
  if @twin is some(twin) {
    <p class="alert">
      "These are the same people as in “{title_of(twin)}”, so they'll share one shot."
    </p>
  }
}

view TickAll(name: Str, ids: List<Int>, edit draft: Draft<Wish>) {
  live ticked = @draft.people.value() else []
  live others = @ticked.filter(id => not ids.has(id))
  live has_all = ids.all(id => @ticked.has(id))
  live verb = if @has_all { "Untick" } else { "Tick" }

  <button
    type="button"
    class="link small"
    aria-label="{@verb} all: {name}"
    on.click={@draft.people.set(if @has_all { @others } else { @others + copy ids })}
  >
    "{@verb} all"
  </button>
}
