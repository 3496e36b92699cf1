// Who has arrived. The photographer ticks people off here.
import icons { Icon }
import text_search
import ../../src/board { Board, Person }
import ../../src/studio
import ./directing
import ./going_without { GoOnWithoutDialog }
import ./names { LeavingBadge, household_label, people_with }

pub view Arrivals(session: Board) {
  live here_count = session.people.count((_, person) => person.presence is :here)
  var search = ""
  live found = session.people.keys()
    .filter(id => text_search.contains(session.people.get(id)?.profile.name else "", @search))

  <section class="card stack arrivals" aria-label="Arrivals">
    <h2>"Who's here " <span class="count">"{@here_count} of {session.people.size}"</span></h2>
    if session.people.is_empty() {
      <p class="muted">"Nobody has been listed yet."</p>
    } else {
      <input type="search" aria-label="Find a name" placeholder="Find a name" value={edit @search}/>
      if @found.is_empty() { <p class="muted">"Nobody on the list has that name."</p> }
    }
    for household in session.households {
      members = people_with(session, household.members.filter(id => @found.has(id)))
      if members.is_empty() { continue }
      <HouseholdArrivals
        session={session}
        label={household_label(session, household)}
        members={members}
      />
    }
  </section>
}

view HouseholdArrivals(session: Board, label: Str, members: [Person]) {
  live expected = members.filter(person => person.presence is :expected)

  fn tick_all() {
    for person in @expected { directing.set_here(session.summary.id, person.id, true) }
  }

  <div>
    <div class="row">
      <h3 class="eyebrow">{label}</h3>
      if session.may_direct and @expected.size > 1 {
        <button class="link small end" aria-label="All here: {label}" on.click={tick_all()}>
          "All here"
        </button>
      }
    </div>
    <ul class="rows">
      for person in members { <ArrivalRow session={session} person={person}/> }
    </ul>
  </div>
}

view ArrivalRow(session: Board, person: Person) {
  live id = session.summary.id
  live name = person.profile.name

  // A tick shows at once, and goes back if the server refuses it.
  live pending = Server.studio.set_here.pending.last_where(
    call => call.args.id == @id and call.args.relative_id == person.id
  )
  live is_here = @pending?.args.is_here else (person.presence is :here)

  <li class="is-{person.presence.name}">
    if session.may_direct and person.presence is :expected | :here {
      <label class="grow">
        <input
          type="checkbox"
          aria-label="{@name} is here"
          checked={@is_here}
          on.change={directing.set_here(@id, person.id, checked)}
        />
        <Standing person={person}/>
      </label>
      <GoOnWithout session={session} person={person}/>
    } else {
      match person.presence {
        :expected => <Icon name={icons.circle_dashed}/>
        :here => <Icon name={icons.circle_check}/>
        :sent_home => <Icon name={icons.house}/>
        :left_out => <Icon name={icons.user_x}/>
      }
      <Standing person={person}/>
      if session.may_direct and person.presence is :sent_home {
        <button
          class="ghost small"
          aria-label="Call {@name} back"
          on.click={await Server.studio.call_back(@id, person.id)}
        >
          "Call back"
        </button>
      }
      if session.may_direct and person.presence is :left_out {
        <button
          class="ghost small"
          aria-label="Count in {@name}"
          on.click={await directing.count_in(@id, person.id)}
        >
          "Count in"
        </button>
      }
    }
  </li>
}

// If someone else leaves them out or sends them home, this goes, and takes its dialog with it.
view GoOnWithout(session: Board, person: Person) {
  var is_asking = false

  <button
    class="ghost small"
    aria-label="Go on without {person.profile.name}"
    on.click={@is_asking = true}
  >
    "Go on without"
  </button>
  if @is_asking {
    <GoOnWithoutDialog session={session} person={person} on.close={@is_asking = false}/>
  }
}

view Standing(person: Person) {
  live shots_left = "{person.shots_left.with_noun("shot", "shots")} to go"

  <span class="grow">
    <span class="title-line">
      <strong>{person.profile.name}</strong>
      if person.presence is :expected | :here { <LeavingBadge person={person}/> }
    </span>
    <small>
      match person.presence {
        :expected => "Not here · {@shots_left}"
        :here if person.is_free_to_go => "Free to go"
        :here => "{@shots_left}"
        :sent_home => "Sent home"
        :left_out => "Left out"
      }
      if person.pictures_missed > 0 {
        " · {person.pictures_missed.with_noun("picture", "pictures")} taken without them"
      }
    </small>
  </span>
}
