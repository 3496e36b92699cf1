// The relatives, by household.
import avatar { Avatar }
import calls
import icons { Icon }
import widgets/dialog
import ../../src/board { Board, Person }
import ../../src/relatives
import ./layout { IconButton }
import ./names { LeavingBadge, household_label, people_with }
import ./relative_forms { NewRelativeDialog, RelativeEditor }

pub view FamilyList(session: Board) {
  var is_adding = false

  <section class="stack family" aria-label="Relatives">
    <header class="row">
      <h2>"Relatives " <span class="count">"{session.people.size}"</span></h2>
      <button class="end" class.primary={session.people.is_empty()} on.click={@is_adding = true}>
        <Icon name={icons.user_plus}/>"Add relatives"
      </button>
    </header>
    if @is_adding {
      <NewRelativeDialog session={session} on.close={@is_adding = false}/>
    }
    if session.people.is_empty() {
      <p class="empty">"Start by listing everyone who's coming, including yourself."</p>
    }
    for household in session.households {
      <div>
        <h3 class="eyebrow">{household_label(session, household)}</h3>
        <ul class="rows">
          for person in people_with(session, household.members) {
            <RelativeRow session={session} person={person}/>
          }
        </ul>
      </div>
    }
  </section>
}

view RelativeRow(session: Board, person: Person) {
  live name = person.profile.name
  live decision = calls.deciding_on(person)
  var is_editing = false

  action remove() {
    skip if running

    detail = if person.shot_count == 0 {
      ""
    } else {
      "They'll be taken out of {person.shot_count.with_noun("shot", "shots")}."
    }

    if await dialog.confirm("Remove {@name}?", detail, accept: "Remove", is_destructive: true) {
      await Server.relatives.remove(session.summary.id, @decision.seen)
    }
  }

  <li>
    <Avatar name={@name}/>
    <div class="grow">
      <div class="title-line"><strong>{@name}</strong><LeavingBadge person={person}/></div>
      <small>
        if person.presence is :left_out {
          "Left out"
        } else if person.shot_count == 0 {
          "Not in any shot yet"
        } else {
          {person.shot_count.with_noun("shot", "shots")}
        }
        if not person.profile.note.is_blank() { " · {person.profile.note}" }
      </small>
    </div>
    <IconButton icon={icons.pencil} label="Edit {@name}" on.click={@is_editing = true}/>
    <IconButton icon={icons.trash_2} label="Remove {@name}" on.click={remove()}/>
    if @is_editing {
      <RelativeEditor session={session} person={person} on.close={@is_editing = false}/>
    }
  </li>
}
