// The photographs that have been asked for. Requests for the same people share a card.
import calls
import icons { Icon }
import widgets/dialog
import ../../src/board { Board, Shot, ShotRequest }
import ../../src/requests { Wish }
import ./layout { IconButton }
import ./names { NameTags }
import ./request_forms { NewRequestDialog, RequestEditor }

pub view PhotographList(session: Board) {
  var is_adding = false

  // The editor is kept here, since a request's row moves whenever its shot merges with another.
  var editing_id: Int? = none

  <section class="stack photographs" aria-label="Photographs">
    <header class="row">
      <h2>"Photographs " <span class="count">"{session.shots.size}"</span></h2>
      if not session.people.is_empty() {
        <button class="primary end" on.click={@is_adding = true}>
          <Icon name={icons.image_plus}/>"Add a photograph"
        </button>
      }
    </header>
    if session.shots.is_empty() {
      <p class="empty">
        "Add each group that you'd like a picture of, in any order. We'll work out who goes when."
      </p>
    }
    for shot in session.shots {
      <ShotCard session={session} shot={shot} on.open={@editing_id = value}/>
    }
    if @is_adding {
      <NewRequestDialog session={session} on.close={@is_adding = false}/>
    }
    if @editing_id is some(id) and find_wish(session, id) is some(wish) {
      <RequestEditor session={session} request_id={id} wish={wish} on.close={@editing_id = none}/>
    }
  </section>
}

fn find_wish(session: Board, request_id: Int) -> Wish? {
  for shot in session.shots {
    for request in shot.requests {
      if request.id == request_id { return Wish { title: request.title, people: shot.people } }
    }
  }

  none
}

view ShotCard(session: Board, shot: Shot, on.open: Int) {
  <article class="card shot-card">
    for request in shot.requests {
      <RequestLine
        session_id={session.summary.id}
        request={request}
        people={shot.people}
        on.open={on.open(request.id)}
      />
    }
    <NameTags session={session} ids={shot.people}/>
    if shot.requests.size > 1 {
      <small class="muted">
        "These {shot.requests.size} requests name the same people, so they're one shot."
      </small>
    }
  </article>
}

view RequestLine(session_id: Text, request: ShotRequest, people: List<Int>, on.open) {
  live decision = calls.deciding_on(Wish { title: request.title, people })

  action remove() {
    skip if running

    if await dialog.confirm("Remove “{request.title}”?", accept: "Remove", is_destructive: true) {
      await Server.requests.remove(session_id, request.id, @decision.seen)
    }
  }

  <div class="request-line">
    <h3 class="grow">{request.title}</h3>
    if request.progress is :taken(_) {
      <span class="badge success">"Taken"</span>
    } else {
      if request.progress is :skipped { <span class="badge">"Skipped"</span> }
      <IconButton icon={icons.pencil} label="Edit {request.title}" on.click={on.open()}/>
      <IconButton icon={icons.trash_2} label="Remove {request.title}" on.click={remove()}/>
    }
  </div>
}
