// The photographs that have been asked for. Requests for the same people share a card.
import calls
import icons { Icon }
import widgets/dialog
import ../../src/board { Board, Shot, ShotRequest }
import ../../src/requests { Wish }
import ./layout { IconButton }
import ./names { NameTags, absence }
import ./request_forms { NewRequestDialog, RequestEditor }

// A request that's set aside has no shot, so it gets a card to itself.
type Card = shot(Shot) | set_aside(ShotRequest)

// Each card goes by the key of what it shows, so a shot's card stays while requests join or leave.
type CardId = shot(people: List<Int>) | set_aside(request_id: Int)

fn Card.id(self) -> CardId {
  match self {
    :shot(shot) => :shot(shot.people)
    :set_aside(request) => :set_aside(request.id)
  }
}

pub view PhotographList(session: Board) {
  live cards = cards_of(session)
  var is_adding = false

  // The editor is kept here, since a request's row moves whenever its shot merges with another.
  var editing_id: Int? = none

  <section class="stack photographs" aria-label="Photographs">
    <header class="row">
      <h2>"Photographs " <span class="count">"{session.shots.size}"</span></h2>
      if not session.people.is_empty() {
        <button class="primary end" on.click={@is_adding = true}>
          <Icon name={icons.image_plus}/>"Add a photograph"
        </button>
      }
    </header>
    if @cards.is_empty() {
      <p class="empty">
        "Add each group that you'd like a picture of, in any order. We'll work out who goes when."
      </p>
    }
    for card in @cards key card.id() {
      match card {
        :shot(shot) => <ShotCard session={session} shot={shot} on.open={@editing_id = value}/>
        :set_aside(request) => <SetAsideCard
          session={session}
          request={request}
          on.open={@editing_id = request.id}
        />
      }
    }
    if @is_adding {
      <NewRequestDialog session={session} on.close={@is_adding = false}/>
    }
    if @editing_id is some(id) and find_wish(session, id) is some(wish) {
      <RequestEditor session={session} request_id={id} wish={wish} on.close={@editing_id = none}/>
    }
  </section>
}

// Returns them in the order of asking.
fn cards_of(session: Board) -> List<Card> {
  cards = session.shots.map(it => Card.shot(it)) + session.set_aside.map(it => Card.set_aside(it))
  cards.sorted_by(card => match card {
    :shot(shot) => shot.requests[0].id
    :set_aside(request) => request.id
  })
}

fn wish_of(shot: Shot, request: ShotRequest) -> Wish {
  Wish { title: request.title, people: (shot.people + request.without).sorted() }
}

fn set_aside_wish(request: ShotRequest) -> Wish {
  Wish { title: request.title, people: request.without }
}

fn find_wish(session: Board, request_id: Int) -> Wish? {
  for shot in session.shots {
    for request in shot.requests {
      if request.id == request_id { return wish_of(shot, request) }
    }
  }

  request = try session.set_aside.first_where(it => it.id == request_id)
  set_aside_wish(request)
}

view ShotCard(session: Board, shot: Shot, on.open: Int) {
  <article class="card shot-card">
    for request in shot.requests {
      <RequestLine
        session={session}
        request={request}
        wish={wish_of(shot, request)}
        on.open={on.open(request.id)}
      />
    }
    <NameTags session={session} ids={shot.people}/>
    if shot.requests.size > 1 {
      verb = if shot.requests.all(it => it.without.is_empty()) { "name" } else { "come to" }
      <small class="muted">
        "These {shot.requests.size} requests {verb} the same people, so they're one shot."
      </small>
    }
  </article>
}

view SetAsideCard(session: Board, request: ShotRequest, on.open) {
  <article class="card shot-card">
    <RequestLine
      session={session}
      request={request}
      wish={set_aside_wish(request)}
      on.open={on.open()}
    />
  </article>
}

view RequestLine(session: Board, request: ShotRequest, wish: Wish, on.open) {
  live decision = calls.deciding_on(wish)

  action remove() {
    skip if running

    if await dialog.confirm("Remove “{request.title}”?", accept: "Remove", is_destructive: true) {
      await Server.requests.remove(session.summary.id, request.id, @decision.seen)
    }
  }

  <div class="request-line">
    <h3 class="grow">{request.title}</h3>
    if request.progress is :taken(_) {
      <span class="badge success">
        if request.without.is_empty() { "Taken" } else { {absence(session, request)} }
      </span>
    } else {
      if request.progress is :set_aside(_) { <span class="badge">"Set aside"</span> }
      if request.progress is :skipped { <span class="badge">"Skipped"</span> }
      <IconButton icon={icons.pencil} label="Edit {request.title}" on.click={on.open()}/>
      <IconButton icon={icons.trash_2} label="Remove {request.title}" on.click={remove()}/>
    }
  </div>
  if request.progress is not :taken(_) and not request.without.is_empty() {
    <p class="absence">{absence(session, request)}</p>
  }
}
