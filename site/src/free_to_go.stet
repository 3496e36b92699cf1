// The people who are here, and whom no wanted shot needs.
import icons { Icon }
import ../../src/board { Board }
import ../../src/studio

pub view FreeToGo(session: Board) {
  live id = session.summary.id
  live free = session.people.values().filter(person => person.is_free_to_go)

  <section class="free-to-go" class.has-people={not @free.is_empty()} aria-label="Free to go home">
    <header class="row">
      <Icon name={icons.house}/>
      <h2>"Free to go home"</h2>
      if session.may_direct and @free.size > 1 {
        <button
          class="link end"
          on.click={await Server.studio.send_home(@id, @free.map(it => it.id))}
        >
          "Send all {@free.size} home"
        </button>
      }
    </header>
    if @free.is_empty() {
      <p class="muted">"People are listed here once no shot needs them."</p>
    } else {
      <ul>
        for person in @free {
          <li>
            <strong>{person.profile.name}</strong>
            if session.may_direct {
              <button
                class="small"
                aria-label="Send {person.profile.name} home"
                on.click={await Server.studio.send_home(@id, [person.id])}
              >
                "Send home"
              </button>
            }
          </li>
        }
      </ul>
    }
  </section>
}
