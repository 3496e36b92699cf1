// These call the server directly, as anyone could.
import calls { Edit }
import tasks
import server/scenarios { TestClient, kill, start }
import ./account { joined }
import ./booking { Title }
import ./lineup { Profile }
import ./main { play }
import ./relatives
import ./requests { Wish }
import ./sittings { booked, photographer }

with scenarios

// Ann is the customer, and Pat is the photographer.
pub data Scene { ann: TestClient, pat: TestClient, id: Text }

pub const min_id = 1
pub const joon_id = 2
pub const nana_id = 3

// Min, Joon and Nana are here. The only shot is of Min and Joon, so Nana is free to go.
pub fn Scene.new() -> Scene {
  ann = joined("ann")
  id = booked(ann)
  scene = Scene { ann, pat: photographer(), id }
  for name in ["Min", "Joon", "Nana"] {
    relative_id = scene.ann.send(Server.relatives.add(scene.id, Profile { name }))
    _ = scene.pat.send(Server.studio.set_here(scene.id, relative_id, true))
  }

  scene.ask_for("The twins", [min_id, joon_id])
  scene
}

pub fn Scene.ask_for(self, title: Title, people: List<Int>) {
  _ = @ann.send(Server.requests.add(@id, Wish { title, people }))
}

pub fn Scene.board(self) -> board.Board { @ann.send(Server.board.get(@id)) }

pub fn Scene.forecast_without(self, relative_id: Int) -> Seen<Forecast> {
  Seen.of(@pat.send(Server.studio.forecast_without(@id, relative_id)))
}

test "nobody is sent home with a group if a new request needs one of them" {
  play(() => {
    scene = Scene()
    _ = scene.pat.send(Server.studio.mark_taken(scene.id, Seen.of(scene.board().shots[0])))
    scene.ask_for("Portrait", [nana_id])
    expect scene.pat.send(Server.studio.send_home(scene.id, [min_id, nana_id])) fails e
      and e.message == "Nana can't go yet, since “Portrait” still needs them."
    expect scene.board().people.all((_, person) => person.presence is :here)
  })
}

test "if Nana is asked for just as she's sent home, exactly one of the two happens" {
  play(() => {
    scene = Scene()
    simulate(only: [], () => {
      replies = tasks.map_index(2, i => if i == 0 {
        scene.pat.post_call(Server.studio.send_home(scene.id, [nana_id]))
      } else {
        scene.ann.post_call(Server.requests.add(scene.id, Wish {
          title: "Nana",
          people: [nana_id],
        }))
      })

      (was_sent, was_asked_for) = (replies[0].status() == 200, replies[1].status() == 200)
      nana = copy scene.board().people.values()[2]
      expect was_sent != was_asked_for
      expect (nana.presence is :sent_home) == was_sent and (nana.shots_left == 1) == was_asked_for
    })
  })
}

test "if Nana is asked for just as she's left out, exactly one of the two happens" {
  play(() => {
    scene = Scene()
    leaving_out = Server.studio.leave_out(scene.id, scene.forecast_without(nana_id))
    asking = Server.requests.add(scene.id, Wish { title: "Nana", people: [nana_id] })
    simulate(only: [], () => {
      replies = tasks.map_index(2, i => if i == 0 {
        scene.pat.post_call(leaving_out)
      } else {
        scene.ann.post_call(asking)
      })

      (was_left_out, was_asked_for) = (replies[0].status() == 200, replies[1].status() == 200)
      nana = copy scene.board().people.values()[2]
      expect was_left_out != was_asked_for
      expect (nana.presence is :left_out) == was_left_out
        and (nana.shots_left == 1) == was_asked_for
    })
  })
}

test "nobody is left out if another change has altered what becomes of their shots" {
  play(() => {
    scene = Scene()
    seen = scene.forecast_without(joon_id)
    scene.ask_for("Portrait", [min_id])
    expect scene.pat.send(Server.studio.leave_out(scene.id, seen)) fails e
      and e.code == "changed_elsewhere"
    expect scene.board().people.all((_, person) => person.presence is :here)
  })
}

test "if two photographers mark one shot as taken at once, one of them succeeds" {
  play(() => {
    scene = Scene()
    both = [copy scene.pat, photographer("sam")]
    taking = Server.studio.mark_taken(scene.id, Seen.of(scene.board().shots[0]))
    simulate(only: [], () => {
      replies = tasks.map_index(2, i => both[i].post_call(taking))
      expect replies.count(reply => reply.status() == 200) == 1
    })
  })
}

test "a shot isn't taken or skipped from a screen that missed the customer's change to it" {
  play(() => {
    scene = Scene()
    seen = copy scene.board().shots[0]
    if each(true, false) {
      scene.ask_for("Silly faces", [joon_id, min_id])
    } else {
      twins = Wish { title: "The twins", people: seen.people }
      with_nana = Edit.of(twins, Wish { ..twins, people: [min_id, joon_id, nana_id] })
      _ = scene.ann.send(Server.requests.update(scene.id, seen.requests[0].id, with_nana))
    }

    expect scene.pat.send(Server.studio.mark_taken(scene.id, Seen.of(seen))) fails e
      and e.message == "That shot has changed since you saw it."
    expect scene.pat.send(Server.studio.skip(scene.id, Seen.of(seen))) fails e
      and e.code == "changed_elsewhere"
  })
}

test "a customer can't do the photographer's part, even in her own session" {
  play(() => {
    scene = Scene()
    (ann, id, shot) = (scene.ann, scene.id, copy scene.board().shots[0])
    replies = [
      ann.post_call(Server.studio.set_here(id, nana_id, false)),
      ann.post_call(Server.studio.send_home(id, [nana_id])),
      ann.post_call(Server.studio.call_back(id, nana_id)),
      ann.post_call(Server.studio.mark_taken(id, Seen.of(shot))),
      ann.post_call(Server.studio.undo_take(id, shot.people, 1)),
      ann.post_call(Server.studio.skip(id, Seen.of(shot))),
      ann.post_call(Server.studio.put_back(id, shot.people, :skipped)),
      ann.post_call(Server.studio.pick(id, shot.people)),
      ann.post_call(Server.studio.forecast_without(id, nana_id)),
      ann.post_call(Server.studio.leave_out(id, scene.forecast_without(nana_id))),
      ann.post_call(Server.studio.count_in(id, nana_id)),
    ]
    for reply in replies {
      expect reply.status() == 403 and reply.contains("Only the photographer can do that.")
    }
  })
}

test "a take is saved once through crashes and lost replies, and the set is remembered" {
  play(() => {
    scene = Scene()
    scene.ask_for("Nana and Min", [min_id, nana_id])
    taking = Server.studio.mark_taken(scene.id, Seen.of(scene.board().shots[0]))
    same_call = scene.pat.with_header("idempotency-key", "first-take")
    _ = simulate(() => same_call.post_call(taking))
    number = same_call.send(taking).number
    kill()
    start([])
    after = scene.board()
    expect after.shots[0].progress == :taken(number)
    expect after.steps.map(step => step.changeover.step_out) == [[joon_id]]
  })
}
