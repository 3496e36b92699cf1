// These call the server directly, as anyone could.
import calls { Edit }
import tasks
import server/scenarios { TestClient, kill, start }
import ./main { play }
import ./requests { Wish }
import ./scene { joon_id, min_id, nana_id, twins_and_nana }
import ./sittings { booked, photographer }

with scenarios

test "nobody is sent home with a group if a new request needs one of them" {
  play(() => {
    scene = twins_and_nana()
    _ = scene.pat.send(Server.studio.mark_taken(scene.id, Seen.of(scene.board().shots[0])))
    scene.ask_for("Portrait", [nana_id])
    expect scene.pat.send(Server.studio.send_home(scene.id, [min_id, nana_id])) fails e
      and e.message == "Nana can't go yet, since “Portrait” still needs them."
    expect scene.board().people.all((_, person) => person.presence is :here)
  })
}

test "if Nana is asked for just as she's sent home, exactly one of the two happens" {
  play(() => {
    scene = twins_and_nana()
    simulate(only: [], () => {
      replies = tasks.map_index(2, i => if i == 0 {
        scene.pat.post_call(Server.studio.send_home(scene.id, [nana_id]))
      } else {
        scene.ann.post_call(Server.requests.add(scene.id, Wish {
          title: "Nana",
          people: [nana_id],
        }))
      })

      (was_sent, was_asked_for) = (replies[0].status() == 200, replies[1].status() == 200)
      nana = copy scene.board().people.values()[2]
      expect was_sent != was_asked_for
      expect (nana.presence is :sent_home) == was_sent and (nana.shots_left == 1) == was_asked_for
    })
  })
}

test "if Nana is asked for just as she's left out, exactly one of the two happens" {
  play(() => {
    scene = twins_and_nana()
    leaving_out = Server.studio.leave_out(scene.id, scene.forecast_without(nana_id))
    asking = Server.requests.add(scene.id, Wish { title: "Nana", people: [nana_id] })
    simulate(only: [], () => {
      replies = tasks.map_index(2, i => if i == 0 {
        scene.pat.post_call(leaving_out)
      } else {
        scene.ann.post_call(asking)
      })

      (was_left_out, was_asked_for) = (replies[0].status() == 200, replies[1].status() == 200)
      nana = copy scene.board().people.values()[2]
      expect was_left_out != was_asked_for
      expect (nana.presence is :left_out) == was_left_out
        and (nana.shots_left == 1) == was_asked_for
    })
  })
}

test "nobody is left out if another change has altered what becomes of their shots" {
  play(() => {
    scene = twins_and_nana()
    seen = scene.forecast_without(joon_id)
    scene.ask_for("Portrait", [min_id])
    expect scene.pat.send(Server.studio.leave_out(scene.id, seen)) fails e
      and e.code == "changed_elsewhere"
    expect scene.board().people.all((_, person) => person.presence is :here)
  })
}

test "if two photographers mark one shot as taken at once, one of them succeeds" {
  play(() => {
    scene = twins_and_nana()
    both = [copy scene.pat, photographer("sam")]
    taking = Server.studio.mark_taken(scene.id, Seen.of(scene.board().shots[0]))
    simulate(only: [], () => {
      replies = tasks.map_index(2, i => both[i].post_call(taking))
      expect replies.count(reply => reply.status() == 200) == 1
    })
  })
}

test "a shot isn't taken or skipped from a screen that missed the customer's change to it" {
  play(() => {
    scene = twins_and_nana()
    seen = copy scene.board().shots[0]
    if each(true, false) {
      scene.ask_for("Silly faces", [joon_id, min_id])
    } else {
      twins = Wish { title: "The twins", people: seen.people }
      with_nana = Edit.of(twins, Wish { ..twins, people: [min_id, joon_id, nana_id] })
      _ = scene.ann.send(Server.requests.update(scene.id, seen.requests[0].id, with_nana))
    }

    expect scene.pat.send(Server.studio.mark_taken(scene.id, Seen.of(seen))) fails e
      and e.message == "That shot has changed since you saw it."
    expect scene.pat.send(Server.studio.skip(scene.id, Seen.of(seen))) fails e
      and e.code == "changed_elsewhere"
  })
}

test "a customer can't do the photographer's part, even in her own session" {
  play(() => {
    scene = twins_and_nana()
    (ann, id, shot) = (scene.ann, scene.id, copy scene.board().shots[0])
    replies = [
      ann.post_call(Server.studio.set_here(id, nana_id, false)),
      ann.post_call(Server.studio.send_home(id, [nana_id])),
      ann.post_call(Server.studio.call_back(id, nana_id)),
      ann.post_call(Server.studio.mark_taken(id, Seen.of(shot))),
      ann.post_call(Server.studio.undo_take(id, shot.people, 1)),
      ann.post_call(Server.studio.skip(id, Seen.of(shot))),
      ann.post_call(Server.studio.put_back(id, shot.people, :skipped)),
      ann.post_call(Server.studio.pick(id, shot.people)),
      ann.post_call(Server.studio.forecast_without(id, nana_id)),
      ann.post_call(Server.studio.leave_out(id, scene.forecast_without(nana_id))),
      ann.post_call(Server.studio.count_in(id, nana_id)),
    ]
    for reply in replies {
      expect reply.status() == 403 and reply.contains("Only the photographer can do that.")
    }
  })
}

test "a take is saved once through crashes and lost replies, and the set is remembered" {
  play(() => {
    scene = twins_and_nana()
    scene.ask_for("Nana and Min", [min_id, nana_id])
    taking = Server.studio.mark_taken(scene.id, Seen.of(scene.board().shots[0]))
    same_call = scene.pat.with_header("idempotency-key", "first-take")
    _ = simulate(() => same_call.post_call(taking))
    number = same_call.send(taking).number
    kill()
    start([])
    after = scene.board()
    expect after.shots[0].progress == :taken(number)
    expect after.steps.map(step => step.changeover.step_out) == [[joon_id]]
  })
}
