// These call the server directly, as anyone could.
import calls { Edit }
import tasks
import server/scenarios { TestClient, kill, start }
import ./main { play }
import ./requests { Wish }
import ./scene { joon_id, min_id, nana_id, twins_and_nana }
import ./sittings { booked, photographer }

with scenarios

test "if Nana is asked for just as she's left out, exactly one of the two happens" {
  play(() => {
    scene = twins_and_nana()
    leaving_out = Server.studio.leave_out(scene.id, scene.forecast_without(nana_id))
    asking = Server.requests.add(scene.id, Wish { title: "Nana", people: [nana_id] })
    simulate(only: [], () => {
      replies = tasks.map_index(2, i => if i == 0 {
        scene.pat.post_call(leaving_out)
      } else {
        scene.ann.post_call(asking)
      })

      (was_left_out, was_asked_for) = (replies[0].status() == 200, replies[1].status() == 200)
      nana = copy scene.board().people.values()[2]
      expect was_left_out != was_asked_for
      expect (nana.presence is :left_out) == was_left_out
        and (nana.shots_left == 1) == was_asked_for
    })
  })
}

test "nobody is left out if another change has altered what becomes of their shots" {
  play(() => {
    scene = twins_and_nana()
    seen = scene.forecast_without(joon_id)
    scene.ask_for("Portrait", [min_id])
    expect scene.pat.send(Server.studio.leave_out(scene.id, seen)) fails e
      and e.code == "changed_elsewhere"
    expect scene.board().people.all((_, person) => person.presence is :here)
  })
}

test "a customer can't do the photographer's part, even in her own session" {
  play(() => {
    scene = twins_and_nana()
    (ann, id, shot) = (scene.ann, scene.id, copy scene.board().shots[0])
    replies = [
      ann.post_call(Server.studio.set_here(id, nana_id, false)),
      ann.post_call(Server.studio.send_home(id, [nana_id])),
      ann.post_call(Server.studio.call_back(id, nana_id)),
      ann.post_call(Server.studio.mark_taken(id, Seen.of(shot))),
      ann.post_call(Server.studio.undo_take(id, shot.people, 1)),
      ann.post_call(Server.studio.skip(id, Seen.of(shot))),
      ann.post_call(Server.studio.put_back(id, shot.people, :skipped)),
      ann.post_call(Server.studio.pick(id, shot.people)),
      ann.post_call(Server.studio.forecast_without(id, nana_id)),
      ann.post_call(Server.studio.leave_out(id, scene.forecast_without(nana_id))),
      ann.post_call(Server.studio.count_in(id, nana_id)),
    ]
    for reply in replies {
      expect reply.status() == 403 and reply.contains("Only the photographer can do that.")
    }
  })
}
