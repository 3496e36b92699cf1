// These call the server directly, as anyone could.
import calls { Edit }
import tasks
import server/scenarios { TestClient, kill, start }
import ./main { play }
import ./requests { Wish }
import ./scene { nana_id, twins_and_nana }
import ./sittings { booked, photographer }

with scenarios

test "a customer can't do the photographer's part, even in her own session" {
  play(() => {
    scene = twins_and_nana()
    (ann, id, shot) = (scene.ann, scene.id, copy scene.board().shots[0])
    replies = [
      ann.post_call(Server.studio.set_here(id, nana_id, false)),
      ann.post_call(Server.studio.send_home(id, [nana_id])),
      ann.post_call(Server.studio.call_back(id, nana_id)),
      ann.post_call(Server.studio.mark_taken(id, Seen.of(shot))),
      ann.post_call(Server.studio.undo_take(id, shot.people, 1)),
      ann.post_call(Server.studio.skip(id, Seen.of(shot))),
      ann.post_call(Server.studio.put_back(id, shot.people, :skipped)),
      ann.post_call(Server.studio.pick(id, shot.people)),
      ann.post_call(Server.studio.forecast_without(id, nana_id)),
      ann.post_call(Server.studio.leave_out(id, scene.forecast_without(nana_id))),
      ann.post_call(Server.studio.count_in(id, nana_id)),
    ]
    for reply in replies {
      expect reply.status() == 403 and reply.contains("Only the photographer can do that.")
    }
  })
}
