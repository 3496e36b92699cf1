import calls { Edit, Seen }
import server/access_test { Customer }
import server/request_search
import server/scenarios { TestClient, anonymous }
import server/two_worlds
import ./account { joined, signed_in }
import ./board
import ./booking { Title }
import ./lineup { Name, Profile }
import ./main { play }
import ./people { invited }
import ./relatives
import ./requests { Wish }
import ./scene { nana_id, twins_and_nana }
import ./sittings { booked, booking_for, sample_for }
import ./studio

// This fails if a user can see or change what's another's, or use what's only for staff. It finds
// each export by itself.
test "each route keeps users apart" with scenarios {
  set_time_limit(5m)
  access_test.run(play, set_up_users, [
    :shared("/_calls/account/join"),
    :shared("/_calls/reset/*"),
  ])
}

// The test above lets a `:shared` route send anything. This one plays a scene twice, changing only
// a secret, and fails if any route then sends an outsider something different.
test "only staff can tell what a member's email address is" with scenarios {
  set_time_limit(5m)
  two_worlds.run(play, worlds => {
    (admin, (bo, _)) = (signed_in("admin"), invited("bo"))
    _ = worlds.secretly_either(
      owner: admin,
      outsiders: [bo, anonymous()],
      () => admin.post_call(Server.people.invite("Ann", "ann@example.com", :customer)),
      () => admin.post_call(Server.people.invite("Ann", "amy@example.com", :customer)),
    )
    _ = plan_everything(bo, "bo")
  })
}

test "another customer can't tell who is in a family" with scenarios {
  set_time_limit(5m)
  two_worlds.run(play, worlds => {
    (ann, (bo, _)) = (joined("ann"), invited("bo"))
    id = booked(ann)
    _ = worlds.secretly_either(
      owner: ann,
      outsiders: [bo, anonymous()],
      () => ann.post_call(Server.relatives.add(id, Profile { name: "bo's aunt" })),
      () => ann.post_call(Server.relatives.add(id, Profile { name: "Rosa", note: "Is unwell" })),
    )
    _ = plan_everything(bo, "bo")
  })
}

test "no request panics or breaks a rule" (seed: request_search.Seed) with scenarios {
  set_time_limit(15m)
  request_search.run(play, seed, set_up_users)
}

// List what a lower role may use after `except`, so that a route that's added later is refused too.
const only_for_admins = """
  /_calls/people/* except /_calls/people/list /_calls/people/invite /_calls/people/withdraw
  /_calls/people/set_disabled
  """

// This is called for each of two users, on one server. If the test can't make an export work, it
// prints a line to add here, and a release waits for that.
fn set_up_users(name: Str) -> Customer {
  (user, signed_out, admin) = (joined(name), joined("old-{name}"), signed_in("admin"))
  expect signed_out.post("/_calls/sign_out", "").status() == 204
  ((clerk, _), (leaver, leaver_id)) =
    (invited("clerk-{name}", :photographer), invited("left-{name}", :photographer))
  direct_everything(clerk, plan_everything(user, name))
  _ = sample_for(leaver)
  Customer {
    people: [user],
    staff: [copy admin, copy clerk],  // They may see every user's data.
    staff_only: ["/_calls/people/*", "/_calls/sittings/add_sample", "/_calls/studio/*"],
    refused: [(signed_out, "/_calls/account/my_name"), (clerk, only_for_admins)],
    leavers: [(leaver, admin.new_call(Server.people.set_disabled(leaver_id, true)))],
  }
}

// The tests above can't guess ids and times of day, so this shows them a customer's every call. It
// returns a sitting that has one shot, of the relative whose id is 1.
fn plan_everything(customer: TestClient, name: Str) -> Text {
  title = Title.of("{name}'s reunion") else panic("the name is too long")
  (id, details) = (booked(customer, title), booking_for(title))
  _ = customer.send(Server.sittings.update(id, Edit.of(details, details)))

  aunts_name = Name.of("{name}'s aunt") else panic("the name is too long")
  aunt = Profile { name: aunts_name, leaves_at: details.starts_at }
  aunt_id = customer.send(Server.relatives.add(id, aunt))
  _ = customer.send(Server.relatives.update(id, aunt_id, Edit.of(aunt, aunt)))
  _ = customer.send(Server.relatives.add(id, Profile { name: "Spare" }))

  wish = Wish { title, people: [aunt_id] }
  for _ in 0..2 { _ = customer.send(Server.requests.add(id, wish)) }
  shown = customer.send(Server.board.get(id))
  asked = shown.shots[0].requests
  _ = customer.send(Server.requests.update(id, asked[0].id, Edit.of(wish, wish)))
  customer.send(Server.requests.remove(id, asked[1].id, Seen.of(wish)))
  customer.send(Server.relatives.remove(id, Seen.of(shown.people.values()[1])))
  _ = customer.send(Server.relatives.add_with_household(id, Profile { name: "Baby" }))
  id
}

// This does the same for a photographer's calls.
fn direct_everything(staff: TestClient, id: Text) {
  shot = copy staff.send(Server.board.get(id)).shots[0]
  _ = staff.send(
    Server.studio.leave_out(id, Seen.of(staff.send(Server.studio.forecast_without(id, 1))))
  )
  _ = staff.send(Server.studio.count_in(id, 1))
  _ = staff.send(Server.studio.set_here(id, 1, true))
  _ = staff.send(Server.studio.pick(id, shot.people))
  taken = staff.send(Server.studio.mark_taken(id, Seen.of(shot)))
  _ = staff.send(Server.studio.undo_take(id, shot.people, taken.number))
  _ = staff.send(Server.studio.skip(id, Seen.of(shot)))
  staff.send(Server.studio.send_home(id, shot.people))
  staff.send(Server.studio.call_back(id, 1))
  _ = staff.send(Server.studio.put_back(id, shot.people, :skipped))
}

test "a customer can't do the photographer's part, even in her own session" with scenarios {
  play(() => {
    scene = twins_and_nana()
    (ann, id, shot) = (scene.ann, scene.id, copy scene.board().shots[0])
    replies = [
      ann.post_call(Server.studio.set_here(id, nana_id, false)),
      ann.post_call(Server.studio.send_home(id, [nana_id])),
      ann.post_call(Server.studio.call_back(id, nana_id)),
      ann.post_call(Server.studio.mark_taken(id, Seen.of(shot))),
      ann.post_call(Server.studio.undo_take(id, shot.people, 1)),
      ann.post_call(Server.studio.skip(id, Seen.of(shot))),
      ann.post_call(Server.studio.put_back(id, shot.people, :skipped)),
      ann.post_call(Server.studio.pick(id, shot.people)),
      ann.post_call(Server.studio.forecast_without(id, nana_id)),
      ann.post_call(Server.studio.leave_out(id, scene.forecast_without(nana_id))),
      ann.post_call(Server.studio.count_in(id, nana_id)),
    ]
    for reply in replies {
      expect reply.status() == 403 and reply.contains("Only the photographer can do that.")
    }
  })
}
