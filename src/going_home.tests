// Who is free to go, sending them home, and calling them back.
import calls { Seen }
import tasks
import test_tabs { css }
import server/scenarios { becomes_true }
import ./lineup { at_studio, group }
import ./main { play }
import ./requests { Wish }
import ./scene { min_id, nana_id, twins_and_nana }
import ./screens { fill_in_request, free_to_go, headline, plan_tab, studio_tab }
import ./studio

with scenarios, test_tabs

// ## In the lineup

test "someone can go home once each of their shots has been taken or skipped" {
  var family = at_studio(["AB", "AC"])
  _ = family.mark_taken(group("AB"))
  expect family.send_home(1) fails e and e.message == "A can't go yet, since “AC” still needs them."
  family.skip(group("AC"))
  family.send_home(1)
  expect family.relative(1).presence is :sent_home and family.on_set == group("B")
}

test "a shot that's waiting for a latecomer still keeps the others" {
  var family = at_studio(["AB"], here: "A")
  expect family.send_home(1) fails _
  expect family.mark_taken(group("AB")) fails e and e.message == "B isn't here."
  expect family.pick(group("AB")) fails e and e.message == "B isn't here."
}

test "no shot becomes wanted for someone who was sent home, until they're called back" {
  var family = at_studio(["AB", "AC", "DE"])
  number = family.mark_taken(group("AB"))
  family.skip(group("AC"))
  family.send_home(1)
  expect family.add_request("New", group("AD")) fails e
    and e.message.contains("A has been sent home")
  expect family.edit_request(9, "DE", group("ADE")) fails _
  expect family.put_back(group("AC"), from: :skipped) fails _
  expect family.undo_take(group("AB"), number) fails _
  expect family.set_here(1, each(true, false)) fails _
  family.call_back(1)
  family.put_back(group("AC"), from: :skipped)
  expect not family.is_free_to_go(1)
}

// ## On the page and the server

test "someone can't be sent home from a screen that hasn't seen the customer's new request" {
  play(() => {
    scene = twins_and_nana()
    (pat, ann) = (studio_tab(scene.pat, scene.id), plan_tab(scene.ann, scene.id))
    fill_in_request(ann, "Portrait", ["Nana"])

    // Pat's page would hide the button as soon as Ann asked. So Pat presses first, on a slow
    // connection, and Ann's request overtakes hers.
    pat.set_network(:late_request(2s))
    pat.click("Send Nana home")
    ann.click("Add photograph")
    expect becomes_true(
      10s,
      () => pat.is_visible("Nana can't go yet, since “Portrait” still needs them."),
    )
    expect becomes_true(10s, () => free_to_go(pat).is_empty()) and pat.is_checked("Nana is here")
  })
}

test "a request for someone who was sent home can be added once they're called back" {
  play(() => {
    scene = twins_and_nana()
    (pat, ann) = (studio_tab(scene.pat, scene.id), plan_tab(scene.ann, scene.id))
    fill_in_request(ann, "Portrait", ["Nana"])
    pat.click("Send Nana home")
    ann.click("Add photograph")
    expect ann.has_text(css("dialog"), "Nana has been sent home.")
    pat.click("Call Nana back")
    ann.click("Add photograph")
    expect becomes_true(5s, () => headline(pat)[0] == "Portrait")
  })
}

test "nobody is sent home with a group if a new request needs one of them" {
  play(() => {
    scene = twins_and_nana()
    _ = scene.pat.send(Server.studio.mark_taken(scene.id, Seen.of(scene.board().shots[0])))
    scene.ask_for("Portrait", [nana_id])
    expect scene.pat.send(Server.studio.send_home(scene.id, [min_id, nana_id])) fails e
      and e.message == "Nana can't go yet, since “Portrait” still needs them."
    expect scene.board().people.all((_, person) => person.presence is :here)
  })
}

test "if Nana is asked for just as she's sent home, exactly one of the two happens" {
  play(() => {
    scene = twins_and_nana()
    simulate(only: [], () => {
      replies = tasks.map_index(2, i => if i == 0 {
        scene.pat.post_call(Server.studio.send_home(scene.id, [nana_id]))
      } else {
        scene.ann.post_call(Server.requests.add(scene.id, Wish {
          title: "Nana",
          people: [nana_id],
        }))
      })

      (was_sent, was_asked_for) = (replies[0].status() == 200, replies[1].status() == 200)
      nana = copy scene.board().people.values()[2]
      expect was_sent != was_asked_for
      expect (nana.presence is :sent_home) == was_sent and (nana.shots_left == 1) == was_asked_for
    })
  })
}
