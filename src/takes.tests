// Marking a shot as taken, who is then on the set, and Undo.
import calls { Edit, Seen }
import tasks
import test_tabs { css }
import server/scenarios { becomes_true, kill, start, wait }
import ./lineup { at_studio, group, shoot_and_undo }
import ./main { play }
import ./requests { Wish }
import ./scene { joon_id, min_id, nana_id, twins_and_nana }
import ./screens {
  choose, cues, fill_in_request, free_to_go, headline, pile_labels, plan_tab, sample_without_dayo,
  studio_tab,
}
import ./sittings { photographer }
import ./studio

with scenarios, test_tabs

// ## In the lineup

test "what has been taken stays on the list, and so does anyone who is here" {
  var family = at_studio(["AB"])
  _ = family.mark_taken(group("AB"))
  family.set_here(1, false)
  expect family.edit_request(7, "AB", group("ABC")) fails e
    and e.message.contains("already been taken")
  expect family.remove_request(7) fails _
  expect family.remove_relative(1) fails e and e.message.contains("has been taken")
  expect family.remove_relative(3) fails e and e.message.contains("at the studio")
}

test "someone who steps out and comes back is no longer on the set" {
  var family = at_studio(["AB"])
  _ = family.mark_taken(group("AB"))
  family.set_here(1, false)
  family.set_here(1, true)
  expect family.on_set == group("B")
}

test "undoing a take restores the set, and a retake leaves everyone standing" {
  var family = at_studio(["AB", "CD"])
  _ = family.mark_taken(group("AB"))
  slip = family.mark_taken(group("CD"))
  family.undo_take(group("CD"), slip)
  expect family.on_set == group("AB") and family.is_wanted(group("CD"))

  blink = family.mark_taken(group("CD"))
  expect family.undo_take(group("CD"), slip) fails e and e.message.contains("has changed")
  family.put_back(group("CD"), from: :taken(blink))
  expect family.on_set == group("CD") and family.is_wanted(group("CD"))
}

test "undoing a take goes back to a set that was waiting for its retake" {
  var family = at_studio(["AB", "CD"])
  blink = family.mark_taken(group("AB"))
  family.put_back(group("AB"), from: :taken(blink))
  people = group(each("AB", "CD"))
  slip = family.mark_taken(people)
  family.undo_take(people, slip)
  expect family.on_set == group("AB")
}

test "undoing a take doesn't put back someone who has stepped out and come back" {
  var family = at_studio(["ABC", "DE"])
  _ = family.mark_taken(group("ABC"))
  for is_here in [false, true] { family.set_here(1, is_here) }
  slip = family.mark_taken(group("DE"))
  for is_here in [false, true] { family.set_here(2, is_here) }
  family.undo_take(group("DE"), slip)
  expect family.on_set == group("C")
}

test "undoing an earlier take leaves the set alone, and a second undo goes back past both" {
  var family = at_studio(["AB", "CD", "EF"])
  _ = family.mark_taken(group("AB"))
  earlier = family.mark_taken(group("CD"))
  later = family.mark_taken(group("EF"))
  family.undo_take(group("CD"), earlier)
  expect family.on_set == group("EF")
  family.undo_take(group("EF"), later)
  expect family.on_set == group("AB")
}

test "undoing an earlier take leaves the set alone while it waits for a retake" {
  var family = at_studio(["AB", "CD"])
  slip = family.mark_taken(group("AB"))
  blink = family.mark_taken(group("CD"))
  family.put_back(group("CD"), from: :taken(blink))
  family.undo_take(group("AB"), slip)
  expect family.on_set == group("CD")
}

test "undoing a take makes every request that it answered wanted, even one that was skipped" {
  var family = at_studio(["AB"])
  family.skip(group("AB"))
  _ = family.add_request("Again", group("AB"))
  expect family.requests.values().map(it => it.progress) == [:skipped, :wanted]
  shoot_and_undo(edit family, "AB")
  expect family.requests.values().map(it => it.progress) == [:wanted, :wanted]
}

// ## On the page and the server

test "a double tap or a lost reply takes just one shot" {
  play(() => {
    tab = sample_without_dayo()
    tab.set_network(each(:ok, :lost_reply(1), :repeat(5s)))
    tab.double_click("Mark as taken")
    wait(45s)
    expect tab.is_visible("1 of 9 taken")
  })
}

test "a shot that was taken out of turn is counted, and can be retaken" {
  play(() => {
    tab = sample_without_dayo()
    choose(tab, "The Okafors", "Skip this shot")
    choose(tab, "Rosa and Luis", "Already taken")
    expect pile_labels(tab) == ["To take (7)", "Taken (1)", "Skipped (1)"]
    expect tab.is_visible("1 of 8 taken")
    expect cues(tab) == ["Elena, Marco, Carmen", "Nana Rosa, Papa Luis", ""]
    tab.click("Taken (1)")
    tab.click("Retake Rosa and Luis")
    expect tab.is_visible("0 of 8 taken")
  })
}

test "asking again for a group that was taken keeps its people, and says so" {
  play(() => {
    scene = twins_and_nana()
    (pat, ann) = (studio_tab(scene.pat, scene.id), plan_tab(scene.ann, scene.id))
    pat.click("Mark as taken")
    fill_in_request(ann, "Silly faces", ["Joon", "Min"])
    ann.click("Add photograph")
    expect ann.is_visible("That shot is back on the list to take.")
    expect becomes_true(5s, () => free_to_go(pat) == ["Nana"])
    expect headline(pat)[0] == "The twins / Silly faces" and cues(pat) == ["", "Min, Joon", ""]
  })
}

test "Undo brings back the shot, with the same people to move" {
  play(() => {
    tab = sample_without_dayo()
    tab.click("Mark as taken")
    tab.click("Mark as taken")
    tab.click("Undo")
    expect cues(tab) == ["Nana Rosa, Papa Luis, Elena, Carmen", "Marco", "Priya, Isla"]
  })
}

test "after a retake is undone, its people are told to stay put" {
  play(() => {
    scene = twins_and_nana()
    tab = studio_tab(scene.pat, scene.id)
    for button in ["Mark as taken", "Taken (1)", "Retake The twins", "Mark as taken", "Undo"] {
      tab.click(button)
    }

    expect cues(tab) == ["", "Min, Joon", ""]
  })
}

test "if two photographers mark one shot as taken at once, one of them succeeds" {
  play(() => {
    scene = twins_and_nana()
    both = [copy scene.pat, photographer("sam")]
    taking = Server.studio.mark_taken(scene.id, Seen.of(scene.board().shots[0]))
    simulate(only: [], () => {
      replies = tasks.map_index(2, i => both[i].post_call(taking))
      expect replies.count(reply => reply.status() == 200) == 1
    })
  })
}

test "a shot isn't taken or skipped from a screen that missed the customer's change to it" {
  play(() => {
    scene = twins_and_nana()
    seen = copy scene.board().shots[0]
    if each(true, false) {
      scene.ask_for("Silly faces", [joon_id, min_id])
    } else {
      twins = Wish { title: "The twins", people: seen.people }
      with_nana = Edit.of(twins, Wish { ..twins, people: [min_id, joon_id, nana_id] })
      _ = scene.ann.send(Server.requests.update(scene.id, seen.requests[0].id, with_nana))
    }

    expect scene.pat.send(Server.studio.mark_taken(scene.id, Seen.of(seen))) fails e
      and e.message == "That shot has changed since you saw it."
    expect scene.pat.send(Server.studio.skip(scene.id, Seen.of(seen))) fails e
      and e.code == "changed_elsewhere"
  })
}

test "a take is saved once through crashes and lost replies, and the set is remembered" {
  play(() => {
    scene = twins_and_nana()
    scene.ask_for("Nana and Min", [min_id, nana_id])
    taking = Server.studio.mark_taken(scene.id, Seen.of(scene.board().shots[0]))
    same_call = scene.pat.with_header("idempotency-key", "first-take")
    _ = simulate(() => same_call.post_call(taking))
    number = same_call.send(taking).number
    kill()
    start([])
    after = scene.board()
    expect after.shots[0].progress == :taken(number)
    expect after.steps.map(step => step.changeover.step_out) == [[joon_id]]
  })
}
