// Putting a picture back for a retake, calling that off, and when the earlier picture stands.
import calls { Edit, Seen }
import test_tabs { BrowserTab, css }
import server/scenarios { becomes_true, wait }
import ./lineup {
  Profile, after_latecomer, at_studio, cast, group, shoot_and_put_back, shoot_and_undo,
}
import ./main { play }
import ./relatives
import ./requests { Wish }
import ./scene { Scene, ada_id, ben_id, cy_id, dee_id, four_relatives }
import ./screens {
  choose, cues, go_on_without, headline, pile, plan_lines, plan_tab, remove_dee, standings,
  studio_tab, taken_titles,
}
import ./studio

with scenarios, test_tabs

// ## In the lineup

test "retakes don't make a session grow" {
  var family = at_studio(["AB"])
  for _ in 0..5 {
    blink = family.mark_taken(group("AB"))
    family.put_back(group("AB"), from: :taken(blink))
  }

  expect family.takes.is_empty()
}

test "a take that was undone left no picture, though an earlier take did" {
  var family = at_studio(["AB"])
  shoot_and_undo(edit family, "AB")
  family.skip(group("AB"))
  expect family.request(7).progress is :skipped

  family.put_back(group("AB"), from: :skipped)
  first = shoot_and_put_back(edit family, "AB")
  shoot_and_undo(edit family, "AB")
  family.skip(group("AB"))
  expect family.request(7).progress == :taken(first)
}

test "a retake has no picture once it gains someone, or loses someone who is in the picture" {
  var family = at_studio(["AB"])
  _ = shoot_and_put_back(edit family, "AB")
  match each(0..3) {
    0 => family.edit_request(7, "AB", group("ABC"))
    1 => for letters in ["ABC", "AB"] { family.edit_request(7, "AB", group(letters)) }
    else => {
      family.set_here(2, false)
      family.remove_relative(2)
    }
  }

  family.skip(family.request(7).people)
  expect family.request(7).progress is :skipped
}

test "a retake keeps its picture if it only loses someone who is left out" {
  var family = at_studio(["AB"])
  family.leave_out(2)
  number = shoot_and_put_back(edit family, "A")
  if each(false, true) {
    family.edit_request(7, "A", group("A"))
  } else {
    family.remove_relative(2)
  }

  family.skip(group("A"))
  expect cast(family, 7) == (group("A"), group(""), :taken(number))
}

test "calling off a retake restores a request that was renamed, but not one that joined it" {
  var family = at_studio(["AB"])
  number = shoot_and_put_back(edit family, "AB")
  family.edit_request(7, "Twins", group("AB"))
  _ = family.add_request("Silly faces", group("AB"))
  family.skip(group("AB"))
  expect family.requests.values().map(it => it.progress) == [:taken(number), :skipped]
}

test "a take whose retake was called off can be retaken, but it's too late to undo it" {
  var family = at_studio(["AB"])
  number = shoot_and_put_back(edit family, "AB")
  family.skip(group("AB"))
  expect family.undo_take(group("AB"), number) fails e and e.message.contains("has changed")
  family.put_back(group("AB"), from: :taken(number))
  expect family.is_wanted(group("AB"))
}

test "a retake or an undo has whoever was counted in, unless they've been sent home" {
  var (family, number) = after_latecomer()
  family.send_home(2)
  expect family.put_back(group("A"), from: :taken(number)) fails e
    and e.message.contains("B has been sent home")
  expect family.undo_take(group("A"), number) fails e and e.message.contains("B has been sent home")
  family.call_back(2)
  if each(false, true) {
    family.undo_take(group("A"), number)
  } else {
    family.put_back(group("A"), from: :taken(number))
  }

  expect cast(family, 7) == (group("AB"), group(""), :wanted)
}

test "a retake that's called off is again without whoever was missing, even after a slip" {
  var (family, number) = after_latecomer()
  family.put_back(group("A"), from: :taken(number))
  if each(false, true) { shoot_and_undo(edit family, "AB") }
  match each(0..3) {
    0 => family.skip(group("AB"))
    1 => family.leave_out(1)
    else => family.leave_out(2)
  }

  expect cast(family, 7) == (group("A"), group("B"), :taken(number))
}

test "a picture can't be retaken or undone while someone in it is left out" {
  var family = at_studio(["AB"])
  number = family.mark_taken(group("AB"))
  family.leave_out(2)
  expect family.put_back(group("AB"), from: :taken(number)) fails e
    and e.message.contains("B has been left out")
  expect family.undo_take(group("AB"), number) fails e and e.message.contains("B has been left out")
  expect cast(family, 7) == (group("AB"), group(""), :taken(number))
}

test "leaving someone out again doesn't call off a retake that's going ahead without them" {
  var family = at_studio(["AB"])
  family.leave_out(2)
  _ = shoot_and_put_back(edit family, "A")
  family.leave_out(2)
  expect cast(family, 7) == (group("A"), group("B"), :wanted)
}

// ## On the page and the server

test "a retake that's called off is still a picture, on both screens" {
  play(() => {
    scene = four_relatives()
    scene.ask_for("Ada and Ben", [ada_id, ben_id])
    scene.ask_for("Cy", [cy_id])
    pat = studio_tab(scene.pat, scene.id)
    for title in ["Ada and Ben", "Cy"] { choose(pat, title, "Already taken") }
    for button in ["Taken (2)", "Retake Ada and Ben", "To take (1)"] { pat.click(button) }
    choose(pat, "Ada and Ben", "Skip this shot")
    ann = studio_tab(scene.ann, scene.id)
    for tab in [pat, ann] {
      expect tab.is_visible("2 of 2 taken") and taken_titles(tab) == ["Ada and Ben", "Cy"]
    }

    ann.click("Plan")
    expect ann.texts(css(".shot-card .badge")) == ["Taken", "Taken"]
    expect ann.count(css(".shot-card button")) == 0
    request_id = scene.board().shots[0].requests[0].id
    wish = Wish { title: "Ada and Ben", people: [ada_id, ben_id] }
    replies = [
      scene.ann.post_call(Server.requests.update(scene.id, request_id, Edit.of(wish, wish))),
      scene.ann.post_call(Server.requests.remove(scene.id, request_id, Seen.of(wish))),
    ]
    expect replies.all(it => it.contains("That photograph has already been taken."))

    scene.ask_for("Dee", [dee_id])
    expect becomes_true(5s, () => cues(pat) == ["Dee", "", "Cy"])
  })
}

test "pictures of someone who has to leave stay as they are, and their retake is called off" {
  play(() => {
    scene = four_relatives()
    scene.ask_for("First", [ada_id, dee_id])
    scene.ask_for("Second", [ben_id, dee_id])
    scene.ask_for("Third", [cy_id, dee_id])
    pat = studio_tab(scene.pat, scene.id)
    for button in ["Mark as taken", "Mark as taken", pile(2), "Retake Second"] { pat.click(button) }
    go_on_without(pat, "Dee")
    for title in ["First", "Second"] {
      pat.click("Retake {title}")
      expect pat.screen().contains("Dee has been left out.") and pat.is_visible("2 of 3 taken")
    }

    expect plan_lines(scene) == "First | Taken | Second | Taken | Third | without Dee"
    expect headline(pat)[..2] == ["Third", "without Dee"] and cues(pat) == ["Cy", "", "Ben"]
  })
}

test "a picture can be retaken with a latecomer, though its shot has been asked for again" {
  is_taken_again = each(false, true)
  play(() => {
    scene = four_relatives()
    scene.ask_for("First", [ada_id, dee_id])
    scene.ask_for("Its twin", [ada_id, dee_id])
    _ = scene.pat.send(Server.studio.leave_out(scene.id, scene.forecast_without(dee_id)))
    _ = scene.pat.send(Server.studio.mark_taken(scene.id, Seen.of(scene.board().shots[0])))
    scene.ask_for("Second", [ada_id])
    pat = studio_tab(scene.pat, scene.id)
    if is_taken_again {
      for button in ["Mark as taken", pile(2)] { pat.click(button) }
    }

    expect pat.count(css(".queue .link")) == 0
    for button in ["Count in Dee", "Dee is here"] { pat.click(button) }
    expect standings(pat)[3] == "Free to go · 1 picture taken without them"
    expect studio_tab(scene.ann, scene.id).count(css(".queue .link")) == 0
    pat.click("Retake “First” with Dee")
    expect headline(pat)[0] == "First / Its twin" and cues(pat) == ["Dee", "Ada", ""]
    expect standings(pat)[3] == "1 shot to go"
  })
}

// Asks for these people, takes it without those who aren't here, counts them in and presses Retake.
fn retake_with_latecomers(scene: Scene, people: List<Int>, latecomers: [Str]) -> BrowserTab {
  scene.ask_for("First", people)
  pat = studio_tab(scene.pat, scene.id)
  for name in latecomers { go_on_without(pat, name) }
  pat.click("Mark as taken")
  for name in latecomers { pat.click("Count in {name}") }
  for button in [pile(2), "Retake First", pile(1)] { pat.click(button) }
  pat
}

fn tick_in_first(scene: Scene, names: [Str]) {
  ann = plan_tab(scene.ann, scene.id)
  ann.click("Edit First")
  for name in names { ann.click(name) }
  ann.click("Save")
  wait(5s)
}

fn skip_first(scene: Scene, pat: BrowserTab) {
  expect scene.board().shots[0].progress is :wanted
  choose(pat, "First", "Skip this shot")
}

test "a retake keeps its picture when the latecomer is taken off it, or off the list" {
  is_removed = each(false, true)
  play(() => {
    scene = four_relatives(here: [ada_id])
    pat = retake_with_latecomers(scene, [ada_id, dee_id], ["Dee"])
    if is_removed { remove_dee(scene) } else { tick_in_first(scene, ["Dee"]) }
    skip_first(scene, pat)
    expect plan_lines(scene) == "First | Taken" and pat.is_visible("1 of 1 taken")
  })
}

test "a retake keeps its picture unless it gains someone, or loses someone who is in that" {
  (boxes, expected) = each<(List<Str>, Str)>(
    (["Dee"], "First | Taken without Eve"),
    (["Ben"], "First | Skipped"),
    (["Dee", "Cy"], "First | Skipped"),
  )
  play(() => {
    scene = four_relatives(here: [ada_id, ben_id])
    eve_id = scene.ann.send(Server.relatives.add(scene.id, Profile { name: "Eve" }))
    pat = retake_with_latecomers(scene, [ada_id, ben_id, dee_id, eve_id], ["Dee", "Eve"])
    tick_in_first(scene, boxes)
    skip_first(scene, pat)
    expect plan_lines(scene) == expected
  })
}
