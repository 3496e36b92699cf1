// Going on without someone, counting them in, and the requests that are set aside meanwhile.
import tasks
import test_tabs { BrowserTab, css }
import server/scenarios { kill, start, wait }
import ./lineup { at_studio, cast, family_of, group }
import ./main { play }
import ./requests { Wish }
import ./scene {
  Scene, ada_id, ben_id, cy_id, dee_id, four_relatives, four_requests, joon_id, min_id, nana_id,
  twins_and_nana,
}
import ./screens {
  choose, cues, fill_in_request, free_to_go, go_on_without, headline, pile, pile_labels, plan_lines,
  plan_tab, sample_without_dayo, standings, studio_tab,
}
import ./studio

with scenarios, test_tabs

// ## In the lineup

test "someone who is left out is off the set, and can't be ticked or sent home" {
  var family = at_studio(["AB", "CD"])
  _ = family.mark_taken(group("AB"))
  slip = family.mark_taken(group("CD"))
  family.leave_out(1)
  expect family.set_here(1, each(true, false)) fails e and e.message.contains("A has been left out")
  expect family.send_home(1) fails e and e.message.contains("A has been left out")
  family.call_back(1)
  expect family.relative(1).presence is :left_out and not family.is_free_to_go(1)
  family.count_in(1)
  family.undo_take(group("CD"), slip)
  expect family.relative(1).presence is :expected and family.on_set == group("B")
}

test "someone who was sent home can't be left out, and only someone left out is counted in" {
  var family = at_studio([])
  family.send_home(1)
  expect family.leave_out(1) fails e and e.message == "A has already been sent home."
  before = copy family
  family.count_in(each(1, 2))
  expect family == before
}

test "requests go ahead with the rest or are set aside, and come back as they were" {
  var family = at_studio(["ABC", "BC", "BCD", "C"])
  for letters in ["BCD", "C"] { family.skip(group(letters)) }
  before = copy family.requests
  for id in [2, 3] { family.leave_out(id) }
  expect cast(family, 7) == (group("A"), group("BC"), :wanted)
  expect cast(family, 8) == (group(""), group("BC"), :set_aside(false))
  expect cast(family, 9) == (group("D"), group("BC"), :skipped)
  expect cast(family, 10) == (group(""), group("C"), :set_aside(true))
  expect family.put_back(group(""), from: :set_aside(true)) fails _
  expect family.mark_taken(group("")) fails _
  for id in each([2, 3], [3, 2]) { family.count_in(id) }
  expect family.requests == before
}

test "an edit may keep someone who is left out, or take them off, but nothing may add them" {
  var family = at_studio(["AB", "CD"])
  family.leave_out(2)
  expect family.add_request("New", group("BC")) fails e
    and e.message.contains("B has been left out")
  expect family.edit_request(8, "CD", group("BCD")) fails e
    and e.message.contains("B has been left out")
  family.edit_request(7, "AB", group("B"))
  expect cast(family, 7) == (group(""), group("B"), :set_aside(false))
  expect family.edit_request(7, "AB", group("")) fails _
  family.edit_request(7, "AB", group("BE"))
  expect cast(family, 7) == (group("E"), group("B"), :wanted)
  family.edit_request(7, "AB", group("E"))
  expect cast(family, 7) == (group("E"), group(""), :wanted)
}

test "removing a relative keeps a request that names only people who are left out" {
  var family = family_of(["AB"])
  family.leave_out(2)
  family.remove_relative(1)
  expect cast(family, 7) == (group(""), group("B"), :set_aside(false))
  family.remove_relative(2)
  expect family.requests.is_empty()
}

test "a picture stays without someone who is counted in, and they can't be removed" {
  var family = at_studio(["AB"])
  family.leave_out(2)
  number = family.mark_taken(group("A"))
  if each(false, true) { family.count_in(2) }
  expect cast(family, 7) == (group("A"), group("B"), :taken(number))
  expect family.remove_relative(2) fails e and e.message.contains("taken without B")
}

// ## On the page and the server

fn listed(tab: BrowserTab) -> List<Text> { tab.texts(css("dialog li :is(strong, small)")) }

fn absences(tab: BrowserTab, within: Str) -> List<Text> { tab.texts(css("{within} .absence")) }

test "the photographer is told what becomes of each shot, and can think better of it" {
  play(() => {
    scene = four_relatives()
    scene.ask_for("Ada", [ada_id])
    scene.ask_for("Ben", [ben_id])
    scene.ask_for("Ada and Dee", [ada_id, dee_id])
    scene.ask_for("Ben and Dee", [ben_id, dee_id])
    scene.ask_for("Cy and Dee", [cy_id, dee_id])
    scene.ask_for("Dee", [dee_id])
    scene.ask_for("Everyone", [ada_id, ben_id, cy_id, dee_id])
    pat = studio_tab(scene.pat, scene.id)
    for title in ["Ben", "Cy and Dee"] { choose(pat, title, "Already taken") }
    for button in ["Taken (2)", "Retake Cy and Dee", "Go on without Dee"] { pat.click(button) }
    expect listed(pat) == [
      "Ada and Dee",
      "Goes ahead with Ada, as one shot with “Ada”.",
      "Ben and Dee",
      "Goes ahead with Ben, so “Ben” is wanted again.",
      "Cy and Dee",
      "Returns to “Taken”, with no retake.",
      "Dee",
      "Is set aside, since nobody is left in it.",
      "Everyone",
      "Goes ahead with Ada, Ben, and Cy.",
    ]

    before = scene.board()
    pat.click("Cancel")
    expect pat.count(css("dialog")) == 0 and scene.board() == before
  })
}

test "someone who is left out isn't here and can't be ticked, until they're counted in" {
  play(() => {
    scene = four_relatives()
    (pat, ann) = (studio_tab(scene.pat, scene.id), studio_tab(scene.ann, scene.id))
    pat.click("Go on without Dee")
    expect pat.is_visible("No wanted shot names Dee.")
    pat.click("Confirm")
    wait(5s)
    for tab in [pat, ann] {
      expect standings(tab)[3] == "Left out" and tab.is_visible("Who's here 3 of 4")
      expect free_to_go(tab) == ["Ada", "Ben", "Cy"] and not tab.is_visible("Dee is here")
    }

    expect ann.count(css(".arrivals button")) == 0
    pat.click("Count in Dee")
    expect standings(pat)[3] == "Not here · 0 shots to go" and pat.count(css("dialog")) == 0
  })
}

test "confirming a list that has changed saves nothing, and shows the new one" {
  is_overtaken = each(false, true)
  play(() => {
    scene = four_relatives()
    scene.ask_for("Ada and Dee", [ada_id, dee_id])
    pat = studio_tab(scene.pat, scene.id)
    pat.click("Go on without Dee")
    if is_overtaken {
      pat.set_network(:late_request(2s))
      pat.click("Confirm")
    }

    scene.ask_for("Ben and Dee", [ben_id, dee_id])
    wait(10s)
    pat.set_network(:ok)
    if not is_overtaken { pat.click("Confirm") }
    wait(1s)
    expect pat.texts(css("dialog strong")) == ["Ada and Dee", "Ben and Dee"]
    expect pat.has_text(css("dialog"), "has changed") and pat.is_checked("Dee is here")
    pat.click("Confirm")
    expect standings(pat) == ["1 shot to go", "1 shot to go", "Free to go", "Left out"]

    replies = [
      scene.ann.post_call(Server.studio.leave_out(scene.id, scene.forecast_without(ada_id))),
      scene.ann.post_call(Server.studio.count_in(scene.id, dee_id)),
    ]
    expect replies.all(it => it.status() == 403)
  })
}

test "the sample goes on without Dayo, who turns up after all" {
  play(() => {
    pat = sample_without_dayo()
    for _ in 0..7 { pat.click("Mark as taken") }
    pat.click("Go on without Dayo")
    expect pat.texts(css("dialog strong")) == ["The whole family", "The Okafors"]
    pat.click("Confirm")
    expect headline(pat) == ["The whole family", "without Dayo", "Marco has to leave by 10:20 AM."]
    expect cues(pat)[0] == "Papa Luis, Joon, Theo, Marco, Priya, Isla" and cues(pat)[2] == ""
    pat.click("Mark as taken")
    expect pat.is_visible("8 of 9 taken")
    expect free_to_go(pat).join(", ")
      == "Nana Rosa, Papa Luis, Elena, Joon, Mina, Theo, Marco, Priya, Isla"
    pat.click("Plan")
    expect pat.is_visible("Taken without Dayo")

    kill()
    start([])
    for button in ["At the studio", "Count in Dayo"] { pat.click(button) }
    expect headline(pat)[0] == "Waiting for people to arrive"
    expect standings(pat)[10] == "Not here · 1 shot to go · 1 picture taken without them"
    pat.click("Dayo is here")
    expect headline(pat)[0] == "The Okafors" and cues(pat)[..2] == ["Dayo", "Carmen, Zuri"]
    for button in [pile(2), "Retake The whole family", pile(1)] { pat.click(button) }
    expect headline(pat) == ["The whole family", "Marco has to leave by 10:20 AM."]
    expect cues(pat)[0] == "Dayo" and pat.count(css(".cues .stay li")) == 11
    expect cues(pat)[2] == "" and free_to_go(pat).is_empty()
    choose(pat, "The whole family", "Skip this shot")
    pat.click(pile(2))
    expect absences(pat, ".queue") == ["Taken without Dayo"] and pat.is_visible("8 of 9 taken")
  })
}

test "all three screens say who is missing, until the shots come apart again" {
  play(() => {
    scene = four_requests()
    pat = studio_tab(scene.pat, scene.id)
    expect headline(pat)[0] == "Fourth"
    go_on_without(pat, "Dee")
    expect plan_lines(scene)
      == "First | Second | Third | without Dee | Fourth | Set aside | without Dee"
    ann = studio_tab(scene.ann, scene.id)
    for tab in [pat, ann] {
      expect headline(tab)[0] == "First" and tab.is_visible("0 of 2 taken")
      expect tab.texts(css(".queue strong")) == ["First", "Second / Third"]
      expect absences(tab, ".queue") == ["Third: without Dee"]
      tab.click("Set aside (1)")
      expect tab.texts(css(".queue :is(strong, .absence)")) == ["Fourth", "without Dee"]
    }

    ann.click("Running order")
    expect ann.texts(css(".running-order :is(h3, .absence)"))
      == ["First", "Second / Third", "Third: without Dee"]

    pat.click("Count in Dee")
    expect headline(pat)[0] == "First" and pat.is_visible("0 of 4 taken")
    expect plan_lines(scene) == "First | Second | Third | Fourth"
    pat.click("Dee is here")
    expect headline(pat)[0] == "Fourth"
  })
}

test "the customer can keep someone who is left out in a request, but can't add or remove them" {
  play(() => {
    scene = four_relatives(here: [ada_id, ben_id, cy_id])
    scene.ask_for("First", [ada_id, dee_id])
    pat = studio_tab(scene.pat, scene.id)
    go_on_without(pat, "Dee")
    ann = plan_tab(scene.ann, scene.id)
    fill_in_request(ann, "Second", ["Cy", "Dee (left out)"])
    ann.click("Add photograph")
    expect ann.has_text(css("dialog"), "Dee has been left out.")
    for button in ["Cancel", "Edit First"] { ann.click(button) }
    expect ann.is_checked("Ada") and ann.is_checked("Dee (left out)")
    for button in ["Ben", "Save"] { ann.click(button) }
    wait(5s)
    expect headline(pat)[..2] == ["First", "without Dee"] and cues(pat) == ["Ada, Ben", "", ""]

    // The first press is stopped, since someone else has changed what's up next.
    for _ in 0..2 {
      pat.click("Mark as taken")
      wait(5s)
    }

    expect ann.texts(css(".shot-card .badge")) == ["Taken without Dee"]
    ann.reload()  // Otherwise her press would be stopped, as Dee's row has changed.
    for button in ["Remove Dee", "Remove"] { ann.click(button) }
    expect ann.is_visible("A shot has been taken without Dee, so they can't be removed.")
    for button in ["Count in Dee", "Dee is here", "Send Dee home", pile(2), "Retake First"] {
      pat.click(button)
    }

    expect pat.screen().contains("Dee has been sent home.") and pat.is_visible("1 of 1 taken")
  })
}

test "a skipped request goes ahead without two people when it's put back" {
  play(() => {
    scene = four_relatives()
    scene.ask_for("First", [ada_id, ben_id, cy_id, dee_id])
    scene.ask_for("Second", [cy_id, dee_id])
    pat = studio_tab(scene.pat, scene.id)
    choose(pat, "First", "Skip this shot")
    for name in ["Cy", "Dee"] { go_on_without(pat, name) }
    expect plan_lines(scene)
      == "First | Skipped | without Cy and Dee | Second | Set aside | without Cy and Dee"
    expect free_to_go(pat) == ["Ada", "Ben"]
    for button in [pile(3), "Put back First", pile(1)] { pat.click(button) }
    expect headline(pat)[..2] == ["First", "without Cy and Dee"] and cues(pat)[0] == "Ada, Ben"
    pat.click("Count in Cy")
    expect absences(pat, ".queue") == ["without Dee", "without Dee"]
    expect pat.texts(css(".waiting")) == ["Waiting for Cy", "Waiting for Cy"]
    expect headline(pat)[0] == "Waiting for people to arrive"
  })
}

test "a shot that was taken is wanted again if another comes to its people, and a pick ends" {
  play(() => {
    scene = four_relatives()
    scene.ask_for("First", [ada_id, ben_id])
    scene.ask_for("Second", [ada_id, ben_id, dee_id])
    scene.ask_for("Third", [cy_id, dee_id])
    pat = studio_tab(scene.pat, scene.id)
    choose(pat, "First", "Already taken")
    choose(pat, "Third", "Take this next")
    go_on_without(pat, "Dee")
    expect headline(pat) == [
      "First / Second",
      "Second: without Dee",
      "Of the shots that are ready, this moves the fewest people.",
    ]
    expect cues(pat) == ["", "Ada, Ben", ""] and pat.is_visible("0 of 2 taken")
  })
}

test "a request that's set aside keeps its place, and can be edited or removed" {
  play(() => {
    scene = four_relatives()
    scene.ask_for("First", [dee_id])
    scene.ask_for("Second", [dee_id])
    pat = studio_tab(scene.pat, scene.id)
    go_on_without(pat, "Dee")
    expect headline(pat)[0] == "That's a wrap"
    scene.ask_for("Third", [ada_id])
    expect plan_lines(scene)
      == "First | Set aside | without Dee | Second | Set aside | without Dee | Third"
    ann = plan_tab(scene.ann, scene.id)
    expect ann.is_visible("Photographs 1") and ann.texts(css(".family small"))[3] == "Left out"
    ann.click("Remove Dee")
    expect ann.is_visible("They'll be taken out of 2 shots.")
    for button in ["Cancel", "Remove First", "Remove", "Edit Second", "Ada"] { ann.click(button) }
    expect ann.has_text(css("dialog"), "the same people as in “Third”")
    ann.click("Save")
    expect plan_lines(scene) == "Second | without Dee | Third"
  })
}

// Returns the photographer's tab too. The five requests come to two shots, and one is set aside.
fn merged_without_dee() -> (Scene, BrowserTab) {
  scene = four_relatives()
  for title in ["First", "Second"] { scene.ask_for(title, [ada_id, ben_id]) }
  scene.ask_for("Third", [cy_id])
  scene.ask_for("Fourth", [cy_id, dee_id])
  scene.ask_for("Fifth", [dee_id])
  pat = studio_tab(scene.pat, scene.id)
  go_on_without(pat, "Dee")
  (scene, pat)
}

test "a card says whether its requests name the same people, or only come to them" {
  play(() => {
    (scene, _) = merged_without_dee()
    ann = plan_tab(scene.ann, scene.id)
    expect ann.texts(css(".family h3")) == ["The family"]
    expect ann.texts(css(".family strong")) == ["Ada", "Ben", "Cy", "Dee"]
    expect ann.is_visible("Photographs 2") and ann.count(css(".shot-card")) == 3
    expect [1, 2, 3].map(place => ann.texts(css(".shot-card:nth-of-type({place}) small"))) == [
      ["These 2 requests name the same people, so they're one shot."],
      ["These 2 requests come to the same people, so they're one shot."],
      [],
    ]
  })
}

test "“Set aside” is a tab while it has a request, or is the one that's open" {
  play(() => {
    (_, pat) = merged_without_dee()
    expect pile_labels(pat) == ["To take (2)", "Taken (0)", "Skipped (0)", "Set aside (1)"]
    for button in ["Set aside (1)", "Count in Dee"] { pat.click(button) }
    expect pat.texts(css("[role=tab][aria-selected=true]")) == ["Set aside (0)"]
    expect pat.is_visible("There are no shots here.")
    pat.click("To take (4)")
    expect pile_labels(pat) == ["To take (4)", "Taken (0)", "Skipped (0)"]
  })
}

test "if Nana is asked for just as she's left out, exactly one of the two happens" {
  play(() => {
    scene = twins_and_nana()
    leaving_out = Server.studio.leave_out(scene.id, scene.forecast_without(nana_id))
    asking = Server.requests.add(scene.id, Wish { title: "Nana", people: [nana_id] })
    simulate(only: [], () => {
      replies = tasks.map_index(2, i => if i == 0 {
        scene.pat.post_call(leaving_out)
      } else {
        scene.ann.post_call(asking)
      })

      (was_left_out, was_asked_for) = (replies[0].status() == 200, replies[1].status() == 200)
      nana = copy scene.board().people.values()[2]
      expect was_left_out != was_asked_for
      expect (nana.presence is :left_out) == was_left_out
        and (nana.shots_left == 1) == was_asked_for
    })
  })
}

test "nobody is left out if another change has altered what becomes of their shots" {
  play(() => {
    scene = twins_and_nana()
    seen = scene.forecast_without(joon_id)
    scene.ask_for("Portrait", [min_id])
    expect scene.pat.send(Server.studio.leave_out(scene.id, seen)) fails e
      and e.code == "changed_elsewhere"
    expect scene.board().people.all((_, person) => person.presence is :here)
  })
}
