// The studio screen, as the photographer and the customer see it.
import calls { Edit, Seen }
import test_tabs { BrowserTab, css }
import server/scenarios { TestClient, becomes_true, kill, start, wait }
import ./lineup { Profile }
import ./main { play }
import ./relatives
import ./requests { Wish }
import ./scene {
  Scene, ada_id, ben_id, cy_id, dee_id, four_relatives, four_requests, lees_and_wus, min_id,
  nana_id, twins_and_nana,
}
import ./screens {
  choose, cues, fill_in_request, free_to_go, go_on_without, headline, list_with_household, pile,
  plan_lines, plan_tab, remove_dee, sample_without_dayo, studio_tab, taken_titles,
}
import ./sittings { booked, photographer, sample_for }
import ./studio

with scenarios, test_tabs

test "the suggestion follows the arrivals, and an early leaver jumps the queue" {
  play(() => {
    pat = photographer()
    tab = studio_tab(pat, sample_for(pat))
    tab.click("Nana Rosa is here")
    expect headline(tab)
      == ["Waiting for people to arrive", "“Rosa and Luis” just needs Papa Luis."]
    tab.click("Papa Luis is here")
    expect headline(tab)
      == ["Rosa and Luis", "Of the shots that are ready, this moves the fewest people."]
    tab.click("All here: The Riveras")
    expect headline(tab) == ["The Riveras", "Marco has to leave by 10:20 AM."]
    expect tab.texts(css(".notes li")) == ["Marco: On call at the hospital", "Isla: Two years old"]
    tab.click("Isla is here")
    expect headline(tab)[0] == "Rosa and Luis" and tab.is_visible("Who's here 4 of 12")
    tab.type("Find a name", "is")
    expect tab.texts(css(".arrivals strong")) == ["Papa Luis", "Isla"]
    expect tab.texts(css(".arrivals small")) == ["4 shots to go", "Not here · 4 shots to go"]
  })
}

test "early leavers who are held up by a latecomer are pointed out" {
  play(() => {
    expect sample_without_dayo().texts(css(".alert")) == [
      "Theo leaves at 10:45 AM, and is waiting for Dayo.",
      "Marco leaves at 10:20 AM, and is waiting for Dayo.",
    ]
  })
}

test "both see who steps in, who steps out and who is free, but only the photographer has buttons" {
  play(() => {
    scene = twins_and_nana()
    scene.ask_for("Nana and Min", [min_id, nana_id])
    (pat, ann) = (studio_tab(scene.pat, scene.id), studio_tab(scene.ann, scene.id))
    expect free_to_go(ann).is_empty() and ann.is_visible("Last shot for Joon")
    pat.click("Mark as taken")
    expect becomes_true(5s, () => ann.is_visible("1 of 2 taken"))
    for tab in [pat, ann] {
      expect cues(tab) == ["Nana", "Min", "Joon"] and free_to_go(tab) == ["Joon"]
    }

    expect ann.count(css(".studio button:not([role=tab]), .studio [type=checkbox]")) == 0
    pat.click("Mark as taken")
    pat.click("Send all 3 home")
    expect becomes_true(5s, () => ann.count(css("small", text: "Sent home")) == 3)
    expect headline(ann)[0] == "That's a wrap"
  })
}

test "an empty session says what's missing" {
  play(() => {
    pat = photographer()
    tab = studio_tab(pat, booked(pat))
    expect headline(tab)[0] == "No photographs yet"
      and tab.is_visible("Nobody has been listed yet.")
  })
}

test "a shot with two early leavers names the one who leaves first" {
  play(() => {
    tab = sample_without_dayo()
    tab.click("Dayo is here")
    for _ in 0..2 { tab.click("Mark as taken") }
    expect headline(tab) == ["The whole family", "Marco has to leave by 10:20 AM."]
  })
}

test "shots that are waiting for someone come last, and can only be skipped" {
  play(() => {
    tab = sample_without_dayo()
    expect tab.texts(css(".queue strong"))[7..] == ["The whole family", "The Okafors"]
    expect tab.texts(css(".waiting")) == ["Waiting for Dayo", "Waiting for Dayo"]
    tab.click("Options for The Okafors")
    expect tab.texts(css("[role=menuitem]")) == ["Skip this shot"]
  })
}

// ## Retakes, no-shows and picks

test "a retake that's called off is still a picture, on both screens" {
  play(() => {
    scene = four_relatives()
    scene.ask_for("Ada and Ben", [ada_id, ben_id])
    scene.ask_for("Cy", [cy_id])
    pat = studio_tab(scene.pat, scene.id)
    for title in ["Ada and Ben", "Cy"] { choose(pat, title, "Already taken") }
    for button in ["Taken (2)", "Retake Ada and Ben", "To take (1)"] { pat.click(button) }
    choose(pat, "Ada and Ben", "Skip this shot")
    ann = studio_tab(scene.ann, scene.id)
    for tab in [pat, ann] {
      expect tab.is_visible("2 of 2 taken") and taken_titles(tab) == ["Ada and Ben", "Cy"]
    }

    ann.click("Plan")
    expect ann.texts(css(".shot-card .badge")) == ["Taken", "Taken"]
    expect ann.count(css(".shot-card button")) == 0
    request_id = scene.board().shots[0].requests[0].id
    wish = Wish { title: "Ada and Ben", people: [ada_id, ben_id] }
    replies = [
      scene.ann.post_call(Server.requests.update(scene.id, request_id, Edit.of(wish, wish))),
      scene.ann.post_call(Server.requests.remove(scene.id, request_id, Seen.of(wish))),
    ]
    expect replies.all(it => it.contains("That photograph has already been taken."))

    scene.ask_for("Dee", [dee_id])
    expect becomes_true(5s, () => cues(pat) == ["Dee", "", "Cy"])
  })
}

// ## Going on without someone

fn listed(tab: BrowserTab) -> List<Text> { tab.texts(css("dialog li :is(strong, small)")) }

// Returns what “Who's here” says of each relative.
fn standings(tab: BrowserTab) -> List<Text> { tab.texts(css(".arrivals small")) }

test "the photographer is told what becomes of each shot, and can think better of it" {
  play(() => {
    scene = four_relatives()
    scene.ask_for("Ada", [ada_id])
    scene.ask_for("Ben", [ben_id])
    scene.ask_for("Ada and Dee", [ada_id, dee_id])
    scene.ask_for("Ben and Dee", [ben_id, dee_id])
    scene.ask_for("Cy and Dee", [cy_id, dee_id])
    scene.ask_for("Dee", [dee_id])
    scene.ask_for("Everyone", [ada_id, ben_id, cy_id, dee_id])
    pat = studio_tab(scene.pat, scene.id)
    for title in ["Ben", "Cy and Dee"] { choose(pat, title, "Already taken") }
    for button in ["Taken (2)", "Retake Cy and Dee", "Go on without Dee"] { pat.click(button) }
    expect listed(pat) == [
      "Ada and Dee",
      "Goes ahead with Ada, as one shot with “Ada”.",
      "Ben and Dee",
      "Goes ahead with Ben, so “Ben” is wanted again.",
      "Cy and Dee",
      "Returns to “Taken”, with no retake.",
      "Dee",
      "Is set aside, since nobody is left in it.",
      "Everyone",
      "Goes ahead with Ada, Ben, and Cy.",
    ]

    before = scene.board()
    pat.click("Cancel")
    expect pat.count(css("dialog")) == 0 and scene.board() == before
  })
}

test "someone who is left out isn't here and can't be ticked, until they're counted in" {
  play(() => {
    scene = four_relatives()
    (pat, ann) = (studio_tab(scene.pat, scene.id), studio_tab(scene.ann, scene.id))
    pat.click("Go on without Dee")
    expect pat.is_visible("No wanted shot names Dee.")
    pat.click("Confirm")
    wait(5s)
    for tab in [pat, ann] {
      expect standings(tab)[3] == "Left out" and tab.is_visible("Who's here 3 of 4")
      expect free_to_go(tab) == ["Ada", "Ben", "Cy"] and not tab.is_visible("Dee is here")
    }

    expect ann.count(css(".arrivals button")) == 0
    pat.click("Count in Dee")
    expect standings(pat)[3] == "Not here · 0 shots to go" and pat.count(css("dialog")) == 0
  })
}

test "confirming a list that has changed saves nothing, and shows the new one" {
  is_overtaken = each(false, true)
  play(() => {
    scene = four_relatives()
    scene.ask_for("Ada and Dee", [ada_id, dee_id])
    pat = studio_tab(scene.pat, scene.id)
    pat.click("Go on without Dee")
    if is_overtaken {
      pat.set_network(:late_request(2s))
      pat.click("Confirm")
    }

    scene.ask_for("Ben and Dee", [ben_id, dee_id])
    wait(10s)
    pat.set_network(:ok)
    if not is_overtaken { pat.click("Confirm") }
    wait(1s)
    expect pat.texts(css("dialog strong")) == ["Ada and Dee", "Ben and Dee"]
    expect pat.has_text(css("dialog"), "has changed") and pat.is_checked("Dee is here")
    pat.click("Confirm")
    expect standings(pat) == ["1 shot to go", "1 shot to go", "Free to go", "Left out"]

    replies = [
      scene.ann.post_call(Server.studio.leave_out(scene.id, scene.forecast_without(ada_id))),
      scene.ann.post_call(Server.studio.count_in(scene.id, dee_id)),
    ]
    expect replies.all(it => it.status() == 403)
  })
}

fn absences(tab: BrowserTab, within: Str) -> List<Text> { tab.texts(css("{within} .absence")) }

test "the sample goes on without Dayo, who turns up after all" {
  play(() => {
    pat = sample_without_dayo()
    for _ in 0..7 { pat.click("Mark as taken") }
    pat.click("Go on without Dayo")
    expect pat.texts(css("dialog strong")) == ["The whole family", "The Okafors"]
    pat.click("Confirm")
    expect headline(pat) == ["The whole family", "without Dayo", "Marco has to leave by 10:20 AM."]
    expect cues(pat)[0] == "Papa Luis, Joon, Theo, Marco, Priya, Isla" and cues(pat)[2] == ""
    pat.click("Mark as taken")
    expect pat.is_visible("8 of 9 taken")
    expect free_to_go(pat).join(", ")
      == "Nana Rosa, Papa Luis, Elena, Joon, Mina, Theo, Marco, Priya, Isla"
    pat.click("Plan")
    expect pat.is_visible("Taken without Dayo")

    kill()
    start([])
    for button in ["At the studio", "Count in Dayo"] { pat.click(button) }
    expect headline(pat)[0] == "Waiting for people to arrive"
    expect standings(pat)[10] == "Not here · 1 shot to go · 1 picture taken without them"
    pat.click("Dayo is here")
    expect headline(pat)[0] == "The Okafors" and cues(pat)[..2] == ["Dayo", "Carmen, Zuri"]
    for button in [pile(2), "Retake The whole family", pile(1)] { pat.click(button) }
    expect headline(pat) == ["The whole family", "Marco has to leave by 10:20 AM."]
    expect cues(pat)[0] == "Dayo" and pat.count(css(".cues .stay li")) == 11
    expect cues(pat)[2] == "" and free_to_go(pat).is_empty()
    choose(pat, "The whole family", "Skip this shot")
    pat.click(pile(2))
    expect absences(pat, ".queue") == ["Taken without Dayo"] and pat.is_visible("8 of 9 taken")
  })
}

test "all three screens say who is missing, until the shots come apart again" {
  play(() => {
    scene = four_requests()
    pat = studio_tab(scene.pat, scene.id)
    expect headline(pat)[0] == "Fourth"
    go_on_without(pat, "Dee")
    expect plan_lines(scene)
      == "First | Second | Third | without Dee | Fourth | Set aside | without Dee"
    ann = studio_tab(scene.ann, scene.id)
    for tab in [pat, ann] {
      expect headline(tab)[0] == "First" and tab.is_visible("0 of 2 taken")
      expect tab.texts(css(".queue strong")) == ["First", "Second / Third"]
      expect absences(tab, ".queue") == ["Third: without Dee"]
      tab.click("Set aside (1)")
      expect tab.texts(css(".queue :is(strong, .absence)")) == ["Fourth", "without Dee"]
    }

    ann.click("Running order")
    expect ann.texts(css(".running-order :is(h3, .absence)"))
      == ["First", "Second / Third", "Third: without Dee"]

    pat.click("Count in Dee")
    expect headline(pat)[0] == "First" and pat.is_visible("0 of 4 taken")
    expect plan_lines(scene) == "First | Second | Third | Fourth"
    pat.click("Dee is here")
    expect headline(pat)[0] == "Fourth"
  })
}

test "pictures of someone who has to leave stay as they are, and their retake is called off" {
  play(() => {
    scene = four_relatives()
    scene.ask_for("First", [ada_id, dee_id])
    scene.ask_for("Second", [ben_id, dee_id])
    scene.ask_for("Third", [cy_id, dee_id])
    pat = studio_tab(scene.pat, scene.id)
    for button in ["Mark as taken", "Mark as taken", pile(2), "Retake Second"] { pat.click(button) }
    go_on_without(pat, "Dee")
    for title in ["First", "Second"] {
      pat.click("Retake {title}")
      expect pat.screen().contains("Dee has been left out.") and pat.is_visible("2 of 3 taken")
    }

    expect plan_lines(scene) == "First | Taken | Second | Taken | Third | without Dee"
    expect headline(pat)[..2] == ["Third", "without Dee"] and cues(pat) == ["Cy", "", "Ben"]
  })
}

test "the customer can keep someone who is left out in a request, but can't add or remove them" {
  play(() => {
    scene = four_relatives(here: [ada_id, ben_id, cy_id])
    scene.ask_for("First", [ada_id, dee_id])
    pat = studio_tab(scene.pat, scene.id)
    go_on_without(pat, "Dee")
    ann = plan_tab(scene.ann, scene.id)
    fill_in_request(ann, "Second", ["Cy", "Dee (left out)"])
    ann.click("Add photograph")
    expect ann.has_text(css("dialog"), "Dee has been left out.")
    for button in ["Cancel", "Edit First"] { ann.click(button) }
    expect ann.is_checked("Ada") and ann.is_checked("Dee (left out)")
    for button in ["Ben", "Save"] { ann.click(button) }
    wait(5s)
    expect headline(pat)[..2] == ["First", "without Dee"] and cues(pat) == ["Ada, Ben", "", ""]

    // The first press is stopped, since someone else has changed what's up next.
    for _ in 0..2 {
      pat.click("Mark as taken")
      wait(5s)
    }

    expect ann.texts(css(".shot-card .badge")) == ["Taken without Dee"]
    ann.reload()  // Otherwise her press would be stopped, as Dee's row has changed.
    for button in ["Remove Dee", "Remove"] { ann.click(button) }
    expect ann.is_visible("A shot has been taken without Dee, so they can't be removed.")
    for button in ["Count in Dee", "Dee is here", "Send Dee home", pile(2), "Retake First"] {
      pat.click(button)
    }

    expect pat.screen().contains("Dee has been sent home.") and pat.is_visible("1 of 1 taken")
  })
}

test "a skipped request goes ahead without two people when it's put back" {
  play(() => {
    scene = four_relatives()
    scene.ask_for("First", [ada_id, ben_id, cy_id, dee_id])
    scene.ask_for("Second", [cy_id, dee_id])
    pat = studio_tab(scene.pat, scene.id)
    choose(pat, "First", "Skip this shot")
    for name in ["Cy", "Dee"] { go_on_without(pat, name) }
    expect plan_lines(scene)
      == "First | Skipped | without Cy and Dee | Second | Set aside | without Cy and Dee"
    expect free_to_go(pat) == ["Ada", "Ben"]
    for button in [pile(3), "Put back First", pile(1)] { pat.click(button) }
    expect headline(pat)[..2] == ["First", "without Cy and Dee"] and cues(pat)[0] == "Ada, Ben"
    pat.click("Count in Cy")
    expect absences(pat, ".queue") == ["without Dee", "without Dee"]
    expect pat.texts(css(".waiting")) == ["Waiting for Cy", "Waiting for Cy"]
    expect headline(pat)[0] == "Waiting for people to arrive"
  })
}

test "a shot that was taken is wanted again if another comes to its people, and a pick ends" {
  play(() => {
    scene = four_relatives()
    scene.ask_for("First", [ada_id, ben_id])
    scene.ask_for("Second", [ada_id, ben_id, dee_id])
    scene.ask_for("Third", [cy_id, dee_id])
    pat = studio_tab(scene.pat, scene.id)
    choose(pat, "First", "Already taken")
    choose(pat, "Third", "Take this next")
    go_on_without(pat, "Dee")
    expect headline(pat) == [
      "First / Second",
      "Second: without Dee",
      "Of the shots that are ready, this moves the fewest people.",
    ]
    expect cues(pat) == ["", "Ada, Ben", ""] and pat.is_visible("0 of 2 taken")
  })
}

test "a request that's set aside keeps its place, and can be edited or removed" {
  play(() => {
    scene = four_relatives()
    scene.ask_for("First", [dee_id])
    scene.ask_for("Second", [dee_id])
    pat = studio_tab(scene.pat, scene.id)
    go_on_without(pat, "Dee")
    expect headline(pat)[0] == "That's a wrap"
    scene.ask_for("Third", [ada_id])
    expect plan_lines(scene)
      == "First | Set aside | without Dee | Second | Set aside | without Dee | Third"
    ann = plan_tab(scene.ann, scene.id)
    expect ann.is_visible("Photographs 1") and ann.texts(css(".family small"))[3] == "Left out"
    ann.click("Remove Dee")
    expect ann.is_visible("They'll be taken out of 2 shots.")
    for button in ["Cancel", "Remove First", "Remove", "Edit Second", "Ada"] { ann.click(button) }
    expect ann.has_text(css("dialog"), "the same people as in “Third”")
    ann.click("Save")
    expect plan_lines(scene) == "Second | without Dee | Third"
  })
}

test "a picture can be retaken with a latecomer, though its shot has been asked for again" {
  is_taken_again = each(false, true)
  play(() => {
    scene = four_relatives()
    scene.ask_for("First", [ada_id, dee_id])
    scene.ask_for("Its twin", [ada_id, dee_id])
    _ = scene.pat.send(Server.studio.leave_out(scene.id, scene.forecast_without(dee_id)))
    _ = scene.pat.send(Server.studio.mark_taken(scene.id, Seen.of(scene.board().shots[0])))
    scene.ask_for("Second", [ada_id])
    pat = studio_tab(scene.pat, scene.id)
    if is_taken_again {
      for button in ["Mark as taken", pile(2)] { pat.click(button) }
    }

    expect pat.count(css(".queue .link")) == 0
    for button in ["Count in Dee", "Dee is here"] { pat.click(button) }
    expect standings(pat)[3] == "Free to go · 1 picture taken without them"
    expect studio_tab(scene.ann, scene.id).count(css(".queue .link")) == 0
    pat.click("Retake “First” with Dee")
    expect headline(pat)[0] == "First / Its twin" and cues(pat) == ["Dee", "Ada", ""]
    expect standings(pat)[3] == "1 shot to go"
  })
}

// Asks for these people, takes it without those who aren't here, counts them in and presses Retake.
fn retake_with_latecomers(scene: Scene, people: List<Int>, latecomers: [Str]) -> BrowserTab {
  scene.ask_for("First", people)
  pat = studio_tab(scene.pat, scene.id)
  for name in latecomers { go_on_without(pat, name) }
  pat.click("Mark as taken")
  for name in latecomers { pat.click("Count in {name}") }
  for button in [pile(2), "Retake First", pile(1)] { pat.click(button) }
  pat
}

fn tick_in_first(scene: Scene, names: [Str]) {
  ann = plan_tab(scene.ann, scene.id)
  ann.click("Edit First")
  for name in names { ann.click(name) }
  ann.click("Save")
  wait(5s)
}

fn skip_first(scene: Scene, pat: BrowserTab) {
  expect scene.board().shots[0].progress is :wanted
  choose(pat, "First", "Skip this shot")
}

test "a retake keeps its picture when the latecomer is taken off it, or off the list" {
  is_removed = each(false, true)
  play(() => {
    scene = four_relatives(here: [ada_id])
    pat = retake_with_latecomers(scene, [ada_id, dee_id], ["Dee"])
    if is_removed { remove_dee(scene) } else { tick_in_first(scene, ["Dee"]) }
    skip_first(scene, pat)
    expect plan_lines(scene) == "First | Taken" and pat.is_visible("1 of 1 taken")
  })
}

test "a retake keeps its picture unless it gains someone, or loses someone who is in that" {
  (boxes, expected) = each<(List<Str>, Str)>(
    (["Dee"], "First | Taken without Eve"),
    (["Ben"], "First | Skipped"),
    (["Dee", "Cy"], "First | Skipped"),
  )
  play(() => {
    scene = four_relatives(here: [ada_id, ben_id])
    eve_id = scene.ann.send(Server.relatives.add(scene.id, Profile { name: "Eve" }))
    pat = retake_with_latecomers(scene, [ada_id, ben_id, dee_id, eve_id], ["Dee", "Eve"])
    tick_in_first(scene, boxes)
    skip_first(scene, pat)
    expect plan_lines(scene) == expected
  })
}

// ## Listing someone late

test "shots that gain a new relative wait for them" {
  play(() => {
    scene = lees_and_wus()
    scene.ask_for("First", [ada_id, ben_id])
    scene.ask_for("Second", [ada_id, ben_id])
    scene.ask_for("Third", [ada_id, cy_id])
    scene.ask_for("Fourth", [ada_id, ben_id, cy_id])
    pat = studio_tab(scene.pat, scene.id)
    expect headline(pat)[0] == "First / Second"
    expect list_with_household(plan_tab(scene.ann, scene.id), "Kai", "The Lees")
      == "Added Kai to the list, and to “First”, “Second”, and “Fourth”."
    wait(5s)
    expect headline(pat)[0] == "Third" and pat.is_visible("0 of 3 taken")
    expect pat.texts(css(".queue strong")) == ["Third", "Fourth", "First / Second"]
    expect pat.texts(css(".queue small.waiting")) == ["Waiting for Kai", "Waiting for Kai"]
  })
}

test "a skipped shot that gains a new relative keeps its people, whatever a stale screen shows" {
  play(() => {
    scene = lees_and_wus()
    scene.ask_for("The Lees", [ada_id, ben_id])
    pat = studio_tab(scene.pat, scene.id)
    choose(pat, "The Lees", "Skip this shot")
    expect free_to_go(pat) == ["Ada", "Ben", "Cy"]

    // Pat presses on a slow connection, and Ann's change overtakes hers.
    pat.set_network(:late_request(2s))
    pat.click("Send Ada home")
    expect list_with_household(plan_tab(scene.ann, scene.id), "Kai", "The Lees")
      == "Added Kai to the list, and to “The Lees”."
    expect becomes_true(
      20s,
      () => pat.is_visible("Ada can't go yet, since “The Lees” still needs them."),
    )
    wait(10s)
    expect free_to_go(pat) == ["Cy"] and pat.is_checked("Ada is here")
    expect headline(pat) == ["Waiting for people to arrive", "“The Lees” just needs Kai."]
  })
}
