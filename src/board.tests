// The studio screen, as the photographer and the customer see it.
import calls { Edit, Seen }
import test_tabs { BrowserTab, css }
import server/scenarios { TestClient, becomes_true, kill, start, wait }
import ./lineup { Profile }
import ./main { play }
import ./relatives
import ./requests { Wish }
import ./scene { ada_id, ben_id, cy_id, lees_and_wus, min_id, nana_id, twins_and_nana }
import ./screens {
  choose, cues, free_to_go, headline, list_with_household, plan_tab, sample_without_dayo,
  studio_tab,
}
import ./sittings { booked, photographer, sample_for }
import ./studio

with scenarios, test_tabs

test "the suggestion follows the arrivals, and an early leaver jumps the queue" {
  play(() => {
    pat = photographer()
    tab = studio_tab(pat, sample_for(pat))
    tab.click("Nana Rosa is here")
    expect headline(tab)
      == ["Waiting for people to arrive", "“Rosa and Luis” just needs Papa Luis."]
    tab.click("Papa Luis is here")
    expect headline(tab)
      == ["Rosa and Luis", "Of the shots that are ready, this moves the fewest people."]
    tab.click("All here: The Riveras")
    expect headline(tab) == ["The Riveras", "Marco has to leave by 10:20 AM."]
    expect tab.texts(css(".notes li")) == ["Marco: On call at the hospital", "Isla: Two years old"]
    tab.click("Isla is here")
    expect headline(tab)[0] == "Rosa and Luis" and tab.is_visible("Who's here 4 of 12")
    tab.type("Find a name", "is")
    expect tab.texts(css(".arrivals strong")) == ["Papa Luis", "Isla"]
    expect tab.texts(css(".arrivals small")) == ["4 shots to go", "Not here · 4 shots to go"]
  })
}

test "early leavers who are held up by a latecomer are pointed out" {
  play(() => {
    expect sample_without_dayo().texts(css(".alert")) == [
      "Theo leaves at 10:45 AM, and is waiting for Dayo.",
      "Marco leaves at 10:20 AM, and is waiting for Dayo.",
    ]
  })
}

test "both see who steps in, who steps out and who is free, but only the photographer has buttons" {
  play(() => {
    scene = twins_and_nana()
    scene.ask_for("Nana and Min", [min_id, nana_id])
    (pat, ann) = (studio_tab(scene.pat, scene.id), studio_tab(scene.ann, scene.id))
    expect free_to_go(ann).is_empty() and ann.is_visible("Last shot for Joon")
    pat.click("Mark as taken")
    expect becomes_true(5s, () => ann.is_visible("1 of 2 taken"))
    for tab in [pat, ann] {
      expect cues(tab) == ["Nana", "Min", "Joon"] and free_to_go(tab) == ["Joon"]
    }

    expect ann.count(css(".studio button:not([role=tab]), .studio [type=checkbox]")) == 0
    pat.click("Mark as taken")
    pat.click("Send all 3 home")
    expect becomes_true(5s, () => ann.count(css("small", text: "Sent home")) == 3)
    expect headline(ann)[0] == "That's a wrap"
  })
}

test "an empty session says what's missing" {
  play(() => {
    pat = photographer()
    tab = studio_tab(pat, booked(pat))
    expect headline(tab)[0] == "No photographs yet"
      and tab.is_visible("Nobody has been listed yet.")
  })
}

test "a shot with two early leavers names the one who leaves first" {
  play(() => {
    tab = sample_without_dayo()
    tab.click("Dayo is here")
    for _ in 0..2 { tab.click("Mark as taken") }
    expect headline(tab) == ["The whole family", "Marco has to leave by 10:20 AM."]
  })
}

test "shots that are waiting for someone come last, and can only be skipped" {
  play(() => {
    tab = sample_without_dayo()
    expect tab.texts(css(".queue strong"))[7..] == ["The whole family", "The Okafors"]
    expect tab.texts(css(".waiting")) == ["Waiting for Dayo", "Waiting for Dayo"]
    tab.click("Options for The Okafors")
    expect tab.texts(css("[role=menuitem]")) == ["Skip this shot"]
  })
}

// ## Listing someone late

test "shots that gain a new relative wait for them" {
  play(() => {
    scene = lees_and_wus()
    scene.ask_for("First", [ada_id, ben_id])
    scene.ask_for("Second", [ada_id, ben_id])
    scene.ask_for("Third", [ada_id, cy_id])
    scene.ask_for("Fourth", [ada_id, ben_id, cy_id])
    pat = studio_tab(scene.pat, scene.id)
    expect headline(pat)[0] == "First / Second"
    expect list_with_household(plan_tab(scene.ann, scene.id), "Kai", "The Lees")
      == "Added Kai to the list, and to “First”, “Second”, and “Fourth”."
    wait(5s)
    expect headline(pat)[0] == "Third" and pat.is_visible("0 of 3 taken")
    expect pat.texts(css(".queue strong")) == ["Third", "Fourth", "First / Second"]
    expect pat.texts(css(".queue small.waiting")) == ["Waiting for Kai", "Waiting for Kai"]
  })
}

test "a skipped shot that gains a new relative keeps its people, whatever a stale screen shows" {
  play(() => {
    scene = lees_and_wus()
    scene.ask_for("The Lees", [ada_id, ben_id])
    pat = studio_tab(scene.pat, scene.id)
    choose(pat, "The Lees", "Skip this shot")
    expect free_to_go(pat) == ["Ada", "Ben", "Cy"]

    // Pat presses on a slow connection, and Ann's change overtakes hers.
    pat.set_network(:late_request(2s))
    pat.click("Send Ada home")
    expect list_with_household(plan_tab(scene.ann, scene.id), "Kai", "The Lees")
      == "Added Kai to the list, and to “The Lees”."
    expect becomes_true(
      20s,
      () => pat.is_visible("Ada can't go yet, since “The Lees” still needs them."),
    )
    wait(10s)
    expect free_to_go(pat) == ["Cy"] and pat.is_checked("Ada is here")
    expect headline(pat) == ["Waiting for people to arrive", "“The Lees” just needs Kai."]
  })
}
