// What “At the studio” shows the photographer and the customer, as people arrive.
import test_tabs { css }
import server/scenarios { becomes_true }
import ./main { play }
import ./scene { min_id, nana_id, twins_and_nana }
import ./screens { cues, free_to_go, headline, sample_without_dayo, studio_tab }
import ./sittings { booked, photographer, sample_for }

with scenarios, test_tabs

test "the suggestion follows the arrivals, and an early leaver jumps the queue" {
  play(() => {
    pat = photographer()
    tab = studio_tab(pat, sample_for(pat))
    tab.click("Nana Rosa is here")
    expect headline(tab)
      == ["Waiting for people to arrive", "“Rosa and Luis” just needs Papa Luis."]
    tab.click("Papa Luis is here")
    expect headline(tab)
      == ["Rosa and Luis", "Of the shots that are ready, this moves the fewest people."]
    tab.click("All here: The Riveras")
    expect headline(tab) == ["The Riveras", "Marco has to leave by 10:20 AM."]
    expect tab.texts(css(".notes li")) == ["Marco: On call at the hospital", "Isla: Two years old"]
    tab.click("Isla is here")
    expect headline(tab)[0] == "Rosa and Luis" and tab.is_visible("Who's here 4 of 12")
    tab.type("Find a name", "is")
    expect tab.texts(css(".arrivals strong")) == ["Papa Luis", "Isla"]
    expect tab.texts(css(".arrivals small")) == ["4 shots to go", "Not here · 4 shots to go"]
  })
}

test "early leavers who are held up by a latecomer are pointed out" {
  play(() => {
    expect sample_without_dayo().texts(css(".alert")) == [
      "Theo leaves at 10:45 AM, and is waiting for Dayo.",
      "Marco leaves at 10:20 AM, and is waiting for Dayo.",
    ]
  })
}

test "both see who steps in, who steps out and who is free, but only the photographer has buttons" {
  play(() => {
    scene = twins_and_nana()
    scene.ask_for("Nana and Min", [min_id, nana_id])
    (pat, ann) = (studio_tab(scene.pat, scene.id), studio_tab(scene.ann, scene.id))
    expect free_to_go(ann).is_empty() and ann.is_visible("Last shot for Joon")
    pat.click("Mark as taken")
    expect becomes_true(5s, () => ann.is_visible("1 of 2 taken"))
    for tab in [pat, ann] {
      expect cues(tab) == ["Nana", "Min", "Joon"] and free_to_go(tab) == ["Joon"]
    }

    expect ann.count(css(".studio button:not([role=tab]), .studio [type=checkbox]")) == 0
    pat.click("Mark as taken")
    pat.click("Send all 3 home")
    expect becomes_true(5s, () => ann.count(css("small", text: "Sent home")) == 3)
    expect headline(ann)[0] == "That's a wrap"
  })
}

test "an empty session says what's missing" {
  play(() => {
    pat = photographer()
    tab = studio_tab(pat, booked(pat))
    expect headline(tab)[0] == "No photographs yet"
      and tab.is_visible("Nobody has been listed yet.")
  })
}

test "a shot with two early leavers names the one who leaves first" {
  play(() => {
    tab = sample_without_dayo()
    tab.click("Dayo is here")
    for _ in 0..2 { tab.click("Mark as taken") }
    expect headline(tab) == ["The whole family", "Marco has to leave by 10:20 AM."]
  })
}

test "shots that are waiting for someone come last, and can only be skipped" {
  play(() => {
    tab = sample_without_dayo()
    expect tab.texts(css(".queue strong"))[7..] == ["The whole family", "The Okafors"]
    expect tab.texts(css(".waiting")) == ["Waiting for Dayo", "Waiting for Dayo"]
    tab.click("Options for The Okafors")
    expect tab.texts(css("[role=menuitem]")) == ["Skip this shot"]
  })
}
