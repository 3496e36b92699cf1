import test_tabs { css }
import server/scenarios { wait }
import ./lineup { Profile }
import ./main { play }
import ./scene { Scene }
import ./screens { fill_in_request, plan_tab, sample_plan }

with scenarios, test_tabs

fn parks_and_nana() -> Scene {
  family = [
    Profile { name: "Min", household: "Parks" },
    Profile { name: "Joon", household: "Parks" },
    Profile { name: "Nana" },
  ]

  Scene(family, here: [])
}

test "two requests for the same people share a card, until one is edited" {
  play(() => {
    scene = parks_and_nana()
    tab = plan_tab(scene.ann, scene.id)
    fill_in_request(tab, "The Parks", ["Tick all: Parks"])
    tab.click("Add photograph")
    fill_in_request(tab, "The twins", ["Joon", "Min"])
    expect tab.is_visible("2 people ticked")
      and tab.has_text(css("dialog"), "the same people as in “The Parks”")
    tab.click("Add photograph")
    expect tab.is_visible("Those people already have a shot, so the two are now one.")
    expect tab.texts(css(".photographs h2")) == ["Photographs 1"]
    expect tab.texts(css(".shot-card h3")) == ["The Parks", "The twins"]
    expect tab.texts(css(".family small")) == ["1 shot", "1 shot", "Not in any shot yet"]

    tab.click("Edit The twins")
    tab.click("Nana")
    tab.click("Save")
    expect tab.texts(css(".shot-card li")) == ["Min", "Joon", "Min", "Joon", "Nana"]
    tab.click("Remove The Parks")
    tab.click("Remove")
    expect tab.texts(css(".shot-card h3")) == ["The twins"]
  })
}

test "a request with nobody in it is explained, and its title stays" {
  play(() => {
    scene = parks_and_nana()
    tab = plan_tab(scene.ann, scene.id)
    fill_in_request(tab, "Us", ["Tick all: everyone", "Untick all: everyone"])
    tab.click("Add photograph")
    expect tab.is_visible("Tick at least one person.") and tab.value("What to call it") == "Us"
  })
}

test "a request is added once, whatever the network does" {
  play(() => {
    scene = parks_and_nana()
    tab = plan_tab(scene.ann, scene.id)
    fill_in_request(tab, "Portrait", ["Nana"])
    tab.set_network(each(:lost_request(1), :lost_reply(1), :repeat(5s)))
    tab.click("Add photograph")
    wait(45s)
    expect tab.texts(css(".shot-card h3")) == ["Portrait"]
  })
}

test "a request can still be added if someone who was ticked is taken off the list meanwhile" {
  play(() => {
    scene = parks_and_nana()
    tab = plan_tab(scene.ann, scene.id)
    fill_in_request(tab, "Us", ["Tick all: everyone"])
    phone = scene.ann.open_tab("/sessions/{scene.id}", browser: "phone")
    phone.click("Remove Joon")
    phone.click("Remove")
    wait(5s)
    tab.click("Add photograph")
    expect tab.texts(css(".shot-card li")) == ["Min", "Nana"]
  })
}

// A tap beside the dialog does what Escape does.
test "a stray Escape doesn't throw away a group that's half ticked" {
  play(() => {
    scene = parks_and_nana()
    tab = plan_tab(scene.ann, scene.id)
    fill_in_request(tab, "Us", ["Tick all: Parks"])
    tab.press("escape")
    expect tab.screen().contains("2 people ticked")
  })
}

test "every dialog asks before it's dismissed, just if something in it is unsaved" {
  (buttons, field): (List<Str>, Str) = each(
    (["Who Stands In Next", "New session"], "Occasion"),
    (["Session options", "Edit details"], "Occasion"),
    (["Add relatives"], "Name"),
    (["Edit Theo"], "Name"),
    (["Add a photograph"], "What to call it"),
    (["Edit The Parks"], "What to call it"),
  )

  play(() => {
    tab = sample_plan()
    for button in buttons { tab.click(button) }
    if each(false, true) {
      tab.type(field, "Unsaved")
      tab.press("escape")
      tab.click("Keep editing")
      expect tab.value(field) == "Unsaved"
      tab.press("escape")
      tab.click("Discard")
    } else {
      tab.press("escape")
    }

    expect tab.count(css("dialog")) == 0
  })
}
