// Adding someone who is listed late to their household's photographs.
import calls { Edit, Seen }
import tasks
import test_tabs { BrowserTab, css }
import server/scenarios { becomes_true, wait }
import ./booking { Title }
import ./lineup {
  Group, Household, Lineup, Name, Profile, at_studio, cast, group, shoot_and_put_back,
}
import ./main { play }
import ./relatives
import ./requests { Wish }
import ./scene { ada_id, ben_id, cy_id, kai, lees_and_wus }
import ./screens {
  add_by_form, begin_listing, choose, cues, free_to_go, headline, household_box, household_field,
  list_with_household, message, plan_tab, row_says, sample_plan, studio_tab,
}
import ./studio

with scenarios, test_tabs

// ## In the lineup

// A and B are The Lees, and the others have no household. Everyone is here.
fn with_lees(requests: [Title]) -> Lineup {
  var family = at_studio(requests)
  family.edit_relative(1, Profile { name: "A", household: "The Lees" })
  family.edit_relative(2, Profile { name: "B", household: " the  LEES" })
  family
}

fn group_with(id: Int, letters: Str) -> Group { group(letters).union(Set.of([id])) }

test "a new relative joins the requests for all of their household, which keep their places" {
  var family = with_lees(["ABC", "AC", "B", "AB", "CD"])
  id = family.add_with_household(kai)
  expect family.requests.values().map(it => it.people)
    == [group_with(id, "ABC"), group("AC"), group("B"), group_with(id, "AB"), group("CD")]
  expect family.requests.keys() == [7, 8, 9, 10, 11] and family.titles_naming(id) == ["ABC", "AB"]
}

test "someone with a new or a blank household joins no request" {
  var family = with_lees(["ABCDEF", "CDEF"])
  before = copy family.requests
  household: Household = each("The Novaks", "", " ", "\u{200b}")
  id = family.add_with_household(Profile { name: "Kai", household })
  expect family.requests == before and family.relatives.has(id)
}

test "if the name is taken or the list is full, nothing changes" {
  var family = with_lees(["AB"])
  family.skip(group("AB"))
  for n in 0..each(1, 144) { _ = family.add_relative(Profile { name: "Cousin {n}" }) }
  before = copy family
  name: Name = if family.relatives.size == 150 { "Kai" } else { "cousin 0" }
  expect family.add_with_household(Profile { ..kai, name }) fails _
  expect family == before
}

test "a picture that's been taken stays as it is, though its group was asked for again" {
  var family = with_lees(["AB"])
  number = family.mark_taken(group("AB"))
  again = family.add_request("Again", group("AB"))
  id = family.add_with_household(kai)
  expect cast(family, 7) == (group("AB"), group(""), :taken(number))
  expect family.titles_naming(id) == ["Again"] and family.request(again).people.has(id)
}

test "a retake that gains a new relative has no picture, and a pick of its old people ends" {
  var family = with_lees(["AB"])
  _ = shoot_and_put_back(edit family, "AB")
  family.pick(group("AB"))
  id = family.add_with_household(kai)
  expect family.picked is none and family.request(7).earlier_take is none
  expect cast(family, 7) == (group_with(id, "AB"), group(""), :wanted)
}

test "a skipped request gains a new relative, but stays skipped if one of the rest has gone home" {
  var family = with_lees(["AB", "ABC"])
  for letters in ["AB", "ABC"] { family.skip(group(letters)) }
  family.send_home(3)
  id = family.add_with_household(kai)
  expect cast(family, 7) == (group_with(id, "AB"), group(""), :wanted)
  expect cast(family, 8) == (group_with(id, "ABC"), group(""), :skipped)
}

test "someone who is left out still counts as asked for, and as one of the household" {
  var family = with_lees(["AB", "ABC", "AC"])
  if each(false, true) { family.skip(group("AB")) }
  for left in [1, 2] { family.leave_out(left) }
  id = family.add_with_household(kai)
  expect cast(family, 7) == (group_with(id, ""), group("AB"), :wanted)
  expect cast(family, 8) == (group_with(id, "C"), group("AB"), :wanted)
  expect cast(family, 9) == (group("C"), group("A"), :wanted)
}

// ## On the page and the server

// Returns each card's titles, and who is in its shot.
fn cards(tab: BrowserTab) -> List<Text> {
  var found = List<Text>()
  for place in 1..=tab.count(css(".shot-card")) {
    card = ".shot-card:nth-of-type({place})"
    titles = tab.texts(css("{card} h3")).join(" / ")
    found.push("{titles}: {tab.texts(css("{card} .tags li")).join(", ")}")
  }

  found
}

test "new Okafors join the photographs of all the Okafors, while the box is ticked" {
  play(() => {
    tab = sample_plan()
    var expected = cards(tab)
    expect expected[1].starts_with("The whole family") and expected[1].split(',').list().size == 12
    expect expected[4] == "The Okafors: Carmen, Dayo, Zuri" and expected.size == 9
    expect list_with_household(tab, "Kai", " the okafors")
      == "Added Kai to the list, and to “The whole family” and “The Okafors”."
    for at in [1, 4] { expected[at] += ", Kai" }
    expect cards(tab) == expected and row_says(tab, "Kai") == "2 shots"

    expect tab.is_checked(household_box)
    add_by_form(tab, "Lia")
    for at in [1, 4] { expected[at] += ", Lia" }
    expect cards(tab) == expected

    tab.click(household_box)
    add_by_form(tab, "Max")
    expect message(tab) == "Added Max." and not tab.is_checked(household_box)
    tab.click(household_box)
    add_by_form(tab, "Noor")
    expect message(tab) == "Added Noor to the list, but to no photograph."
    expect cards(tab) == expected and row_says(tab, "Max") == "Not in any shot yet"

    tab.click("Close")
    begin_listing(tab, "The Okafors")
    expect not tab.is_checked(household_box)
  })
}

test "a refused name changes no request, and the box needs a household with someone in it" {
  play(() => {
    tab = sample_plan()
    before = cards(tab)
    expect list_with_household(tab, "zuri", "The Parks") == ""
    expect tab.has_text(css("dialog"), "Someone on the list has that name.")
      and cards(tab) == before
    tab.type(household_field, "The Novaks")
    expect not tab.is_visible(household_box)
    add_by_form(tab, "Sam")
    expect message(tab) == "Added Sam." and row_says(tab, "Sam") == "Not in any shot yet"
    expect tab.is_checked(household_box)

    tab.type(household_field, "")
    add_by_form(tab, "Uma")
    for blank in ["", " ", "\u{200b}"] {
      tab.type(household_field, blank)
      expect not tab.is_visible(household_box)
    }

    tab.type(household_field, "THE\u{a0} Par\u{ad}ks")
    expect tab.is_checked(household_box) and cards(tab) == before
  })
}

test "Kai joins a request that the customer's screen hasn't seen, just once" {
  loses_reply = each(false, true)
  play(() => {
    scene = lees_and_wus()
    tab = plan_tab(scene.ann, scene.id)
    begin_listing(tab, "The Lees")
    tab.type("Name", "Kai")
    tab.click(household_box)
    if loses_reply { tab.set_network(:lost_reply(1)) }
    wish = Wish { title: "All three", people: [ada_id, ben_id, cy_id] }
    _ = scene.pat.send(Server.requests.add(scene.id, wish))
    tab.click("Add to the list")
    wait(20s)
    expect message(tab) == "Added Kai to the list, and to “All three”."
    expect cards(tab) == ["All three: Ada, Ben, Cy, Kai"]
    expect tab.texts(css(".family strong")) == ["Ada", "Ben", "Kai", "Cy"]
  })
}

test "if the household has emptied by the time that Mei is saved, she joins nothing" {
  play(() => {
    scene = lees_and_wus()
    scene.ask_for("Ada and Cy", [ada_id, cy_id])
    tab = plan_tab(scene.ann, scene.id)
    tab.set_network(:late_request(2s))
    _ = list_with_household(tab, "Mei", "The Wus")
    cy = Profile { name: "Cy", household: "The Wus" }
    _ = scene.pat.send(Server.relatives.update(scene.id, cy_id, Edit.of(cy, Profile {
      name: "Cy",
    })))

    wait(20s)
    expect message(tab) == "Added Mei to the list, but to no photograph."
    expect cards(tab) == ["Ada and Cy: Ada, Cy"]
  })
}

test "a household of one is enough, and editing someone's household changes no request" {
  play(() => {
    scene = lees_and_wus()
    scene.ask_for("First", [cy_id])
    scene.ask_for("Second", [ada_id, cy_id])
    scene.ask_for("Third", [ada_id, ben_id])
    tab = plan_tab(scene.pat, scene.id)
    expect list_with_household(tab, "Mei", "The Wus")
      == "Added Mei to the list, and to “First” and “Second”."
    expected: List<Text> = ["First: Cy, Mei", "Second: Ada, Cy, Mei", "Third: Ada, Ben"]
    expect cards(tab) == expected

    for button in ["Close", "Edit Mei"] { tab.click(button) }
    tab.type(household_field, "The Lees")
    expect not tab.is_visible(household_box)
    tab.click("Save")
    expect tab.texts(css(".family strong")) == ["Ada", "Ben", "Mei", "Cy"]
      and cards(tab) == expected
  })
}

test "a box that's left ticked isn't unsaved work, so Escape closes the dialog" {
  play(() => {
    tab = sample_plan()
    _ = list_with_household(tab, "Kai", "The Okafors")
    tab.press("escape")
    expect tab.count(css("dialog")) == 0
  })
}

test "shots that gain a new relative wait for them" {
  play(() => {
    scene = lees_and_wus()
    scene.ask_for("First", [ada_id, ben_id])
    scene.ask_for("Second", [ada_id, ben_id])
    scene.ask_for("Third", [ada_id, cy_id])
    scene.ask_for("Fourth", [ada_id, ben_id, cy_id])
    pat = studio_tab(scene.pat, scene.id)
    expect headline(pat)[0] == "First / Second"
    expect list_with_household(plan_tab(scene.ann, scene.id), "Kai", "The Lees")
      == "Added Kai to the list, and to “First”, “Second”, and “Fourth”."
    wait(5s)
    expect headline(pat)[0] == "Third" and pat.is_visible("0 of 3 taken")
    expect pat.texts(css(".queue strong")) == ["Third", "Fourth", "First / Second"]
    expect pat.texts(css(".queue small.waiting")) == ["Waiting for Kai", "Waiting for Kai"]
  })
}

test "a skipped shot that gains a new relative keeps its people, whatever a stale screen shows" {
  play(() => {
    scene = lees_and_wus()
    scene.ask_for("The Lees", [ada_id, ben_id])
    pat = studio_tab(scene.pat, scene.id)
    choose(pat, "The Lees", "Skip this shot")
    expect free_to_go(pat) == ["Ada", "Ben", "Cy"]

    // Pat presses on a slow connection, and Ann's change overtakes hers.
    pat.set_network(:late_request(2s))
    pat.click("Send Ada home")
    expect list_with_household(plan_tab(scene.ann, scene.id), "Kai", "The Lees")
      == "Added Kai to the list, and to “The Lees”."
    expect becomes_true(
      20s,
      () => pat.is_visible("Ada can't go yet, since “The Lees” still needs them."),
    )
    wait(10s)
    expect free_to_go(pat) == ["Cy"] and pat.is_checked("Ada is here")
    expect headline(pat) == ["Waiting for people to arrive", "“The Lees” just needs Kai."]
  })
}

test "a retake doesn't gain a relative who was listed after the take" {
  play(() => {
    scene = lees_and_wus()
    scene.ask_for("The Lees", [ada_id, ben_id])
    pat = studio_tab(scene.pat, scene.id)
    pat.click("Mark as taken")
    expect list_with_household(plan_tab(scene.ann, scene.id), "Kai", "The Lees")
      == "Added Kai to the list, but to no photograph."
    wait(5s)
    for control in ["Kai is here", "Taken (1)", "Retake The Lees"] { pat.click(control) }
    expect cues(pat) == ["", "Ada, Ben", ""] and free_to_go(pat) == ["Cy", "Kai"]
  })
}

test "if Kai is listed just as his household is asked for, the reply says whether he's in it" {
  play(() => {
    scene = lees_and_wus()
    wish = Wish { title: "The Lees", people: [ada_id, ben_id] }
    simulate(only: [], () => {
      replies = tasks.map_index(2, i => if i == 0 {
        scene.ann.post_call(Server.relatives.add_with_household(scene.id, kai))
      } else {
        scene.pat.post_call(Server.requests.add(scene.id, wish))
      })

      expect replies.all(it => it.status() == 200)
      expect scene.board().shots[0].people.size
        == if replies[0].contains("The Lees") { 3 } else { 2 }
    })
  })
}

test "if Kai is listed just as Ada is sent home, either she stays or their shot stays skipped" {
  play(() => {
    scene = lees_and_wus()
    scene.ask_for("The Lees", [ada_id, ben_id])
    _ = scene.pat.send(Server.studio.skip(scene.id, Seen.of(scene.board().shots[0])))
    simulate(only: [], () => {
      replies = tasks.map_index(2, i => if i == 0 {
        scene.ann.post_call(Server.relatives.add_with_household(scene.id, kai))
      } else {
        scene.pat.post_call(Server.studio.send_home(scene.id, [ada_id]))
      })

      shot = copy scene.board().shots[0]
      expect replies[0].contains("The Lees") and shot.people.size == 3
      expect shot.progress == if replies[1].status() == 200 { :skipped } else { :wanted }
    })
  })
}

test "two relatives who are listed at once are both in their household's photograph" {
  play(() => {
    scene = lees_and_wus()
    scene.ask_for("The Lees", [ada_id, ben_id])
    simulate(only: [], () => {
      replies = tasks.map_index(2, i => if i == 0 {
        scene.ann.post_call(Server.relatives.add_with_household(scene.id, kai))
      } else {
        lia = Profile { ..kai, name: "Lia" }
        scene.pat.post_call(Server.relatives.add_with_household(scene.id, lia))
      })

      expect replies.all(it => it.contains("The Lees"))
      expect scene.board().shots[0].people.size == 4
    })
  })
}
