import tasks
import test_tabs { BrowserTab, css }
import unicode
import server/scenarios
import ./account { joined }
import ./lineup { Household, Lineup, Name, kai }
import ./main { play }
import ./requests { Wish }
import ./sittings { booked, photographer }
import ./studio { Scene }

with scenarios

fn add_by_form(tab: BrowserTab, name: Str) {
  tab.type("Name", name)
  tab.click("Add to the list")
}

test "a customer lists her relatives, a household at a time" with test_tabs {
  play(() => {
    ann = joined("ann")
    tab = ann.open_tab("/sessions/{booked(ann)}")
    tab.click("Add relatives")
    tab.type("Household (optional)", "The Parks")
    tab.type("Must leave by (optional)", "10:30")
    add_by_form(tab, "Min")
    add_by_form(tab, "Joon")
    tab.type("Household (optional)", "")
    add_by_form(tab, "Nana")
    tab.type("Household (optional)", " the parks")
    add_by_form(tab, "min")
    expect tab.has_text(css("dialog"), "Someone on the list has that name.")
    add_by_form(tab, "Little Min")
    tab.click("Close")

    expect tab.texts(css(".family h2")) == ["Relatives 4"]
    expect tab.texts(css(".family h3")) == ["The Parks", "Everyone else"]
    expect tab.texts(css(".family strong")) == ["Min", "Joon", "Little Min", "Nana"]
    expect tab.texts(css(".family .badge")) == ["Leaves 10:30 AM"]
  })
}

test "a customer edits a relative, and then removes them" with test_tabs {
  play(() => {
    ann = joined("ann")
    id = booked(ann)
    _ = ann.send(Server.relatives.add(id, Profile { name: "Nana" }))
    tab = ann.open_tab("/sessions/{id}")
    tab.click("Edit Nana")
    tab.type("Note for the photographer (optional)", "Needs a chair")
    tab.click("Save")
    expect tab.texts(css(".family small")) == ["Not in any shot yet · Needs a chair"]
    tab.click("Remove Nana")
    tab.click("Remove")
    expect tab.texts(css(".family h2")) == ["Relatives 0"]
  })
}

test "a screen that's out of date can't overwrite or remove an edited relative" {
  play(() => {
    ann = joined("ann")
    (id, nana) = (booked(ann), Profile { name: "Nana" })
    nana_id = ann.send(Server.relatives.add(id, nana))
    seen = copy ann.send(Server.board.get(id)).people.values()[0]
    _ = ann.send(Server.relatives.update(id, nana_id, Edit.of(nana, Profile { name: "Rosa" })))
    late = Server.relatives.update(id, nana_id, Edit.of(nana, Profile { name: "Gran" }))
    expect ann.send(late) fails e and e.code == "changed_elsewhere"
    expect ann.send(Server.relatives.remove(id, Seen.of(seen))) fails e
      and e.code == "changed_elsewhere"
  })
}

test "a stranger is told that someone else's session doesn't exist" with test_tabs {
  play(() => {
    (id, mal) = (booked(joined("ann")), joined("mal"))
    expect mal.open_tab("/sessions/{id}")
      .is_visible("That session doesn't exist, or has been deleted.")
    expect mal.send(Server.relatives.add(id, Profile { name: "Mal" })) fails e
      and e.kind is :not_found
  })
}

// ## Spellings that look alike

// What a keyboard or a paste can leave in a name, and the page doesn't show.
table Gap        | text: Str {
  space          | " "
  two_spaces     | "  "
  no_break_space | "\u{a0}"
  tab            | "\t"
}

table Unseen       | text: Str {
  plain            | ""
  zero_width_space | "\u{200b}"
  soft_hyphen      | "\u{ad}"
  direction_mark   | "\u{200e}"
}

data Spelling { is_padded: Bool, is_shouted: Bool, gap: Gap, unseen: Unseen }

fn Spelling.of(self, first: Str, last: Str) -> Text {
  edge = if @is_padded { @gap.text } else { "" }
  typed = [edge, first, @gap.text, last, edge].join(@unseen.text)
  if @is_shouted { unicode.upper(typed) } else { typed }
}

test "two names, or two households, are the same just if they read the same" (
  one: Spelling,
  other: Spelling,
  is_same: Bool,
) {
  (first, second) = (one.of("Aunt", "Zoë"), other.of("Aunt", if is_same { "Zoë" } else { "Zoe" }))
  var named = Lineup(), housed = Lineup()
  for i, text in [first, second] {
    _ = named.add_relative(Profile { name: text }) catch _ { 0 }
    _ = housed.add_relative(Profile { name: "Cousin {i}", household: text })
  }

  expected = if is_same { 1 } else { 2 }
  expect named.relatives.size == expected
  expect board.households(housed).size == expected
}

// ## Adding a new relative to their household's photographs

const ada_id = 1
const ben_id = 2

// Ada and Ben are The Lees, and Cy is of The Wus. They're all here, and there are no requests yet.
pub fn lees_and_wus() -> Scene {
  ann = joined("ann")
  id = booked(ann)
  scene = Scene { ann, pat: photographer(), id }
  for (name, household) in [("Ada", "The Lees"), ("Ben", "The Lees"), ("Cy", "The Wus")] {
    relative_id = scene.ann.send(Server.relatives.add(id, Profile { name, household }))
    scene.pat.send(Server.studio.set_here(id, relative_id, true))
  }

  scene
}

test "if Kai is listed just as his household is asked for, the reply says whether he's in it" {
  play(() => {
    scene = lees_and_wus()
    wish = Wish { title: "The Lees", people: [ada_id, ben_id] }
    simulate(only: [], () => {
      replies = tasks.map_index(2, i => if i == 0 {
        scene.ann.post_call(Server.relatives.add_with_household(scene.id, kai))
      } else {
        scene.pat.post_call(Server.requests.add(scene.id, wish))
      })

      expect replies.all(it => it.status() == 200)
      expect scene.board().shots[0].people.size
        == if replies[0].contains("The Lees") { 3 } else { 2 }
    })
  })
}

test "if Kai is listed just as Ada is sent home, either she stays or their shot stays skipped" {
  play(() => {
    scene = lees_and_wus()
    scene.ask_for("The Lees", [ada_id, ben_id])
    scene.pat.send(Server.studio.skip(scene.id, Seen.of(scene.board().shots[0])))
    simulate(only: [], () => {
      replies = tasks.map_index(2, i => if i == 0 {
        scene.ann.post_call(Server.relatives.add_with_household(scene.id, kai))
      } else {
        scene.pat.post_call(Server.studio.send_home(scene.id, [ada_id]))
      })

      shot = copy scene.board().shots[0]
      expect replies[0].contains("The Lees") and shot.people.size == 3
      expect shot.progress == if replies[1].status() == 200 { :skipped } else { :wanted }
    })
  })
}

test "two relatives who are listed at once are both in their household's photograph" {
  play(() => {
    scene = lees_and_wus()
    scene.ask_for("The Lees", [ada_id, ben_id])
    simulate(only: [], () => {
      replies = tasks.map_index(2, i => if i == 0 {
        scene.ann.post_call(Server.relatives.add_with_household(scene.id, kai))
      } else {
        lia = Profile { ..kai, name: "Lia" }
        scene.pat.post_call(Server.relatives.add_with_household(scene.id, lia))
      })

      expect replies.all(it => it.contains("The Lees"))
      expect scene.board().shots[0].people.size == 4
    })
  })
}
