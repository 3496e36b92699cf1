// Listing, editing and removing relatives, and what “Who's coming?” keeps during a save.
import test_tabs { BrowserTab, css }
import time
import unicode
import server/scenarios { wait }
import ./account { joined }
import ./lineup { Lineup }
import ./main { play }
import ./scene { ada_id, ben_id, cy_id, lees_and_wus }
import ./screens {
  add_by_form, begin_listing, household_box, household_field, message, plan_tab, row_says,
  sample_plan,
}
import ./sittings { booked, photographer, sample_for }

with scenarios

test "a customer lists her relatives, a household at a time" with test_tabs {
  play(() => {
    ann = joined("ann")
    tab = plan_tab(ann, booked(ann))
    tab.click("Add relatives")
    tab.type(household_field, "The Parks")
    tab.type("Must leave by (optional)", "10:30")
    add_by_form(tab, "Min")
    add_by_form(tab, "Joon")
    tab.type(household_field, "")
    add_by_form(tab, "Nana")
    tab.type(household_field, " the parks")
    add_by_form(tab, "min")
    expect tab.has_text(css("dialog"), "Someone on the list has that name.")
    add_by_form(tab, "Little Min")
    tab.click("Close")

    expect tab.texts(css(".family h2")) == ["Relatives 4"]
    expect tab.texts(css(".family h3")) == ["The Parks", "Everyone else"]
    expect tab.texts(css(".family strong")) == ["Min", "Joon", "Little Min", "Nana"]
    expect tab.texts(css(".family .badge")) == ["Leaves 10:30 AM"]
  })
}

test "a customer edits a relative, and then removes them" with test_tabs {
  play(() => {
    ann = joined("ann")
    id = booked(ann)
    _ = ann.send(Server.relatives.add(id, Profile { name: "Nana" }))
    tab = plan_tab(ann, id)
    tab.click("Edit Nana")
    tab.type("Note for the photographer (optional)", "Needs a chair")
    tab.click("Save")
    expect tab.texts(css(".family small")) == ["Not in any shot yet · Needs a chair"]
    tab.click("Remove Nana")
    tab.click("Remove")
    expect tab.texts(css(".family h2")) == ["Relatives 0"]
  })
}

test "a screen that's out of date can't overwrite or remove an edited relative" {
  play(() => {
    ann = joined("ann")
    (id, nana) = (booked(ann), Profile { name: "Nana" })
    relative_id = ann.send(Server.relatives.add(id, nana))
    seen = copy ann.send(Server.board.get(id)).people.values()[0]
    _ = ann.send(Server.relatives.update(id, relative_id, Edit.of(nana, Profile { name: "Rosa" })))
    late = Server.relatives.update(id, relative_id, Edit.of(nana, Profile { name: "Gran" }))
    expect ann.send(late) fails e and e.code == "changed_elsewhere"
    expect ann.send(Server.relatives.remove(id, Seen.of(seen))) fails e
      and e.code == "changed_elsewhere"
  })
}

test "a stranger is told that someone else's session doesn't exist" with test_tabs {
  play(() => {
    (id, mal) = (booked(joined("ann")), joined("mal"))
    expect mal.open_tab("/sessions/{id}")
      .is_visible("That session doesn't exist, or has been deleted.")
    expect mal.send(Server.relatives.add(id, Profile { name: "Mal" })) fails e
      and e.kind is :not_found
  })
}

// ## Spellings that look alike

// What a keyboard or a paste can leave in a name, and the page doesn't show.
table Gap        | text: Str {
  space          | " "
  two_spaces     | "  "
  no_break_space | "\u{a0}"
  tab            | "\t"
}

table Unseen       | text: Str {
  plain            | ""
  zero_width_space | "\u{200b}"
  soft_hyphen      | "\u{ad}"
  direction_mark   | "\u{200e}"
}

data Spelling { is_padded: Bool, is_shouted: Bool, gap: Gap, unseen: Unseen }

fn Spelling.of(self, first: Str, last: Str) -> Text {
  edge = if @is_padded { @gap.text } else { "" }
  typed = [edge, first, @gap.text, last, edge].join(@unseen.text)
  if @is_shouted { unicode.upper(typed) } else { typed }
}

test "two names, or two households, are the same just if they read the same" (
  one: Spelling,
  other: Spelling,
  is_same: Bool,
) {
  (first, second) = (one.of("Aunt", "Zoë"), other.of("Aunt", if is_same { "Zoë" } else { "Zoe" }))
  var named = Lineup(), housed = Lineup()
  for i, text in [first, second] {
    _ = named.add_relative(Profile { name: text }) catch _ { 0 }
    _ = housed.add_relative(Profile { name: "Cousin {i}", household: text })
  }

  expected = if is_same { 1 } else { 2 }
  expect named.relatives.size == expected
  expect board.households(housed).size == expected
}

test "a straight and a curly apostrophe make two names, and two households" with test_tabs {
  play(() => {
    ann = joined("ann")
    tab = plan_tab(ann, booked(ann))
    begin_listing(tab, "The O'Briens")
    add_by_form(tab, "D'Arcy")
    expect tab.is_visible(household_box)
    tab.type(household_field, "The O’Briens")
    expect not tab.is_visible(household_box)
    add_by_form(tab, "D’Arcy")
    expect message(tab) == "Added D’Arcy."
    tab.click("Close")
    expect tab.texts(css(".family :is(h3, strong)"))
      == ["The O'Briens", "D'Arcy", "The O’Briens", "D’Arcy"]
  })
}

// ## Typing during a save

const note_field = "Note for the photographer (optional)"

// Types as a person does, into whichever field has the focus.
fn type_on(tab: BrowserTab, text: Str) {
  for letter in text.chars { tab.press("{letter}") }
}

test "typing the next name during a save leaves the household as it was last set" with test_tabs {
  set_time_limit(2m)
  (has_sam, is_ticked) = (each(true, false), each(true, false))
  play(() => {
    pat = photographer()
    id = sample_for(pat)
    tab = plan_tab(pat, id)
    begin_listing(tab, if has_sam { "The Parks" } else { "The Okafors" })
    if is_ticked { tab.click(household_box) }
    if has_sam {
      add_by_form(tab, "Sam")
      tab.type(household_field, "The Okafors")
    }

    tab.type(note_field, "Naps")
    tab.type("Name", "Kai")
    tab.set_network(:late_request(1s))
    tab.press("enter")
    type_on(tab, "Lia")
    wait(5s)
    expect message(tab).starts_with("Added Kai")
    tab.press("enter")
    wait(5s)
    expect message(tab)
      == if is_ticked {
        "Added Lia to the list, and to “The whole family” and “The Okafors”."
      } else {
        "Added Lia."
      }

    listed = pat.send(Server.board.get(id)).people.values()
    expect listed[listed.size - 2..].map(it => it.profile) == [
      Profile { name: "Kai", household: "The Okafors", note: "Naps" },
      Profile { name: "Lia", household: "The Okafors" },
    ]
    expect row_says(tab, "Lia") == if is_ticked { "2 shots" } else { "Not in any shot yet" }
  })
}

// Sends them a second late, to the sample's Parks.
fn send_slowly(name: Str) -> BrowserTab {
  tab = sample_plan()
  begin_listing(tab, "The Parks")
  tab.type(note_field, "Naps")
  tab.type("Name", name)
  tab.set_network(:late_request(1s))
  tab.press("enter")
  tab
}

fn fields(tab: BrowserTab) -> List<Text> {
  ["Name", household_field, note_field].map(label => tab.value(label))
}

fn refusals(tab: BrowserTab) -> List<Text> { tab.texts(css("[role=alert]")) }

const name_is_taken =
  "Someone on the list has that name. Add an initial or a nickname to tell them apart."

test "a relative who is refused goes back in the form" with test_tabs {
  play(() => {
    tab = send_slowly("Zuri")
    expect fields(tab) == ["", "The Parks", ""] and tab.is_visible("Saving…")
    wait(5s)
    expect fields(tab) == ["Zuri", "The Parks", "Naps"] and refusals(tab) == [name_is_taken]
    add_by_form(tab, "Little Zuri")
    expect refusals(tab).is_empty() and row_says(tab, "Little Zuri") == "Not in any shot yet · Naps"
  })
}

test "a refusal doesn't overwrite the next relative, but stays in sight and says whom it's for"
    with test_tabs {
  is_sent_at_once = each(false, true)
  play(() => {
    tab = send_slowly("Zuri")
    tab.type(household_field, "The Okafors")
    tab.type("Name", "Lia")
    if not is_sent_at_once { wait(5s) }
    tab.press("enter")
    wait(5s)
    expect fields(tab) == ["", "The Okafors", ""] and message(tab) == "Added Lia."
    expect refusals(tab) == ["Zuri: {name_is_taken}"]
  })
}

test "someone who is sent twice and refused twice goes back in the form just once" with test_tabs {
  play(() => {
    tab = send_slowly("Zuri")
    tab.type(note_field, "Naps")
    tab.type("Name", "Zuri")
    tab.press("enter")
    wait(5s)
    expect fields(tab) == ["Zuri", "The Parks", "Naps"]
    expect refusals(tab) == [name_is_taken, "Zuri: {name_is_taken}"]
    add_by_form(tab, "Little Zuri")
    expect refusals(tab) == ["Zuri: {name_is_taken}"]
  })
}

test "a refusal is shown even if the dialog has been closed" with test_tabs {
  play(() => {
    tab = send_slowly("Zuri")
    tab.click("Close")
    wait(5s)
    expect tab.screen().contains(name_is_taken)
  })
}

test "two relatives who are answered together are both announced" with test_tabs {
  play(() => {
    tab = send_slowly("Kai")
    type_on(tab, "Lia")
    tab.press("enter")
    wait(5s)
    expect message(tab) == "Added Kai. Added Lia."
  })
}

test "a double press lists someone once, and Escape asks only about what's unsent" with test_tabs {
  play(() => {
    tab = sample_plan()
    begin_listing(tab, "The Parks")
    tab.type("Name", "Kai")
    if each(false, true) {
      tab.double_click("Add to the list")
    } else {
      for _ in 0..2 { tab.press("enter") }
    }

    wait(1s)
    expect message(tab) == "Added Kai." and refusals(tab).is_empty()
    tab.press("enter")
    expect tab.texts(css(".field-error")) == ["Enter a name of up to 40 characters."]
    tab.type("Name", "Lia")
    tab.press("escape")
    expect tab.is_visible("Discard what you've entered?")
  })
}

test "a reload after a save doesn't offer its typing as unsaved" with test_tabs {
  play(() => {
    tab = send_slowly("Kai")
    wait(5s)
    tab.reload()
    wait(1s)
    expect tab.texts(css("#notices")).is_empty()
  })
}

table Home | text: Str {
  lees     | "The Lees"
  wus      | "The Wus"
  blank    | ""
}

// A save is a second late, and only a `pause` waits for it.
type Entry = household(Home) | toggle_box | note | leaving_time | name | send | pause

test "whatever is entered during saves, each relative is listed as the form was last filled in" (
  entries: [Entry; 12],
) with test_tabs {
  set_time_limit(5m)
  play(() => {
    scene = lees_and_wus()
    scene.ask_for("The Lees", [ada_id, ben_id])
    scene.ask_for("The Wus", [cy_id])
    tab = plan_tab(scene.ann, scene.id)
    begin_listing(tab, "The Lees")
    var entered = Profile { name: "Cousin 1", household: "The Lees" }
    var is_named = false, is_ticked = false, sent = List<(Profile, Bool)>()
    for entry in [Entry.send] + entries[..] + [Entry.pause, :send, :pause] {
      has_box = not entered.household.is_empty()
      if entry is :name | :send and not is_named {
        tab.type("Name", entered.name)
        is_named = true
      }

      match entry {
        :household(home) => {
          tab.type(household_field, home.text)
          entered.household = home.text
        }
        :toggle_box => if has_box {
          tab.press_in(household_box, "space")
          is_ticked = not is_ticked
        }
        :note => {
          entered.note = "For {entered.name}"
          tab.type(note_field, entered.note)
        }
        :leaving_time => {
          tab.type("Must leave by (optional)", "10:30")
          entered.leaves_at = time.TimeOfDay.parse("10:30")
        }
        :name => {}
        :send => {
          tab.set_network(:late_request(1s), optional: true)
          tab.press_in("Name", "enter")
          sent.push((entered, has_box and is_ticked))
          entered = Profile { name: "Cousin {sent.size + 1}", household: entered.household }
          is_named = false
        }
        :pause => wait(20s)
      }
    }

    listed = scene.board().people.values()[3..]
    expect listed.map(it => it.profile) == sent.map(it => it.0)

    // A household's request gains nobody more once someone has been listed without the tick.
    for i, (profile, was_ticked) in sent {
      is_whole = sent[..i].all(it => it.1 or it.0.household != profile.household)
      expect listed[i].shot_count == if was_ticked and is_whole { 1 } else { 0 }
    }
  })
}
