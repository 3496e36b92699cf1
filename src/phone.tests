// A session's three screens on a phone. These run in Chromium, since they need a layout.
import calls { Edit, Seen }
import test_tabs { BrowserTab, css }
import time
import server/scenarios
import ./board
import ./lineup { Profile }
import ./main { play }
import ./scene { Scene, shot_of }
import ./screens { headline, studio_tab }
import ./sittings { photographer, sample_for }
import ./relatives
import ./studio

with scenarios, test_tabs

const phone_width = 390

// This uses the keyboard, since on a phone a toast may lie over the control.
fn activate(tab: BrowserTab, target: Str) { tab.press_in(target, "enter") }

fn fits(tab: BrowserTab, target: Str) -> Bool {
  tab.bounding_boxes(target).all(box => box.x >= 0.0 and box.x + box.width <= F64(phone_width))
}

test "a web address in a note leaves every name in “Step in” in sight" {
  play(() => {
    pat = photographer()
    id = sample_for(pat)
    dayo = copy pat.send(Server.board.get(id)).people.values()[10]
    note = "https://example.com/live/flight/UAL1234/history/20270108/1405Z/KORD/KSFO"
    change = Edit.of(dayo.profile, Profile { ..dayo.profile, note })
    _ = pat.send(Server.relatives.update(id, dayo.id, change))
    for relative_id in 1..=12 { _ = pat.send(Server.studio.set_here(id, relative_id, true)) }
    tab = studio_tab(pat, id)
    tab.resize(phone_width, 800)
    for _ in 0..2 { tab.click("Mark as taken") }
    expect headline(tab)[0] == "The whole family"
    expect tab.texts(css(".cues .step-in li"))
      == ["Joon", "Mina", "Theo", "Priya", "Isla", "Dayo", "Zuri"]
    expect fits(tab, css(".cues li")) and fits(tab, css("main span", text: "2 of 9 taken"))
    expect not tab.overflows_horizontally(css("html, .stage"))
  })
}

// ## The longest texts, in every place that shows one

table Filler | unit: Str {
  letters    | "W"
  words      | "WWWWWW "
  address    | "a/b.c"
  emoji      | "📷"
}

// Returns `size` characters, and begins with `mark` to tell it from the rest.
fn Filler.text(self, mark: Int, size: Int) -> Text {
  var text = "{mark}"
  for letter in @unit.repeat(size).chars {
    if text.char_count() < size { text.push_char(letter) }
  }

  text
}

// There are seven relatives, who are all to leave early, and nobody has arrived.
fn longest_session(filler: Filler) -> Scene {
  family = [1, 2, 3, 4, 5, 6, 7].map(number => Profile {
    name: filler.text(number, 40),
    household: filler.text(number / 4, 40),
    note: filler.text(number, 120),
    leaves_at: time.TimeOfDay.parse("10:0{number}"),
  })

  scene = Scene(family, here: [], customer: "w".repeat(60), title: filler.text(0, 80))
  groups: List<List<Int>> = [[1, 2], [1, 3, 4], [1, 3], [4], [3, 5], [3], [1, 3, 4]]
  for i, people in groups { scene.ask_for(filler.text(i, 80), people) }
  scene
}

// Afterwards there's a shot in each pile, and a relative in each state.
fn get_under_way(scene: Scene) {
  (pat, id) = (scene.pat, scene.id)
  for relative_id in [1, 3, 6, 7] { _ = pat.send(Server.studio.set_here(id, relative_id, true)) }
  for relative_id in [2, 4] {
    _ = pat.send(Server.studio.leave_out(id, scene.forecast_without(relative_id)))
  }

  _ = pat.send(Server.studio.mark_taken(id, Seen.of(shot_of(scene.board(), [1]))))
  _ = pat.send(Server.studio.count_in(id, 2))
  scene.ask_for(scene.board().summary.booking.title, [1])
  _ = pat.send(Server.studio.mark_taken(id, Seen.of(shot_of(scene.board(), [1]))))
  _ = pat.send(Server.studio.skip(id, Seen.of(shot_of(scene.board(), [3]))))
  pat.send(Server.studio.send_home(id, [7]))
}

// The look hangs a header's last button a little over its edge, and a field scrolls its own text.
fn expect_fit(tab: BrowserTab) {
  expect fits(tab, css("main *"))
  expect not tab.overflows_horizontally(css("html, main :not(header, input)"))
}

fn expect_dialog_to_fit(tab: BrowserTab) {
  expect fits(tab, css("dialog, dialog *")) and not tab.overflows_horizontally(css("dialog"))
  activate(tab, "Cancel")
}

fn expect_screens_to_fit(tab: BrowserTab) {
  for screen in ["Plan", "Running order", "At the studio"] {
    activate(tab, screen)
    expect_fit(tab)
  }

  for place in 2..=tab.count(css("[role=tab]")) {
    activate(tab, css("[role=tab]:nth-child({place})"))
    expect_fit(tab)
  }
}

test "a session's three screens fit a phone, with the longest texts that are allowed" {
  set_time_limit(5m)
  filler = each(Filler.all)
  play(() => {
    scene = longest_session(filler)
    tab = studio_tab(scene.pat, scene.id)
    tab.resize(phone_width, 800)
    expect_screens_to_fit(tab)
    get_under_way(scene)
    tab.reload()
    expect_screens_to_fit(tab)
    expect tab.count(css("[role=tab]")) == 4
    activate(tab, "Taken (1)")
    expect tab.count(css(".queue .link")) == 1

    // What those screens open has the same texts.
    activate(tab, "Mark as taken")
    expect tab.is_visible("Undo") and fits(tab, "Undo")
    expect_fit(tab)
    name = filler.text(3, 40)
    activate(tab, "Go on without {name}")
    expect_dialog_to_fit(tab)
    activate(tab, "Plan")
    for button in ["Add a photograph", "Edit {name}", "Remove {name}"] {
      activate(tab, button)
      expect_dialog_to_fit(tab)
    }
  })
}
