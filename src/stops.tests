// A stop of “Mark as taken” has to outlast other screens, long waits and a slow network.
import test_tabs { BrowserTab, css }
import server/scenarios { wait }
import ./board { Board, Meddling, OwnStep, meddle, next_shot, take_own_step }
import ./lineup { Profile, kai }
import ./main { play }
import ./relatives
import ./scene {
  Scene, ada_id, ben_id, cy_id, dee_id, joon_id, lees_and_wus, min_id, nana_id, twins_and_nana,
}
import ./screens { choose, free_to_go, headline, studio_tab, taken_titles }
import ./sittings { photographer, sample_for }
import ./studio

with scenarios, test_tabs

// “Ada and Ben” is up next, and Dee is in no shot.
fn posing_ada_and_ben() -> (Scene, BrowserTab) {
  scene = lees_and_wus()
  _ = scene.ann.send(Server.relatives.add(scene.id, Profile { name: "Dee" }))
  _ = scene.pat.send(Server.studio.set_here(scene.id, dee_id, true))
  scene.ask_for("Ada and Ben", [ada_id, ben_id])
  scene.ask_for("Ada and Cy", [ada_id, cy_id])
  scene.ask_for("All three", [ada_id, ben_id, cy_id])
  tab = studio_tab(scene.pat, scene.id)
  expect headline(tab)[0] == "Ada and Ben"
  (scene, tab)
}

fn list_kai(scene: Scene) {
  _ = scene.ann.send(Server.relatives.add_with_household(scene.id, kai))
}

fn is_warned(tab: BrowserTab) -> Bool { tab.screen().contains("That wasn't saved") }

fn expect_stopped_press(scene: Scene, tab: BrowserTab) {
  before = scene.board()
  tab.click("Mark as taken")
  wait(1s)
  expect scene.board() == before and is_warned(tab)
}

fn expect_press_to_mark(tab: BrowserTab, title: Text) {
  tab.click("Mark as taken")
  expect taken_titles(tab) == [title] and not is_warned(tab)
}

const other_screens: List<Text> = ["Plan", "Running order", "Sessions", "Your account"]

// Only a session's own screens have a link to the studio.
fn come_back(tab: BrowserTab) {
  if tab.is_visible("At the studio") { tab.click("At the studio") } else { tab.back() }
  wait(5s)
}

test "someone else's change stops a press, before a look at another screen or during it" {
  set_time_limit(2m)
  (screen, is_during) = (each(other_screens), each(false, true))
  play(() => {
    (scene, tab) = posing_ada_and_ben()
    if is_during { tab.click(screen) }
    list_kai(scene)
    wait(5s)
    if not is_during { tab.click(screen) }
    come_back(tab)
    expect_stopped_press(scene, tab)
    expect_press_to_mark(tab, "Ada and Cy")
  })
}

test "a look at another screen stops nothing by itself" {
  screen = each(other_screens)
  play(() => {
    (_, tab) = posing_ada_and_ben()
    tab.click(screen)
    come_back(tab)
    expect_press_to_mark(tab, "Ada and Ben")
  })
}

test "someone else's change stops a press, though it comes with the answer to “Send home”" {
  play(() => {
    (scene, tab) = posing_ada_and_ben()
    tab.set_network(each(:late_request(2s), :late_reply(2s), :lost_reply(1), :offline))
    tab.click("Send Dee home")
    list_kai(scene)
    wait(5s)
    tab.set_network(:ok)
    wait(20s)
    expect tab.is_visible("Call Dee back")
    expect_stopped_press(scene, tab)
    expect_press_to_mark(tab, "Ada and Cy")
  })
}

test "someone else's change stops a press after a long wait and a skip" {
  play(() => {
    (scene, tab) = posing_ada_and_ben()
    list_kai(scene)
    wait(11m)
    choose(tab, "All three", "Skip this shot")
    expect_stopped_press(scene, tab)
    expect free_to_go(tab) == ["Dee"]
    expect_press_to_mark(tab, "Ada and Cy")
    expect free_to_go(tab) == ["Cy", "Dee"]
  })
}

test "a tick stops a press, though it's answered while another screen is open" {
  play(() => {
    pat = photographer()
    id = sample_for(pat)
    for relative_id in [1, 2, 7, 8] { _ = pat.send(Server.studio.set_here(id, relative_id, true)) }
    tab = studio_tab(pat, id)
    expect headline(tab)[0] == "Rosa and Luis"
    tab.set_network(each(:late_request(1s), :late_reply(1s)))
    for control in ["Isla is here", "Your account"] { tab.click(control) }
    wait(5s)
    come_back(tab)
    expect headline(tab)[0] == "The Riveras"
    tab.click("Mark as taken")
    expect tab.is_visible("0 of 9 taken") and is_warned(tab)
  })
}

test "a change that's put right while another screen is open still stops a press" {
  play(() => {
    (scene, tab) = posing_ada_and_ben()
    tab.click("Sessions")
    for is_here in [false, true] {
      _ = scene.pat.send(Server.studio.set_here(scene.id, ben_id, is_here))
    }

    come_back(tab)
    expect_stopped_press(scene, tab)
    expect_press_to_mark(tab, "Ada and Ben")
  })
}

test "the earlier screen that Back shows for a moment stops nothing" {
  play(() => {
    (scene, tab) = posing_ada_and_ben()
    tab.click("Plan")
    list_kai(scene)
    come_back(tab)
    expect_stopped_press(scene, tab)
    for _ in 0..2 { tab.back() }
    wait(5s)
    expect_press_to_mark(tab, "Ada and Cy")
  })
}

test "a stop waits while another session is shot, and only a reload forgets it" {
  is_reloaded = each(false, true)
  play(() => {
    (scene, tab) = posing_ada_and_ben()
    _ = sample_for(scene.pat)
    list_kai(scene)
    tab.click("Sessions")
    tab.click(css(".session-card", showing: "Nana Rosa's 80th"))
    for control in ["At the studio", "All here: Grandparents"] { tab.click(control) }
    expect_press_to_mark(tab, "Rosa and Luis")
    tab.click("Sessions")
    tab.click(css(".session-card", showing: "Reunion"))
    come_back(tab)
    if is_reloaded { tab.reload() } else { expect_stopped_press(scene, tab) }
    expect_press_to_mark(tab, "Ada and Cy")
  })
}

test "a press that's overtaken by a change to its shot is the one that's stopped" {
  play(() => {
    (scene, tab) = posing_ada_and_ben()
    tab.set_network(:late_request(2s))
    tab.click("Mark as taken")
    list_kai(scene)
    wait(5s)
    expect tab.is_visible("0 of 3 taken")
      and tab.is_visible("That shot has changed since you saw it.")
    expect_press_to_mark(tab, "Ada and Cy")
  })
}

test "a press that can't reach the server doesn't answer for a change that it never saw" {
  play(() => {
    (scene, tab) = posing_ada_and_ben()
    tab.set_network(:offline)
    list_kai(scene)
    tab.click("Mark as taken")
    wait(1m)
    tab.set_network(:ok)
    wait(1m)
    expect_stopped_press(scene, tab)
    expect_press_to_mark(tab, "Ada and Cy")
  })
}

test "a press that's made while a tick is on its way marks the posed shot, and leaves no stop" {
  order = each(["Cy is here", "Mark as taken"], ["Mark as taken", "Cy is here"])
  play(() => {
    scene = lees_and_wus()
    _ = scene.pat.send(Server.studio.set_here(scene.id, cy_id, false))
    scene.ask_for("Cy", [cy_id])
    scene.ask_for("Ada and Ben", [ada_id, ben_id])
    scene.ask_for("All three", [ada_id, ben_id, cy_id])
    tab = studio_tab(scene.pat, scene.id)
    tab.set_network(:late_request(1s))
    for control in order { tab.click(control) }
    wait(5s)
    tab.click("Mark as taken")
    expect taken_titles(tab) == ["Ada and Ben", "All three"]
  })
}

test "someone else's change to an empty “Up next” stops a press just if it has had a shot" {
  play(() => {
    scene = lees_and_wus()
    tab = studio_tab(scene.pat, scene.id)
    scene.ask_for("Ada", [ada_id])
    wait(5s)
    expect_press_to_mark(tab, "Ada")
    scene.ask_for("Ben", [ben_id])
    wait(5s)
    expect_stopped_press(scene, tab)
  })
}

test "a stopped press isn't repeated by a second Enter, and keeps the focus" {
  play(() => {
    (scene, tab) = posing_ada_and_ben()
    list_kai(scene)
    wait(5s)
    tab.press_in("Mark as taken", "enter")
    tab.press("enter")
    wait(1s)
    expect tab.is_visible("0 of 3 taken") and tab.is_focused("Mark as taken")
  })
}

test "a quick untick and tick both count" {
  play(() => {
    (_, tab) = posing_ada_and_ben()
    tab.set_network(each(:ok, :late_request(1s)))
    tab.double_click("Ben is here")
    wait(5s)
    expect tab.is_checked("Ben is here") and headline(tab)[0] == "Ada and Ben"
  })
}

// ## Any mix of those

type Line = quick | late_request | late_reply | lost_reply
type ScreenNumber = Int where 0 <= it <= 3

// All of this may happen between two presses, in this order. On a slow line, the photographer's own
// step is still unanswered while they leave the screen and someone else meddles.
data Interlude {
  own_step: OwnStep,
  line: Line,
  screen: ScreenNumber?,
  meddling: Meddling?,
  is_long: Bool,
}

fn slow_down(tab: BrowserTab, line: Line) {
  match line {
    :quick => {}
    :late_request => tab.set_network(:late_request(2s), optional: true)
    :late_reply => tab.set_network(:late_reply(2s), optional: true)
    :lost_reply => tab.set_network(:lost_reply(2), optional: true)
  }
}

fn is_displaced(before: Board, after: Board) -> Bool {
  before.up_next is some(posed) and after.up_next?.step.people != posed.step.people
}

// Returns whether a stop has become due. This goes by what the server had before and after each
// change, and not by anything that the page was told.
fn play_out(scene: Scene, tab: BrowserTab, interlude: Interlude) -> Bool {
  Interlude { own_step, line, screen, meddling, is_long } = interlude
  at_first = scene.board()
  slow_down(tab, line)
  if own_step is not :press { take_own_step(tab, at_first, own_step) }
  away = if tab.count(css("dialog")) == 0 { screen } else { none }
  if away is some(number) { tab.click(other_screens[number]) }

  // A late request is held for longer than those steps take, so it doesn't land between these two.
  before = scene.board()
  if meddling is some(it) { meddle(scene, it) }
  after = scene.board()

  wait(if is_long { 11m } else { 15s })
  tab.set_network(:ok)
  if tab.count(css("dialog")) > 0 { tab.click("Cancel") }
  if away is not none { come_back(tab) }
  has_ticked_away = own_step is :tick(_) | :leave_out(_)
    and (is_displaced(at_first, before) or is_displaced(after, scene.board()))
  has_ticked_away or next_shot(before) != next_shot(after)
}

test "whatever happens between two presses, the second is stopped just if a stop became due" (
  rounds: [(Interlude, Interlude?); 3],
) {
  set_time_limit(5m)
  play(() => {
    scene = twins_and_nana()
    scene.ask_for("Everyone", [min_id, joon_id, nana_id])
    scene.ask_for("Nana and Min", [min_id, nana_id])
    scene.ask_for("Min", [min_id])
    scene.ask_for("Joon", [joon_id])
    tab = studio_tab(scene.pat, scene.id)
    var is_stop_due = false
    for (first, second) in rounds {
      if play_out(scene, tab, first) { is_stop_due = true }
      if second is some(it) and play_out(scene, tab, it) { is_stop_due = true }
      before = scene.board()
      showing = next_shot(before) else continue
      tab.click("Mark as taken")
      wait(1s)
      marked = scene.board().shots.filter(it => not before.shots.has(it)).map(it => it.people)
      expect marked == if is_stop_due { [] } else { [showing.people] }
      expect is_warned(tab) or not is_stop_due
      is_stop_due = false
    }
  })
}
