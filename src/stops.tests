// The stopped press: when a press of “Mark as taken” saves nothing, because “Up next” has changed.
import calls { Edit, Seen }
import test_tabs { BrowserTab, css }
import server/scenarios { becomes_true, wait }
import ./board { Board, Person, Shot }
import ./lineup { Profile }
import ./main { play }
import ./relatives
import ./requests { Wish }
import ./scene {
  Scene, ada_id, ben_id, cy_id, dee_id, four_relatives, four_requests, joon_id, kai, lees_and_wus,
  min_id, nana_id, shot_of, twins_and_nana,
}
import ./screens {
  choose, free_to_go, go_on_without, headline, pile, sample_without_dayo, studio_tab, taken_titles,
}
import ./sittings { photographer, sample_for }
import ./studio

with scenarios, test_tabs

// “Ada and Ben” is up next, and Dee is in no shot.
fn posing_ada_and_ben() -> (Scene, BrowserTab) {
  scene = lees_and_wus()
  _ = scene.ann.send(Server.relatives.add(scene.id, Profile { name: "Dee" }))
  _ = scene.pat.send(Server.studio.set_here(scene.id, dee_id, true))
  scene.ask_for("Ada and Ben", [ada_id, ben_id])
  scene.ask_for("Ada and Cy", [ada_id, cy_id])
  scene.ask_for("All three", [ada_id, ben_id, cy_id])
  tab = studio_tab(scene.pat, scene.id)
  expect headline(tab)[0] == "Ada and Ben"
  (scene, tab)
}

fn list_kai(scene: Scene) {
  _ = scene.ann.send(Server.relatives.add_with_household(scene.id, kai))
}

const warning = "That wasn't saved, because “Up next” has changed. Please check it and try again."

// A press that says that it wasn't saved has to say so in just those words.
fn is_warned(tab: BrowserTab) -> Bool {
  expect tab.is_visible(warning) == tab.screen().contains("That wasn't saved")
  tab.is_visible(warning)
}

fn expect_stopped_press(scene: Scene, tab: BrowserTab) {
  before = scene.board()
  tab.click("Mark as taken")
  wait(1s)
  expect scene.board() == before and is_warned(tab)
}

fn expect_press_to_mark(tab: BrowserTab, title: Text) {
  tab.click("Mark as taken")
  expect taken_titles(tab) == [title] and not is_warned(tab)
}

const other_screens: List<Text> = ["Plan", "Running order", "Sessions", "Your account"]

// Only a session's own screens have a link to the studio.
fn come_back(tab: BrowserTab) {
  if tab.is_visible("At the studio") { tab.click("At the studio") } else { tab.back() }
  wait(5s)
}

// ## Someone else's change

test "a request that arrives during a shot isn't marked as taken in its place" {
  play(() => {
    scene = twins_and_nana()
    tab = studio_tab(scene.pat, scene.id)
    expect headline(tab)[0] == "The twins"

    // Pat is looking through the camera.
    scene.ask_for("Portrait", [nana_id])
    wait(20s)
    tab.click("Mark as taken")
    expect free_to_go(tab).is_empty() and tab.is_visible("0 of 2 taken")
  })
}

test "listing someone late stops a press, if the shot then has to wait for them" {
  play(() => {
    scene = lees_and_wus()
    scene.ask_for("First", [ada_id, ben_id])
    scene.ask_for("Second", [ada_id, ben_id])
    scene.ask_for("Third", [ada_id, cy_id])
    scene.ask_for("Fourth", [ada_id, ben_id, cy_id])
    tab = studio_tab(scene.pat, scene.id)
    list_kai(scene)
    wait(5s)
    expect_stopped_press(scene, tab)
    expect_press_to_mark(tab, "Third")
  })
}

test "someone else's change to an empty “Up next” stops a press just if it has had a shot" {
  play(() => {
    scene = lees_and_wus()
    tab = studio_tab(scene.pat, scene.id)
    scene.ask_for("Ada", [ada_id])
    wait(5s)
    expect_press_to_mark(tab, "Ada")
    scene.ask_for("Ben", [ben_id])
    wait(5s)
    expect_stopped_press(scene, tab)
  })
}

test "someone else's change stops a press, before a look at another screen or during it" {
  set_time_limit(2m)
  (screen, is_during) = (each(other_screens), each(false, true))
  play(() => {
    (scene, tab) = posing_ada_and_ben()
    if is_during { tab.click(screen) }
    list_kai(scene)
    wait(5s)
    if not is_during { tab.click(screen) }
    come_back(tab)
    expect_stopped_press(scene, tab)
    expect_press_to_mark(tab, "Ada and Cy")
  })
}

test "a change that's put right while another screen is open still stops a press" {
  play(() => {
    (scene, tab) = posing_ada_and_ben()
    tab.click("Sessions")
    for is_here in [false, true] {
      _ = scene.pat.send(Server.studio.set_here(scene.id, ben_id, is_here))
    }

    come_back(tab)
    expect_stopped_press(scene, tab)
    expect_press_to_mark(tab, "Ada and Ben")
  })
}

test "someone else's change stops a press, though it comes with the answer to “Send home”" {
  play(() => {
    (scene, tab) = posing_ada_and_ben()
    tab.set_network(each(:late_request(2s), :late_reply(2s), :lost_reply(1), :offline))
    tab.click("Send Dee home")
    list_kai(scene)
    wait(5s)
    tab.set_network(:ok)
    wait(20s)
    expect tab.is_visible("Call Dee back")
    expect_stopped_press(scene, tab)
    expect_press_to_mark(tab, "Ada and Cy")
  })
}

// ## The photographer's own steps

test "ticking off latecomers during a shot doesn't mark theirs in its place" {
  play(() => {
    pat = photographer()
    tab = studio_tab(pat, sample_for(pat))
    tab.click("All here: Grandparents")
    expect headline(tab)[0] == "Rosa and Luis"
    tab.click("All here: The Riveras")
    expect headline(tab)[0] == "The Riveras"
    tab.click("Mark as taken")
    expect tab.is_visible("0 of 9 taken") and is_warned(tab)
    tab.click("Mark as taken")
    expect taken_titles(tab) == ["The Riveras"] and not is_warned(tab)
    tab.click("Mark as taken")
    expect taken_titles(tab) == ["Rosa and Luis", "The Riveras"]
  })
}

test "a tick that fills an empty “Up next”, or leaves it alone, stops nothing" {
  play(() => {
    pat = photographer()
    tab = studio_tab(pat, sample_for(pat))
    for button in ["All here: Grandparents", "Zuri is here", "Mark as taken"] { tab.click(button) }
    expect taken_titles(tab) == ["Rosa and Luis"]
  })
}

test "the photographer's own take from the queue stops nothing, though it changes what's next" {
  play(() => {
    tab = sample_without_dayo()
    expect headline(tab)[0] == "The Riveras"
    choose(tab, "Rosa and Luis", "Already taken")
    tab.click("Mark as taken")
    expect taken_titles(tab) == ["Rosa and Luis", "The original five"]
  })
}

test "a tick that displaces a shot stops a press, however its answer comes" {
  play(() => {
    scene = twins_and_nana()
    scene.ask_for("Portrait", [nana_id])
    tab = studio_tab(scene.pat, scene.id)
    tab.set_network(each(:late_request(1s), :late_reply(5s), :lost_reply(2), :repeat(5s)))
    tab.click("Nana is here")
    wait(20s)
    tab.click("Mark as taken")
    expect tab.is_visible("0 of 2 taken") and is_warned(tab)
    tab.click("Mark as taken")
    expect taken_titles(tab) == ["The twins"]
  })
}

test "a take isn't blamed on a tick that's answered with it" {
  play(() => {
    scene = twins_and_nana()
    scene.ask_for("Portrait", [min_id])
    tab = studio_tab(scene.pat, scene.id)
    tab.set_network(each(:late_request(1s), :lost_reply(1)))
    for button in each(["Nana is here", "Mark as taken"], ["Mark as taken", "Nana is here"]) {
      tab.click(button)
    }

    wait(20s)
    tab.click("Mark as taken")
    expect tab.is_visible("2 of 2 taken")
  })
}

test "a tick stops a press, though it's answered while another screen is open" {
  play(() => {
    pat = photographer()
    id = sample_for(pat)
    for relative_id in [1, 2, 7, 8] { _ = pat.send(Server.studio.set_here(id, relative_id, true)) }
    tab = studio_tab(pat, id)
    expect headline(tab)[0] == "Rosa and Luis"
    tab.set_network(each(:late_request(1s), :late_reply(1s)))
    for control in ["Isla is here", "Your account"] { tab.click(control) }
    wait(5s)
    come_back(tab)
    expect headline(tab)[0] == "The Riveras"
    tab.click("Mark as taken")
    expect tab.is_visible("0 of 9 taken") and is_warned(tab)
  })
}

test "a press that's made while a tick is on its way marks the posed shot, and leaves no stop" {
  order = each(["Cy is here", "Mark as taken"], ["Mark as taken", "Cy is here"])
  play(() => {
    scene = lees_and_wus()
    _ = scene.pat.send(Server.studio.set_here(scene.id, cy_id, false))
    scene.ask_for("Cy", [cy_id])
    scene.ask_for("Ada and Ben", [ada_id, ben_id])
    scene.ask_for("All three", [ada_id, ben_id, cy_id])
    tab = studio_tab(scene.pat, scene.id)
    tab.set_network(:late_request(1s))
    for control in order { tab.click(control) }
    wait(5s)
    tab.click("Mark as taken")
    expect taken_titles(tab) == ["Ada and Ben", "All three"]
  })
}

test "a quick untick and tick both count" {
  play(() => {
    (_, tab) = posing_ada_and_ben()
    tab.set_network(each(:ok, :late_request(1s)))
    tab.double_click("Ben is here")
    wait(5s)
    expect tab.is_checked("Ben is here") and headline(tab)[0] == "Ada and Ben"
  })
}

test "leaving someone out stops a press, if that sets the shot aside" {
  play(() => {
    scene = four_requests()
    tab = studio_tab(scene.pat, scene.id)
    go_on_without(tab, "Dee")
    expect_stopped_press(scene, tab)
    expect tab.is_visible("0 of 2 taken")
  })
}

test "leaving someone out stops a press, even though the displaced shot is then marked as taken" {
  play(() => {
    scene = four_relatives()
    scene.ask_for("First", [ada_id, dee_id])
    scene.ask_for("Second", [ben_id])
    pat = studio_tab(scene.pat, scene.id)
    for button in ["Mark as taken", pile(2), "Retake First"] { pat.click(button) }
    pat.set_network(each(:ok, :late_request(1s), :late_reply(5s), :lost_reply(2)))
    pat.click("Go on without Dee")
    expect becomes_true(20s, () => pat.is_visible("Confirm"))
    pat.click("Confirm")
    wait(20s)
    pat.set_network(:ok)
    pat.click("Mark as taken")
    expect is_warned(pat) and pat.is_visible("1 of 2 taken")
    pat.click("Mark as taken")
    expect pat.is_visible("2 of 2 taken")
  })
}

test "counting someone in stops a press just if it displaces the shot" {
  is_displaced = each(false, true)
  play(() => {
    scene = four_relatives()
    scene.ask_for("First", [ada_id])
    scene.ask_for("Second", [ada_id, dee_id])
    scene.ask_for("Third", [ben_id])

    // Once “First” is taken, its shot is wanted only while “Second” goes without Dee.
    if is_displaced {
      _ = scene.pat.send(Server.studio.mark_taken(scene.id, Seen.of(scene.board().shots[0])))
    }

    _ = scene.pat.send(Server.studio.leave_out(scene.id, scene.forecast_without(dee_id)))
    pat = studio_tab(scene.pat, scene.id)
    expect headline(pat)[0] == "First / Second"
    for button in ["Count in Dee", "Mark as taken"] { pat.click(button) }
    expect is_warned(pat) == is_displaced and taken_titles(pat) == ["First"]
  })
}

test "a look at another screen stops nothing by itself" {
  screen = each(other_screens)
  play(() => {
    (_, tab) = posing_ada_and_ben()
    tab.click(screen)
    come_back(tab)
    expect_press_to_mark(tab, "Ada and Ben")
  })
}

test "the earlier screen that Back shows for a moment stops nothing" {
  play(() => {
    (scene, tab) = posing_ada_and_ben()
    tab.click("Plan")
    list_kai(scene)
    come_back(tab)
    expect_stopped_press(scene, tab)
    for _ in 0..2 { tab.back() }
    wait(5s)
    expect_press_to_mark(tab, "Ada and Cy")
  })
}

// ## How long a stop lasts, and what answers it

test "someone else's change stops a press after a long wait and a skip" {
  play(() => {
    (scene, tab) = posing_ada_and_ben()
    list_kai(scene)
    wait(11m)
    choose(tab, "All three", "Skip this shot")
    expect_stopped_press(scene, tab)
    expect free_to_go(tab) == ["Dee"]
    expect_press_to_mark(tab, "Ada and Cy")
    expect free_to_go(tab) == ["Cy", "Dee"]
  })
}

test "a stop waits while another session is shot, and only a reload forgets it" {
  is_reloaded = each(false, true)
  play(() => {
    (scene, tab) = posing_ada_and_ben()
    _ = sample_for(scene.pat)
    list_kai(scene)
    tab.click("Sessions")
    tab.click(css(".session-card", showing: "Nana Rosa's 80th"))
    for control in ["At the studio", "All here: Grandparents"] { tab.click(control) }
    expect_press_to_mark(tab, "Rosa and Luis")
    tab.click("Sessions")
    tab.click(css(".session-card", showing: "Reunion"))
    come_back(tab)
    if is_reloaded { tab.reload() } else { expect_stopped_press(scene, tab) }
    expect_press_to_mark(tab, "Ada and Cy")
  })
}

test "one stopped press answers for a tick and for someone else's change, even if it's a double tap" {
  play(() => {
    scene = twins_and_nana()
    tab = studio_tab(scene.pat, scene.id)
    scene.ask_for("Portrait", [nana_id])
    wait(5s)
    tab.click("Nana is here")
    tab.double_click("Mark as taken")
    wait(1s)
    expect tab.is_visible("0 of 2 taken") and tab.is_focused("Mark as taken")
    tab.click("Mark as taken")
    expect taken_titles(tab) == ["The twins"]
  })
}

test "a stopped press isn't repeated by a second Enter, and keeps the focus" {
  play(() => {
    (scene, tab) = posing_ada_and_ben()
    list_kai(scene)
    wait(5s)
    tab.press_in("Mark as taken", "enter")
    tab.press("enter")
    wait(1s)
    expect tab.is_visible("0 of 3 taken") and tab.is_focused("Mark as taken")
  })
}

test "a press that's overtaken by a change to its shot is the one that's stopped" {
  play(() => {
    (scene, tab) = posing_ada_and_ben()
    tab.set_network(:late_request(2s))
    tab.click("Mark as taken")
    list_kai(scene)
    wait(5s)
    expect tab.is_visible("0 of 3 taken")
      and tab.is_visible("That shot has changed since you saw it.")
    expect_press_to_mark(tab, "Ada and Cy")
  })
}

test "a press that can't reach the server doesn't answer for a change that it never saw" {
  play(() => {
    (scene, tab) = posing_ada_and_ben()
    tab.set_network(:offline)
    list_kai(scene)
    tab.click("Mark as taken")
    wait(1m)
    tab.set_network(:ok)
    wait(1m)
    expect_stopped_press(scene, tab)
    expect_press_to_mark(tab, "Ada and Cy")
  })
}

// ## Any mix of those

// Each of these but `ask` is done to the shot that's up next.
type Meddling = ask | regroup | remove | shoot | skip | untick | pick_last

fn next_shot(shown: Board) -> Shot? {
  copy shown.shots.first_where(it => shown.up_next?.step.people == it.people)
}

// No tab sends these calls, so to each tab they're someone else's.
fn meddle(scene: Scene, meddling: Meddling) {
  (id, shown) = (scene.id, scene.board())
  may_ask = [joon_id, nana_id].all(it => shown.people.get(it)?.presence != :left_out)
  if meddling is :ask | :regroup and not may_ask { return }
  if meddling is :ask { return scene.ask_for("Portrait", [nana_id]) }
  next = next_shot(shown) else return
  request = next.requests.first_where(it => it.progress is :wanted) else panic("it's wanted")
  wish = Wish { title: request.title, people: (next.people + request.without).sorted() }
  match meddling {
    :ask => never
    :regroup => {
      change = Edit.of(wish, Wish { ..wish, people: [joon_id, nana_id] })
      _ = scene.ann.send(Server.requests.update(id, request.id, change))
    }
    :remove => scene.ann.send(Server.requests.remove(id, request.id, Seen.of(wish)))
    :shoot => _ = scene.pat.send(Server.studio.mark_taken(id, Seen.of(next)))
    :skip => _ = scene.pat.send(Server.studio.skip(id, Seen.of(next)))
    :untick => _ = scene.pat.send(Server.studio.set_here(id, next.people[0], false))
    :pick_last => {
      last = shown.steps.last_where(it => it.missing.is_empty())
      _ = scene.pat.send(Server.studio.pick(id, last?.people))
    }
  }
}

test "whatever others do during a shot, a press marks that one, or else has to be repeated" {
  set_time_limit(2m)
  meddlings = [each(Meddling.all), each(Meddling.all)]
  play(() => {
    scene = twins_and_nana()
    scene.ask_for("Everyone", [min_id, joon_id, nana_id])
    tab = studio_tab(scene.pat, scene.id)
    posed = next_shot(scene.board())
    var was_disturbed = false
    for meddling in meddlings {
      meddle(scene, meddling)
      wait(5s)
      if next_shot(scene.board()) != posed { was_disturbed = true }
    }

    before = scene.board()
    shown = next_shot(before) else return
    tab.click("Mark as taken")
    was_stopped = scene.board() == before
    if shown != posed { expect was_stopped }
    if was_stopped {
      expect was_disturbed
      wait(1s)
      tab.click("Mark as taken")
    }

    marked = scene.board().shots.filter(it => not before.shots.has(it))
    expect marked.map(it => it.people) == [shown.people] and marked[0].progress is :taken(_)
  })
}

type RelativeId = Int where 1 <= it <= 3

// A tick unticks someone who is here. Either of the first two counts in someone who is left out.
type OwnStep =
  | tick(RelativeId)
  | leave_out(RelativeId)
  | press
  | undo
  | take_last
  | pick_last
  | skip_next
  | retake
  | put_back
  | look_away

fn title(shown: Board, people: [Int]) -> Text {
  Set.of(shot_of(shown, people).requests.map(it => Text(it.title))).keys().join(" / ")
}

// Does nothing if the page doesn't offer that step.
fn take_own_step(tab: BrowserTab, shown: Board, step: OwnStep) {
  last = shown.steps.filter(it => it.missing.is_empty() and shown.up_next?.step != it).last()
  match step {
    :tick(id) | :leave_out(id) => {
      Person { profile, presence, .. } = copy shown.people.values()[id - 1]
      if presence is :left_out {
        tab.click("Count in {profile.name}")
      } else if step is :tick(_) {
        tab.click("{profile.name} is here")
      } else {
        go_on_without(tab, profile.name)
      }
    }
    :press => if shown.up_next is not none { tab.click("Mark as taken") }
    :undo => if tab.is_visible("Undo") { tab.click("Undo") }
    :take_last => if last is some(it) { choose(tab, title(shown, it.people), "Already taken") }
    :pick_last => if last is some(it) { choose(tab, title(shown, it.people), "Take this next") }
    :skip_next => if shown.up_next is some(it) {
      choose(tab, title(shown, it.step.people), "Skip this shot")
    }
    :retake => if shown.shots.first_where(it => it.progress is :taken(_)) is some(it) {
      for button in [pile(2), "Retake {title(shown, it.people)}", pile(1)] { tab.click(button) }
    }
    :put_back => if shown.shots.first_where(it => it.progress is :skipped) is some(it) {
      for button in [pile(3), "Put back {title(shown, it.people)}", pile(1)] { tab.click(button) }
    }
    :look_away => for link in ["Running order", "At the studio"] { tab.click(link) }
  }
}

test "whatever the photographer does, a press is stopped just if a tick has displaced a shot" (
  rounds: [(OwnStep, OwnStep); 5],
) {
  set_time_limit(2m)
  play(() => {
    scene = twins_and_nana()
    scene.ask_for("Everyone", [min_id, joon_id, nana_id])
    scene.ask_for("Portrait", [nana_id])
    scene.ask_for("Nana and Min", [min_id, nana_id])
    scene.ask_for("Nana and Joon", [joon_id, nana_id])
    tab = studio_tab(scene.pat, scene.id)
    var is_stop_due = false
    for step in rounds.flat_map(((first, second)) => [first, second, OwnStep.press]) {
      before = scene.board()
      take_own_step(tab, before, step)
      wait(1s)
      after = scene.board()
      showing = next_shot(before) else continue
      if step is :tick(_) | :leave_out(_) and next_shot(after)?.people != showing.people {
        is_stop_due = true
      }

      if step is not :press { continue }
      marked = after.shots.filter(it => not before.shots.has(it)).map(it => it.people)
      expect marked == if is_stop_due { [] } else { [showing.people] }
      expect is_warned(tab) == is_stop_due
      is_stop_due = false
    }
  })
}

type Line = quick | late_request | late_reply | lost_reply
type ScreenNumber = Int where 0 <= it <= 3

// All of this may happen between two presses, in this order. On a slow line, the photographer's own
// step is still unanswered while they leave the screen and someone else meddles.
data Interlude {
  own_step: OwnStep,
  line: Line,
  screen: ScreenNumber?,
  meddling: Meddling?,
  is_long: Bool,
}

fn slow_down(tab: BrowserTab, line: Line) {
  match line {
    :quick => {}
    :late_request => tab.set_network(:late_request(2s), optional: true)
    :late_reply => tab.set_network(:late_reply(2s), optional: true)
    :lost_reply => tab.set_network(:lost_reply(2), optional: true)
  }
}

fn is_displaced(before: Board, after: Board) -> Bool {
  before.up_next is some(posed) and after.up_next?.step.people != posed.step.people
}

// Returns whether a stop has become due. This goes by what the server had before and after each
// change, and not by anything that the page was told.
fn play_out(scene: Scene, tab: BrowserTab, interlude: Interlude) -> Bool {
  Interlude { own_step, line, screen, meddling, is_long } = interlude
  at_first = scene.board()
  slow_down(tab, line)
  if own_step is not :press { take_own_step(tab, at_first, own_step) }
  away = if tab.count(css("dialog")) == 0 { screen } else { none }
  if away is some(number) { tab.click(other_screens[number]) }

  // A late request is held for longer than those steps take, so it doesn't land between these two.
  before = scene.board()
  if meddling is some(it) { meddle(scene, it) }
  after = scene.board()

  wait(if is_long { 11m } else { 15s })
  tab.set_network(:ok)
  if tab.count(css("dialog")) > 0 { tab.click("Cancel") }
  if away is not none { come_back(tab) }
  has_ticked_away = own_step is :tick(_) | :leave_out(_)
    and (is_displaced(at_first, before) or is_displaced(after, scene.board()))
  has_ticked_away or next_shot(before) != next_shot(after)
}

test "whatever happens between two presses, the second is stopped just if a stop became due" (
  rounds: [(Interlude, Interlude?); 3],
) {
  set_time_limit(5m)
  play(() => {
    scene = twins_and_nana()
    scene.ask_for("Everyone", [min_id, joon_id, nana_id])
    scene.ask_for("Nana and Min", [min_id, nana_id])
    scene.ask_for("Min", [min_id])
    scene.ask_for("Joon", [joon_id])
    tab = studio_tab(scene.pat, scene.id)
    var is_stop_due = false
    for (first, second) in rounds {
      if play_out(scene, tab, first) { is_stop_due = true }
      if second is some(it) and play_out(scene, tab, it) { is_stop_due = true }
      before = scene.board()
      showing = next_shot(before) else continue
      tab.click("Mark as taken")
      wait(1s)
      marked = scene.board().shots.filter(it => not before.shots.has(it)).map(it => it.people)
      expect marked == if is_stop_due { [] } else { [showing.people] }
      expect is_warned(tab) or not is_stop_due
      is_stop_due = false
    }
  })
}
