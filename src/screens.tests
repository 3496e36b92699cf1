// How scenes open a session's screens, read them and work them.
import test_tabs { BrowserTab, css }
import server/scenarios { TestClient, wait }
import ./board
import ./scene { Scene }
import ./sittings { photographer, sample_for }
import ./studio

// ## At the studio

pub fn studio_tab(user: TestClient, id: Str) -> BrowserTab {
  user.open_tab("/sessions/{id}/studio")
}

// Everyone in the sample is here but Dayo. They're ticked off before the tab opens, so that its
// first press of “Mark as taken” isn't stopped.
pub fn sample_without_dayo() -> BrowserTab {
  pat = photographer()
  id = sample_for(pat)
  for person in pat.send(Server.board.get(id)).people.values() {
    _ = pat.send(Server.studio.set_here(id, person.id, person.profile.name != "Dayo"))
  }

  studio_tab(pat, id)
}

pub fn headline(tab: BrowserTab) -> List<Text> { tab.texts(css(".stage hgroup > *")) }

// Returns who steps in, who stays and who steps out.
pub fn cues(tab: BrowserTab) -> List<Text> {
  ["step-in", "stay", "step-out"].map(cue => tab.texts(css(".cues .{cue} li")).join(", "))
}

pub fn free_to_go(tab: BrowserTab) -> List<Text> { tab.texts(css(".free-to-go strong")) }

// The queue's tabs are “To take”, “Taken” and “Skipped”, from 1.
pub fn pile(place: Int) -> Text { css("[role=tab]:nth-child({place})") }

pub fn pile_labels(tab: BrowserTab) -> List<Text> { tab.texts(css("[role=tab]")) }

pub fn taken_titles(tab: BrowserTab) -> List<Text> {
  tab.click(pile(2))
  tab.texts(css(".queue strong"))
}

// Returns what “Who's here” says of each relative.
pub fn standings(tab: BrowserTab) -> List<Text> { tab.texts(css(".arrivals small")) }

pub fn choose(tab: BrowserTab, title: Str, option: Str) {
  tab.click("Options for {title}")
  tab.click(option)
}

pub fn go_on_without(tab: BrowserTab, name: Str) {
  for button in ["Go on without {name}", "Confirm"] { tab.click(button) }
  wait(1s)
}

// ## Plan

pub fn plan_tab(user: TestClient, id: Str) -> BrowserTab { user.open_tab("/sessions/{id}") }

pub fn sample_plan() -> BrowserTab {
  pat = photographer()
  plan_tab(pat, sample_for(pat))
}

// Returns each request's title, and what the plan says of it.
pub fn plan_lines(scene: Scene) -> Text {
  plan = plan_tab(scene.ann, scene.id)
  plan.texts(css(".shot-card :is(h3, .badge, .absence)")).join(" | ")
}

pub fn row_says(tab: BrowserTab, name: Str) -> Text {
  at = tab.texts(css(".family strong")).find(name) else panic("they aren't listed")
  tab.texts(css(".family small"))[at]
}

pub fn fill_in_request(tab: BrowserTab, title: Str, ticks: [Str]) {
  tab.click("Add a photograph")
  tab.type("What to call it", title)
  for tick in ticks { tab.click(tick) }
}

pub fn remove_dee(scene: Scene) {
  tab = plan_tab(scene.ann, scene.id)
  for button in ["Remove Dee", "Remove"] { tab.click(button) }
  wait(5s)
}

// ## Who's coming?

pub const household_box = "Add them to their household's photographs"
pub const household_field = "Household (optional)"

pub fn begin_listing(tab: BrowserTab, household: Str) {
  tab.click("Add relatives")
  tab.type(household_field, household)
}

pub fn add_by_form(tab: BrowserTab, name: Str) {
  tab.type("Name", name)
  tab.click("Add to the list")
}

// Lists them on the plan with the box ticked, and returns the message.
pub fn list_with_household(tab: BrowserTab, name: Str, household: Str) -> Text {
  begin_listing(tab, household)
  tab.click(household_box)
  add_by_form(tab, name)
  message(tab)
}

pub fn message(tab: BrowserTab) -> Text { tab.texts(css("dialog .success")).join("") }
