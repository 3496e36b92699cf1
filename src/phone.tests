// A session's three screens on a phone. These run in Chromium, since they need a layout.
import calls { Edit }
import test_tabs { BrowserTab, css }
import server/scenarios
import ./board { headline, studio_tab }
import ./lineup { Profile }
import ./main { play }
import ./sittings { photographer, sample_for }
import ./relatives
import ./studio

with scenarios, test_tabs

const phone_width = 390

fn fits(tab: BrowserTab, target: Str) -> Bool {
  tab.bounding_boxes(target).all(box => box.x >= 0.0 and box.x + box.width <= F64(phone_width))
}

test "a web address in a note leaves every name in “Step in” in sight" {
  play(() => {
    pat = photographer()
    id = sample_for(pat)
    dayo = copy pat.send(Server.board.get(id)).people.values()[10]
    note = "https://example.com/live/flight/UAL1234/history/20270108/1405Z/KORD/KSFO"
    change = Edit.of(dayo.profile, Profile { ..dayo.profile, note })
    _ = pat.send(Server.relatives.update(id, dayo.id, change))
    for relative_id in 1..=12 { _ = pat.send(Server.studio.set_here(id, relative_id, true)) }
    tab = studio_tab(pat, id)
    tab.resize(phone_width, 800)
    for _ in 0..2 { tab.click("Mark as taken") }
    expect headline(tab)[0] == "The whole family"
    expect tab.texts(css(".cues .step-in li"))
      == ["Joon", "Mina", "Theo", "Priya", "Isla", "Dayo", "Zuri"]
    expect fits(tab, css(".cues li")) and fits(tab, css("span", text: "2 of 9 taken"))
    expect not tab.overflows_horizontally(css("html, .stage"))
  })
}
