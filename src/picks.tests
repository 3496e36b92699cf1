// The photographer's pick of what to take next, and when it ends.
import calls { Seen }
import test_tabs
import server/scenarios { wait }
import ./lineup { at_studio, group, with_lapsed_pick }
import ./main { play }
import ./requests { Wish }
import ./scene { ada_id, ben_id, cy_id, dee_id, four_relatives }
import ./screens { choose, cues, headline, sample_without_dayo, studio_tab }
import ./sittings { photographer, sample_for }

with scenarios, test_tabs

// ## In the lineup

test "a pick waits for someone who is unticked, but ends once nobody wants its people" {
  var family = at_studio(["AB"])
  family.pick(group("AB"))
  family.set_here(2, false)
  family.edit_request(7, "Twins", group("AB"))
  expect family.picked == group("AB")
  match each(0..3) {
    0 => family.remove_request(7)
    1 => family.edit_request(7, "AB", group("ABC"))
    else => family.remove_relative(2)
  }

  expect family.picked is none
}

test "a pick ends when its shot loses or regains someone" {
  var family = at_studio(["AB"])
  family.pick(group("AB"))
  family.leave_out(2)
  expect family.picked is none
  family.pick(group("A"))
  family.leave_out(3)
  expect family.picked == group("A")
  family.count_in(2)
  expect family.picked is none
}

test "a pick that an earlier release saved without a wanted request doesn't come back" {
  var family = with_lapsed_pick()
  :taken(number) = family.request(7).progress else panic("it has been taken")
  match each(0..6) {
    0 => _ = family.add_request("Again", group("AB"))
    1 => family.edit_request(8, "ABC", group("AB"))
    2 => family.remove_relative(3)
    3 => family.undo_take(group("AB"), number)
    4 => family.leave_out(3)
    else => family.put_back(group("AB"), from: :taken(number))
  }

  expect family.is_wanted(group("AB")) and family.picked is none
}

// ## On the page and the server

test "the photographer picks another shot, and then goes back to the suggestion" {
  play(() => {
    tab = sample_without_dayo()
    choose(tab, "Rosa and Luis", "Take this next")
    expect headline(tab) == ["Rosa and Luis", "The photographer picked this one."]
    expect cues(tab) == ["Nana Rosa, Papa Luis", "", ""]
    choose(tab, "Rosa and Luis", "Go back to the suggestion")
    expect headline(tab)[0] == "The Riveras"
  })
}

test "a pick ends with its last request, so asking again doesn't jump ahead of an early leaver" {
  asks_first = each(false, true)
  play(() => {
    scene = four_relatives()
    wish = Wish { title: "Ada and Ben", people: [ada_id, ben_id] }
    scene.ask_for(wish.title, wish.people)
    scene.ask_for("Cy and Dee", [cy_id, dee_id])
    pat = studio_tab(scene.pat, scene.id)
    choose(pat, "Ada and Ben", "Take this next")
    request_id = scene.board().shots[0].requests[0].id
    if asks_first { scene.ask_for(wish.title, wish.people) }
    scene.ann.send(Server.requests.remove(scene.id, request_id, Seen.of(wish)))
    if not asks_first { scene.ask_for(wish.title, wish.people) }
    wait(5s)
    expect headline(pat)
      == if asks_first {
        ["Ada and Ben", "The photographer picked this one."]
      } else {
        ["Cy and Dee", "Dee has to leave by 10:20 AM."]
      }
  })
}

test "a shot that's kept next outlasts an early leaver's arrival, and one press takes it" {
  play(() => {
    pat = photographer()
    tab = studio_tab(pat, sample_for(pat))
    tab.click("All here: Grandparents")
    choose(tab, "Rosa and Luis", "Keep this next, whoever arrives")
    tab.click("All here: The Riveras")
    expect headline(tab) == ["Rosa and Luis", "The photographer picked this one."]
    tab.click("Mark as taken")
    expect tab.is_visible("1 of 9 taken") and headline(tab)[0] == "The Riveras"
    expect cues(tab) == ["Marco, Priya, Isla", "", "Nana Rosa, Papa Luis"]
  })
}
