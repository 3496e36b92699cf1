// “Running order”, with its totals, times and warnings.
import calls { Edit, Seen }
import test_tabs { css }
import time
import server/scenarios
import ./board
import ./lineup { Profile }
import ./main { play }
import ./relatives
import ./scene { min_id, nana_id, twins_and_nana }
import ./screens { sample_without_dayo, studio_tab }
import ./sittings { booked, photographer, sample_for }
import ./studio

with scenarios, test_tabs

// Marco leaves first, so his three shots lead, from the smallest. Theo's three follow.
test "the sample's running order is the one that was worked out by hand" {
  play(() => {
    pat = photographer()
    tab = pat.open_tab("/sessions/{sample_for(pat)}/order")
    expect tab.texts(css(".running-order h3")) == [
      "The Riveras",
      "The original five",
      "The whole family",
      "Grandparents and grandchildren",
      "The cousins / Grandchildren, for the calendar",
      "The Parks",
      "Three generations of women",
      "The Okafors",
      "Rosa and Luis",
    ]
    expect tab.texts(css(".stats dd")) == ["9", "27 min", "{3 + 6 + 7 + 6 + 2 + 4 + 5 + 4 + 5}"]
    expect tab.count(css(".alert")) == 0

    expect tab.texts(css(".running-order > :nth-child(2) time")) == ["10:03 AM"]
    expect tab.texts(css(".running-order > :nth-child(2) .step-in li"))
      == ["Nana Rosa", "Papa Luis", "Elena", "Carmen"]
    expect tab.texts(css(".running-order > :nth-child(2) .stay li")) == ["Marco"]
    expect tab.texts(css(".running-order > :nth-child(2) .step-out li")) == ["Priya", "Isla"]
    expect tab.texts(css(".running-order .success"))
        .map(line => line.replace("Then free to go: ", ""))
      == [
        "Marco and Priya",
        "Isla",
        "Joon and Theo",
        "Elena and Mina",
        "Carmen, Dayo, and Zuri",
        "Nana Rosa and Papa Luis",
      ]
  })
}

test "the customer is warned if an early leaver wouldn't be finished in time" {
  play(() => {
    pat = photographer()
    id = sample_for(pat)
    marco = copy pat.send(Server.board.get(id)).people.values()[6]
    (at, warnings): (Str, List<Text>) = each(
      ("10:09", []),
      ("10:08", ["Marco must leave by 10:08 AM, but wouldn't be finished until 10:09 AM."]),
    )
    sooner = Profile { ..marco.profile, leaves_at: time.TimeOfDay.parse(at) }
    _ = pat.send(Server.relatives.update(id, marco.id, Edit.of(marco.profile, sooner)))
    expect pat.open_tab("/sessions/{id}/order").texts(css(".alert")) == warnings
  })
}

test "a slower pace changes the totals and the warnings, and has to be from 1 to 30 minutes" {
  play(() => {
    pat = photographer()
    tab = pat.open_tab("/sessions/{sample_for(pat)}/order")
    for button in ["Session options", "Edit details"] { tab.click(button) }
    for minutes in ["0", "31"] {
      tab.type("Minutes for each shot", minutes)
      tab.click("Save")
      expect tab.is_visible("Allow from 1 to 30 minutes.")
      expect tab.texts(css(".stats dd"))[1] == "27 min"
    }

    tab.type("Minutes for each shot", "8")
    tab.click("Save")
    expect tab.texts(css(".stats dd")) == ["9", "72 min", "42"]
    expect tab.texts(css(".alert")) == [
      "Marco must leave by 10:20 AM, but wouldn't be finished until 10:24 AM.",
      "Theo must leave by 10:45 AM, but wouldn't be finished until 10:48 AM.",
    ]
  })
}

test "a session with no photographs has no running order" {
  play(() => {
    pat = photographer()
    tab = pat.open_tab("/sessions/{booked(pat)}/order")
    expect tab.is_visible("There are no shots waiting to be taken.")
  })
}

test "once shooting has begun, the running order has what's left, and no times" {
  play(() => {
    tab = sample_without_dayo()
    tab.click("Mark as taken")
    tab.click("Running order")
    expect tab.texts(css(".stats dd"))[..2] == ["8", "24 min"] and tab.count(css("time")) == 0
  })
}

test "the times don't come back when the first shot needs a retake" {
  play(() => {
    scene = twins_and_nana()
    tab = studio_tab(scene.pat, scene.id)
    for button in ["Mark as taken", "Taken (1)", "Retake The twins", "Running order"] {
      tab.click(button)
    }

    expect tab.texts(css(".running-order h3")) == ["The twins"] and tab.count(css("time")) == 0
  })
}

type Afterthought = shoot | undo | retake | ask_again | untick_min

test "the running order has times just while every take has been undone" {
  set_time_limit(2m)
  afterthoughts = [Afterthought.shoot, each(Afterthought.all), each(Afterthought.all)]
  play(() => {
    scene = twins_and_nana()
    (pat, id) = (scene.pat, scene.id)
    scene.ask_for("Portrait", [nana_id])
    var take_count = 0
    for afterthought in afterthoughts {
      shown = scene.board()
      twins = shown.shots[0]
      is_ready = shown.steps.any(it => it.people == twins.people and it.missing.is_empty())
      match afterthought {
        :shoot => if is_ready {
          _ = pat.send(Server.studio.mark_taken(id, Seen.of(twins)))
          take_count += 1
        }
        :undo => if twins.progress is :taken(number) {
          _ = pat.send(Server.studio.undo_take(id, twins.people, number))
          take_count -= 1
        }
        :retake => _ = pat.send(Server.studio.put_back(id, twins.people, twins.progress))
        :ask_again => scene.ask_for("Again", twins.people)
        :untick_min => _ = pat.send(Server.studio.set_here(id, min_id, false))
      }
    }

    expect pat.open_tab("/sessions/{id}/order").count(css("time"))
      == if take_count == 0 { 2 } else { 0 }
  })
}
