import calls { Edit }
import test_tabs { css }
import time
import server/scenarios
import ./board
import ./lineup { Profile }
import ./main { play }
import ./relatives
import ./sittings { booked, photographer, sample_for }

with scenarios, test_tabs

// Marco leaves first, so his three shots lead, from the smallest. Theo's three follow.
test "the sample's running order is the one that was worked out by hand" {
  play(() => {
    pat = photographer()
    tab = pat.open_tab("/sessions/{sample_for(pat)}/order")
    expect tab.texts(css(".running-order h3")) == [
      "The Riveras",
      "The original five",
      "The whole family",
      "Grandparents and grandchildren",
      "The cousins / Grandchildren, for the calendar",
      "The Parks",
      "Three generations of women",
      "The Okafors",
      "Rosa and Luis",
    ]
    expect tab.texts(css(".stats dd")) == ["9", "27 min", "{3 + 6 + 7 + 6 + 2 + 4 + 5 + 4 + 5}"]
    expect tab.count(css(".alert")) == 0

    expect tab.texts(css(".running-order > :nth-child(2) time")) == ["10:03 AM"]
    expect tab.texts(css(".running-order > :nth-child(2) .step-in li"))
      == ["Nana Rosa", "Papa Luis", "Elena", "Carmen"]
    expect tab.texts(css(".running-order > :nth-child(2) .stay li")) == ["Marco"]
    expect tab.texts(css(".running-order > :nth-child(2) .step-out li")) == ["Priya", "Isla"]
    expect tab.texts(css(".running-order .success"))
        .map(line => line.replace("Then free to go: ", ""))
      == [
        "Marco and Priya",
        "Isla",
        "Joon and Theo",
        "Elena and Mina",
        "Carmen, Dayo, and Zuri",
        "Nana Rosa and Papa Luis",
      ]
  })
}

test "the customer is warned if an early leaver wouldn't be finished in time" {
  play(() => {
    pat = photographer()
    id = sample_for(pat)
    marco = copy pat.send(Server.board.get(id)).people.values()[6]
    (at, warnings): (Str, List<Text>) = each(
      ("10:09", []),
      ("10:08", ["Marco must leave by 10:08 AM, but wouldn't be finished until 10:09 AM."]),
    )
    sooner = Profile { ..marco.profile, leaves_at: time.TimeOfDay.parse(at) }
    _ = pat.send(Server.relatives.update(id, marco.id, Edit.of(marco.profile, sooner)))
    expect pat.open_tab("/sessions/{id}/order").texts(css(".alert")) == warnings
  })
}

test "a session with no photographs has no running order" {
  play(() => {
    pat = photographer()
    tab = pat.open_tab("/sessions/{booked(pat)}/order")
    expect tab.is_visible("There are no shots waiting to be taken.")
  })
}
