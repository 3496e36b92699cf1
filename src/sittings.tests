import tasks
import test_tabs { css }
import time
import server/scenarios { TestClient, anonymous, kill, start, wait }
import ./account { joined, signed_in }
import ./booking { Title }
import ./lineup { Lineup, Profile }
import ./main { play }
import ./people { invited }
import ./relatives
import ./requests { Wish }
import ./screens { cues, headline }

with scenarios

// A scene starts on 2027-03-01, just after 09:00 UTC.
pub fn booking_for(title: Title, date: Str = "2027-03-01") -> Booking {
  Booking {
    title,
    date: time.Date.parse(date) else panic("not a date"),
    starts_at: time.TimeOfDay.parse("10:00") else panic("not a time"),
  }
}

pub fn booked(customer: TestClient, title: Title = "Reunion", date: Str = "2027-03-01") -> Text {
  customer.send(Server.sittings.book(booking_for(title, date)))
}

pub fn photographer(name: Str = "pat") -> TestClient { invited(name, :photographer).0 }

pub fn sample_for(user: TestClient) -> Text {
  user.send(Server.sittings.add_sample(booking_for("Today").date))
}

fn titles_for(user: TestClient) -> List<Text> {
  user.send(Server.sittings.list()).map(summary => Text(summary.booking.title))
}

test "a customer lists her own sessions, and a photographer everyone's, earliest first" {
  play(() => {
    (ann, bo, pat) = (joined("ann"), joined("bo"), photographer())
    _ = (booked(ann, "June", "2027-06-01"), booked(bo, "May", "2027-05-01"), booked(ann, "March"))
    expect titles_for(ann) == ["March", "June"]
    expect titles_for(pat) == ["March", "May", "June"]
    expect anonymous().send(Server.sittings.list()) fails e and e.kind is :signed_out
  })
}

test "a session is booked once, even if it's sent again after the server is killed" {
  play(() => {
    ann = joined("ann")
    same_call = ann.with_header("idempotency-key", "k1")
    id = booked(same_call)
    kill()
    start([])
    expect booked(same_call) == id and titles_for(ann) == ["Reunion"]
  })
}

test "a day can be booked until it's over everywhere" {
  play(() => {
    ann = joined("ann")
    _ = booked(ann, "Still Sunday in Honolulu", "2027-02-28")
    expect booked(ann, "Too late", "2027-02-27") fails e and e.message == "That day has passed."
  })
}

test "a customer can't book more than 50 sessions" {
  play(() => {
    ann = joined("ann")
    for _ in 0..50 { _ = booked(ann) }
    expect booked(ann) fails e and e.message.contains("up to 50 sessions")
  })
}

test "a customer books a session, after being told that her first date has passed" with test_tabs {
  play(() => {
    tab = joined("ann").open_tab("/")
    expect tab.is_visible("No sessions yet")
    tab.click("New session")
    tab.type("Occasion", "Nana's 80th")
    tab.type("Date", "2026-03-06")
    tab.type("Starts at", "14:30")
    tab.click("Create session")
    expect tab.is_visible("That day has passed.")
    tab.type("Date", "2027-03-06")
    tab.click("Create session")
    tab.visit("/")
    expect tab.texts(css(".session-card h3")) == ["Nana's 80th"]
    expect tab.is_visible("Saturday, March 6, 2027 at 2:30 PM")
  })
}

test "only a photographer can load the sample" with test_tabs {
  play(() => {
    (ann, tab) = (joined("ann"), photographer().open_tab("/"))
    tab.click("Try a sample")
    expect tab.texts(css("main h2")) == ["Relatives 12", "Photographs 9"]
    expect not ann.open_tab("/").is_visible("Try a sample")
    expect sample_for(ann) fails e and e.kind is :forbidden
  })
}

test "the example in README.md goes as it says" with test_tabs {
  play(() => {
    tab = signed_in("admin").open_tab("/")
    tab.click("Try a sample")
    expect tab.texts(css("main h2")) == ["Relatives 12", "Photographs 9"]
    tab.click("At the studio")
    expect headline(tab)[0] == "Waiting for people to arrive"
    tab.click("All here: Grandparents")
    expect headline(tab)[0] == "Rosa and Luis" and cues(tab) == ["Nana Rosa, Papa Luis", "", ""]
    tab.click("Mark as taken")
    expect tab.is_visible("1 of 9 taken") and headline(tab)[0] == "Waiting for people to arrive"
  })
}

test "a session whose day has passed can be renamed, but not moved to another such day"
    with test_tabs {
  play(() => {
    ann = joined("ann")
    id = booked(ann)
    wait(72h)
    tab = ann.open_tab("/sessions/{id}")
    tab.click("Session options")
    tab.click("Edit details")
    tab.type("Occasion", "Spring reunion")
    tab.type("Date", "2027-03-02")
    tab.click("Save")
    expect tab.is_visible("That day has passed.")
    tab.type("Date", "2027-03-01")
    tab.click("Save")
    expect tab.texts(css("h1")) == ["Spring reunion"]
  })
}

test "its customer or an admin can delete a session, but a photographer can't" with test_tabs {
  play(() => {
    (ann, pat) = (joined("ann"), photographer())
    address = "/sessions/{booked(ann)}"
    pats_tab = pat.open_tab(address)
    pats_tab.click("Session options")
    expect pats_tab.texts(css("[role=menuitem]")) == ["Edit details"]
    deleting = Server.sittings.delete(Seen.of(pat.send(Server.sittings.list())[0]))
    expect pat.send(deleting) fails e and e.kind is :forbidden

    tab = signed_in(each("ann", "admin")).open_tab(address)
    tab.click("Session options")
    tab.click("Delete session")
    tab.click("Delete")
    expect tab.address() == "/" and tab.is_visible("No sessions yet")
    wait(10s)
    expect pats_tab.is_visible("That session doesn't exist, or has been deleted.")
  })
}

test "the first screen lists today's sessions, then those to come, then the past" with test_tabs {
  play(() => {
    (ann, pat) = (joined("ann"), photographer())
    _ = (booked(ann, "Winter", "2027-02-28"), booked(ann, "Spring", "2027-03-02"))
    sample_id = sample_for(pat)
    expect ann.open_tab("/").texts(css("h2, h3")) == ["Coming up", "Spring", "Past", "Winter"]

    tab = pat.open_tab("/")
    expect tab.texts(css("tbody td")).chunks(6).map(cells => cells.join(" | ")) == [
      "Nana Rosa's 80th (sample) | pat | Today | Mar 1, 2027, 10:00 AM | 12 | 9 shots",
      "Spring | ann | Coming up | Mar 2, 2027, 10:00 AM | 0 | 0 shots",
      "Winter | ann | Past | Feb 28, 2027, 10:00 AM | 0 | 0 shots",
    ]
    tab.click(css(".session-card"))
    expect tab.address() == "/sessions/{sample_id}/studio"
    tab.click("All here: Grandparents")
    tab.click("Mark as taken")
    tab.back()
    expect tab.texts(css(".session-card .badge")) == ["12 relatives", "1 of 9 taken"]
  })
}

test "a first screen that's left open overnight moves a session to “Today”" with test_tabs {
  has_shot = each(false, true)
  play(() => {
    ann = joined("ann")
    id = booked(ann, "Reunion", "2027-03-02")
    tab = ann.open_tab("/")
    expect tab.texts(css("h2, h3")) == ["Coming up", "Reunion"]
    wait(16h)
    expect tab.texts(css("h2, h3")) == ["Today", "Reunion"]
    if has_shot {
      nana_id = ann.send(Server.relatives.add(id, Profile { name: "Nana" }))
      _ = ann.send(Server.requests.add(id, Wish { title: "Portrait", people: [nana_id] }))
      wait(5s)
    }

    tab.click(css(".session-card"))
    expect tab.texts(css(".session-nav [aria-current]"))
      == [if has_shot { "At the studio" } else { "Plan" }]
  })
}

test "a session isn't deleted from a screen that missed a change to it" {
  play(() => {
    ann = joined("ann")
    id = booked(ann)
    seen = copy ann.send(Server.sittings.list())[0]
    _ = ann.send(Server.sittings.update(id, Edit.of(seen.booking, booking_for("Wedding"))))
    expect ann.send(Server.sittings.delete(Seen.of(seen))) fails e and e.code == "changed_elsewhere"
  })
}

// ## What the first screen costs

// No two requests name the same people, but they differ only in the last few, which makes them the
// slowest to compare.
fn crowd(relative_count: Int, request_count: Int) -> Lineup {
  var family = Lineup()
  for n in 1..=relative_count { _ = family.add_relative(Profile { name: "Cousin {n}" }) }
  for n in 0..request_count {
    left_out = [relative_count - n % 20, relative_count - 20 - n / 20]
    _ = family.add_request(
      "Group",
      Set.of(family.relatives.keys().filter(id => not left_out.has(id))),
    )
  }

  family
}

// Lists `count` sessions that each have this family, and fails if that goes over the limits.
fn list_within(limits: tasks.Limits, count: Int, family: Lineup) -> List<Summary> {
  var db = State {}
  sitting = Sitting { booking: booking_for("Everyone"), lineup: family }
  for n in 0..count { db.sittings.insert("{n}", Private("ann", sitting)) }
  tasks.isolated(limits: limits, () => list(backend.fake_user("ann"), db))
}

// Four customers can book as many as this, and a photographer's list has them all.
test "200 of the largest sessions are listed within a request's memory" {
  set_time_limit(2m)
  expect list_within(tasks.Limits { memory: 256 << 20 }, 200, crowd(150, 200)).size == 200
}

// A test counts CPU time in steps, so this doesn't depend on the machine.
test "a list holds few sessions at a time, and its work is in proportion to what they name" {
  set_time_limit(2m)
  (count, relative_count, request_count) = (each(2, 20), each(40, 150), each(20, 200))
  named = relative_count * request_count
  limits = tasks.Limits {
    memory: (1 << 20) + 200 * named,
    cpu: :total(50ms + 1ms * (count * named / 1000)),
  }

  listed = list_within(limits, count, crowd(relative_count, request_count))
  expect listed.map(it => (it.relative_count, it.shot_count))
    == List.filled(count, (relative_count, request_count))
}
