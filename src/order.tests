import time
import ./lineup { Profile, at_studio, family_of, group }

fn must_leave(edit family: Lineup, letter: Str, at: Str) {
  for id in group(letter) {
    family.edit_relative(id, Profile {
      ..family.relative(id).profile,
      leaves_at: time.TimeOfDay.parse(at),
    })
  }
}

test "nothing is suggested until everyone in some shot is here" {
  expect suggestion(family_of([])) is none and running_order(family_of([])).is_empty()
  expect suggestion(at_studio(["AB", "CD"], here: "AC")) is none
  expect suggestion(at_studio(["AB", "CD"], here: "ACD")) == group("CD")
}

test "stepping out counts as a move, just as stepping in does" {
  var family = at_studio(["ABCD", "A", "ABCDEF"])
  _ = family.mark_taken(group("ABCD"))
  expect suggestion(family) == group("ABCDEF")
}

test "whoever leaves soonest comes first, however many people that moves" {
  var family = at_studio(["A", "AB", "CDEF"])
  must_leave(edit family, "B", "23:59")
  must_leave(edit family, "F", each("00:00", "10:30"))
  expect running_order(family) == [group("CDEF"), group("AB"), group("A")]
}

test "an early leaver's shot that's waiting for someone doesn't hold up the rest" {
  var family = at_studio(["AB", "CDE"], here: "ACDE")
  must_leave(edit family, "A", "10:30")
  expect running_order(family) == [group("CDE"), group("AB")]
}

test "of two shots that tie, the one that was asked for first is suggested" {
  expect suggestion(at_studio(["CD", "AB"])) == group("CD")
}

test "a shot that's asked for again keeps its place in a tie, as the running order said" {
  var family = at_studio(["AB", "CD", "E"])
  if each(true, false) { family.skip(group("AB")) } else { _ = family.mark_taken(group("AB")) }
  _ = family.add_request("Again", group("AB"))
  family.pick(group("E"))
  expect running_order(family) == [group("E"), group("AB"), group("CD")]
  _ = family.mark_taken(group("E"))
  expect suggestion(family) == group("AB")
}

test "the photographer's pick goes next only while everyone in it is here" {
  var family = at_studio(["A", "BC"])
  family.pick(group("BC"))
  expect next(family) == group("BC")
  family.set_here(2, false)
  expect next(family) == group("A")
}

test "a pick lasts for one take" {
  var family = at_studio(["A", "AB", "CDE"])
  family.pick(group("CDE"))
  _ = family.mark_taken(group("A"))
  expect next(family) == group("AB")
}

test "a pick ends when it's skipped, even if the shot is put back" {
  var family = at_studio(["A", "BC"])
  family.pick(group("BC"))
  family.skip(group("BC"))
  family.put_back(group("BC"), from: :skipped)
  expect next(family) == group("A")
}

// ## Against a plain model

type Letter = Int where 0 <= it <= 5
type Members = u8 where 1 <= it <= 63  // There's a bit for each of A to F.
type Hour = Int where 10 <= it <= 12

fn letters(members: u8) -> Text {
  ["A", "B", "C", "D", "E", "F"].filter(letter => (members >> (letter[0] - 'A')) & 1 == 1).join("")
}

fn model_order(asked: [Members], hours: [Int], here: u8) -> List<Group> {
  var left = asked.filter(members => members & here == members)
  var on_set = u8(0)
  var taken = List<Group>()
  while not left.is_empty() {
    var winner = u8(0), lowest = 9999
    for members in left {
      hour = letters(members).bytes.map(letter => hours[letter - 'A']).min() else 99
      cost = hour * 10 + letters(members ^ on_set).size
      if cost < lowest { (winner, lowest) = (members, cost) }
    }

    taken.push(group(letters(winner)))
    on_set = winner
    left.retain(members => members != winner)
  }

  taken
}

test "following the suggestions matches a plain model, and the order that was forecast" (
  asked: List<Members>,
  leavers: List<(Letter, Hour)>,
  absent: Letter?,
) {
  here = if absent is some(letter) { u8(63) ^ (u8(1) << letter) } else { u8(63) }
  var family = at_studio([], letters(here)), hours = [99; 6]
  kept = asked[..min(asked.size, 200)]
  for members in kept { _ = family.add_request("Shot", group(letters(members))) }
  for (letter, hour) in leavers {
    must_leave(edit family, letters(u8(1) << letter), "{hour}:00")
    hours[letter] = hour
  }

  forecast = running_order(family)
  var taken = List<Group>()
  while suggestion(family) is some(people) {
    _ = family.mark_taken(people)
    taken.push(people)
  }

  expect taken == model_order(kept, hours, here)
  expect forecast[..taken.size] == taken and forecast.size == Set.of(kept).size
}
