// These tests, and others that use the helpers, name each relative by one letter.

// Returns the ids of relatives such as "AC", in a lineup from `family_of`.
pub fn group(letters: Str) -> Group { Set.of(letters.bytes.map(letter => Int(letter - 'A') + 1)) }

// Relatives A to F have the ids 1 to 6. The requests' ids go on from 7, and their titles are their
// letters.
pub fn family_of(requests: [Title]) -> Lineup {
  var family = Lineup()
  for name in ["A", "B", "C", "D", "E", "F"] { _ = family.add_relative(Profile { name }) }
  for letters in requests { _ = family.add_request(letters, group(letters)) }
  family
}

pub fn at_studio(requests: [Title], here: Str = "ABCDEF") -> Lineup {
  var family = family_of(requests)
  for id in group(here) { family.set_here(id, true) }
  family
}

pub fn shoot_and_put_back(edit family: Lineup, letters: Str) -> Int {
  number = family.mark_taken(group(letters))
  family.put_back(group(letters), from: :taken(number))
  number
}

pub fn shoot_and_undo(edit family: Lineup, letters: Str) {
  slip = family.mark_taken(group(letters))
  family.undo_take(group(letters), slip)
}

// Returns who is in the request's shot, who it goes without, and its progress.
pub fn cast(family: Lineup, id: Int) -> (Group, Group, Progress) {
  request = family.request(id)
  (request.people, request.without, request.progress)
}

// A was photographed without B, who is here now. Returns the take's number too.
pub fn after_latecomer() -> (Lineup, Int) {
  var family = at_studio(["AB"])
  family.leave_out(2)
  number = family.mark_taken(group("A"))
  family.count_in(2)
  family.set_here(2, true)
  (family, number)
}

// Earlier releases could save this. A and B are picked, though their only request has been taken.
pub fn with_lapsed_pick() -> Lineup {
  var family = at_studio(["AB", "ABC"], here: "AB")
  _ = family.mark_taken(group("AB"))
  family.picked = group("AB")
  family
}

test "two relatives can't have the same name, however it's typed" {
  var family = family_of([])
  zoe = family.add_relative(Profile { name: "Zoë" })
  expect family.add_relative(Profile { name: " ZOË " }) fails e
    and e.message.contains("has that name")
  expect family.edit_relative(1, Profile { name: "zoë" }) fails _
  family.edit_relative(zoe, Profile { name: "Zoë", note: "Bride" })
  expect family.relative(zoe).profile.note == "Bride"
}

test "a second space doesn't make a name different" {
  var family = Lineup()
  _ = family.add_relative(Profile { name: "Aunt May" })
  expect family.add_relative(Profile { name: "Aunt  May" }) fails e
    and e.message.contains("has that name")
}

test "a relative who is removed leaves their requests, and their id isn't used again" {
  var family = family_of(["AF", "F", "BC"])
  family.remove_relative(6)
  expect family.requests.values().map(request => request.people) == [group("A"), group("BC")]
  expect family.add_relative(Profile { name: "F" }) != 6
  expect family.add_request("Gone", group("F")) fails e and e.message.contains("off the list")
}

test "a request has to name someone" {
  var family = family_of(["AB"])
  expect family.add_request("Nobody", group("")) fails e
    and e.message == "Tick at least one person."
  expect family.edit_request(7, "Nobody", group("")) fails _
}

test "a request is edited, and then removed" {
  var family = family_of(["AB", "CD"])
  family.edit_request(7, "Twins", group("EF"))
  expect family.request(7) == Request { title: "Twins", people: group("FE") }
  family.remove_request(7)
  expect family.requests.keys() == [8]
  expect family.remove_request(7) fails e and e.message.contains("just removed")
}

test "a session holds 150 relatives and 200 requests" {
  var family = Lineup()
  for n in 1..=150 { _ = family.add_relative(Profile { name: "Cousin {n}" }) }
  for _ in 1..=200 { _ = family.add_request("Again", group("A")) }
  expect family.add_relative(Profile { name: "One more" }) fails e and e.message.contains("150")
  expect family.add_request("One more", group("A")) fails e and e.message.contains("200")
}
