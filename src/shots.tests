import ./lineup { at_studio, family_of, group }

test "requests for the same people are one shot, in whatever order they're named" {
  expect groups(family_of(["AB", "ABC", "BA", "A"])) == [group("AB"), group("ABC"), group("A")]
}

test "an edit can join two shots, and part them again" {
  var family = family_of(["AB", "CD"])
  family.edit_request(8, "CD", group("BA"))
  expect groups(family) == [group("AB")]
  family.edit_request(8, "CD", group("CD"))
  expect groups(family) == [group("AB"), group("CD")]
}

test "two shots become one when the only relative they differ by is removed" {
  var family = family_of(["AB", "ABC"])
  family.remove_relative(3)
  expect groups(family) == [group("AB")]
}

test "a shot that's asked for after it was taken is wanted again, until that request goes" {
  var family = at_studio(["AB"])
  number = family.mark_taken(group("AB"))
  again = family.add_request("Silly faces", group("AB"))
  expect groups(family).size == 1 and progress(family, group("AB")) is :wanted
  family.remove_request(again)
  expect progress(family, group("AB")) == :taken(number)
}
