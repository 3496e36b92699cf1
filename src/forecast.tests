import ./lineup { at_studio, group }

fn fates(family: Lineup, relative_id: Int) -> List<(Text, Fate)> {
  without(family, relative_id).effects
    .map(it => (it.titles.map(title => Text(title)).join(" / "), it.fate))
}

test "each wanted shot that names them is listed once, with what becomes of it" {
  var family = at_studio(["AF", "FA", "B", "BF", "C", "CF", "F", "DF", "EF", "ABF", "DE"])
  for letters in ["C", "EF"] { _ = family.mark_taken(group(letters)) }
  family.put_back(group("DF"), from: :taken(family.mark_taken(group("DF"))))
  family.skip(group("ABF"))
  expect fates(family, 6) == [
    ("AF / FA", :goes_ahead),
    ("BF", :joins("B")),
    ("CF", :wanted_again("C")),
    ("F", :set_aside),
    ("DF", :back_to_taken),
  ]
}

test "a request that has joined a retake goes ahead, though the retake doesn't" {
  var family = at_studio(["AB"])
  number = family.mark_taken(group("AB"))
  family.put_back(group("AB"), from: :taken(number))
  _ = family.add_request("Silly faces", group("AB"))
  expect fates(family, 2) == [("AB", :back_to_taken), ("Silly faces", :goes_ahead)]
}

test "there's nothing to list for someone who is left out, was sent home or isn't on the list" {
  var family = at_studio(["AB"])
  family.leave_out(2)
  family.send_home(3)
  expect fates(family, each(2, 3, 99)).is_empty()
}
