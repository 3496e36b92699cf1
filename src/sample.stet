// A made-up family, for a photographer to practice on.
import time
import ./booking { Booking, Title }
import ./lineup { Household, Lineup, Name, Note, Profile }
import ./state { Sitting }

// The last column is when they have to leave.
const relatives: List<(Name, Household, Note, Text)> = [
  ("Nana Rosa", "Grandparents", "Needs a chair", ""),
  ("Papa Luis", "Grandparents", "", ""),
  ("Elena", "The Parks", "", ""),
  ("Joon", "The Parks", "", ""),
  ("Mina", "The Parks", "", ""),
  ("Theo", "The Parks", "Soccer match", "10:45"),
  ("Marco", "The Riveras", "On call at the hospital", "10:20"),
  ("Priya", "The Riveras", "", ""),
  ("Isla", "The Riveras", "Two years old", ""),
  ("Carmen", "The Okafors", "", ""),
  ("Dayo", "The Okafors", "Driving from the airport", ""),
  ("Zuri", "The Okafors", "", ""),
]

// A relative's id is their place in the list above, from 1.
const requests: List<(Title, List<Int>)> = [
  ("Rosa and Luis", [1, 2]),
  ("The whole family", [1, 2, 3, 4, 5, 6, 7, 8, 9, 10, 11, 12]),
  ("The Parks", [3, 4, 5, 6]),
  ("The Riveras", [7, 8, 9]),
  ("The Okafors", [10, 11, 12]),
  ("The original five", [1, 2, 3, 7, 10]),
  ("The cousins", [5, 6, 9, 12]),
  ("Grandchildren, for the calendar", [12, 9, 6, 5]),
  ("Grandparents and grandchildren", [1, 2, 5, 6, 9, 12]),
  ("Three generations of women", [1, 3, 5, 10, 12]),
]

pub fn sitting(date: time.Date) -> Sitting {
  var family = Lineup()
  for (name, household, note, leaves_at) in relatives {
    _ = family.add_relative(Profile {
      name,
      household,
      note,
      leaves_at: time.TimeOfDay.parse(leaves_at),
    })
  }

  for (title, people) in requests { _ = family.add_request(title, Set.of(people)) }
  starts_at = time.TimeOfDay { hour: 10, minute: 0, second: 0, ms: 0 }
  Sitting {
    booking: Booking { title: "Nana Rosa's 80th (sample)", date, starts_at },
    lineup: family,
  }
}
