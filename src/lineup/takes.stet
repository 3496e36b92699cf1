// Marking a shot as taken. A shot is always named by its people, so if the customer changes a
// group, a screen that's out of date can't take, skip or pick the new one.
part of lineup

pub fn Lineup.is_wanted(self, people: Group) -> Bool {
  claim result == any _, it in @requests { it.people == people and it.progress == :wanted }

  @requests.any((_, request) => request.progress is :wanted and request.people == people)
}

fn Lineup.is_taken(self, people: Group) -> Bool {
  claim result == any _, it in @requests { it.people == people and it.progress is :taken(_) }

  @requests.any((_, request) => request.progress is :taken(_) and request.people == people)
}

// A shot that's put back for a retake is no longer marked as taken, but its people are on the set.
pub fn Lineup.has_begun(self) -> Bool {
  not @on_set.is_empty() or @requests.any((_, request) => request.progress is :taken(_))
}

// Returns the take's number.
pub fn Lineup.mark_taken(edit self, people: Group) -> Int {
  claim succeeds
    == (old @is_wanted(people)
      and every id in people { (old @relatives).get(id)?.presence == :here })

  claim if fails { identical(self, old self) }

  // One take answers every request for these people, and no other.
  claim if succeeds {
    every id, was in old @requests {
      @requests.get(id) is some(now)
        and if was.people == people and was.progress is not :taken(_) {
          identical(now, Request { ..was, progress: :taken(result) })
        } else {
          identical(now, was)
        }
    }
  }

  claim every id, _ in @requests { (old @requests).has(id) }

  // It can be undone at once.
  claim if succeeds {
    can_return(self, people, :taken(result))
      and every _, request in @requests { request.earlier_take != result }
  }

  // Its people are now on the set, the set before is remembered, and any pick is over.
  claim if succeeds {
    identical(@on_set, people)
      and identical(@takes, old @takes + [Take { number: result, set_before: old @on_set }])
      and @picked is none
  }

  @check_ready(people)
  number = @new_number()
  for _, edit request in @requests {
    if request.people == people and request.progress is not :taken(_) { request.mark_taken(number) }
  }

  @takes.push(Take { number, set_before: @on_set })
  @on_set = people
  @picked = none
  number
}

fn Lineup.check_wanted(self, people: Group) {
  if not @is_wanted(people) {
    fail calls.invalid("That shot has just been taken, skipped or changed.")
  }
}

fn Lineup.check_ready(self, people: Group) {
  @check_wanted(people)
  for id in people {
    if not @is_here(id) { fail is_not_here(@relative(id).profile) }
  }
}
