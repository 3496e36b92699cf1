// Skipping a shot, which is also how a retake is called off.
part of lineup

// A request that was waiting for a retake goes back to being taken.
pub fn Lineup.skip(edit self, people: Group) {
  claim succeeds == old @is_wanted(people)
  claim if fails { identical(self, old self) }
  claim every id, _ in @requests { (old @requests).has(id) }
  claim if succeeds {
    every id, was in old @requests {
      @requests.get(id) is some(now)
        and now.title == was.title
        and (now.people == was.people or (was.progress is :wanted and now.progress is :taken(_)))
        and now.progress
          == if was.people != people or was.progress is not :wanted {
            was.progress
          } else if was.earlier_take is some(number) {
            :taken(number)
          } else {
            :skipped
          }
    }
  }

  claim identical(@picked, if succeeds and old @picked == people { none } else { old @picked })

  @check_wanted(people)
  for _, edit request in @requests {
    invariant every key, _ in @requests { (old @requests).has(key) }
    invariant every key, was in old @requests {
      @requests.get(key) is some(now)
        and if _rest.has(key) or was.people != people or was.progress is not :wanted {
          identical(now, was)
        } else if was.earlier_take is some(number) {
          is_as_pictured(was, now, number)
        } else {
          identical(now, Request { ..was, progress: :skipped })
        }
    }

    if request.people != people or request.progress is not :wanted { continue }
    request.skip()
  }

  if @picked == people { @picked = none }
}

// Calling off a retake leaves the request taken as it was, with the same people, even if a second
// take was undone in between. This is here to be proved, and nothing calls it.
pub fn skip_keeps_picture(edit lineup: Lineup, id: Int, slips: Bool) -> Bool fails nothing {
  claim result

  Request { people: pictured, progress, .. } = copy lineup.requests.get(id) else return true
  :taken(earlier) = progress else return true
  lineup.put_back(pictured, from: progress) catch _ { return true }
  prove awaits_retake(lineup, id, earlier, pictured)
  if slips {
    posed = copy lineup.requests.get(id)?.people else return false
    number = lineup.mark_taken(posed) catch _ { return true }
    prove lineup.requests.get(id) is some(it)
      and it.progress == :taken(number)
      and it.people == posed
    lineup.undo_take(posed, number) catch _ { return false }
    prove awaits_retake(lineup, id, earlier, pictured)
  }

  people = copy lineup.requests.get(id)?.people else return false
  spec waiting = lineup.requests.get(id)
  prove waiting is some(it)
    and it.people == people
    and it.progress is :wanted
    and it.earlier_take == earlier
  lineup.skip(people) catch _ { return false }
  now = lineup.requests.get(id) else return false
  prove now.progress == progress
  prove every person: Int { now.people.has(person) == pictured.has(person) }
  now.progress == progress and now.people == pictured
}

spec fn awaits_retake(lineup: Lineup, id: Int, earlier: Int, pictured: Group) -> Bool {
  lineup.requests.get(id) is some(it)
    and it.progress is :wanted
    and it.earlier_take == earlier
    and every person: Int { it.was_pictured(person) == pictured.has(person) }
}
