// Going on without someone who isn't coming or has to leave, and counting them in again.
part of lineup

// Their shots go ahead with the rest, and the pictures that have been taken stay as they are. A
// retake that names them is called off.
pub fn Lineup.leave_out(edit self, id: Int) {
  spec presence_before = (old @relatives).get(id)?.presence
  claim succeeds == (presence_before is some(it) and it != :sent_home)
  claim if fails or presence_before == :left_out {
    identical(self, old self)
  } else {
    marks_only(id, :left_out, old self, self)
      and has_left(id, old self, self)
      and every request_id, was in old @requests {
        @requests.get(request_id) is some(now)
          and if not was.names(id) or was.progress is :taken(_) {
            identical(now, was)
          } else if was.earlier_take is some(number) {
            now.progress == :taken(number)
          } else if now.people.is_empty() {
            now.progress == :set_aside(was.progress is :skipped)
          } else {
            now.progress == was.progress
          }
      }
  }

  // Nobody else is freed to go home while they still have no picture for a wanted request.
  claim every _, was in old @requests {
    every other in was.people {
      if was.progress is :wanted and was.earlier_take is none and other != id {
        not @is_free_to_go(other)
      }
    }
  }

  Relative { profile, presence } = @relative(id)
  if presence is :sent_home { fail has_already_been_sent_home(profile) }
  if presence is :left_out { return }
  @end_unwanted_pick()
  @leave_set(id)
  prove if @picked is some(people) { old @is_wanted(people) }
  @relatives[id] = Relative { profile, presence: :left_out }
  for _, edit request in @requests {
    invariant every key, _ in @requests { (old @requests).has(key) }
    invariant every key, was in old @requests {
      @requests.get(key) is some(now)
        and if _rest.has(key) or not was.names(id) or was.progress is :taken(_) {
          identical(now, was)
        } else if was.earlier_take is some(number) {
          is_as_pictured(was, now, number)
        } else {
          is_recast(was, now, was.was_skipped()) and fits(now, @relatives)
        }
    }

    if not request.names(id) or request.progress is :taken(_) { continue }
    request.leave_out(@relatives)
  }

  // Every request asks for the same people, and one that's now taken has its earlier picture.
  prove every key, now in @requests {
    (old @requests).get(key) is some(was)
      and now.title == was.title
      and asks_alike(was, now)
      and keeps_picture(was, now)
  }

  prove every key, now in @requests {
    if now.progress is :taken(number) and (old @requests).get(key) is some(was) {
      if was.progress is :taken(_) {
        identical(now, was)
      } else {
        was.earlier_take == number
          and every person: Int { now.people.has(person) == was.was_pictured(person) }
      }
    }
  }

  // The others are still in each wanted shot that has no picture.
  prove every key, was in old @requests {
    every other in was.people {
      if was.progress is :wanted and was.earlier_take is none and other != id {
        @requests.get(key) is some(now) and now.people.has(other) and now.progress is :wanted
      }
    }
  }

  @end_unwanted_pick()
}

// For someone who turns up after all. A press from a screen that's out of date unticks nobody.
pub fn Lineup.count_in(edit self, id: Int) {
  claim if (old @relatives).get(id)?.presence == :left_out {
    succeeds
      and marks_only(id, :expected, old self, self)
      and every request_id, was in old @requests {
        @requests.get(request_id) is some(now)
          and if not was.names(id) or was.progress is :taken(_) {
            identical(now, was)
          } else {
            now.people.has(id)
              and now.progress
                == if was.progress is :skipped | :set_aside(true) { :skipped } else { :wanted }
          }
      }
  } else {
    identical(self, old self)
  }

  Relative { profile, presence } = @relative(id)
  if presence is not :left_out { return }
  @end_unwanted_pick()
  @relatives[id] = Relative { profile, presence: :expected }
  for _, edit request in @requests {
    invariant every key, _ in @requests { (old @requests).has(key) }
    invariant every key, was in old @requests {
      @requests.get(key) is some(now)
        and if _rest.has(key) or not was.names(id) or was.progress is :taken(_) {
          identical(now, was)
        } else {
          is_recast(was, now, was.was_skipped()) and fits(now, @relatives)
        }
    }

    if not request.names(id) or request.progress is :taken(_) { continue }
    request.count_in(@relatives)
  }

  @end_unwanted_pick()
}
