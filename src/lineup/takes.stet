// Taking, skipping and picking shots. Each is named by its people, so if the customer changes a
// group, a screen that's out of date can't mark the new one as taken.
part of lineup

pub fn Lineup.is_wanted(self, people: Group) -> Bool {
  claim result == any _, it in @requests { it.people == people and it.progress == :wanted }

  @requests.any((_, request) => request.progress is :wanted and request.people == people)
}

fn Lineup.is_taken(self, people: Group) -> Bool {
  claim result == any _, it in @requests { it.people == people and it.progress is :taken(_) }

  @requests.any((_, request) => request.progress is :taken(_) and request.people == people)
}

// A shot that's put back for a retake is no longer marked as taken, but its people are on the set.
pub fn Lineup.has_begun(self) -> Bool {
  not @on_set.is_empty() or @requests.any((_, request) => request.progress is :taken(_))
}

// Says that the requests for `people` that were `from` are now wanted, and the rest are as they
// were. Just those that are put back for a retake remember that take, and who was in its picture.
spec fn returns_only(
  before: Map<Int, Request>,
  after: Map<Int, Request>,
  people: Group,
  from: Progress,
  is_retake: Bool,
) -> Bool {
  (every id, _ in after { before.has(id) }) and every id, was in before {
    after.get(id) is some(now)
      and if was.people == people and was.progress == from {
        is_wanted_again(was, now, is_retake)
      } else {
        identical(now, was)
      }
  }
}

// Returns the take's number.
pub fn Lineup.mark_taken(edit self, people: Group) -> Int {
  claim succeeds
    == (old @is_wanted(people)
      and every id in people { (old @relatives).get(id)?.presence == :here })

  claim if fails { identical(self, old self) }

  // One take answers every request for these people, and no other.
  claim if succeeds {
    every id, was in old @requests {
      @requests.get(id) is some(now)
        and if was.people == people and was.progress is not :taken(_) {
          identical(now, Request { ..was, progress: :taken(result) })
        } else {
          identical(now, was)
        }
    }
  }

  claim every id, _ in @requests { (old @requests).has(id) }

  // It can be undone at once.
  claim if succeeds {
    can_return(self, people, :taken(result))
      and every _, request in @requests { request.earlier_take != result }
  }

  // Its people are now on the set, the set before is remembered, and any pick is over.
  claim if succeeds {
    identical(@on_set, people)
      and identical(@takes, old @takes + [Take { number: result, set_before: old @on_set }])
      and @picked is none
  }

  @check_ready(people)
  number = @new_number()
  for _, edit request in @requests {
    if request.people == people and request.progress is not :taken(_) { request.mark_taken(number) }
  }

  @takes.push(Take { number, set_before: @on_set })
  @on_set = people
  @picked = none
  number
}

// For a slip of the finger. Unlike a retake, this goes back to who was on the set before.
pub fn Lineup.undo_take(edit self, people: Group, number: Int) {
  claim succeeds
    == (can_return(old self, people, :taken(number))
      and every _, it in old @requests { it.earlier_take != number })
  claim if fails { identical(self, old self) }
  claim if succeeds {
    returns_only(old @requests, @requests, people, :taken(number), is_retake: false)
  }

  // Of all the groups that have stood on the set, just this take's is forgotten.
  claim if succeeds {
    if (old @takes).find_where(it => it.number == number) is some(at) {
      forgets_take(at, old self, self)
    } else {
      has_same_set(old self, self)
    }
  }

  // A take that was put back can't be undone, even once its retake has been called off.
  if @requests.any((_, request) => request.earlier_take == number) { fail shot_has_changed() }
  @want_again(people, from: :taken(number), is_retake: false)
  prove every id, now in @requests {
    (old @requests).get(id) is some(was)
      and now.title == was.title
      and asks_alike(was, now)
      and keeps_picture(was, now)
      and (identical(now, was) or (now.progress is :wanted and was.progress is :taken(_)))
  }

  at = @takes.find_where(it => it.number == number) else return
  undone = @takes.remove(at)

  // If another shot has been taken since, its people stay, and it follows the earlier set instead.
  if at < @takes.size {
    @takes[at].set_before = undone.set_before
  } else {
    @on_set = undone.set_before
  }
}

spec fn forgets_take(at: Int, was: Lineup, now: Lineup) -> Bool {
  now.takes.size == was.takes.size - 1
    and (every i, it in now.takes {
      it.number == was.takes[if i < at { i } else { i + 1 }].number
    })
    and every count in 0..=now.takes.size {
      identical(now.set_after(count), was.set_after(if count <= at { count } else { count + 1 }))
    }
}

// Returns who was on the set after `count` of the remembered takes, less anyone who has left.
spec fn Lineup.set_after(self, count: Int) -> Group {
  if 0 <= count < @takes.size { @takes[count].set_before } else { @on_set }
}

// A take can always be undone at once, and that brings back the set as it was. This is here to be
// proved, and nothing calls it.
pub fn undo_restores_set(edit lineup: Lineup, people: Group) -> Bool fails nothing {
  claim result

  before = copy lineup.on_set
  number = lineup.mark_taken(people) catch _ { return true }
  lineup.undo_take(people, number) catch _ { return false }
  lineup.on_set == before
}

// It's 0 for a request that hasn't been taken.
pub fn Request.take_number(self) -> Int {
  if @progress is :taken(number) { number } else { 0 }
}

// A request that was waiting for a retake goes back to being taken.
pub fn Lineup.skip(edit self, people: Group) {
  claim succeeds == old @is_wanted(people)
  claim if fails { identical(self, old self) }
  claim every id, _ in @requests { (old @requests).has(id) }
  claim if succeeds {
    every id, was in old @requests {
      @requests.get(id) is some(now)
        and now.title == was.title
        and (now.people == was.people or (was.progress is :wanted and now.progress is :taken(_)))
        and now.progress
          == if was.people != people or was.progress is not :wanted {
            was.progress
          } else if was.earlier_take is some(number) {
            :taken(number)
          } else {
            :skipped
          }
    }
  }

  claim identical(@picked, if succeeds and old @picked == people { none } else { old @picked })

  @check_wanted(people)
  for _, edit request in @requests {
    invariant every key, _ in @requests { (old @requests).has(key) }
    invariant every key, was in old @requests {
      @requests.get(key) is some(now)
        and if _rest.has(key) or was.people != people or was.progress is not :wanted {
          identical(now, was)
        } else if was.earlier_take is some(number) {
          is_as_pictured(was, now, number)
        } else {
          identical(now, Request { ..was, progress: :skipped })
        }
    }

    if request.people != people or request.progress is not :wanted { continue }
    request.skip()
  }

  if @picked == people { @picked = none }
}

// Calling off a retake leaves the request taken as it was, with the same people, even if a second
// take was undone in between. This is here to be proved, and nothing calls it.
pub fn skip_keeps_picture(edit lineup: Lineup, id: Int, slips: Bool) -> Bool fails nothing {
  claim result

  Request { people: pictured, progress, .. } = copy lineup.requests.get(id) else return true
  :taken(earlier) = progress else return true
  lineup.put_back(pictured, from: progress) catch _ { return true }
  prove awaits_retake(lineup, id, earlier, pictured)
  if slips {
    posed = copy lineup.requests.get(id)?.people else return false
    number = lineup.mark_taken(posed) catch _ { return true }
    prove lineup.requests.get(id) is some(it)
      and it.progress == :taken(number)
      and it.people == posed
    lineup.undo_take(posed, number) catch _ { return false }
    prove awaits_retake(lineup, id, earlier, pictured)
  }

  people = copy lineup.requests.get(id)?.people else return false
  spec waiting = lineup.requests.get(id)
  prove waiting is some(it)
    and it.people == people
    and it.progress is :wanted
    and it.earlier_take == earlier
  lineup.skip(people) catch _ { return false }
  now = lineup.requests.get(id) else return false
  prove now.progress == progress
  prove every person: Int { now.people.has(person) == pictured.has(person) }
  now.progress == progress and now.people == pictured
}

spec fn awaits_retake(lineup: Lineup, id: Int, earlier: Int, pictured: Group) -> Bool {
  lineup.requests.get(id) is some(it)
    and it.progress is :wanted
    and it.earlier_take == earlier
    and every person: Int { it.was_pictured(person) == pictured.has(person) }
}

// Makes a shot that was taken or skipped wanted again, with anyone who has been counted in since.
pub fn Lineup.put_back(edit self, people: Group, from: Progress) {
  claim succeeds == can_return(old self, people, from)
  claim if fails { identical(self, old self) }
  claim if succeeds {
    returns_only(old @requests, @requests, people, from, is_retake: true)
  }

  // For a retake everyone stays where they are, and each later take can still be undone.
  claim identical(@on_set, old @on_set)
  claim if succeeds and (old @takes).find_where(it => from == :taken(it.number)) is some(at) {
    identical(@takes, (old @takes)[at + 1..])
  } else {
    identical(@takes, old @takes)
  }

  @want_again(people, from, is_retake: true)

  // A take that's put back can't be undone, so the set never goes back past it. Forgetting the
  // takes up to there keeps retakes from making the list longer without end.
  if @takes.find_where(it => from == :taken(it.number)) is some(at) {
    @takes.remove_range(0, at + 1)
  }
}

fn shot_has_changed() -> calls.CallError {
  calls.invalid("That shot has changed since you saw it.")
}

fn Lineup.want_again(edit self, people: Group, from: Progress, is_retake: Bool) {
  claim succeeds == can_return(old self, people, from)
  claim if fails {
    identical(self, old self)
  } else {
    returns_only(old @requests, @requests, people, from, is_retake)
  }

  @check_can_return(people, from)
  if from is :wanted { return }
  @end_unwanted_pick()
  for _, edit request in @requests {
    invariant every key, _ in @requests { (old @requests).has(key) }
    invariant every key, was in old @requests {
      @requests.get(key) is some(now)
        and if _rest.has(key) or was.people != people or was.progress != from {
          identical(now, was)
        } else {
          is_wanted_again(was, now, is_retake) and fits(now, @relatives)
        }
    }

    if request.people != people or request.progress != from { continue }
    request.want_again(@relatives, is_retake)
  }
}

// Nobody in the shot is left out, and nobody that its requests name has been sent home.
spec fn can_return(lineup: Lineup, people: Group, from: Progress) -> Bool {
  are_available(lineup, people)
    and (any _, it in lineup.requests { it.progress == from and it.people == people })
    and every _, it in lineup.requests {
      every id in it.without {
        it.progress != from
          or it.people != people
          or lineup.relatives.get(id)?.presence != :sent_home
      }
    }
}

fn Lineup.check_can_return(self, people: Group, from: Progress) {
  claim succeeds == can_return(self, people, from)

  if not @requests.any((_, request) => request.progress == from and request.people == people) {
    fail shot_has_changed()
  }

  @check_available(people)

  // Whoever was missing from the picture is needed too, unless they're still left out.
  for _, request in @requests {
    if request.progress != from or request.people != people { continue }
    for id in request.without {
      Relative { profile, presence } = @relative(id)
      if presence is :sent_home { fail has_been_sent_home(profile) }
    }
  }
}

// Has this shot go next in place of the suggestion, or with none, goes back to the suggestion.
pub fn Lineup.pick(edit self, people: Group?) {
  claim succeeds == (people is not some(group) or (old @is_wanted(group) and old @are_here(group)))
  claim identical(@picked, if fails { old @picked } else { people })

  if people is some(group) { @check_ready(group) }
  @picked = people
}

// Call this after a change that may leave a shot unwanted. Call it before one that may make a shot
// wanted too, since earlier releases saved picks that had outlived their requests.
fn Lineup.end_unwanted_pick(edit self) {
  claim identical(self, Lineup { ..old self, picked: @picked })
  claim if @picked is some(people) { identical(@picked, old @picked) and old @is_wanted(people) }

  if @picked is some(people) and not @is_wanted(people) { @picked = none }
}

fn Lineup.check_wanted(self, people: Group) {
  if not @is_wanted(people) {
    fail calls.invalid("That shot has just been taken, skipped or changed.")
  }
}

fn Lineup.check_ready(self, people: Group) {
  @check_wanted(people)
  for id in people {
    if not @is_here(id) {
      fail calls.invalid("{@relative(id).profile.name} isn't here.")
    }
  }
}
