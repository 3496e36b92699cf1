// Taking, skipping and picking shots. Each is named by its people, so if the customer changes a
// group, a screen that's out of date can't mark the new one as taken.
part of lineup

pub fn Lineup.is_wanted(self, people: Group) -> Bool {
  claim result == any _, it in @requests { it.people == people and it.progress == :wanted }

  @requests.any((_, request) => request.progress is :wanted and request.people == people)
}

fn Lineup.is_taken(self, people: Group) -> Bool {
  claim result == any _, it in @requests { it.people == people and it.progress is :taken(_) }

  @requests.any((_, request) => request.progress is :taken(_) and request.people == people)
}

// A shot that's put back for a retake is no longer marked as taken, but its people are on the set.
pub fn Lineup.has_begun(self) -> Bool {
  not @on_set.is_empty() or @requests.any((_, request) => request.progress is :taken(_))
}

// Says that the requests for `people` that were `from` are now `to`, and the rest are as they were.
spec fn moves_only(
  before: Map<Int, Request>,
  after: Map<Int, Request>,
  people: Group,
  from: Progress,
  to: Progress,
) -> Bool {
  (every id, _ in after { before.has(id) }) and every id, was in before {
    after.get(id) is some(now)
      and now.title == was.title
      and now.people == was.people
      and now.progress
        == if was.people == people and was.progress == from { to } else { was.progress }
  }
}

// Returns the take's number.
pub fn Lineup.mark_taken(edit self, people: Group) -> Int {
  claim succeeds
    == (old @is_wanted(people)
      and every id in people { (old @relatives).get(id)?.presence == :here })

  claim if fails { identical(self, old self) }

  // One take answers every request for these people, and no other.
  claim if succeeds {
    every id, was in old @requests {
      @requests.get(id) is some(now)
        and now.people == was.people
        and if was.people == people { now.progress is :taken(_) } else { now == was }
    }
  }

  claim every id, _ in @requests { (old @requests).has(id) }

  // Its people are now on the set, the set before is remembered, and any pick is over.
  claim if succeeds {
    identical(@on_set, people)
      and identical(@takes, old @takes + [Take { number: result, set_before: old @on_set }])
      and @picked is none
  }

  @check_ready(people)
  number = @new_number()
  @move_requests(people, from: :wanted, to: :taken(number))
  @move_requests(people, from: :skipped, to: :taken(number))
  @takes.push(Take { number, set_before: @on_set })
  @on_set = people
  @picked = none
  number
}

// For a slip of the finger. Unlike a retake, this goes back to who was on the set before.
pub fn Lineup.undo_take(edit self, people: Group, number: Int) {
  claim if fails { identical(self, old self) }
  claim if succeeds {
    moves_only(old @requests, @requests, people, :taken(number), :wanted)
  }

  // Of all the groups that have stood on the set, just this take's is forgotten.
  claim if succeeds {
    if (old @takes).find_where(it => it.number == number) is some(at) {
      forgets_take(at, old self, self)
    } else {
      has_same_set(old self, self)
    }
  }

  // A take that was put back can't be undone, even once its retake has been called off.
  if @requests.any((_, request) => request.earlier_take == number) { fail shot_has_changed() }
  @check_can_return(people, from: :taken(number))
  @move_requests(people, from: :taken(number), to: :wanted)
  at = @takes.find_where(it => it.number == number) else return
  undone = @takes.remove(at)

  // If another shot has been taken since, its people stay, and it follows the earlier set instead.
  if at < @takes.size {
    @takes[at].set_before = undone.set_before
  } else {
    @on_set = undone.set_before
  }
}

spec fn forgets_take(at: Int, was: Lineup, now: Lineup) -> Bool {
  now.takes.size == was.takes.size - 1
    and (every i, it in now.takes {
      it.number == was.takes[if i < at { i } else { i + 1 }].number
    })
    and every count in 0..=now.takes.size {
      identical(now.set_after(count), was.set_after(if count <= at { count } else { count + 1 }))
    }
}

// Returns who was on the set after `count` of the remembered takes, less anyone who has left.
spec fn Lineup.set_after(self, count: Int) -> Group {
  if 0 <= count < @takes.size { @takes[count].set_before } else { @on_set }
}

// A take can always be undone at once, and that brings back the set as it was. This is here to be
// proved, and nothing calls it.
pub fn undo_restores_set(edit lineup: Lineup, people: Group) -> Bool fails nothing {
  claim result

  before = copy lineup.on_set
  number = lineup.mark_taken(people) catch _ { return true }
  lineup.undo_take(people, number) catch _ { return false }
  lineup.on_set == before
}

// It's 0 for a request that hasn't been taken.
pub fn Request.take_number(self) -> Int {
  if @progress is :taken(number) { number } else { 0 }
}

// A request that was waiting for a retake goes back to being taken.
pub fn Lineup.skip(edit self, people: Group) {
  claim succeeds == old @is_wanted(people)
  claim if fails { identical(self, old self) }
  claim every id, _ in @requests { (old @requests).has(id) }
  claim if succeeds {
    every id, was in old @requests {
      @requests.get(id) is some(now)
        and now.title == was.title
        and now.people == was.people
        and now.progress
          == if was.people != people or was.progress is not :wanted {
            was.progress
          } else if was.earlier_take is some(number) {
            :taken(number)
          } else {
            :skipped
          }
    }
  }

  claim identical(@picked, if succeeds and old @picked == people { none } else { old @picked })

  @check_wanted(people)
  for _, edit request in @requests {
    if request.people != people or request.progress is not :wanted { continue }
    if request.earlier_take is some(number) {
      request.call_off_retake(number)
    } else {
      request.progress = :skipped
    }
  }

  if @picked == people { @picked = none }
}

// Its earlier picture stands, without whoever was missing from it.
fn Request.call_off_retake(edit self, number: Int) {
  @people = @people.filter(id => not @earlier_without.has(id))
  @without = @earlier_without
  @progress = :taken(number)
}

// Calling off a retake leaves the request taken as it was, even if a second take was undone in
// between. This is here to be proved, and nothing calls it.
pub fn skip_keeps_picture(edit lineup: Lineup, id: Int, slips: Bool) -> Bool fails nothing {
  claim result

  Request { people, progress, .. } = copy lineup.requests.get(id) else return true
  if progress is not :taken(_) { return true }
  lineup.put_back(people, from: progress) catch _ { return true }
  if slips {
    number = lineup.mark_taken(people) catch _ { return true }
    prove lineup.requests.get(id)?.progress == :taken(number)
    prove every _, request in lineup.requests { request.earlier_take != number }
    lineup.undo_take(people, number) catch _ { return false }
  }

  lineup.skip(people) catch _ { return false }
  lineup.requests.get(id)?.progress == progress
}

// Makes a shot that was taken or skipped wanted again, with anyone who has been counted in since.
pub fn Lineup.put_back(edit self, people: Group, from: Progress) {
  claim if fails { identical(self, old self) }
  claim if succeeds { moves_only(old @requests, @requests, people, from, :wanted) }

  // Just the requests that are put back for a retake remember that take.
  claim if succeeds {
    every id, was in old @requests {
      @requests.get(id)?.earlier_take
        == if from is :taken(number) and was.people == people and was.progress == from {
          some(number)
        } else {
          was.earlier_take
        }
    }
  }

  // For a retake everyone stays where they are, and each later take can still be undone.
  claim identical(@on_set, old @on_set)
  claim if succeeds and (old @takes).find_where(it => from == :taken(it.number)) is some(at) {
    identical(@takes, (old @takes)[at + 1..])
  } else {
    identical(@takes, old @takes)
  }

  @check_can_return(people, from)
  if from is :taken(number) {
    for _, edit request in @requests {
      if request.people != people or request.progress != from { continue }
      request.earlier_take = number
      request.earlier_without = request.without
    }
  }

  @move_requests(people, from, to: :wanted)

  // A take that's put back can't be undone, so the set never goes back past it. Forgetting the
  // takes up to there keeps retakes from making the list longer without end.
  if @takes.find_where(it => from == :taken(it.number)) is some(at) {
    @takes.remove_range(0, at + 1)
  }
}

fn shot_has_changed() -> calls.CallError {
  calls.invalid("That shot has changed since you saw it.")
}

fn Lineup.check_can_return(self, people: Group, from: Progress) {
  if not @requests.any((_, request) => request.progress == from and request.people == people) {
    fail shot_has_changed()
  }

  @check_available(people)

  // Whoever was missing from the picture is needed too, unless they're still left out.
  for _, request in @requests {
    if request.progress != from or request.people != people { continue }
    for id in request.without {
      Relative { profile, presence } = @relative(id)
      if presence is :sent_home { fail has_been_sent_home(profile) }
    }
  }
}

// Has this shot go next in place of the suggestion, or with none, goes back to the suggestion.
pub fn Lineup.pick(edit self, people: Group?) {
  claim succeeds == (people is not some(group) or (old @is_wanted(group) and old @are_here(group)))
  claim identical(@picked, if fails { old @picked } else { people })

  if people is some(group) { @check_ready(group) }
  @picked = people
}

// Call this after a change that may leave a shot unwanted. Call it before one that may make a shot
// wanted too, since earlier releases saved picks that had outlived their requests.
fn Lineup.end_unwanted_pick(edit self) {
  if @picked is some(people) and not @is_wanted(people) { @picked = none }
}

fn Lineup.check_wanted(self, people: Group) {
  if not @is_wanted(people) {
    fail calls.invalid("That shot has just been taken, skipped or changed.")
  }
}

fn Lineup.check_ready(self, people: Group) {
  @check_wanted(people)
  for id in people {
    if not @is_here(id) {
      fail calls.invalid("{@relative(id).profile.name} isn't here.")
    }
  }
}

fn Lineup.move_requests(edit self, people: Group, from: Progress, to: Progress) {
  proved require to is not :wanted
    or every id in people { @relatives.get(id)?.presence != :sent_home }
  proved require to is not :skipped and (to is not :taken(number) or number < @next_number)
  claim moves_only(old @requests, @requests, people, from, to)

  @end_unwanted_pick()
  for _, edit request in @requests {
    if request.people != people or request.progress != from { continue }
    request.progress = to
    if to is :wanted { request.recast(@relatives) }
  }
}
