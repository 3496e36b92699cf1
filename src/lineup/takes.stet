// Taking, skipping and picking shots. Each is named by its people, so if the customer changes a
// group, a screen that's out of date can't mark the new one as taken.
part of lineup

pub fn Lineup.is_wanted(self, people: Group) -> Bool {
  claim result == any _, it in @requests { it.people == people and it.progress == :wanted }

  @requests.any((_, request) => request.progress is :wanted and request.people == people)
}

// Says that the requests for `people` that were `from` are now `to`, and the rest are as they were.
spec fn moves_only(
  before: Map<Int, Request>,
  after: Map<Int, Request>,
  people: Group,
  from: Progress,
  to: Progress,
) -> Bool {
  (every id, _ in after { before.has(id) }) and every id, was in before {
    after.get(id) is some(now)
      and now.title == was.title
      and now.people == was.people
      and now.progress
        == if was.people == people and was.progress == from { to } else { was.progress }
  }
}

// Returns the take's number.
pub fn Lineup.mark_taken(edit self, people: Group) -> Int {
  claim succeeds
    == (old @is_wanted(people)
      and every id in people { (old @relatives).get(id)?.presence == :here })

  claim if fails { identical(self, old self) }

  // One take answers every request for these people, and no other.
  claim if succeeds {
    every id, was in old @requests {
      @requests.get(id) is some(now)
        and now.people == was.people
        and if was.people == people { now.progress is :taken(_) } else { now == was }
    }
  }

  @check_ready(people)
  number = @new_number()
  @move_requests(people, from: :wanted, to: :taken(number))
  @move_requests(people, from: :skipped, to: :taken(number))
  @takes.push(Take { number, set_before: @on_set })
  @on_set = people
  @picked = none
  number
}

// For a slip of the finger. Unlike a retake, this goes back to who was on the set before.
pub fn Lineup.undo_take(edit self, people: Group, number: Int) {
  claim if fails { identical(self, old self) }
  claim if succeeds {
    moves_only(old @requests, @requests, people, :taken(number), :wanted)
  }

  @want_again(people, from: :taken(number))
  at = @takes.find_where(it => it.number == number) else return
  undone = @takes.remove(at)

  // If another shot has been taken since, its people stay, and it follows the earlier set instead.
  if at < @takes.size {
    @takes[at].set_before = undone.set_before
  } else {
    @on_set = undone.set_before
  }
}

// It's 0 for a request that hasn't been taken.
pub fn Request.take_number(self) -> Int {
  if @progress is :taken(number) { number } else { 0 }
}

pub fn Lineup.skip(edit self, people: Group) {
  claim succeeds == old @is_wanted(people)
  claim if fails { identical(self, old self) }
  claim if succeeds {
    moves_only(old @requests, @requests, people, :wanted, :skipped)
  }

  @check_wanted(people)
  @move_requests(people, from: :wanted, to: :skipped)
  if @picked == people { @picked = none }
}

// Makes a shot that was taken or skipped wanted again.
pub fn Lineup.put_back(edit self, people: Group, from: Progress) {
  claim if fails { identical(self, old self) }
  claim if succeeds { moves_only(old @requests, @requests, people, from, :wanted) }

  @want_again(people, from)

  // A take that's put back can't be undone, so the set never goes back past it. Forgetting the
  // takes up to there keeps retakes from making the list longer without end.
  if @takes.find_where(it => from == :taken(it.number)) is some(at) {
    @takes.remove_range(0, at + 1)
  }
}

fn Lineup.want_again(edit self, people: Group, from: Progress) {
  if not @requests.any((_, request) => request.progress == from and request.people == people) {
    fail calls.invalid("That shot has changed since you saw it.")
  }

  @check_available(people)
  @move_requests(people, from, to: :wanted)
}

// Has this shot go next in place of the suggestion, or with none, goes back to the suggestion.
pub fn Lineup.pick(edit self, people: Group?) {
  if people is some(group) { @check_ready(group) }
  @picked = people
}

fn Lineup.check_wanted(self, people: Group) {
  if not @is_wanted(people) {
    fail calls.invalid("That shot has just been taken, skipped or changed.")
  }
}

fn Lineup.check_ready(self, people: Group) {
  @check_wanted(people)
  for id in people {
    if not @is_here(id) {
      fail calls.invalid("{@relative(id).profile.name} isn't here.")
    }
  }
}

fn Lineup.move_requests(edit self, people: Group, from: Progress, to: Progress) {
  proved require to is not :wanted
    or every id in people { @relatives.get(id)?.presence != :sent_home }
  claim moves_only(old @requests, @requests, people, from, to)

  for _, edit request in @requests {
    if request.people == people and request.progress == from { request.progress = to }
  }
}
