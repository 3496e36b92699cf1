// People arriving at the studio, and going home.
part of lineup

pub fn Lineup.is_here(self, id: Int) -> Bool { @relatives.get(id)?.presence == :here }

pub fn Lineup.are_here(self, people: Group) -> Bool {
  claim result == every id in people { @relatives.get(id)?.presence == :here }

  people.all(id => @is_here(id))
}

// Returns the first wanted request that names them.
fn Lineup.request_needing(self, id: Int) -> Request? {
  for _, request in @requests {
    if request.progress is :wanted and request.people.has(id) { return request }
  }

  none
}

pub fn Lineup.is_free_to_go(self, id: Int) -> Bool {
  claim result
    == (@relatives.get(id)?.presence == :here and every _, request in @requests {
      request.progress is not :wanted or not request.people.has(id)
    })

  @is_here(id) and @request_needing(id) is none
}

// Unticking someone doesn't send them home. Their shots wait for them.
pub fn Lineup.set_here(edit self, id: Int, is_here: Bool) {
  claim succeeds == ((old @relatives).get(id) is some(was) and was.presence is :expected | :here)
  claim if fails { identical(self, old self) }
  claim if succeeds {
    marks_only(id, if is_here { :here } else { :expected }, old self, self)
  }

  claim if fails or is_here { has_same_set(old self, self) } else { has_left(id, old self, self) }

  Relative { profile, presence } = @relative(id)
  if presence is :sent_home { fail has_already_been_sent_home(profile) }
  if presence is :left_out { fail has_been_left_out(profile) }
  if not is_here { @leave_set(id) }
  @relatives[id] = Relative { profile, presence: if is_here { :here } else { :expected } }
}

pub fn Lineup.send_home(edit self, id: Int) {
  // Whoever is shown as free to go can be sent home, and sending them twice does no harm.
  claim succeeds == (old @is_free_to_go(id) or (old @relatives).get(id)?.presence == :sent_home)
  claim if fails { identical(self, old self) } else { marks_only(id, :sent_home, old self, self) }
  claim identical(@requests, old @requests)
  claim if fails { has_same_set(old self, self) } else { has_left(id, old self, self) }

  Relative { profile, presence } = @relative(id)
  if @request_needing(id) is some(request) {
    fail calls.invalid("{profile.name} can't go yet, since “{request.title}” still needs them.")
  }

  if presence is :expected { fail is_not_here(profile) }
  if presence is :left_out { fail has_been_left_out(profile) }
  @leave_set(id)
  @relatives[id] = Relative { profile, presence: :sent_home }
}

// Says that this relative now has `presence`, and that nothing else about anyone has changed.
spec fn marks_only(id: Int, presence: Presence, was: Lineup, now: Lineup) -> Bool {
  was.relatives.get(id) is some(relative)
    and now.relatives.get(id) == Relative { ..relative, presence }
    and keeps_others(id, was, now)
}

// Says that just this relative is off the set, and off each set that an undo could bring back.
spec fn has_left(id: Int, was: Lineup, now: Lineup) -> Bool {
  loses_only(id, was.on_set, now.on_set)
    and now.takes.size == was.takes.size
    and every i, earlier in was.takes {
      now.takes[i].number == earlier.number
        and loses_only(id, earlier.set_before, now.takes[i].set_before)
    }
}

spec fn loses_only(id: Int, was: Group, now: Group) -> Bool {
  every other: Int { now.has(other) == (other != id and was.has(other)) }
}

// Undoing a take won't put them back on it, even if they've returned by then.
fn Lineup.leave_set(edit self, id: Int) {
  claim has_left(id, old self, self)

  @on_set.swap_remove(id)
  for edit earlier in @takes { earlier.set_before.swap_remove(id) }
}

// For someone who was sent home, and is still in the building or has come back.
pub fn Lineup.call_back(edit self, id: Int) {
  claim if (old @relatives).get(id)?.presence == :sent_home {
    succeeds and marks_only(id, :here, old self, self)
  } else {
    identical(self, old self)
  }

  Relative { profile, presence } = @relative(id)
  if presence is :sent_home { @relatives[id] = Relative { profile, presence: :here } }
}
