// People arriving at the studio, and going home.
part of lineup

pub fn Lineup.is_here(self, id: Int) -> Bool { @relatives.get(id)?.presence == :here }

pub fn Lineup.are_here(self, people: Group) -> Bool {
  claim result == every id in people { @relatives.get(id)?.presence == :here }

  people.all(id => @is_here(id))
}

// Returns the first wanted request that names them.
fn Lineup.request_needing(self, id: Int) -> Request? {
  for _, request in @requests {
    if request.progress is :wanted and request.people.has(id) { return request }
  }

  none
}

pub fn Lineup.is_free_to_go(self, id: Int) -> Bool {
  claim result
    == (@relatives.get(id)?.presence == :here and every _, request in @requests {
      request.progress is not :wanted or not request.people.has(id)
    })

  @is_here(id) and @request_needing(id) is none
}

// Unticking someone doesn't send them home. Their shots wait for them.
pub fn Lineup.set_here(edit self, id: Int, is_here: Bool) {
  Relative { profile, presence } = @relative(id)
  if presence is :sent_home {
    fail calls.invalid("{profile.name} has already been sent home.")
  }

  @relatives[id] = Relative { profile, presence: if is_here { :here } else { :expected } }
  if not is_here { @leave_set(id) }
}

pub fn Lineup.send_home(edit self, id: Int) {
  // Whoever is shown as free to go can be sent home, and sending them twice does no harm.
  claim succeeds == (old @is_free_to_go(id) or (old @relatives).get(id)?.presence == :sent_home)
  claim if succeeds { @relatives.get(id)?.presence == :sent_home }
  claim identical(@requests, old @requests)

  Relative { profile, presence } = @relative(id)
  if @request_needing(id) is some(request) {
    fail calls.invalid("{profile.name} can't go yet, since “{request.title}” still needs them.")
  }

  if presence is :expected { fail calls.invalid("{profile.name} isn't here.") }
  @relatives[id] = Relative { profile, presence: :sent_home }
  @leave_set(id)
}

// Undoing a take won't put them back on it, even if they've returned by then.
fn Lineup.leave_set(edit self, id: Int) {
  @on_set.swap_remove(id)
  for edit earlier in @takes { earlier.set_before.swap_remove(id) }
}

// For someone who was sent home, and is still in the building or has come back.
pub fn Lineup.call_back(edit self, id: Int) {
  Relative { profile, presence } = @relative(id)
  if presence is :sent_home { @relatives[id] = Relative { profile, presence: :here } }
}
