// Asking for photographs.
part of lineup

// Returns the request's id.
pub fn Lineup.add_request(edit self, title: Title, people: Group) -> Int {
  claim succeeds == ((old @requests).size < 200 and are_available(old self, people))

  // What's asked for is wanted, and no earlier request is lost.
  claim if succeeds {
    @requests.get(result) == Request { title, people, progress: :wanted }
  }

  claim every id, request in old @requests { @requests.get(id) == request }

  if @requests.size >= max_requests {
    fail calls.invalid("A session can have up to {max_requests} photographs.")
  }

  @check_available(people)
  @end_unwanted_pick()
  id = @new_number()
  @requests[id] = Request { title, people }
  id
}

// A skipped request is wanted again if it's given other people, since that's a different shot.
// `people` may keep someone who is left out, but not add them.
pub fn Lineup.edit_request(edit self, id: Int, title: Title, people: Group) {
  claim succeeds
    == ((old @requests).get(id) is some(was)
      and was.progress is not :taken(_)
      and (people == was.asked_for()
        or (not people.is_empty()
          and every it in people { was.without.has(it) or is_available(old self, it) })))

  claim if fails { identical(self, old self) }
  claim every other: Int {
    other == id or @requests.get(other) == (old @requests).get(other)
  }

  claim if succeeds {
    (old @requests).get(id) is some(was)
      and was.progress is not :taken(_)
      and @requests.get(id) is some(now)
      and now.title == title
      and (every it: Int { now.names(it) == people.has(it) })
      and now.progress
        == if people == was.asked_for() { was.progress } else { wanted_or_set_aside(now) }
  }

  request = @untaken_request(id)
  if people == request.asked_for() {
    @requests[id] = Request { ..request, title }
    return
  }

  without = people.filter(it => request.without.has(it))
  rest = people.filter(it => not request.without.has(it))
  if without.is_empty() or not rest.is_empty() { @check_available(rest) }
  @end_unwanted_pick()
  edited = Request { ..request.regrouped(rest, without, is_skipped: false), title }
  prove every it: Int {
    (edited.people.has(it) or edited.without.has(it)) == people.has(it)
  }

  prove not asks_alike(request, edited)
  prove if suits_picture(request, edited) {
    keeps_picture(request, edited)
  } else {
    edited.earlier_take is none
  }

  @requests[id] = edited
  @end_unwanted_pick()
}

pub fn Lineup.remove_request(edit self, id: Int) {
  claim succeeds == ((old @requests).get(id) is some(was) and was.progress is not :taken(_))
  claim if fails { identical(self, old self) } else { not @requests.has(id) }
  claim every other: Int {
    other == id or @requests.get(other) == (old @requests).get(other)
  }

  _ = @untaken_request(id)
  @requests.retain((other, _) => other != id)
  @end_unwanted_pick()
}

fn Lineup.untaken_request(self, id: Int) -> Request {
  request = @request(id)
  if request.progress is :taken(_) {
    fail calls.invalid("That photograph has already been taken.")
  }

  request
}

// Says that a shot of these people can be wanted.
spec fn are_available(lineup: Lineup, people: Group) -> Bool {
  not people.is_empty() and every id in people { is_available(lineup, id) }
}

spec fn is_available(lineup: Lineup, id: Int) -> Bool {
  lineup.relatives.get(id) is some(it) and it.presence is :expected | :here
}

spec fn wanted_or_set_aside(request: Request) -> Progress {
  if request.people.is_empty() { :set_aside(false) } else { :wanted }
}

fn Lineup.check_available(self, people: Group) {
  claim succeeds == are_available(self, people)

  if people.is_empty() { fail calls.invalid("Tick at least one person.") }
  for id in people {
    Relative { profile, presence } = @relative(id)
    if presence is :sent_home { fail has_been_sent_home(profile) }
    if presence is :left_out { fail has_been_left_out(profile) }
  }
}
