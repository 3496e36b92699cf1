// Every way in which a request's people, its progress or its earlier picture can change. The other
// parts refuse what isn't allowed, and choose which requests to change.
part of lineup

// ## Changing whom it asks for

// Returns it with other people, for an edit, for `admit` and for `less_relative`. That's a
// different shot, so it's wanted unless the caller says that it `is_skipped`, or it has nobody
// left. It keeps any earlier picture just if it gains nobody, and loses nobody who is in that
// picture.
fn Request.regrouped(self, people: Group, without: Group, is_skipped: Bool) -> Request {
  proved require not people.is_empty() or not without.is_empty()
  proved require every id in without { @without.has(id) and not people.has(id) }
  proved require @earlier_take is none or not is_skipped
  claim identical(result.people, people) and identical(result.without, without)
  claim result.title == @title and result.progress == untaken(people.is_empty(), is_skipped)
  claim if suits_picture(self, result) {
    keeps_picture(self, result)
  } else {
    result.earlier_take is none
  }

  progress = untaken(people.is_empty(), is_skipped)
  gains_someone = people.any(id => not @names(id))
  loses_pictured = @people.any(id => not people.has(id) and not @earlier_without.has(id))
  if gains_someone or loses_pictured { return Request { title: @title, people, without, progress } }
  earlier_without = @earlier_without.filter(id => people.has(id) or without.has(id))
  Request { ..self, people, without, progress, earlier_without }
}

// Adds a relative who is listed late. Only a skipped request can name someone who has gone home.
fn Request.admit(edit self, id: Int, relatives: Map<Int, Relative>) {
  proved require @progress is not :taken(_) and fits(self, relatives)
  proved require not @names(id) and relatives.get(id)?.presence == :expected
  claim has_gained(old self, self, id, relatives) and fits(self, relatives)

  stays_skipped = has_anyone_gone_home(@people, relatives)
  self = @regrouped((copy @people).union(Set.of([id])), copy @without, is_skipped: stays_skipped)
}

// Returns the request less a relative who is being removed, or none if it was for them alone.
fn Lineup.less_relative(self, id: Int, request: Request) -> Request? {
  proved require fits(request, @relatives)
    and (request.progress is not :taken(_) or not request.names(id))
  claim if result is some(rest) {
    is_less_relative(self, id, request, rest)
  } else {
    not names_another(request, id)
  }

  if not request.names(id) { return request }
  people = request.people.filter(other => other != id)
  without = request.without.filter(other => other != id)
  if people.is_empty() and without.is_empty() { return none }
  stays_skipped =
    request.progress is :skipped and (has_anyone_gone_home(people, @relatives) or @is_taken(people))
  request.regrouped(people, without, is_skipped: stays_skipped)
}

fn has_anyone_gone_home(people: Group, relatives: Map<Int, Relative>) -> Bool {
  people.any(id => relatives.get(id)?.presence == :sent_home)
}

spec fn has_gained(was: Request, now: Request, id: Int, relatives: Map<Int, Relative>) -> Bool {
  now.title == was.title
    and (every it: Int { now.people.has(it) == (it == id or was.people.has(it)) })
    and identical(now.without, was.without)
    and now.earlier_take is none
    and now.progress
      == if was.progress is :skipped
          and any it in was.people { relatives.get(it)?.presence == :sent_home } {
            :skipped
          } else {
            :wanted
          }
}

spec fn is_less_relative(lineup: Lineup, id: Int, was: Request, now: Request) -> Bool {
  names_another(was, id)
    and is_kept_without(lineup, id, was, now)
    and fits(now, lineup.relatives)
    and if not was.names(id) {
      identical(now, was)
    } else if suits_picture(was, now) {
      keeps_picture(was, now)
    } else {
      now.earlier_take is none
    }
}

// ## Leaving someone out, and counting them in

// For someone whom it names. A retake is called off, and any other request goes on with the rest.
fn Request.leave_out(edit self, relatives: Map<Int, Relative>) {
  proved require needs_nobody_gone(self, relatives, @was_skipped())

  if @earlier_take is some(number) {
    @call_off_retake(number)
  } else {
    @recast(relatives, @was_skipped())
  }
}

// One that was set aside is wanted or skipped, as it was before.
fn Request.count_in(edit self, relatives: Map<Int, Relative>) {
  proved require needs_nobody_gone(self, relatives, @was_skipped())
  proved require every id in @people { relatives.get(id)?.presence != :left_out }

  @recast(relatives, @was_skipped())
}

// Gives its shot everyone it names who isn't left out, and sets it aside if that's nobody. It keeps
// any earlier picture.
fn Request.recast(edit self, relatives: Map<Int, Relative>, is_skipped: Bool) {
  proved require @earlier_take is none
    or (not is_skipped and every id in @people { relatives.get(id)?.presence != :left_out })

  proved require needs_nobody_gone(self, relatives, is_skipped)
  claim is_recast(old self, self, is_skipped) and fits(self, relatives)

  asked = @asked_for()
  without = asked.filter(id => relatives.get(id)?.presence == :left_out)
  people = asked.filter(id => not without.has(id))
  prove every id: Int {
    (people.has(id) or without.has(id)) == (@people.has(id) or @without.has(id))
  }

  prove @earlier_take is none or every id in without { @without.has(id) }
  @progress = untaken(people.is_empty(), is_skipped)
  @people = people
  @without = without
}

fn Request.was_skipped(self) -> Bool { @progress is :skipped | :set_aside(true) }

table untaken(has_nobody: Bool, is_skipped: Bool) -> Progress {
  true  | _     => :set_aside(is_skipped)
  false | true  => :skipped
  false | false => :wanted
}

// Says that everyone it names is on the list, and that it can't come to need one who was sent home.
spec fn needs_nobody_gone(
  request: Request,
  relatives: Map<Int, Relative>,
  is_skipped: Bool,
) -> Bool {
  (every id in request.people {
    relatives.get(id) is some(it) and (is_skipped or it.presence is not :sent_home)
  })
    and every id in request.without {
      relatives.get(id) is some(it) and it.presence is not :sent_home
    }
}

spec fn is_recast(was: Request, now: Request, is_skipped: Bool) -> Bool {
  now.title == was.title
    and asks_alike(was, now)
    and keeps_picture(was, now)
    and now.progress == untaken(now.people.is_empty(), is_skipped)
}

// ## Taking it, skipping it and wanting it again

// It keeps any earlier picture too, in case this take is undone.
fn Request.mark_taken(edit self, number: Int) {
  proved require not @people.is_empty()

  @progress = :taken(number)
}

// One that was waiting for a retake goes back to being taken.
fn Request.skip(edit self) {
  proved require @progress is :wanted

  if @earlier_take is some(number) { @call_off_retake(number) } else { @progress = :skipped }
}

// Its earlier picture stands, without whoever was missing from it.
fn Request.call_off_retake(edit self, number: Int) {
  proved require @earlier_take == number
  claim is_as_pictured(old self, self, number)

  @people = @people.filter(id => not @earlier_without.has(id))
  @without = @earlier_without
  @progress = :taken(number)
}

// For an Undo, a retake or putting back a skipped shot. Only a retake makes its take the earlier
// picture.
fn Request.want_again(edit self, relatives: Map<Int, Relative>, is_retake: Bool) {
  proved require not @people.is_empty()
    and (every id in @people { relatives.get(id)?.presence is some(:expected | :here) })
    and every id in @without {
      relatives.get(id)?.presence is some(:expected | :here | :left_out)
    }

  claim is_wanted_again(old self, self, is_retake) and fits(self, relatives)

  if is_retake and @progress is :taken(number) {
    @earlier_take = number
    @earlier_without = @without
  }

  @recast(relatives, is_skipped: false)
}

spec fn is_as_pictured(was: Request, now: Request, number: Int) -> Bool {
  identical(now, Request {
    ..was,
    people: now.people,
    without: was.earlier_without,
    progress: :taken(number),
  })
    and asks_alike(was, now)
    and keeps_picture(was, now)
    and every id: Int { now.people.has(id) == was.was_pictured(id) }
}

spec fn is_wanted_again(was: Request, now: Request, is_retake: Bool) -> Bool {
  now.progress is :wanted
    and now.title == was.title
    and asks_alike(was, now)
    and (every id in was.people { now.people.has(id) })
    and if is_retake and was.progress is :taken(number) {
      now.earlier_take == number and every id: Int { now.was_pictured(id) == was.people.has(id) }
    } else {
      keeps_picture(was, now)
    }
}
