// Going on without someone who isn't coming or has to leave, and counting them in again.
part of lineup

fn has_been_left_out(profile: Profile) -> calls.CallError {
  calls.invalid(
    "{profile.name} has been left out. If they turn up, the photographer can count them in."
  )
}

// Their shots go ahead with the rest, and the pictures that have been taken stay as they are. A
// retake that names them is called off.
pub fn Lineup.leave_out(edit self, id: Int) {
  Relative { profile, presence } = @relative(id)
  if presence is :sent_home {
    fail calls.invalid("{profile.name} has already been sent home.")
  }

  if presence is :left_out { return }
  @end_unwanted_pick()
  @leave_set(id)
  @relatives[id] = Relative { profile, presence: :left_out }
  for _, edit request in @requests {
    if not request.names(id) or request.progress is :taken(_) { continue }
    if request.earlier_take is some(number) {
      request.call_off_retake(number)
    } else {
      request.recast(@relatives)
    }
  }

  @end_unwanted_pick()
}

// For someone who turns up after all. A press from a screen that's out of date unticks nobody.
pub fn Lineup.count_in(edit self, id: Int) {
  Relative { profile, presence } = @relative(id)
  if presence is not :left_out { return }
  @end_unwanted_pick()
  @relatives[id] = Relative { profile, presence: :expected }
  for _, edit request in @requests {
    if request.names(id) and request.progress is not :taken(_) { request.recast(@relatives) }
  }

  @end_unwanted_pick()
}

// Gives its shot everyone it names who isn't left out. It's skipped if it was before, and otherwise
// wanted, unless that leaves nobody.
fn Request.recast(edit self, relatives: Map<Int, Relative>) {
  asked = @asked_for()
  @people = asked.filter(id => relatives.get(id)?.presence != :left_out)
  @without = asked.filter(id => relatives.get(id)?.presence == :left_out)
  @progress = untaken(@people.is_empty(), @was_skipped())
}

fn Request.was_skipped(self) -> Bool { @progress is :skipped | :set_aside(true) }

table untaken(has_nobody: Bool, is_skipped: Bool) -> Progress {
  true  | _     => :set_aside(is_skipped)
  false | true  => :skipped
  false | false => :wanted
}
