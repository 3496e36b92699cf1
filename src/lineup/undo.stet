// Undoing a take.
part of lineup

// For a slip of the finger. Unlike a retake, this goes back to who was on the set before.
pub fn Lineup.undo_take(edit self, people: Group, number: Int) {
  claim succeeds
    == (can_return(old self, people, :taken(number))
      and every _, it in old @requests { it.earlier_take != number })
  claim if fails { identical(self, old self) }
  claim if succeeds {
    returns_only(old @requests, @requests, people, :taken(number), is_retake: false)
  }

  // Of all the groups that have stood on the set, just this take's is forgotten.
  claim if succeeds {
    if (old @takes).find_where(it => it.number == number) is some(at) {
      forgets_take(at, old self, self)
    } else {
      has_same_set(old self, self)
    }
  }

  // A take that was put back can't be undone, even once its retake has been called off.
  if @requests.any((_, request) => request.earlier_take == number) {
    fail calls.invalid(shot_has_changed)
  }

  @want_again(people, from: :taken(number), is_retake: false)
  prove every id, now in @requests {
    (old @requests).get(id) is some(was)
      and now.title == was.title
      and asks_alike(was, now)
      and keeps_picture(was, now)
      and (identical(now, was) or (now.progress is :wanted and was.progress is :taken(_)))
  }

  at = @takes.find_where(it => it.number == number) else return
  undone = @takes.remove(at)

  // If another shot has been taken since, its people stay, and it follows the earlier set instead.
  if at < @takes.size {
    @takes[at].set_before = undone.set_before
  } else {
    @on_set = undone.set_before
  }
}

spec fn forgets_take(at: Int, was: Lineup, now: Lineup) -> Bool {
  now.takes.size == was.takes.size - 1
    and (every i, it in now.takes {
      it.number == was.takes[if i < at { i } else { i + 1 }].number
    })
    and every count in 0..=now.takes.size {
      identical(now.set_after(count), was.set_after(if count <= at { count } else { count + 1 }))
    }
}

// Returns who was on the set after `count` of the remembered takes, less anyone who has left.
spec fn Lineup.set_after(self, count: Int) -> Group {
  if 0 <= count < @takes.size { @takes[count].set_before } else { @on_set }
}

// A take can always be undone at once, and that brings back the set as it was. This is here to be
// proved, and nothing calls it.
pub fn undo_restores_set(edit lineup: Lineup, people: Group) -> Bool fails nothing {
  claim result

  before = copy lineup.on_set
  number = lineup.mark_taken(people) catch _ { return true }
  lineup.undo_take(people, number) catch _ { return false }
  lineup.on_set == before
}
