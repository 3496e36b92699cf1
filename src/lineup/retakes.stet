// Putting back a shot that was taken or skipped. An Undo makes its shot wanted in the same way.
part of lineup

// Makes a shot that was taken or skipped wanted again, with anyone who has been counted in since.
pub fn Lineup.put_back(edit self, people: Group, from: Progress) {
  claim succeeds == can_return(old self, people, from)
  claim if fails { identical(self, old self) }
  claim if succeeds {
    returns_only(old @requests, @requests, people, from, is_retake: true)
  }

  // For a retake everyone stays where they are, and each later take can still be undone.
  claim identical(@on_set, old @on_set)
  claim if succeeds and (old @takes).find_where(it => from == :taken(it.number)) is some(at) {
    identical(@takes, (old @takes)[at + 1..])
  } else {
    identical(@takes, old @takes)
  }

  @want_again(people, from, is_retake: true)

  // A take that's put back can't be undone, so the set never goes back past it. Forgetting the
  // takes up to there keeps retakes from making the list longer without end.
  if @takes.find_where(it => from == :taken(it.number)) is some(at) {
    @takes.remove_range(0, at + 1)
  }
}

fn Lineup.want_again(edit self, people: Group, from: Progress, is_retake: Bool) {
  claim succeeds == can_return(old self, people, from)
  claim if fails {
    identical(self, old self)
  } else {
    returns_only(old @requests, @requests, people, from, is_retake)
  }

  @check_can_return(people, from)
  if from is :wanted { return }
  @end_unwanted_pick()
  for _, edit request in @requests {
    invariant every key, _ in @requests { (old @requests).has(key) }
    invariant every key, was in old @requests {
      @requests.get(key) is some(now)
        and if _rest.has(key) or was.people != people or was.progress != from {
          identical(now, was)
        } else {
          is_wanted_again(was, now, is_retake) and fits(now, @relatives)
        }
    }

    if request.people != people or request.progress != from { continue }
    request.want_again(@relatives, is_retake)
  }
}

// Says that the requests for `people` that were `from` are now wanted, and the rest are as they
// were. Just those that are put back for a retake remember that take, and who was in its picture.
spec fn returns_only(
  before: Map<Int, Request>,
  after: Map<Int, Request>,
  people: Group,
  from: Progress,
  is_retake: Bool,
) -> Bool {
  (every id, _ in after { before.has(id) }) and every id, was in before {
    after.get(id) is some(now)
      and if was.people == people and was.progress == from {
        is_wanted_again(was, now, is_retake)
      } else {
        identical(now, was)
      }
  }
}

// Nobody in the shot is left out, and nobody that its requests name has been sent home.
spec fn can_return(lineup: Lineup, people: Group, from: Progress) -> Bool {
  are_available(lineup, people)
    and (any _, it in lineup.requests { it.progress == from and it.people == people })
    and every _, it in lineup.requests {
      every id in it.without {
        it.progress != from
          or it.people != people
          or lineup.relatives.get(id)?.presence != :sent_home
      }
    }
}

fn Lineup.check_can_return(self, people: Group, from: Progress) {
  claim succeeds == can_return(self, people, from)

  if not @requests.any((_, request) => request.progress == from and request.people == people) {
    fail calls.invalid(shot_has_changed)
  }

  @check_available(people)

  // Whoever was missing from the picture is needed too, unless they're still left out.
  for _, request in @requests {
    if request.progress != from or request.people != people { continue }
    for id in request.without {
      Relative { profile, presence } = @relative(id)
      if presence is :sent_home { fail has_been_sent_home(profile) }
    }
  }
}
