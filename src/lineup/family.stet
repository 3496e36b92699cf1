// Changing the list of relatives.
part of lineup

// Returns their id.
pub fn Lineup.add_relative(edit self, profile: Profile) -> Int {
  claim if fails { identical(self, old self) }
  claim if succeeds {
    not (old @relatives).has(result)
      and @relatives.get(result) == Relative { profile, presence: :expected }
      and keeps_others(result, old self, self)
  }

  if @relatives.size >= max_relatives {
    fail calls.invalid("A session can have up to {max_relatives} relatives.")
  }

  @check_name_is_free(profile.name, own_id: none)
  id = @new_number()
  @relatives[id] = Relative { profile }
  id
}

pub fn Lineup.edit_relative(edit self, id: Int, profile: Profile) {
  claim if fails { identical(self, old self) }
  claim if succeeds {
    (old @relatives).get(id) is some(was)
      and @relatives.get(id) == Relative { profile, presence: was.presence }
      and keeps_others(id, old self, self)
  }

  relative = @relative(id)
  @check_name_is_free(profile.name, own_id: id)
  @relatives[id] = Relative { ..relative, profile }
}

// This takes them out of their requests too, and removes any that was for them alone. One that was
// skipped is a different shot without them, so it's wanted again if it still can be.
pub fn Lineup.remove_relative(edit self, id: Int) {
  claim if fails { identical(self, old self) } else { not @relatives.has(id) }
  claim keeps_others(id, old self, self)
  claim succeeds
    == ((old @relatives).get(id) is some(was)
      and was.presence is not :here
      and every _, it in old @requests { it.progress is not :taken(_) or not it.names(id) })

  // A request that names anyone else is kept, and loses only this relative.
  claim if succeeds {
    every request_id, was in old @requests {
      is_kept_without(old self, id, was, @requests.get(request_id))
    }
  }

  // Nobody who shared a request with them is left free to go without that picture, unless it's too
  // late to take it.
  claim if succeeds {
    every request_id, was in old @requests {
      if was.names(id)
          and @requests.get(request_id) is some(now)
          and any other in now.people { @is_free_to_go(other) } {
        (old self).is_taken(now.people) or not are_available(self, now.people)
      }
    }
  }

  Relative { profile, presence } = @relative(id)
  if presence is :here {
    fail calls.invalid("{profile.name} is at the studio, so can't be removed.")
  }

  if @requests.any((_, request) => request.people.has(id) and request.progress is :taken(_)) {
    fail calls.invalid("{profile.name} is in a shot that has been taken, so can't be removed.")
  }

  if @requests.any((_, request) => request.without.has(id) and request.progress is :taken(_)) {
    fail calls.invalid("A shot has been taken without {profile.name}, so they can't be removed.")
  }

  @end_unwanted_pick()
  prove if @picked is some(people) { old @is_wanted(people) }
  var kept = Map<Int, Request>()
  for request_id, request in @requests {
    invariant every kept_id, it in kept {
      @requests.get(kept_id) is some(original) and is_less_relative(self, id, original, it)
    }

    invariant every done_id, was in @requests {
      _rest.has(done_id) or kept.has(done_id) or not names_another(was, id)
    }

    if @less_relative(id, request) is some(rest) { kept[request_id] = rest }
  }

  // What's kept no longer names them, and has its picture just if they weren't in it.
  prove every _, it in kept {
    fits(it, @relatives) and not it.people.has(id) and not it.without.has(id)
  }

  prove every key, now in kept {
    now.progress is not :taken(_) or (@requests.get(key) is some(was) and identical(now, was))
  }

  prove every key, now in kept {
    @requests.get(key) is some(was)
      and if suits_picture(was, now) { keeps_picture(was, now) } else { now.earlier_take is none }
  }

  @requests = kept
  @relatives.retain((other, _) => other != id)
  @end_unwanted_pick()
}

// If it was skipped and named them, it's wanted again, unless one of the rest has been sent home or
// the rest have a request that's marked as taken.
spec fn is_kept_without(lineup: Lineup, id: Int, was: Request, kept: Request?) -> Bool {
  if names_another(was, id) {
    kept is some(now)
      and now.title == was.title
      and loses_only(id, was.people, now.people)
      and loses_only(id, was.without, now.without)
      and now.progress
        == if was.names(id) and now.people.is_empty() {
          :set_aside(false)
        } else if was.progress is :skipped
            and was.names(id)
            and are_available(lineup, now.people)
            and not lineup.is_taken(now.people) {
              :wanted
            } else {
              was.progress
            }
  }
}

spec fn names_another(request: Request, id: Int) -> Bool {
  (any other in request.people { other != id }) or any other in request.without { other != id }
}

fn Lineup.check_name_is_free(self, name: Str, own_id: Int?) {
  key = spelling_key(name)
  if @relatives.any((id, other) => own_id != id and spelling_key(other.profile.name) == key) {
    fail calls.invalid(
      "Someone on the list has that name. Add an initial or a nickname to tell them apart.",
      field: "name",
    )
  }
}
