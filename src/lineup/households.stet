// Putting someone who is listed late in their household's photographs.
part of lineup

// Lists them, and puts them in each request that asks for everyone else in their household, unless
// it's marked as taken. Returns their id.
pub fn Lineup.add_with_household(edit self, profile: Profile) -> Int {
  claim succeeds
    == ((old @relatives).size < 150 and every _, it in old @relatives {
      spelling_key(it.profile.name) != spelling_key(profile.name)
    })

  claim if fails { identical(self, old self) }
  claim if succeeds {
    not (old @relatives).has(result)
      and @relatives.get(result) == Relative { profile, presence: :expected }
      and keeps_others(result, old self, self)
  }

  // They're put in just those requests, and the others stay as they are.
  claim every id, _ in @requests { (old @requests).has(id) }
  claim if succeeds {
    every id, was in old @requests {
      not was.names(result)
        and @requests.get(id) is some(now)
        and if was.progress is not :taken(_) and asks_for_all(old self, was, profile.household) {
          has_gained(was, now, result, @relatives)
        } else {
          identical(now, was)
        }
    }
  }

  // Nobody else is added to a request or taken off one, or is freed to go home.
  claim if succeeds {
    every id, was in old @requests {
      @requests.get(id) is some(now)
        and now.title == was.title
        and (was.progress is not :wanted or now.progress is :wanted)
        and every other: Int {
          other == result
            or (now.people.has(other) == was.people.has(other)
              and now.without.has(other) == was.without.has(other))
        }
    }
  }

  others = @members_of(profile.household)
  prove every _, it in @requests {
    asks_for_all(self, it, profile.household)
      == (not others.is_empty() and others.all(other => it.names(other)))
  }

  id = @add_relative(profile)

  // Every request would count as asking for all of nobody.
  if others.is_empty() { return id }
  @end_unwanted_pick()
  for _, edit request in @requests {
    invariant every key, _ in @requests { (old @requests).has(key) }
    invariant every key, was in old @requests {
      @requests.get(key) is some(now)
        and if _rest.has(key) or was.progress is :taken(_) or not others.all(it => was.names(it)) {
          identical(now, was)
        } else {
          has_gained(was, now, id, @relatives) and fits(now, @relatives)
        }
    }

    if request.progress is :taken(_) or not others.all(it => request.names(it)) { continue }
    request.admit(id, @relatives)
  }

  @end_unwanted_pick()
  id
}

// Says that the household has someone in it, and that the request asks for all of them.
spec fn asks_for_all(lineup: Lineup, request: Request, household: Str) -> Bool {
  (any _, it in lineup.relatives { lives_in(it, household) })
    and every id, it in lineup.relatives { not lives_in(it, household) or request.names(id) }
}

spec fn lives_in(relative: Relative, household: Str) -> Bool {
  not spelling_key(household).is_empty()
    and spelling_key(relative.profile.household) == spelling_key(household)
}

// A blank household is none, so it has no members.
fn Lineup.members_of(self, household: Str) -> Group {
  claim every id: Int {
    result.has(id) == (@relatives.get(id) is some(it) and lives_in(it, household))
  }

  key = spelling_key(household)
  if key.is_empty() { return Set() }
  Set.of(@relatives.filter((_, it) => spelling_key(it.profile.household) == key).keys())
}

// Returns the title of each request that names them, in the order of asking.
pub fn Lineup.titles_naming(self, id: Int) -> List<Title> {
  @requests.values().filter(request => request.names(id)).map(request => request.title)
}
