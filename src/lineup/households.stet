// Putting someone who is listed late in their household's photographs.
part of lineup

// Lists them, and puts them in each request that asks for everyone else in their household, unless
// it's marked as taken. Returns their id.
pub fn Lineup.add_with_household(edit self, profile: Profile) -> Int {
  others = @members_of(profile.household)
  id = @add_relative(profile)

  // Every request would count as asking for all of nobody.
  if others.is_empty() { return id }
  @end_unwanted_pick()
  for _, edit request in @requests {
    if request.progress is :taken(_) or not others.all(it => request.names(it)) { continue }
    request.admit(id, @relatives)
  }

  @end_unwanted_pick()
  id
}

// A blank household is none, so it has no members.
fn Lineup.members_of(self, household: Str) -> Group {
  key = spelling_key(household)
  if key.is_empty() { return Set() }
  Set.of(@relatives.filter((_, it) => spelling_key(it.profile.household) == key).keys())
}

// It's a different shot with them, so it's wanted, unless it needs someone who has been sent home.
fn Request.admit(edit self, id: Int, relatives: Map<Int, Relative>) {
  is_too_late = @people.any(other => relatives.get(other)?.presence == :sent_home)
  self = @regrouped((copy @people).union(Set.of([id])), copy @without, is_skipped: is_too_late)
}

// Returns the title of each request that names them, in the order of asking.
pub fn Lineup.titles_naming(self, id: Int) -> List<Title> {
  @requests.values().filter(request => request.names(id)).map(request => request.title)
}
