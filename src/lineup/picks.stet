// The photographer's pick of what to take next.
part of lineup

// Has this shot go next in place of the suggestion, or with none, goes back to the suggestion.
pub fn Lineup.pick(edit self, people: Group?) {
  claim succeeds == (people is not some(group) or (old @is_wanted(group) and old @are_here(group)))
  claim identical(@picked, if fails { old @picked } else { people })

  if people is some(group) { @check_ready(group) }
  @picked = people
}

// Call this after a change that may leave a shot unwanted. Call it before one that may make a shot
// wanted too, since earlier releases saved picks that had outlived their requests.
fn Lineup.end_unwanted_pick(edit self) {
  claim identical(self, Lineup { ..old self, picked: @picked })
  claim if @picked is some(people) { identical(@picked, old @picked) and old @is_wanted(people) }

  if @picked is some(people) and not @is_wanted(people) { @picked = none }
}
