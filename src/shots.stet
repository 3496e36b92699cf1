// The shots that a lineup's requests come to.
import ./lineup { Group, Lineup, Progress }

// Returns each shot's people, in the order that they were first asked for. A request that's set
// aside has no shot.
pub fn groups(lineup: Lineup) -> List<Group> {
  // Requests that name the same people are one shot. None is left out, and no shot is made up.
  claim every i in 0..result.size {
    every j in 0..i { result[i] != result[j] }
  }

  claim every _, request in lineup.requests {
    request.progress is :set_aside(_) or result.has(request.people)
  }

  claim every people in result {
    not people.is_empty() and any _, request in lineup.requests { request.people == people }
  }

  var found = List<Group>()
  for _, request in lineup.requests {
    if request.progress is :set_aside(_) { continue }
    if not found.has(request.people) { found.push(request.people) }
  }

  found
}

// Returns those that are still to take, in the same order.
pub fn wanted(lineup: Lineup) -> List<Group> {
  claim every people in result { lineup.is_wanted(people) }
  claim every _, request in lineup.requests {
    request.progress is not :wanted or result.has(request.people)
  }

  groups(lineup).filter(people => lineup.is_wanted(people))
}

// A shot is wanted while any of its requests is. After that, its latest take counts.
pub fn progress(lineup: Lineup, people: Group) -> Progress {
  if lineup.is_wanted(people) { return :wanted }
  var latest: Int? = none
  for _, request in lineup.requests {
    if request.progress is :taken(number) and request.people == people {
      latest = max(latest else number, number)
    }
  }

  if latest is some(number) { :taken(number) } else { :skipped }
}

// Returns how many shots have a request whose progress matches. A photographer's first screen asks
// this of every session, so unlike `groups`, it doesn't compare each request with all the others.
pub fn count_with(lineup: Lineup, matches: fn(Progress) -> Bool) -> Int {
  var found = Set<List<Int>>()
  for _, request in lineup.requests {
    if matches(request.progress) { found.add(request.people.keys().sorted()) }
  }

  found.size
}
