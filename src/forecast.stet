// What going on without someone would do, for the photographer to confirm.
import ./booking { Title }
import ./lineup { Lineup }

// A title is that of a request that already has just the rest of the people.
pub type Fate = goes_ahead | joins(Title) | wanted_again(Title) | set_aside | back_to_taken

// What becomes of a wanted shot. It has two of these if just some of its requests are retakes.
pub data Effect { titles: List<Title>, rest: List<Int>, fate: Fate }

pub data Forecast { relative_id: Int, effects: List<Effect> }

// This tries the change on a copy, so that it can't tell of anything else than what would happen.
pub fn without(family: Lineup, relative_id: Int) -> Forecast {
  affected = family.requests.keys().filter(id => {
    request = family.request(id)
    request.progress is :wanted and request.people.has(relative_id)
  })

  if affected.is_empty() { return Forecast { relative_id, effects: [] } }
  var after = copy family, effects = List<Effect>()
  after.leave_out(relative_id)
  for id in affected {
    request = family.request(id)
    title = request.title
    rest = request.people.keys().filter(other => other != relative_id).sorted()
    fate = fate_of(family, after, id)
    if effects.find_where(it => it.rest == rest and it.fate == fate) is some(at) {
      if not effects[at].titles.has(title) { effects[at].titles.push(title) }
    } else {
      effects.push(Effect { titles: [title], rest, fate })
    }
  }

  Forecast { relative_id, effects }
}

fn fate_of(before: Lineup, after: Lineup, id: Int) -> Fate {
  (was, now) = (before.request(id), after.request(id))
  if now.progress is :taken(_) { return :back_to_taken }
  if now.progress is :set_aside(_) { return :set_aside }
  var fate = Fate.goes_ahead
  for other_id, other in after.requests {
    if other.people != now.people { continue }

    // Requests that were in its shot already have only come along.
    if other.progress is not :taken(_) and before.request(other_id).people == was.people {
      continue
    }

    if other.progress is :wanted { return :joins(other.title) }
    if fate is :goes_ahead { fate = :wanted_again(other.title) }
  }

  fate
}
