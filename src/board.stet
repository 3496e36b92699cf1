// All that the screens show of one sitting. The customer and the photographer get the same board.
import unicode
import server/backend { User }
import ../share/spelling { spelling_key }
import ./access
import ./booking { Title }
import ./lineup { Group, Lineup, Presence, Profile, Progress, Request }
import ./shots
import ./sittings { Summary }
import ./state { State }
import ./steps { Step, UpNext }

pub data Person {
  key id: Int,
  profile: Profile,
  presence: Presence,
  shot_count: Int,  // those that they were asked for in, even if they're missing
  shots_left: Int,
  pictures_missed: Int,
  is_free_to_go: Bool,
}

pub data Household { key name: Text, members: List<Int> }

// It asks for its shot's people, and for those that it goes `without`.
pub data ShotRequest { key id: Int, title: Title, progress: Progress, without: List<Int> }

// Its people's ids are in order, so they tell it from every other shot.
pub data Shot { key people: List<Int>, requests: List<ShotRequest>, progress: Progress }

pub data Board {
  summary: Summary,
  people: Map<Int, Person>,
  households: List<Household>,
  shots: List<Shot>,
  set_aside: List<ShotRequest>,
  steps: List<Step>,  // the wanted shots, in their running order
  up_next: UpNext?,
  up_next_version: Int,
  has_begun: Bool,
  may_direct: Bool,
  may_delete: Bool,
}

export query get(user: User, db: State, id: Text) -> Board {
  // What's proved of the next shot, the running order and who is free holds of what's sent.
  claim if succeeds and access.open(db, user, id, :see) returns saved {
    identical(result.steps, steps.all(saved.sitting.lineup))
      and identical(result.up_next, steps.up_next(saved.sitting.lineup, result.steps))
      and every relative_id, shown in result.people {
        shown.id == relative_id
          and shown.is_free_to_go == saved.sitting.lineup.is_free_to_go(relative_id)
      }
  }

  // It has every relative as they're saved, and each shot once.
  claim if succeeds and access.open(db, user, id, :see) returns saved {
    (every relative_id, relative in saved.sitting.lineup.relatives {
      result.people.get(relative_id) is some(shown)
        and shown.profile == relative.profile
        and shown.presence == relative.presence
    }) and identical(result.shots, all_shots(saved.sitting.lineup))
  }

  opened = access.open(db, user, id, :see)
  family = opened.sitting.lineup
  listed = all_shots(family)
  running_order = steps.all(family)
  Board {
    summary: sittings.summarize(db, opened),
    people: Map.of(family.relatives.keys(), it => (it, person(family, listed, it))),
    households: households(family),
    shots: listed,
    set_aside: set_aside(family),
    up_next: steps.up_next(family, running_order),
    up_next_version: opened.sitting.up_next_version,
    steps: running_order,
    has_begun: family.has_begun(),
    may_direct: access.may(user, opened.owner, :direct),
    may_delete: access.may(user, opened.owner, :delete),
  }
}

pub fn person(family: Lineup, listed: [Shot], id: Int) -> Person {
  relative = family.relative(id)
  asked_count =
    listed.count(shot => shot.people.has(id) or shot.requests.any(it => it.without.has(id)))
  set_aside_count = family.requests.count((_, it) => it.progress is :set_aside(_) and it.names(id))
  Person {
    id,
    profile: relative.profile,
    presence: relative.presence,
    shot_count: asked_count + set_aside_count,
    shots_left: listed.count(it => it.people.has(id) and it.progress is :wanted),
    pictures_missed: pictures_missed(family, id),
    is_free_to_go: family.is_free_to_go(id),
  }
}

// One take is one picture, however many requests it answered.
fn pictures_missed(family: Lineup, id: Int) -> Int {
  var numbers = Set<Int>()
  for _, request in family.requests {
    if request.progress is :taken(number) and request.without.has(id) { numbers.add(number) }
  }

  numbers.size
}

pub fn all_shots(family: Lineup) -> List<Shot> {
  claim result.size == shots.groups(family).size
  claim every i, people in shots.groups(family) { result[i].people == people.keys().sorted() }
  claim every i, people in shots.groups(family) {
    every shown in result[i].requests { is_as_saved(family, shown, people) }
  }

  shots.groups(family).map(people => shot(family, people))
}

pub fn shot(family: Lineup, people: Group) -> Shot {
  claim result.people == people.keys().sorted()
  claim every shown in result.requests { is_as_saved(family, shown, people) }

  var requests = List<ShotRequest>()
  for id, request in family.requests {
    if request.people != people { continue }
    requests.push(shot_request(id, request))
  }

  Shot { people: people.keys().sorted(), requests, progress: shots.progress(family, people) }
}

// Says that a request is shown under its own shot, and names just those that it goes without.
spec fn is_as_saved(family: Lineup, shown: ShotRequest, people: Group) -> Bool {
  family.requests.get(shown.id) is some(saved)
    and saved.people == people
    and shown.progress == saved.progress
    and every id: Int { shown.without.has(id) == saved.without.has(id) }
}

fn set_aside(family: Lineup) -> List<ShotRequest> {
  var requests = List<ShotRequest>()
  for id, request in family.requests {
    if request.progress is :set_aside(_) { requests.push(shot_request(id, request)) }
  }

  requests
}

fn shot_request(id: Int, request: Request) -> ShotRequest {
  without = request.without.keys().sorted()
  ShotRequest { id, title: request.title, progress: request.progress, without }
}

// A household is spelled as it was for its first member.
pub fn households(family: Lineup) -> List<Household> {
  var by_key = Map<Text, Household>()
  for id, relative in family.relatives {
    name = unicode.trim(relative.profile.household)
    key = spelling_key(name)
    by_key.get_or_insert(key, Household { name, members: [] }).members.push(id)
  }

  by_key.values()
}
