// Ways of naming relatives and shots.
import icons { Icon }
import locale
import ../../src/board { Board, Household, Person, Shot, ShotRequest }
import ../../src/steps { Step }

pub fn people_with(session: Board, ids: [Int]) -> List<Person> {
  ids.filter_map(id => copy session.people.get(id))
}

pub fn household_label(session: Board, household: Household) -> Text {
  if not household.name.is_empty() { return household.name }
  if session.households.size == 1 { "The family" } else { "Everyone else" }
}

// Draws nothing for someone who can stay to the end.
pub view LeavingBadge(person: Person) {
  if person.profile.leaves_at is some(at) {
    <span class="badge warning"><Icon name={icons.clock}/>"Leaves {locale.time(at)}"</span>
  }
}

pub fn names_of(session: Board, ids: [Int]) -> Text {
  locale.list(people_with(session, ids).map(person => Text(person.profile.name)))
}

pub fn shot_of(session: Board, step: Step) -> Shot {
  session.shots.first_where(shot => shot.people == step.people) else panic("every step is a shot")
}

pub fn title_of(shot: Shot) -> Text {
  Set.of(shot.requests.map(request => Text(request.title))).keys().join(" / ")
}

// Says who is missing from a request that goes without someone.
pub fn absence(session: Board, request: ShotRequest) -> Text {
  names = names_of(session, request.without)
  if request.progress is :taken(_) { "Taken without {names}" } else { "without {names}" }
}

// If requests share the shot, this says which of them each line is about.
pub view Absences(session: Board, shot: Shot) {
  for request in shot.requests if not request.without.is_empty() {
    <p class="absence">
      if shot.requests.size > 1 { "{request.title}: " }
      {absence(session, request)}
    </p>
  }
}

// An early leaver's tag has a clock on it.
pub view NameTags(session: Board, ids: [Int]) {
  <ul class="tags">
    for person in people_with(session, ids) {
      <li data-tip={person.profile.leaves_at.map(at => "Leaves {locale.time(at)}")}>
        {person.profile.name}
        if person.profile.leaves_at is not none { <Icon name={icons.clock}/> }
      </li>
    }
  </ul>
}
