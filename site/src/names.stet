// Ways of showing relatives.
import icons { Icon }
import locale
import ../../src/board { Board, Household, Person }

pub fn people_with(session: Board, ids: [Int]) -> List<Person> {
  ids.filter_map(id => copy session.people.get(id))
}

pub fn household_label(session: Board, household: Household) -> Text {
  if not household.name.is_empty() { return household.name }
  if session.households.size == 1 { "The family" } else { "Everyone else" }
}

// Draws nothing for someone who can stay to the end.
pub view LeavingBadge(person: Person) {
  if person.profile.leaves_at is some(at) {
    <span class="badge warning"><Icon name={icons.clock}/>"Leaves {locale.time(at)}"</span>
  }
}
