// Plays any mix of a session's steps on a Lineup and on a plain model of NOTES.md, and after each
// step compares what the screens would show. The model calls none of the program's logic. It keeps
// no set, but works that out from a diary of all that has happened. Nor does it keep who is in a
// shot, but only who was asked for, who is left out, and who was in each picture.
import time
import ./access { Opened }
import ./booking { Title }
import ./lineup { Group, Household, Lineup, Presence, Profile, Progress }
import ./order
import ./sittings { booking_for }
import ./state { Sitting, State, may_customer_save }
import ./steps { Changeover, Reason, Step, UpNext }
import ./up_next_changes { next_shot }

// With only four relatives to begin with, groups often overlap, tie and repeat. Up to four more are
// listed late. The model numbers them all from 1, whatever ids the program gives them.
type Id = Int where 1 <= it <= 4
type Members = u8 where 1 <= it <= 15  // There's a bit for each relative.
type Hour = Int where 10 <= it <= 11
type Home = lees | wus | blank
const most_people = 8
const stays_all_day = 24

fn bit(id: Int) -> u8 { u8(1) << (id - 1) }

fn ids(members: u8) -> List<Int> {
  [1, 2, 3, 4, 5, 6, 7, 8].filter(id => members & bit(id) != 0)
}

fn name(id: Int) -> Text { "Cousin {id}" }

fn o_clock(hour: Int) -> time.TimeOfDay {
  time.TimeOfDay.parse("{hour}:00") else panic("not a time")
}

// Each person spells their household in one of two ways.
table spelling(home: Home, is_odd: Bool) -> Household {
  :lees  | true  => "The Lees"
  :lees  | false => " the  LEES"
  :wus   | true  => "The Wus"
  :wus   | false => "the wus "
  :blank | true  => ""
  :blank | false => " "
}

fn profile_of(id: Int, person: Person) -> Profile {
  Profile {
    name: name(id),
    household: spelling(person.home, is_odd: id % 2 == 1),
    leaves_at: if person.hour != stays_all_day { o_clock(person.hour) } else { none },
  }
}

// ## The model

// `presence` is none once they're removed.
data Person { home: Home, presence: Presence? = :here, hour: Int = stays_all_day }

data Picture { number: Int, members: u8 }

// `members` is who was asked for. `pictures` has each take that answered it, and hasn't been
// undone. `progress` stays wanted or skipped while it's set aside.
data Wish { id: Int, members: u8, progress: Progress = :wanted, pictures: List<Picture> = [] }

fn Wish.pictured(self) -> u8 { @pictures.last()?.members else 0 }

type Event = took(number: Int, members: u8) | left(id: Int)

data Model {
  people: List<Person> = [Home.lees, :lees, :wus, :blank].map(home => Person { home }),
  wishes: List<Wish> = [],
  diary: List<Event> = [],
  picked: u8? = none,
  retaken: List<Int> = [],  // the takes that have been put back, and so can't be undone
}

fn Model.presence(self, id: Int) -> Presence? { @people[id - 1].presence }

fn Model.less_left_out(self, members: u8) -> u8 {
  u8(ids(members).filter(id => @presence(id) != :left_out).sum(id => Int(bit(id))))
}

// Returns who is in its picture if it's taken, and otherwise who is in its shot.
fn Model.cast(self, wish: Wish) -> u8 {
  :taken(number) = wish.progress else return @less_left_out(wish.members)
  wish.pictures.first_where(it => it.number == number)?.members else panic("it has no picture")
}

fn Model.shown_progress(self, wish: Wish) -> Progress {
  if @cast(wish) == 0 { :set_aside(wish.progress is :skipped) } else { wish.progress }
}

fn Model.missing(self, members: u8) -> List<Int> {
  ids(members).filter(id => @presence(id) != :here)
}

fn Model.has(self, members: u8, progress: Progress) -> Bool {
  @wishes.any(it => @cast(it) == members and @shown_progress(it) == progress)
}

fn Model.is_taken(self, members: u8) -> Bool {
  @wishes.any(it => @cast(it) == members and it.progress is :taken(_))
}

fn Model.is_ready(self, members: u8) -> Bool {
  @has(members, :wanted) and @missing(members).is_empty()
}

fn Model.may_want(self, members: u8) -> Bool {
  ids(members).all(id => @presence(id) == :here or @presence(id) == :expected)
}

// A shot that's put back or undone needs its own people, and any others who have been counted in.
fn Model.may_return(self, members: u8, from: Progress) -> Bool {
  members != 0 and @may_want(members) and @wishes.all(it => {
    @cast(it) != members or it.progress != from or @may_want(@less_left_out(it.members))
  })
}

fn Model.is_free(self, id: Int) -> Bool {
  @presence(id) == :here
    and not @wishes.any(it => it.progress is :wanted and ids(@cast(it)).has(id))
}

fn Model.on_set(self) -> u8 {
  var standing = u8(0)
  for event in @diary {
    standing = match event {
      :took(_, members) => members
      :left(id) => standing & ~bit(id)
    }
  }

  standing
}

fn Model.first_leaver(self, members: u8) -> Int {
  ids(members).sorted_by(id => @people[id - 1].hour)[0]
}

// The lowest rank goes first.
fn Model.rank(self, standing: u8, members: u8) -> (Bool, Bool, Int, Int, Int) {
  (
    not @is_ready(members),
    not (@is_ready(members) and @picked == members),
    @people[@first_leaver(members) - 1].hour,
    ids(standing ^ members).size,
    @wishes.find_where(it => @cast(it) == members) else panic("never asked for"),
  )
}

fn Model.running_order(self) -> List<Step> {
  var left = @wishes.filter(it => @shown_progress(it) is :wanted).map(it => @cast(it))
  var standing = @on_set(), listed = List<Step>()
  while not left.is_empty() {
    members = left.sorted_by(it => @rank(standing, it))[0]
    left.retain(it => it != members)
    listed.push(Step {
      people: ids(members),
      changeover: Changeover {
        step_in: ids(members & ~standing),
        stay: ids(members & standing),
        step_out: ids(standing & ~members),
      },
      missing: @missing(members),
      finished: ids(members).filter(id => left.all(later => later & bit(id) == 0)),
    })

    standing = members
  }

  listed
}

fn Model.up_next(self) -> UpNext? {
  step = copy try @running_order().first()
  if not step.missing.is_empty() { return none }
  members = u8(step.people.sum(id => Int(bit(id))))
  leaver = @first_leaver(members)
  hour = @people[leaver - 1].hour
  reason: Reason = if @picked == members {
    :picked
  } else if hour == stays_all_day {
    :fewest_moves
  } else {
    :early_leaver(name(leaver), o_clock(hour))
  }

  UpNext { step, reason }
}

// Returns the two numbers in “3 of 8 taken”.
fn Model.tally(self) -> (Int, Int) {
  var taken = 0, wanted = 0
  for members in Set.of(@wishes.map(it => @cast(it))) {
    if @has(members, :wanted) { wanted += 1 } else if @is_taken(members) { taken += 1 }
  }

  (taken, taken + wanted)
}

// ## Taking a step in both

// The two sides, which each step changes together.
data Session { family: Lineup, model: Model = Model {}, saved_ids: List<Int> = [1, 2, 3, 4] }

// These return the program's ids for the model's.
fn Session.saved(self, id: Int) -> Int { @saved_ids[id - 1] }
fn Session.group(self, members: u8) -> Group { Set.of(ids(members).map(id => @saved(id))) }

fn Session.saved_step(self, step: Step) -> Step {
  Changeover { step_in, stay, step_out } = step.changeover
  Step {
    people: step.people.map(id => @saved(id)),
    changeover: Changeover {
      step_in: step_in.map(id => @saved(id)),
      stay: stay.map(id => @saved(id)),
      step_out: step_out.map(id => @saved(id)),
    },
    missing: step.missing.map(id => @saved(id)),
    finished: step.finished.map(id => @saved(id)),
  }
}

type PersonStep =
  | tick
  | untick
  | pop_out
  | send_home
  | call_back
  | must_leave(Hour?)
  | remove
  | drop_out
  | leave_out
  | count_in
  | turn_up
  | move_to(Home)
  | bring_relative(is_ticked: Bool)

type ShotStep =
  | ask_again
  | rename
  | regroup(Members)
  | remove
  | shoot
  | skip
  | pick
  | put_back
  | undo
  | slip
  | retake
  | call_off_retake
  | shoot_without(Id)
  | trim_retake(latecomer: Id, dropped: Id, is_removed: Bool)
  | skip_and_list_late(leaver: Id)

// A person is named by their place, and a shot by that of one of its requests, counting round the
// list.
type Action =
  | ask(Members)
  | person(u8, PersonStep)
  | shot(u8, ShotStep)
  | shoot_next
  | undo_last
  | unpick

// Expects the program to accept the change just if the model allows it, and returns which.
fn Session.attempt<E>(edit self, is_allowed: Bool, change: fn(edit Lineup) fails E) -> Bool {
  var was_accepted = true
  change(edit @family) catch _ { was_accepted = false }
  expect was_accepted == is_allowed
  is_allowed
}

fn Session.act(edit self, action: Action) {
  match action {
    :ask(members) => @ask(members)
    :person(place, step) => @act_on_person(Int(place) % @model.people.size + 1, step)
    :shot(place, step) => if not @model.wishes.is_empty() {
      @act_on_shot(Int(place) % @model.wishes.size, step)
    }
    :shoot_next => if order.next(@family) is some(people) {
      var members = u8(0)
      for i, saved in @saved_ids {
        if people.has(saved) { members |= bit(i + 1) }
      }

      @shoot(members)
    }
    :undo_last => if @model.diary.last_where(it => it is :took(_, _))
        is some(:took(number, members)) {
      @undo(members, number)
    }
    :unpick => {
      @family.pick(none)
      @model.picked = none
    }
  }

  if @model.picked is some(members) and not @model.has(members, :wanted) { @model.picked = none }
}

fn Session.act_on_person(edit self, id: Int, step: PersonStep) {
  (presence, saved) = (@model.presence(id), @saved(id))
  match step {
    :tick | :untick => if @attempt(
      @model.may_want(bit(id)),
      it => it.set_here(saved, step is :tick),
    ) {
      @model.people[id - 1].presence = if step is :tick { :here } else { :expected }
      if step is :untick { @model.diary.push(:left(id)) }
    }
    :pop_out => {
      @act_on_person(id, :untick)
      @act_on_person(id, :tick)
    }
    :drop_out => for part in [PersonStep.untick, :remove] { @act_on_person(id, part) }
    :send_home => if @attempt(
      @model.is_free(id) or presence == :sent_home,
      it => it.send_home(saved),
    ) {
      @model.people[id - 1].presence = :sent_home
      @model.diary.push(:left(id))
    }
    :call_back => if @attempt(presence is not none, it => it.call_back(saved)) {
      if presence == :sent_home { @model.people[id - 1].presence = :here }
    }
    :leave_out => if @attempt(
      presence is not none and presence != :sent_home,
      it => it.leave_out(saved),
    ) {
      for edit wish in @model.wishes {
        if presence != :left_out
            and ids(wish.members).has(id)
            and wish.progress is :wanted
            and wish.pictures.last() is some(picture) {
          wish.progress = :taken(picture.number)
        }
      }

      @model.people[id - 1].presence = :left_out
      @model.diary.push(:left(id))
    }
    :count_in => if @attempt(presence is not none, it => it.count_in(saved)) {
      if presence == :left_out { @model.people[id - 1].presence = :expected }
    }
    :turn_up => for part in [PersonStep.count_in, :tick] { @act_on_person(id, part) }
    :must_leave(hour) => @edit_person(id, Person {
      ..@model.people[id - 1],
      hour: if hour is some(it) { Int(it) } else { stays_all_day },
    })
    :move_to(home) => @edit_person(id, Person { ..@model.people[id - 1], home })
    :bring_relative(is_ticked) => if @model.people.size < most_people {
      @list_relative(@model.people[id - 1].home, is_ticked)
    }
    :remove => {
      is_pictured = @model.wishes.any(it => it.progress is :taken(_) and ids(it.members).has(id))
      is_away = presence is not none and presence != :here
      if @attempt(is_away and not is_pictured, it => it.remove_relative(saved)) {
        before = copy @model
        @model.people[id - 1].presence = none
        for edit wish in @model.wishes {
          if not ids(wish.members).has(id) { continue }
          wish.members &= ~bit(id)
          if wish.pictured() & bit(id) != 0 { wish.pictures.clear() }
          rest = before.less_left_out(wish.members)
          if wish.progress is :skipped and before.may_want(rest) and not before.is_taken(rest) {
            wish.progress = :wanted
          }
        }

        @model.wishes.retain(it => it.members != 0)
      }
    }
  }
}

fn Session.edit_person(edit self, id: Int, take person: Person) {
  saved = @saved(id)
  if @attempt(person.presence is not none, it => it.edit_relative(saved, profile_of(id, person))) {
    @model.people[id - 1] = person
  }
}

fn Session.list_relative(edit self, home: Home, is_ticked: Bool) {
  (id, person) = (@model.people.size + 1, Person { home, presence: :expected })
  var rest = u8(0), titles = List<Title>()
  for i, other in @model.people {
    if other.home == home and home is not :blank and other.presence is not none {
      rest |= bit(i + 1)
    }
  }

  before = copy @model
  @model.people.push(person)
  for edit wish in @model.wishes {
    if not is_ticked or rest == 0 or wish.members & rest != rest or wish.progress is :taken(_) {
      continue
    }

    if before.may_want(before.cast(wish)) { wish.progress = :wanted }
    wish.members |= bit(id)
    wish.pictures.clear()
    titles.push(@family.request(wish.id).title)
  }

  profile = profile_of(id, person)
  saved = if is_ticked {
    @family.add_with_household(profile)
  } else {
    @family.add_relative(profile)
  }

  @saved_ids.push(saved)
  expect @family.titles_naming(saved) == titles
}

fn Session.act_on_shot(edit self, at: Int, step: ShotStep) {
  Wish { id, members: asked, pictures, .. } = copy @model.wishes[at]
  (members, progress) = (@model.cast(@model.wishes[at]), @model.shown_progress(@model.wishes[at]))
  (people, is_untaken) = (@group(members), progress is not :taken(_))
  match step {
    :ask_again => @ask(asked)
    :rename => {
      same = @group(asked)
      _ = @attempt(is_untaken, it => it.edit_request(id, "Renamed", same))
    }
    :regroup(others) => if others != asked {
      rest = @model.less_left_out(others)
      is_allowed = is_untaken and @model.may_want(rest) and @model.may_want(others & ~asked)
      ticked = @group(others)
      if @attempt(is_allowed, it => it.edit_request(id, "Shot", ticked)) {
        (added, taken_off) = (others & ~asked, asked & ~others)
        is_kept = added == 0 and taken_off & @model.wishes[at].pictured() == 0
        @model.wishes[at] = Wish {
          id,
          members: others,
          pictures: if is_kept { pictures } else { [] },
        }
      }
    }
    :remove => if @attempt(is_untaken, it => it.remove_request(id)) { @model.wishes.remove(at) }
    :shoot => @shoot(members)
    :skip => if @attempt(@model.has(members, :wanted), it => it.skip(people)) {
      before = copy @model
      for edit wish in @model.wishes {
        if before.cast(wish) != members or wish.progress is not :wanted { continue }
        wish.progress = if wish.pictures.last() is some(it) { :taken(it.number) } else { :skipped }
      }
    }
    :pick => if @attempt(@model.is_ready(members), it => it.pick(people)) {
      @model.picked = members
    }
    :put_back => if @attempt(
      @model.may_return(members, progress),
      it => it.put_back(people, progress),
    ) {
      @move(members, from: progress, to: :wanted)
      if progress is :taken(number) { @model.retaken.push(number) }
    }
    :undo => if progress is :taken(number) { @undo(members, number) }
    :slip => for part in [ShotStep.shoot, :undo] { @act_on_shot(at, part) }
    :retake => for part in [ShotStep.shoot, :put_back] { @act_on_shot(at, part) }
    :call_off_retake => for part in [ShotStep.retake, :skip] { @act_on_shot(at, part) }
    :shoot_without(latecomer) => {
      @act(:person(u8(latecomer - 1), :leave_out))
      @act_on_shot(at, :shoot)
      @act(:person(u8(latecomer - 1), :turn_up))
    }
    :trim_retake(latecomer, dropped, is_removed) => {
      for part in [ShotStep.shoot_without(latecomer), :put_back] { @act_on_shot(at, part) }
      if is_removed {
        @act_on_person(dropped, :drop_out)
      } else if Members.of(asked & ~bit(dropped)) is some(rest) {
        @act_on_shot(at, :regroup(rest))
      }

      @act(:shot(u8(at), :skip))
    }
    :skip_and_list_late(leaver) => {
      @act_on_shot(at, :skip)
      @act_on_person(leaver, :send_home)
      @act_on_person(ids(asked)[0], :bring_relative(true))
    }
  }
}

fn Session.ask(edit self, members: u8) {
  people = @group(members)
  var id = 0
  if @attempt(@model.may_want(members), it => { id = it.add_request("Shot", people) }) {
    @model.wishes.push(Wish { id, members })
  }
}

fn Session.shoot(edit self, members: u8) {
  people = @group(members)
  var number = 0
  if @attempt(@model.is_ready(members), it => { number = it.mark_taken(people) }) {
    before = copy @model
    for edit wish in @model.wishes {
      if before.cast(wish) != members or wish.progress is :taken(_) { continue }
      wish.progress = :taken(number)
      wish.pictures.push(Picture { number, members })
    }

    @model.diary.push(:took(number, members))
    @model.picked = none
  }
}

fn Session.undo(edit self, members: u8, number: Int) {
  is_allowed = @model.has(members, :taken(number))
    and @model.may_return(members, :taken(number))
    and not @model.retaken.has(number)
  people = @group(members)
  if @attempt(is_allowed, it => it.undo_take(people, number)) {
    @move(members, from: :taken(number), to: :wanted)
    for edit wish in @model.wishes { wish.pictures.retain(it => it.number != number) }
    @model.diary.retain(it => it != :took(number, members))
  }
}

fn Session.move(edit self, members: u8, from: Progress, to: Progress) {
  before = copy @model
  for edit wish in @model.wishes {
    if before.cast(wish) == members and wish.progress == from { wish.progress = to }
  }
}

fn Session.expect_agreement(self) {
  expect @family.requests.map((id, it) => (id, it.people, it.without, it.progress))
    == @model.wishes.map(it => {
      cast = @model.cast(it)
      (it.id, @group(cast), @group(it.members & ~cast), @model.shown_progress(it))
    })

  for id in 1..=@model.people.size {
    expect @family.relatives.get(@saved(id))?.presence == @model.presence(id)
    expect @family.is_free_to_go(@saved(id)) == @model.is_free(id)
  }

  expect @family.picked == @model.picked.map(members => @group(members))
  expect @family.on_set == @group(@model.on_set())
  shown = steps.all(@family)
  expect shown == @model.running_order().map(step => @saved_step(step))
  expect steps.up_next(@family, shown)
    == @model.up_next().map(it => UpNext { ..it, step: @saved_step(it.step) })

  sitting = Sitting { booking: booking_for("Reunion"), lineup: @family }
  summary = sittings.summarize(State {}, Opened { id: "1", owner: "ann", sitting })
  expect (summary.taken_count, summary.shot_count) == @model.tally()
}

fn is_planning(action: Action) -> Bool {
  action is :ask(_)
    | :person(_, :must_leave(_) | :move_to(_) | :bring_relative(_) | :remove)
    | :shot(_, :ask_again | :rename | :regroup(_) | :remove)
}

// A mistake may take five particular steps to show, and generated lists are short. So the actions
// come in rounds.
test "any mix of steps matches a plain model" (rounds: List<[Action; 20]>) {
  var session = Session { family: Lineup() }
  for id in 1..=4 {
    expect session.family.add_relative(profile_of(id, session.model.people[id - 1])) == id
    session.family.set_here(id, true)
  }

  for round in rounds[..min(rounds.size, 10)] {  // More could pass the limit of 200 requests.
    for action in round {
      before = copy session.family
      session.act(action)
      session.expect_agreement()
      if is_planning(action) { expect may_customer_save(before, session.family) }

      // The page relies on this, since it doesn't ask what these two did to “Up next”.
      if action is :person(_, :send_home | :call_back) {
        expect next_shot(session.family) == next_shot(before)
      }
    }
  }
}
