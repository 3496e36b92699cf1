// A family and the photographs that it wants. The fields can only change through the methods in
// this module's parts, and each of those is proved to keep the claims below.
part lineup/arrivals
part lineup/family
part lineup/households
part lineup/left_out
part lineup/picks
part lineup/refusals
part lineup/request_changes
part lineup/requests
part lineup/retakes
part lineup/skips
part lineup/takes
part lineup/undo

import calls
import time
import server/store
import ../share/spelling { spelling_key }
import ./booking { Title }

const max_relatives = 150
const max_requests = 200

pub type Name = Text
  where not it.is_blank() and it.char_count() <= 40, "Enter a name of up to 40 characters."

pub type Household = Text where it.char_count() <= 40, "Keep this to 40 characters."
pub type Note = Text where it.char_count() <= 120, "Keep the note to 120 characters."

// What the customer says about a relative. Only an early leaver has `leaves_at`.
pub data Profile {
  name: Name,
  household: Household = "",
  note: Note = "",
  leaves_at: time.TimeOfDay? = none,
}

pub type Presence = expected | here | sent_home | left_out
pub data Relative { profile: Profile, presence: Presence = :expected }

// The ids of some relatives.
pub type Group = Set<Int>

// A later take has a higher number. A request is set aside while everyone it names is left out.
pub type Progress = wanted | taken(number: Int) | skipped | set_aside(was_skipped: Bool)

// Shots aren't saved. A shot is all the requests for one group, so no edit can leave two alike.
// A request names both its `people` and those that it goes `without`. lineup/request_changes.stet
// says when one is wanted, and when it keeps its picture.
pub type Request {
  pub readonly title: Title,
  pub readonly people: Group,  // who is in its shot, or once it's taken, in its picture
  pub readonly progress: Progress = :wanted,

  // The last take that was put back for a retake. Its picture stands if the retake is called off.
  pub readonly earlier_take: Int? = none,

  pub readonly without: Group = Set(),          // who is left out, or once it's taken, who was then
  pub readonly earlier_without: Group = Set(),  // who is missing from the earlier take's picture
}
  // It names someone, and never goes without someone who is in it.
  claim not @people.is_empty() or not @without.is_empty()
  claim every id in @without { not @people.has(id) }
  // It's set aside just if it has nobody left.
  claim (@progress is :set_aside(_)) == @people.is_empty()
  // One that has a picture is never skipped or set aside.
  claim @progress is :wanted | :taken(_) or @earlier_take is none
  // An earlier picture has someone in it, and its retake has all of them.
  claim @earlier_take is none
    or ((any id in @people { not @earlier_without.has(id) })
      and (every id in @without { @earlier_without.has(id) })
      and every id in @earlier_without { @people.has(id) or @without.has(id) })

pub Request is store.Row

pub fn Request.names(self, id: Int) -> Bool { @people.has(id) or @without.has(id) }

pub fn Request.asked_for(self) -> Group {
  claim every id: Int { result.has(id) == (@people.has(id) or @without.has(id)) }

  @people.union(@without)
}

// `set_before` is who was on the set before the take, less anyone who has left since.
pub data Take { number: Int, set_before: Group }

pub type Lineup {
  pub readonly relatives: Map<Int, Relative> = Map(),
  pub readonly requests: Map<Int, Request> = Map(),
  pub readonly on_set: Group = Set(),   // who is standing in front of the camera
  pub readonly picked: Group? = none,   // what the photographer chose to take next
  pub readonly takes: List<Take> = [],  // what Undo needs to bring back the set, oldest first

  // Numbers are never reused, so a screen that's out of date can't name the wrong person.
  next_number: Int = 1,
}
  // No wanted shot needs someone who has been sent home or is left out.
  claim every _, request in @requests {
    every id in request.people {
      request.progress is not :wanted
        or (@relatives.get(id)?.presence != :sent_home
          and @relatives.get(id)?.presence != :left_out)
    }
  }
  // A request names only people who are on the list.
  claim every _, request in @requests {
    (every id in request.people { @relatives.has(id) })
      and every id in request.without { @relatives.has(id) }
  }
  // Until it's taken, a request goes without just those of its people who are left out.
  claim every _, request in @requests {
    request.progress is :taken(_)
      or ((every id in request.people { @relatives.get(id)?.presence != :left_out })
        and every id in request.without { @relatives.get(id)?.presence == :left_out })
  }
  // Everyone on the set is here, and would be after any undo.
  claim every id in @on_set { @relatives.get(id)?.presence == :here }
  claim every earlier in @takes {
    every id in earlier.set_before { @relatives.get(id)?.presence == :here }
  }
  claim every earlier in @takes { earlier.number < @next_number }
  claim every id, _ in @relatives { id < @next_number }
  claim every id, _ in @requests { id < @next_number }
  claim every _, request in @requests {
    (request.progress is not :taken(number) or number < @next_number)
      and (request.earlier_take is not some(earlier) or earlier < @next_number)
  }
  // Only the customer's lists change whom a request asks for, or what it's called.
  claim every method except [
    add_request,
    edit_request,
    remove_request,
    add_with_household,
    remove_relative,
  ] {
    (every id, _ in @requests { (old @requests).has(id) }) and every id, was in old @requests {
      @requests.get(id) is some(now) and now.title == was.title and asks_alike(was, now)
    }
  }
  // A request that's marked as taken has just the people who were on the set for that take, and so
  // goes without the rest. The take is the one it had, its earlier one, or one that's made now.
  claim every method {
    every id, now in @requests {
      if now.progress is :taken(number) {
        (old @requests).get(id) is some(was)
          and asks_alike(was, now)
          and if was.progress is :taken(_) {
            identical(now, was)
          } else if was.earlier_take == number {
            every person: Int { now.people.has(person) == was.was_pictured(person) }
          } else {
            number >= old @next_number and now.people == @on_set
          }
      }
    }
  }
  // A request keeps its earlier picture, with the same people in it, until it gains someone or
  // loses someone who is in that picture. It then has none. Only a retake gives it another.
  claim every method except [put_back, want_again] {
    every id, now in @requests {
      if (old @requests).get(id) is some(was) and suits_picture(was, now) {
        keeps_picture(was, now)
      } else {
        now.earlier_take is none
      }
    }
  }
  // A wanted request stays just as it is, or its people might be freed to go home. Each method
  // that's listed says which requests it changes.
  claim every method except [
    mark_taken,
    skip,
    edit_request,
    remove_request,
    add_with_household,
    remove_relative,
    leave_out,
    count_in,
  ] {
    every id, was in old @requests { was.progress is not :wanted or @requests.get(id) == was }
  }
  // Nobody is ticked off, or loses their time to leave, by the way. Each method that's listed says
  // whom it changes, and how.
  claim every method except [
    add_relative,
    add_with_household,
    edit_relative,
    remove_relative,
    set_here,
    send_home,
    call_back,
    leave_out,
    count_in,
  ] { identical(@relatives, old @relatives) }
  // The set changes only by a take, an undo or someone leaving, and those methods say how.
  claim every method except [
    mark_taken,
    undo_take,
    put_back,
    set_here,
    send_home,
    leave_out,
    leave_set,
  ] { has_same_set(old self, self) }
  // Only the photographer makes a pick, and none survives its shot ceasing to be wanted, or being
  // wanted again. So a shot that's up next as picked has been wanted ever since.
  claim every method except [pick] {
    if @picked is some(people) {
      identical(@picked, old @picked) and @is_wanted(people) == old @is_wanted(people)
    }
  }
  // While its shot stays wanted, a pick lasts until another pick or a take.
  claim every method except [pick, mark_taken] {
    if old @picked is some(people) and old @is_wanted(people) and @is_wanted(people) {
      identical(@picked, old @picked)
    }
  }

pub Lineup is store.Row

pub fn Lineup.new() -> Lineup { Lineup {} }

// Says what a Lineup claims of each request and the relatives that it names.
spec fn fits(request: Request, relatives: Map<Int, Relative>) -> Bool {
  (every id in request.people {
    relatives.get(id) is some(it)
      and (request.progress is :taken(_) or it.presence is not :left_out)
      and (request.progress is not :wanted or it.presence is not :sent_home)
  })
    and every id in request.without {
      relatives.get(id) is some(it) and (request.progress is :taken(_) or it.presence is :left_out)
    }
}

spec fn asks_alike(was: Request, now: Request) -> Bool {
  every id: Int {
    (now.people.has(id) or now.without.has(id)) == (was.people.has(id) or was.without.has(id))
  }
}

// Says that they're in the picture of its earlier take.
spec fn Request.was_pictured(self, id: Int) -> Bool {
  @people.has(id) and not @earlier_without.has(id)
}

// Says that it asks for nobody new, and still for everyone who is in its earlier picture.
spec fn suits_picture(was: Request, now: Request) -> Bool {
  every id: Int {
    if now.names(id) { was.names(id) } else { not was.was_pictured(id) }
  }
}

spec fn keeps_picture(was: Request, now: Request) -> Bool {
  now.earlier_take == was.earlier_take
    and (now.earlier_take is none or every id: Int { now.was_pictured(id) == was.was_pictured(id) })
}

spec fn has_same_set(was: Lineup, now: Lineup) -> Bool {
  identical(now.on_set, was.on_set) and identical(now.takes, was.takes)
}

spec fn keeps_others(id: Int, was: Lineup, now: Lineup) -> Bool {
  every other: Int {
    other == id or now.relatives.get(other) == was.relatives.get(other)
  }
}

pub fn Lineup.relative(self, id: Int) -> Relative {
  @relatives.get(id) else fail calls.invalid("Someone has just taken that person off the list.")
}

pub fn Lineup.request(self, id: Int) -> Request {
  @requests.get(id) else fail calls.invalid("Someone has just removed that photograph.")
}

fn Lineup.new_number(edit self) -> Int {
  @next_number += 1
  @next_number - 1
}
