// The photographer's calls that can change “Up next”. Each tells ./stops what it did, even if its
// screen has gone by the time that it's answered.
//
// A function here is for a caller that awaits it, so that its button or form stays busy until the
// answer comes. An action is for one that mustn't wait: a tick box, since ticks come in quick runs,
// a menu's item, which goes once it's chosen, and the toast that offers Undo.
//
// “Send home” and “Call back” call the server directly, since they can't change “Up next”. Their
// person is in no wanted shot, so the same shots are ready. Sending them off the set saves each of
// those the same one move, so the order stays too.
import calls { Seen }
import widgets/toasts
import ../../src/board { Shot }
import ../../src/forecast { Forecast }
import ../../src/lineup { Progress }
import ../../src/studio
import ./names { title_of }
import ./stops

pub fn mark_taken(session_id: Text, seen: Seen<Shot>) {
  taken = await Server.studio.mark_taken(session_id, seen)
  stops.note_choice(session_id, taken.shift)
  offer_undo(session_id, seen.value, taken.number)
}

// This isn't in a view, since the view that showed the shot goes as soon as it's taken.
action offer_undo(session_id: Text, shot: Shot, number: Int) {
  restart if running

  if await toasts.show_with_button("“{title_of(shot)}” is taken.", "Undo", kind: :success) {
    undo_take(session_id, shot.people, number)
  }
}

// This is an action of its own, so that the next take's offer doesn't stop it from hearing back.
action undo_take(session_id: Text, people: List<Int>, number: Int) {
  overlap if running

  stops.note_choice(session_id, await Server.studio.undo_take(session_id, people, number))
}

pub action skip(session_id: Text, seen: Seen<Shot>) {
  overlap if running

  stops.note_choice(session_id, await Server.studio.skip(session_id, seen))
}

pub action pick(session_id: Text, people: List<Int>?) {
  overlap if running

  stops.note_choice(session_id, await Server.studio.pick(session_id, people))
}

pub fn put_back(session_id: Text, people: List<Int>, from: Progress) {
  stops.note_choice(session_id, await Server.studio.put_back(session_id, people, from))
}

pub action set_here(session_id: Text, relative_id: Int, is_here: Bool) {
  overlap if running

  await stops.stop_if_tick_displaces(
    session_id,
    () => await Server.studio.set_here(session_id, relative_id, is_here),
  )
}

pub fn leave_out(session_id: Text, seen: Seen<Forecast>) {
  await stops.stop_if_tick_displaces(
    session_id,
    () => await Server.studio.leave_out(session_id, seen),
  )
}

pub fn count_in(session_id: Text, relative_id: Int) {
  await stops.stop_if_tick_displaces(
    session_id,
    () => await Server.studio.count_in(session_id, relative_id),
  )
}
