// Marking a shot as taken, with a chance to undo it.
import calls { Seen }
import widgets/toasts
import ../../src/board { Shot }
import ../../src/studio { Spotlit }
import ./names { title_of }

pub fn mark_taken(session_id: Text, seen: Seen<Shot>) {
  number = await Server.studio.mark_taken(session_id, seen)
  offer_undo(session_id, seen.value, number)
}

pub fn mark_next_taken(session_id: Text, seen: Seen<Spotlit>) {
  number = await Server.studio.mark_next_taken(session_id, seen)
  offer_undo(session_id, seen.value.shot, number)
}

// This isn't in a view, since the view that showed the shot goes as soon as it's taken.
action offer_undo(session_id: Text, shot: Shot, number: Int) {
  restart if running

  if await toasts.show_with_button("“{title_of(shot)}” is taken.", "Undo", kind: :success) {
    await Server.studio.undo_take(session_id, shot.people, number)
  }
}
