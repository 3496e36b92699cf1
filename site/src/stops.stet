// “Up next” can change while a shot is being posed. The next press of “Mark as taken” is then
// stopped, unless the change was the plain result of the photographer's own choice.
import calls
import ../../src/board { Board }
import ../../src/up_next_changes { UpNextChange }

// What this page knows of one session's “Up next”, whose versions the server numbers.
type Watch {
  showing: List<Int>?,         // who was in its shot when it was last drawn
  accounted_for: Int,          // the version that a press may mark
  latest: Int,                 // the highest that has been drawn, or has come in an answer
  is_displaced: Bool = false,  // whether their own tick has displaced the shot that was showing
}

// By session. This isn't in a view, so it lasts until the page is reloaded.
var watches = Map<Text, Watch>()

// Nothing can have been posed until a shot has been drawn, so that's when a watch begins.
pub fn note_drawn(session: Board) {
  (showing, version) = (copy session.up_next?.step.people, session.up_next_version)
  if edit @watches.get(session.summary.id) is some(watch) {
    watch.showing = showing
    watch.latest = max(watch.latest, version)
  } else if showing is not none {
    @watches[session.summary.id] = Watch { showing, accounted_for: version, latest: version }
  }
}

// For their own take, Undo, skip, pick, retake or putting back. It accounts for just what that call
// did, so a change from before it or after it still stops a press.
pub fn note_choice(session_id: Text, change: UpNextChange) {
  if edit @watches.get(session_id) is some(watch) {
    if watch.accounted_for == change.from { watch.accounted_for = change.to }
    watch.latest = max(watch.latest, change.to)
  }
}

// Makes the call for their own tick, untick, leaving out or counting in. A stop becomes due if that
// displaces the shot that was showing when they pressed.
pub fn stop_if_tick_displaces(session_id: Text, tick: fn() -> UpNextChange fails calls.CallError) {
  posed = copy @watches.get(session_id)?.showing
  change = await tick()
  note_choice(session_id, change)
  if posed is not none
      and change.displaced == posed
      and edit @watches.get(session_id) is some(watch) {
    watch.is_displaced = true
  }
}

pub fn is_due(session: Board) -> Bool {
  watch = @watches.get(session.summary.id) else return false

  // After Back, the screen may show an earlier version for a while.
  watch.is_displaced
    or watch.accounted_for != watch.latest
    or watch.accounted_for != session.up_next_version
}

// For a press that was stopped. Its warning answers for every change so far.
pub fn clear_by_warning(session: Board) {
  @watches.swap_remove(session.summary.id)
  note_drawn(session)
}

// Makes the call for a press that wasn't stopped, and clears a stop that its outcome makes
// needless.
pub fn clear_by_press(session_id: Text, press: fn() fails calls.CallError) {
  await press() catch error {
    // The server knew of a change before this page did, and its refusal is the stop. That answers
    // for what's drawn with it.
    if error.kind is :invalid {
      await next_draw()
      if edit @watches.get(session_id) is some(watch) {
        watch.accounted_for = watch.latest
        watch.is_displaced = false
      }
    }

    fail error
  }

  // A tick that was still on its way has done no harm, since the posed shot has been marked.
  if edit @watches.get(session_id) is some(watch) { watch.is_displaced = false }
}
