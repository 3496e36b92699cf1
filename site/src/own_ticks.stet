// The photographer's own tick can change “Up next” while a shot is being posed. `calls.deciding_on`
// only notices other people's changes, so this stops the next press of “Mark as taken” for those.
// Leaving someone out, or counting them in, is treated as a tick.
import calls
import ../../src/board { Board }
import ../../src/studio

// The sessions whose next press is to be stopped. This outlasts a look at another screen.
var disturbed = Set<Text>()

pub helper watching_ticks(session: Board) {
  pub var stopped_count = 0

  live showing = session.up_next?.step.people
  live unanswered = Server.studio.set_here.pending.map(call => call.number)

  live recasting = Server.studio.leave_out.pending.map(call => call.number)
    + Server.studio.count_in.pending.map(call => call.number)

  var was_showing: List<Int>? = none
  var were_unanswered = List<Int>()
  var were_recasting = List<Int>()

  // A tick stops being pending just as the screen shows what it did.
  task watch {
    restart on @showing, @unanswered, @recasting

    is_answered = @were_unanswered.any(number => not @unanswered.has(number))
    if is_answered and @was_showing is some(people) and is_displaced(session, people) {
      @disturbed.add(session.summary.id)
    }

    // Unlike a tick, these can leave the shot that was showing marked as taken or skipped.
    is_recast = @were_recasting.any(number => not @recasting.has(number))
    if is_recast and @was_showing is not none and @was_showing != @showing {
      @disturbed.add(session.summary.id)
    }

    @was_showing = @showing
    @were_unanswered = @unanswered
    @were_recasting = @recasting
  }

  pub fn check_undisturbed() {
    if not @disturbed.has(session.summary.id) { return }
    @disturbed.swap_remove(session.summary.id)
    @stopped_count += 1
    fail calls.invalid(
      "That wasn't saved, because “Up next” has changed. Please check it and try again."
    )
  }
}

// On a slow connection, the answer to a take or a skip can come together with a tick's.
fn is_displaced(session: Board, people: [Int]) -> Bool {
  session.up_next?.step.people != people
    and not session.shots.any(shot => shot.people == people and shot.progress is not :wanted)
}
