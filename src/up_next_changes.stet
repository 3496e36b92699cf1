// Counting the changes to “Up next”. A page can't do that by watching, since it may be on another
// screen or offline, and may get someone else's change together with the answer to its own.
import ./board { Shot }
import ./lineup { Lineup }
import ./order
import ./state { Sitting }

// What one call did to “Up next”, whose version went `from` one number `to` another, or the same.
// `displaced` is who was in its shot, if that now has other people or there's none.
pub data UpNextChange { from: Int, to: Int, displaced: List<Int>? }

pub fn next_shot(family: Lineup) -> Shot? {
  order.next(family).map(people => board.shot(family, people))
}

// Call this after a change to the sitting's lineup. `was` is its next shot from before that.
pub fn record(edit sitting: Sitting, was: Shot?) -> UpNextChange {
  claim identical(sitting, Sitting { ..old sitting, up_next_version: result.to })

  (from, now) = (sitting.up_next_version, next_shot(sitting.lineup))
  if now != was { sitting.up_next_version += 1 }
  displaced = if now?.people != was?.people { was?.people } else { none }
  UpNextChange { from, to: sitting.up_next_version, displaced }
}
