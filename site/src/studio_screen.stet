// The screen for the day itself. The customer sees what the photographer does, without the buttons.
import locale
import ../../src/board { Board }
import ./arrivals { Arrivals }
import ./free_to_go { FreeToGo }
import ./layout { Shell }
import ./names { names_of }
import ./session_header { SessionHeader }
import ./shot_queue { ShotQueue }
import ./stage { Stage }

view StudioScreen(id: Text) at "/sessions/{id}/studio" in Shell {
  live session = await Server.board.get(id)

  <SessionHeader session={@session} screen={:studio}/>
  <div class="studio">
    <div class="stack">
      <Stage session={@session}/>
      <HeldUpLeavers session={@session}/>
      <FreeToGo session={@session}/>
    </div>
    <Arrivals session={@session}/>
    <ShotQueue session={@session}/>
  </div>
}

// An early leaver can't go first while their shots are missing someone, so say whom to chase.
view HeldUpLeavers(session: Board) {
  for person in session.people.values() if person.presence is :here {
    leaves_at = person.profile.leaves_at else continue
    theirs = session.steps.filter(step => step.people.has(person.id))
    missing = Set.of(theirs.flat_map(step => step.missing)).keys()
    if missing.is_empty() { continue }
    <p class="alert warning">
      "{person.profile.name} leaves at {locale.time(leaves_at)}, "
      "and is waiting for {names_of(session, missing)}."
    </p>
  }
}
