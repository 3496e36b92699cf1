// Where the customer lists her relatives and the photographs that she wants.
import ../../src/board
import ./family_list { FamilyList }
import ./layout { Shell }
import ./photograph_list { PhotographList }
import ./session_header { SessionHeader }

view PlanScreen(id: Text) at "/sessions/{id}" in Shell {
  live session = await Server.board.get(id)

  <SessionHeader session={@session} screen={:plan}/>
  <div class="plan">
    <FamilyList session={@session}/>
    <PhotographList session={@session}/>
  </div>
}
