// A session for a scene to play in, and the families that scenes use.
import calls { Seen }
import time
import server/scenarios { TestClient }
import ./account { joined }
import ./board { Board, Shot }
import ./booking { Title }
import ./forecast { Forecast }
import ./lineup { Profile }
import ./relatives
import ./requests { Wish }
import ./sittings { booked, photographer }
import ./studio

// Ann is the customer, and Pat is the photographer.
pub data Scene { ann: TestClient, pat: TestClient, id: Text }

// The relatives have the ids from 1 up, and those in `here` are ticked off. There are no requests.
pub fn Scene.new(
  family: [Profile],
  here: [Int],
  customer: Str = "ann",
  title: Title = "Reunion",
) -> Scene {
  ann = joined(customer)
  id = booked(ann, title)
  scene = Scene { ann, pat: photographer(), id }
  for profile in family { _ = scene.ann.send(Server.relatives.add(id, profile)) }
  for relative_id in here {
    _ = scene.pat.send(Server.studio.set_here(id, relative_id, true))
  }

  scene
}

pub fn Scene.ask_for(self, title: Title, people: List<Int>) {
  _ = @ann.send(Server.requests.add(@id, Wish { title, people }))
}

pub fn Scene.board(self) -> Board { @ann.send(Server.board.get(@id)) }

pub fn Scene.forecast_without(self, relative_id: Int) -> Seen<Forecast> {
  Seen.of(@pat.send(Server.studio.forecast_without(@id, relative_id)))
}

pub fn shot_of(shown: Board, people: [Int]) -> Shot {
  shown.shots.first_where(it => it.people == people) else panic("no such shot")
}

// ## Min, Joon and Nana

pub const min_id = 1
pub const joon_id = 2
pub const nana_id = 3

// They're all here. The only shot is of Min and Joon, so Nana is free to go.
pub fn twins_and_nana() -> Scene {
  family = [Profile { name: "Min" }, Profile { name: "Joon" }, Profile { name: "Nana" }]
  scene = Scene(family, here: [min_id, joon_id, nana_id])
  scene.ask_for("The twins", [min_id, joon_id])
  scene
}

// ## Ada, Ben, Cy and Dee

pub const ada_id = 1
pub const ben_id = 2
pub const cy_id = 3
pub const dee_id = 4

// They're all here, and there are no requests yet.
pub fn lees_and_wus() -> Scene {
  family = [
    Profile { name: "Ada", household: "The Lees" },
    Profile { name: "Ben", household: "The Lees" },
    Profile { name: "Cy", household: "The Wus" },
  ]

  Scene(family, here: [ada_id, ben_id, cy_id])
}

// He is listed late.
pub const kai: Profile = Profile { name: "Kai", household: "The Lees" }

// They have no household, and there are no requests yet.
pub fn four_relatives(here: [Int] = [ada_id, ben_id, cy_id, dee_id]) -> Scene {
  dee = Profile { name: "Dee", leaves_at: time.TimeOfDay.parse("10:20") }
  Scene([Profile { name: "Ada" }, Profile { name: "Ben" }, Profile { name: "Cy" }, dee], here)
}

pub fn four_requests() -> Scene {
  scene = four_relatives()
  scene.ask_for("First", [cy_id])
  scene.ask_for("Second", [ada_id, ben_id])
  scene.ask_for("Third", [ada_id, ben_id, dee_id])
  scene.ask_for("Fourth", [dee_id])
  scene
}
