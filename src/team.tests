// A small team in the middle of a round, for other files' scenes to start from.
import server/scenarios { TestClient }
import ./account { joined }
import ./records { Kind, Note, Outcome, PartIds, PartName }
import ./parts
import ./results
import ./rounds { latest_board, lead }

// Lee is the lead, and Ann and Bo are engineers.
pub data Team { lee: TestClient, ann: TestClient, bo: TestClient }

const usual_parts: List<(PartName, Kind)> = [
  ("Oslo", :office),
  ("Lima", :office),
  ("Pune", :office),
  ("Web", :client),
  ("Desktop", :client),
  ("East", :relay),
  ("West", :relay),
]

// Lists the usual parts, and opens round 1.
pub fn team_in_round() -> Team {
  team = Team { lee: lead("lee"), ann: joined("ann"), bo: joined("bo") }
  for (name, kind) in usual_parts { _ = team.lee.send(Server.parts.add(name, kind)) }
  team.lee.send(Server.rounds.open("Check"))
  team
}

// `names` has spaces between them, as in "Oslo Web East".
pub fn ids_of(client: TestClient, names: Str) -> PartIds {
  listed = client.send(Server.parts.list())
  ids = names.words().list().map(name => {
    copy (listed.first_where(part => part.details.name == name) else panic("no such part")).id
  })

  PartIds.of(ids) else panic("no names")
}

// Records a call in the latest round.
pub fn place(client: TestClient, outcome: Outcome, names: Str, note: Note = "") {
  round = latest_board(client).number
  _ = client.send(Server.results.record(round, ids_of(client, names), outcome, note))
}

// The names of the parts that have a standing in the latest round.
pub fn names_that_are(client: TestClient, standing: Str) -> Text {
  found = latest_board(client).parts.filter(part => part.standing.name == standing)
  found.map(part => part.name).join(" ")
}
