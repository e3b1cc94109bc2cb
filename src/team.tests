// A small team in the middle of a round, for other files' scenes to start from.
import server/scenarios { TestClient }
import ./account { joined }
import ./records { ChangeNote, Kind, Note, Outcome, PartIds, PartName }
import ./changes
import ./parts
import ./results
import ./rounds { latest_board, lead }

// Lee is the lead, and Ann and Bo are engineers.
pub data Team { lee: TestClient, ann: TestClient, bo: TestClient }

const usual_parts: List<(PartName, Kind)> = [
  ("Oslo", :office),
  ("Lima", :office),
  ("Pune", :office),
  ("Web", :client),
  ("Desktop", :client),
  ("East", :relay),
  ("West", :relay),
]

// Lists the usual parts, and opens round 1.
pub fn team_in_round(without: [Str] = []) -> Team {
  team = Team { lee: lead("lee"), ann: joined("ann"), bo: joined("bo") }
  for (name, kind) in usual_parts {
    if not without.has(name) { _ = team.lee.send(Server.parts.add(name, kind)) }
  }

  team.lee.send(Server.rounds.open("Check"))
  team
}

// `names` has spaces between them, as in "Oslo Web East".
pub fn ids_of(client: TestClient, names: Str) -> PartIds {
  listed = client.send(Server.parts.list())
  ids = names.words().list().map(name => {
    copy (listed.first_where(part => part.details.name == name) else panic("no such part")).id
  })

  PartIds.of(ids) else panic("no names")
}

// Records a call in the latest round.
pub fn place(client: TestClient, outcome: Outcome, names: Str, note: Note = "") {
  round = latest_board(client).number
  _ = client.send(Server.results.record(round, ids_of(client, names), outcome, note))
}

// Records a change in the latest round, after its latest call unless `after` says otherwise.
pub fn record_change(
  client: TestClient,
  name: Str,
  note: ChangeNote = "Restarted",
  after: Int? = none,
) {
  (shown, ids) = (latest_board(client), ids_of(client, name))
  _ = client.send(Server.changes.record(shown.number, ids[0], after else shown.calls.size, note))
}

// The names of the parts whose latest stretch has a standing in the latest round.
pub fn names_that_are(client: TestClient, standing: Str) -> Text {
  found = latest_board(client).stretches.filter(it => it.is_latest and it.standing.name == standing)
  found.map(part => part.name).join(" ")
}
