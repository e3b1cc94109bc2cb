// The helpers with which scenes act on the server. Those that use the page are in screens.tests.
//
// `Server.FILE.NAME(…)` makes the call that the page would. A client's `send` sends it and returns
// the result, or fails as it would on the page. `post_call` returns the whole reply.
import calls { Edit, Seen }
import server/backend
import server/saved_state
import server/scenarios {
  Checkpoint, TestClient, anonymous, as_user, becomes_true, checkpoint, last_as_reply,
}
import ./account { OwnName, UserName }
import ./board { Board }
import ./changes
import ./parts { Details, ListedPart }
import ./people
import ./records { ChangeNote, Kind, Note, Outcome, PartIds, PartName }
import ./reset
import ./results
import ./roles { Role }
import ./rounds
import ./state { State }

// ## A team in the middle of a round

// Lee is the lead, and Ann and Bo are engineers.
pub data Team { lee: TestClient, ann: TestClient, bo: TestClient }

const usual_parts: List<(PartName, Kind)> = [
  ("Oslo", :office),
  ("Lima", :office),
  ("Pune", :office),
  ("Web", :client),
  ("Desktop", :client),
  ("East", :relay),
  ("West", :relay),
]

// Lists the usual parts, and opens round 1.
pub fn team_in_round(without: [Str] = []) -> Team {
  team = Team { lee: lead("lee"), ann: engineer("ann"), bo: engineer("bo") }
  for (name, kind) in usual_parts {
    if not without.has(name) { _ = team.lee.send(Server.parts.add(name, kind)) }
  }

  team.lee.send(Server.rounds.open("Check"))
  team
}

// ## Accounts and invitations

// The settings in `play` add an admin, who is `signed_in("admin")`.
pub fn signed_in(name: Str) -> TestClient {
  signing_in = Server.account.sign_in("{name}@example.com", "a-password")
  as_user(name).with_login(anonymous().post_call(signing_in))
}

// Returns someone whom the admin has invited, and their account's id.
pub fn invited(name: Str, role: Role = :engineer) -> (TestClient, Text) {
  admin = signed_in("admin")
  accept(send_invitation(admin, name, role))
  (signed_in(name), id_of(admin, name))
}

pub fn engineer(name: Str) -> TestClient { invited(name).0 }

pub fn lead(name: Str) -> TestClient { invited(name, :lead).0 }

// Returns the code that's mailed.
pub fn send_invitation(staff: TestClient, name: Str, role: Role = :engineer) -> Text {
  since = checkpoint()
  staff.send(Server.people.invite(name, "{name}@example.com", role))
  mailed_code(name, since)
}

// Returns the code in the newest mail to them, which starts with a link that ends in it.
pub fn mailed_code(name: Str, since: Checkpoint) -> Text {
  to_them: Text = "MAIL {name.lower_ascii()}@example.com"
  expect becomes_true(20s, () => not since.outgoing_calls(to_them).is_empty())
  line = copy last_as_reply(since.outgoing_calls(to_them)).body.lines()[0]
  Text(line.cut('#').1 else panic("no link"))
}

pub fn accept(code: Str) {
  anonymous().send(Server.reset.set_password(code, "a-password"))
}

pub fn id_of(staff: TestClient, name: Str) -> Text {
  everyone = staff.send(Server.people.list())
  copy (everyone.first_where(it => it.email == "{name}@example.com") else panic("not listed")).id
}

pub fn names_on_list(staff: TestClient) -> List<Text> {
  staff.send(Server.people.list()).map(it => it.name).sorted()
}

// ## People's names

pub fn renaming(client: TestClient, name: UserName) -> Edit<OwnName> {
  Edit.of(client.send(Server.account.own_name()), OwnName { name })
}

pub fn become(client: TestClient, name: UserName) {
  _ = client.send(Server.account.rename(renaming(client, name)))
}

pub fn taken_by(name: Str) -> Text {
  "Someone on the list is already called {name}. Add a surname or an initial."
}

// Returns whether it was accepted. It mustn't be left to the store's rules to refuse it.
pub fn try_name(edit db: State, id: Str, name: UserName) -> Bool {
  user = backend.fake_user(id)
  var tx = saved_state.fake_tx(id, Moment.epoch())
  (before, change) = (copy db, Edit.of(account.own_name(user, db), OwnName { name }))
  _ = account.rename(user, edit db, edit tx, change) catch _ { return false }
  saved_state.run_rules(before, db, edit tx)
  expect tx.broken_rule is none
  true
}

// ## Parts

pub fn listed_part(client: TestClient, name: Str) -> ListedPart {
  client.send(Server.parts.list()).first_where(it => it.details.name == name)
    else panic("no such part")
}

// `names` has spaces between them, as in "Oslo Web East".
pub fn ids_of(client: TestClient, names: Str) -> PartIds {
  listed = client.send(Server.parts.list())
  ids = names.words().list().map(name => {
    copy (listed.first_where(part => part.details.name == name) else panic("no such part")).id
  })

  PartIds.of(ids) else panic("no names")
}

pub fn edit_part(client: TestClient, name: Str, new_name: PartName, is_retired: Bool = false) {
  part = listed_part(client, name)
  edited = Details { ..part.details, name: new_name, is_retired }
  _ = client.send(Server.parts.update(part.id, Edit.of(part.details, edited)))
}

// ## Rounds, calls and changes

pub fn latest_board(client: TestClient) -> Board {
  client.send(Server.board.latest()) else panic("no round has been opened")
}

pub fn close_latest(client: TestClient, conclusion: Note = "") {
  client.send(Server.rounds.close(Seen.of(latest_board(client).tally), conclusion))
}

// Records a call in the latest round.
pub fn place(client: TestClient, outcome: Outcome, names: Str, note: Note = "") {
  round = latest_board(client).number
  _ = client.send(Server.results.record(round, ids_of(client, names), outcome, note))
}

// Records a change in the latest round, after its latest call unless `after` says otherwise.
pub fn record_change(
  client: TestClient,
  name: Str,
  note: ChangeNote = "Restarted",
  after: Int? = none,
) {
  (shown, ids) = (latest_board(client), ids_of(client, name))
  _ = client.send(Server.changes.record(shown.number, ids[0], after else shown.calls.size, note))
}

// The names of the parts whose latest stretch has a standing in the latest round.
pub fn names_that_are(client: TestClient, standing: Str) -> Text {
  found = latest_board(client).stretches.filter(it => it.is_latest and it.standing.name == standing)
  found.map(part => part.name).join(" ")
}
