// Plays generated mornings on the real server and on a plain model, which is written from NOTES.md
// and shares no code with it. The proofs stop at the exports, so this also covers signing in, the
// wire and the disk.
import calls { Edit, Seen }
import extra/data_table { Query }
import server/scenarios { TestClient, kill, start }
import ./account { UserName }
import ./board { Board, BoardStretch, open_board }
import ./changes
import ./history
import ./main { play }
import ./parts { Details }
import ./records { Call, Change, Outcome, Part, PartIds, PartName, Signature }
import ./results
import ./rounds
import ./team { become, engineer, latest_board, lead }

type Person = lee | ann | bo  // Lee is the lead.
type Slot = Int where 0 <= it < 4
type CallsAgo = Int where -1 <= it <= 2  // -1 is a call that hasn't been recorded.
type CallNumber = Int where 1 <= it <= 3

type Action =
  | good(Person, Slot, Slot)
  | bad(Person, Slot, Slot, Slot)
  | late_call(Person, Slot)
  | retract(Person, CallNumber)
  | change(Person, Slot, CallsAgo)
  | retract_change(Person, CallNumber)
  | close_or_open(Person)
  | rename(Person, Slot)
  | retire_or_restore(Person, Slot)
  | change_own_name(Person)
  | crash

type Actions = List<Action> where it.size <= 24

// ## The model

data ModelPart { id: Text, name: PartName, is_retired: Bool = false }
data ModelCall { by: Person, is_good: Bool, slots: List<Int>, is_retracted: Bool = false }
data ModelChange { by: Person, slot: Int, after: Int, is_retracted: Bool = false }

data ModelRound {
  calls: List<ModelCall> = [],
  changes: List<ModelChange> = [],
  parts_at_close: List<ModelPart>? = none,
  names_at_close: List<Text>? = none,
}

data Model {
  parts: List<ModelPart>,
  rounds: List<ModelRound>,
  names: List<Text> = ["lee", "ann", "bo"],  // by Person
}

// A part, when it had been changed this many times.
data Version { slot: Int, changes: Int }

fn ModelRound.version_at(self, slot: Int, number: Int) -> Version {
  changes = @changes.count(it => not it.is_retracted and it.slot == slot and it.after < number)
  Version { slot, changes }
}

fn ModelRound.latest(self, slot: Int) -> Version { @version_at(slot, @calls.size + 1) }

fn ModelRound.versions(self, slot: Int) -> List<Version> {
  List.filled_by(@latest(slot).changes + 1, changes => Version { slot, changes })
}

fn ModelRound.used_by(self, number: Int) -> List<Version> {
  slots = [0, 1, 2, 3].filter(slot => @calls[number - 1].slots.has(slot))
  slots.map(slot => @version_at(slot, number))
}

fn ModelRound.calls_with(self, version: Version, is_good: Bool) -> List<Int> {
  List.filled_by(@calls.size, i => i + 1).filter(number => {
    call = @calls[number - 1]
    not call.is_retracted and call.is_good == is_good and @used_by(number).has(version)
  })
}

fn ModelRound.uncleared(self, number: Int) -> List<Version> {
  @used_by(number).filter(version => @calls_with(version, true).is_empty())
}

fn ModelRound.standing(self, version: Version) -> Str {
  if not @calls_with(version, true).is_empty() { return "cleared" }
  bad_calls = @calls_with(version, false)
  if bad_calls.is_empty() { return "untried" }
  if bad_calls.any(number => @uncleared(number) == [version]) { "cause" } else { "suspect" }
}

fn ModelRound.reading(self, number: Int) -> Str {
  if @calls[number - 1].is_retracted { return "retracted" }
  if @calls[number - 1].is_good { return "good" }
  if @uncleared(number).is_empty() { "unexplained" } else { "explained" }
}

fn ModelRound.ranked(self) -> List<Version> {
  [0, 1, 2, 3]
    .flat_map(slot => @versions(slot))
    .filter(it => @standing(it) is "cause" | "suspect")
    .sorted_by(it => (-@calls_with(it, false).size, @standing(it) == "suspect"))
}

fn ModelRound.sequel(self, slot: Int) -> Str {
  latest = @latest(slot)
  if not @versions(slot).any(it => it != latest and @standing(it) == "cause") { return "" }
  is_in_unexplained = @calls_with(latest, false).any(number => @reading(number) == "unexplained")
  match @standing(latest) {
    "cleared" if not is_in_unexplained => "fixed"
    "cause" => "still failing"
    "untried" => "not tried since"
    else => "in doubt"
  }
}

fn ModelRound.left_to_explain(self) -> Int {
  List.filled_by(@calls.size, i => i + 1).count(number => {
    @reading(number) is "explained" | "unexplained"
      and not @used_by(number).any(it => @standing(it) == "cause")
  })
}

fn ModelRound.square(self, slot: Int) -> Str {
  if @versions(slot).any(it => @standing(it) == "cause") { return "cause" }
  if @versions(slot).any(it => @standing(it) == "suspect") { return "suspect" }
  @standing(@latest(slot))
}

fn ModelRound.describe_version(self, name: Str, version: Version) -> Text {
  (good, bad) = (@calls_with(version, true), @calls_with(version, false))
  "{name} {version == @latest(version.slot)} {@standing(version)} {numbers(good)} {numbers(bad)}"
}

fn describe_stretch(part: BoardStretch) -> Text {
  (good, bad) = (numbers(part.good_calls), numbers(part.bad_calls))
  "{part.name} {part.is_latest} {part.standing.name} {good} {bad}"
}

fn numbers(listed: [Int]) -> Text { "({listed.map(number => "{number}").join(" ")})" }

// A line for the round, for each stretch, for the ranking, and for each cause, change and call.
fn Model.describe(self, round: ModelRound) -> List<Text> {
  listed = round.parts_at_close else @parts
  names = round.names_at_close else @names
  closer = if round.parts_at_close is none { "nobody" } else { names[0] }
  var lines: List<Text> = ["opened by {names[0]}, closed by {closer}"]
  for slot, part in listed {
    for version in round.versions(slot) {
      can_be_tried = not part.is_retired and version == round.latest(slot)
      if round.standing(version) == "untried" and not can_be_tried { continue }
      lines.push(round.describe_version(part.name, version))
    }
  }

  lines.push(round.ranked().map(it => round.describe_version(listed[it.slot].name, it)).join(", "))
  for slot in Set.of(
    round.ranked().filter(it => round.standing(it) == "cause").map(it => it.slot)
  ) {
    lines.push("cause: {listed[slot].name} {round.sequel(slot)}")
  }

  for change in round.changes {
    lines.push(
      "{listed[change.slot].name} {change.after} {names[Int(change.by)]} {change.is_retracted}"
    )
  }

  for i, call in round.calls {
    used = round.used_by(i + 1).map(it => "{listed[it.slot].name} {round.standing(it)}")
    lines.push("{i + 1} {names[Int(call.by)]} {round.reading(i + 1)} {used.join(" ")}")
  }

  lines
}

fn describe(board: Board) -> List<Text> {
  var lines: List<Text> = [
    "opened by {board.opened_by}, closed by {board.closed?.by else "nobody"}",
  ]
  for part in board.stretches { lines.push(describe_stretch(part)) }
  lines.push(board.ranking.map(describe_stretch).join(", "))
  for cause in board.causes {
    lines.push("cause: {cause.name} {cause.sequel?.words else ""}")
  }

  for change in board.changes {
    lines.push("{change.name} {change.after} {change.by} {change.is_retracted}")
  }

  for call in board.calls {
    reading = match call.reading {
      :retracted => "retracted"
      :good => "good"
      :unexplained => "unexplained"
      :names(_) | :narrows(_) => "explained"
    }

    used = call.parts.map(it => "{it.name} {it.standing.name}")
    lines.push("{call.number} {call.by} {reading} {used.join(" ")}")
  }

  lines
}

// ## Taking a step in both

fn Model.is_open(self, number: Int) -> Bool {
  @rounds.get(number - 1) is some(round) and round.parts_at_close is none
}

fn Model.record(edit self, client: TestClient, number: Int, call: ModelCall) {
  ids = PartIds.of(call.slots.map(slot => @parts[slot].id)) else panic("no parts")
  outcome: Outcome = if call.is_good { :good } else { :bad }
  is_allowed = @is_open(number) and call.slots.all(slot => not @parts[slot].is_retired)
  status = client.post_call(Server.results.record(number, ids, outcome, "")).status()
  expect status == if is_allowed { 200 } else { 400 }
  if is_allowed { @rounds[number - 1].calls.push(call) }
}

fn Model.retract(edit self, client: TestClient, by: Person, number: Int) {
  last = @rounds.size
  owner = @rounds[last - 1].calls.get(number - 1)?.by
  status = client.post_call(Server.results.retract(last, number)).status()
  expect status == @retraction_status(by, owner)
  if status == 200 { @rounds[last - 1].calls[number - 1].is_retracted = true }
}

fn Model.retraction_status(self, by: Person, owner: Person?) -> Int {
  if not @is_open(@rounds.size) { return 400 }
  if owner is none { return 404 }
  if owner == by { 200 } else { 403 }
}

fn Model.record_change(edit self, client: TestClient, change: ModelChange) {
  (last, part) = (@rounds.size, copy @parts[change.slot])
  is_allowed =
    @is_open(last) and not part.is_retired and 0 <= change.after <= @rounds[last - 1].calls.size
  status = client.post_call(Server.changes.record(last, part.id, change.after, "Done")).status()
  expect status == if is_allowed { 200 } else { 400 }
  if is_allowed { @rounds[last - 1].changes.push(change) }
}

fn Model.retract_change(edit self, client: TestClient, by: Person, number: Int) {
  last = @rounds.size
  owner = @rounds[last - 1].changes.get(number - 1)?.by
  status = client.post_call(Server.changes.retract(last, number)).status()
  expect status == @retraction_status(by, owner)
  if status == 200 { @rounds[last - 1].changes[number - 1].is_retracted = true }
}

fn Model.close_or_open(edit self, client: TestClient, by: Person) {
  last = @rounds.size
  reply = if @is_open(last) {
    client.post_call(Server.rounds.close(Seen.of(latest_board(client).tally), ""))
  } else {
    client.post_call(Server.rounds.open("Check"))
  }

  expect reply.status() == if by is :lee { 200 } else { 403 }
  if by is not :lee { return }
  if @is_open(last) {
    @rounds[last - 1].parts_at_close = @parts
    @rounds[last - 1].names_at_close = @names
  } else {
    @rounds.push(ModelRound {})
  }
}

fn Model.change_part(edit self, client: TestClient, by: Person, slot: Int, changed: ModelPart) {
  change = Edit.of(details_of(@parts[slot]), details_of(changed))
  status = client.post_call(Server.parts.update(changed.id, change)).status()
  round = @rounds[@rounds.size - 1]
  is_used = round.latest(slot).changes > 0 or round.standing(round.latest(slot)) != "untried"
  is_held = @is_open(@rounds.size) and is_used
  is_refused = is_held and changed.name != @parts[slot].name
  expect status == if by is not :lee { 403 } else if is_refused { 400 } else { 200 }
  if status == 200 { @parts[slot] = changed }
}

fn details_of(part: ModelPart) -> Details {
  Details { name: part.name, kind: :other, is_retired: part.is_retired }
}

fn Model.take_step(edit self, clients: [TestClient], action: Action) {
  last = @rounds.size
  match action {
    :good(by, a, b) =>
      @record(clients[Int(by)], last, ModelCall { by, is_good: true, slots: [a, b] })
    :bad(by, a, b, c) =>
      @record(clients[Int(by)], last, ModelCall { by, is_good: false, slots: [a, b, c] })
    :late_call(by, a) => @record(clients[Int(by)], 1, ModelCall { by, is_good: false, slots: [a] })
    :retract(by, number) => @retract(clients[Int(by)], by, number)
    :change(by, slot, calls_ago) => {
      after = @rounds[last - 1].calls.size - calls_ago
      @record_change(clients[Int(by)], ModelChange { by, slot, after })
    }
    :retract_change(by, number) => @retract_change(clients[Int(by)], by, number)
    :close_or_open(by) => @close_or_open(clients[Int(by)], by)
    :rename(by, slot) => {
      // Its first letter stays, and with it its place in the list.
      name = PartName.of("{@parts[slot].name}+") else panic("too long")
      renamed = ModelPart { ..@parts[slot], name }
      @change_part(clients[Int(by)], by, slot, renamed)
    }
    :retire_or_restore(by, slot) => {
      changed = ModelPart { ..@parts[slot], is_retired: not @parts[slot].is_retired }
      @change_part(clients[Int(by)], by, slot, changed)
    }
    :change_own_name(by) => {
      @names[Int(by)] += "+"
      become(clients[Int(by)], UserName(@names[Int(by)]))
    }
    :crash => {
      kill()
      start([])
    }
  }
}

test "every round's board agrees with a plain model" (actions: Actions) with scenarios {
  set_time_limit(5m)
  play(() => {
    clients = [lead("lee"), engineer("ann"), engineer("bo")]
    names: List<PartName> = ["A", "B", "C", "D"]
    added =
      names.map(name => ModelPart { id: clients[1].send(Server.parts.add(name, :other)).id, name })
    clients[0].send(Server.rounds.open("Check"))

    var model = Model { parts: added, rounds: [ModelRound {}] }
    for action in actions {
      model.take_step(clients, action)
      for i, round in model.rounds {
        expect describe(clients[2].send(Server.board.numbered(i + 1))) == model.describe(round)
      }

      summaries = clients[2].send(Server.history.rounds(Query {})).rows.reversed()
      expect summaries.map(it => it.left_to_explain) == model.rounds.map(it => it.left_to_explain())

      round = model.rounds[model.rounds.size - 1]
      squares = clients[2].send(Server.history.recent()).last()?.standings else panic("no round")
      for slot, part in round.parts_at_close else model.parts {
        has_none = part.is_retired and round.square(slot) == "untried"
        expect (squares.get(part.id)?.name else "")
          == if has_none { "" } else { round.square(slot) }
      }
    }
  })
}

// ## The reasoning alone
// With no server to start, this tries many more rounds.

type Place = Int where 0 <= it <= 8
data DrawnCall { first: Slot, second: Slot, is_good: Bool, is_retracted: Bool }
data DrawnChange { slot: Slot, after: Place, is_retracted: Bool }
type DrawnCalls = List<DrawnCall> where it.size <= 12
type DrawnChanges = List<DrawnChange> where it.size <= 6

test "any round's findings agree with the model" (calls: DrawnCalls, changes: DrawnChanges) {
  names: List<PartName> = ["A", "B", "C", "D"]
  signature = Signature { name: "ann", at: Moment.epoch() }
  var round = ModelRound {}, saved_calls = List<Call>(), saved_changes = List<Change>()
  for i, DrawnCall { first, second, is_good, is_retracted } in calls {
    round.calls.push(ModelCall { by: :ann, is_good, slots: [first, second], is_retracted })
    parts = PartIds(if first == second { ["{first}"] } else { ["{first}", "{second}"] })
    outcome: Outcome = if is_good { :good } else { :bad }
    saved_calls.push(Call { number: i + 1, outcome, parts, note: "", signature, is_retracted })
  }

  for i, change in changes {
    (after, is_retracted) = (min(change.after, calls.size), change.is_retracted)
    round.changes.push(ModelChange { by: :ann, slot: change.slot, after, is_retracted })
    part = "{change.slot}"
    saved_changes.push(Change { number: i + 1, part, after, note: "Done", signature, is_retracted })
  }

  listed = List.filled_by(4, slot => Part { id: "{slot}", name: names[slot], kind: :other })
  model = Model { parts: listed.map(it => ModelPart { id: it.id, name: it.name }), rounds: [] }
  expect describe(open_board(listed, saved_calls, saved_changes)) == model.describe(round)
}
