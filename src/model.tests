// Plays generated mornings on the real server and on a plain model, which is written from NOTES.md
// and shares no code with it. The proofs stop at the exports, so this also covers signing in, the
// wire and the disk.
import calls { Edit, Seen }
import server/scenarios { TestClient, kill, start }
import ./account { joined }
import ./board { Board }
import ./main { play }
import ./parts { Details }
import ./records { Outcome, PartIds, PartName }
import ./results
import ./rounds { latest_board, lead }

type Person = lee | ann | bo  // Lee is the lead.
type Slot = Int where 0 <= it < 4
type CallNumber = Int where 1 <= it <= 3

type Action =
  | good(Person, Slot, Slot)
  | bad(Person, Slot, Slot, Slot)
  | late_call(Person, Slot)
  | retract(Person, CallNumber)
  | close_or_open(Person)
  | rename(Person, Slot)
  | retire_or_restore(Person, Slot)
  | crash

type Actions = List<Action> where it.size <= 24

// ## The model

data ModelPart { id: Text, name: PartName, is_retired: Bool = false }
data ModelCall { by: Person, is_good: Bool, slots: List<Int>, is_retracted: Bool = false }
data ModelRound { calls: List<ModelCall> = [], parts_at_close: List<ModelPart>? = none }
data Model { parts: List<ModelPart>, rounds: List<ModelRound> }

fn ModelRound.calls_with(self, slot: Int, is_good: Bool) -> Int {
  @calls.count(it => not it.is_retracted and it.is_good == is_good and it.slots.has(slot))
}

fn ModelRound.uncleared(self, call: ModelCall) -> List<Int> {
  [0, 1, 2, 3].filter(slot => call.slots.has(slot) and @calls_with(slot, true) == 0)
}

fn ModelRound.standing(self, slot: Int) -> Str {
  if @calls_with(slot, true) > 0 { return "cleared" }
  if @calls_with(slot, false) == 0 { return "untried" }
  is_named = @calls.any(it => not it.is_retracted and not it.is_good and @uncleared(it) == [slot])
  if is_named { "cause" } else { "suspect" }
}

fn ModelRound.reading(self, call: ModelCall) -> Str {
  if call.is_retracted { return "retracted" }
  if call.is_good { return "good" }
  if @uncleared(call).is_empty() { "unexplained" } else { "explained" }
}

// A line for the round, for each part, for the ranking and for each call.
fn Model.describe(self, round: ModelRound) -> List<Text> {
  listed = round.parts_at_close else @parts
  var lines: List<Text> = ["closed: {round.parts_at_close is not none}"]
  for slot, part in listed {
    if part.is_retired and round.standing(slot) == "untried" { continue }
    lines.push("{part.name} {round.standing(slot)}")
  }

  ranked = [0, 1, 2, 3]
    .filter(slot => round.standing(slot) is "cause" | "suspect")
    .sorted_by(slot => (-round.calls_with(slot, false), round.standing(slot) == "suspect"))
  lines.push(ranked.map(slot => "{listed[slot].name} {round.calls_with(slot, false)}").join(", "))
  for i, call in round.calls {
    names = [0, 1, 2, 3].filter(slot => call.slots.has(slot)).map(slot => Text(listed[slot].name))
    lines.push("{i + 1} {call.by.name} {round.reading(call)} {names.join(" ")}")
  }

  lines
}

fn describe(board: Board) -> List<Text> {
  var lines: List<Text> = ["closed: {board.closed is not none}"]
  for part in board.parts { lines.push("{part.name} {part.standing.name}") }
  lines.push(board.ranking.map(part => "{part.name} {part.bad_calls.size}").join(", "))
  for call in board.calls {
    reading = match call.reading {
      :retracted => "retracted"
      :good => "good"
      :unexplained => "unexplained"
      :names(_) | :narrows(_) => "explained"
    }

    lines.push("{call.number} {call.by} {reading} {call.parts.map(it => it.name).join(" ")}")
  }

  lines
}

// ## Taking a step in both

fn Model.is_open(self, number: Int) -> Bool {
  @rounds.get(number - 1) is some(round) and round.parts_at_close is none
}

fn Model.record(edit self, client: TestClient, number: Int, call: ModelCall) {
  ids = PartIds.of(call.slots.map(slot => @parts[slot].id)) else panic("no parts")
  outcome: Outcome = if call.is_good { :good } else { :bad }
  is_allowed = @is_open(number) and call.slots.all(slot => not @parts[slot].is_retired)
  status = client.post_call(Server.results.record(number, ids, outcome, "")).status()
  expect status == if is_allowed { 200 } else { 400 }
  if is_allowed { @rounds[number - 1].calls.push(call) }
}

fn Model.retract(edit self, client: TestClient, by: Person, number: Int) {
  last = @rounds.size
  owner = @rounds[last - 1].calls.get(number - 1)?.by
  status = client.post_call(Server.results.retract(last, number)).status()
  expect status
    == if not @is_open(last) {
      400
    } else if owner is none {
      404
    } else if owner == by {
      200
    } else {
      403
    }

  if status == 200 { @rounds[last - 1].calls[number - 1].is_retracted = true }
}

fn Model.close_or_open(edit self, client: TestClient, by: Person) {
  last = @rounds.size
  reply = if @is_open(last) {
    client.post_call(Server.rounds.close(Seen.of(latest_board(client).tally), ""))
  } else {
    client.post_call(Server.rounds.open("Check"))
  }

  expect reply.status() == if by is :lee { 200 } else { 403 }
  if by is not :lee { return }
  if @is_open(last) {
    @rounds[last - 1].parts_at_close = @parts
  } else {
    @rounds.push(ModelRound {})
  }
}

fn Model.change_part(edit self, client: TestClient, by: Person, slot: Int, changed: ModelPart) {
  change = Edit.of(details_of(@parts[slot]), details_of(changed))
  status = client.post_call(Server.parts.update(changed.id, change)).status()
  is_held = @is_open(@rounds.size) and @rounds[@rounds.size - 1].standing(slot) != "untried"
  is_refused = is_held and changed.name != @parts[slot].name
  expect status == if by is not :lee { 403 } else if is_refused { 400 } else { 200 }
  if status == 200 { @parts[slot] = changed }
}

fn details_of(part: ModelPart) -> Details {
  Details { name: part.name, kind: :other, is_retired: part.is_retired }
}

fn Model.take_step(edit self, clients: [TestClient], action: Action) {
  last = @rounds.size
  match action {
    :good(by, a, b) =>
      @record(clients[Int(by)], last, ModelCall { by, is_good: true, slots: [a, b] })
    :bad(by, a, b, c) =>
      @record(clients[Int(by)], last, ModelCall { by, is_good: false, slots: [a, b, c] })
    :late_call(by, a) => @record(clients[Int(by)], 1, ModelCall { by, is_good: false, slots: [a] })
    :retract(by, number) => @retract(clients[Int(by)], by, number)
    :close_or_open(by) => @close_or_open(clients[Int(by)], by)
    :rename(by, slot) => {
      // Its first letter stays, and with it its place in the list.
      name = PartName.of("{@parts[slot].name}+") else panic("too long")
      renamed = ModelPart { ..@parts[slot], name }
      @change_part(clients[Int(by)], by, slot, renamed)
    }
    :retire_or_restore(by, slot) => {
      changed = ModelPart { ..@parts[slot], is_retired: not @parts[slot].is_retired }
      @change_part(clients[Int(by)], by, slot, changed)
    }
    :crash => {
      kill()
      start([])
    }
  }
}

test "every round's board agrees with a plain model" (actions: Actions) with scenarios {
  set_time_limit(5m)
  play(() => {
    clients = [lead("lee"), joined("ann"), joined("bo")]
    names: List<PartName> = ["A", "B", "C", "D"]
    added =
      names.map(name => ModelPart { id: clients[1].send(Server.parts.add(name, :other)).id, name })
    clients[0].send(Server.rounds.open("Check"))

    var model = Model { parts: added, rounds: [ModelRound {}] }
    for action in actions {
      model.take_step(clients, action)
      for i, round in model.rounds {
        expect describe(clients[2].send(Server.board.numbered(i + 1))) == model.describe(round)
      }
    }
  })
}
