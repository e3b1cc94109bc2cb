// These tests break each rule in `State.rules` on purpose. The mutations never do, so nothing else
// would notice if a rule were weakened or removed.
import ./records { Closing, Signature }

const oslo = Part { id: "oslo", name: "Oslo", kind: :office }
const signature = Signature { name: "Someone", at: Moment.epoch() }
const bad_call = Call { number: 1, outcome: :bad, parts: ["oslo"], note: "", signature }
const retracted_call = Call { ..bad_call, is_retracted: true }

fn open_round(number: Int) -> Round { Round { number, title: "Check", opening: signature } }

fn closed_round(number: Int) -> Round {
  Round { ..open_round(number), closing: Closing { signature, conclusion: "", parts: [oslo] } }
}

// Round 1 is closed and round 2 is open. Ann has a call in each, and has retracted a second one.
fn sample_state() -> State {
  var sample = State {}
  sample.parts.insert("oslo", oslo)
  sample.rounds.insert(1, closed_round(1))
  sample.rounds.insert(2, open_round(2))
  for round in [1, 2] { sample.calls.insert((round, 1), Private("ann", bad_call)) }
  sample.calls.insert((2, 2), Private("ann", retracted_call))
  sample
}

// Returns whether the rules let someone make this edit to the sample. Lee is a lead, and everyone
// else is an engineer.
fn is_allowed(user_id: Str, make_edit: fn(edit State)) -> Bool {
  is_allowed_from(sample_state(), user_id, make_edit)
}

fn is_allowed_from(before: State, user_id: Str, make_edit: fn(edit State)) -> Bool {
  role = if user_id == "lee" { Role.lead } else { Role.engineer }
  var after = copy before, tx = saved_state.fake_tx(user_id, Moment.epoch(), role.rank())
  make_edit(edit after)
  saved_state.run_rules(before, after, edit tx)
  tx.broken_rule is none
}

test "only a lead can set someone else's name" {
  expect is_allowed(each("ann", "lee"), db => db.names.put("ann", "Ann"))
  expect not is_allowed("bo", db => db.names.put("ann", "Ann"))
}

test "only a lead changes a part, and none is erased" {
  expect is_allowed("ann", db => db.parts.put("web", Part {
    id: "web",
    name: "Web",
    kind: :client,
  }))

  retired = Part { ..oslo, is_retired: true }
  expect is_allowed("lee", db => db.parts.put("oslo", retired))
  expect not is_allowed("ann", db => db.parts.put("oslo", retired))
  expect not is_allowed("lee", db => db.parts.remove("oslo"))
}

test "only a lead opens or closes a round" {
  expect is_allowed_from(State {}, "lee", db => db.rounds.put(1, open_round(1)))
  expect not is_allowed_from(State {}, "ann", db => db.rounds.put(1, open_round(1)))
  expect is_allowed("lee", db => db.rounds.put(2, closed_round(2)))
  expect not is_allowed("ann", db => db.rounds.put(2, closed_round(2)))
}

test "a round opens once the last has closed, and isn't erased" {
  number = each(0, 3, 4)
  expect not is_allowed("lee", db => db.rounds.put(number, open_round(number)))
  expect not is_allowed("lee", db => db.rounds.remove(2))

  var all_closed = sample_state()
  all_closed.rounds.put(2, closed_round(2))
  is_opened = is_allowed_from(all_closed, "lee", db => db.rounds.put(number, open_round(number)))
  expect is_opened == (number == 3)
}

test "a closed round never changes" {
  expect not is_allowed("lee", db => db.rounds.put(1, open_round(1)))
  expect not is_allowed("lee", db => db.rounds.put(1, Round { ..closed_round(1), title: "New" }))
  expect not is_allowed("lee", db => db.rounds.remove(1))
  expect not is_allowed("ann", db => db.calls.put((1, 2), Private("ann", bad_call)))
  expect not is_allowed("ann", db => db.calls.put((1, 1), Private("ann", retracted_call)))
}

test "people record and retract only their own calls" {
  expect is_allowed("ann", db => db.calls.put((2, 3), Private("ann", bad_call)))
  expect is_allowed("ann", db => db.calls.put((2, 1), Private("ann", retracted_call)))

  other = each("bo", "lee")
  expect not is_allowed(other, db => db.calls.put((2, 3), Private("ann", bad_call)))
  expect not is_allowed(other, db => db.calls.put((2, 1), Private("ann", retracted_call)))
  expect not is_allowed(other, db => db.calls.put((2, 1), Private(other, retracted_call)))
}

test "a call can be retracted, but not edited or erased" {
  edited = Call { ..bad_call, outcome: :good, is_retracted: each(false, true) }
  expect not is_allowed("ann", db => db.calls.put((2, 1), Private("ann", edited)))
  expect not is_allowed("ann", db => db.calls.put((2, 2), Private("ann", bad_call)))
  expect not is_allowed("ann", db => db.calls.remove((2, 1)))
}

test "a call's round exists, and its parts are on the list" {
  expect not is_allowed("ann", db => db.calls.put((3, 1), Private("ann", bad_call)))
  unlisted = Call { ..bad_call, parts: ["oslo", "atlantis"] }
  expect not is_allowed("ann", db => db.calls.put((2, 3), Private("ann", unlisted)))
}
