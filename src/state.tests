// These tests break each rule in `State.rules` on purpose. The mutations never do, so nothing else
// would notice if a rule were weakened or removed.

const oslo = Part { id: "oslo", name: "Oslo", kind: :office }

fn sample_state() -> State {
  var sample = State {}
  sample.parts.insert("oslo", oslo)
  sample
}

// Returns whether the rules let someone make this edit to the sample. Lee is a lead, and everyone
// else is an engineer.
fn is_allowed(user_id: Str, make_edit: fn(edit State)) -> Bool {
  role = if user_id == "lee" { Role.lead } else { Role.engineer }
  before = sample_state()
  var after = copy before, tx = saved_state.fake_tx(user_id, Moment.epoch(), role.rank())
  make_edit(edit after)
  saved_state.run_rules(before, after, edit tx)
  tx.broken_rule is none
}

test "only a lead can set someone else's name" {
  expect is_allowed(each("ann", "lee"), db => db.names.put("ann", "Ann"))
  expect not is_allowed("bo", db => db.names.put("ann", "Ann"))
}

test "only a lead changes a part, and none is erased" {
  expect is_allowed("ann", db => db.parts.put("web", Part {
    id: "web",
    name: "Web",
    kind: :client,
  }))

  retired = Part { ..oslo, is_retired: true }
  expect is_allowed("lee", db => db.parts.put("oslo", retired))
  expect not is_allowed("ann", db => db.parts.put("oslo", retired))
  expect not is_allowed("lee", db => db.parts.remove("oslo"))
}
