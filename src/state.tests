// These tests break each rule in `State.rules` on purpose. The mutations never do, so nothing else
// would notice if a rule were weakened or removed. Each names the rule that has to refuse it, so
// that one rule can't cover for another.
import system { FakeDisk }
import server/password_reset
import ./records { Closing, PartIds }

const oslo = Part { id: "oslo", name: "Oslo", kind: :office }

fn signed(name: Str) -> Signature { Signature { name, at: Moment.epoch() } }

fn bad_call(number: Int, by: Str = "Ann") -> Call {
  Call { number, outcome: :bad, parts: ["oslo"], note: "", signature: signed(by) }
}

fn retracted_call(number: Int) -> Call { Call { ..bad_call(number), is_retracted: true } }

fn open_round(number: Int, by: Str = "Lee") -> Round {
  Round { number, title: "Check", opening: signed(by), opener_id: "lee" }
}

fn sample_names() -> Names {
  names: List<Text> = ["Ann", "Bo", "Lee"]
  Names { opener: "Lee", by_id: Map.of(names, name => (name.lower_ascii(), name)) }
}

fn closed_round(number: Int, by: Str = "Lee") -> Round {
  closing = Closing { signature: signed(by), conclusion: "", parts: [oslo], names: sample_names() }
  Round { ..open_round(number), closing }
}

// Round 1 is closed and round 2 is open. Ann has a call in each, and has retracted a second one.
fn sample_state() -> State {
  var sample = State {}
  sample.names.insert("ann", "Ann")
  sample.names.insert("bo", "Bo")
  sample.names.insert("lee", "Lee")
  sample.parts.insert("oslo", oslo)
  sample.rounds.insert(1, closed_round(1))
  sample.rounds.insert(2, open_round(2))
  for round in [1, 2] { sample.calls.insert((round, 1), Private("ann", bad_call(1))) }
  sample.calls.insert((2, 2), Private("ann", retracted_call(2)))
  sample
}

fn all_closed() -> State {
  var sample = sample_state()
  sample.rounds.put(2, closed_round(2))
  sample
}

// Returns the first rule that stops someone from making this edit to the sample. Lee is a lead, and
// everyone else is an engineer.
fn refusal(user_id: Str, make_edit: fn(edit State)) -> Text? {
  refusal_from(sample_state(), user_id, make_edit)
}

fn refusal_from(before: State, user_id: Str, make_edit: fn(edit State)) -> Text? {
  role = if user_id == "lee" { Role.lead } else { Role.engineer }
  var tx = saved_state.fake_tx(user_id, Moment.epoch(), role.rank())
  refusal_in(edit tx, before, make_edit)
}

fn refusal_in(edit tx: saved_state.Tx, before: State, make_edit: fn(edit State)) -> Text? {
  var after = copy before
  make_edit(edit after)
  saved_state.run_rules(before, after, edit tx)
  tx.broken_rule.map(rule => Text(rule.text()))
}

fn rename(edit db: State, id: Text, name: UserName) {
  db.former_names.put((id, db.names.get(id) else panic("no such person")), ())
  db.names.put(id, name)
}

test "only a lead can set someone else's name" {
  expect refusal("ann", db => rename(edit db, "ann", "Annie")) is none
  expect refusal("lee", db => db.names.put("cy", "Cy")) is none
  expect refusal("bo", db => db.names.put("ann", "Annie"))
    == "only a lead can set someone else's name"
}

// Hashing takes its options from an open store.
fn a_password() -> members.PasswordHash {
  with Fs, Disk, FileInfo, FileControl = FakeDisk() {
    with saved_state.Store = database.open_in("data") {
      members.hash_password("a-password", database)
    }
  }
}

test "once someone has joined, only they change their name" {
  (role, has_joined) = (each(Role.lead, :admin), each(false, true))
  var tx = saved_state.fake_tx("lee", Moment.epoch(), role.rank())
  id = if has_joined {
    members.add_account(edit tx, "cy@example.com", a_password(), database).id
  } else {
    password_reset.invite(edit tx, "cy@example.com", members.allowed_by_app(), database).id
  }

  var sample = sample_state()
  sample.names.put(id, "Cy")
  is_removed = each(false, true)
  found = refusal_in(edit tx, sample, db => {
    if is_removed { db.names.remove(id) } else { db.names.put(id, "Cyrus") }
  })

  rule = "once someone has joined, only they change their name"
  expect if has_joined { found == rule } else { found is none }
}

test "a name stays taken after its owner changes it" {
  rule = "a name stays taken after its owner changes it"
  expect refusal("ann", db => db.names.put("ann", "Annie")) == rule
  expect refusal("ann", db => db.names.remove("ann")) == rule
}

test "a former name is one that its owner had, and isn't erased" {
  rule = "a former name is one that its owner had, and isn't erased"
  expect refusal("ann", db => db.former_names.put(("ann", "Sam"), ())) == rule
  expect refusal("lee", db => db.former_names.put(("ann", "Ann"), ())) == rule

  var sample = sample_state()
  rename(edit sample, "ann", "Annie")
  expect refusal_from(sample, each("ann", "lee"), db => db.former_names.remove(("ann", "Ann")))
    == rule
}

test "nobody takes a name that another person has had" {
  rule = "nobody takes a name that another person has had"
  var sample = sample_state()
  rename(edit sample, "ann", "Annie")
  name: UserName = each("Ann", " ANN", "A\u{ad}nn")
  expect refusal_from(sample, "bo", db => rename(edit db, "bo", name)) == rule
  expect refusal_from(sample, "lee", db => db.names.put("cy", name)) == rule
  expect refusal_from(sample, "ann", db => rename(edit db, "ann", name)) is none
}

test "a lead invites people in their own name" {
  rule = "a lead invites people in their own name"
  expect refusal("lee", db => db.senders.put("cy", "lee")) is none
  expect refusal("lee", db => db.senders.put("cy", "ann")) == rule
  expect refusal("ann", db => db.senders.put("cy", "ann")) == rule
}

test "a person's new name can be told from the others" {
  rule = "a person's new name can be told from the others"
  name: UserName = each("Ann", " ANN", "A\u{ad}nn", "\u{200e}")
  expect refusal("lee", db => db.names.put("cy", name)) == rule
  expect refusal("bo", db => rename(edit db, "bo", name)) == rule

  // One that an earlier release saved stops nothing.
  var sample = sample_state()
  sample.names.put("cy", name)
  expect refusal_from(sample, "lee", db => db.names.put("di", "Di")) is none
}

test "only a lead edits a part, and none is erased" {
  rule = "only a lead edits a part, and none is erased"
  web = Part { id: "web", name: "Web", kind: :client }
  expect refusal("ann", db => db.parts.put("web", web)) is none

  retired = Part { ..oslo, is_retired: true }
  expect refusal("lee", db => db.parts.put("oslo", retired)) is none
  expect refusal("ann", db => db.parts.put("oslo", retired)) == rule
  expect refusal("lee", db => db.parts.remove("oslo")) == rule
}

test "a part's new name can be told from the others" {
  rule = "a part's new name can be told from the others"
  twin = Part { id: "twin", name: each("OSLO", "Os\u{ad}lo", "\u{200e}"), kind: :relay }
  expect refusal("ann", db => db.parts.put("twin", twin)) == rule

  // One that an earlier release saved can still be retired.
  var sample = sample_state()
  sample.parts.put("twin", twin)
  retired = Part { ..twin, is_retired: true }
  expect refusal_from(sample, "lee", db => db.parts.put("twin", retired)) is none
}

test "a part keeps its name while a call in the open round counts" {
  rule = "a part keeps its name while the open round uses it"
  renamed = Part { ..oslo, name: each("Lima", "OSLO", "Oslo ") }
  expect refusal("lee", db => db.parts.put("oslo", renamed)) == rule
  expect refusal("lee", db => db.parts.put("oslo", Part { ..oslo, kind: :other })) is none
  expect refusal_from(all_closed(), "lee", db => db.parts.put("oslo", renamed)) is none

  closing = Closing { signature: signed("Lee"), conclusion: "", parts: [renamed] }
  expect refusal("lee", db => {
    db.parts.put("oslo", renamed)
    db.rounds.put(2, Round { ..open_round(2), closing })
  }) == rule

  // That leaves only the closed round's call.
  var sample = sample_state()
  sample.calls.put((2, 1), Private("ann", retracted_call(1)))
  expect refusal_from(sample, "lee", db => db.parts.put("oslo", renamed)) is none
  expect refusal_from(sample, "lee", db => {
    db.calls.put((2, 3), Private("lee", bad_call(3, by: "Lee")))
    db.parts.put("oslo", renamed)
  }) == rule
}

test "only a lead opens or closes a round" {
  rule = "only a lead opens or closes a round"
  expect refusal_from(State {}, "lee", db => db.rounds.put(1, open_round(1, by: ""))) is none
  expect refusal_from(State {}, "ann", db => db.rounds.put(1, open_round(1, by: ""))) == rule
  expect refusal("lee", db => db.rounds.put(2, closed_round(2))) is none
  expect refusal("ann", db => db.rounds.put(2, closed_round(2, by: "Ann"))) == rule
}

test "a round opens once the last has closed, and isn't erased" {
  rule = "a round opens once the last has closed, and isn't erased"
  number = each(0, 3, 4)
  expect refusal("lee", db => db.rounds.put(number, open_round(number))) == rule
  expect refusal("lee", db => db.rounds.remove(2)) == rule

  found = refusal_from(all_closed(), "lee", db => db.rounds.put(number, open_round(number)))
  expect if number == 3 { found is none } else { found == rule }
}

test "a lead opens and closes in their own name" {
  rule = "a lead opens and closes in their own name"
  expect refusal("lee", db => db.rounds.put(2, closed_round(2, by: "Ann"))) == rule

  opening = each(signed("Ann"), Signature { name: "Lee", at: Moment.epoch() - 1h })
  opened = Round { ..open_round(3), opening }
  expect refusal_from(all_closed(), "lee", db => db.rounds.put(3, opened)) == rule

  disowned = Round { ..open_round(3), opener_id: each(none, "ann") }
  expect refusal_from(all_closed(), "lee", db => db.rounds.put(3, disowned)) == rule
}

test "a closed round never changes" {
  rule = "a closed round never changes"
  expect refusal("lee", db => db.rounds.put(1, open_round(1))) == rule
  expect refusal("lee", db => db.rounds.put(1, Round { ..closed_round(1), title: "New" })) == rule
  expect refusal("lee", db => db.rounds.remove(1))
    == "a round opens once the last has closed, and isn't erased"
  expect refusal("ann", db => db.calls.put((1, 2), Private("ann", bad_call(2)))) == rule
  expect refusal("ann", db => db.calls.put((1, 1), Private("ann", retracted_call(1)))) == rule
}

test "a round starts open, and can only be closed" {
  rule = "a round starts open, and can only be closed"
  expect refusal_from(all_closed(), "lee", db => db.rounds.put(3, closed_round(3))) == rule

  round = each(open_round(2), closed_round(2))
  expect refusal("lee", db => db.rounds.put(2, Round { ..round, title: "New" })) == rule
  expect refusal("lee", db => db.rounds.put(2, Round { ..round, opening: signed("Bo") })) == rule
  expect refusal("lee", db => db.rounds.put(2, Round { ..round, number: 3 })) == rule
}

test "a close copies the list of parts exactly" {
  rule = "a close copies the list of parts exactly"
  web = Part { id: "web", name: "Web", kind: :client, is_retired: true }
  expect refusal_of_copy([oslo, web], [oslo, web]) is none
  expect refusal_of_copy([web, oslo], [oslo, web]) is none
  expect refusal_of_copy([web], [oslo, web]) == rule
  expect refusal_of_copy([oslo], [oslo, web]) == rule
  expect refusal_of_copy([oslo, oslo], [oslo, web]) == rule
  expect refusal_of_copy([oslo, web], [oslo]) == rule
  expect refusal_of_copy([Part { ..oslo, name: "Lima" }], [oslo]) == rule
}

fn refusal_of_copy(copied: [Part], listed: [Part]) -> Text? {
  var sample = sample_state()
  for part in listed { sample.parts.put(part.id, part) }
  closing = Closing {
    signature: signed("Lee"),
    conclusion: "",
    parts: copied,
    names: sample_names(),
  }

  refusal_from(sample, "lee", db => db.rounds.put(2, Round { ..open_round(2), closing }))
}

test "a close copies people's names exactly" {
  var swapped = sample_names()
  swapped.by_id["ann"] = "Bo"
  names: Names? = each(none, swapped, Names { ..sample_names(), opener: "Ann" })
  closing = Closing { signature: signed("Lee"), conclusion: "", parts: [oslo], names }
  expect refusal("lee", db => db.rounds.put(2, Round { ..open_round(2), closing }))
    == "a close copies people's names exactly"
}

test "people record and retract only their own calls" {
  rule = "people record and retract only their own calls"
  expect refusal("ann", db => db.calls.put((2, 3), Private("ann", bad_call(3)))) is none
  expect refusal("ann", db => db.calls.put((2, 1), Private("ann", retracted_call(1)))) is none

  other = each("bo", "lee")
  expect refusal(other, db => db.calls.put((2, 3), Private("ann", bad_call(3)))) == rule
  expect refusal(other, db => db.calls.put((2, 1), Private("ann", retracted_call(1)))) == rule
  expect refusal(other, db => db.calls.put((2, 1), Private(other, retracted_call(1)))) == rule
}

test "a call is signed by whoever recorded it" {
  rule = "a call is signed by whoever recorded it"
  expect refusal("bo", db => db.calls.put((2, 3), Private("bo", bad_call(3, by: "Bo")))) is none

  forger = each("bo", "lee")
  forged = Private(forger, bad_call(3, by: "Ann"))
  expect refusal(forger, db => db.calls.put((2, 3), forged)) == rule
  expect refusal(forger, db => {
    rename(edit db, forger, "Ann")
    db.calls.put((2, 3), forged)
  }) == rule

  backdated = Call { ..bad_call(3), signature: Signature { name: "Ann", at: Moment.epoch() - 1h } }
  expect refusal("ann", db => db.calls.put((2, 3), Private("ann", backdated))) == rule
}

test "a call can be retracted, but not edited or erased" {
  rule = "a call can be retracted, but not edited or erased"
  edited = Call { ..bad_call(1), outcome: :good, is_retracted: each(false, true) }
  expect refusal("ann", db => db.calls.put((2, 1), Private("ann", edited))) == rule
  expect refusal("ann", db => db.calls.put((2, 2), Private("ann", bad_call(2)))) == rule
  expect refusal("ann", db => db.calls.remove((2, 1))) == rule
}

test "a call's round exists, and its parts are on the list" {
  expect refusal("ann", db => db.calls.put((3, 1), Private("ann", bad_call(1))))
    == "a closed round never changes"
  unlisted = Call { ..bad_call(3), parts: ["oslo", "atlantis"] }
  expect refusal("ann", db => db.calls.put((2, 3), Private("ann", unlisted)))
    == "a call's parts are on the list"
}

test "a new call has no retired part" {
  var sample = sample_state()
  sample.parts.put("oslo", Part { ..oslo, is_retired: true })
  expect refusal_from(sample, "ann", db => db.calls.put((2, 3), Private("ann", bad_call(3))))
    == "a new call has no retired part"
  retracted = Private("ann", retracted_call(1))
  expect refusal_from(sample, "ann", db => db.calls.put((2, 1), retracted)) is none
}

// ## Changes

fn restart(number: Int, by: Str = "Ann") -> Change {
  Change { number, part: "oslo", after: 1, note: "Restarted", signature: signed(by) }
}

fn retracted_restart(number: Int) -> Change { Change { ..restart(number), is_retracted: true } }

// Ann also has a change in each round, and has retracted a second one.
fn with_changes() -> State {
  var sample = sample_state()
  for round in [1, 2] {
    sample.changes.insert((round, 1), Private("ann", restart(1)))
  }

  sample.changes.insert((2, 2), Private("ann", retracted_restart(2)))
  sample
}

fn refusal_of_change(user_id: Str, key: (Int, Int), change: Change, owner: Str = "ann") -> Text? {
  refusal_from(with_changes(), user_id, db => db.changes.put(key, Private(owner, change)))
}

test "a closed round's changes stay as they were" {
  rule = "a closed round never changes"
  expect refusal_of_change("ann", (1, 2), restart(2)) == rule
  expect refusal_of_change("ann", (1, 1), retracted_restart(1)) == rule
  expect refusal_of_change("ann", (3, 1), restart(1)) == rule
}

test "people record and retract only their own changes" {
  rule = "people record and retract only their own changes"
  expect refusal_of_change("ann", (2, 3), restart(3)) is none
  expect refusal_of_change("ann", (2, 1), retracted_restart(1)) is none

  other = each("bo", "lee")
  expect refusal_of_change(other, (2, 3), restart(3)) == rule
  expect refusal_of_change(other, (2, 1), retracted_restart(1)) == rule
  expect refusal_of_change(other, (2, 1), retracted_restart(1), owner: other) == rule
}

test "a change is signed by whoever recorded it" {
  rule = "a change is signed by whoever recorded it"
  expect refusal_of_change("bo", (2, 3), restart(3, by: "Bo"), owner: "bo") is none
  expect refusal_of_change("bo", (2, 3), restart(3, by: "Ann"), owner: "bo") == rule
  backdated = Change { ..restart(3), signature: Signature { name: "Ann", at: Moment.epoch() - 1h } }
  expect refusal_of_change("ann", (2, 3), backdated) == rule
}

test "a change can be retracted, but not edited or erased" {
  rule = "a change can be retracted, but not edited or erased"
  moved = Change { ..restart(1), after: 0, is_retracted: each(false, true) }
  expect refusal_of_change("ann", (2, 1), moved) == rule
  expect refusal_of_change("ann", (2, 2), restart(2)) == rule
  expect refusal_from(with_changes(), "ann", db => db.changes.remove((2, 2))) == rule
}

test "a new change's part is on the list, and isn't retired" {
  rule = "a new change's part is on the list, and isn't retired"
  expect refusal_of_change("ann", (2, 3), Change { ..restart(3), part: "atlantis" }) == rule

  var sample = with_changes()
  sample.parts.put("oslo", Part { ..oslo, is_retired: true })
  expect refusal_from(sample, "ann", db => db.changes.put((2, 3), Private("ann", restart(3))))
    == rule
  retracted = Private("ann", retracted_restart(1))
  expect refusal_from(sample, "ann", db => db.changes.put((2, 1), retracted)) is none
}

test "a new change's note has something to see" {
  unseen = Change { ..restart(3), note: "\u{200b}" }
  expect refusal_of_change("ann", (2, 3), unseen) == "a new change's note has something to see"

  // One that an earlier release saved can still be retracted.
  var sample = with_changes()
  sample.changes.insert((2, 3), Private("ann", unseen))
  retracted = Private("ann", Change { ..unseen, is_retracted: true })
  expect refusal_from(sample, "ann", db => db.changes.put((2, 3), retracted)) is none
}

test "a part keeps its name while a change in the open round counts" {
  var sample = with_changes()
  sample.calls.put((2, 1), Private("ann", retracted_call(1)))
  renamed = Part { ..oslo, name: "OSLO" }
  expect refusal_from(sample, "lee", db => db.parts.put("oslo", renamed))
    == "a part keeps its name while the open round uses it"

  // That leaves only the closed round's change.
  sample.changes.put((2, 1), Private("ann", retracted_restart(1)))
  expect refusal_from(sample, "lee", db => db.parts.put("oslo", renamed)) is none
}

// ## Invariants

test "a part is saved under its own id" {
  expect refusal("ann", db => db.parts.put("web", Part { ..oslo, name: "Web" }))
    == "a part is saved under its own id"
}

test "a round is saved under its own number" {
  expect refusal_from(all_closed(), "lee", db => db.rounds.put(3, open_round(2)))
    == "rounds are numbered from 1, with no gap"
}

// The rules stop any write from opening a second round, so this starts with one.
test "only the last round is open" {
  var both_open = sample_state()
  both_open.rounds.put(1, open_round(1))
  expect refusal_from(both_open, "lee", db => db.rounds.put(2, closed_round(2)))
    == "only the last round is open"
}

test "a round's calls are numbered from 1, with no gap" {
  (key, number) = each((3, 1), (3, 4), (4, 4), (0, 0), (-1, -1))
  expect refusal("ann", db => db.calls.put((2, key), Private("ann", bad_call(number))))
    == "a round's calls are numbered from 1, with no gap"
}

test "a round's changes are numbered from 1, with no gap" {
  (key, number) = each((3, 1), (3, 4), (4, 4), (0, 0), (-1, -1))
  expect refusal_of_change("ann", (2, key), restart(number))
    == "a round's changes are numbered from 1, with no gap"
}

test "a change is at its round's start, or after a call" {
  expect refusal_of_change("ann", (2, 3), Change { ..restart(3), after: each(0, 2) }) is none
  expect refusal_of_change("ann", (2, 3), Change { ..restart(3), after: each(-1, 3) })
    == "a change is at its round's start, or after a call"
}

// A new release does this as it starts. The test fails if that takes over 30 s.
test "a start checks the parts of a very large round's calls and changes, and doesn't stall" {
  parts = List.filled_by(300_000, i => Part { ..oslo, id: "part {i}" })
  closing = Closing { signature: signed("Lee"), conclusion: "", parts }
  var sample = State {}
  sample.rounds.insert(1, Round { ..open_round(1), closing })
  for number in 1..=10_000 {
    used = if number == 1 { parts.map(it => it.id) } else { ["part {number}"] }
    sample.calls.insert((1, number), Private("ann", Call {
      ..bad_call(number),
      parts: PartIds(used),
    }))
  }

  expect sample.has_parts_of_every(sample.calls)
  sample.calls.insert((1, 10_001), Private("ann", bad_call(10_001)))
  expect not sample.has_parts_of_every(sample.calls)

  for number in 1..=10_000 {
    change = Change { ..restart(number), part: "part {300_000 - number}" }
    sample.changes.insert((1, number), Private("ann", change))
  }

  expect sample.has_parts_of_every(sample.changes)
  sample.changes.insert((1, 10_001), Private("ann", restart(10_001)))
  expect not sample.has_parts_of_every(sample.changes)
}
