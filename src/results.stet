// Recording a test call, and retracting one. The file is named for SPEC.md's "results", since
// `calls` is Stet's library for calls to the server. Its name is also in these exports' addresses.
import calls
import server/backend { Tx, User }
import server/private_rows { Private }
import ./access
import ./account
import ./entries
import ./records { Call, Note, Outcome, PartIds }
import ./state { State }

// The page names the round, so that a call that arrives late can't land in the next one. Returns
// the call's number.
export mutation record(
  user: User,
  edit db: State,
  edit tx: Tx,
  round: Int,
  parts: PartIds,
  outcome: Outcome,
  note: Note,
) -> Int {
  claim succeeds
    == ((old db).rounds.row(round) is some(its_round)
      and its_round.closing is none
      and every id in parts { (old db).parts.row(id)?.is_retired == false })

  // It adds one call, as it was entered.
  claim if succeeds {
    (old db).calls.row((round, result)) is none
      and db.calls.differs_only_at((old db).calls, (round, result))
  }

  claim if succeeds {
    db.calls.row((round, result)) is some(row)
      and is_as_entered(state.entry_in(row), parts, outcome, note)
  }

  // These two are steps toward the proof of `is_valid` in `State.rules`.
  claim if succeeds and (old db).is_valid() { db.has_numbered_calls() }
  claim if succeeds and (old db).is_valid() { db.has_parts_of_calls() }

  _ = access.open_round(db, user, round)
  used = without_repeats(parts)
  for id in used { access.check_in_use(db, user, id) }

  number = entries.next_number(db.calls, round)
  signature = account.signature(db, tx.user_id, tx.now)
  call = Call { number, outcome, parts: used, note, signature }
  db.calls.insert((round, number), Private(tx.user_id, call))
  number
}

spec fn is_as_entered(call: Call, parts: PartIds, outcome: Outcome, note: Note) -> Bool {
  call.outcome == outcome
    and call.note == note
    and not call.is_retracted
    and every id: Text { call.parts.has(id) == parts.has(id) }
}

fn without_repeats(ids: PartIds) -> PartIds {
  claim every id: Text { result.has(id) == ids.has(id) }
  claim every i, id in result { not result[..i].has(id) }

  var distinct = List<Text>()
  for id in Set.of(ids) { distinct.push(id) }
  PartIds.of(distinct) else panic("there was at least one")
}

// A call is never edited, so its number says all that the engineer saw of it.
export mutation retract(user: User, edit db: State, edit tx: Tx, round: Int, number: Int) {
  claim succeeds
    == ((old db).rounds.row(round) is some(its_round)
      and its_round.closing is none
      and (old db).calls.row((round, number))?.owner == user.id)

  // It retracts that call, and no other.
  claim if succeeds {
    db.calls.row((round, number)) is some(row)
      and state.entry_in(row).is_retracted
      and db.calls.differs_only_at((old db).calls, (round, number))
  }

  // These two are steps toward the proof of `is_valid` in `State.rules`.
  claim if succeeds and (old db).is_valid() { db.has_numbered_calls() }
  claim if succeeds and (old db).is_valid() { db.has_parts_of_calls() }

  _ = access.open_round(db, user, round)
  stored =
    db.calls.get((round, number)) else fail calls.not_found("Round {round} has no call {number}.")
  call = access.own_entry(db, user, stored, called: "call {number}")
  db.calls.put((round, number), Private(tx.user_id, Call { ..call, is_retracted: true }))
  prove db.calls.row((round, number)) is some(now)
    and (old db).calls.row((round, number)) is some(was)
    and identical(state.entry_in(now).parts, state.entry_in(was).parts)
}
